import ./samples { at, level_plain, sole_at }
import ./water

// The heights of the five rows and four columns in the northwest corner.
fn corner(heights: Heights) -> List<List<Int>> {
  List.filled_by(5, y => List.filled_by(4, x => heights[y * grid.side + x]))
}

fn depth_at(plain: Plain, name: Str) -> Int { water.depths(plain.ground)[at(name)] }

fn level_at(plain: Plain, name: Str) -> Int { water.levels(plain.ground)[at(name)] }

test "a step presses a foot-shaped hollow, whose rim holds the rain" {
  var plain = level_plain()
  plain.stamp(:surt, sole_at(:left, "b4", :north))
  expect corner(plain.ground)
    == [[0, 1, 1, 0], [1, -1, -1, 1], [1, -2, -2, 1], [1, -3, 1, 0], [0, 1, 0, 0]]
  expect ["b2", "b3", "b4", "b5"].map(name => depth_at(plain, name)) == [2, 3, 4, 0]
}

test "no earth falls off the board" {
  var plain = level_plain()
  plain.stamp(:surt, sole_at(:left, "a3", :north))
  expect corner(plain.ground)
    == [[-1, -1, 3, 0], [-2, -2, 2, 0], [-3, 2, 0, 0], [2, 0, 0, 0], [0, 0, 0, 0]]
}

test "one step breaches a lake, and the rim of another dams it again" {
  var plain = level_plain()
  plain.stamp(:surt, sole_at(:left, "c6", :north))
  expect level_at(plain, "c6") == 1
  plain.stamp(:thrym, sole_at(:left, "a7", :north))
  expect level_at(plain, "c6") == -1
  plain.stamp(:wade, sole_at(:left, "c6", :north))
  expect level_at(plain, "c6") == 0
}

test "treading on a footprint shares its squares, and takes none" {
  var plain = level_plain()
  plain.stamp(:surt, sole_at(:left, "e7", :north))
  plain.stamp(:thrym, sole_at(:left, "e5", :north))
  expect ["e7", "e5", "e3"].map(name => plain.is_maker(:surt, at(name))) == [true, true, false]
  expect ["e7", "e5", "e3"].map(name => plain.is_maker(:thrym, at(name))) == [false, true, true]
}

test "a new plain has four whole swells" (seed: u64) {
  ground = with_swells(seed).ground
  expect ground.sum() == 4 * 21 and ground.all(height => 0 <= height <= 4)
}
