import random
import ./samples { at }

// A plateau of height 5, apart from the squares that are listed.
fn plateau(changes: [(Str, Int)]) -> Heights {
  var ground = [5; area]
  for (name, height) in changes { ground[at(name)] = height }
  ground
}

test "flat ground stays dry" { expect depths(plateau([])) == [0; area] }

test "a pit fills to its brim" {
  depth = depths(plateau([("c3", 1)]))
  expect depth[at("c3")] == 4 and depth.sum() == 4
}

test "a pit on the edge holds nothing" {
  expect depths(plateau([(each("a7", "n7", "g1", "g14"), -9)])) == [0; area]
}

test "a channel drains a pit to the channel's highest point" {
  depth = depths(plateau([("k7", -2), ("l7", 0), ("m7", 3), ("n7", 1)]))
  expect ["k7", "l7", "m7", "n7"].map(name => depth[at(name)]) == [5, 3, 0, 0]
}

test "water doesn't slip between corners" {
  expect depths(plateau([("a1", 0), ("b2", 0)]))[at("b2")] == 5
}

// A slow model: raise the sea around the board, and note when it first reaches each square.
fn levels_by_rising_sea(ground: Heights) -> List<Int?> {
  var reached = Map<(Int, Int), Int>()
  for sea in -5..=5 {
    var seen = Set<(Int, Int)>(), waiting: List<(Int, Int)> = [(-1, -1)]
    while waiting.pop() is some((x, y)) {
      if not (-1 <= x <= side and -1 <= y <= side) or not seen.add((x, y)) { continue }
      if 0 <= x < side and 0 <= y < side and ground[y * side + x] > sea { continue }
      if not reached.has((x, y)) { reached[(x, y)] = sea }
      waiting.extend([(x - 1, y), (x + 1, y), (x, y - 1), (x, y + 1)])
    }
  }

  List.filled_by(area, i => reached.get((i % side, i / side)))
}

test "the levels match a rising sea on rough ground" (seed: u64) {
  var rng = random.new(seed), ground = [0; area]
  for edit height in ground { height = rng.between(-5, 5) }
  level = levels(ground)
  for square, expected in levels_by_rising_sea(ground) { expect expected == level[square] }
}
