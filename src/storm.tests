import ./grid { area }
import ./samples { at, level_plain, sole_at }

// Level ground with straight trenches, each running east from a square.
fn with_trenches(trenches: [(Str, List<Int>)]) -> Plain {
  var ground = [0; area]
  for (start, depths) in trenches {
    for i, depth in depths { ground[at(start) + i] = -depth }
  }

  Plain(ground)
}

fn crowd(plain: Plain) -> List<(Int, Bather, Bool)> {
  over(plain).parties.map(party => (Int(party.spots.size), party.bather, party.is_best))
}

fn scores(plain: Plain) -> List<Int> {
  Giant.all.map(giant => points(over(plain).parties, plain, giant))
}

test "each kind of bather needs room at their own depth" {
  expect crowd(with_trenches([("b2", [1, 3, 3, 4, 4, 5])])) == []
  expect crowd(with_trenches([("b2", [1, 2, 3, 3, 3, 4, 4, 5, 40])]))
    == [(2, :paddler, true), (5, :swimmer, true), (2, :diver, true)]
}

test "two lakes can't pool their room" {
  expect crowd(with_trenches([("b2", [3, 3, 3]), ("e3", [3, 3, 3])])) == []
}

test "the roomiest lake is the best, and a tie shares that" {
  expect crowd(with_trenches([("b2", [1, 1, 1]), ("b4", [1, 1]), ("b6", [2, 2, 2])]))
    == [(3, :paddler, true), (2, :paddler, false), (3, :paddler, true)]
}

test "a lake that nobody made scores for nobody" {
  expect scores(with_trenches([("b2", [1, 1, 5, 5])])) == [0, 0, 0, 0]
}

test "when lakes merge, each footprint still counts for its maker" {
  var plain = level_plain()
  plain.stamp(:surt, sole_at(:left, "c6", :north))
  plain.stamp(:thrym, sole_at(:left, "g6", :north))
  expect over(plain).lakes.size == 2
  expect scores(plain) == [4, 4, 0, 0]

  // The depths, from c4:  2 1 1 1 1 2
  //                       3 2 2 2 2 3
  //                       4 . 4 . 4 .
  plain.stamp(:wade, sole_at(:left, "e6", :north))
  expect over(plain).lakes.size == 1
  expect crowd(plain) == [(10, :paddler, true), (5, :swimmer, true)]
  expect scores(plain) == [3 * 2 + 2 * 4, 3 * 2 + 2 * 4, 4 * 2 + 1 * 4, 0]
}

test "a shared square pays each maker once, however often they trod on it" {
  var plain = level_plain()
  for giant in [Giant.surt, :ymir, :ymir] { plain.stamp(giant, sole_at(:left, "c6", :north)) }
  expect crowd(plain) == [(5, :diver, true)]
  expect scores(plain) == [40, 0, 0, 40]
}

test "a lake that isn't the best pays the plain fare" {
  var plain = with_trenches([("b12", [1, 1, 1])])
  plain.stamp(:surt, sole_at(:left, "c6", :north))
  expect scores(plain) == [2, 0, 0, 0]
}
