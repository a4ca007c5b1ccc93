// Groups wet squares into lakes.
import ./grid { Heights, Square, area, touches }

// Wet squares that are joined by their sides. The first is the first in reading order.
pub type Lake { pub readonly squares: List<Square> } where squares.size > 0
  claim @squares.all_distinct(square => square)
  claim every square in @squares { @squares[0] <= square }

  // A lake is in one piece: each square after the first touches an earlier one.
  claim is_joined(@squares)

spec fn is_joined(squares: [Square]) -> Bool {
  every j in 1..squares.size {
    any i in 0..j { touches(squares[i], squares[j]) }
  }
}

// All of the lake is wet, and all of its shore is dry. So waters that meet are one lake.
pub spec fn Lake.is_whole(self, depth: Heights) -> Bool {
  every square in @squares {
    depth[square] > 0 and every other: Square {
      if touches(square, other) and depth[other] > 0 { @squares.has(other) }
    }
  }
}

// No square is in two of the lakes.
pub spec fn are_apart(lakes: [Lake]) -> Bool {
  every j in 0..lakes.size {
    every i in 0..j {
      every square in lakes[i].squares { not lakes[j].squares.has(square) }
    }
  }
}

pub fn Lake.name(self) -> Text { grid.name(@squares[0]) }

pub fn find_all(depth: Heights) -> List<Lake> {
  claim every lake in result { lake.is_whole(depth) }
  claim are_apart(result)

  // No water is missed.
  claim every square: Square {
    if depth[square] > 0 {
      any lake in result { lake.squares.has(square) }
    }
  }

  claim terminates

  var lakes = List<Lake>(), is_found = [false; area]
  for first in 0..area {
    invariant every square: Square {
      is_found[square] == any lake in lakes { lake.squares.has(square) }
    }

    if depth[first] > 0 and not is_found[first] { lakes.push(explore(depth, first, edit is_found)) }
  }

  lakes
}

spec fn is_explored(depth: Heights, is_found: [Bool; area], square: Square) -> Bool {
  every other: Square {
    if touches(square, other) and depth[other] > 0 { is_found[other] }
  }
}

// Returns the lake that begins at `first`, and marks its squares as found.
fn explore(depth: Heights, first: Square, edit is_found: [Bool; area]) -> Lake {
  proved require depth[first] > 0 and not is_found[first]
  proved require every square in 0..first { depth[square] <= 0 or is_found[square] }
  proved require every square: Square {
    if is_found[square] { is_explored(depth, is_found, square) }
  }

  claim result.is_whole(depth) and result.squares[0] == first
  claim every square in result.squares { not (old is_found)[square] }
  claim every square: Square {
    is_found[square] == ((old is_found)[square] or result.squares.has(square))
  }

  var squares = List<Square>(), waiting: List<Square> = [first]
  is_found[first] = true
  while waiting.pop() is some(square) {
    invariant is_under_way(depth, old is_found, is_found, squares, waiting)
    invariant if squares.is_empty() { waiting == [first] } else { squares[0] == first }
    invariant squares.is_empty() or every next in waiting {
      any done in squares { touches(done, next) }
    }

    invariant is_joined(squares)
    invariant every done in squares { is_explored(depth, is_found, done) }
    decreases is_found.count(found => not found) + waiting.size

    squares.push(square)
    spec found_before = is_found
    spec work_left = is_found.count(found => not found) + waiting.size
    around = grid.neighbors(square)
    for seen, other in around {
      invariant is_under_way(depth, old is_found, is_found, squares, waiting)
      invariant every next in waiting {
        any done in squares { touches(done, next) }
      }

      invariant every at: Square {
        if found_before[at] { is_found[at] }
      }

      invariant every at in around[..seen] { depth[at] <= 0 or is_found[at] }
      invariant is_found.count(found => not found) + waiting.size == work_left

      if depth[other] > 0 and not is_found[other] {
        is_found[other] = true
        waiting.push(other)
      }
    }
  }

  Lake { squares }
}

// The squares that have been newly found are wet, and each is listed once, as done or as waiting.
spec fn is_under_way(
  depth: Heights,
  was_found: [Bool; area],
  is_found: [Bool; area],
  done: [Square],
  waiting: [Square],
) -> Bool {
  done.all_distinct(square => square)
    and waiting.all_distinct(square => square)
    and (every square in done {
      depth[square] > 0 and not was_found[square] and not waiting.has(square)
    })
    and (every square in waiting { depth[square] > 0 and not was_found[square] })
    and every square: Square {
      is_found[square] == (was_found[square] or done.has(square) or waiting.has(square))
    }
}
