// Groups wet squares into lakes.
import ./grid { Heights, Square, area }

// Wet squares that are joined by their sides. The first is the first in reading order.
pub type Lake { pub readonly squares: List<Square> } where squares.size > 0

pub fn Lake.name(self) -> Text { grid.name(@squares[0]) }

pub fn find_all(depth: Heights) -> List<Lake> {
  var lakes = List<Lake>(), is_found = [false; area]
  for first in 0..area {
    if depth[first] <= 0 or is_found[first] { continue }

    var squares = List<Square>(), waiting: List<Square> = [first]
    is_found[first] = true
    while waiting.pop() is some(square) {
      squares.push(square)
      for other in grid.neighbors(square) {
        if depth[other] > 0 and not is_found[other] {
          is_found[other] = true
          waiting.push(other)
        }
      }
    }

    lakes.push(Lake { squares })
  }

  lakes
}
