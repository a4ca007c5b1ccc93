import random
import ./grid { side }

// A slow model: wet squares that share a side take the lower of their labels, until none changes.
fn labels(depth: Heights) -> List<Int> {
  var label = List.filled_by(area, i => Int(i))
  loop {
    before = copy label
    for a in 0..area {
      for b in [if a % side == side - 1 { area } else { a + 1 }, a + side] {
        if b >= area or depth[a] == 0 or depth[b] == 0 { continue }
        label[a] = min(label[a], label[b])
        label[b] = label[a]
      }
    }

    if label == before { return label }
  }
}

test "each wet square is in one lake, with all that it's joined to" (seed: u64) {
  var rng = random.new(seed), depth = [0; area]
  for edit water in depth { water = max(rng.between(-2, 3), 0) }
  label = labels(depth)
  wet = List.filled_by(area, i => Square(i)).filter(square => depth[square] > 0)
  firsts = wet.filter(square => label[square] == square)

  lakes = find_all(depth)
  expect lakes.map(lake => lake.squares[0]) == firsts
  for lake in lakes {
    expect lake.squares.sorted() == wet.filter(square => label[square] == lake.squares[0])
  }
}

expect find_all([0; area]).is_empty()
expect find_all([1; area]).map(lake => Int(lake.squares.size)) == [area]

test "lakes don't join at corners, or around the board's edge" {
  var depth = [0; area]
  for square in 0..area { depth[square] = (grid.row(square) + grid.column(square)) % 2 }
  expect find_all(depth).size == area / 2
}
