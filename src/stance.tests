import ./samples { at, sole_at }

// Tries a step from a foot that's planted with its heel on g7.
fn from_g7(side: Side, standing: Facing, heel: Str, facing: Facing) -> Misstep? {
  stance = Stance { planted: sole_at(side, "g7", standing) }
  stance.misstep(Foot { side: stance.next_side(), heel: at(heel), facing })
}

test "a giant starts anywhere with its left foot, and then alternates" {
  var stance = Stance()
  expect stance.misstep(sole_at(:left, "m14", :north).foot) is none
  for side in [Side.left, :right, :left, :right] {
    expect stance.next_side() == side
    stance.plant(sole_at(side, "g7", :north))
  }
}

test "a stride reaches three squares, diagonals included" {
  expect from_g7(:left, :north, each("j4", "j10", "g4"), :north) is none
  expect from_g7(:left, :north, each("k7", "h3", "h11"), :north) == :too_far
}

test "legs don't cross, whichever way the giant faces" {
  (facing, on_left, on_right) = each(
    (Facing.north, "f7", "h7"),
    (Facing.east, "g6", "g8"),
    (Facing.south, "h7", "f7"),
    (Facing.west, "g8", "g6"),
  )
  expect from_g7(:left, facing, on_left, facing) == :crossed_legs
  expect from_g7(:left, facing, on_right, facing) is none
  expect from_g7(:right, facing, on_right, facing) == :crossed_legs
  expect from_g7(:right, facing, on_left, facing) is none
}

test "a foot turns by a quarter at most" {
  expect from_g7(:left, :north, "j7", each(:west, :north, :east)) is none
  expect from_g7(:left, :north, "j7", :south) == :about_turn
}
