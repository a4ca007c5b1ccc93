import ./samples { at, sole_at }

fn shape(side: Side, facing: Facing) -> Text {
  presses = sole_at(side, "e5", facing).presses
  presses.map(press => "{grid.name(press.square)}:{press.sinking}").join(" ")
}

test "left and right feet are mirror images, whichever way they face" {
  expect shape(:left, :north) == "e5:3 e4:2 f4:2 e3:1 f3:1"
  expect shape(:right, :north) == "e5:3 e4:2 d4:2 e3:1 d3:1"
  expect shape(:left, :east) == "e5:3 f5:2 f6:2 g5:1 g6:1"
  expect shape(:right, :east) == "e5:3 f5:2 f4:2 g5:1 g4:1"
  expect shape(:left, :south) == "e5:3 e6:2 d6:2 e7:1 d7:1"
  expect shape(:left, :west) == "e5:3 d5:2 d4:2 c5:1 c4:1"
}

test "a foot can't hang over the edge, or wrap around it" {
  expect Foot { side: :left, heel: at("e2"), facing: :north }.sole() is none
  expect Foot { side: :right, heel: at("a5"), facing: :north }.sole() is none
  expect Foot { side: :left, heel: at("a5"), facing: :north }.sole() is not none
}

test "every foot that fits has a rim for its earth to go to" {
  for heel in 0..grid.area {
    for side in Side.all {
      for facing in Facing.all {
        sole = Foot { side, heel, facing }.sole() else continue
        expect 4 <= sole.rim().size <= 9
      }
    }
  }
}
