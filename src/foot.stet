// The shape of a giant's foot, and the squares that it covers.
import ./grid { Square, area }

// `inward` is 1 if the foot's arch is on its right, and -1 if it's on its left.
pub table Side | inward: Int {
  left         | 1
  right        | -1
}

pub fn Side.other(self) -> Side {
  if self is :left { :right } else { :left }
}

pub table Facing | dx: Int | dy: Int {
  north          | 0       | -1
  east           | 1       | 0
  south          | 0       | 1
  west           | -1      | 0
}

pub data Foot { side: Side, heel: Square, facing: Facing }

// How far one step pushes a square down.
pub type Sinking = Int where 1 <= it <= 3

data Part { ahead: Int, inward: Int, sinking: Sinking }

// The heel, the ball and the toes.
const parts: List<Part> = [
  Part { ahead: 0, inward: 0, sinking: 3 },
  Part { ahead: 1, inward: 0, sinking: 2 },
  Part { ahead: 1, inward: 1, sinking: 2 },
  Part { ahead: 2, inward: 0, sinking: 1 },
  Part { ahead: 2, inward: 1, sinking: 1 },
]

// How many squares the foot reaches ahead of its heel, and inward from it.
pub const toe_reach = parts.map(part => part.ahead).max() else panic("a foot has no parts")
pub const arch_reach = parts.map(part => part.inward).max() else panic("a foot has no parts")

pub data Press { square: Square, sinking: Sinking }

// The hollow that rules.txt draws, seen from a square: how far this foot would push it down.
pub spec fn Foot.sinking_at(self, square: Square) -> Int {
  east = grid.column(square) - grid.column(@heel)
  south = grid.row(square) - grid.row(@heel)
  (ahead, rightward) = match @facing {
    :north => (-south, east)
    :east => (east, south)
    :south => (south, -east)
    :west => (-east, -south)
  }

  inward = if @side is :left { rightward } else { -rightward }
  if (inward == 0 and 0 <= ahead <= 2) or (inward == 1 and 1 <= ahead <= 2) { 3 - ahead } else { 0 }
}

// The board has room for the toes ahead of the heel, and for the arch beside it.
pub spec fn Foot.fits(self) -> Bool {
  (west, north) = (grid.column(@heel), grid.row(@heel))
  (east, south) = (grid.side - 1 - west, grid.side - 1 - north)
  (ahead, left, right) = match @facing {
    :north => (north, west, east)
    :east => (east, north, south)
    :south => (south, east, west)
    :west => (west, south, north)
  }

  ahead >= 2 and if @side is :left { right >= 1 } else { left >= 1 }
}

// The underside of a foot that's wholly on the board.
pub type Sole { pub readonly foot: Foot, pub readonly presses: List<Press> }
  // It presses each square of the foot's hollow once, and no other, which digs out nine of earth.
  claim every press in @presses { press.sinking == @foot.sinking_at(press.square) }
  claim every square: Square {
    if @foot.sinking_at(square) > 0 {
      any press in @presses { press.square == square }
    }
  }
  claim every j in 0..@presses.size {
    every i in 0..j { @presses[i].square != @presses[j].square }
  }
  claim @presses.sum(press => press.sinking) == 9

// Returns none if any of the foot would be off the board.
pub fn Foot.sole(self) -> Sole? {
  claim if result is some(sole) { sole.foot == self }
  claim (result is not none) == @fits()

  var presses = List<Press>()
  for part in parts {
    rightward = part.inward * @side.inward
    x = grid.column(@heel) + part.ahead * @facing.dx - rightward * @facing.dy
    y = grid.row(@heel) + part.ahead * @facing.dy + rightward * @facing.dx
    presses.push(Press { square: try grid.square_at(x, y), sinking: part.sinking })
  }

  Sole { foot: self, presses }
}

pub fn Sole.covers(self, square: Square) -> Bool {
  claim result == (@foot.sinking_at(square) > 0)

  @presses.any(press => press.square == square)
}

pub spec fn Sole.borders(self, square: Square) -> Bool {
  not @covers(square) and any press in @presses { grid.touches(press.square, square) }
}

// Returns the squares that touch the sole, in reading order.
pub fn Sole.rim(self) -> List<Square> {
  claim every square: Square { result.has(square) == @borders(square) }
  claim every j in 0..result.size {
    every i in 0..j { result[i] < result[j] }
  }

  var rim = List<Square>()
  for at, press in @presses {
    invariant every square: Square {
      every i in 0..at {
        if grid.touches(@presses[i].square, square) { @covers(square) or rim.has(square) }
      }
    }

    around = grid.neighbors(press.square)
    for seen, other in around {
      invariant every square in rim { @borders(square) }
      invariant every j in 0..rim.size {
        every i in 0..j { rim[i] != rim[j] }
      }

      invariant every square in around[..seen] { @covers(square) or rim.has(square) }

      if not @covers(other) { rim.push_unique(other) }
    }
  }

  rim.sorted()
}
