// The shape of a giant's foot, and the squares that it covers.
import ./grid { Square, area }

// `inward` is 1 if the foot's arch is on its right, and -1 if it's on its left.
pub table Side | inward: Int {
  left         | 1
  right        | -1
}

pub fn Side.other(self) -> Side {
  if self is :left { :right } else { :left }
}

pub table Facing | dx: Int | dy: Int {
  north          | 0       | -1
  east           | 1       | 0
  south          | 0       | 1
  west           | -1      | 0
}

pub data Foot { side: Side, heel: Square, facing: Facing }

// How far one step pushes a square down.
pub type Sinking = Int where 1 <= it <= 3

data Part { ahead: Int, inward: Int, sinking: Sinking }

// The heel, the ball and the toes.
const parts: List<Part> = [
  Part { ahead: 0, inward: 0, sinking: 3 },
  Part { ahead: 1, inward: 0, sinking: 2 },
  Part { ahead: 1, inward: 1, sinking: 2 },
  Part { ahead: 2, inward: 0, sinking: 1 },
  Part { ahead: 2, inward: 1, sinking: 1 },
]

pub data Press { square: Square, sinking: Sinking }

// The underside of a foot that's wholly on the board.
pub type Sole { pub readonly foot: Foot, pub readonly presses: List<Press> }

// Returns none if any of the foot would be off the board.
pub fn Foot.sole(self) -> Sole? {
  claim if result is some(sole) { sole.foot == self }

  var presses = List<Press>()
  for part in parts {
    rightward = part.inward * @side.inward
    x = grid.column(@heel) + part.ahead * @facing.dx - rightward * @facing.dy
    y = grid.row(@heel) + part.ahead * @facing.dy + rightward * @facing.dx
    presses.push(Press { square: try grid.square_at(x, y), sinking: part.sinking })
  }

  Sole { foot: self, presses }
}

pub fn Sole.covers(self, square: Square) -> Bool { @presses.any(press => press.square == square) }

pub spec fn Sole.borders(self, square: Square) -> Bool {
  not @covers(square) and any press in @presses { grid.touches(press.square, square) }
}

// Returns the squares that touch the sole, in reading order.
pub fn Sole.rim(self) -> List<Square> {
  claim every square in result { @borders(square) }

  var rim = List<Square>()
  for press in @presses {
    for other in grid.neighbors(press.square) {
      if not @covers(other) { rim.push_unique(other) }
    }
  }

  rim.sorted()
}
