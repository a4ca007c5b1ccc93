// How high a storm leaves the water.
import ./grid { Heights, Square, area, is_edge, neighbors, side, touches }

spec data Route { squares: List<Square> }

// An escape route joins the board's edge to `square`, by squares that touch, and crosses no ground
// that's above `height`.
spec fn is_escape(ground: Heights, route: Route, square: Square, height: Int) -> Bool {
  squares = route.squares
  squares.size > 0
    and is_edge(squares[0])
    and squares[squares.size - 1] == square
    and (every i in 1..squares.size { touches(squares[i - 1], squares[i]) })
    and every crossed in squares { ground[crossed] <= height }
}

pub spec fn can_escape(ground: Heights, square: Square, height: Int) -> Bool {
  any route: Route { is_escape(ground, route, square, height) }
}

// Returns the height of the water's surface on each square, which is the ground's where it's dry.
pub fn levels(ground: Heights) -> Heights {
  // The water is no lower than it should be: there's an escape route at its level.
  claim every square in 0..area { can_escape(ground, square, result[square]) }

  // And it's no higher: there's no escape route below its level.
  claim every square in 0..area {
    every height: Int {
      if can_escape(ground, square, height) { result[square] <= height }
    }
  }

  claim terminates

  // Start with the levels that the routes due north allow, and drain by better ones.
  var level = copy ground
  for square in 0..area {
    invariant every done in 0..square { is_full(ground, done, level[done]) }

    if is_edge(square) {
      proof escapes_by(ground, Route { squares: [square] }, square, ground[square])
      level[square] = ground[square]
    } else {
      proof escapes_through(ground, square, square - side, level[square - side])
      level[square] = max(ground[square], level[square - side])
    }
  }

  loop {
    invariant every square in 0..area { is_full(ground, square, level[square]) }
    decreases level.sum() - ground.sum()

    if not drain(ground, edit level) {
      proof settled_is_lowest(ground, level)
      return level
    }
  }
}

pub fn depths(ground: Heights) -> Heights {
  claim every square in 0..area { result[square] == levels(ground)[square] - ground[square] }

  var depth = levels(ground)
  for square in 0..area { depth[square] -= ground[square] }
  depth
}

// Water at this height has lost nothing that it should keep, and doesn't stand on the edge.
spec fn is_full(ground: Heights, square: Square, height: Int) -> Bool {
  can_escape(ground, square, height)
    and if is_edge(square) { height == ground[square] } else { height >= ground[square] }
}

// No water would run from this square to one that touches it.
spec fn is_settled(ground: Heights, level: Heights, square: Square) -> Bool {
  every other: Square {
    if touches(square, other) { level[square] <= max(ground[square], level[other]) }
  }
}

// Lets each square spill into its neighbors once. Returns whether any did.
fn drain(ground: Heights, edit level: Heights) -> Bool {
  proved require every square in 0..area { is_full(ground, square, level[square]) }
  claim every square in 0..area { is_full(ground, square, level[square]) }
  claim if result { level.sum() < (old level).sum() }
  claim if not result {
    every square in 0..area { is_settled(ground, level, square) }
  }

  var has_spilled = false
  for square in 0..area {
    invariant every at in 0..area { is_full(ground, at, level[at]) }
    invariant if has_spilled { level.sum() < (old level).sum() } else { level == old level }
    invariant has_spilled or every done in 0..square { is_settled(ground, old level, done) }

    around = neighbors(square)
    for i, other in around {
      invariant every at in 0..area { is_full(ground, at, level[at]) }
      invariant if has_spilled { level.sum() < (old level).sum() } else { level == old level }
      invariant has_spilled or every done in 0..square { is_settled(ground, old level, done) }
      invariant has_spilled
        or every done in around[..i] { level[square] <= max(ground[square], level[done]) }

      spill_level = max(ground[square], level[other])
      if spill_level < level[square] {
        proof escapes_through(ground, square, other, level[other])
        level[square] = spill_level
        has_spilled = true
      }
    }
  }

  has_spilled
}

proof fn escapes_by(ground: Heights, route: Route, square: Square, height: Int) {
  require is_escape(ground, route, square, height)
  claim can_escape(ground, square, height)
}

proof fn escapes_through(ground: Heights, square: Square, other: Square, height: Int) {
  require touches(square, other), can_escape(ground, other, height)
  claim can_escape(ground, square, max(ground[square], height))

  prove every route: Route {
    if is_escape(ground, route, other, height) {
      can_escape(ground, square, max(ground[square], height))
    }
  } by {
    longer = Route { squares: route.squares + [square] }
    prove is_escape(ground, longer, square, max(ground[square], height))
  }
}

proof fn settled_is_lowest(ground: Heights, level: Heights) {
  require every at in 0..area {
    is_full(ground, at, level[at]) and is_settled(ground, level, at)
  }

  claim every square in 0..area {
    every height: Int {
      if can_escape(ground, square, height) { level[square] <= height }
    }
  }

  prove every square: Square, height: Int, route: Route {
    if is_escape(ground, route, square, height) { level[square] <= height }
  } by {
    settled_along(ground, level, route, height, route.squares.size - 1)
  }
}

// Settled water can't rise above a route's highest ground as the route goes inland.
proof fn settled_along(ground: Heights, level: Heights, route: Route, height: Int, i: Int) {
  require every at in 0..area {
    is_full(ground, at, level[at]) and is_settled(ground, level, at)
  }

  require 0 <= i < route.squares.size,
    is_escape(ground, route, route.squares[route.squares.size - 1], height)
  claim level[route.squares[i]] <= height

  if i > 0 { settled_along(ground, level, route, height, i - 1) }
}
