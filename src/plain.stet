// The muddy plain: the height of its ground, and who has trodden where.
import random
import ./foot { Sole }
import ./giant { Giant }
import ./grid { Heights, Square, area }

const swell_count = 4
const swell_radius = 2

pub data Footprint { maker: Giant, sole: Sole }

// Only `stamp` changes a plain.
pub type Plain { pub readonly ground: Heights, pub readonly footprints: List<Footprint> }

pub fn Plain.new(ground: Heights) -> Plain { Plain { ground, footprints: [] } }

// Returns level ground with a few low swells, so that no two games are alike.
pub fn with_swells(seed: u64) -> Plain {
  var rng = random.new(seed), ground = [0; area]
  for _ in 0..swell_count {
    x = rng.between(swell_radius, grid.side - 1 - swell_radius)
    y = rng.between(swell_radius, grid.side - 1 - swell_radius)
    for square in 0..area {
      squared_distance = (grid.column(square) - x).pow(2) + (grid.row(square) - y).pow(2)
      if squared_distance <= swell_radius * (swell_radius + 1) { ground[square] += 1 }
    }
  }

  Plain(ground)
}

pub fn Plain.is_maker(self, giant: Giant, square: Square) -> Bool {
  @footprints.any(print => print.maker == giant and print.sole.covers(square))
}

// What the place at index `i` gets, when `earth` is dealt out over `places`.
spec fn share(earth: Int, places: Int, i: Int) -> Int {
  require places > 0

  earth / places + Int(i < earth % places)
}

// The hollow has the foot's whole shape and depth. The rim shares its nine of earth evenly, and the
// rim's first squares take what's left over. No other square moves.
pub spec fn is_pressed(before: Heights, after: Heights, sole: Sole) -> Bool {
  rim = sole.rim()
  (every i, square in rim { after[square] == before[square] + share(9, rim.size, i) })
    and every square in 0..area {
      sole.borders(square) or after[square] == before[square] - sole.foot.sinking_at(square)
    }
}

// Presses a hollow, and deals its earth out around the rim. Inland, that raises each square of the
// rim by one. Where the board's edge cuts the rim short, the rest of it takes more.
pub fn Plain.stamp(edit self, maker: Giant, sole: Sole) {
  // No earth is made or lost.
  claim @ground.sum() == (old @ground).sum()

  // Ground sinks only under the foot, and rises only beside it, each by just the right amount.
  claim is_pressed(old @ground, @ground, sole)

  // The new footprint is its maker's, and no earlier one is lost or changes hands.
  claim @footprints == old @footprints + [Footprint { maker, sole }]

  var loose_earth = 0
  for at, press in sole.presses {
    invariant loose_earth == sole.presses[..at].sum(done => done.sinking)
    invariant every square in 0..area {
      (old @ground)[square] - @ground[square]
        == if any i in 0..at { sole.presses[i].square == square } {
          sole.foot.sinking_at(square)
        } else {
          0
        }
    }

    invariant loose_earth >= 0 and @ground.sum() + loose_earth == (old @ground).sum()

    @ground[press.square] -= press.sinking
    loose_earth += press.sinking
  }

  rim = sole.rim()
  for dealt in 0..loose_earth {
    invariant @ground.sum() + loose_earth - dealt == (old @ground).sum()

    invariant every i, square in rim {
      @ground[square] == (old @ground)[square] + share(dealt, rim.size, i)
    }

    @ground[rim[dealt % rim.size]] += 1
  }

  @footprints.push(Footprint { maker, sole })
}
