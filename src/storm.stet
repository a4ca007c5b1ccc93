// What a storm leaves behind: lakes, the bathers who come to them, and the points that they bring.
import ./giant { Giant }
import ./grid { Heights, Square }
import ./lake { Lake }
import ./plain { Plain }
import ./water

// A lake suits a kind of bather if at least `room` of its squares are the depth that they like.
pub table Bather | room: Int | fare: Int {
  paddler        | 2         | 1
  swimmer        | 5         | 2
  diver          | 2         | 4
}

table bather_for(depth: Int) -> Bather? {
  1..=2 => :paddler
  3..=4 => :swimmer
  5..   => :diver
  else  => none
}

// The bathers of one kind at one lake, with one on each of `spots`. `is_best` means that no lake
// drew more of their kind.
pub data Party { bather: Bather, spots: List<Square>, is_best: Bool }

pub type Storm {
  pub readonly depth: Heights,
  pub readonly lakes: List<Lake>,
  pub readonly parties: List<Party>,
}

// Nobody is out of their depth, and nobody dives into the shallows.
spec fn is_safe(bather: Bather, depth: Int) -> Bool {
  match bather {
    :paddler => 1 <= depth <= 2
    :swimmer => 3 <= depth <= 4
    :diver => depth >= 5
  }
}

spec fn safe_spots(bather: Bather, lake: Lake, depth: Heights) -> [Square] {
  lake.squares.filter(square => is_safe(bather, depth[square]))
}

// The party takes every square of its depth in this lake, and none outside it.
spec fn Party.fills(self, lake: Lake, depth: Heights) -> Bool {
  @spots == safe_spots(@bather, lake, depth)
}

spec fn Party.is_largest(self, lakes: [Lake], depth: Heights) -> Bool {
  every lake in lakes { safe_spots(@bather, lake, depth).size <= @spots.size }
}

// If the lake suits this kind of bather, they're there.
spec fn is_visited(parties: [Party], bather: Bather, lake: Lake, depth: Heights) -> Bool {
  safe_spots(bather, lake, depth).size < bather.room
    or any party in parties { party.bather == bather and party.fills(lake, depth) }
}

spec fn share_no_spot(parties: [Party]) -> Bool {
  every j in 0..parties.size {
    every i in 0..j {
      every spot in parties[i].spots { not parties[j].spots.has(spot) }
    }
  }
}

pub fn over(plain: Plain) -> Storm {
  claim result.depth == water.depths(plain.ground)
  claim result.lakes == lake.find_all(result.depth)
  claim every party in result.parties {
    party.spots.size >= party.bather.room
      and every spot in party.spots { is_safe(party.bather, result.depth[spot]) }
  }

  // Each party is at one lake, and each lake has a party of every kind that it suits.
  claim every party in result.parties {
    any one in result.lakes { party.fills(one, result.depth) }
  }

  claim every bather: Bather {
    every one in result.lakes { is_visited(result.parties, bather, one, result.depth) }
  }

  claim every party in result.parties {
    party.is_best == party.is_largest(result.lakes, result.depth)
  }

  // No square has two bathers, so nobody is paid twice for one.
  claim share_no_spot(result.parties)
  claim every party in result.parties { party.spots.all_distinct(spot => spot) }

  depth = water.depths(plain.ground)
  lakes = lake.find_all(depth)
  var parties = List<Party>()
  for kinds_done, bather in Bather.all {
    invariant every party in parties {
      party.is_right(lakes, depth) and Int(party.bather) < kinds_done
    }

    invariant every done: Bather {
      if Int(done) < kinds_done {
        every one in lakes { is_visited(parties, done, one, depth) }
      }
    }

    parties.append(parties_of(bather, lakes, depth))
  }

  Storm { depth, lakes, parties }
}

spec fn Party.is_right(self, lakes: [Lake], depth: Heights) -> Bool {
  @spots.size >= @bather.room
    and @spots.all_distinct(spot => spot)
    and (every spot in @spots { is_safe(@bather, depth[spot]) })
    and @is_best == @is_largest(lakes, depth)
    and any lake in lakes { @fills(lake, depth) }
}

fn parties_of(bather: Bather, lakes: [Lake], depth: Heights) -> List<Party> {
  proved require lake.are_apart(lakes)
  claim every party in result { party.bather == bather and party.is_right(lakes, depth) }
  claim every one in lakes { is_visited(result, bather, one, depth) }
  claim share_no_spot(result)

  choices = lakes.map(one => spots_for(bather, one, depth))
  var parties = List<Party>()
  for at, spots in choices {
    invariant every party in parties {
      every spot in party.spots {
        every i in at..lakes.size { not lakes[i].squares.has(spot) }
      }
    }

    if spots.size < bather.room { continue }
    is_best = choices.all(other => other.size <= spots.size)
    parties.push(Party { bather, spots, is_best })
  }

  parties
}

fn spots_for(bather: Bather, lake: Lake, depth: Heights) -> List<Square> {
  claim result == safe_spots(bather, lake, depth)
  claim result.all_distinct(spot => spot)
  claim every spot: Square {
    result.has(spot) == (lake.squares.has(spot) and is_safe(bather, depth[spot]))
  }

  lake.squares.filter(square => bather_for(depth[square]) == bather)
}

pub fn Storm.parties_at(self, lake: Lake) -> List<Party> {
  @parties.filter(party => party.spots.all(spot => lake.squares.has(spot)))
}

spec fn is_own(plain: Plain, giant: Giant, spot: Square) -> Bool {
  any print in plain.footprints { print.maker == giant and print.sole.covers(spot) }
}

// Whoever else shares the lake, a giant is paid for the bathers in their own footprints alone.
spec fn Party.worth(self, plain: Plain, giant: Giant) -> Int {
  claim result >= 0
  claim (result > 0) == any spot in @spots { is_own(plain, giant, spot) }

  (if @is_best { 2 } else { 1 }) * @bather.fare * @spots.count(spot => is_own(plain, giant, spot))
}

pub spec fn takings(parties: [Party], plain: Plain, giant: Giant) -> Int {
  parties.sum(party => party.worth(plain, giant))
}

// Each bather pays every giant in whose footprint they bathe, and pays double at the best lake.
pub fn Party.points(self, plain: Plain, giant: Giant) -> Int {
  claim result == @worth(plain, giant)

  fare = if @is_best { 2 * @bather.fare } else { @bather.fare }
  fare * @spots.count(spot => plain.is_maker(giant, spot))
}

pub fn points(parties: [Party], plain: Plain, giant: Giant) -> Int {
  claim result == takings(parties, plain, giant)

  // A storm never costs me points, and it pays me just when someone bathes in a footprint of mine.
  claim result >= 0
  claim (result > 0) == any party in parties {
    any spot in party.spots { is_own(plain, giant, spot) }
  }

  parties.sum(party => party.points(plain, giant))
}
