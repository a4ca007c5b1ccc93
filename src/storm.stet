// What a storm leaves behind: lakes, the bathers who come to them, and the points that they bring.
import ./giant { Giant }
import ./grid { Heights, Square }
import ./lake { Lake }
import ./plain { Plain }
import ./water

// A lake suits a kind of bather if at least `room` of its squares are the depth that they like.
pub table Bather | room: Int | fare: Int {
  paddler        | 2         | 1
  swimmer        | 5         | 2
  diver          | 2         | 4
}

table bather_for(depth: Int) -> Bather? {
  1..=2 => :paddler
  3..=4 => :swimmer
  5..   => :diver
  else  => none
}

// The bathers of one kind at one lake, with one on each of `spots`. `is_best` means that no lake
// drew more of their kind.
pub data Party { bather: Bather, spots: List<Square>, is_best: Bool }

pub type Storm {
  pub readonly depth: Heights,
  pub readonly lakes: List<Lake>,
  pub readonly parties: List<Party>,
}

// Nobody is out of their depth, and nobody dives into the shallows.
spec fn is_safe(bather: Bather, depth: Int) -> Bool {
  match bather {
    :paddler => 1 <= depth <= 2
    :swimmer => 3 <= depth <= 4
    :diver => depth >= 5
  }
}

pub fn over(plain: Plain) -> Storm {
  claim result.depth == water.depths(plain.ground)
  claim every party in result.parties {
    party.spots.size >= party.bather.room
      and every spot in party.spots { is_safe(party.bather, result.depth[spot]) }
  }

  depth = water.depths(plain.ground)
  lakes = lake.find_all(depth)
  var parties = List<Party>()
  for bather in Bather.all {
    choices = lakes.map(one => spots_for(bather, one, depth))
    for spots in choices {
      if spots.size < bather.room { continue }
      is_best = choices.all(other => other.size <= spots.size)
      parties.push(Party { bather, spots, is_best })
    }
  }

  Storm { depth, lakes, parties }
}

fn spots_for(bather: Bather, lake: Lake, depth: Heights) -> List<Square> {
  claim every spot: Square {
    result.has(spot) == (lake.squares.has(spot) and is_safe(bather, depth[spot]))
  }

  lake.squares.filter(square => bather_for(depth[square]) == bather)
}

pub fn Storm.parties_at(self, lake: Lake) -> List<Party> {
  @parties.filter(party => party.spots.all(spot => lake.squares.has(spot)))
}

// Each bather pays every giant in whose footprint they bathe, and pays double at the best lake.
pub fn Party.points(self, plain: Plain, giant: Giant) -> Int {
  // Whoever else shares the lake, a giant is paid for the bathers in their own footprints alone.
  claim result
    == (if @is_best { 2 } else { 1 }) * @bather.fare
      * @spots.count(spot => any print in plain.footprints {
        print.maker == giant and print.sole.covers(spot)
      })

  fare = if @is_best { 2 * @bather.fare } else { @bather.fare }
  fare * @spots.count(spot => plain.is_maker(giant, spot))
}

pub fn points(parties: [Party], plain: Plain, giant: Giant) -> Int {
  parties.sum(party => party.points(plain, giant))
}
