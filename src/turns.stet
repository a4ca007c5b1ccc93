// The order of play. Turns are numbered from 0, and include those of players who have left.
import ./player { Player }

// Two, three and four all divide this, so everyone steps last before a storm equally often.
pub const rounds = 12

type HeadCount = Int where 2 <= it <= 4

pub fn round(turn: Size, count: HeadCount) -> Int { turn / count + 1 }

// Each round is opened by the next player along.
pub fn mover(turn: Size, count: HeadCount) -> Int { (turn + round(turn, count) - 1) % count }

pub fn is_over(players: [Player], turn: Size) -> Bool {
  require 2 <= players.size <= 4

  // A game goes on for twelve whole rounds, as long as two are left to play it.
  claim (not result)
    == (turn < 12 * players.size and any j in 0..players.size {
      any i in 0..j { not players[i].has_left and not players[j].has_left }
    })

  round(turn, players.size) > rounds or players.count(player => not player.has_left) < 2
}

// How many players come before the one at `index`, in the round that `turn` is in.
pub spec fn place(turn: Size, count: HeadCount, index: Int) -> Int {
  opener = (round(turn, count) - 1) % count
  if index >= opener { index - opener } else { index + count - opener }
}

// The player at `index` is still there, and has yet to move in this round.
pub spec fn is_due(players: [Player], turn: Size, index: Int) -> Bool {
  2 <= players.size <= 4
    and 0 <= index < players.size
    and not players[index].has_left
    and place(turn, players.size, index) >= turn % players.size
}

// Between these turns, the mover has moved, and nobody else has lost or gained a turn. The round
// ends just when nobody is left to move, and then everyone who's still there is due again.
pub spec fn follows(players: [Player], before: Size, after: Size) -> Bool {
  count = players.size
  if not 2 <= count <= 4 { return false }
  moved = mover(before, count)
  if any i in 0..count { i != moved and is_due(players, before, i) } {
    round(after, count) == round(before, count) and every i in 0..count {
      is_due(players, after, i) == (i != moved and is_due(players, before, i))
    }
  } else {
    round(after, count) == round(before, count) + 1
      and every i in 0..count { is_due(players, after, i) == not players[i].has_left }
  }
}

// Nobody moves twice in a round, or ahead of someone who comes before them.
pub proof fn mover_is_first_due(players: [Player], turn: Size) {
  require 2 <= players.size <= 4

  spec index = mover(turn, players.size)
  claim players[index].has_left or is_due(players, turn, index)
  claim every i in 0..players.size {
    if i != index and is_due(players, turn, i) {
      place(turn, players.size, index) < place(turn, players.size, i)
    }
  }
}

// Returns the next turn of a player who's still there.
pub fn next(players: [Player], turn: Size) -> Size {
  proved require 2 <= players.size <= 4 and not is_over(players, turn)
  claim result > turn and not players[mover(result, players.size)].has_left
  claim follows(players, turn, result)
  claim terminates

  spec end_of_next_round = (round(turn, players.size) + 1) * players.size
  var later: Size = turn + 1
  while players[mover(later, players.size)].has_left {
    invariant turn < later < end_of_next_round
    invariant every skipped in turn + 1..later { is_skipped(players, skipped) }
    decreases end_of_next_round - later

    // A whole round can't be skipped, unless everyone has left.
    prove every i in 0..players.size {
      if later + 1 == end_of_next_round { players[i].has_left }
    } by {
      prove later % players.size == players.size - 1
      own = own_turn(later, players.size, i)
      moves_on_own_turn(later, players.size, i, own)
      prove is_skipped(players, own)
    }

    later += 1
  }

  proof skipping_loses_no_turn(players, turn, later)
  later
}

spec fn is_skipped(players: [Player], turn: Size) -> Bool {
  opaque
  2 <= players.size <= 4 and players[mover(turn, players.size)].has_left
}

proof fn skipping_loses_no_turn(players: [Player], before: Size, after: Size) {
  spec count = players.size

  require 2 <= count <= 4, before < after, round(after, count) <= round(before, count) + 1
  require not players[mover(after, count)].has_left
  require every skipped in before + 1..after { is_skipped(players, skipped) }

  claim follows(players, before, after)

  prove place(before, count, mover(before, count)) == before % count
  prove place(after, count, mover(after, count)) == after % count

  // Whoever had a skipped turn in the old round has left.
  prove every i in 0..count {
    if before < own_turn(before, count, i) < after { players[i].has_left }
  } by {
    moves_on_own_turn(before, count, i, own_turn(before, count, i))
    prove is_skipped(players, own_turn(before, count, i))
  }

  // So has whoever had one in the new round.
  prove every i in 0..count {
    if before < own_turn(after, count, i) < after { players[i].has_left }
  } by {
    // That turn was theirs, so skipping it shows that they had gone.
    moves_on_own_turn(after, count, i, own_turn(after, count, i))
    prove is_skipped(players, own_turn(after, count, i))
  }
}

// The turn of the player at `index`, in the round that `turn` is in.
spec fn own_turn(turn: Size, count: HeadCount, index: Int) -> Int {
  turn - turn % count + place(turn, count, index)
}

proof fn moves_on_own_turn(turn: Size, count: HeadCount, index: Int, own: Size) {
  require 0 <= index < count, own == own_turn(turn, count, index)
  claim mover(own, count) == index
}
