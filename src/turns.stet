// The order of play. A player's index is their place in joining order, and stays if they leave.
import ./player { Player }

// Two, three and four all divide this, so if nobody leaves, everyone opens equally often.
pub const rounds = 12

// `opener` had the turn when this round began, and may have left since.
pub data Turn { round: Size, opener: Size, mover: Size }

pub const first = Turn { round: 1, opener: 0, mover: 0 }

pub spec fn Turn.is_among(self, players: [Player]) -> Bool {
  2 <= players.size <= 4 and @round >= 1 and @opener < players.size and @mover < players.size
}

pub fn is_over(players: [Player], turn: Turn) -> Bool {
  require 2 <= players.size <= 4

  // A game goes on for twelve whole rounds, as long as two are left to play it.
  claim (not result)
    == (turn.round <= 12 and any j in 0..players.size {
      any i in 0..j { not players[i].has_left and not players[j].has_left }
    })

  turn.round > rounds or players.count(player => not player.has_left) < 2
}

// How many players come before the one at `index`, in a round that `opener` opens.
pub spec fn place(opener: Int, count: Int, index: Int) -> Int {
  if index >= opener { index - opener } else { index + count - opener }
}

// The player at `index` is still there, and has yet to move in this round.
pub spec fn is_due(players: [Player], turn: Turn, index: Int) -> Bool {
  0 <= index < players.size
    and not players[index].has_left
    and place(turn.opener, players.size, index) >= place(turn.opener, players.size, turn.mover)
}

// Between these turns, the mover has moved, and nobody else has lost or gained a turn. The round
// ends just when nobody is left to move. Then everyone who's still there is due again, and the
// first of them after the last opener opens.
pub spec fn follows(players: [Player], before: Turn, after: Turn) -> Bool {
  count = players.size
  if any i in 0..count { i != before.mover and is_due(players, before, i) } {
    after.round == before.round
      and after.opener == before.opener
      and place(before.opener, count, after.mover) > place(before.opener, count, before.mover)
      and every i in 0..count {
        is_due(players, after, i) == (i != before.mover and is_due(players, before, i))
      }
  } else {
    after.round == before.round + 1
      and after.mover == after.opener
      and after.opener != before.opener
      and every i in 0..count {
        is_due(players, after, i) == not players[i].has_left
          and if 0 < place(before.opener, count, i) < place(before.opener, count, after.opener) {
            players[i].has_left
          }
      }
  }
}

// Nobody moves twice in a round, or ahead of someone who comes before them.
pub proof fn mover_is_first_due(players: [Player], turn: Turn) {
  require turn.is_among(players)
  claim players[turn.mover].has_left or is_due(players, turn, turn.mover)
  claim every i in 0..players.size {
    if i != turn.mover and is_due(players, turn, i) {
      place(turn.opener, players.size, turn.mover) < place(turn.opener, players.size, i)
    }
  }
}

// The player at `index` comes before the mover in this round.
pub fn Turn.is_past(self, index: Size) -> Bool {
  if @opener <= @mover { @opener <= index < @mover } else { @opener <= index or index < @mover }
}

// Returns the next turn of a player who's still there.
pub fn next(players: [Player], turn: Turn) -> Turn {
  proved require turn.is_among(players) and not is_over(players, turn)
  claim result.is_among(players) and not players[result.mover].has_left
  claim follows(players, turn, result)
  claim terminates

  if next_in_round(players, turn.opener, turn.mover) is some(mover) {
    return Turn { ..turn, mover }
  }

  opener = next_in_round(players, turn.opener, turn.opener) else panic("only one player is left")
  Turn { round: turn.round + 1, opener, mover: opener }
}

// Returns the first player after `index` who's still there, before it comes round to `opener`.
fn next_in_round(players: [Player], opener: Size, index: Size) -> Size? {
  spec count = players.size

  proved require 2 <= count <= 4 and opener < count and index < count
  claim if result is some(found) { found < count and not players[found].has_left }
  spec end = if result is some(found) { place(opener, count, found) } else { count }
  claim end > place(opener, count, index)
  claim every i in 0..count {
    if place(opener, count, index) < place(opener, count, i) < end { players[i].has_left }
  }

  for ahead in 1..players.size {
    invariant place(opener, count, index) + ahead <= count

    other = (index + ahead) % players.size
    if other == opener { break }
    if not players[other].has_left { return other }
  }

  none
}
