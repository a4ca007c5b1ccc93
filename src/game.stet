// One game: whose turn it is, which steps are allowed, and the score.
import ./foot { Facing, Foot, Sole, arch_reach, toe_reach }
import ./giant { Giant }
import ./grid { Square, area }
import ./plain { Plain }
import ./player { Player }
import ./stance { Misstep, Stance }
import ./storm
import ./turns { Turn }

pub type Game { pub readonly plain: Plain, pub readonly players: List<Player>, turn: Turn }
  claim 2 <= @players.size <= 4 and @turn.is_among(@players)
  claim @players.all_distinct(player => player.giant)

  // The game never waits for a player who has left.
  claim turns.is_over(@players, @turn) or not @players[@turn.mover].has_left

  // Nor do their feet stay in anyone's way.
  claim every player in @players {
    if player.has_left {
      player.stance.planted is none and player.stance.trailing is none
    }
  }

  // Nobody opens two rounds running. A round's opener is whoever had the turn when it began.
  claim every method {
    if @turn.round == (old @turn).round {
      @turn.opener == (old @turn).opener
    } else {
      @turn.opener == @turn.mover and @turn.opener != (old @turn).opener
    }
  }

  // Only a storm changes a score, and only by what its bathers pay that player's giant.
  claim every method {
    @players.size == (old @players).size and every i, was in old @players {
      @players[i].giant == was.giant
        and if @round() == (old self).round() {
          @players[i].score == was.score
        } else {
          @round() == (old self).round() + 1
            and @players[i].score
              == was.score + storm.takings(storm.over(@plain).parties, @plain, was.giant)
        }
    }
  }

  // Nothing that happens in a game makes or loses earth, or takes a footprint from its maker.
  claim every method {
    @plain.ground.sum() == (old @plain).ground.sum()
      and (old @plain).footprints.is_prefix_of(@plain.footprints)
  }

// The storm that ended a round, and the points that it gave each player.
pub data Rainfall { round: Int, gains: List<Int> }

spec fn Rainfall.reports(self, before: [Player], after: [Player]) -> Bool {
  @gains.size == before.size
    and @gains.size == after.size
    and every i, gain in @gains { gain == after[i].score - before[i].score }
}

pub fn Game.new(giants: [Giant], take plain: Plain) -> Game {
  require 2 <= giants.size <= 4
  proved require giants.all_distinct(giant => giant)
  claim result.turn == Turn { round: 1, opener: 0, mover: 0 }
  claim not result.is_over() and result.plain == plain
  claim result.players == giants.map(giant => Player { giant })
  claim every player in result.players { player.score == 0 }

  Game { plain, players: giants.map(giant => Player { giant }), turn: turns.first }
}

pub fn Game.round(self) -> Int { @turn.round }

pub fn Game.is_over(self) -> Bool {
  // A room drops its game on this answer, so it mustn't cut a game short.
  claim result == (@round() > 12 or @players.count(player => not player.has_left) < 2)

  turns.is_over(@players, @turn)
}

pub fn Game.mover(self) -> read Player { @players[@turn.mover] }

// This giant is still there, and has no move left to make in round 12.
pub spec fn Game.has_had_last_turn_spec(self, giant: Giant) -> Bool {
  @round() == 12 and any i, player in @players {
    player.giant == giant and not player.has_left and not turns.is_due(@players, @turn, i)
  }
}

pub fn Game.has_had_last_turn(self, giant: Giant) -> Bool {
  claim result == @has_had_last_turn_spec(giant)

  index = @players.find_where(player => player.giant == giant and not player.has_left)
  index is some(found) and @round() == turns.rounds and @turn.is_past(found)
}

// Returns the highest scorers among those who stayed.
pub fn Game.winners(self) -> List<Giant> {
  claim every giant: Giant {
    result.has(giant) == any player in @players {
      player.giant == giant
        and not player.has_left
        and every other in @players { other.has_left or other.score <= player.score }
    }
  }

  stayers = @players.filter(player => not player.has_left)
  leaders = stayers.filter(player => stayers.all(other => other.score <= player.score))
  leaders.map(player => player.giant)
}

// A foot that's on the ground covers this square.
spec fn Game.is_underfoot(self, square: Square) -> Bool {
  any i, player in @players {
    (player.stance.planted is some(front) and front.covers(square))
      or (i != @turn.mover and player.stance.trailing is some(back) and back.covers(square))
  }
}

// A giant begins with its left foot, and then alternates.
spec fn Game.next_foot(self, heel: Square, facing: Facing) -> Foot {
  is_on_left = @mover().stance.planted is some(sole) and sole.foot.side is :left
  Foot { side: if is_on_left { :right } else { :left }, heel, facing }
}

pub spec fn Game.allows(self, heel: Square, facing: Facing) -> Bool {
  foot = @next_foot(heel, facing)
  foot.fits()
    and @mover().stance.can_reach(foot)
    and every square: Square { foot.sinking_at(square) == 0 or not @is_underfoot(square) }
}

// `after` is the plain with one more footprint, which is the mover's and is where they asked.
spec fn Game.would_leave(self, after: Plain, heel: Square, facing: Facing) -> Bool {
  after.footprints.last() is some(print)
    and after.footprints == @plain.footprints + [print]
    and print.maker == @mover().giant
    and print.sole.foot == @next_foot(heel, facing)
    and plain.is_pressed(@plain.ground, after.ground, print.sole)
}

// Returns the giant who's standing on a square. The foot that's about to step is in the air.
pub fn Game.standing_on(self, square: Square) -> Giant? {
  claim (result is not none) == @is_underfoot(square)

  for index, player in @players {
    is_lifted = index == @turn.mover
    if player.stance.planted is some(sole) and sole.covers(square) { return player.giant }
    if not is_lifted and player.stance.trailing is some(sole) and sole.covers(square) {
      return player.giant
    }
  }

  none
}

// Returns where the mover's next foot would land.
fn Game.landing(self, heel: Square, facing: Facing) -> Sole fails Misstep {
  claim succeeds == @allows(heel, facing)
  claim if succeeds { result.foot == @next_foot(heel, facing) }

  stance = @mover().stance
  foot = Foot { side: stance.next_side(), heel, facing }
  if stance.misstep(foot) is some(misstep) { fail misstep }
  sole = foot.sole() else fail Misstep.off_board
  if sole.presses.any(press => @standing_on(press.square) is not none) { fail Misstep.occupied }
  sole
}

pub fn Game.legal_heels(self, facing: Facing) -> List<Square> {
  claim every heel: Square { result.has(heel) == @allows(heel, facing) }

  var heels = List<Square>()
  for heel in 0..area {
    _ = @landing(heel, facing) catch _ { continue }
    heels.push(heel)
  }

  heels
}

const g8: Square = 7 * grid.side + 6

// Returns where a mover who has yet to step could put their heel, toes north, keeping off the edge.
pub fn Game.suggested_heel(self) -> Square {
  proved require @mover().stance.planted is none
  claim @allows(result, :north)
  claim every square: Square {
    if grid.is_edge(square) { @next_foot(result, :north).sinking_at(square) == 0 }
  }

  claim if @allows(g8, :north) { result == g8 }

  // There are 110 such places, and each of the others' six feet is in the way of 16 at most.
  inland = @legal_heels(:north).filter(is_first_step_inland)
  inland.min_by(heel => grid.distance(heel, g8)) else panic("there's nowhere to step")
}

// A first step is with the left foot, so with the toes north, its arch is to the east.
fn is_first_step_inland(heel: Square) -> Bool {
  (west, south) = (grid.column(heel), grid.row(heel))
  (east, north) = (west + arch_reach, south - toe_reach)
  0 < west and east < grid.side - 1 and 0 < north and south < grid.side - 1
}

// Returns the plain as the mover's step would leave it.
pub fn Game.preview(self, heel: Square, facing: Facing) -> Plain fails Misstep {
  claim succeeds == @allows(heel, facing)
  claim if succeeds { @would_leave(result, heel, facing) }

  var after = copy @plain
  after.stamp(@mover().giant, @landing(heel, facing))
  after
}

pub fn Game.step(edit self, heel: Square, facing: Facing) -> Rainfall? fails Misstep {
  require not @is_over()
  claim succeeds == (old self).allows(heel, facing)
  claim if succeeds { (old self).would_leave(@plain, heel, facing) }
  claim if fails { identical(self, old self) }

  // The mover now stands on the new footprint, and on the one that they made last.
  claim if succeeds {
    @plain.footprints.last() is some(print)
      and @players[(old @turn).mover].stance.planted == print.sole
      and @players[(old @turn).mover].stance.trailing == (old self).mover().stance.planted
  }

  // Nobody else's feet move.
  claim @players.size == (old @players).size
  claim every i in 0..@players.size {
    i == (old @turn).mover or @players[i].stance == (old @players)[i].stance
  }

  claim every i, was in old @players { @players[i].has_left == was.has_left }
  claim if succeeds { @is_turn_after(old self, result) }

  sole = @landing(heel, facing)
  index = @turn.mover
  @players[index].stance.plant(sole)
  @plain.stamp(@players[index].giant, sole)
  @end_turn()
}

// Ends the mover's turn, which is a pass if they haven't stepped. A round's last turn brings rain.
pub fn Game.end_turn(edit self) -> Rainfall? {
  proved require not @is_over()
  claim identical(@plain, old @plain)
  claim @players.size == (old @players).size
  claim every i in 0..@players.size { @players[i].stance == (old @players)[i].stance }
  claim every i, was in old @players { @players[i].has_left == was.has_left }
  claim @is_turn_after(old self, result)

  advance_turn(edit @players, edit @turn, @plain)
}

// One turn has ended since `before`. There was one storm if that ended the round, or else none.
// A storm's report has the points that were really added.
spec fn Game.is_turn_after(self, before: Game, rain: Rainfall?) -> Bool {
  turns.follows(@players, before.turn, @turn)
    and rain?.round == if @round() > before.round() { some(before.round()) } else { none }
    and if rain is some(fall) { fall.reports(before.players, @players) }
}

// The giant walks off the plain for good, and its footprints stay.
pub fn Game.leave(edit self, giant: Giant) -> Rainfall? {
  claim identical(@plain, old @plain)
  claim @players.size == (old @players).size
  claim every i in 0..@players.size {
    @players[i].has_left or @players[i].stance == (old @players)[i].stance
  }

  // Only this giant leaves. That ends the turn if it was theirs, and there's still a game to play.
  claim every i, was in old @players {
    @players[i].has_left == (was.has_left or was.giant == giant)
  }

  claim if (old self).mover().giant == giant and not turns.is_over(@players, old @turn) {
    @is_turn_after(old self, result)
  } else {
    @turn == old @turn and result is none
  }

  index = @players.find_where(player => player.giant == giant) else panic("not in this game")
  @players[index].has_left = true
  @players[index].stance = Stance()
  was_mover = index == @turn.mover
  if not was_mover or turns.is_over(@players, @turn) { return none }
  advance_turn(edit @players, edit @turn, @plain)
}

// Ends a turn. It takes a game's parts, since they aren't a valid Game if the mover has just left.
fn advance_turn(edit players: List<Player>, edit turn: Turn, plain: Plain) -> Rainfall? {
  proved require turn.is_among(players) and not turns.is_over(players, turn)
  claim players.size == (old players).size
  claim every i, was in old players { players[i] == Player { ..was, score: players[i].score } }
  claim turn.is_among(players) and not players[turn.mover].has_left
  claim turns.follows(players, old turn, turn)
  spec ended = (old turn).round
  claim result?.round == if turn.round > ended { some(ended) } else { none }
  claim if result is some(rain) { rain.reports(old players, players) }
  claim every i, was in old players {
    players[i].score - was.score
      == if result is none { 0 } else { storm.takings(storm.over(plain).parties, plain, was.giant) }
  }

  round = turn.round
  turn = turns.next(players, turn)
  if turn.round == round { return none }

  parties = storm.over(plain).parties
  gains = players.map(player => storm.points(parties, plain, player.giant))
  for i, gain in gains { players[i].score += gain }
  Rainfall { round, gains }
}
