import random
import ./samples { at, level_game }

fn Game.scores(self) -> List<Int> { @players.map(player => player.score) }

test "everyone has one turn in each round, and the last turn equally often" {
  count = each(2..5)
  var game = level_game(count), last_movers = List<Giant>()
  for round in 1..=12 {
    var movers = List<Giant>()
    for turn in 1..=count {
      movers.push(game.mover().giant)
      expect game.end_turn()?.round == if turn == count { some(round) } else { none }
    }

    expect Giant.all[..count].all(giant => movers.has(giant))
    last_movers.push(movers[count - 1])
  }

  expect game.is_over()
  expect Giant.all[..count].all(giant => last_movers.count(last => last == giant) == 12 / count)
  expect game.winners().size == count
}

test "each storm adds to the scores" {
  var game = level_game(2)
  expect game.step(at("c6"), :north) is none
  expect game.end_turn() == Rainfall { round: 1, gains: [4, 0] }
  while not game.is_over() { _ = game.end_turn() }
  expect game.scores() == [48, 0] and game.winners() == [:surt]
}

test "nobody treads on a standing foot, but a lifted one can land where it was" {
  var game = level_game(2)
  _ = game.step(at("c6"), :north)
  expect game.step(at("d7"), :north) fails :occupied
  expect game.step(at("d2"), :north) fails :off_board
  _ = game.step(at("c9"), :north)
  expect game.step(at("e9"), :north) fails :occupied
  _ = game.step(at("f9"), :north)
  _ = game.step(at("f6"), :north)
  expect game.step(at("c8"), :north) fails :occupied
  _ = game.step(at("c6"), :north)
}

test "a player who leaves is skipped, and can't win" {
  var game = level_game(3)
  _ = game.step(at("c6"), :north)
  expect game.leave(:surt) is none
  expect game.standing_on(at("c6")) is none
  while not game.is_over() {
    expect game.mover().giant != :surt
    _ = game.end_turn()
  }

  expect game.scores() == [48, 0, 0] and game.winners() == [:thrym, :wade]
}

test "the storm still comes if the round's last mover leaves" {
  var game = level_game(3)
  for _ in 0..2 { _ = game.end_turn() }
  expect game.leave(:wade)?.round == 1
  expect game.leave(:thrym) is none
  expect game.is_over() and game.winners() == [:surt]
}

test "whole games of random steps keep the rules, and match their previews" {
  seed = each(0..9)
  var rng = random.new(u64(seed))
  var game = Game(Giant.all[..2 + seed % 3], plain.with_swells(u64(seed)))
  earth = game.plain.ground.sum()
  while not game.is_over() {
    steps = Facing.all.flat_map(way => game.legal_heels(way).map(square => (square, way)))
    (heel, facing) = rng.choice(steps) else {
      _ = game.end_turn()
      continue
    }

    expected = game.preview(heel, facing)
    _ = game.step(heel, facing)
    expect game.plain == expected and game.plain.ground.sum() == earth
  }

  for giant in Giant.all {
    for i, print in game.plain.footprints.filter(made => made.maker == giant) {
      expect (print.sole.foot.side is :left) == (i % 2 == 0)
    }
  }
}

// Plays on to the end, and lists each mover's mark, with the number of each storm.
fn Game.play_out(edit self) -> Text {
  var story = ""
  while not @is_over() {
    story.add(@mover().giant.mark)
    if @end_turn() is some(rain) { story.add("{rain.round} ") }
  }

  story
}

test "skipping the end of one round and the start of the next brings one storm" {
  var game = level_game(4)
  expect game.leave(:thrym) is none and game.leave(:ymir) is none
  expect game.play_out() == "sw1 ws2 sw3 ws4 sw5 ws6 sw7 ws8 sw9 ws10 sw11 ws12 "
}

test "the last storm still comes if the game's last mover leaves" {
  var game = level_game(3)
  for _ in 0..35 { _ = game.end_turn() }
  expect game.leave(game.mover().giant)?.round == 12
  expect game.is_over()
}

// Everyone passes to the end. Returns the mark of each round's first mover from here on.
fn Game.openers(edit self) -> Text { @play_out().words().map(round => round[..1]).join("") }

test "those who stay share the openings evenly" {
  var pair = level_game(4), trio = level_game(4)
  _ = pair.leave(:wade)
  _ = pair.leave(:ymir)
  expect pair.openers() == "st".repeat(6)

  _ = trio.leave(:thrym)
  expect trio.openers() == "swy".repeat(4)
}

test "an opener who leaves without moving has still opened that round" {
  var game = level_game(3)
  for _ in 0..3 { _ = game.end_turn() }
  expect game.mover().giant == :thrym and game.leave(:thrym) is none
  expect game.play_out().starts_with("ws2 ws3 sw4 ws5 ")
}

type Passes = Int where 0 <= it <= 9

// Some turns are passed, and then this giant leaves, if it's in the game.
data Departure { passes: Passes, giant: Giant }

// Those of `stayers` who come after `giant` in joining order, wrapping round.
fn stayers_after(giant: Giant, stayers: [Giant]) -> List<Giant> {
  stayers.filter(other => Int(other) > Int(giant))
    + stayers.filter(other => Int(other) <= Int(giant))
}

test "whoever leaves and when, the opening goes round those who stay" (
  departures: List<Departure>,
) {
  count = each(3, 4)
  var game = level_game(count), stayers = copy Giant.all[..count]
  var round = 1, opener = Giant.surt, waiting = copy stayers
  leavers = departures.flat_map(one => List<Giant?>.filled(one.passes, none) + [some(one.giant)])
  for event in leavers + List<Giant?>.filled(48, none) {
    if round > 12 or stayers.size < 2 { break }
    expect not game.is_over() and game.round() == round and game.mover().giant == waiting[0]

    if event is some(leaver) {
      if stayers.has(leaver) { _ = game.leave(leaver) }
      stayers.retain(giant => giant != leaver)
      waiting.retain(giant => giant != leaver)
    } else {
      _ = game.end_turn()
      waiting.remove(0)
    }

    if waiting.is_empty() {
      round += 1
      waiting = stayers_after(opener, stayers)
      opener = waiting[0]
    }
  }

  expect game.is_over()
}
