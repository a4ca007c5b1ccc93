import random
import ./command
import ./samples { at, level_game, level_plain }

// Surt has stepped once, and Thrym has passed.
fn one_round() -> (Game, Rainfall) {
  var game = level_game(2)
  _ = game.step(at("b4"), :north)
  rain = game.end_turn() else panic("no storm")
  (game, rain)
}

test "the map shows depths, rims and standing feet" {
  (game, _) = one_round()
  expect map(game, game.plain).lines()[..6].map(line => line[..21]) == [
    "     a    b    c    d",
    " 1   .   +1   +1    .",
    " 2  +1  ~~2S ~~2S  +1",
    " 3  +1  ~~3S ~~3S  +1",
    " 4  +1  ~~4S  +1    .",
    " 5   .   +1    .    .",
  ]
  expect ground(game.plain).lines()[4].starts_with(" 4  +1   -3s  +1    .")
}

test "the map marks makers, and the squares that they share" {
  (game, _) = one_round()
  var plain = copy game.plain
  plain.stamp(:thrym, samples.sole_at(:left, "b6", :north))
  lines = map(Game([:surt, :thrym], plain), plain).lines()
  expect lines[3..6].map(line => line[11..12]) == ["s", "*", "t"]
}

test "a storm's report says who came, and who scored" {
  (game, rain) = one_round()
  expect rainfall(game, rain).trim() == """
    Storm 1 of 12: Surt +4, Thrym +0
    Lake b2, 5 squares
      2 paddlers (best lake): Surt +4
    Score: Surt 4, Thrym 0
    """
}

test "a preview says what the step would change" {
  (game, _) = one_round()
  shown = preview(game, game.preview(at("j9"), :east))
  expect shown.ends_with("Per storm: Surt 4 -> 4, Thrym 0 -> 4\n")
  expect (shown + moves(game)).lines().all(line => line.size <= 80)
}

test "a tie is shared" {
  game = Game([:surt, :ymir], level_plain())
  expect outcome(game) == "Game over: Surt and Ymir share the win.\n"
  expect lakes(game.plain) == "There are no lakes.\n"
}

// Checks the hint of a mover who has yet to step, and returns its heel.
fn check_hint(game: Game) -> Square {
  hint = prompt(game).lines()[0].strip_prefix("Your first step can land anywhere, as in: ")
    else panic("no hint")
  order = command.parse(hint) else panic("the hint is blank")
  :play(:step(heel, facing)) = order else panic("the hint isn't a step")
  print = game.preview(heel, facing).footprints.last() else panic("no footprint")
  for press in print.sole.presses {
    expect 1 <= grid.column(press.square) <= 12 and 1 <= grid.row(press.square) <= 12
  }

  _ = game.preview(at("g8"), :north) catch _ { return heel }
  expect hint == "step g8 north"
  heel
}

test "after any first step, the next player's hint is legal and off the edge" {
  facing = each(Facing.all)
  fresh = level_game(2)
  for heel in fresh.legal_heels(facing) {
    var game = copy fresh
    _ = game.step(heel, facing)
    _ = check_hint(game)
  }
}

test "a hint is legal and off the edge, however three rivals crowd it" (seed: u64) {
  var rng = random.new(seed), game = level_game(4)
  var hinted = at("g8")
  while game.round() <= 5 {
    if game.mover().stance.planted is none { hinted = check_hint(game) }

    // Surt never steps, and the others tread as near to the last hint as they can.
    facing = Facing.all[rng.below(4)]
    nearest = game.legal_heels(facing).min_by(heel => grid.distance(heel, hinted))
    if game.mover().giant != :surt and nearest is some(heel) {
      _ = game.step(heel, facing)
    } else {
      _ = game.end_turn()
    }
  }
}
