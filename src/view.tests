import ./samples { at }

// Surt has stepped once, and Thrym has passed.
fn one_round() -> (Game, Rainfall) {
  var game = Game([:surt, :thrym], Plain([0; grid.area]))
  _ = game.step(at("b4"), :north)
  rain = game.end_turn() else panic("no storm")
  (game, rain)
}

test "the map shows depths, rims and standing feet" {
  (game, _) = one_round()
  expect map(game, game.plain).lines()[..6].map(line => line[..21]) == [
    "     a    b    c    d",
    " 1   .   +1   +1    .",
    " 2  +1  ~~2S ~~2S  +1",
    " 3  +1  ~~3S ~~3S  +1",
    " 4  +1  ~~4S  +1    .",
    " 5   .   +1    .    .",
  ]
  expect ground(game.plain).lines()[4].starts_with(" 4  +1   -3s  +1    .")
}

test "the map marks makers, and the squares that they share" {
  (game, _) = one_round()
  var plain = copy game.plain
  plain.stamp(:thrym, samples.sole_at(:left, "b6", :north))
  lines = map(Game([:surt, :thrym], plain), plain).lines()
  expect lines[3..6].map(line => line[11..12]) == ["s", "*", "t"]
}

test "a storm's report says who came, and who scored" {
  (game, rain) = one_round()
  expect rainfall(game, rain).trim() == """
    Storm 1 of 12: Surt +4, Thrym +0
    Lake b2, 5 squares
      2 paddlers (best lake): Surt +4
    Score: Surt 4, Thrym 0
    """
}

test "a preview says what the step would change" {
  (game, _) = one_round()
  shown = preview(game, game.preview(at("j9"), :east))
  expect shown.ends_with("Per storm: Surt 4 -> 4, Thrym 0 -> 4\n")
  expect (shown + moves(game)).lines().all(line => line.size <= 80)
}

test "a tie is shared" {
  game = Game([:surt, :ymir], Plain([0; grid.area]))
  expect outcome(game) == "Game over: Surt and Ymir share the win.\n"
  expect lakes(game.plain) == "There are no lakes.\n"
}
