// A game as plain text, no wider than 80 columns.
import ./foot { Facing, Foot }
import ./game { Game, Rainfall }
import ./giant { Giant }
import ./grid { Square, side }
import ./plain { Plain }
import ./storm { Party }
import ./turns { rounds }
import ./water

const legend = "~~3 depth   s t w y its maker   * several   S T W Y feet   +1 . -1 dry ground\n"

// Draws the board. `cell` gives each square's figure, and the letter that follows it.
fn board(cell: fn(Square) -> (Text, Text)) -> Text {
  var out = " "
  for x in 0..side { out.add(grid.column_name(x).pad_start(5)) }
  for y in 0..side {
    var line = "\n{"{y + 1}".pad_start(2)}"
    for x in 0..side {
      (figure, letter) = cell(y * side + x)
      line.add(figure.pad_start(4) + letter)
    }

    out.add(line.trim_end())
  }

  out + "\n"
}

fn height(ground: Int) -> Text {
  if ground == 0 { "." } else if ground > 0 { "+{ground}" } else { "{ground}" }
}

fn makers_mark(plain: Plain, square: Square) -> Text {
  match Giant.all.filter(giant => plain.is_maker(giant, square)) {
    [] => " "
    [maker] => maker.mark
    else => "*"
  }
}

// Shows the depths that a storm would leave on `plain`, and where the giants of `game` stand.
pub fn map(game: Game, plain: Plain) -> Text {
  depth = water.depths(plain.ground)
  drawn = board(square => {
    standing = game.standing_on(square)?.mark.upper_ascii()
    if depth[square] > 0 {
      ("~" + "{depth[square]}".pad_start(2, '~'), standing else makers_mark(plain, square))
    } else {
      (height(plain.ground[square]), standing else " ")
    }
  })

  drawn + legend
}

pub fn ground(plain: Plain) -> Text {
  board(square => (height(plain.ground[square]), makers_mark(plain, square)))
}

fn party_line(party: Party, plain: Plain) -> Text {
  paid = Giant.all.filter(giant => party.points(plain, giant) > 0)
  shares = paid.map(giant => "{giant.title} +{party.points(plain, giant)}").join(", ")
  prize = if party.is_best { " (best lake)" } else { "" }
  "  {party.spots.size} {party.bather.name}s{prize}: {if paid.is_empty() { "nobody scores" } else { shares }}\n"
}

// Lists the lakes that would draw bathers, and who they'd score for.
pub fn lakes(plain: Plain) -> Text {
  rain = storm.over(plain)
  var out = "", empty_lakes = 0
  for lake in rain.lakes {
    parties = rain.parties_at(lake)
    if parties.is_empty() {
      empty_lakes += 1
      continue
    }

    out.add("Lake {lake.name()}, {lake.squares.size} squares\n")
    for party in parties { out.add(party_line(party, plain)) }
  }

  if empty_lakes > 0 {
    out.add("{empty_lakes.with_noun("puddle", "puddles")} with no bathers.\n")
  }

  if rain.lakes.is_empty() { out.add("There are no lakes.\n") }
  out
}

pub fn preview(game: Game, after: Plain) -> Text {
  (parties_before, parties_after) = (storm.over(game.plain).parties, storm.over(after).parties)
  forecasts = game.players.map(player => {
    without = storm.points(parties_before, game.plain, player.giant)
    "{player.giant.title} {without} -> {storm.points(parties_after, after, player.giant)}"
  })

  "If you stepped there:\n{map(game, after)}{lakes(after)}Per storm: {forecasts.join(", ")}\n"
}

pub fn moves(game: Game) -> Text {
  var out = ""
  for facing in Facing.all {
    names = game.legal_heels(facing).map(grid.name)
    for line in names.chunks(16) { out.add("{facing.name.pad_start(5)}: {line.join(" ")}\n") }
  }

  if out.is_empty() { "You have nowhere to step, so type pass.\n" } else { out }
}

pub fn scores(game: Game) -> Text {
  totals = game.players.map(player => {
    "{player.giant.title} {player.score}{if player.has_left { " (left)" } else { "" }}"
  })

  "Score: {totals.join(", ")}\n"
}

pub fn rainfall(game: Game, rain: Rainfall) -> Text {
  gains = List.filled_by(rain.gains.size, i => "{game.players[i].giant.title} +{rain.gains[i]}")
  "\nStorm {rain.round} of {rounds}: {gains.join(", ")}\n{lakes(game.plain)}{scores(game)}"
}

pub fn foot(placed: Foot) -> Text {
  "{placed.side.name} heel on {grid.name(placed.heel)}, toes {placed.facing.name}"
}

pub fn whose_turn(game: Game) -> Text {
  "Round {game.round()} of {rounds}: {game.mover().giant.title} to step.\n"
}

pub fn prompt(game: Game) -> Text {
  stance = game.mover().stance
  standing = if stance.planted is some(sole) {
    "You stand with your {foot(sole.foot)}."
  } else {
    "Your first step can land anywhere, as in: step {grid.name(game.suggested_heel())} north"
  }

  "{standing}\nYour turn, {stance.next_side().name} foot: step, try, moves or pass.\n"
}

pub fn outcome(game: Game) -> Text {
  match game.winners() {
    [winner] => "Game over: {winner.title} wins!\n"
    winners => "Game over: {winners.map(giant => giant.title).join(" and ")} share the win.\n"
  }
}
