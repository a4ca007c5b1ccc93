import ./samples { at, level_game, level_plain }

// Starts a game on level ground, with the people first and then computer giants of these levels.
// Each person's guest id is their giant's index.
fn level_room(people: Int, computers: [Level] = []) -> Room {
  var room = Room()
  for guest in 0..people { room.join(guest, Clock.monotonic()) }
  for level in computers { room.summon(level, Clock.monotonic()) }
  room.play(0, :start)
  room.game = level_game(people + computers.size)
  _ = room.take_messages()
  room
}

// Returns the lines that the room has yet to send to this guest.
fn Room.heard_by(self, guest: GuestId) -> List<Text> {
  messages = @unsent.filter(message => message.to == guest)
  messages.flat_map(message => message.text.lines().map(line => copy line))
}

// Returns what this guest has heard, without the maps, lakes and prompts.
fn Room.news_for(self, guest: GuestId) -> List<Text> {
  subjects = ["Surt", "Thrym", "Wade", "Ymir", "Round", "Storm", "Score", "Game over", "Here"]
  @heard_by(guest).filter(line => subjects.any(subject => line.starts_with(subject)))
}

fn Room.think(self) -> Plan {
  computer.plan(@position() else panic("it's a person's turn"), 0)
}

fn Room.let_computers_move(edit self) {
  while @is_computers_turn() { @follow(@think()) }
}

// Each mover passes until it's this giant's turn in this round.
fn Room.pass_until(edit self, round: Int, giant: Giant) {
  while @game is some(game) and (game.round(), game.mover().giant) != (round, giant) {
    @play(Int(game.mover().giant), :pass)
  }
}

// The last to join has stepped to g8 north in round 1, and is about to open round 12.
fn before_last_round(count: Int) -> Room {
  var room = level_room(count)
  room.pass_until(1, Giant.all[count - 1])
  room.play(count - 1, :step(at("g8"), :north))
  room.pass_until(12, Giant.all[count - 1])
  _ = room.take_messages()
  room
}

test "a game that a departure ends shows its final score, and has no more storms" {
  var room = level_room(2)
  room.play(0, :step(at("g8"), :north))
  room.play(1, :pass)
  _ = room.take_messages()
  room.leave(1)
  expect room.news_for(0) == [
    "Thrym leaves.",
    "Score: Surt 4, Thrym 0 (left)",
    "Game over: Surt wins!",
    "Here: Surt. Waiting for another player.",
  ]
}

type TurnEnding = pass | time_out | mover_leaves | another_leaves

test "however a game ends, all who stayed get the final score once, and then the winner" {
  (count, ending) = (each(2..5), each(TurnEnding.all))
  turns_played = each(1, count, 12 * count - 2, 12 * count - 1)
  var room = level_room(count)
  room.play(0, :step(at("g8"), :north))
  var turn = 1, storms = 0
  while room.game is some(game) {
    mover = Int(game.mover().giant)
    another = room.seats.first_where(seat => seat.is_person() and not seat.belongs_to(mover))?.giant
    round = game.round()
    _ = room.take_messages()
    match if turn < turns_played { TurnEnding.pass } else { ending } {
      :pass => room.play(mover, :pass)
      :time_out => room.pass_if_overdue(Clock.monotonic() + 1s, 1s)
      :mover_leaves => room.leave(mover)
      :another_leaves if another is some(giant) => room.leave(Int(giant))
      :another_leaves => room.play(mover, :pass)  // The rest went after their last turns.
    }

    turn += 1

    // Only the twelfth storm can end a game, and it needs two players.
    storms = if room.seats.size >= 2 { round } else { round - 1 }
  }

  totals = Giant.all[..count].map(giant => {
    mark = if room.seats.any(seat => seat.giant == giant) { "" } else { " (left)" }
    "{giant.title} {if giant is :surt { 4 * storms } else { 0 }}{mark}"
  })

  for seat in room.seats.filter(seat => seat.is_person()) {
    heard = room.news_for(Int(seat.giant))
    counts =
      ["Storm", "Score", "Game over"].map(word => heard.count(line => line.starts_with(word)))
    expect counts == [if storms == 12 { 1 } else { 0 }, 1, 1]
    [.., score, outcome, _company] = heard else panic("the game's end wasn't heard")
    expect score == "Score: {totals.join(", ")}" and outcome.starts_with("Game over")
  }
}

test "a computer giant's steps are announced like anyone's, even twice running" {
  (level, first, surt, thrym, second) = each(
    (Level.medium, "g5, toes north", 16, 16, "i3, toes east"),
    (Level.hard, "b3, toes north", 2, 6, "c6, toes north"),
  )
  var room = level_room(1, [level])
  room.play(0, :step(at("g8"), :north))
  room.let_computers_move()
  expect room.news_for(0) == [
    "Surt stamps: left heel on g8, toes north.",
    "Round 1 of 12: Thrym to step.",
    "Thrym stamps: left heel on {first}.",
    "Storm 1 of 12: Surt +{surt}, Thrym +{thrym}",
    "Score: Surt {surt}, Thrym {thrym}",
    "Round 2 of 12: Thrym to step.",
    "Thrym stamps: right heel on {second}.",
    "Round 2 of 12: Surt to step.",
  ]

  heard = room.heard_by(0)
  expect heard.count(line => line.starts_with("~~3 depth")) == 3
  expect heard.count(line => line.starts_with("Your turn")) == 1
}

test "a hard giant beats a person who always passes, and keeps its seat" {
  var room = level_room(1, [:hard])
  while room.is_playing() {
    room.play(0, :pass)
    room.let_computers_move()
  }

  heard = room.heard_by(0)
  steps = heard.filter_map(line => line.cut_text(" heel on ").1?.replace(", toes", ""))
  expect steps.join(" ").replace(".", ",")
    == "b3 north, c6 north, c7 east, b7 south, e4 west, f2 south, "
      + "h4 east, k4 east, j4 north, k4 east, i4 south, h7 south,"
  expect heard.last_items(4) == [
    "Score: Surt 0, Thrym 858",
    "",
    "Game over: Thrym wins!",
    "Here: Surt, Thrym (hard computer). Type start to play.",
  ]

  room.play(0, :start)
  expect room.is_playing()
}

test "a computer giant with nowhere to step is heard to stand still" {
  var room = level_room(1, [each(Level.all)])
  var game = Game([:thrym, :surt], level_plain())
  _ = game.step(at("n3"), :west)
  _ = game.step(at("j4"), :north)
  room.game = game
  room.play(0, :pass)
  _ = room.take_messages()
  room.follow(room.think())
  expect room.heard_by(0)[0] == "Thrym stands still."
}

test "neither the timer nor a person can take a computer giant's turn" {
  var room = level_room(1, [:easy])
  room.play(0, :pass)
  _ = room.take_messages()
  room.pass_if_overdue(Clock.monotonic() + 1h, 1s)
  expect room.play(0, :pass) fails Refusal.not_your_turn
  expect room.is_computers_turn() and room.unsent.is_empty()
}

test "a plan is followed once, even if the same giant moves next" {
  var room = level_room(1, [:easy])
  room.play(0, :pass)
  plan = room.think()
  for _ in 0..2 { room.follow(plan) }
  expect room.is_computers_turn()
  expect room.heard_by(0).count(line => line.starts_with("Thrym stamps")) == 1
}

test "a giant that's handed over on its turn takes that turn, unseen by its person" {
  var room = level_room(2)
  room.play(0, :step(at("g8"), :north))
  _ = room.take_messages()
  room.hand_over(1, :medium)
  room.let_computers_move()
  expect room.heard_by(1) == ["You leave the room."]
  expect room.news_for(0) == [
    "Thrym (medium computer) takes over.",
    "Thrym stamps: left heel on g5, toes north.",
    "Storm 1 of 12: Surt +16, Thrym +16",
    "Score: Surt 16, Thrym 16",
    "Round 2 of 12: Thrym to step.",
    "Thrym stamps: right heel on i3, toes east.",
    "Round 2 of 12: Surt to step.",
  ]
}

test "a giant that's handed over keeps its feet and score, can win, and stays seated" {
  var room = level_room(2)
  room.play(0, :step(at("g8"), :north))
  room.play(1, :step(at("c4"), :north))
  room.play(1, :pass)
  expect room.heard_by(1).has("Score: Surt 4, Thrym 4")
  _ = room.take_messages()
  room.hand_over(0, :hard)
  room.let_computers_move()
  expect room.news_for(1)[..4] == [
    "Surt (hard computer) takes over.",
    "Surt stamps: right heel on g5, toes north.",
    "Storm 2 of 12: Surt +32, Thrym +2",
    "Score: Surt 36, Thrym 6",
  ]

  while room.is_playing() {
    room.play(1, :pass)
    room.let_computers_move()
  }

  expect room.heard_by(1).last_items(4) == [
    "Score: Surt 1216, Thrym 26",
    "",
    "Game over: Surt wins!",
    "Here: Surt (hard computer), Thrym. Type start to play.",
  ]

  expect room.person_count() == 1 and room.computer_count() == 1
  _ = room.take_messages()
  room.dismiss(:surt)
  expect room.heard_by(1)[0] == "Surt leaves."
}

test "a leader who goes after their last turn still wins" {
  var room = before_last_round(2)
  if each(true, false) {
    room.play(1, :pass)
  } else {
    room.pass_if_overdue(Clock.monotonic() + 1s, 1s)
  }

  _ = room.take_messages()
  room.leave(1)
  expect room.heard_by(0) == ["Thrym (medium computer) takes over."]
  room.play(0, :pass)
  expect room.heard_by(1) == ["You leave the room."]
  expect room.news_for(0) == [
    "Thrym (medium computer) takes over.",
    "Surt stands still.",
    "Storm 12 of 12: Surt +0, Thrym +4",
    "Score: Surt 0, Thrym 48",
    "Game over: Thrym wins!",
    "Here: Surt, Thrym (medium computer). Type start to play.",
  ]
}

test "a leader who goes during their last turn forfeits" {
  var room = before_last_round(2)
  room.leave(1)
  expect room.news_for(0) == [
    "Thrym leaves.",
    "Score: Surt 0, Thrym 44 (left)",
    "Game over: Surt wins!",
    "Here: Surt. Waiting for another player.",
  ]
}

test "of two who go in the last round, the one who has yet to move forfeits" {
  var room = before_last_round(3)
  room.play(2, :pass)
  _ = room.take_messages()
  room.leave(2)
  room.leave(1)
  expect room.heard_by(0) == ["Wade (medium computer) takes over.", "Thrym leaves."]
  _ = room.take_messages()
  room.play(0, :pass)
  expect room.news_for(0) == [
    "Surt stands still.",
    "Storm 12 of 12: Surt +0, Thrym +0, Wade +4",
    "Score: Surt 0, Thrym 0 (left), Wade 48",
    "Game over: Wade wins!",
    "Here: Surt, Wade (medium computer). Type start to play.",
  ]
}

test "going costs nothing once a player has had their last turn, and forfeits until then" {
  count = each(2..5)
  (leaver, dropout) = (each(0..count), each(0..count))
  var room = level_room(count), turns_had = 0
  room.play(0, :step(at("g8"), :north))

  // An earlier departure changes who opens round 12.
  if dropout != leaver and count > 2 { room.leave(dropout) }
  if leaver == 0 { turns_had += 1 }

  while room.game is some(game) {
    var after = copy room
    _ = after.take_messages()
    after.leave(leaver)
    title = Giant.all[leaver].title
    if turns_had == 12 {
      expect after.game == game and after.turn_began == room.turn_began
      expect after.heard_by(Int(game.mover().giant)) == ["{title} (medium computer) takes over."]
    } else {
      expect after.seats.all(seat => seat.giant.title != title)
    }

    mover = Int(game.mover().giant)
    room.play(mover, :pass)
    _ = room.take_messages()
    if mover == leaver { turns_had += 1 }
  }
}

test "a foot with its inner side on the edge leaves just a puddle" {
  var room = level_room(2)
  room.play(0, :step(at("g13"), :east))
  _ = room.take_messages()
  room.play(0, :lakes)
  expect room.heard_by(0) == ["1 puddle with no bathers."]

  room.play(1, :pass)
  expect room.heard_by(0)
    .join("\n")
    .contains(
      "\nStorm 1 of 12: Surt +0, Thrym +0\n1 puddle with no bathers.\nScore: Surt 0, Thrym 0\n"
    )
}

test "a foot with its heel on the edge leaves no water" {
  var room = level_room(2)
  room.play(0, :step(at("g14"), :north))
  _ = room.take_messages()
  room.play(0, :lakes)
  expect room.heard_by(0) == ["There are no lakes."]
}
