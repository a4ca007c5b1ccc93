// A scene runs the real main on a simulated network and clock. This file has what scenes share, and
// those on starting and stopping the server. The rest are in scenes/, by subject.
import net
import tasks
import server/scenarios { checkpoint, close, send_sigterm, wait, write_bytes }

pub const too_many_joins =
  "Sorry: too many have joined that room just now. Try again in a minute.\n"

pub const not_seated = "Sorry: you aren't in a room. Type join.\n"
pub const no_game = "Sorry: there's no game yet. Type start when everyone is here.\n"

pub fn alone(giant: Str) -> Text {
  "Here: {giant}. Waiting for another player.\nType summon to play against the computer.\n"
}

// Without a `turn_time`, the server uses its own default.
pub fn with_server(turn_time: Duration? = none, scenario: fn()) {
  var settings: List<Text> = ["--listen", "127.0.0.1:8090"]
  if turn_time is some(time) { settings += ["--turn-time", "{time}"] }
  scenarios.run(main, settings: settings.map(word => word[..]), scenario)
}

// Sends text on the named connection, which stays open, and returns what arrives within a second.
pub fn send(connection: Str, text: Str) -> Text {
  write_bytes(connection, text, 1s).bytes().utf8_lossy()
}

pub fn receive(connection: Str) -> Text { send(connection, "") }

// Seats the named connections in order, starts their game, and discards what they've been sent.
pub fn start_game(players: [Str]) {
  for player in players { _ = send(player, "join\n") }
  _ = send(players[0], "start\n")
  for player in players[1..] { _ = receive(player) }
}

// Returns whose turn this is if nobody has left, counting a game's turns from 0. Each round is
// opened by the next player along.
pub fn mover_on(turn: Int, players: [Str]) -> Text {
  (rounds_done, place_in_round) = (turn / players.size, turn % players.size)
  players[(rounds_done + place_in_round) % players.size]
}

// The players pass this many turns, from the start of their game.
pub fn pass_turns(players: [Str], count: Int) {
  for turn in 0..count { _ = send(mover_on(turn, players), "pass\n") }
}

// The people pass until the game is over. Returns what the first of them saw.
pub fn pass_to_the_end(people: [Str]) -> Text {
  var seen = ""
  while not seen.contains("Game over") {
    for other in people[1..] { _ = send(other, "pass\n") }
    seen.add(send(people[0], "pass\n"))
  }

  seen
}

test "a shutdown says goodbye, and doesn't wait for an idle player" with scenarios {
  with_server(() => {
    _ = receive("a")
    since = checkpoint()
    send_sigterm()
    expect since.exit_codes() == [0]
    elapsed_ms = checkpoint().at - since.at
    expect elapsed_ms < 1000
    expect receive("a") == "The server is shutting down. Goodbye.\n"
  })
}

test "a game needs two players, and takes no more once it has started" with scenarios {
  with_server(() => {
    _ = send("a", "join\n")
    expect send("a", "start\n") == "Sorry: a game needs at least two players.\n"
    expect send("a", "step g8 n\n").starts_with("Sorry: there's no game yet")
    _ = send("b", "join\nstart\n")
    expect send("b", "start\n") == "Sorry: the game has already started.\n"
    expect send("c", "join\n").contains("Sorry: that room is in the middle of a game")
    expect send("c", "rooms\n").starts_with("No room is waiting")
  })
}

test "two players play to the end, and can play again" with scenarios {
  with_server(() => {
    start_game(["a", "b"])
    expect send("b", "step g8 n\npass\n") == "Sorry: it isn't your turn.\n".repeat(2)
    expect send("a", "step g1 n\n") == "Sorry: the whole foot has to land on the board.\n"
    expect send("a", "try g8 n\n").starts_with("If you stepped there:")
    expect send("a", "moves\n").starts_with("north: a3 b3 c3")
    expect receive("b") == ""

    _ = send("a", "step g8 n\n")
    seen = receive("b")
    expect seen.starts_with("Surt stamps: left heel on g8, toes north.\n")
    expect seen.ends_with("Your turn, left foot: step, try, moves or pass.\n")

    first_storm = send("b", "step c3 e\n")
    expect first_storm.contains("Storm 1 of 12") and first_storm.contains("Your turn, right foot")
    expect send("b", "score\n").ends_with("Round 2 of 12: Thrym to step.\n")

    var transcript = receive("a")
    for turn in 2..24 {
      is_surts = mover_on(turn, ["a", "b"]) == "a"
      if not is_surts { _ = send("b", "pass\n") }
      transcript.add(send("a", if is_surts { "pass\n" } else { "" }))
    }

    expect transcript.count("\nStorm ") == 12 and transcript.count("Game over") == 1
    expect send("a", "start\n").contains("Round 1 of 12: Surt to step.")
  })
}

test "when everyone steps on one square at once, only the mover does" with scenarios {
  with_server(() => {
    players = ["a", "b", "c"]
    start_game(players)
    replies = simulate(only: [], () => tasks.map(players, player => send(player, "step g8 n\n")))
    for i, player in players {
      seen = replies[i] + receive(player)
      expect seen.count(" stamps") == 1 and seen.contains("Surt stamps")
      expect seen.contains("Sorry") == (i > 0)
    }
  })
}

test "a game goes on without a player who drops out, until one is left" with scenarios {
  with_server(() => {
    start_game(["a", "b", "c", "d"])
    close("d")
    expect receive("b") == "Ymir leaves.\n"
    close("a")
    expect receive("b").contains("Your turn")
    _ = send("c", "leave\n")
    expect receive("b").contains("Game over: Thrym wins!")
    expect send("c", "join\nstart\n").contains("Round 1 of 12: Thrym to step.")
  })
}

test "when a step races with two players leaving, the round still has one storm" with scenarios {
  with_server(() => {
    start_game(["a", "b", "c", "d"])
    _ = send("a", "pass\n")
    orders = [("b", "step g8 n\n"), ("c", "leave\n"), ("d", "quit\n")]
    _ = simulate(only: [], () => tasks.map(orders, order => send(order.0, order.1)))
    seen = receive("a")
    expect seen.count("Thrym stamps") == 1 and seen.count(" leaves.") == 2
    expect seen.count("\nStorm ") == 1
    expect send("a", "score\n").ends_with("Round 2 of 12: Thrym to step.\n")
  })
}

// Returns the step that a first-step hint suggests, with its line end.
fn hint_in(text: Str) -> Text {
  hint = text.cut_text("Your first step can land anywhere, as in: ").1 else panic("no hint")
  hint.cut('\n').0 + "\n"
}

test "the first-step hint is g8 north, unless a foot is in the way" with scenarios {
  surts_heel = each("c5", "g8")
  with_server(() => {
    for player in ["a", "b"] { _ = send(player, "join\n") }
    expect hint_in(send("a", "start\n")) == "step g8 north\n"
    _ = send("a", "step {surts_heel} north\n")
    hint = hint_in(receive("b"))
    expect send("b", hint).starts_with("Thrym stamps")
    expect (hint == "step g8 north\n") == (surts_heel == "c5")
  })
}

test "a game with computer giants goes on until its last person has gone" with scenarios {
  with_server(() => {
    for player in ["a", "b"] { _ = send(player, "join fen\n") }
    _ = send("a", "summon easy\nsummon hard\nstart\n")
    _ = send("b", "leave\n")
    expect send("a", "score\n").lines() == [
      "Thrym leaves.",
      "Score: Surt 0, Thrym 0 (left), Wade 0, Ymir 0",
      "Round 1 of 12: Surt to step.",
    ]

    close("a")
    expect send("b", "rooms\n").starts_with("No room is waiting")
    expect send("c", "join fen\n").ends_with(alone("Surt"))
  })
}

test "a person who hands over is free to go, and the computer takes their turn" with scenarios {
  with_server(() => {
    for player in ["a", "b"] { _ = send(player, "join fen\n") }
    _ = send("a", "start\nstep g8 north\n")
    _ = receive("b")
    expect send("b", "HANDOVER\n") == "You leave the room.\n"
    seen = receive("a")
    expect seen.starts_with("Thrym (medium computer) takes over.\nThrym stamps: left heel")
    expect seen.contains("Thrym stamps: right heel")
    expect seen.contains("Round 2 of 12: Surt to step.")

    expect send("b", "pass\n") == not_seated
    expect send("b", "join fen\n").starts_with("Sorry: that room is in the middle of a game")
    expect send("b", "join bog\n").starts_with("You are Surt")
  })
}

test "a handover is refused for the first reason that applies" with scenarios {
  with_server(() => {
    _ = receive("a")
    expect send("a", "handover giant\nhandover hard now\nhandover\n")
      == "Sorry: type handover easy, medium or hard.\n".repeat(2) + not_seated

    expect send("a", "join fen\nhandover\n").ends_with(no_game)
    _ = send("b", "join fen\n")
    _ = receive("a")
    expect send("b", "handover hard\n") == no_game
    expect send("a", "rooms\n") == "fen: 2 waiting\n"
    expect send("b", "start\n").starts_with("The giants come")
  })
}

test "when the last person hands over, the room empties with its game" with scenarios {
  is_on_turn = each(true, false)
  with_server(() => {
    start_game(["a", "b"])
    (first, last) = if is_on_turn { ("b", "a") } else { ("a", "b") }
    _ = send(first, "handover\n")
    _ = receive(last)
    expect send(last, "handover\n") == "You leave the room.\n"
    expect send(last, "rooms\n").starts_with("No room is waiting")
    expect send(first, "join\n").ends_with(alone("Surt"))
  })
}

test "a giant that's handed over hasn't left, however its person goes" with scenarios {
  then = each("", "leave\n", "quit\n")
  with_server(() => {
    start_game(["a", "b", "c"])
    _ = send("b", "handover\n" + then)
    close("b")
    _ = send("c", "leave\n")
    expect receive("a") == "Thrym (medium computer) takes over.\nWade leaves.\n"
    expect send("a", "score\n")
      == "Score: Surt 0, Thrym 0, Wade 0 (left)\nRound 1 of 12: Surt to step.\n"
  })
}

test "a giant that's handed over keeps its place in joining order" with scenarios {
  with_server(() => {
    _ = send("a", "join fen\n")
    _ = send("b", "join fen\nsummon easy\n")
    _ = send("c", "join fen\nstart\n")
    _ = send("b", "handover hard\n")
    expect pass_to_the_end(["a", "c"]).contains(
      "\nHere: Surt, Thrym (hard computer), Wade (easy computer), Ymir. Type start to play.\n"
    )
    expect send("a", "rooms\n") == "fen: 2 waiting, 2 computer\n"
    expect send("d", "join fen\n").contains("You are Wade")
    expect send("e", "join fen\n").ends_with("Here: Surt, Ymir, Wade, Thrym. Type start to play.\n")
  })
}

test "when handovers race with a pass, nobody gains or loses a turn" with scenarios {
  with_server(() => {
    start_game(["a", "b", "c", "d"])
    orders = [("a", "pass\n"), ("b", "pass\nhandover easy\n"), ("c", "handover easy\n")]
    _ = simulate(only: [], () => tasks.map(orders, order => send(order.0, order.1)))
    seen = receive("d")
    expect seen.count(" takes over.") == 2 and seen.contains("Round 1 of 12: Ymir to step.")
    for giant in ["Surt", "Thrym", "Wade"] {
      expect seen.count("{giant} stamps") + seen.count("{giant} stands still") == 1
    }
  })
}

test "when everyone hands over at once, no room is left" with scenarios {
  with_server(() => {
    players = ["a", "b", "c"]
    start_game(players)
    replies =
      simulate(only: [], () => tasks.map(players, player => send(player, "handover easy\n")))
    for i, player in players {
      expect (replies[i] + receive(player)).ends_with("You leave the room.\n")
    }

    expect send("a", "join\n").ends_with(alone("Surt"))
  })
}

type Going = leaves | quits | hangs_up

test "however a player goes after their last turn, the computer takes over" with scenarios {
  going = each(Going.all)
  with_server(() => {
    start_game(["a", "b"])
    pass_turns(["a", "b"], 23)
    _ = receive("a")
    match going {
      :leaves => expect send("b", "leave\n") == "You leave the room.\n"
      :quits => expect send("b", "quit\n") == "Goodbye.\n"
      :hangs_up => close("b")
    }

    expect receive("a") == "Thrym (medium computer) takes over.\n"
    seen = send("a", "pass\n")
    expect seen.contains("Storm 12 of 12") and seen.contains("Score: Surt 0, Thrym 0\n")
    expect seen.ends_with("Here: Surt, Thrym (medium computer). Type start to play.\n")
  })
}

test "the computer takes over from a player who's dropped after their last turn" with scenarios {
  with_server(() => {
    _ = send("a", "join\n")
    deaf = net.connect("127.0.0.1", 8090)
    deaf.add("join\nstart\n")
    for turn in 0..23 {
      _ = receive("a")
      if mover_on(turn, ["a", "deaf"]) == "a" {
        _ = send("a", "pass\n")
      } else {
        deaf.add("pass\n")
      }
    }

    deaf.add("rules\n".repeat(500))
    expect receive("a").contains("Round 12 of 12: Surt to step.")
    wait(65s)
    expect receive("a") == "Thrym (medium computer) takes over.\n"
    Net.close(deaf)
  })
}

test "when the last pass races with everyone else's going, nobody forfeits" with scenarios {
  with_server(() => {
    players = ["a", "b", "c"]
    start_game(players)
    pass_turns(players, 35)
    _ = receive("b")
    orders = [("a", "quit\n"), ("b", "pass\n"), ("c", "leave\n")]
    replies = simulate(only: [], () => tasks.map(orders, order => send(order.0, order.1)))
    seen = replies[1] + receive("b")
    expect seen.contains("Score: Surt 0, Thrym 0, Wade 0\n")
    expect seen.contains("Game over: Surt and Thrym and Wade share the win.")
  })
}

// Surt steps to g8 north, and Thrym passes twice. Returns what Surt sees up to their next prompt.
fn reach_second_step() -> Text {
  start_game(["a", "b"])
  _ = send("a", "step g8 north\n")
  _ = send("b", "pass\npass\n")
  receive("a")
}

test "a later prompt says how the player stands, and which foot is next" with scenarios {
  with_server(() => {
    expect reach_second_step().lines().last_items(2) == [
      "You stand with your left heel on g8, toes north.",
      "Your turn, right foot: step, try, moves or pass.",
    ]
    expect send("a", "STEP J8 nor\n").starts_with("Surt stamps: right heel on j8, toes north.\n")
  })
}

test "a step is refused for the first reason that applies" with scenarios {
  with_server(() => {
    _ = reach_second_step()
    expect send("a", "step c8 south\nstep f8 south\nstep h8 south\nstep h8 north\n").lines() == [
      "Sorry: your heel has to land within 3 squares of your other heel.",
      "Sorry: that would cross your legs.",
      "Sorry: your feet can't point opposite ways.",
      "Sorry: a giant's foot is standing there.",
    ]
    expect receive("b") == ""
  })
}

test "a player can look around off their turn, but can't list or try steps" with scenarios {
  with_server(() => {
    start_game(["a", "b"])
    expect send("b", "moves\ntry g8 north\n") == "Sorry: it isn't your turn.\n".repeat(2)
    for look in ["map\n", "ground\n", "lakes\n", "score\n"] {
      seen = send("b", look)
      expect seen == send("a", look) and not seen.starts_with("Sorry")
    }

    expect send("b", "score\n") == "Score: Surt 0, Thrym 0\nRound 1 of 12: Surt to step.\n"
  })
}

test "a game that's over can't be looked at, and anyone can start the next" with scenarios {
  with_server(() => {
    start_game(["a", "b"])
    _ = pass_to_the_end(["a", "b"])
    _ = receive("b")
    for player in ["a", "b"] {
      expect send(player, "score\nmap\nground\nlakes\nmoves\npass\n") == no_game.repeat(6)
    }

    expect send("b", "start\n").contains("Round 1 of 12: Surt to step.")
  })
}

test "a player who goes after their last turn can only come back as another giant" with scenarios {
  with_server(() => {
    for player in ["a", "b"] { _ = send(player, "join fen\n") }
    _ = send("a", "start\n")
    pass_turns(["a", "b"], 22)
    expect send("b", "pass\nleave\n")
      .ends_with("Round 12 of 12: Surt to step.\nYou leave the room.\n")
    expect send("b", "join fen\n")
      == "Sorry: that room is in the middle of a game. "
        + "Type rooms to find another, or join ROOM to make one.\n"
    _ = send("a", "pass\n")
    expect send("b", "join fen\n").lines() == [
      "You are Wade, marked w on the map.",
      "Here: Surt, Thrym (medium computer), Wade. Type start to play.",
    ]
  })
}

test "the server won't start without an address, or with turns of under a second" with scenarios {
  (arguments, complaint) = each(
    ("", "error: --listen is needed"),
    ("--listen 127.0.0.1:8090 --turn-time 999ms", "error: --turn-time: has to be at least 1s"),
  )
  scenarios.run(main, autostart: false, () => {
    ended = scenarios.run_command(arguments)
    expect ended.exit_code == 2 and ended.stderr.starts_with(complaint)
  })
}
