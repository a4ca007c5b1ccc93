// People playing a game, from its start to its end.
import tasks
import server/scenarios
import ../main { mover_on, no_game, pass_to_the_end, receive, send, start_game, with_server }

// Returns the step that a first-step hint suggests, with its line end.
fn hint_in(text: Str) -> Text {
  hint = text.cut_text("Your first step can land anywhere, as in: ").1 else panic("no hint")
  hint.cut('\n').0 + "\n"
}

// Surt steps to g8 north, and Thrym passes twice. Returns what Surt sees up to their next prompt.
fn reach_second_step() -> Text {
  start_game(["a", "b"])
  _ = send("a", "step g8 north\n")
  _ = send("b", "pass\npass\n")
  receive("a")
}

test "a game needs two players, and takes no more once it has started" with scenarios {
  with_server(() => {
    _ = send("a", "join\n")
    expect send("a", "start\n") == "Sorry: a game needs at least two players.\n"
    expect send("a", "step g8 n\n").starts_with("Sorry: there's no game yet")
    _ = send("b", "join\nstart\n")
    expect send("b", "start\n") == "Sorry: the game has already started.\n"
    expect send("c", "join\n").contains("Sorry: that room is in the middle of a game")
    expect send("c", "rooms\n").starts_with("No room is waiting")
  })
}

test "two players play to the end, and can play again" with scenarios {
  with_server(() => {
    start_game(["a", "b"])
    expect send("b", "step g8 n\npass\n") == "Sorry: it isn't your turn.\n".repeat(2)
    expect send("a", "step g1 n\n") == "Sorry: the whole foot has to land on the board.\n"
    expect send("a", "try g8 n\n").starts_with("If you stepped there:")
    expect send("a", "moves\n").starts_with("north: a3 b3 c3")
    expect receive("b") == ""

    _ = send("a", "step g8 n\n")
    seen = receive("b")
    expect seen.starts_with("Surt stamps: left heel on g8, toes north.\n")
    expect seen.ends_with("Your turn, left foot: step, try, moves or pass.\n")

    first_storm = send("b", "step c3 e\n")
    expect first_storm.contains("Storm 1 of 12") and first_storm.contains("Your turn, right foot")
    expect send("b", "score\n").ends_with("Round 2 of 12: Thrym to step.\n")

    var transcript = receive("a")
    for turn in 2..24 {
      is_surts = mover_on(turn, ["a", "b"]) == "a"
      if not is_surts { _ = send("b", "pass\n") }
      transcript.add(send("a", if is_surts { "pass\n" } else { "" }))
    }

    expect transcript.count("\nStorm ") == 12 and transcript.count("Game over") == 1
    expect send("a", "start\n").contains("Round 1 of 12: Surt to step.")
  })
}

test "the first-step hint is g8 north, unless a foot is in the way" with scenarios {
  surts_heel = each("c5", "g8")
  with_server(() => {
    for player in ["a", "b"] { _ = send(player, "join\n") }
    expect hint_in(send("a", "start\n")) == "step g8 north\n"
    _ = send("a", "step {surts_heel} north\n")
    hint = hint_in(receive("b"))
    expect send("b", hint).starts_with("Thrym stamps")
    expect (hint == "step g8 north\n") == (surts_heel == "c5")
  })
}

test "a later prompt says how the player stands, and which foot is next" with scenarios {
  with_server(() => {
    expect reach_second_step().lines().last_items(2) == [
      "You stand with your left heel on g8, toes north.",
      "Your turn, right foot: step, try, moves or pass.",
    ]
    expect send("a", "STEP J8 nor\n").starts_with("Surt stamps: right heel on j8, toes north.\n")
  })
}

test "a step is refused for the first reason that applies" with scenarios {
  with_server(() => {
    _ = reach_second_step()
    expect send("a", "step c8 south\nstep f8 south\nstep h8 south\nstep h8 north\n").lines() == [
      "Sorry: your heel has to land within 3 squares of your other heel.",
      "Sorry: that would cross your legs.",
      "Sorry: your feet can't point opposite ways.",
      "Sorry: a giant's foot is standing there.",
    ]
    expect receive("b") == ""
  })
}

test "a player can look around off their turn, but can't list or try steps" with scenarios {
  with_server(() => {
    start_game(["a", "b"])
    expect send("b", "moves\ntry g8 north\n") == "Sorry: it isn't your turn.\n".repeat(2)
    for look in ["map\n", "ground\n", "lakes\n", "score\n"] {
      seen = send("b", look)
      expect seen == send("a", look) and not seen.starts_with("Sorry")
    }

    expect send("b", "score\n") == "Score: Surt 0, Thrym 0\nRound 1 of 12: Surt to step.\n"
  })
}

test "when everyone steps on one square at once, only the mover does" with scenarios {
  with_server(() => {
    players = ["a", "b", "c"]
    start_game(players)
    replies = simulate(only: [], () => tasks.map(players, player => send(player, "step g8 n\n")))
    for i, player in players {
      seen = replies[i] + receive(player)
      expect seen.count(" stamps") == 1 and seen.contains("Surt stamps")
      expect seen.contains("Sorry") == (i > 0)
    }
  })
}

test "a game that's over can't be looked at, and anyone can start the next" with scenarios {
  with_server(() => {
    start_game(["a", "b"])
    _ = pass_to_the_end(["a", "b"])
    _ = receive("b")
    for player in ["a", "b"] {
      expect send(player, "score\nmap\nground\nlakes\nmoves\npass\n") == no_game.repeat(6)
    }

    expect send("b", "start\n").contains("Round 1 of 12: Surt to step.")
  })
}
