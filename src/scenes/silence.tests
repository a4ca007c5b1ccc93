// The hour of silence, and unfinished lines, which count as silence.
import server/scenarios { close, send_sigterm, wait }
import ../main { alone, pass_turns, receive, send, start_game, with_server }

type Ending = last_move | time_out | departure

// The start of a line, and the reply once it's finished outside a game.
table Unfinished | start: Str | spaces: Int | reply: Str {
  nothing        | ""         | 0           | ""
  short          | "sco"      | 0           | "Sorry: that isn't a command"
  before_its_lf  | "score\r"  | 0           | "Sorry: there's no game yet"
  longest        | "score"    | 251         | "Sorry: there's no game yet"
  just_too_long  | "score"    | 252         | "Sorry: that line is too long"
  far_too_long   | "score"    | 5000        | "Sorry: that line is too long"
  longest_crlf   | "score\r"  | 251         | "Sorry: there's no game yet"
  too_long_crlf  | "score\r"  | 5000        | "Sorry: that line is too long"
}

fn Unfinished.text(self) -> Text { " ".repeat(@spaces) + @start }

test "silence disconnects an onlooker, but not a player in a long game" with scenarios {
  with_server(turn_time: 2h, () => {
    start_game(["a", "b"])
    _ = send("c", "rooms\n")
    wait(61m)
    expect receive("c") == "You've been silent for too long. Goodbye.\n"
    expect send("a", "pass\n").ends_with("Round 1 of 12: Thrym to step.\n")
  })
}

test "a player who waited over an hour for a rival keeps their seat after the game" with scenarios {
  with_server(turn_time: 2h, () => {
    start_game(["a", "b"])
    wait(61m)
    _ = send("a", "leave\n")
    expect receive("b").ends_with("Thrym wins!\n" + alone("Thrym"))
  })
}

test "the hour of silence runs from a game's end, or from any later line" with scenarios {
  (turn_time, ending) = (each(20m, 2h), each(Ending.all))
  later_line = each(none, some("\n"), some("rooms\n"), some("x".repeat(300) + "\n"))
  with_server(turn_time, () => {
    start_game(["a", "b"])
    pass_turns(["a", "b"], 23)
    wait(turn_time - 1m)
    match ending {
      :last_move => _ = send("a", "pass\n")
      :time_out => wait(1m)
      :departure => close("a")
    }

    expect receive("b").contains("Game over")
    if later_line is some(line) {
      wait(30m)
      _ = send("b", line)
    }

    // Other people's comings and goings make no difference.
    wait(59m)
    _ = send("c", "join\n")
    expect receive("b").ends_with("Type start to play.\n")
    wait(2m)
    expect receive("b").ends_with("You've been silent for too long. Goodbye.\n")
  })
}

test "a player can pause partway through a line, and then finish it" with scenarios {
  with_server(() => {
    start_game(["a", "b"])
    _ = send("a", "step g8")
    wait(90s)
    for seen in [send("a", " north\n"), receive("b")] {
      expect seen.starts_with("Surt stamps: left heel on g8, toes north.\n")
    }
  })
}

test "a line that's finished after its turn ran out is obeyed as things then stand" with scenarios {
  with_server(turn_time: 90s, () => {
    start_game(["a", "b"])
    _ = send("a", "sco")
    wait(100s)
    for player in ["a", "b"] {
      expect receive(player).starts_with("Surt runs out of time, and stands still.\n")
    }

    expect send("a", "re\n") == "Score: Surt 0, Thrym 0\nRound 1 of 12: Thrym to step.\n"
  })
}

test "a player with an unfinished line sits through a game as a silent one does" with scenarios {
  (unfinished, turn_of_typing, is_finished) = (each(Unfinished.all), each(0..3), each(true, false))
  with_server(turn_time: 2h, () => {
    for player in ["a", "b"] { _ = send(player, "join\n") }

    // Thrym types before the game, on Surt's turn or on their own, and hears all that follows.
    news = ["The giants come", "Surt runs out of time", "Thrym runs out of time"]
    for turn, start in news {
      if turn == turn_of_typing { expect send("b", unfinished.text()) == "" }
      if turn == 0 { _ = send("a", "start\n") } else { wait(2h + 1m) }
      expect receive("b").starts_with(start)
    }

    close("a")
    expect receive("b").contains("Game over: Thrym wins!")
    wait(59m)
    if is_finished {
      reply = send("b", "\nrooms\n")
      expect reply.starts_with(unfinished.reply) and reply.ends_with("plain: 1 waiting\n")
      expect reply.lines().size == if unfinished is :nothing { 1 } else { 2 }
    } else {
      expect receive("b") == ""
      wait(2m)
      expect receive("b") == "You've been silent for too long. Goodbye.\n"
    }
  })
}

test "an unfinished line neither shortens nor lengthens the hour of silence" with scenarios {
  (unfinished, pause) = (each(Unfinished.all), each(0m, 30m, 58m))
  with_server(() => {
    _ = send("a", "rooms\n")
    wait(pause)
    expect send("a", unfinished.text()) == ""
    wait(59m - pause)
    expect receive("a") == ""
    wait(2m)
    expect receive("a") == "You've been silent for too long. Goodbye.\n"
  })
}

test "a shutdown says goodbye to a player with an unfinished line" with scenarios {
  unfinished = each(Unfinished.all)
  with_server(() => {
    _ = send("a", "join\n" + unfinished.text())
    send_sigterm()
    expect receive("a") == "The server is shutting down. Goodbye.\n"
  })
}
