// Going partway through a game: forfeiting, handing over, and going after a last turn.
import net
import tasks
import server/scenarios { close, wait }
import ../main {
  alone, mover_on, no_game, not_seated, pass_to_the_end, pass_turns, receive, send, start_game,
  with_server,
}

type Going = leaves | quits | hangs_up

test "a game goes on without a player who drops out, until one is left" with scenarios {
  with_server(() => {
    start_game(["a", "b", "c", "d"])
    close("d")
    expect receive("b") == "Ymir leaves.\n"
    close("a")
    expect receive("b").contains("Your turn")
    _ = send("c", "leave\n")
    expect receive("b").contains("Game over: Thrym wins!")
    expect send("c", "join\nstart\n").contains("Round 1 of 12: Thrym to step.")
  })
}

test "when a step races with two players leaving, the round still has one storm" with scenarios {
  with_server(() => {
    start_game(["a", "b", "c", "d"])
    _ = send("a", "pass\n")
    orders = [("b", "step g8 n\n"), ("c", "leave\n"), ("d", "quit\n")]
    _ = simulate(only: [], () => tasks.map(orders, order => send(order.0, order.1)))
    seen = receive("a")
    expect seen.count("Thrym stamps") == 1 and seen.count(" leaves.") == 2
    expect seen.count("\nStorm ") == 1
    expect send("a", "score\n").ends_with("Round 2 of 12: Thrym to step.\n")
  })
}

test "a game with computer giants goes on until its last person has gone" with scenarios {
  with_server(() => {
    for player in ["a", "b"] { _ = send(player, "join fen\n") }
    _ = send("a", "summon easy\nsummon hard\nstart\n")
    _ = send("b", "leave\n")
    expect send("a", "score\n").lines() == [
      "Thrym leaves.",
      "Score: Surt 0, Thrym 0 (left), Wade 0, Ymir 0",
      "Round 1 of 12: Surt to step.",
    ]

    close("a")
    expect send("b", "rooms\n").starts_with("No room is waiting")
    expect send("c", "join fen\n").ends_with(alone("Surt"))
  })
}

test "a person who hands over is free to go, and the computer takes their turn" with scenarios {
  with_server(() => {
    for player in ["a", "b"] { _ = send(player, "join fen\n") }
    _ = send("a", "start\nstep g8 north\n")
    _ = receive("b")
    expect send("b", "HANDOVER\n") == "You leave the room.\n"
    seen = receive("a")
    expect seen.starts_with("Thrym (medium computer) takes over.\nThrym stamps: left heel")
    expect seen.contains("Thrym stamps: right heel")
    expect seen.contains("Round 2 of 12: Surt to step.")

    expect send("b", "pass\n") == not_seated
    expect send("b", "join fen\n").starts_with("Sorry: that room is in the middle of a game")
    expect send("b", "join bog\n").starts_with("You are Surt")
  })
}

test "a handover is refused for the first reason that applies" with scenarios {
  with_server(() => {
    _ = receive("a")
    expect send("a", "handover giant\nhandover hard now\nhandover\n")
      == "Sorry: type handover easy, medium or hard.\n".repeat(2) + not_seated

    expect send("a", "join fen\nhandover\n").ends_with(no_game)
    _ = send("b", "join fen\n")
    _ = receive("a")
    expect send("b", "handover hard\n") == no_game
    expect send("a", "rooms\n") == "fen: 2 waiting\n"
    expect send("b", "start\n").starts_with("The giants come")
  })
}

test "when the last person hands over, the room empties with its game" with scenarios {
  is_on_turn = each(true, false)
  with_server(() => {
    start_game(["a", "b"])
    (first, last) = if is_on_turn { ("b", "a") } else { ("a", "b") }
    _ = send(first, "handover\n")
    _ = receive(last)
    expect send(last, "handover\n") == "You leave the room.\n"
    expect send(last, "rooms\n").starts_with("No room is waiting")
    expect send(first, "join\n").ends_with(alone("Surt"))
  })
}

test "a giant that's handed over hasn't left, however its person goes" with scenarios {
  then = each("", "leave\n", "quit\n")
  with_server(() => {
    start_game(["a", "b", "c"])
    _ = send("b", "handover\n" + then)
    close("b")
    _ = send("c", "leave\n")
    expect receive("a") == "Thrym (medium computer) takes over.\nWade leaves.\n"
    expect send("a", "score\n")
      == "Score: Surt 0, Thrym 0, Wade 0 (left)\nRound 1 of 12: Surt to step.\n"
  })
}

test "a giant that's handed over keeps its place in joining order" with scenarios {
  with_server(() => {
    _ = send("a", "join fen\n")
    _ = send("b", "join fen\nsummon easy\n")
    _ = send("c", "join fen\nstart\n")
    _ = send("b", "handover hard\n")
    expect pass_to_the_end(["a", "c"]).contains(
      "\nHere: Surt, Thrym (hard computer), Wade (easy computer), Ymir. Type start to play.\n"
    )
    expect send("a", "rooms\n") == "fen: 2 waiting, 2 computer\n"
    expect send("d", "join fen\n").contains("You are Wade")
    expect send("e", "join fen\n").ends_with("Here: Surt, Ymir, Wade, Thrym. Type start to play.\n")
  })
}

test "when handovers race with a pass, nobody gains or loses a turn" with scenarios {
  with_server(() => {
    start_game(["a", "b", "c", "d"])
    orders = [("a", "pass\n"), ("b", "pass\nhandover easy\n"), ("c", "handover easy\n")]
    _ = simulate(only: [], () => tasks.map(orders, order => send(order.0, order.1)))
    seen = receive("d")
    expect seen.count(" takes over.") == 2 and seen.contains("Round 1 of 12: Ymir to step.")
    for giant in ["Surt", "Thrym", "Wade"] {
      expect seen.count("{giant} stamps") + seen.count("{giant} stands still") == 1
    }
  })
}

test "when everyone hands over at once, no room is left" with scenarios {
  with_server(() => {
    players = ["a", "b", "c"]
    start_game(players)
    replies =
      simulate(only: [], () => tasks.map(players, player => send(player, "handover easy\n")))
    for i, player in players {
      expect (replies[i] + receive(player)).ends_with("You leave the room.\n")
    }

    expect send("a", "join\n").ends_with(alone("Surt"))
  })
}

test "however a player goes after their last turn, the computer takes over" with scenarios {
  going = each(Going.all)
  with_server(() => {
    start_game(["a", "b"])
    pass_turns(["a", "b"], 23)
    _ = receive("a")
    match going {
      :leaves => expect send("b", "leave\n") == "You leave the room.\n"
      :quits => expect send("b", "quit\n") == "Goodbye.\n"
      :hangs_up => close("b")
    }

    expect receive("a") == "Thrym (medium computer) takes over.\n"
    seen = send("a", "pass\n")
    expect seen.contains("Storm 12 of 12") and seen.contains("Score: Surt 0, Thrym 0\n")
    expect seen.ends_with("Here: Surt, Thrym (medium computer). Type start to play.\n")
  })
}

test "the computer takes over from a player who's dropped after their last turn" with scenarios {
  with_server(() => {
    _ = send("a", "join\n")
    deaf = net.connect("127.0.0.1", 8090)
    deaf.add("join\nstart\n")
    for turn in 0..23 {
      _ = receive("a")
      if mover_on(turn, ["a", "deaf"]) == "a" {
        _ = send("a", "pass\n")
      } else {
        deaf.add("pass\n")
      }
    }

    deaf.add("rules\n".repeat(500))
    expect receive("a").contains("Round 12 of 12: Surt to step.")
    wait(65s)
    expect receive("a") == "Thrym (medium computer) takes over.\n"
    Net.close(deaf)
  })
}

test "a player who goes after their last turn can only come back as another giant" with scenarios {
  with_server(() => {
    for player in ["a", "b"] { _ = send(player, "join fen\n") }
    _ = send("a", "start\n")
    pass_turns(["a", "b"], 22)
    expect send("b", "pass\nleave\n")
      .ends_with("Round 12 of 12: Surt to step.\nYou leave the room.\n")
    expect send("b", "join fen\n")
      == "Sorry: that room is in the middle of a game. "
        + "Type rooms to find another, or join ROOM to make one.\n"
    _ = send("a", "pass\n")
    expect send("b", "join fen\n").lines() == [
      "You are Wade, marked w on the map.",
      "Here: Surt, Thrym (medium computer), Wade. Type start to play.",
    ]
  })
}

test "when the last pass races with everyone else's going, nobody forfeits" with scenarios {
  with_server(() => {
    players = ["a", "b", "c"]
    start_game(players)
    pass_turns(players, 35)
    _ = receive("b")
    orders = [("a", "quit\n"), ("b", "pass\n"), ("c", "leave\n")]
    replies = simulate(only: [], () => tasks.map(orders, order => send(order.0, order.1)))
    seen = replies[1] + receive("b")
    expect seen.contains("Score: Surt 0, Thrym 0, Wade 0\n")
    expect seen.contains("Game over: Surt and Thrym and Wade share the win.")
  })
}
