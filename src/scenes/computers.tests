// Summoning and dismissing computer giants, and playing against them.
import tasks
import server/scenarios { close, wait }
import ../main { alone, receive, send, start_game, with_server }

test "one person can play the example in README.md" with scenarios {
  with_server(() => {
    seen = send("a", "join\nsummon\nstart\ntry g8 north\nstep g8 north\n") + receive("a")
    expect not seen.contains("Sorry") and seen.contains("If you stepped there:")
    expect seen.contains("Surt stamps: left heel on g8, toes north.")
    expect seen.contains("Round 1 of 12: Thrym to step.")
    expect seen.ends_with("Your turn, right foot: step, try, moves or pass.\n")
  })
}

test "a summoned giant sits down as a person would, and everyone hears" with scenarios {
  with_server(() => {
    expect send("a", "join fen\n").ends_with(alone("Surt"))
    expect send("a", "SUMMON\n")
      == "Thrym (medium computer) joins.\nHere: Surt, Thrym (medium computer). Type start to play.\n"
    _ = send("b", "join fen\n")
    _ = send("a", "leave\n")
    _ = send("c", "join fen\n")
    _ = receive("b")
    for seen in [send("b", "summon hard\n"), receive("c")] {
      expect seen.lines() == [
        "Ymir (hard computer) joins.",
        "Here: Thrym (medium computer), Wade, Surt, Ymir (hard computer). Type start to play.",
      ]
    }

    expect send("b", "summon\n") == "Sorry: every seat is taken.\n"
    expect receive("c") == ""
  })
}

test "a summons is refused for the first reason that applies" with scenarios {
  with_server(() => {
    _ = receive("a")
    expect send("a", "summon giant\nsummon\n")
      == "Sorry: summon easy, medium or hard.\nSorry: you aren't in a room. Type join.\n"
    start_game(["a", "b", "c", "d"][..each(2, 4)])
    expect send("a", "summon\n") == "Sorry: the game has already started.\n"
    expect receive("b") == ""
  })
}

test "a dismissed giant leaves as a person would" with scenarios {
  with_server(() => {
    _ = send("a", "join fen\nsummon\n")
    expect send("a", "dismiss thrym\n") == "Thrym leaves.\n" + alone("Surt")
    expect send("a", "start\n") == "Sorry: a game needs at least two players.\n"

    // It needn't be the summoner who dismisses it.
    _ = send("a", "summon\nsummon easy\n")
    _ = send("b", "join fen\n")
    _ = receive("a")
    for seen in [send("b", "dismiss Thrym\n"), receive("a")] {
      expect seen == "Thrym leaves.\nHere: Surt, Wade (easy computer), Ymir. Type start to play.\n"
    }
  })
}

test "a dismissal is refused for the first reason that applies" with scenarios {
  with_server(() => {
    _ = receive("a")
    expect send("a", "dismiss bob\ndismiss Thrym\n").lines()
      == ["Sorry: name a giant, as in: dismiss Thrym.", "Sorry: you aren't in a room. Type join."]

    for player in ["b", "a"] { _ = send(player, "join\n") }
    _ = receive("b")
    expect send("b", "dismiss Thrym\ndismiss Ymir\ndismiss Surt\n")
      == "Sorry: that isn't a computer giant in this room.\n".repeat(3)
    expect receive("a") == ""

    _ = send("b", "summon\nstart\n")
    expect send("b", "dismiss Thrym\ndismiss Wade\n")
      == "Sorry: the game has already started.\n".repeat(2)
  })
}

test "a person who joins a full room replaces the computer giant summoned last" with scenarios {
  with_server(() => {
    _ = send("a", "join fen\nsummon easy\nsummon medium\nsummon hard\n")
    expect send("a", "rooms\n") == "fen: 1 waiting, 3 computer\n"
    _ = receive("b")
    here = "Here: Surt, Thrym (easy computer), Wade (medium computer), Ymir. Type start to play.\n"
    expect send("b", "join fen\n") == "You are Ymir, marked y on the map.\n" + here
    expect receive("a") == "Ymir leaves.\nYmir joins.\n" + here
    expect send("a", "rooms\n") == "fen: 2 waiting, 2 computer\n"

    _ = send("c", "join fen\n")
    expect receive("a").lines() == [
      "Wade leaves.",
      "Wade joins.",
      "Here: Surt, Thrym (easy computer), Ymir, Wade. Type start to play.",
    ]
  })
}

test "when people race a summons for the last seats, the people get them" with scenarios {
  with_server(() => {
    _ = send("a", "join\nsummon\nsummon\n")
    orders = [("a", "summon\n"), ("b", "join\n"), ("c", "join\n"), ("d", "join\n")]
    _ = simulate(only: [], () => tasks.map(orders, order => send(order.0, order.1)))
    expect send("e", "join\n").contains("Sorry: that room is full")
    _ = receive("a")
    _ = send("b", "leave\n")
    expect send("a", "rooms\n").ends_with("plain: 3 waiting\n")
  })
}

test "computer giants play a whole game by themselves, and none runs out of time" with scenarios {
  with_server(turn_time: 1s, () => {
    var seen = send("a", "join\nsummon easy\nsummon medium\nsummon hard\nstart\n")
    for _ in 0..30 {
      wait(1s)
      seen.add(receive("a"))
    }

    expect seen.count("\nStorm ") == 12 and seen.count("Game over") == 1
    expect seen.count("runs out of time") == 12 and seen.count("Surt runs out of time") == 12
    for giant in ["Thrym", "Wade", "Ymir"] {
      expect seen.count("{giant} stamps") + seen.count("{giant} stands still") == 12
    }
  })
}

test "a computer giant opens the game if it has sat the longest" with scenarios {
  with_server(() => {
    _ = send("a", "join\nsummon easy\n")
    _ = send("b", "join\n")
    close("a")
    _ = receive("b")
    seen = send("b", "start\n")
    expect seen.contains("Round 1 of 12: Thrym to step.\nThrym stamps")
    expect seen.ends_with("Your turn, left foot: step, try, moves or pass.\n")
  })
}

test "when people pass, look and leave at once, each computer giant moves once" with scenarios {
  with_server(() => {
    _ = send("a", "join\nsummon easy\nsummon easy\n")
    _ = send("b", "join\nstart\n")
    _ = receive("a")
    orders = [("a", "pass\nmap\nmap\n"), ("b", "map\nleave\n")]
    replies = simulate(only: [], () => tasks.map(orders, order => send(order.0, order.1)))
    seen = replies[0] + receive("a")

    // They move in round 1, and then open round 2.
    for giant in ["Thrym", "Wade"] {
      expect seen.count("{giant} stamps") + seen.count("{giant} stands still") == 2
    }

    expect send("a", "score\n").ends_with("Round 2 of 12: Surt to step.\n")
  })
}
