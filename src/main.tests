// A scene runs the real main on a simulated network and clock. This file has what scenes share, and
// those on starting and stopping the server. The rest are in scenes/, by subject.
import net
import tasks
import server/scenarios { checkpoint, close, send_sigterm, wait, write_bytes }

pub const too_many_joins =
  "Sorry: too many have joined that room just now. Try again in a minute.\n"

pub const not_seated = "Sorry: you aren't in a room. Type join.\n"
pub const no_game = "Sorry: there's no game yet. Type start when everyone is here.\n"

pub fn alone(giant: Str) -> Text {
  "Here: {giant}. Waiting for another player.\nType summon to play against the computer.\n"
}

// Without a `turn_time`, the server uses its own default.
pub fn with_server(turn_time: Duration? = none, scenario: fn()) {
  var settings: List<Text> = ["--listen", "127.0.0.1:8090"]
  if turn_time is some(time) { settings += ["--turn-time", "{time}"] }
  scenarios.run(main, settings: settings.map(word => word[..]), scenario)
}

// Sends text on the named connection, which stays open, and returns what arrives within a second.
pub fn send(connection: Str, text: Str) -> Text {
  write_bytes(connection, text, 1s).bytes().utf8_lossy()
}

pub fn receive(connection: Str) -> Text { send(connection, "") }

// Seats the named connections in order, starts their game, and discards what they've been sent.
pub fn start_game(players: [Str]) {
  for player in players { _ = send(player, "join\n") }
  _ = send(players[0], "start\n")
  for player in players[1..] { _ = receive(player) }
}

// Returns whose turn this is if nobody has left, counting a game's turns from 0. Each round is
// opened by the next player along.
pub fn mover_on(turn: Int, players: [Str]) -> Text {
  (rounds_done, place_in_round) = (turn / players.size, turn % players.size)
  players[(rounds_done + place_in_round) % players.size]
}

// The players pass this many turns, from the start of their game.
pub fn pass_turns(players: [Str], count: Int) {
  for turn in 0..count { _ = send(mover_on(turn, players), "pass\n") }
}

// The people pass until the game is over. Returns what the first of them saw.
pub fn pass_to_the_end(people: [Str]) -> Text {
  var seen = ""
  while not seen.contains("Game over") {
    for other in people[1..] { _ = send(other, "pass\n") }
    seen.add(send(people[0], "pass\n"))
  }

  seen
}

test "a shutdown says goodbye, and doesn't wait for an idle player" with scenarios {
  with_server(() => {
    _ = receive("a")
    since = checkpoint()
    send_sigterm()
    expect since.exit_codes() == [0]
    elapsed_ms = checkpoint().at - since.at
    expect elapsed_ms < 1000
    expect receive("a") == "The server is shutting down. Goodbye.\n"
  })
}

test "a room hears who comes and goes, and ends when it's empty" with scenarios {
  with_server(() => {
    expect send("a", "join fen\n").contains("You are Surt")
    expect send("b", "join fen\n").contains("You are Thrym")
    expect send("c", "join bog\n").contains("You are Surt")
    expect receive("a") == "Thrym joins.\nHere: Surt, Thrym. Type start to play.\n"
    expect send("a", "join bog\n").starts_with("Sorry: you're already in a room")
    expect send("c", "rooms\n") == "bog: 1 waiting\nfen: 2 waiting\n"

    close("a")
    expect receive("b") == "Surt leaves.\n" + alone("Thrym")
    expect send("b", "leave\nrooms\n") == "You leave the room.\nbog: 1 waiting\n"
  })
}

test "of five who join at once, four get a giant each" with scenarios {
  with_server(() => {
    for i in 0..5 { _ = receive("player-{i}") }
    replies = simulate(only: [], () => tasks.map_index(5, i => send("player-{i}", "join\n")))
    for start in ["You are Surt", "You are Thrym", "You are Wade", "You are Ymir", "Sorry: that"] {
      expect replies.count(reply => reply.starts_with(start)) == 1
    }
  })
}

test "a game needs two players, and takes no more once it has started" with scenarios {
  with_server(() => {
    _ = send("a", "join\n")
    expect send("a", "start\n") == "Sorry: a game needs at least two players.\n"
    expect send("a", "step g8 n\n").starts_with("Sorry: there's no game yet")
    _ = send("b", "join\nstart\n")
    expect send("b", "start\n") == "Sorry: the game has already started.\n"
    expect send("c", "join\n").contains("Sorry: that room is in the middle of a game")
    expect send("c", "rooms\n").starts_with("No room is waiting")
  })
}

test "two players play to the end, and can play again" with scenarios {
  with_server(() => {
    start_game(["a", "b"])
    expect send("b", "step g8 n\npass\n") == "Sorry: it isn't your turn.\n".repeat(2)
    expect send("a", "step g1 n\n") == "Sorry: the whole foot has to land on the board.\n"
    expect send("a", "try g8 n\n").starts_with("If you stepped there:")
    expect send("a", "moves\n").starts_with("north: a3 b3 c3")
    expect receive("b") == ""

    _ = send("a", "step g8 n\n")
    seen = receive("b")
    expect seen.starts_with("Surt stamps: left heel on g8, toes north.\n")
    expect seen.ends_with("Your turn, left foot: step, try, moves or pass.\n")

    first_storm = send("b", "step c3 e\n")
    expect first_storm.contains("Storm 1 of 12") and first_storm.contains("Your turn, right foot")
    expect send("b", "score\n").ends_with("Round 2 of 12: Thrym to step.\n")

    var transcript = receive("a")
    for turn in 2..24 {
      is_surts = mover_on(turn, ["a", "b"]) == "a"
      if not is_surts { _ = send("b", "pass\n") }
      transcript.add(send("a", if is_surts { "pass\n" } else { "" }))
    }

    expect transcript.count("\nStorm ") == 12 and transcript.count("Game over") == 1
    expect send("a", "start\n").contains("Round 1 of 12: Surt to step.")
  })
}

test "when everyone steps on one square at once, only the mover does" with scenarios {
  with_server(() => {
    players = ["a", "b", "c"]
    start_game(players)
    replies = simulate(only: [], () => tasks.map(players, player => send(player, "step g8 n\n")))
    for i, player in players {
      seen = replies[i] + receive(player)
      expect seen.count(" stamps") == 1 and seen.contains("Surt stamps")
      expect seen.contains("Sorry") == (i > 0)
    }
  })
}

test "a game goes on without a player who drops out, until one is left" with scenarios {
  with_server(() => {
    start_game(["a", "b", "c", "d"])
    close("d")
    expect receive("b") == "Ymir leaves.\n"
    close("a")
    expect receive("b").contains("Your turn")
    _ = send("c", "leave\n")
    expect receive("b").contains("Game over: Thrym wins!")
    expect send("c", "join\nstart\n").contains("Round 1 of 12: Thrym to step.")
  })
}

test "when a step races with two players leaving, the round still has one storm" with scenarios {
  with_server(() => {
    start_game(["a", "b", "c", "d"])
    _ = send("a", "pass\n")
    orders = [("b", "step g8 n\n"), ("c", "leave\n"), ("d", "quit\n")]
    _ = simulate(only: [], () => tasks.map(orders, order => send(order.0, order.1)))
    seen = receive("a")
    expect seen.count("Thrym stamps") == 1 and seen.count(" leaves.") == 2
    expect seen.count("\nStorm ") == 1
    expect send("a", "score\n").ends_with("Round 2 of 12: Thrym to step.\n")
  })
}

test "a room takes ten joins in a minute, from all connections together" with scenarios {
  with_server(() => {
    began = checkpoint().at
    _ = send("a", "join fen\n")
    for i in 0..9 {
      expect send("visitor-{i}", "join fen\nleave\n").contains("You are Thrym")
    }

    for player in ["a", "b", "c"] { _ = receive(player) }
    expect send("b", "join fen\n") == too_many_joins
    expect send("b", "join bog\n").starts_with("You are Surt")

    while checkpoint().at - began < 59_000 {
      expect send("c", "join fen\n") == too_many_joins
      expect receive("a") == ""  // This takes a second.
    }

    wait(1500ms)
    expect send("c", "join fen\n").starts_with("You are Thrym")
  })
}

test "a stranger who keeps starting and leaving can't throw a waiting player out" with scenarios {
  with_server(() => {
    _ = send("a", "join\n")
    for _ in 0..10 { _ = send("stranger", "join\nstart\nleave\n".repeat(20)) }
    expect not receive("a").contains("You fell too far behind")
    expect send("a", "rooms\n") == "plain: 1 waiting\n"
  })
}

test "of three who race for a room's tenth join, one gets in" with scenarios {
  with_server(() => {
    _ = send("a", "join\n")
    _ = send("b", "join\nleave\n".repeat(8))
    racers = ["b", "c", "d"]
    for racer in racers { _ = receive(racer) }
    replies = simulate(only: [], () => tasks.map(racers, racer => send(racer, "join\n")))
    expect replies.count(reply => reply.starts_with("You are Thrym")) == 1
    expect replies.count(reply => reply == too_many_joins) == 2
  })
}

test "a room that empties forgets its joins" with scenarios {
  with_server(() => {
    _ = send("a", "join\n")
    expect send("b", "join\nleave\n".repeat(9) + "join\n").ends_with(too_many_joins)
    _ = send("a", "leave\n")
    expect send("b", "join\n").starts_with("You are Surt")
    expect send("a", "join\nleave\n".repeat(9)).count("You are Thrym") == 9
  })
}

// Returns the step that a first-step hint suggests, with its line end.
fn hint_in(text: Str) -> Text {
  hint = text.cut_text("Your first step can land anywhere, as in: ").1 else panic("no hint")
  hint.cut('\n').0 + "\n"
}

test "the first-step hint is g8 north, unless a foot is in the way" with scenarios {
  surts_heel = each("c5", "g8")
  with_server(() => {
    for player in ["a", "b"] { _ = send(player, "join\n") }
    expect hint_in(send("a", "start\n")) == "step g8 north\n"
    _ = send("a", "step {surts_heel} north\n")
    hint = hint_in(receive("b"))
    expect send("b", hint).starts_with("Thrym stamps")
    expect (hint == "step g8 north\n") == (surts_heel == "c5")
  })
}

test "a summoned giant sits down as a person would, and everyone hears" with scenarios {
  with_server(() => {
    expect send("a", "join fen\n").ends_with(alone("Surt"))
    expect send("a", "SUMMON\n")
      == "Thrym (medium computer) joins.\nHere: Surt, Thrym (medium computer). Type start to play.\n"
    _ = send("b", "join fen\n")
    _ = send("a", "leave\n")
    _ = send("c", "join fen\n")
    _ = receive("b")
    for seen in [send("b", "summon hard\n"), receive("c")] {
      expect seen.lines() == [
        "Ymir (hard computer) joins.",
        "Here: Thrym (medium computer), Wade, Surt, Ymir (hard computer). Type start to play.",
      ]
    }

    expect send("b", "summon\n") == "Sorry: every seat is taken.\n"
    expect receive("c") == ""
  })
}

test "a summons is refused for the first reason that applies" with scenarios {
  with_server(() => {
    _ = receive("a")
    expect send("a", "summon giant\nsummon\n")
      == "Sorry: summon easy, medium or hard.\nSorry: you aren't in a room. Type join.\n"
    start_game(["a", "b", "c", "d"][..each(2, 4)])
    expect send("a", "summon\n") == "Sorry: the game has already started.\n"
    expect receive("b") == ""
  })
}

test "a game with computer giants goes on until its last person has gone" with scenarios {
  with_server(() => {
    for player in ["a", "b"] { _ = send(player, "join fen\n") }
    _ = send("a", "summon easy\nsummon hard\nstart\n")
    _ = send("b", "leave\n")
    expect send("a", "score\n").lines() == [
      "Thrym leaves.",
      "Score: Surt 0, Thrym 0 (left), Wade 0, Ymir 0",
      "Round 1 of 12: Surt to step.",
    ]

    close("a")
    expect send("b", "rooms\n").starts_with("No room is waiting")
    expect send("c", "join fen\n").ends_with(alone("Surt"))
  })
}

test "a dismissed giant leaves as a person would" with scenarios {
  with_server(() => {
    _ = send("a", "join fen\nsummon\n")
    expect send("a", "dismiss thrym\n") == "Thrym leaves.\n" + alone("Surt")
    expect send("a", "start\n") == "Sorry: a game needs at least two players.\n"

    // It needn't be the summoner who dismisses it.
    _ = send("a", "summon\nsummon easy\n")
    _ = send("b", "join fen\n")
    _ = receive("a")
    for seen in [send("b", "dismiss Thrym\n"), receive("a")] {
      expect seen == "Thrym leaves.\nHere: Surt, Wade (easy computer), Ymir. Type start to play.\n"
    }
  })
}

test "a dismissal is refused for the first reason that applies" with scenarios {
  with_server(() => {
    _ = receive("a")
    expect send("a", "dismiss bob\ndismiss Thrym\n").lines()
      == ["Sorry: name a giant, as in: dismiss Thrym.", "Sorry: you aren't in a room. Type join."]

    for player in ["b", "a"] { _ = send(player, "join\n") }
    _ = receive("b")
    expect send("b", "dismiss Thrym\ndismiss Ymir\ndismiss Surt\n")
      == "Sorry: that isn't a computer giant in this room.\n".repeat(3)
    expect receive("a") == ""

    _ = send("b", "summon\nstart\n")
    expect send("b", "dismiss Thrym\ndismiss Wade\n")
      == "Sorry: the game has already started.\n".repeat(2)
  })
}

test "a person who joins a full room replaces the computer giant summoned last" with scenarios {
  with_server(() => {
    _ = send("a", "join fen\nsummon easy\nsummon medium\nsummon hard\n")
    expect send("a", "rooms\n") == "fen: 1 waiting, 3 computer\n"
    _ = receive("b")
    here = "Here: Surt, Thrym (easy computer), Wade (medium computer), Ymir. Type start to play.\n"
    expect send("b", "join fen\n") == "You are Ymir, marked y on the map.\n" + here
    expect receive("a") == "Ymir leaves.\nYmir joins.\n" + here
    expect send("a", "rooms\n") == "fen: 2 waiting, 2 computer\n"

    _ = send("c", "join fen\n")
    expect receive("a").lines() == [
      "Wade leaves.",
      "Wade joins.",
      "Here: Surt, Thrym (easy computer), Ymir, Wade. Type start to play.",
    ]
  })
}

test "a summons counts as a join, and a refused join replaces nobody" with scenarios {
  with_server(() => {
    _ = send("a", "join fen\n" + "summon\n".repeat(3) + "dismiss Ymir\nsummon\n".repeat(6))
    expect send("a", "summon\n") == "Sorry: every seat is taken.\n"
    _ = receive("b")
    expect send("b", "join fen\n") == too_many_joins
    expect receive("a") == ""
    expect send("a", "dismiss Ymir\n").starts_with("Ymir leaves.\n")
    expect send("a", "summon\n") == too_many_joins
  })
}

test "when people race a summons for the last seats, the people get them" with scenarios {
  with_server(() => {
    _ = send("a", "join\nsummon\nsummon\n")
    orders = [("a", "summon\n"), ("b", "join\n"), ("c", "join\n"), ("d", "join\n")]
    _ = simulate(only: [], () => tasks.map(orders, order => send(order.0, order.1)))
    expect send("e", "join\n").contains("Sorry: that room is full")
    _ = receive("a")
    _ = send("b", "leave\n")
    expect send("a", "rooms\n").ends_with("plain: 3 waiting\n")
  })
}

test "computer giants play a whole game by themselves, and none runs out of time" with scenarios {
  with_server(turn_time: 1s, () => {
    var seen = send("a", "join\nsummon easy\nsummon medium\nsummon hard\nstart\n")
    for _ in 0..30 {
      wait(1s)
      seen.add(receive("a"))
    }

    expect seen.count("\nStorm ") == 12 and seen.count("Game over") == 1
    expect seen.count("runs out of time") == 12 and seen.count("Surt runs out of time") == 12
    for giant in ["Thrym", "Wade", "Ymir"] {
      expect seen.count("{giant} stamps") + seen.count("{giant} stands still") == 12
    }
  })
}

test "a computer giant opens the game if it has sat the longest" with scenarios {
  with_server(() => {
    _ = send("a", "join\nsummon easy\n")
    _ = send("b", "join\n")
    close("a")
    _ = receive("b")
    seen = send("b", "start\n")
    expect seen.contains("Round 1 of 12: Thrym to step.\nThrym stamps")
    expect seen.ends_with("Your turn, left foot: step, try, moves or pass.\n")
  })
}

test "when people pass, look and leave at once, each computer giant moves once" with scenarios {
  with_server(() => {
    _ = send("a", "join\nsummon easy\nsummon easy\n")
    _ = send("b", "join\nstart\n")
    _ = receive("a")
    orders = [("a", "pass\nmap\nmap\n"), ("b", "map\nleave\n")]
    replies = simulate(only: [], () => tasks.map(orders, order => send(order.0, order.1)))
    seen = replies[0] + receive("a")

    // They move in round 1, and then open round 2.
    for giant in ["Thrym", "Wade"] {
      expect seen.count("{giant} stamps") + seen.count("{giant} stands still") == 2
    }

    expect send("a", "score\n").ends_with("Round 2 of 12: Surt to step.\n")
  })
}

test "a person who hands over is free to go, and the computer takes their turn" with scenarios {
  with_server(() => {
    for player in ["a", "b"] { _ = send(player, "join fen\n") }
    _ = send("a", "start\nstep g8 north\n")
    _ = receive("b")
    expect send("b", "HANDOVER\n") == "You leave the room.\n"
    seen = receive("a")
    expect seen.starts_with("Thrym (medium computer) takes over.\nThrym stamps: left heel")
    expect seen.contains("Thrym stamps: right heel")
    expect seen.contains("Round 2 of 12: Surt to step.")

    expect send("b", "pass\n") == not_seated
    expect send("b", "join fen\n").starts_with("Sorry: that room is in the middle of a game")
    expect send("b", "join bog\n").starts_with("You are Surt")
  })
}

test "a handover is refused for the first reason that applies" with scenarios {
  with_server(() => {
    _ = receive("a")
    expect send("a", "handover giant\nhandover hard now\nhandover\n")
      == "Sorry: type handover easy, medium or hard.\n".repeat(2) + not_seated

    expect send("a", "join fen\nhandover\n").ends_with(no_game)
    _ = send("b", "join fen\n")
    _ = receive("a")
    expect send("b", "handover hard\n") == no_game
    expect send("a", "rooms\n") == "fen: 2 waiting\n"
    expect send("b", "start\n").starts_with("The giants come")
  })
}

test "when the last person hands over, the room empties with its game" with scenarios {
  is_on_turn = each(true, false)
  with_server(() => {
    start_game(["a", "b"])
    (first, last) = if is_on_turn { ("b", "a") } else { ("a", "b") }
    _ = send(first, "handover\n")
    _ = receive(last)
    expect send(last, "handover\n") == "You leave the room.\n"
    expect send(last, "rooms\n").starts_with("No room is waiting")
    expect send(first, "join\n").ends_with(alone("Surt"))
  })
}

test "a giant that's handed over hasn't left, however its person goes" with scenarios {
  then = each("", "leave\n", "quit\n")
  with_server(() => {
    start_game(["a", "b", "c"])
    _ = send("b", "handover\n" + then)
    close("b")
    _ = send("c", "leave\n")
    expect receive("a") == "Thrym (medium computer) takes over.\nWade leaves.\n"
    expect send("a", "score\n")
      == "Score: Surt 0, Thrym 0, Wade 0 (left)\nRound 1 of 12: Surt to step.\n"
  })
}

test "a giant that's handed over keeps its place in joining order" with scenarios {
  with_server(() => {
    _ = send("a", "join fen\n")
    _ = send("b", "join fen\nsummon easy\n")
    _ = send("c", "join fen\nstart\n")
    _ = send("b", "handover hard\n")
    expect pass_to_the_end(["a", "c"]).contains(
      "\nHere: Surt, Thrym (hard computer), Wade (easy computer), Ymir. Type start to play.\n"
    )
    expect send("a", "rooms\n") == "fen: 2 waiting, 2 computer\n"
    expect send("d", "join fen\n").contains("You are Wade")
    expect send("e", "join fen\n").ends_with("Here: Surt, Ymir, Wade, Thrym. Type start to play.\n")
  })
}

test "a handover isn't refused for the room's ten joins, or counted among them" with scenarios {
  summonses = each(7, 8)
  with_server(() => {
    began = checkpoint().at
    for player in ["a", "b"] { _ = send(player, "join fen\n") }
    _ = send("a", "summon\ndismiss Wade\n".repeat(summonses) + "start\n")
    _ = receive("b")
    expect send("b", "handover\n") == "You leave the room.\n"
    _ = pass_to_the_end(["a"])
    expect send("a", "rooms\n") == "fen: 1 waiting, 1 computer\n"
    if summonses == 7 {
      expect send("a", "summon\n").starts_with("Wade (medium computer) joins.")
    }

    expect send("a", "summon\n") == too_many_joins
    expect checkpoint().at - began < 60_000
  })
}

test "when handovers race with a pass, nobody gains or loses a turn" with scenarios {
  with_server(() => {
    start_game(["a", "b", "c", "d"])
    orders = [("a", "pass\n"), ("b", "pass\nhandover easy\n"), ("c", "handover easy\n")]
    _ = simulate(only: [], () => tasks.map(orders, order => send(order.0, order.1)))
    seen = receive("d")
    expect seen.count(" takes over.") == 2 and seen.contains("Round 1 of 12: Ymir to step.")
    for giant in ["Surt", "Thrym", "Wade"] {
      expect seen.count("{giant} stamps") + seen.count("{giant} stands still") == 1
    }
  })
}

test "when everyone hands over at once, no room is left" with scenarios {
  with_server(() => {
    players = ["a", "b", "c"]
    start_game(players)
    replies =
      simulate(only: [], () => tasks.map(players, player => send(player, "handover easy\n")))
    for i, player in players {
      expect (replies[i] + receive(player)).ends_with("You leave the room.\n")
    }

    expect send("a", "join\n").ends_with(alone("Surt"))
  })
}

type Going = leaves | quits | hangs_up

test "however a player goes after their last turn, the computer takes over" with scenarios {
  going = each(Going.all)
  with_server(() => {
    start_game(["a", "b"])
    pass_turns(["a", "b"], 23)
    _ = receive("a")
    match going {
      :leaves => expect send("b", "leave\n") == "You leave the room.\n"
      :quits => expect send("b", "quit\n") == "Goodbye.\n"
      :hangs_up => close("b")
    }

    expect receive("a") == "Thrym (medium computer) takes over.\n"
    seen = send("a", "pass\n")
    expect seen.contains("Storm 12 of 12") and seen.contains("Score: Surt 0, Thrym 0\n")
    expect seen.ends_with("Here: Surt, Thrym (medium computer). Type start to play.\n")
  })
}

test "the computer takes over from a player who's dropped after their last turn" with scenarios {
  with_server(() => {
    _ = send("a", "join\n")
    deaf = net.connect("127.0.0.1", 8090)
    deaf.add("join\nstart\n")
    for turn in 0..23 {
      _ = receive("a")
      if mover_on(turn, ["a", "deaf"]) == "a" {
        _ = send("a", "pass\n")
      } else {
        deaf.add("pass\n")
      }
    }

    deaf.add("rules\n".repeat(500))
    expect receive("a").contains("Round 12 of 12: Surt to step.")
    wait(65s)
    expect receive("a") == "Thrym (medium computer) takes over.\n"
    Net.close(deaf)
  })
}

test "when the last pass races with everyone else's going, nobody forfeits" with scenarios {
  with_server(() => {
    players = ["a", "b", "c"]
    start_game(players)
    pass_turns(players, 35)
    _ = receive("b")
    orders = [("a", "quit\n"), ("b", "pass\n"), ("c", "leave\n")]
    replies = simulate(only: [], () => tasks.map(orders, order => send(order.0, order.1)))
    seen = replies[1] + receive("b")
    expect seen.contains("Score: Surt 0, Thrym 0, Wade 0\n")
    expect seen.contains("Game over: Surt and Thrym and Wade share the win.")
  })
}

test "a full or busy room's refusal says how to find another" with scenarios {
  room = each("fen", "plain")
  with_server(() => {
    for player in ["a", "b", "c", "d"] { _ = send(player, "join {room}\n") }
    _ = receive("e")
    advice = "Type rooms to find another, or join ROOM to make one.\n"
    expect send("e", "join {room}\n") == "Sorry: that room is full. " + advice
    _ = send("a", "start\n")
    expect send("e", "join {room}\n") == "Sorry: that room is in the middle of a game. " + advice
  })
}

// Surt steps to g8 north, and Thrym passes twice. Returns what Surt sees up to their next prompt.
fn reach_second_step() -> Text {
  start_game(["a", "b"])
  _ = send("a", "step g8 north\n")
  _ = send("b", "pass\npass\n")
  receive("a")
}

test "a later prompt says how the player stands, and which foot is next" with scenarios {
  with_server(() => {
    expect reach_second_step().lines().last_items(2) == [
      "You stand with your left heel on g8, toes north.",
      "Your turn, right foot: step, try, moves or pass.",
    ]
    expect send("a", "STEP J8 nor\n").starts_with("Surt stamps: right heel on j8, toes north.\n")
  })
}

test "a step is refused for the first reason that applies" with scenarios {
  with_server(() => {
    _ = reach_second_step()
    expect send("a", "step c8 south\nstep f8 south\nstep h8 south\nstep h8 north\n").lines() == [
      "Sorry: your heel has to land within 3 squares of your other heel.",
      "Sorry: that would cross your legs.",
      "Sorry: your feet can't point opposite ways.",
      "Sorry: a giant's foot is standing there.",
    ]
    expect receive("b") == ""
  })
}

test "a player can look around off their turn, but can't list or try steps" with scenarios {
  with_server(() => {
    start_game(["a", "b"])
    expect send("b", "moves\ntry g8 north\n") == "Sorry: it isn't your turn.\n".repeat(2)
    for look in ["map\n", "ground\n", "lakes\n", "score\n"] {
      seen = send("b", look)
      expect seen == send("a", look) and not seen.starts_with("Sorry")
    }

    expect send("b", "score\n") == "Score: Surt 0, Thrym 0\nRound 1 of 12: Surt to step.\n"
  })
}

test "a game that's over can't be looked at, and anyone can start the next" with scenarios {
  with_server(() => {
    start_game(["a", "b"])
    _ = pass_to_the_end(["a", "b"])
    _ = receive("b")
    for player in ["a", "b"] {
      expect send(player, "score\nmap\nground\nlakes\nmoves\npass\n") == no_game.repeat(6)
    }

    expect send("b", "start\n").contains("Round 1 of 12: Surt to step.")
  })
}

test "a player who goes after their last turn can only come back as another giant" with scenarios {
  with_server(() => {
    for player in ["a", "b"] { _ = send(player, "join fen\n") }
    _ = send("a", "start\n")
    pass_turns(["a", "b"], 22)
    expect send("b", "pass\nleave\n")
      .ends_with("Round 12 of 12: Surt to step.\nYou leave the room.\n")
    expect send("b", "join fen\n")
      == "Sorry: that room is in the middle of a game. "
        + "Type rooms to find another, or join ROOM to make one.\n"
    _ = send("a", "pass\n")
    expect send("b", "join fen\n").lines() == [
      "You are Wade, marked w on the map.",
      "Here: Surt, Thrym (medium computer), Wade. Type start to play.",
    ]
  })
}

test "a room's name ignores case, and is up to 20 letters, digits or dashes" with scenarios {
  with_server(() => {
    _ = send("a", "join THE-GREAT-GRIMPEN-42\n")
    expect send("b", "join the-great-grimpen-42\n").contains("You are Thrym")
    _ = receive("c")
    expect send("c", "join the-great-grimpen-421\njoin big_fen\n")
      == "Sorry: a room's name is up to 20 letters, digits or dashes.\n".repeat(2)
    expect send("c", "rooms\n") == "the-great-grimpen-42: 2 waiting\n"
  })
}

test "the server won't start without an address, or with turns of under a second" with scenarios {
  (arguments, complaint) = each(
    ("", "error: --listen is needed"),
    ("--listen 127.0.0.1:8090 --turn-time 999ms", "error: --turn-time: has to be at least 1s"),
  )
  scenarios.run(main, autostart: false, () => {
    ended = scenarios.run_command(arguments)
    expect ended.exit_code == 2 and ended.stderr.starts_with(complaint)
  })
}
