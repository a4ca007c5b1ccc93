// Joining a room, and its limit of ten joins in a minute.
import tasks
import server/scenarios { checkpoint, close, wait }
import ../main { alone, pass_to_the_end, receive, send, too_many_joins, with_server }

test "a room hears who comes and goes, and ends when it's empty" with scenarios {
  with_server(() => {
    expect send("a", "join fen\n").contains("You are Surt")
    expect send("b", "join fen\n").contains("You are Thrym")
    expect send("c", "join bog\n").contains("You are Surt")
    expect receive("a") == "Thrym joins.\nHere: Surt, Thrym. Type start to play.\n"
    expect send("a", "join bog\n").starts_with("Sorry: you're already in a room")
    expect send("c", "rooms\n") == "bog: 1 waiting\nfen: 2 waiting\n"

    close("a")
    expect receive("b") == "Surt leaves.\n" + alone("Thrym")
    expect send("b", "leave\nrooms\n") == "You leave the room.\nbog: 1 waiting\n"
  })
}

test "a room's name ignores case, and is up to 20 letters, digits or dashes" with scenarios {
  with_server(() => {
    _ = send("a", "join THE-GREAT-GRIMPEN-42\n")
    expect send("b", "join the-great-grimpen-42\n").contains("You are Thrym")
    _ = receive("c")
    expect send("c", "join the-great-grimpen-421\njoin big_fen\n")
      == "Sorry: a room's name is up to 20 letters, digits or dashes.\n".repeat(2)
    expect send("c", "rooms\n") == "the-great-grimpen-42: 2 waiting\n"
  })
}

test "of five who join at once, four get a giant each" with scenarios {
  with_server(() => {
    for i in 0..5 { _ = receive("player-{i}") }
    replies = simulate(only: [], () => tasks.map_index(5, i => send("player-{i}", "join\n")))
    for start in ["You are Surt", "You are Thrym", "You are Wade", "You are Ymir", "Sorry: that"] {
      expect replies.count(reply => reply.starts_with(start)) == 1
    }
  })
}

test "a full or busy room's refusal says how to find another" with scenarios {
  room = each("fen", "plain")
  with_server(() => {
    for player in ["a", "b", "c", "d"] { _ = send(player, "join {room}\n") }
    _ = receive("e")
    advice = "Type rooms to find another, or join ROOM to make one.\n"
    expect send("e", "join {room}\n") == "Sorry: that room is full. " + advice
    _ = send("a", "start\n")
    expect send("e", "join {room}\n") == "Sorry: that room is in the middle of a game. " + advice
  })
}

test "a room takes ten joins in a minute, from all connections together" with scenarios {
  with_server(() => {
    began = checkpoint().at
    _ = send("a", "join fen\n")
    for i in 0..9 {
      expect send("visitor-{i}", "join fen\nleave\n").contains("You are Thrym")
    }

    for player in ["a", "b", "c"] { _ = receive(player) }
    expect send("b", "join fen\n") == too_many_joins
    expect send("b", "join bog\n").starts_with("You are Surt")

    while checkpoint().at - began < 59_000 {
      expect send("c", "join fen\n") == too_many_joins
      expect receive("a") == ""  // This takes a second.
    }

    wait(1500ms)
    expect send("c", "join fen\n").starts_with("You are Thrym")
  })
}

test "a stranger who keeps starting and leaving can't throw a waiting player out" with scenarios {
  with_server(() => {
    _ = send("a", "join\n")
    for _ in 0..10 { _ = send("stranger", "join\nstart\nleave\n".repeat(20)) }
    expect not receive("a").contains("You fell too far behind")
    expect send("a", "rooms\n") == "plain: 1 waiting\n"
  })
}

test "of three who race for a room's tenth join, one gets in" with scenarios {
  with_server(() => {
    _ = send("a", "join\n")
    _ = send("b", "join\nleave\n".repeat(8))
    racers = ["b", "c", "d"]
    for racer in racers { _ = receive(racer) }
    replies = simulate(only: [], () => tasks.map(racers, racer => send(racer, "join\n")))
    expect replies.count(reply => reply.starts_with("You are Thrym")) == 1
    expect replies.count(reply => reply == too_many_joins) == 2
  })
}

test "a room that empties forgets its joins" with scenarios {
  with_server(() => {
    _ = send("a", "join\n")
    expect send("b", "join\nleave\n".repeat(9) + "join\n").ends_with(too_many_joins)
    _ = send("a", "leave\n")
    expect send("b", "join\n").starts_with("You are Surt")
    expect send("a", "join\nleave\n".repeat(9)).count("You are Thrym") == 9
  })
}

test "a summons counts as a join, and a refused join replaces nobody" with scenarios {
  with_server(() => {
    _ = send("a", "join fen\n" + "summon\n".repeat(3) + "dismiss Ymir\nsummon\n".repeat(6))
    expect send("a", "summon\n") == "Sorry: every seat is taken.\n"
    _ = receive("b")
    expect send("b", "join fen\n") == too_many_joins
    expect receive("a") == ""
    expect send("a", "dismiss Ymir\n").starts_with("Ymir leaves.\n")
    expect send("a", "summon\n") == too_many_joins
  })
}

test "a handover isn't refused for the room's ten joins, or counted among them" with scenarios {
  summonses = each(7, 8)
  with_server(() => {
    began = checkpoint().at
    for player in ["a", "b"] { _ = send(player, "join fen\n") }
    _ = send("a", "summon\ndismiss Wade\n".repeat(summonses) + "start\n")
    _ = receive("b")
    expect send("b", "handover\n") == "You leave the room.\n"
    _ = pass_to_the_end(["a"])
    expect send("a", "rooms\n") == "fen: 1 waiting, 1 computer\n"
    if summonses == 7 {
      expect send("a", "summon\n").starts_with("Wade (medium computer) joins.")
    }

    expect send("a", "summon\n") == too_many_joins
    expect checkpoint().at - began < 60_000
  })
}
