// These tests run the real main on a simulated network and clock.
import tasks
import server/scenarios { checkpoint, close, send_sigterm, write_bytes }

fn with_server(scenario: fn()) {
  scenarios.run(main, settings: ["--listen", "127.0.0.1:8090"], scenario)
}

// Sends text on the named connection, which stays open, and returns what arrives within a second.
fn send(connection: Str, text: Str) -> Text {
  write_bytes(connection, text, 1s).bytes().utf8_lossy()
}

fn receive(connection: Str) -> Text { send(connection, "") }

test "a player is greeted, and can quit" with scenarios {
  with_server(() => {
    expect receive("a").starts_with("Welcome to Lakes in Giant Footprints.\n")
    reply = write_bytes("a", "quit\r\n", 1s)
    expect reply.bytes() == "Goodbye.\n"
    expect reply.is_closed()
  })
}

test "a shutdown says goodbye, and doesn't wait for an idle player" with scenarios {
  with_server(() => {
    _ = receive("a")
    since = checkpoint()
    send_sigterm()
    expect since.exit_codes() == [0]
    elapsed_ms = checkpoint().at - since.at
    expect elapsed_ms < 1000
    expect receive("a") == "The server is shutting down. Goodbye.\n"
  })
}

test "a bad line is refused, and the connection carries on" with scenarios {
  with_server(() => {
    _ = receive("a")
    expect send("a", "dance\n\n{"x".repeat(5000)}\nleave\n").lines() == [
      "Sorry: that isn't a command. Type help for the list.",
      "Sorry: that line is too long.",
      "Sorry: you aren't in a room. Type join.",
    ]
  })
}

test "a web page can't post commands" with scenarios {
  with_server(() => {
    _ = send("a", "join\n")
    _ = send("browser", "POST / HTTP/1.1\r\nHost: localhost\r\n\r\njoin\n")
    expect receive("a") == ""
  })
}

test "a room hears who comes and goes, and ends when it's empty" with scenarios {
  with_server(() => {
    expect send("a", "join fen\n").contains("You are Surt")
    expect send("b", "join fen\n").contains("You are Thrym")
    expect send("c", "join bog\n").contains("You are Surt")
    expect receive("a") == "Thrym joins.\nHere: Surt, Thrym. Type start to play.\n"
    expect send("a", "join bog\n").starts_with("Sorry: you're already in a room")
    expect send("c", "rooms\n") == "bog: 1 waiting\nfen: 2 waiting\n"

    close("a")
    expect receive("b") == "Surt leaves.\nHere: Thrym. Waiting for another player.\n"
    expect send("b", "leave\nrooms\n") == "You leave the room.\nbog: 1 waiting\n"
  })
}

test "of five who join at once, four get a giant each" with scenarios {
  with_server(() => {
    for i in 0..5 { _ = receive("player-{i}") }
    replies = simulate(only: [], () => tasks.map_index(5, i => send("player-{i}", "join\n")))
    for start in ["You are Surt", "You are Thrym", "You are Wade", "You are Ymir", "Sorry: that"] {
      expect replies.count(reply => reply.starts_with(start)) == 1
    }
  })
}
