// Turns that run out of time.
import server/scenarios { checkpoint, wait }
import ../main { receive, send, start_game, with_server }

test "a slow player's turn is passed, however much they look around" with scenarios {
  with_server(() => {
    start_game(["a", "b"])
    wait(290s)
    _ = send("a", "map\ntry g8 n\nstep g1 n\n")
    expect receive("b") == ""
    wait(10s)
    expect receive("b").starts_with("Surt runs out of time, and stands still.\n")
    wait(290s)
    expect send("b", "pass\n").starts_with("Thrym stands still.\n")
  })
}

test "games in which nobody speaks all come to an end" with scenarios {
  with_server(turn_time: 10s, () => {
    for player in ["c", "d"] { _ = send(player, "join fen\n") }
    start_game(["a", "b"])
    _ = send("c", "start\n")
    wait(24 * 11s)  // The timer looks once a second.
    for player in ["a", "c"] {
      seen = receive(player)
      expect seen.count("runs out of time") == 24 and seen.count("\nStorm ") == 12
      expect seen.count("Game over: Surt and Thrym share the win.") == 1
    }
  })
}

test "a handover leaves the mover's clock running" with scenarios {
  with_server(turn_time: 4s, () => {
    for player in ["a", "b", "c"] { _ = send(player, "join fen\n") }
    began = checkpoint().at
    _ = send("a", "start\n")
    _ = receive("c")
    wait(3s - Duration.from_ms(checkpoint().at - began))
    expect send("c", "handover easy\n") == "You leave the room.\n"
    expect receive("a") == "Wade (easy computer) takes over.\n"

    wait(2s)
    seen = receive("a")
    expect checkpoint().at - began <= 6000
    expect seen.starts_with("Surt runs out of time, and stands still.\n")
    expect seen.ends_with("Round 1 of 12: Thrym to step.\n")
  })
}
