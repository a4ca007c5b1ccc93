// Greeting a player, reading their lines and ending their connection.
import net
import server/scenarios { wait, write_bytes }
import ../main { receive, send, with_server }

test "a player is greeted, and can quit" with scenarios {
  with_server(() => {
    expect receive("a").starts_with("Welcome to Lakes in Giant Footprints.\n")
    reply = write_bytes("a", "quit\r\n", 1s)
    expect reply.bytes() == "Goodbye.\n"
    expect reply.is_closed()
  })
}

test "a bad line is refused, and the connection carries on" with scenarios {
  with_server(() => {
    _ = receive("a")
    expect send("a", "dance\n\n{"x".repeat(5000)}\nleave\n").lines() == [
      "Sorry: that isn't a command. Type help for the list.",
      "Sorry: that line is too long.",
      "Sorry: you aren't in a room. Type join.",
    ]
  })
}

test "a web page can't post commands" with scenarios {
  with_server(() => {
    _ = send("a", "join\n")
    _ = send("browser", "POST / HTTP/1.1\r\nHost: localhost\r\n\r\njoin\n")
    expect receive("a") == ""
  })
}

test "a player who doesn't read for a minute is dropped, but is obeyed if they had hung up"
    with scenarios {
  has_hung_up = each(false, true)
  with_server(() => {
    _ = send("a", "join\n")
    deaf = net.connect("127.0.0.1", 8090)
    deaf.add("join\nstart\n" + "rules\n".repeat(500) + "handover\n")
    if has_hung_up { Net.shutdown(deaf) }
    _ = receive("a")
    wait(55s)
    expect receive("a") == ""
    wait(10s)
    expect receive("a").lines()[0]
      == if has_hung_up { "Thrym (medium computer) takes over." } else { "Thrym leaves." }
    Net.close(deaf)
  })
}
