// A scene runs the real main on a simulated network and clock. This file has what scenes share, and
// those on starting and stopping the server. The rest are in scenes/, by subject.
import server/scenarios { checkpoint, send_sigterm, write_bytes }

pub const too_many_joins =
  "Sorry: too many have joined that room just now. Try again in a minute.\n"

pub const not_seated = "Sorry: you aren't in a room. Type join.\n"
pub const no_game = "Sorry: there's no game yet. Type start when everyone is here.\n"

pub fn alone(giant: Str) -> Text {
  "Here: {giant}. Waiting for another player.\nType summon to play against the computer.\n"
}

// Without a `turn_time`, the server uses its own default.
pub fn with_server(turn_time: Duration? = none, scenario: fn()) {
  var settings: List<Text> = ["--listen", "127.0.0.1:8090"]
  if turn_time is some(time) { settings += ["--turn-time", "{time}"] }
  scenarios.run(main, settings: settings.map(word => word[..]), scenario)
}

// Sends text on the named connection, which stays open, and returns what arrives within a second.
pub fn send(connection: Str, text: Str) -> Text {
  write_bytes(connection, text, 1s).bytes().utf8_lossy()
}

pub fn receive(connection: Str) -> Text { send(connection, "") }

// Seats the named connections in order, starts their game, and discards what they've been sent.
pub fn start_game(players: [Str]) {
  for player in players { _ = send(player, "join\n") }
  _ = send(players[0], "start\n")
  for player in players[1..] { _ = receive(player) }
}

// Returns whose turn this is if nobody has left, counting a game's turns from 0. Each round is
// opened by the next player along.
pub fn mover_on(turn: Int, players: [Str]) -> Text {
  (rounds_done, place_in_round) = (turn / players.size, turn % players.size)
  players[(rounds_done + place_in_round) % players.size]
}

// The players pass this many turns, from the start of their game.
pub fn pass_turns(players: [Str], count: Int) {
  for turn in 0..count { _ = send(mover_on(turn, players), "pass\n") }
}

// The people pass until the game is over. Returns what the first of them saw.
pub fn pass_to_the_end(people: [Str]) -> Text {
  var seen = ""
  while not seen.contains("Game over") {
    for other in people[1..] { _ = send(other, "pass\n") }
    seen.add(send(people[0], "pass\n"))
  }

  seen
}

test "a shutdown says goodbye, and doesn't wait for an idle player" with scenarios {
  with_server(() => {
    _ = receive("a")
    since = checkpoint()
    send_sigterm()
    expect since.exit_codes() == [0]
    elapsed_ms = checkpoint().at - since.at
    expect elapsed_ms < 1000
    expect receive("a") == "The server is shutting down. Goodbye.\n"
  })
}

test "the server won't start without an address, or with turns of under a second" with scenarios {
  (arguments, complaint) = each(
    ("", "error: --listen is needed"),
    ("--listen 127.0.0.1:8090 --turn-time 999ms", "error: --turn-time: has to be at least 1s"),
  )
  scenarios.run(main, autostart: false, () => {
    ended = scenarios.run_command(arguments)
    expect ended.exit_code == 2 and ended.stderr.starts_with(complaint)
  })
}
