import ./plain { Plain }
import ./samples { at }

// Starts a game on level ground, in which each guest's id is their giant's index.
fn level_room(count: Int) -> Room {
  var room = Room()
  for guest in 0..count { room.join(guest, Clock.monotonic()) }
  room.play(0, :start)
  room.game = Game(Giant.all[..count], Plain([0; grid.area]))
  room
}

// Takes the room's messages, and returns the lines that one guest gets.
fn Room.heard_by(edit self, guest: GuestId) -> List<Text> {
  messages = @take_messages().filter(message => message.to == guest)
  messages.flat_map(message => message.text.lines().map(line => copy line))
}

fn is_news(line: Str) -> Bool {
  line.ends_with(" leaves.") or ["Storm", "Score", "Game over"].any(word => line.starts_with(word))
}

test "a game that a departure ends shows its final score, and has no more storms" {
  var room = level_room(2)
  room.play(0, :step(at("g8"), :north))
  room.play(1, :pass)
  _ = room.take_messages()
  room.leave(1)
  expect room.heard_by(0).filter(is_news)
    == ["Thrym leaves.", "Score: Surt 4, Thrym 0 (left)", "Game over: Surt wins!"]
}
