import ./plain { Plain }
import ./samples { at }

// Starts a game on level ground, in which each guest's id is their giant's index.
fn level_room(count: Int) -> Room {
  var room = Room()
  for guest in 0..count { room.join(guest, Clock.monotonic()) }
  room.play(0, :start)
  room.game = Game(Giant.all[..count], Plain([0; grid.area]))
  room
}

// Returns the lines that the room has yet to send to this guest.
fn Room.heard_by(self, guest: GuestId) -> List<Text> {
  messages = @unsent.filter(message => message.to == guest)
  messages.flat_map(message => message.text.lines().map(line => copy line))
}

fn is_news(line: Str) -> Bool {
  line.ends_with(" leaves.") or ["Storm", "Score", "Game over"].any(word => line.starts_with(word))
}

test "a game that a departure ends shows its final score, and has no more storms" {
  var room = level_room(2)
  room.play(0, :step(at("g8"), :north))
  room.play(1, :pass)
  _ = room.take_messages()
  room.leave(1)
  expect room.heard_by(0).filter(is_news)
    == ["Thrym leaves.", "Score: Surt 4, Thrym 0 (left)", "Game over: Surt wins!"]
}

type TurnEnding = pass | time_out | mover_leaves | another_leaves

test "however a game ends, all who stayed get the final score once, and then the winner" {
  (count, ending) = (each(2..5), each(TurnEnding.all))
  turns_played = each(1, count, 12 * count - 2, 12 * count - 1)
  var room = level_room(count)
  room.play(0, :step(at("g8"), :north))
  var turn = 1, storms = 0
  while room.game is some(game) {
    mover = Int(game.mover().giant)
    another =
      Int(room.seats.first_where(seat => not seat.belongs_to(mover))?.giant else panic("nobody"))
    round = game.round()
    _ = room.take_messages()
    match if turn < turns_played { TurnEnding.pass } else { ending } {
      :pass => room.play(mover, :pass)
      :time_out => room.pass_if_overdue(Clock.monotonic() + 1s, 1s)
      :mover_leaves => room.leave(mover)
      :another_leaves => room.leave(another)
    }

    turn += 1

    // Only the twelfth storm can end a game, and it needs two players.
    storms = if room.seats.size >= 2 { round } else { round - 1 }
  }

  totals = Giant.all[..count].map(giant => {
    mark = if room.seats.any(seat => seat.giant == giant) { "" } else { " (left)" }
    "{giant.title} {if giant is :surt { 4 * storms } else { 0 }}{mark}"
  })

  for seat in room.seats {
    news =
      room.heard_by(Int(seat.giant)).filter(line => is_news(line) and not line.ends_with("leaves."))
    expect news.size == if storms == 12 { 3 } else { 2 }
    expect news[news.size - 2] == "Score: {totals.join(", ")}"
    expect news[news.size - 1].starts_with("Game over")
  }
}
