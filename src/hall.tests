test "a guest who doesn't read is cut off, and their outbox stops growing" {
  var hall = Hall {}, tx = Tx.for_test()
  guest = hall.admit()
  for _ in 0..200 { hall.tell(edit tx, guest, "x".repeat(1024)) }
  expect hall.take_outbox(guest) == Outbox {
    text: "x".repeat(128 * 1024) + "You fell too far behind. Goodbye.\n",
    is_last: true,
  }
}

test "a long list of rooms is cut short, and guests leave nothing behind" {
  var hall = Hall {}, tx = Tx.for_test()
  for i in 0..53 {
    guest = hall.admit()
    hall.join(edit tx, guest, "room-{i}")
  }

  expect hall.list_open_rooms().lines()[50..] == ["and 3 more"]
  for guest in hall.guests.keys() { hall.see_off(edit tx, guest) }
  expect hall.rooms.is_empty() and hall.guests.is_empty()
}

type Seconds = Int where 0 <= it <= 70
type Repeats = Int where 1 <= it <= 12
type Stranger = Int where 0 <= it < 4

// After a pause, a stranger keeps joining and doing something. They may leave after each time.
data Burst {
  pause: Seconds,
  stranger: Stranger,
  action: command.Action,
  leaves: Bool,
  times: Repeats,
}

// Returns why the order was refused, or "" if it wasn't.
fn Hall.try_order(edit self, guest: GuestId, order: Command) -> Text {
  var tx = Tx.for_test()
  @obey(edit tx, guest, order) catch refusal { return "{refusal}" }
  ""
}

test "whatever strangers do, ten join in a minute, and a host hears little" (bursts: List<Burst>) {
  var hall = Hall {}
  host = hall.admit()
  strangers = [hall.admit(), hall.admit(), hall.admit(), hall.admit()]
  expect hall.try_order(host, :join("fen")) == ""
  var joins: List<MonotonicTime> = [Clock.monotonic()], heard = List<(MonotonicTime, Int)>()

  for burst in bursts {
    _ = tasks.sleep(1s * burst.pause)
    (now, stranger) = (Clock.monotonic(), strangers[burst.stranger])
    for _ in 0..burst.times {
      (before, guest_before) = (copy hall.rooms.at("fen"), copy hall.guests.at(stranger))
      expected = if guest_before.room is not none {
        "already_seated"
      } else if before.is_playing() {
        "room_is_busy"
      } else if before.head_count() == 4 {
        "room_is_full"
      } else if joins.count(time => now - time <= 60s) >= 10 {
        "too_many_joins"
      } else {
        ""
      }

      expect hall.try_order(stranger, :join("fen")) == expected
      if expected == "" {
        joins.push(now)
      } else {
        after = hall.rooms.at("fen")
        expect after.head_count() == before.head_count() and not hall.has_output(host)
        expect hall.guests.at(stranger) == guest_before
      }

      _ = hall.try_order(stranger, :play(burst.action))
      if burst.leaves { _ = hall.try_order(stranger, :leave) }
      heard.push((now, hall.take_outbox(host).text.size))
    }

    expect heard.filter(((time, _)) => now - time <= 60s).sum(((_, size)) => size) < 40_000
  }
}
