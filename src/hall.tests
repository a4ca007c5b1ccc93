test "a guest who doesn't read is cut off, and their outbox stops growing" {
  var hall = Hall {}, tx = Tx.for_test()
  guest = hall.admit()
  for _ in 0..200 { hall.tell(edit tx, guest, "x".repeat(1024)) }
  expect hall.take_outbox(guest) == Outbox {
    text: "x".repeat(128 * 1024) + "You fell too far behind. Goodbye.\n",
    is_last: true,
  }
}

test "a long list of rooms is cut short, and guests leave nothing behind" {
  var hall = Hall {}, tx = Tx.for_test()
  for i in 0..53 {
    guest = hall.admit()
    hall.join(edit tx, guest, "room-{i}")
  }

  expect hall.list_open_rooms().lines()[50..] == ["and 3 more"]
  for guest in hall.guests.keys() { hall.dismiss(edit tx, guest) }
  expect hall.rooms.is_empty() and hall.guests.is_empty()
}
