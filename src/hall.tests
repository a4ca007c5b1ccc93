import ./giant { Giant }
import ./samples { at }

test "a guest who doesn't read is cut off, and their outbox stops growing" {
  var hall = Hall {}, tx = Tx.for_test()
  guest = hall.admit()
  for _ in 0..200 { hall.tell(edit tx, guest, "x".repeat(1024)) }
  expect hall.take_outbox(guest) == Outbox {
    text: "x".repeat(128 * 1024) + "You fell too far behind. Goodbye.\n",
    is_last: true,
  }
}

test "a long list of rooms is cut short, and guests leave nothing behind" {
  var hall = Hall {}, tx = Tx.for_test()
  for i in 0..53 {
    guest = hall.admit()
    hall.join(edit tx, guest, "room-{i}")
  }

  expect hall.list_open_rooms().lines()[50..] == ["and 3 more"]
  for guest in hall.guests.keys() { hall.see_off(edit tx, guest) }
  expect hall.rooms.is_empty() and hall.guests.is_empty()
}

type Seconds = Int where 0 <= it <= 70
type Repeats = Int where 1 <= it <= 12
type Stranger = Int where 0 <= it < 4

// After a pause, a stranger keeps joining and doing something. They may leave after each time.
data Burst {
  pause: Seconds,
  stranger: Stranger,
  action: command.Action,
  leaves: Bool,
  times: Repeats,
}

// Returns why the order was refused, or "" if it wasn't.
fn Hall.try_order(edit self, guest: GuestId, order: Command) -> Text {
  var tx = Tx.for_test()
  @obey(edit tx, guest, order) catch refusal { return "{refusal}" }
  ""
}

test "whatever strangers do, ten join in a minute, and a host hears little" (bursts: List<Burst>) {
  var hall = Hall {}
  host = hall.admit()
  strangers = [hall.admit(), hall.admit(), hall.admit(), hall.admit()]
  expect hall.try_order(host, :join("fen")) == ""
  var joins: List<MonotonicTime> = [Clock.monotonic()], heard = List<(MonotonicTime, Int)>()

  for burst in bursts {
    _ = tasks.sleep(1s * burst.pause)
    (now, stranger) = (Clock.monotonic(), strangers[burst.stranger])
    for _ in 0..burst.times {
      (before, guest_before) = (copy hall.rooms.at("fen"), copy hall.guests.at(stranger))
      expected = if guest_before.room is not none {
        "already_seated"
      } else if before.is_playing() {
        "room_is_busy"
      } else if before.person_count() == 4 {
        "room_is_full"
      } else if joins.count(time => now - time <= 60s) >= 10 {
        "too_many_joins"
      } else {
        ""
      }

      expect hall.try_order(stranger, :join("fen")) == expected
      if expected == "" {
        joins.push(now)
      } else {
        after = hall.rooms.at("fen")
        expect after.person_count() == before.person_count() and not hall.has_output(host)
        expect hall.guests.at(stranger) == guest_before
      }

      _ = hall.try_order(stranger, :play(burst.action))
      if burst.leaves { _ = hall.try_order(stranger, :leave) }
      heard.push((now, hall.take_outbox(host).text.size))
    }

    expect heard.filter(((time, _)) => now - time <= 60s).sum(((_, size)) => size) < 40_000
  }
}

type Caller = Int where 0 <= it < 5

// What a drawn caller does. There are few choices, so that callers often get in each other's way.
type Errand =
  | join_fen
  | join_plain
  | leave
  | summon(Level)
  | dismiss(Giant)
  | hand_over(Level)
  | start
  | pass
  | pause

// Returns none for a pause, once it's over.
fn Errand.next_order(self) -> Command? {
  match self {
    :join_fen => :join("fen")
    :join_plain => :join("plain")
    :leave => :leave
    :summon(level) => :summon(level)
    :dismiss(giant) => :dismiss(giant)
    :hand_over(level) => :hand_over(level)
    :start => :play(:start)
    :pass => :play(:pass)
    :pause => {
      _ = tasks.sleep(20s)
      none
    }
  }
}

// One seat of the model. `level` is none for a person, and `guest` is none for a computer giant.
data Sitter { giant: Giant, guest: GuestId?, level: Level? }

fn Sitter.label(self) -> Text {
  @giant.title + if @level is some(level) { " ({level.name} computer)" } else { "" }
}

// A room between games, as the rules put it.
data Lobby { sitters: List<Sitter> = [], joins: List<MonotonicTime> = [] }

fn Lobby.sit(edit self, guest: GuestId?, level: Level?) -> Str {
  now = Clock.monotonic()
  if @joins.count(time => now - time <= 60s) >= 10 { return "too_many_joins" }
  @joins.push(now)
  if @sitters.size == 4 {
    @sitters.remove(@sitters.find_last_where(one => one.level is not none) else panic("it's full"))
  }

  free = Giant.all.filter(giant => @sitters.all(one => one.giant != giant))
  @sitters.push(Sitter { giant: free[0], guest, level })
  ""
}

fn Lobby.people(self) -> Int { @sitters.count(one => one.level is none) }

// Returns why the order is refused, or "" if it isn't.
fn Lobby.obey(edit self, guest: GuestId, order: Command) -> Text {
  is_seated = @sitters.any(one => one.guest == guest)
  if order is :join(_) {
    if is_seated { return "already_seated" }
    return if @people() == 4 { "room_is_full" } else { @sit(guest, none) }
  }

  if not is_seated { return "not_seated" }
  match order {
    :summon(level) => return if @sitters.size == 4 { "no_free_seat" } else { @sit(none, level) }
    :dismiss(giant) => {
      index = @sitters.find_where(one => one.giant == giant and one.level is not none)
      @sitters.remove(index else return "not_a_computer")
    }
    :hand_over(_) => return "no_game"
    else => @sitters.retain(one => one.guest != guest)
  }

  if @people() == 0 { self = Lobby {} }
  ""
}

test "people and computer giants come and go as in a plain list" (errands: List<(Caller, Errand)>) {
  var hall = Hall {}, model = Lobby {}
  guests = List.filled_by(5, _ => hall.admit())

  // Going round three times fills the room, and uses up its joins.
  for (index, errand) in errands + errands + errands {
    // The model has one room, and no game.
    if errand is :join_plain | :start | :pass { continue }
    order = errand.next_order() else continue
    refusal = hall.try_order(guests[index], order)
    expect refusal == model.obey(guests[index], order)
    for guest in guests {
      heard = hall.take_outbox(guest).text
      if refusal != "" {
        expect heard == ""
      } else if model.sitters.any(one => one.guest == guest) {
        expect heard.contains("Here: {model.sitters.map(one => one.label()).join(", ")}. ")
      }
    }

    expect hall.rooms.is_empty() == (model.people() == 0)
    expect hall.list_open_rooms().starts_with("fen: {model.people()} waiting")
      == (0 < model.people() < 4)
  }
}

// Surt has stepped to g8 north, and a medium Thrym is to move. Wade is the second guest.
fn Hall.begin_thinking(edit self, guests: [GuestId]) -> Plan {
  orders: List<(Int, Command)> = [
    (0, :join("fen")),
    (0, :summon(:medium)),
    (1, :join("fen")),
    (0, :play(:start)),
    (0, :play(:step(at("g8"), :north))),
  ]

  for (index, order) in orders { expect @try_order(guests[index], order) == "" }
  (_, position) = @take_position() else panic("nobody is thinking")
  computer.plan(position, 0)
}

test "a giant thinks again if someone leaves while it's thinking" {
  var hall = Hall {}, tx = Tx.for_test()
  guests = [hall.admit(), hall.admit()]
  stale = hall.begin_thinking(guests)
  hall.see_off(edit tx, guests[0])
  _ = hall.take_outbox(guests[1])
  hall.follow(edit tx, "fen", stale)
  expect not hall.has_output(guests[1])

  (name, position) = hall.take_position() else panic("the turn was forgotten")
  hall.follow(edit tx, name, computer.plan(position, 0))
  expect hall.take_outbox(guests[1]).text.starts_with("Thrym stamps")
  expect hall.take_position() is none
}

test "a plan for a room that has emptied does nothing, even to a new room of that name" {
  var hall = Hall {}, tx = Tx.for_test()
  guests = [hall.admit(), hall.admit()]
  stale = hall.begin_thinking(guests)
  for guest in guests { hall.see_off(edit tx, guest) }
  hall.follow(edit tx, "fen", stale)
  expect hall.rooms.is_empty() and hall.awaiting_thought.is_empty()

  newcomer = hall.admit()
  hall.join(edit tx, newcomer, "fen")
  _ = hall.take_outbox(newcomer)
  hall.follow(edit tx, "fen", stale)
  expect not hall.has_output(newcomer)
}

test "a giant that's thinking isn't disturbed when someone hands over" {
  var hall = Hall {}, tx = Tx.for_test()
  guests = [hall.admit(), hall.admit()]
  plan = hall.begin_thinking(guests)
  _ = hall.take_outbox(guests[0])
  expect hall.try_order(guests[1], :hand_over(:easy)) == ""
  hall.follow(edit tx, "fen", plan)
  expect hall.take_outbox(guests[0]).text
    .starts_with("Wade (easy computer) takes over.\nThrym stamps")

  (_, next) = hall.take_position() else panic("Wade's turn was forgotten")
  expect next.level is :easy and next.game.mover().giant is :wade
}

test "when the last person hands over, no giant is left waiting to think" {
  var hall = Hall {}, tx = Tx.for_test()
  guests = [hall.admit(), hall.admit()]
  stale = hall.begin_thinking(guests)
  for guest in guests { expect hall.try_order(guest, :hand_over(:hard)) == "" }
  expect hall.rooms.is_empty() and hall.awaiting_thought.is_empty()
  hall.follow(edit tx, "fen", stale)
  expect hall.rooms.is_empty()
}

// Returns the commands that a refusal tells its reader to type.
fn advice_in(reason: Str) -> List<Command> {
  var advice = List<Command>()
  for after in reason.replace("as in: ", "Type ").split_text("Type ").list()[1..] {
    words = after.words().list()
    for size in reverse 1..=words.size {
      parsed = command.parse(words[..size].join(" ")) catch _ { continue }
      advice.push(parsed else continue)
      break
    }
  }

  advice
}

test "doing as a refusal says never brings the same refusal" (errands: List<(Caller, Errand)>) {
  var hall = Hall {}, tx = Tx.for_test()
  guests = List.filled_by(5, _ => hall.admit())
  for (index, errand) in errands + errands + errands {
    order = errand.next_order() else continue
    hall.obey(edit tx, guests[index], order) catch Refusal(why) {
      for advised in advice_in(why.reason) {
        expect hall.try_order(guests[index], advised) != why.name
      }
    }
  }
}
