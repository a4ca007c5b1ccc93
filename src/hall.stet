// The state that all connections share: the guests, their outboxes and the rooms.
import cores
import shared_state { KeyQueue, SharedState, Table, Tx, Visitor }
import tasks
import ./command { Command, RoomName }
import ./computer { Level, Plan, Position }
import ./refusal { Refusal }
import ./room { Room }
import ./seat { GuestId }

// A guest who falls further behind than this is disconnected.
pub const max_outbox_size = 128 << 10

const max_rooms_listed = 50

// Derive this from a guest's id, to wait for their outbox.
pub const output_added = tasks.Notify.new()

const thought_wanted = tasks.Notify.new()

// What a guest has yet to be sent. If `is_last` is set, their connection ends after that.
pub data Outbox { text: Text = "", is_last: Bool = false }

data Guest { outbox: Outbox = Outbox {}, room: RoomName? = none }

pub shared port Shared = SharedState<Hall>

// A room lasts only while a person sits in it, so the limit on connections bounds both tables.
// `awaiting_thought` has rooms where it's a computer giant's turn, with the longest wait first.
pub type Hall {
  guests: Table<GuestId, Guest> = Table(),
  rooms: Table<RoomName, Room> = Table(),
  awaiting_thought: KeyQueue<RoomName> = KeyQueue(),
  last_guest: GuestId = 0,
}

fn Hall.visit_tables(edit self, edit visitor: Visitor) {
  @guests.visit(edit visitor)
  @rooms.visit(edit visitor)
  @awaiting_thought.visit(edit visitor)
}

pub fn new() -> SharedState<Hall> { shared_state.new(Hall {}, Hall.visit_tables) }

// Runs until the server stops.
pub fn keep_games_moving(turn_time: Duration) {
  _ = tasks.all(() => pass_late_turns(turn_time), move_computer_giants)
}

// They think on other threads, since a first step takes long enough to hold up every room.
fn move_computer_giants() {
  tasks.workers(
    max_tasks: cores.count(),
    () => thought_wanted.wait_for_item(
      () => shared_state.change(Shared, (hall, _) => hall.take_position())
    ),
    ((name, position)) => {
      seed = u64(Random.below(1 << 32))
      plan = cores.compute(() => computer.plan(position, seed)) else return
      shared_state.change(Shared, (hall, tx) => hall.follow(edit tx, name, plan))
    },
  )
}

// Passes for each person who takes longer than `turn_time`.
fn pass_late_turns(turn_time: Duration) {
  while tasks.sleep(1s) is :woke {
    now = Clock.monotonic()
    overdue = shared_state.read(
      Shared,
      hall => hall.rooms.keys_where((_, one) => one.is_overdue(now, turn_time)),
    )
    for name in overdue {
      tasks.isolated(() => {
        shared_state.change(Shared, (hall, tx) => {
          if hall.rooms.has(name) {
            hall.change_room(edit tx, name, one => one.pass_if_overdue(now, turn_time))
          }
        })
      }) catch why {
        Log.line("couldn't end a late turn: {why}")
      }
    }
  }
}

pub fn Hall.admit(edit self) -> GuestId {
  @last_guest += 1
  @guests.put(@last_guest, Guest {})
  @last_guest
}

// Called when a guest's connection has ended, for whatever reason.
pub fn Hall.see_off(edit self, edit tx: Tx, guest: GuestId) {
  if @guests.at(guest).room is some(name) { @leave(edit tx, guest, name) }
  @guests.remove(guest)
}

pub fn Hall.is_playing(self, guest: GuestId) -> Bool {
  @guests.at(guest).room is some(name) and @rooms.at(name).is_playing()
}

pub fn Hall.has_output(self, guest: GuestId) -> Bool { @guests.at(guest).outbox.text != "" }

pub fn Hall.take_outbox(edit self, guest: GuestId) -> Outbox {
  replace(edit @guests.at_to_edit(guest).outbox, Outbox {})
}

pub fn Hall.tell(edit self, edit tx: Tx, guest: GuestId, text: Str) {
  edit outbox = @guests.at_to_edit(guest).outbox
  if outbox.is_last { return }
  outbox.is_last = outbox.text.size + text.size > max_outbox_size
  outbox.text.add(if outbox.is_last { "You fell too far behind. Goodbye.\n" } else { text })
  tx.wake_all(output_added.derive(guest))
}

pub fn Hall.obey(edit self, edit tx: Tx, guest: GuestId, order: Command) {
  match order {
    :help => @tell(edit tx, guest, command.help)
    :rules => @tell(edit tx, guest, command.rules)
    :rooms => @tell(edit tx, guest, @list_open_rooms())
    :join(name) => @join(edit tx, guest, name)
    :summon(level) => {
      @change_room(edit tx, @room_of(guest), one => one.summon(level, Clock.monotonic()))
    }
    :dismiss(giant) => @change_room(edit tx, @room_of(guest), one => one.dismiss(giant))
    :hand_over(level) => @hand_over(edit tx, guest, level)
    :leave => @leave(edit tx, guest, @room_of(guest))
    :play(action) => @change_room(edit tx, @room_of(guest), one => one.play(guest, action))
    :quit => {
      // The connection ends once this is sent, and then `see_off` gives up the guest's seat.
      @tell(edit tx, guest, "Goodbye.\n")
      @guests.at_to_edit(guest).outbox.is_last = true
    }
  }
}

fn Hall.room_of(self, guest: GuestId) -> RoomName {
  @guests.at(guest).room else fail Refusal.not_seated
}

fn Hall.join(edit self, edit tx: Tx, guest: GuestId, name: RoomName) {
  if @guests.at(guest).room is not none { fail Refusal.already_seated }
  if not @rooms.has(name) { @rooms.put(name, Room()) }

  // allow(slow-guard): it looks at four seats at most.
  @change_room(edit tx, name, one => one.join(guest, Clock.monotonic()))
  @guests.at_to_edit(guest).room = name
}

fn Hall.leave(edit self, edit tx: Tx, guest: GuestId, name: RoomName) {
  @change_room(edit tx, name, one => one.leave(guest))
  @guests.at_to_edit(guest).room = none
}

fn Hall.hand_over(edit self, edit tx: Tx, guest: GuestId, level: Level) {
  @change_room(edit tx, @room_of(guest), one => one.hand_over(guest, level))
  @guests.at_to_edit(guest).room = none
}

fn Hall.take_position(edit self) -> (RoomName, Position)? {
  name = try @awaiting_thought.pop_front()
  (name, @rooms.at(name).position() else panic("it isn't a computer giant's turn"))
}

// If the plan is out of date, then whatever changed the game has put the room back in line.
fn Hall.follow(edit self, edit tx: Tx, name: RoomName, plan: Plan) {
  if @rooms.has(name) { @change_room(edit tx, name, one => one.follow(plan)) }
}

// Every change to a room goes through here, so that the rest of the hall keeps up with it.
fn Hall.change_room<E>(edit self, edit tx: Tx, name: RoomName, change: fn(edit Room) fails E) {
  change(edit @rooms.at_to_edit(name))
  @deliver_messages(edit tx, name)
  @update_thought_queue(edit tx, name)
  if @rooms.at(name).person_count() == 0 { @rooms.remove(name) }
}

fn Hall.deliver_messages(edit self, edit tx: Tx, name: RoomName) {
  for message in @rooms.at_to_edit(name).take_messages() {
    @tell(edit tx, message.to, message.text)
  }
}

fn Hall.update_thought_queue(edit self, edit tx: Tx, name: RoomName) {
  if @rooms.at(name).is_computers_turn() {
    @awaiting_thought.push_back(name)
    tx.wake_all(thought_wanted)
  } else {
    @awaiting_thought.remove(name)
  }
}

fn Hall.list_open_rooms(self) -> Text {
  names = @rooms.keys_where((_, one) => one.is_open()).sorted()
  if names.is_empty() {
    return "No room is waiting for players. Type join ROOM to make one.\n"
  }

  var out = ""
  for name in names.first_items(max_rooms_listed) {
    (people, computers) = (@rooms.at(name).person_count(), @rooms.at(name).computer_count())
    out.add("{name}: {people} waiting{if computers > 0 { ", {computers} computer" } else { "" }}\n")
  }

  if names.size > max_rooms_listed { out.add("and {names.size - max_rooms_listed} more\n") }
  out
}
