// The state that all connections share: the guests, their outboxes and the rooms.
import cores
import shared_state { KeyQueue, SharedState, Table, Tx, Visitor }
import tasks
import ./command { Command, RoomName }
import ./computer { Plan, Position }
import ./refusal { Refusal }
import ./room { Room }
import ./seat { GuestId }

// A guest who falls further behind than this is disconnected.
pub const max_outbox_size = 128 << 10

const max_rooms_listed = 50

// Derive this from a guest's id, to wait for their outbox.
pub const output_added = tasks.Notify.new()

const thought_wanted = tasks.Notify.new()

// What a guest has yet to be sent. If `is_last` is set, their connection ends after that.
pub data Outbox { text: Text = "", is_last: Bool = false }

data Guest { outbox: Outbox = Outbox {}, room: RoomName? = none }

pub shared port Shared = SharedState<Hall>

// A room lasts only while a person sits in it, so the limit on connections bounds both tables.
// `awaiting_thought` has rooms where it's a computer giant's turn, with the longest wait first.
pub type Hall {
  guests: Table<GuestId, Guest> = Table(),
  rooms: Table<RoomName, Room> = Table(),
  awaiting_thought: KeyQueue<RoomName> = KeyQueue(),
  last_guest: GuestId = 0,
}

fn Hall.visit_tables(edit self, edit visitor: Visitor) {
  @guests.visit(edit visitor)
  @rooms.visit(edit visitor)
  @awaiting_thought.visit(edit visitor)
}

pub fn new() -> SharedState<Hall> { shared_state.new(Hall {}, Hall.visit_tables) }

// Runs until the server stops.
pub fn keep_games_moving(turn_time: Duration) {
  _ = tasks.all(() => pass_late_turns(turn_time), move_computer_giants)
}

// They think on other threads, since a first step takes long enough to hold up every room.
fn move_computer_giants() {
  tasks.workers(
    max_tasks: cores.count(),
    () => thought_wanted.wait_for_item(
      () => shared_state.change(Shared, (hall, _) => hall.take_position())
    ),
    ((name, position)) => {
      seed = u64(Random.below(1 << 32))
      plan = cores.compute(() => computer.plan(position, seed)) else return
      shared_state.change(Shared, (hall, tx) => hall.follow(edit tx, name, plan))
    },
  )
}

// Passes for each person who takes longer than `turn_time`.
fn pass_late_turns(turn_time: Duration) {
  while tasks.sleep(1s) is :woke {
    now = Clock.monotonic()
    overdue = shared_state.read(
      Shared,
      hall => hall.rooms.keys_where((_, one) => one.is_overdue(now, turn_time)),
    )
    for name in overdue {
      tasks.isolated(() => {
        shared_state.change(Shared, (hall, tx) => {
          edit late = hall.rooms.get_to_edit(name) else return
          late.pass_if_overdue(now, turn_time)
          hall.deliver(edit tx, name)
        })
      }) catch why {
        Log.line("couldn't end a late turn: {why}")
      }
    }
  }
}

pub fn Hall.admit(edit self) -> GuestId {
  @last_guest += 1
  @guests.put(@last_guest, Guest {})
  @last_guest
}

pub fn Hall.see_off(edit self, edit tx: Tx, guest: GuestId) {
  if @guests.at(guest).room is some(name) { @leave(edit tx, guest, name) }
  @guests.remove(guest)
}

pub fn Hall.is_playing(self, guest: GuestId) -> Bool {
  @guests.at(guest).room is some(name) and @rooms.at(name).is_playing()
}

pub fn Hall.has_output(self, guest: GuestId) -> Bool { @guests.at(guest).outbox.text != "" }

pub fn Hall.take_outbox(edit self, guest: GuestId) -> Outbox {
  replace(edit @guests.at_to_edit(guest).outbox, Outbox {})
}

pub fn Hall.tell(edit self, edit tx: Tx, guest: GuestId, text: Str) {
  edit outbox = @guests.at_to_edit(guest).outbox
  if outbox.is_last { return }
  outbox.is_last = outbox.text.size + text.size > max_outbox_size
  outbox.text.add(if outbox.is_last { "You fell too far behind. Goodbye.\n" } else { text })
  tx.wake_all(output_added.derive(guest))
}

pub fn Hall.obey(edit self, edit tx: Tx, guest: GuestId, order: Command) {
  match order {
    :help => @tell(edit tx, guest, command.help)
    :rules => @tell(edit tx, guest, command.rules)
    :rooms => @tell(edit tx, guest, @list_open_rooms())
    :join(name) => @join(edit tx, guest, name)
    :summon(level) => {
      name = @room_of(guest)
      @rooms.at_to_edit(name).summon(level, Clock.monotonic())
      @deliver(edit tx, name)
    }
    :dismiss(giant) => {
      name = @room_of(guest)
      @rooms.at_to_edit(name).dismiss(giant)
      @deliver(edit tx, name)
    }
    :hand_over(level) => {
      name = @room_of(guest)
      @rooms.at_to_edit(name).hand_over(guest, level)
      @show_out(edit tx, guest, name)
    }
    :leave => @leave(edit tx, guest, @room_of(guest))
    :play(action) => {
      name = @room_of(guest)
      @rooms.at_to_edit(name).play(guest, action)
      @deliver(edit tx, name)
    }
    :quit => {
      @tell(edit tx, guest, "Goodbye.\n")
      @guests.at_to_edit(guest).outbox.is_last = true
    }
  }
}

fn Hall.room_of(self, guest: GuestId) -> RoomName {
  @guests.at(guest).room else fail Refusal.not_seated
}

fn Hall.join(edit self, edit tx: Tx, guest: GuestId, name: RoomName) {
  if @guests.at(guest).room is not none { fail Refusal.already_seated }

  // allow(slow-guard): it looks at four seats at most.
  @rooms.get_or_insert(name, Room()).join(guest, Clock.monotonic())
  @guests.at_to_edit(guest).room = name
  @deliver(edit tx, name)
}

fn Hall.leave(edit self, edit tx: Tx, guest: GuestId, name: RoomName) {
  @rooms.at_to_edit(name).leave(guest)
  @show_out(edit tx, guest, name)
}

// The guest has given up their seat in this room.
fn Hall.show_out(edit self, edit tx: Tx, guest: GuestId, name: RoomName) {
  @guests.at_to_edit(guest).room = none
  @deliver(edit tx, name)
  if @rooms.at(name).head_count() == 0 { @rooms.remove(name) }
}

fn Hall.take_position(edit self) -> (RoomName, Position)? {
  name = try @awaiting_thought.pop_front()
  (name, @rooms.at(name).position() else panic("it isn't a computer giant's turn"))
}

// If the plan is out of date, then whatever changed the game has put the room back in line.
fn Hall.follow(edit self, edit tx: Tx, name: RoomName, plan: Plan) {
  edit one = @rooms.get_to_edit(name) else return
  one.follow(plan)
  @deliver(edit tx, name)
}

// Moves what a room has to say into its guests' outboxes, and tells a computer giant of its turn.
fn Hall.deliver(edit self, edit tx: Tx, name: RoomName) {
  for message in @rooms.at_to_edit(name).take_messages() {
    @tell(edit tx, message.to, message.text)
  }

  if @rooms.at(name).is_computers_turn() {
    @awaiting_thought.push_back(name)
    tx.wake_all(thought_wanted)
  } else {
    @awaiting_thought.remove(name)
  }
}

fn Hall.list_open_rooms(self) -> Text {
  names = @rooms.keys_where((_, one) => one.is_open()).sorted()
  if names.is_empty() {
    return "No room is waiting for players. Type join ROOM to make one.\n"
  }

  var out = ""
  for name in names.first_items(max_rooms_listed) {
    (people, computers) = (@rooms.at(name).head_count(), @rooms.at(name).computer_count())
    out.add("{name}: {people} waiting{if computers > 0 { ", {computers} computer" } else { "" }}\n")
  }

  if names.size > max_rooms_listed { out.add("and {names.size - max_rooms_listed} more\n") }
  out
}
