// One room: who sits in it, and what each of them is told.
import ./giant { Giant }

// Identifies a connection. It's never used again.
pub type GuestId = Int

pub data Message { to: GuestId, text: Text }

pub table Refusal | reason: Str {
  not_seated      | "you aren't in a room. Type join"
  already_seated  | "you're already in a room. Type leave first"
  room_is_full    | "that room is full. Join another, as in: join fen"
}

data Seat { guest: GuestId, giant: Giant }

pub type Room { seats: List<Seat> = [], unsent: List<Message> = [] }

pub fn Room.new() -> Room { Room {} }

pub fn Room.head_count(self) -> Int { @seats.size }

pub fn Room.is_open(self) -> Bool { @free_giant() is not none }

pub fn Room.take_messages(edit self) -> List<Message> { replace(edit @unsent, []) }

pub fn Room.join(edit self, guest: GuestId) fails Refusal {
  giant = @free_giant() else fail Refusal.room_is_full
  @announce("{giant.title} joins.\n")
  @seats.push(Seat { guest, giant })
  @tell(guest, "You are {giant.title}, marked {giant.mark} on the map.\n")
  @announce_company()
}

pub fn Room.leave(edit self, guest: GuestId) {
  giant = @giant_of(guest)
  @tell(guest, "You leave the room.\n")
  @seats.retain(seat => seat.guest != guest)
  @announce("{giant.title} leaves.\n")
  @announce_company()
}

fn Room.free_giant(self) -> Giant? {
  Giant.all.first_where(giant => @seats.all(seat => seat.giant != giant))
}

fn Room.giant_of(self, guest: GuestId) -> Giant {
  @seats.first_where(seat => seat.guest == guest)?.giant else panic("the guest has no seat here")
}

fn Room.tell(edit self, guest: GuestId, text: Str) { @unsent.push(Message { to: guest, text }) }

fn Room.announce(edit self, text: Str) {
  for seat in @seats { @unsent.push(Message { to: seat.guest, text }) }
}

fn Room.announce_company(edit self) {
  advice = if @seats.size < 2 { "Waiting for another player." } else { "Type start to play." }
  @announce("Here: {@seats.map(seat => seat.giant.title).join(", ")}. {advice}\n")
}
