// One room: its state, the rules that always hold of it, and the messages that it has yet to send.
part room/seating, room/going, room/play, room/specs

import ./command { Action }
import ./computer { Level, Plan, Position }
import ./door { Door }
import ./foot { Facing, Foot }
import ./game { Game, Rainfall }
import ./giant { Giant }
import ./grid { Square }
import ./news { PassReason }
import ./plain
import ./player { Player }
import ./refusal { Refusal }
import ./seat { GuestId, Occupant, Seat }
import ./stance { Misstep }
import ./view

pub data Message { to: GuestId, text: Text }

// `game` is dropped as soon as it's over.
pub type Room {
  seats: List<Seat> = [],
  door: Door = Door(),
  game: Game? = none,
  turn_began: MonotonicTime = MonotonicTime.distant_past(),
  unsent: List<Message> = [],
}
  // Nobody has two giants, and no giant has two players.
  claim @seats.all_distinct(seat => seat.giant)
  claim every j in 0..@seats.size {
    every i in 0..j {
      not @seats[i].is_person() or @seats[i].occupant != @seats[j].occupant
    }
  }

  // No computer giant, and no game, outlives the room's last person.
  claim (any seat in @seats { seat.is_person() }) or (@seats.is_empty() and @game is none)

  // The giants who are still in the game are just those who have a seat.
  claim if @game is some(game) { not game.is_over() and are_players(@seats, game) }

  // So whoever has had their last turn can still win, unless the room has emptied.
  claim every pub method {
    if old @game is some(was) and not @seats.is_empty() {
      every giant: Giant {
        if was.has_had_last_turn_spec(giant) {
          any seat in @seats { seat.giant == giant }
        }
      }
    }
  }

  // Nobody gets a seat without being counted at the door, and the door forgets nobody.
  claim every pub method {
    (old @door).history.is_prefix_of(@door.history)
      and @door.history.size - (old @door).history.size == Int(has_newcomer(old @seats, @seats))
      and every i in 0..@seats.size - 1 { was_seated(old @seats, @seats[i]) }
  }

  // Each new turn has the whole of its time.
  claim every pub method {
    if @game is some(game) and not (old @game is some(was) and is_same_turn(was, game)) {
      last Clock.monotonic returned time and @turn_began == time
    }
  }

pub fn Room.new() -> Room { Room {} }

pub fn Room.person_count(self) -> Int {
  claim (result == 0) == @seats.is_empty()

  @seats.count(seat => seat.is_person())
}

pub fn Room.computer_count(self) -> Int { @seats.count(seat => not seat.is_person()) }

pub fn Room.is_open(self) -> Bool { @game is none and @person_count() < Giant.all.size }

pub fn Room.is_playing(self) -> Bool { @game is not none }

pub fn Room.take_messages(edit self) -> List<Message> {
  claim identical(self, Room { ..old self, unsent: [] })

  replace(edit @unsent, [])
}

fn Room.seat_index(self, guest: GuestId) -> Size {
  @seats.find_where(seat => seat.belongs_to(guest)) else panic("the guest has no seat here")
}

fn Room.giant_of(self, guest: GuestId) -> Giant { @seats[@seat_index(guest)].giant }

fn Room.tell(edit self, guest: GuestId, text: Str) { @unsent.push(Message { to: guest, text }) }

fn Room.announce(edit self, text: Str) {
  for seat in @seats {
    if seat.occupant is :person(guest) { @unsent.push(Message { to: guest, text }) }
  }
}

fn Room.announce_company(edit self) { @announce(news.company(@seats)) }
