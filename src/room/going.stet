// The ways that a person gives up their seat.
part of room

// Leaving forfeits any game, unless the guest has had their last turn in it.
pub fn Room.leave(edit self, guest: GuestId) {
  spec is_last = is_last_person_spec(old @seats, guest)
  claim if is_last { @seats.is_empty() and @game is none }

  // After their last turn, going is just a plain handover.
  spec is_done = old @game is some(was) and any seat in old @seats {
    seat.belongs_to(guest) and was.has_had_last_turn_spec(seat.giant)
  }

  claim if is_done and not is_last {
    identical(@game, old @game)
      and @turn_began == old @turn_began
      and is_handed_over(old @seats, @seats, guest, :medium)
  }

  claim is_last or is_done or every gone in old @seats {
    if gone.belongs_to(guest) {
      @seats == (old @seats).filter(seat => seat.giant != gone.giant)
    }
  }

  claim if old @game is none { @game is none }

  // The game loses this guest's giant. If it wasn't their turn, the mover gets no more time.
  claim if not is_last and not is_done and old @game is some(was) {
    every seat in old @seats {
      if seat.belongs_to(guest) {
        @has_reached(after_leaving(was, seat.giant))
          and (seat.giant == was.mover().giant or @turn_began == old @turn_began)
      }
    }
  }

  giant = @giant_of(guest)
  @tell(guest, news.farewell)
  if @is_last_person(guest) { return @close() }
  match @game {
    some(game) if game.has_had_last_turn(giant) => @give_to_computer(guest, :medium)
    some(_) => @forfeit(giant)
    none => {
      @unseat(giant)
      @announce_company()
    }
  }
}

// The guest leaves, and their giant plays on as a computer giant.
pub fn Room.hand_over(edit self, guest: GuestId, level: Level) fails Refusal {
  claim succeeds == (old @game is not none)
  claim if fails { identical(self, old self) }
  claim identical(@door, old @door)

  spec is_last = is_last_person_spec(old @seats, guest)
  claim if succeeds and is_last { @seats.is_empty() and @game is none }

  // No foot, earth or score changes, and nobody loses a turn or any of its time.
  claim is_last or (identical(@game, old @game) and @turn_began == old @turn_began)

  claim if succeeds and not is_last { is_handed_over(old @seats, @seats, guest, level) }

  if @game is none { fail Refusal.no_game }
  @tell(guest, news.farewell)
  if @is_last_person(guest) { @close() } else { @give_to_computer(guest, level) }
}

fn Room.is_last_person(self, guest: GuestId) -> Bool {
  @seats.all(seat => seat.belongs_to(guest) or not seat.is_person())
}

// Computer giants never stay, or play on, by themselves.
fn Room.close(edit self) {
  @game = none
  @seats.clear()
}

fn Room.forfeit(edit self, giant: Giant) {
  proved require any seat in @seats { seat.is_person() and seat.giant != giant }

  // A room's seats have to match its game's players whenever one of its methods is called, so the
  // game is held aside until the giant is out of both.
  var game = @game.take() else panic("there's no game to forfeit")
  @unseat(giant)
  was_mover = game.mover().giant == giant
  rain = game.leave(giant)
  if was_mover or game.is_over() { @show_and_continue(game, rain) } else { @game = game }
}

fn Room.give_to_computer(edit self, guest: GuestId, level: Level) {
  proved require not is_last_person_spec(@seats, guest)

  index = @seat_index(guest)
  @seats[index].occupant = :computer(level)
  @announce(news.takes_over(@seats[index]))
}
