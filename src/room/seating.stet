// Taking a seat between games, and sending a computer giant away.
part of room

pub fn Room.join(edit self, guest: GuestId, now: MonotonicTime) fails Refusal {
  require @seats.all(seat => not seat.belongs_to(guest))
  claim identical(@game, old @game)
  claim if fails { identical(self, old self) }

  // A room is never too full for a person while a computer giant waits there.
  spec has_space = old @seats.size < 4 or any seat in old @seats { not seat.is_person() }
  claim succeeds == (old @game is none and has_space and old @door.is_open(now))
  claim if succeeds { @door.history == (old @door).history + [now] }

  // Nobody loses a seat, except that a full room loses its latest computer giant.
  claim if succeeds {
    @seats.last() is some(seat)
      and seat.belongs_to(guest)
      and if old @seats.size < 4 {
        @seats == old @seats + [seat]
      } else {
        (old @seats).last_where(one => not one.is_person()) is some(latest)
          and @seats == (old @seats).filter(one => one.giant != latest.giant) + [seat]
      }
  }

  if @game is not none { fail Refusal.room_is_busy }
  free = @free_giant()
  giant = free else @latest_computer() else fail Refusal.room_is_full
  if not @door.is_open(now) { fail Refusal.too_many_joins }
  @door.admit(now)
  if free is none { @unseat(giant) }
  @seat(Seat { occupant: :person(guest), giant })
  @tell(guest, news.welcome(giant))
  @announce_company()
}

pub fn Room.summon(edit self, level: Level, now: MonotonicTime) fails Refusal {
  require not @seats.is_empty()
  claim identical(@game, old @game)
  claim if fails { identical(self, old self) }
  claim succeeds == (old @game is none and old @seats.size < 4 and old @door.is_open(now))
  claim if succeeds { @door.history == (old @door).history + [now] }
  claim if succeeds {
    @seats.last() is some(seat)
      and seat.occupant == :computer(level)
      and @seats == old @seats + [seat]
  }

  if @game is not none { fail Refusal.already_started }
  giant = @free_giant() else fail Refusal.no_free_seat
  if not @door.is_open(now) { fail Refusal.too_many_joins }
  @door.admit(now)
  @seat(Seat { occupant: :computer(level), giant })
  @announce_company()
}

pub fn Room.dismiss(edit self, giant: Giant) fails Refusal {
  claim identical(@game, old @game)
  claim if fails { identical(self, old self) }
  claim succeeds
    == (old @game is none
      and any seat in old @seats { seat.giant == giant and not seat.is_person() })
  claim if succeeds { @seats == (old @seats).filter(seat => seat.giant != giant) }

  if @game is not none { fail Refusal.already_started }
  if @seats.all(seat => seat.giant != giant or seat.is_person()) { fail Refusal.not_a_computer }

  @unseat(giant)
  @announce_company()
}

fn Room.seat(edit self, seat: Seat) {
  proved require @game is none and (seat.is_person() or not @seats.is_empty())
  proved require every other in @seats {
    other.giant != seat.giant and not (seat.is_person() and other.occupant == seat.occupant)
  }

  @announce(news.joins(seat))
  @seats.push(seat)
}

fn Room.unseat(edit self, giant: Giant) {
  proved require @game is none and any seat in @seats { seat.is_person() and seat.giant != giant }
  claim @seats == (old @seats).filter(seat => seat.giant != giant)
  claim every other: Giant {
    (any seat in @seats { seat.giant == other })
      == (other != giant and any seat in old @seats { seat.giant == other })
  }

  @seats.retain(seat => seat.giant != giant)
  @announce(news.leaves(giant))
}

fn Room.free_giant(self) -> Giant? {
  Giant.all.first_where(giant => @seats.all(seat => seat.giant != giant))
}

fn Room.latest_computer(self) -> Giant? { @seats.last_where(seat => not seat.is_person())?.giant }
