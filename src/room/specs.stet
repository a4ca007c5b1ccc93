// The terms that a room's claims use. Only claims may use them, so that a slip in the code can't
// change what it's checked against.
part of room

spec fn is_same_turn(a: Game, b: Game) -> Bool {
  a.round() == b.round() and a.mover().giant == b.mover().giant
}

// A giant that a person hands over was there already.
spec fn was_seated(before: [Seat], seat: Seat) -> Bool {
  before.has(seat)
    or (not seat.is_person() and any one in before { one.is_person() and one.giant == seat.giant })
}

spec fn has_newcomer(before: [Seat], after: [Seat]) -> Bool {
  after.last() is some(seat) and not was_seated(before, seat)
}

// The guest's seat has become just what a summoned giant's would be, and no other has changed.
spec fn is_handed_over(before: [Seat], after: [Seat], guest: GuestId, level: Level) -> Bool {
  after.size == before.size and every i, was in before {
    after[i] == if was.belongs_to(guest) { Seat { ..was, occupant: :computer(level) } } else { was }
  }
}

spec fn is_last_person_spec(seats: [Seat], guest: GuestId) -> Bool {
  every seat in seats { seat.belongs_to(guest) or not seat.is_person() }
}

spec fn is_turn_of(occupant: Occupant, seats: [Seat], game: Game) -> Bool {
  seats.has(Seat { occupant, giant: game.mover().giant })
}

spec fn are_players(seats: [Seat], game: Game) -> Bool {
  every giant: Giant {
    (any seat in seats { seat.giant == giant })
      == any player in game.players { player.giant == giant and not player.has_left }
  }
}

// The room holds this game, or has dropped it because it's over.
spec fn Room.has_reached(self, game: Game) -> Bool {
  if game.is_over() { @game is none } else { @game == game }
}

// These three are for claims, which can't call a method that edits.
fn after_step(game: Game, heel: Square, facing: Facing) -> Game {
  var after = copy game
  _ = after.step(heel, facing)
  after
}

fn after_pass(game: Game) -> Game {
  require not game.is_over()

  var after = copy game
  _ = after.end_turn()
  after
}

fn after_leaving(game: Game, giant: Giant) -> Game {
  var after = copy game
  _ = after.leave(giant)
  after
}
