// One room: who sits in it, the game that they play, and what each of them is told.
import ./command { Action }
import ./computer { Level, Plan, Position }
import ./door { Door }
import ./foot { Facing, Foot }
import ./game { Game, Rainfall }
import ./giant { Giant }
import ./grid { Square }
import ./news { PassReason }
import ./plain
import ./player { Player }
import ./refusal { Refusal }
import ./seat { GuestId, Occupant, Seat }
import ./stance { Misstep }
import ./view

pub data Message { to: GuestId, text: Text }

// `game` is dropped as soon as it's over.
pub type Room {
  seats: List<Seat> = [],
  door: Door = Door(),
  game: Game? = none,
  turn_began: MonotonicTime = MonotonicTime.distant_past(),
  unsent: List<Message> = [],
}
  // Nobody has two giants, and no giant has two players.
  claim @seats.all_distinct(seat => seat.giant)
  claim every j in 0..@seats.size {
    every i in 0..j {
      not @seats[i].is_person() or @seats[i].occupant != @seats[j].occupant
    }
  }

  // No computer giant, and no game, outlives the room's last person.
  claim (any seat in @seats { seat.is_person() }) or (@seats.is_empty() and @game is none)

  // The giants who are still in the game are just those who have a seat.
  claim if @game is some(game) { not game.is_over() and are_players(@seats, game) }

  // So whoever has had their last turn can still win, unless the room has emptied.
  claim every pub method {
    if old @game is some(was) and not @seats.is_empty() {
      every giant: Giant {
        if was.is_done_with(giant) {
          any seat in @seats { seat.giant == giant }
        }
      }
    }
  }

  // Nobody gets a seat without being counted at the door, and the door forgets nobody.
  claim every pub method {
    (old @door).history.is_prefix_of(@door.history)
      and @door.history.size - (old @door).history.size == Int(has_newcomer(old @seats, @seats))
      and every i in 0..@seats.size - 1 { was_seated(old @seats, @seats[i]) }
  }

  // Each new turn has the whole of its time.
  claim every pub method {
    if @game is some(game) and not (old @game is some(was) and is_same_turn(was, game)) {
      last Clock.monotonic returned time and @turn_began == time
    }
  }

spec fn is_same_turn(a: Game, b: Game) -> Bool {
  a.round() == b.round() and a.mover().giant == b.mover().giant
}

// A giant that a person hands over was there already.
spec fn was_seated(before: [Seat], seat: Seat) -> Bool {
  before.has(seat)
    or (not seat.is_person() and any one in before { one.is_person() and one.giant == seat.giant })
}

spec fn has_newcomer(before: [Seat], after: [Seat]) -> Bool {
  after.last() is some(seat) and not was_seated(before, seat)
}

// The guest's seat has become just what a summoned giant's would be, and no other has changed.
spec fn is_handed_over(before: [Seat], after: [Seat], guest: GuestId, level: Level) -> Bool {
  after.size == before.size and every i, was in before {
    after[i] == if was.belongs_to(guest) { Seat { ..was, occupant: :computer(level) } } else { was }
  }
}

spec fn is_last_person_spec(seats: [Seat], guest: GuestId) -> Bool {
  every seat in seats { seat.belongs_to(guest) or not seat.is_person() }
}

spec fn is_turn_of(occupant: Occupant, seats: [Seat], game: Game) -> Bool {
  seats.has(Seat { occupant, giant: game.mover().giant })
}

spec fn are_players(seats: [Seat], game: Game) -> Bool {
  every giant: Giant {
    (any seat in seats { seat.giant == giant })
      == any player in game.players { player.giant == giant and not player.has_left }
  }
}

pub fn Room.new() -> Room { Room {} }

// Counts just the people.
pub fn Room.head_count(self) -> Int {
  claim (result == 0) == @seats.is_empty()

  @seats.count(seat => seat.is_person())
}

pub fn Room.computer_count(self) -> Int { @seats.count(seat => not seat.is_person()) }

pub fn Room.is_open(self) -> Bool { @game is none and @head_count() < Giant.all.size }

pub fn Room.is_playing(self) -> Bool { @game is not none }

pub fn Room.take_messages(edit self) -> List<Message> {
  claim identical(self, Room { ..old self, unsent: [] })

  replace(edit @unsent, [])
}

pub fn Room.join(edit self, guest: GuestId, now: MonotonicTime) fails Refusal {
  require @seats.all(seat => not seat.belongs_to(guest))
  claim identical(@game, old @game)
  claim if fails { identical(self, old self) }

  // A room is never too full for a person while a computer giant waits there.
  spec has_space = old @seats.size < 4 or any seat in old @seats { not seat.is_person() }
  claim succeeds == (old @game is none and has_space and old @door.is_open(now))
  claim if succeeds { @door.history == (old @door).history + [now] }

  // Nobody loses a seat, except that a full room loses its latest computer giant.
  claim if succeeds {
    @seats.last() is some(seat)
      and seat.belongs_to(guest)
      and if old @seats.size < 4 {
        @seats == old @seats + [seat]
      } else {
        (old @seats).last_where(one => not one.is_person()) is some(latest)
          and @seats == (old @seats).filter(one => one.giant != latest.giant) + [seat]
      }
  }

  if @game is not none { fail Refusal.room_is_busy }
  free = @free_giant()
  giant = free else @latest_computer() else fail Refusal.room_is_full
  if not @door.is_open(now) { fail Refusal.too_many_joins }
  @door.admit(now)
  if free is none { @unseat(giant) }
  @seat(Seat { occupant: :person(guest), giant })
  @tell(guest, news.welcome(giant))
  @announce_company()
}

pub fn Room.summon(edit self, level: Level, now: MonotonicTime) fails Refusal {
  require not @seats.is_empty()
  claim identical(@game, old @game)
  claim if fails { identical(self, old self) }
  claim succeeds == (old @game is none and old @seats.size < 4 and old @door.is_open(now))
  claim if succeeds { @door.history == (old @door).history + [now] }
  claim if succeeds {
    @seats.last() is some(seat)
      and seat.occupant == :computer(level)
      and @seats == old @seats + [seat]
  }

  if @game is not none { fail Refusal.already_started }
  giant = @free_giant() else fail Refusal.no_free_seat
  if not @door.is_open(now) { fail Refusal.too_many_joins }
  @door.admit(now)
  @seat(Seat { occupant: :computer(level), giant })
  @announce_company()
}

pub fn Room.dismiss(edit self, giant: Giant) fails Refusal {
  claim identical(@game, old @game)
  claim if fails { identical(self, old self) }
  claim succeeds
    == (old @game is none
      and any seat in old @seats { seat.giant == giant and not seat.is_person() })
  claim if succeeds { @seats == (old @seats).filter(seat => seat.giant != giant) }

  if @game is not none { fail Refusal.already_started }
  if @seats.all(seat => seat.giant != giant or seat.is_person()) { fail Refusal.not_a_computer }

  @unseat(giant)
  @announce_company()
}

// That forfeits any game, unless the guest has had their last turn in it.
pub fn Room.leave(edit self, guest: GuestId) {
  spec is_last = is_last_person_spec(old @seats, guest)
  claim if is_last { @seats.is_empty() and @game is none }

  // After their last turn, going is just a plain handover.
  spec is_done = old @game is some(was)
    and any seat in old @seats { seat.belongs_to(guest) and was.is_done_with(seat.giant) }
  claim if is_done and not is_last {
    identical(@game, old @game)
      and @turn_began == old @turn_began
      and is_handed_over(old @seats, @seats, guest, :medium)
  }

  claim is_last or is_done or every gone in old @seats {
    if gone.belongs_to(guest) {
      @seats == (old @seats).filter(seat => seat.giant != gone.giant)
    }
  }

  claim if old @game is none { @game is none }

  // The game loses this guest's giant. If it wasn't their turn, the mover gets no more time.
  claim if not is_last and not is_done and old @game is some(was) {
    every seat in old @seats {
      if seat.belongs_to(guest) {
        @has_reached(after_leaving(was, seat.giant))
          and (seat.giant == was.mover().giant or @turn_began == old @turn_began)
      }
    }
  }

  giant = @giant_of(guest)
  @tell(guest, news.farewell)
  if @is_last_person(guest) { return @close() }
  match @game {
    some(game) if game.has_had_last_turn(giant) => @give_to_computer(guest, :medium)
    some(_) => @forfeit(giant)
    none => {
      @unseat(giant)
      @announce_company()
    }
  }
}

// The guest leaves, and their giant plays on as a computer giant.
pub fn Room.hand_over(edit self, guest: GuestId, level: Level) fails Refusal {
  claim succeeds == (old @game is not none)
  claim if fails { identical(self, old self) }
  claim identical(@door, old @door)

  spec is_last = is_last_person_spec(old @seats, guest)
  claim if succeeds and is_last { @seats.is_empty() and @game is none }

  // No foot, earth or score changes, and nobody loses a turn or any of its time.
  claim is_last or (identical(@game, old @game) and @turn_began == old @turn_began)

  claim if succeeds and not is_last { is_handed_over(old @seats, @seats, guest, level) }

  if @game is none { fail Refusal.no_game }
  @tell(guest, news.farewell)
  if @is_last_person(guest) { @close() } else { @give_to_computer(guest, level) }
}

pub fn Room.play(edit self, guest: GuestId, action: Action) fails Refusal | Misstep {
  // Nobody moves out of turn, or moves someone else's giant.
  claim if succeeds and action is :step(_, _) | :pass {
    old @game is some(game) and is_turn_of(:person(guest), old @seats, game)
  }

  // A refusal changes nothing, and nor does looking or trying.
  claim if fails { identical(self, old self) }
  claim if action is not :start | :step(_, _) | :pass { identical(@game, old @game) }

  // The mover can always pass, and can take any step that the game allows.
  claim if old @game is some(was) and is_turn_of(:person(guest), old @seats, was) {
    match action {
      :pass => succeeds
      :step(heel, facing) | :preview(heel, facing) => succeeds == was.allows(heel, facing)
      :start => fails
      :moves | :map | :ground | :lakes | :score => succeeds
    }
  }

  // A move that's accepted is made once, and nothing else happens to the game.
  claim if succeeds and old @game is some(was) and action is :step(heel, facing) {
    @has_reached(after_step(was, heel, facing))
  }

  claim if succeeds and old @game is some(was) and action is :pass { @has_reached(after_pass(was)) }

  // Nobody loses a seat, and nobody gains time by looking around.
  claim @seats == old @seats
  claim if action is not :start | :step(_, _) | :pass { @turn_began == old @turn_began }

  // Any two can start a game. They play in the order that they sat down, from nothing.
  claim if action is :start and old @game is none and @seats.size >= 2 {
    succeeds
      and @game is some(fresh)
      and fresh.round() == 1
      and fresh.mover().giant == @seats[0].giant
      and fresh.players == @seats.map(seat => Player { giant: seat.giant })
      and fresh.plain.footprints.is_empty()
  }

  // Nobody can wipe out a game by starting another.
  claim if action is :start and old @game is not none { fails }

  match action {
    :start => @start()
    :step(heel, facing) => {
      @check_turn(guest)
      @step(heel, facing)
    }
    :pass => {
      @check_turn(guest)
      @pass(:by_choice)
    }
    :preview(heel, facing) => {
      @check_turn(guest)
      game = @current_game()
      @tell(guest, view.preview(game, game.preview(heel, facing)))
    }
    :moves => {
      @check_turn(guest)
      @tell(guest, view.moves(@current_game()))
    }
    :map => @tell(guest, view.map(@current_game(), @current_game().plain))
    :ground => @tell(guest, view.ground(@current_game().plain))
    :lakes => @tell(guest, view.lakes(@current_game().plain))
    :score => @tell(guest, view.scores(@current_game()) + view.whose_turn(@current_game()))
  }
}

pub fn Room.is_computers_turn(self) -> Bool {
  claim result == (@position() is not none)

  @game is some(game) and not @seat_of_mover(game).is_person()
}

// Returns none unless it's a computer giant's turn.
pub fn Room.position(self) -> Position? {
  claim every game: Game, level: Level {
    (result == Position { game, level })
      == (@game == game and is_turn_of(:computer(level), @seats, game))
  }

  game = try @game
  :computer(level) = @seat_of_mover(game).occupant else return none
  Position { game, level }
}

// Makes a computer giant's move, unless the game has changed since it began to think.
pub fn Room.follow(edit self, plan: Plan) {
  claim @seats == old @seats

  // It moves only on its own turn, by a person's rules, and as its level should in this very game.
  claim if old @game is some(was)
      and was == plan.position.game
      and is_turn_of(:computer(plan.position.level), @seats, was) {
    computer.is_right(was, plan.position.level, plan.move) and match plan.move {
      some(step) => @has_reached(after_step(was, step.heel, step.facing))
      none => @has_reached(after_pass(was))
    }
  } else {
    identical(self, old self)
  }

  if @position() != plan.position { return }
  step = plan.move else return @pass(:by_choice)
  @step(step.heel, step.facing) catch _ { panic("a computer giant's step was refused") }
}

pub fn Room.is_overdue(self, now: MonotonicTime, turn_time: Duration) -> Bool {
  @is_playing() and not @is_computers_turn() and now - @turn_began >= turn_time
}

pub fn Room.pass_if_overdue(edit self, now: MonotonicTime, turn_time: Duration) {
  claim @seats == old @seats
  claim if old @game is some(was)
      and now - old @turn_began >= turn_time
      and any seat in @seats { seat.giant == was.mover().giant and seat.is_person() } {
    @has_reached(after_pass(was))
  } else {
    identical(self, old self)
  }

  if @is_overdue(now, turn_time) { @pass(:out_of_time) }
}

fn Room.current_game(self) -> read Game { @game else fail Refusal.no_game }

fn Room.check_turn(self, guest: GuestId) fails Refusal {
  if @current_game().mover().giant != @giant_of(guest) { fail Refusal.not_your_turn }
}

fn Room.start(edit self) {
  if @game is not none { fail Refusal.already_started }
  if @seats.size < 2 { fail Refusal.too_few_players }
  game = Game(@seats.map(seat => seat.giant), plain.with_swells(u64(Random.below(1 << 32))))
  @announce(news.game_begins)
  @show_and_continue(game, none)
}

fn Room.step(edit self, heel: Square, facing: Facing) {
  var game = copy @current_game()
  giant = game.mover().giant
  foot = Foot { side: game.mover().stance.next_side(), heel, facing }

  // allow(slow-guard): it counts four players at most.
  rain = game.step(heel, facing)
  @announce(news.stamps(giant, foot))
  @show_and_continue(game, rain)
}

fn Room.pass(edit self, reason: PassReason) {
  var game = @game.take() else panic("there's no turn to pass")
  giant = game.mover().giant
  rain = game.end_turn()
  @announce(news.passes(giant, reason))
  @show_and_continue(game, rain)
}

// Shows the board and any storm, and then begins the next turn or ends the game.
fn Room.show_and_continue(edit self, take game: Game, rain: Rainfall?) {
  proved require are_players(@seats, game)

  @announce("\n" + view.map(game, game.plain))
  if rain is some(rainfall) { @announce(view.rainfall(game, rainfall)) }
  if game.is_over() {
    // A storm's report already ends with the score.
    if rain is none { @announce("\n" + view.scores(game)) }
    @announce("\n" + view.outcome(game))
    @game = none
    return @announce_company()
  }

  @turn_began = Clock.monotonic()
  @announce("\n" + view.whose_turn(game))
  if @seat_of_mover(game).occupant is :person(guest) { @tell(guest, view.prompt(game)) }
  @game = game
}

fn Room.seat(edit self, seat: Seat) {
  proved require @game is none and (seat.is_person() or not @seats.is_empty())
  proved require every other in @seats {
    other.giant != seat.giant and not (seat.is_person() and other.occupant == seat.occupant)
  }

  @announce(news.joins(seat))
  @seats.push(seat)
}

fn Room.unseat(edit self, giant: Giant) {
  proved require @game is none and any seat in @seats { seat.is_person() and seat.giant != giant }
  claim @seats == (old @seats).filter(seat => seat.giant != giant)
  claim every other: Giant {
    (any seat in @seats { seat.giant == other })
      == (other != giant and any seat in old @seats { seat.giant == other })
  }

  @seats.retain(seat => seat.giant != giant)
  @announce(news.leaves(giant))
}

fn Room.is_last_person(self, guest: GuestId) -> Bool {
  @seats.all(seat => seat.belongs_to(guest) or not seat.is_person())
}

// Computer giants never stay, or play on, by themselves.
fn Room.close(edit self) {
  @game = none
  @seats.clear()
}

fn Room.forfeit(edit self, giant: Giant) {
  proved require any seat in @seats { seat.is_person() and seat.giant != giant }

  // A room's seats have to match its game's players whenever one of its methods is called, so the
  // game is held aside until the giant is out of both.
  var game = @game.take() else panic("there's no game to forfeit")
  @unseat(giant)
  was_mover = game.mover().giant == giant
  rain = game.leave(giant)
  if was_mover or game.is_over() { @show_and_continue(game, rain) } else { @game = game }
}

fn Room.give_to_computer(edit self, guest: GuestId, level: Level) {
  proved require not is_last_person_spec(@seats, guest)

  index = @seat_index(guest)
  @seats[index].occupant = :computer(level)
  @announce(news.takes_over(@seats[index]))
}

fn Room.free_giant(self) -> Giant? {
  Giant.all.first_where(giant => @seats.all(seat => seat.giant != giant))
}

fn Room.latest_computer(self) -> Giant? { @seats.last_where(seat => not seat.is_person())?.giant }

fn Room.seat_of_mover(self, game: Game) -> Seat {
  @seats.first_where(seat => seat.giant == game.mover().giant) else panic("the mover has left")
}

fn Room.seat_index(self, guest: GuestId) -> Size {
  @seats.find_where(seat => seat.belongs_to(guest)) else panic("the guest has no seat here")
}

fn Room.giant_of(self, guest: GuestId) -> Giant { @seats[@seat_index(guest)].giant }

fn Room.tell(edit self, guest: GuestId, text: Str) { @unsent.push(Message { to: guest, text }) }

fn Room.announce(edit self, text: Str) {
  for seat in @seats {
    if seat.occupant is :person(guest) { @unsent.push(Message { to: guest, text }) }
  }
}

fn Room.announce_company(edit self) { @announce(news.company(@seats)) }

// The room holds this game, or has dropped it because it's over.
spec fn Room.has_reached(self, game: Game) -> Bool {
  if game.is_over() { @game is none } else { @game == game }
}

// These three are for claims, which can't call a method that edits.
fn after_step(game: Game, heel: Square, facing: Facing) -> Game {
  var after = copy game
  _ = after.step(heel, facing)
  after
}

fn after_pass(game: Game) -> Game {
  require not game.is_over()

  var after = copy game
  _ = after.end_turn()
  after
}

fn after_leaving(game: Game, giant: Giant) -> Game {
  var after = copy game
  _ = after.leave(giant)
  after
}
