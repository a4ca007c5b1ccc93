// A room's game, as people, computer giants and the timer play it.
part of room

pub fn Room.play(edit self, guest: GuestId, action: Action) fails Refusal | Misstep {
  // Nobody moves out of turn, or moves someone else's giant.
  claim if succeeds and action is :step(_, _) | :pass {
    old @game is some(game) and is_turn_of(:person(guest), old @seats, game)
  }

  // A refusal changes nothing, and nor does looking or trying.
  claim if fails { identical(self, old self) }
  claim if action is not :start | :step(_, _) | :pass { identical(@game, old @game) }

  // The mover can always pass, and can take any step that the game allows.
  claim if old @game is some(was) and is_turn_of(:person(guest), old @seats, was) {
    match action {
      :pass => succeeds
      :step(heel, facing) | :preview(heel, facing) => succeeds == was.allows(heel, facing)
      :start => fails
      :moves | :map | :ground | :lakes | :score => succeeds
    }
  }

  // A move that's accepted is made once, and nothing else happens to the game.
  claim if succeeds and old @game is some(was) and action is :step(heel, facing) {
    @has_reached(after_step(was, heel, facing))
  }

  claim if succeeds and old @game is some(was) and action is :pass { @has_reached(after_pass(was)) }

  // Nobody loses a seat, and nobody gains time by looking around.
  claim @seats == old @seats
  claim if action is not :start | :step(_, _) | :pass { @turn_began == old @turn_began }

  // Any two can start a game. They play in the order that they sat down, from nothing.
  claim if action is :start and old @game is none and @seats.size >= 2 {
    succeeds
      and @game is some(fresh)
      and fresh.round() == 1
      and fresh.mover().giant == @seats[0].giant
      and fresh.players == @seats.map(seat => Player { giant: seat.giant })
      and fresh.plain.footprints.is_empty()
  }

  // Nobody can wipe out a game by starting another.
  claim if action is :start and old @game is not none { fails }

  match action {
    :start => @start()
    :step(heel, facing) => {
      @check_turn(guest)
      @step(heel, facing)
    }
    :pass => {
      @check_turn(guest)
      @pass(:by_choice)
    }
    :preview(heel, facing) => {
      @check_turn(guest)
      game = @current_game()
      @tell(guest, view.preview(game, game.preview(heel, facing)))
    }
    :moves => {
      @check_turn(guest)
      @tell(guest, view.moves(@current_game()))
    }
    :map => @tell(guest, view.map(@current_game(), @current_game().plain))
    :ground => @tell(guest, view.ground(@current_game().plain))
    :lakes => @tell(guest, view.lakes(@current_game().plain))
    :score => @tell(guest, view.scores(@current_game()) + view.whose_turn(@current_game()))
  }
}

pub fn Room.is_computers_turn(self) -> Bool {
  claim result == (@position() is not none)

  @game is some(game) and not @seat_of_mover(game).is_person()
}

// Returns none unless it's a computer giant's turn.
pub fn Room.position(self) -> Position? {
  claim every game: Game, level: Level {
    (result == Position { game, level })
      == (@game == game and is_turn_of(:computer(level), @seats, game))
  }

  game = try @game
  :computer(level) = @seat_of_mover(game).occupant else return none
  Position { game, level }
}

// Makes a computer giant's move, unless the game has changed since it began to think.
pub fn Room.follow(edit self, plan: Plan) {
  claim @seats == old @seats

  // It moves only on its own turn, by a person's rules, and as its level should in this very game.
  claim if old @game is some(was)
      and was == plan.position.game
      and is_turn_of(:computer(plan.position.level), @seats, was) {
    computer.is_right(was, plan.position.level, plan.move) and match plan.move {
      some(step) => @has_reached(after_step(was, step.heel, step.facing))
      none => @has_reached(after_pass(was))
    }
  } else {
    identical(self, old self)
  }

  if @position() != plan.position { return }
  step = plan.move else return @pass(:by_choice)
  @step(step.heel, step.facing) catch _ { panic("a computer giant's step was refused") }
}

pub fn Room.is_overdue(self, now: MonotonicTime, turn_time: Duration) -> Bool {
  @is_playing() and not @is_computers_turn() and now - @turn_began >= turn_time
}

pub fn Room.pass_if_overdue(edit self, now: MonotonicTime, turn_time: Duration) {
  claim @seats == old @seats
  claim if old @game is some(was)
      and now - old @turn_began >= turn_time
      and any seat in @seats { seat.giant == was.mover().giant and seat.is_person() } {
    @has_reached(after_pass(was))
  } else {
    identical(self, old self)
  }

  if @is_overdue(now, turn_time) { @pass(:out_of_time) }
}

fn Room.current_game(self) -> read Game { @game else fail Refusal.no_game }

fn Room.check_turn(self, guest: GuestId) fails Refusal {
  if @current_game().mover().giant != @giant_of(guest) { fail Refusal.not_your_turn }
}

fn Room.start(edit self) {
  if @game is not none { fail Refusal.already_started }
  if @seats.size < 2 { fail Refusal.too_few_players }
  game = Game(@seats.map(seat => seat.giant), plain.with_swells(u64(Random.below(1 << 32))))
  @announce(news.game_begins)
  @show_and_continue(game, none)
}

fn Room.step(edit self, heel: Square, facing: Facing) {
  var game = copy @current_game()
  giant = game.mover().giant
  foot = Foot { side: game.mover().stance.next_side(), heel, facing }

  // allow(slow-guard): it counts four players at most.
  rain = game.step(heel, facing)
  @announce(news.stamps(giant, foot))
  @show_and_continue(game, rain)
}

fn Room.pass(edit self, reason: PassReason) {
  var game = @game.take() else panic("there's no turn to pass")
  giant = game.mover().giant
  rain = game.end_turn()
  @announce(news.passes(giant, reason))
  @show_and_continue(game, rain)
}

// Shows the board and any storm, and then begins the next turn or ends the game.
fn Room.show_and_continue(edit self, take game: Game, rain: Rainfall?) {
  proved require are_players(@seats, game)

  @announce("\n" + view.map(game, game.plain))
  if rain is some(rainfall) { @announce(view.rainfall(game, rainfall)) }
  if game.is_over() {
    // A storm's report already ends with the score.
    if rain is none { @announce("\n" + view.scores(game)) }
    @announce("\n" + view.outcome(game))
    @game = none
    return @announce_company()
  }

  @turn_began = Clock.monotonic()
  @announce("\n" + view.whose_turn(game))
  if @seat_of_mover(game).occupant is :person(guest) { @tell(guest, view.prompt(game)) }
  @game = game
}

fn Room.seat_of_mover(self, game: Game) -> Seat {
  @seats.first_where(seat => seat.giant == game.mover().giant) else panic("the mover has left")
}
