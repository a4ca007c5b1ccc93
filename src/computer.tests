import ./samples { at, level_game }
import ./view

fn Game.make(edit self, move: Step?) {
  if move is some(step) { _ = @step(step.heel, step.facing) } else { _ = @end_turn() }
}

// Makes the mover's move, and returns it as a player would type it.
fn Game.play_as(edit self, level: Level) -> Text {
  move = choose(self, level, 0)
  @make(move)
  if move is some(step) { "{grid.name(step.heel)} {step.facing.name}" } else { "pass" }
}

test "medium and hard answer the same first step differently" {
  (level, expected) = each((Level.medium, "g5 north, i3 east"), (Level.hard, "b3 north, c6 north"))
  var game = level_game(2)
  _ = game.step(at("g8"), :north)
  first = game.play_as(level)
  expect "{first}, {game.play_as(level)}" == expected
}

test "an easy giant takes each legal step about as often as any other" {
  var game = level_game(2), counts = Map<Text, Int>()
  _ = game.step(at("b3"), :north)
  for _ in 0..2 { _ = game.end_turn() }
  steps = listed_steps(game)
  for seed in 0..100 * steps.size {
    counts.increment("{choose(game, :easy, u64(seed)) else panic("a pass")}")
  }

  expect counts.size == steps.size
  expect steps.all(step => 60 <= (counts.get("{step}") else 0) <= 140)
}

test "a giant with nowhere to step passes" {
  var game = level_game(2)
  _ = game.step(at("n3"), :west)
  _ = game.step(at("j4"), :north)
  _ = game.end_turn()
  expect view.moves(game) == "You have nowhere to step, so type pass.\n"
  expect choose(game, each(Level.all), 0) is none
}

// Surt takes these steps while Thrym passes, and is then to move again.
fn after_walk(steps: [(Str, Facing)]) -> Game {
  var game = level_game(2)
  for (heel, facing) in steps {
    _ = game.step(at(heel), facing)
    while game.mover().giant != :surt { _ = game.end_turn() }
  }

  game
}

test "a giant steps if that's as good as standing still, and passes if it's worse" {
  level = each(Level.medium, Level.hard)

  // Standing still is worth 10, and the three steps are worth 8, 10 and 10.
  var tied = after_walk([("l3", :west), ("m1", :south)])
  expect tied.play_as(level) == "n4 south"

  // Standing still is worth 24, and the three steps are worth 22, 0 and 6.
  var worse =
    after_walk([("h3", :north), ("k3", :north), ("j3", :west), ("k2", :south), ("n2", :west)])
  expect choose(worse, :easy, 0) is not none
  expect worse.play_as(level) == "pass"
}

// The rest is a slow model, which reads only what `moves` and `try` show a person.
fn listed_steps(game: Game) -> List<Step> {
  var steps = List<Step>()
  for line in view.moves(game).lines() {
    (way, heels) = line.cut(':')
    facing = Facing.from_name(way.trim()) else continue
    for heel in (heels else "").words() { steps.push(Step { heel: at(heel), facing }) }
  }

  steps
}

fn shown_merit(game: Game, level: Level, plain: Plain) -> Int {
  forecasts = view.preview(game, plain).cut_text("Per storm: ").1 else panic("no forecast")
  var own = 0, best_rival = 0
  for i, forecast in forecasts.trim().split(',').list() {
    points = (forecast.cut_last(' ').1 else "").to_int() else panic("no points")
    if game.players[i].giant == game.mover().giant {
      own = points
    } else if not game.players[i].has_left {
      best_rival = max(best_rival, points)
    }
  }

  if level is :hard { own - best_rival } else { own }
}

fn model_move(game: Game, level: Level) -> Step? {
  var best: Step? = none, to_beat = shown_merit(game, level, game.plain) - 1
  for step in listed_steps(game) {
    shown = shown_merit(game, level, game.preview(step.heel, step.facing))
    if shown > to_beat { (best, to_beat) = (some(step), shown) }
  }

  best
}

test "medium and hard choose as a person would who tried every step" (seed: u64) {
  set_time_limit(120s)
  var rng = random.new(seed)
  var game = Game(Giant.all[..2 + rng.below(3)], plain.with_swells(seed))

  // First steps are slow to try, so a random game is played up to a later turn.
  for _ in 0..game.players.size * (1 + rng.below(8)) {
    game.make(choose(game, :easy, u64(rng.below(1 << 32))))
  }

  if game.players.size > 2 and rng.below(2) == 0 { _ = game.leave(Giant.all[rng.below(3)]) }
  for level in [Level.medium, :hard] { expect choose(game, level, 0) == model_move(game, level) }
}
