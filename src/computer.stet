// How a computer giant chooses its move.
import random
import ./foot { Facing }
import ./game { Game }
import ./giant { Giant }
import ./grid { Square }
import ./plain { Plain }
import ./storm

pub type Level = easy | medium | hard

pub data Step { heel: Square, facing: Facing }

// A game whose mover is a computer giant of this level.
pub data Position { game: Game, level: Level }

// A move, with the position that it was chosen for, since the game may change during the thinking.
pub type Plan { pub readonly position: Position, pub readonly move: Step? }
  claim is_right(@position.game, @position.level, @move)

// The points per storm that `try` would show for this giant.
spec fn forecast(plain: Plain, giant: Giant) -> Int {
  storm.takings(storm.over(plain).parties, plain, giant)
}

spec fn highest(points: [Int]) -> Int {
  claim points.is_empty() or points.has(result)
  claim every one in points { one <= result }

  last = points.last() else return 0
  if points.size == 1 { last } else { max(highest(points[..points.size - 1]), last) }
}

// Medium measures a plain by its own points, and hard by its lead over the best rival who's there.
spec fn measure(game: Game, level: Level, plain: Plain) -> Int {
  mover = game.mover().giant
  rivals = game.players.filter(player => player.giant != mover and not player.has_left)
  best_rival = highest(rivals.map(rival => forecast(plain, rival.giant)))
  forecast(plain, mover) - if level is :hard { best_rival } else { 0 }
}

// A step is legal. Easy passes only if it must. Medium and hard have no better move, and pass only
// if every step is worse.
pub spec fn is_right(game: Game, level: Level, move: Step?) -> Bool {
  standing = measure(game, level, game.plain)
  if move is some(step) {
    game.allows(step.heel, step.facing)
      and if level is not :easy {
        worth = measure(game, level, plain_after(game, step))
        standing <= worth and every other: Step {
          if game.allows(other.heel, other.facing) {
            measure(game, level, plain_after(game, other)) <= worth
          }
        }
      }
  } else {
    every other: Step {
      if game.allows(other.heel, other.facing) {
        level is not :easy and measure(game, level, plain_after(game, other)) < standing
      }
    }
  }
}

pub fn plan(position: Position, seed: u64) -> Plan {
  claim result.position == position

  Plan { position, move: choose(position.game, position.level, seed) }
}

// Returns the mover's step, or none to pass. Only an easy giant uses the seed.
fn choose(game: Game, level: Level, seed: u64) -> Step? {
  require not game.is_over()
  claim is_right(game, level, result)

  steps = legal_steps(game)
  if level is :easy {
    var rng = random.new(seed)
    return rng.choice(steps)
  }

  merits = steps.map(step => merit(game, level, plain_after(game, step)))
  best = try merits.find_max_by(one => one)
  if merit(game, level, game.plain) > merits[best] { none } else { steps[best] }
}

// Returns the mover's steps, in the order that `moves` lists them.
fn legal_steps(game: Game) -> List<Step> {
  claim every step: Step { result.has(step) == game.allows(step.heel, step.facing) }

  Facing.all.flat_map(facing => game.legal_heels(facing).map(heel => Step { heel, facing }))
}

fn plain_after(game: Game, step: Step) -> Plain {
  proved require game.allows(step.heel, step.facing)
  claim result == game.preview(step.heel, step.facing)

  game.preview(step.heel, step.facing) catch _ { panic("the step isn't legal") }
}

// How good it would be for the mover to leave the plain like this.
fn merit(game: Game, level: Level, plain: Plain) -> Int {
  claim result == measure(game, level, plain)

  parties = storm.over(plain).parties
  mover = game.mover().giant
  own = storm.points(parties, plain, mover)
  if level is not :hard { return own }

  rivals = game.players.filter(player => player.giant != mover and not player.has_left)
  theirs = rivals.map(rival => storm.points(parties, plain, rival.giant))
  own - (theirs.max() else panic("there's no rival"))
}
