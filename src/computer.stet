// How a computer giant chooses its move.
import random
import ./foot { Facing }
import ./game { Game }
import ./grid { Square }
import ./plain { Plain }
import ./storm

pub type Level = easy | medium | hard

pub data Step { heel: Square, facing: Facing }

// A game whose mover is a computer giant of this level.
pub data Position { game: Game, level: Level }

// A move, with the position that it was chosen for, since the game may change during the thinking.
pub type Plan { pub readonly position: Position, pub readonly move: Step? }

pub fn plan(position: Position, seed: u64) -> Plan {
  Plan { position, move: choose(position.game, position.level, seed) }
}

// Returns the mover's step, or none to pass. Only an easy giant uses the seed.
fn choose(game: Game, level: Level, seed: u64) -> Step? {
  require not game.is_over()

  steps = legal_steps(game)
  if level is :easy {
    var rng = random.new(seed)
    return rng.choice(steps)
  }

  merits = steps.map(step => merit(game, level, plain_after(game, step)))
  best = try merits.find_max_by(one => one)
  if merit(game, level, game.plain) > merits[best] { none } else { steps[best] }
}

// Returns the mover's steps, in the order that `moves` lists them.
fn legal_steps(game: Game) -> List<Step> {
  Facing.all.flat_map(facing => game.legal_heels(facing).map(heel => Step { heel, facing }))
}

fn plain_after(game: Game, step: Step) -> Plain {
  game.preview(step.heel, step.facing) catch _ { panic("the step isn't legal") }
}

// How good it would be for the mover to leave the plain like this.
fn merit(game: Game, level: Level, plain: Plain) -> Int {
  parties = storm.over(plain).parties
  mover = game.mover().giant
  own = storm.points(parties, plain, mover)
  if level is not :hard { return own }

  rivals = game.players.filter(player => player.giant != mover and not player.has_left)
  theirs = rivals.map(rival => storm.points(parties, plain, rival.giant))
  own - (theirs.max() else panic("there's no rival"))
}
