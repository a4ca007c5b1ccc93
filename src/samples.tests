// Short ways for tests to name squares and feet, and to begin on level ground.
import ./foot { Facing, Foot, Side, Sole }
import ./game { Game }
import ./giant { Giant }
import ./grid { Square }
import ./plain { Plain }

pub fn at(name: Str) -> Square { grid.parse(name) else panic("no such square") }

pub fn sole_at(side: Side, heel: Str, facing: Facing) -> Sole {
  Foot { side, heel: at(heel), facing }.sole() else panic("that foot is off the board")
}

pub fn level_plain() -> Plain { Plain([0; grid.area]) }

// A new game for this many giants, beginning with Surt.
pub fn level_game(players: Int) -> Game { Game(Giant.all[..players], level_plain()) }
