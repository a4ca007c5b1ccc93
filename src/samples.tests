// Short ways for tests to name squares and feet.
import ./foot { Facing, Foot, Side, Sole }
import ./grid { Square }

pub fn at(name: Str) -> Square { grid.parse(name) else panic("no such square") }

pub fn sole_at(side: Side, heel: Str, facing: Facing) -> Sole {
  Foot { side, heel: at(heel), facing }.sole() else panic("that foot is off the board")
}
