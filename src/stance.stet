// Where a giant stands, and where its next foot can reach.
import ./foot { Foot, Side, Sole }
import ./grid

pub const max_stride = 3

pub table Misstep | reason: Str {
  off_board       | "the whole foot has to land on the board"
  too_far         | "your heel has to land within 3 squares of your other heel"
  crossed_legs    | "that would cross your legs"
  about_turn      | "your feet can't point opposite ways"
  occupied        | "a giant's foot is standing there"
}

// `planted` is the foot that landed last. `trailing` is the other, which is the next to be lifted.
pub type Stance { pub readonly planted: Sole? = none, pub readonly trailing: Sole? = none }
  // A giant never has two left feet, or two right ones.
  claim if @planted is some(front) and @trailing is some(back) { front.foot.side != back.foot.side }

// Returns the stance of a giant who isn't on the plain.
pub fn Stance.new() -> Stance { Stance {} }

pub fn Stance.next_side(self) -> Side {
  if @planted is some(sole) { sole.foot.side.other() } else { :left }
}

// Returns why the giant's legs don't allow this step. The first step may land anywhere.
pub fn Stance.misstep(self, foot: Foot) -> Misstep? {
  standing = (try @planted).foot
  (dx, dy) = (standing.facing.dx, standing.facing.dy)
  east = grid.column(foot.heel) - grid.column(standing.heel)
  south = grid.row(foot.heel) - grid.row(standing.heel)
  rightward = south * dx - east * dy

  if max(east.abs(), south.abs()) > max_stride { return :too_far }
  if rightward * foot.side.inward > 0 { return :crossed_legs }
  if foot.facing.dx == -dx and foot.facing.dy == -dy { return :about_turn }
  none
}

pub fn Stance.plant(edit self, sole: Sole) {
  proved require sole.foot.side == @next_side()

  @trailing = @planted
  @planted = sole
}
