// Where a giant stands, and where its next foot can reach.
import ./foot { Facing, Foot, Side, Sole }
import ./grid

pub const max_stride = 3

pub table Misstep | reason: Str {
  off_board       | "the whole foot has to land on the board"
  too_far         | "your heel has to land within 3 squares of your other heel"
  crossed_legs    | "that would cross your legs"
  about_turn      | "your feet can't point opposite ways"
  occupied        | "a giant's foot is standing there"
}

// `planted` is the foot that landed last. `trailing` is the other, which is the next to be lifted.
pub type Stance { pub readonly planted: Sole? = none, pub readonly trailing: Sole? = none }
  // A giant never has two left feet, or two right ones.
  claim if @planted is some(front) and @trailing is some(back) { front.foot.side != back.foot.side }

// Returns the stance of a giant who isn't on the plain.
pub fn Stance.new() -> Stance { Stance {} }

pub fn Stance.next_side(self) -> Side {
  if @planted is some(sole) { sole.foot.side.other() } else { :left }
}

// The rules of the stride, as rules.txt gives them.
pub spec fn Stance.can_reach(self, foot: Foot) -> Bool {
  standing = @planted?.foot else return true
  east = grid.column(foot.heel) - grid.column(standing.heel)
  south = grid.row(foot.heel) - grid.row(standing.heel)
  (rightward, backward) = match standing.facing {
    :north => (east, Facing.south)
    :east => (south, Facing.west)
    :south => (-east, Facing.north)
    :west => (-south, Facing.east)
  }

  -3 <= east <= 3
    and -3 <= south <= 3
    and foot.facing != backward
    and if foot.side is :left { rightward <= 0 } else { rightward >= 0 }
}

// Returns why the giant's legs don't allow this step. The first step may land anywhere.
pub fn Stance.misstep(self, foot: Foot) -> Misstep? {
  claim (result is none) == @can_reach(foot)

  standing = (try @planted).foot
  (dx, dy) = (standing.facing.dx, standing.facing.dy)
  east = grid.column(foot.heel) - grid.column(standing.heel)
  south = grid.row(foot.heel) - grid.row(standing.heel)
  rightward = south * dx - east * dy

  if max(east.abs(), south.abs()) > max_stride { return :too_far }
  if rightward * foot.side.inward > 0 { return :crossed_legs }
  if foot.facing.dx == -dx and foot.facing.dy == -dy { return :about_turn }
  none
}

pub fn Stance.plant(edit self, sole: Sole) {
  proved require sole.foot.side == @next_side()

  @trailing = @planted
  @planted = sole
}
