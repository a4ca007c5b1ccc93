// The lines that players type.
import ./computer { Level }
import ./foot { Facing }
import ./giant { Giant }
import ./grid { Square }

pub const rules: Str = embed "rules.txt"

pub const help = """
  rules              how to play
  join [ROOM]        sit down in a room, which is made if it's new
  rooms              list the rooms that are waiting for players
  summon [LEVEL]     seat a computer giant: easy, medium or hard
  dismiss GIANT      send a computer giant away: dismiss Thrym
  start              begin a game with the 2 to 4 players in your room
  step SQUARE WAY    put your heel on a square, toes n, e, s or w: step g8 north
  try SQUARE WAY     see what that step would do, without taking it
  moves              list where your heel can land
  pass               stand still this turn
  map                show the depths that a storm would leave now
  ground             show every square's height and maker, wet or dry
  lakes              show who would bathe, and who would score
  score              show the score, and whose turn it is
  handover [LEVEL]   leave, and let the computer play on: easy, medium or hard
  leave              leave your room, and forfeit unless you've had your last turn
  quit               leave in the same way, and disconnect

  """

// Other players see a room's name, so it can't hold anything that could pass for a message.
pub type RoomName = Text
  where 1 <= it.size <= 20 and it.bytes.all(byte => byte is 'a'..='z' | '0'..='9' | '-')

pub type Command =
  | help
  | rules
  | rooms
  | join(RoomName)
  | summon(Level)
  | dismiss(Giant)
  | hand_over(Level)
  | leave
  | quit
  | play(Action)

// What a seated player can do.
pub type Action =
  | start
  | step(heel: Square, facing: Facing)
  | preview(heel: Square, facing: Facing)
  | moves
  | pass
  | map
  | ground
  | lakes
  | score

pub table Mistake | reason: Str {
  unknown         | "that isn't a command. Type help for the list"
  bad_room_name   | "a room's name is up to 20 letters, digits or dashes"
  bad_step        | "name a square from a1 to n14 and a direction, as in: g8 north"
  bad_level       | "summon easy, medium or hard"
  bad_giant       | "name a giant, as in: dismiss Thrym"
  bad_handover    | "type handover easy, medium or hard"
}

// Ignores case and spacing. Returns none for a blank line.
pub fn parse(line: [u8]) -> Command? fails Mistake {
  text = line.utf8_lossy().lower_ascii()
  match text.words().list() {
    [] => none
    ["help"] => :help
    ["rules"] => :rules
    ["rooms"] => :rooms
    ["join"] => :join("plain")
    ["join", name] => :join(RoomName.of(name) else fail Mistake.bad_room_name)
    ["join", ..] => fail Mistake.bad_room_name
    ["summon"] => :summon(:medium)
    ["summon", level] => :summon(Level.from_name(level) else fail Mistake.bad_level)
    ["summon", ..] => fail Mistake.bad_level
    ["dismiss", name] => :dismiss(Giant.from_name(name) else fail Mistake.bad_giant)
    ["dismiss", ..] => fail Mistake.bad_giant
    ["handover"] => :hand_over(:medium)
    ["handover", level] => :hand_over(Level.from_name(level) else fail Mistake.bad_handover)
    ["handover", ..] => fail Mistake.bad_handover
    ["leave"] => :leave
    ["quit"] => :quit
    words => :play(parse_action(words))
  }
}

fn parse_action(words: [Str]) -> Action {
  match words {
    ["start"] => :start
    ["step", heel, facing] => :step(parse_square(heel), parse_facing(facing))
    ["try", heel, facing] => :preview(parse_square(heel), parse_facing(facing))
    ["step" | "try", ..] => fail Mistake.bad_step
    ["moves"] => :moves
    ["pass"] => :pass
    ["map"] => :map
    ["ground"] => :ground
    ["lakes"] => :lakes
    ["score"] => :score
    else => fail Mistake.unknown
  }
}

fn parse_square(word: Str) -> Square { grid.parse(word) else fail Mistake.bad_step }

fn parse_facing(word: Str) -> Facing {
  Facing.all.first_where(facing => facing.name.starts_with(word)) else fail Mistake.bad_step
}
