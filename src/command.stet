// The lines that players type.

pub const help = """
  join [ROOM]        sit down in a room, which is made if it's new
  rooms              list the rooms that are waiting for players
  leave              leave your room
  quit               disconnect

  """

// Other players see a room's name, so it can't hold anything that could pass for a message.
pub type RoomName = Text
  where 1 <= it.size <= 20 and it.bytes.all(byte => byte is 'a'..='z' | '0'..='9' | '-')

pub type Command = help | rooms | join(RoomName) | leave | quit

pub table Mistake | reason: Str {
  unknown         | "that isn't a command. Type help for the list"
  bad_room_name   | "a room's name is up to 20 letters, digits or dashes"
}

// Ignores case and spacing. Returns none for a blank line.
pub fn parse(line: [u8]) -> Command? fails Mistake {
  text = line.utf8_lossy().lower_ascii()
  match text.words().list() {
    [] => none
    ["help"] => :help
    ["rooms"] => :rooms
    ["join"] => :join("plain")
    ["join", name] => :join(RoomName.of(name) else fail Mistake.bad_room_name)
    ["join", ..] => fail Mistake.bad_room_name
    ["leave"] => :leave
    ["quit"] => :quit
    else => fail Mistake.unknown
  }
}
