expect parse("  JOIN\tFen-2 ") == :join("fen-2")
expect parse("join") == :join("plain")
expect parse(" ") is none
expect parse("dance") fails :unknown

test "a room's name is short and plain" {
  expect parse("join " + each("a".repeat(21), "\u{1b}[2j", "é", "two words")) fails :bad_room_name
}

test "no line makes the parser panic" (line: List<u8>) {
  _ = parse(line) catch _ { none }
}
