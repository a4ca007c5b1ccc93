import ./samples { at }

expect parse("  JOIN\tFen-2 ") == :join("fen-2")
expect parse("join") == :join("plain")
expect parse("Step G8 north") == :play(:step(at("g8"), :north))
expect parse("try n14 w") == :play(:preview(at("n14"), :west))
expect parse("summon") == :summon(:medium)
expect parse("Summon  HARD") == :summon(:hard)
expect parse("dismiss Ymir") == :dismiss(:ymir)
expect parse("handover") == :hand_over(:medium)
expect parse("HandOver  EASY") == :hand_over(:easy)
expect parse(" ") is none
expect parse("dance") fails :unknown

test "a room's name is short and plain" {
  expect parse("join " + each("a".repeat(21), "\u{1b}[2j", "é", "two words")) fails :bad_room_name
}

test "no line makes the parser panic" (line: List<u8>) {
  _ = parse(line) catch _ { none }
}

test "a step needs one square and one direction" {
  line = each("step", "step g8", "step z8 n", "step g8 up", "step g8 ne", "try g8 n n")
  expect parse(line) fails :bad_step
}

test "a summons names one level at most" {
  expect parse(each("summon giant", "summon h", "summon easy hard")) fails :bad_level
}

test "a dismissal names one giant" {
  expect parse(each("dismiss", "dismiss bob", "dismiss t", "dismiss surt ymir")) fails :bad_giant
}

test "a handover names one level at most" {
  expect parse(each("handover giant", "handover h", "handover hard now")) fails :bad_handover
}

expect help.contains("\nhandover [LEVEL] ")
expect (help + rules).lines().all(line => line.size <= 80)
