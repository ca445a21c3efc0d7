expect parse("  JOIN  Porch Ann_2 ") == :join("porch", "ann_2")
expect parse(" \t") is none
expect parse("dance") fails :unknown_command

test "a name is short and has only plain characters" {
  name = each("", "two words", "a:b", "\x1b[2j", "zoë", "a".repeat(17))
  expect parse("join porch {name}") fails :bad_join
  expect parse("join {name} ann") fails :bad_join
}

test "no line causes a panic" (line: List<u8>) {
  _ = parse(line) catch _ {}
}
