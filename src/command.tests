expect parse("  JOIN  Porch Ann_2 ") == :join("porch", "ann_2")
expect parse(" \t") is none
expect parse("dance") fails :unknown_command
expect parse("share 60 Bert ada") == :tell(:share, 60, [:bert, :ada])
expect parse("whisper 1 e d c b a") == :tell(:whisper, 1, [:edie, :doug, :cora, :bert, :ada])
expect parse("share 12 ada zed") fails :bad_relative
expect parse("share 12 ada berta") fails :bad_relative
expect parse("share") fails :bad_catch

test "a catch is a whole number from 1 to 60" {
  length = each("0", "-1", "61", "1.5", "big", "99999999999999999999")
  expect parse("share {length} ada bert") fails :bad_catch
}

test "a bid is any whole number of inches" {
  expect parse("bid 1000") == :bid(1000)
  expect parse("bid {each("", "0", "-4", "2.5", "1 2", "99999999999999999999")}") fails :bad_bid
}

test "a chain needs two tellers or more, each just once" {
  expect parse("share 12 {each("", "ada", "ada a", "a b c d e a")}") fails :bad_chain
}

test "a hunch takes the start of a relative's name, and a habit's whole word" {
  habit = each(Habit.all)
  expect parse("HUNCH Be {habit.word.upper_ascii()}") == :hunch(:bert, habit)
  expect parse("hunch bert {habit.word[..habit.word.size - 1]}") fails :bad_habit
  expect parse("hunch bert {habit.word}s") fails :bad_habit
}

test "a name is short and has only plain characters" {
  name = each("", "two words", "a:b", "\x1b[2j", "zoë", "a".repeat(17))
  expect parse("join porch {name}") fails :bad_join
  expect parse("join {name} ann") fails :bad_join
}

test "no line causes a panic" (line: List<u8>) {
  _ = parse(line) catch _ {}
}
