fn all_stretches(heard: Length, last_fish: Length) -> List<Length> {
  Habit.all.map(habit => habit.stretch(heard, last_fish))
}

expect all_stretches(1, 1) == [2, 2, 6, 13, 2, 11, 10, 12, 24, 2]
expect all_stretches(17, 30) == [34, 26, 22, 29, 24, 27, 20, 24, 24, 31]
expect all_stretches(60, 59) == [120, 90, 65, 72, 60, 60, 60, 60, 60, 60]

test "a fish that ties with the last one is topped" {
  expect Habit.tops_last_fish.stretch(30, 30) == 31
}
