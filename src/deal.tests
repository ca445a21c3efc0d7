import random
import ./family { Relative }
import ./habit { Habit }

// The first fish is the only part of a deal that's announced at the start.
test "the first fish rules out no habit and no catch" {
  var rng = random.new(1), habits = Set<(Length, Relative, Habit)>(), catches = Set<(Length, Int)>()
  for _ in 0..20_000 {
    Deal { family, first_fish, candidates } = Deal.draw(edit rng)
    for relative in Relative.all {
      habits.add((first_fish, relative, family.habit_of(relative)))
    }

    catches.add((first_fish, candidates[0].caught))
  }

  // There are 21 first fish.
  expect habits.size == 21 * 5 * 10
  expect catches.size == 21 * 60
}
