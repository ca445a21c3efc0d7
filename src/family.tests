import random
import ./fixtures { sample_family }

test "habits apply in the order of telling" {
  expect sample_family.retell([:ada, :bert], 12, 20) == 30
  expect sample_family.retell([:bert, :ada], 12, 20) == 40
  expect sample_family.retell([:cora, :ada, :doug], 3, 20) == 47
  expect sample_family.retell([:doug, :ada, :cora], 3, 20) == 21
}

test "a chain has two tellers or more, and none of them twice" {
  expect Chain.of([]) is none
  expect Chain.of([:ada]) is none
  expect Chain.of([:ada, :bert, :ada]) is none
  expect Chain.of([:edie, :doug, :cora, :bert, :ada]) is not none
}

test "no two relatives share a habit, and anyone can have any habit" {
  var rng = random.new(1), seen = Set<(Relative, Habit)>()
  for _ in 0..200 {
    family = Family.deal(edit rng)
    expect Set.of(family.habits).size == 5
    for relative in Relative.all { seen.add((relative, family.habit_of(relative))) }
  }

  expect seen.size == 50
}
