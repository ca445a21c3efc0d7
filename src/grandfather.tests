import random
import ./fixtures { sample_family, sample_story }

expect sample_story.tale.length == 35
expect right_catches(sample_family, sample_story.tale) == [11, 12, 13, 14, 15]

test "a bid is right if it produces the tale, and otherwise close within 3 of the catch" {
  expect [8, 9, 10, 11, 15, 16].map(bid => judge(sample_family, sample_story, bid))
    == [:wrong, :close, :close, :right, :right, :wrong]
  expect judge(sample_family, sample_story, Int.max_value()) == :wrong
}

test "a bid that's longer than any catch can still be right" {
  story = sample_family.tell(60, [:doug, :bert, :ada], 20)
  expect judge(sample_family, story, 65) == :right
  expect judge(sample_family, story, 66) == :wrong
}

test "Grandfather passes over a fish that would make any bid right" {
  topped = Candidate { caught: 5, chain: [:cora, :ada, :doug] }
  fair = Candidate { caught: 12, chain: [:ada, :bert, :doug] }
  exact = Candidate { caught: 7, chain: [:ada, :doug] }
  expect choose_story(sample_family, [topped, fair, exact], 500).caught == 12
  expect choose_story(sample_family, [topped], 500).tale.length == 1007
}

test "Grandfather's fish is a fair puzzle, whatever the last fish was" {
  var rng = random.new(1)
  last_fish = each(1, 30, 1_000_000)
  for _ in 0..100 {
    family = Family.deal(edit rng)
    story = choose_story(family, draw_candidates(edit rng), last_fish)
    expect 1 <= right_catches(family, story.tale).size <= 10
  }
}
