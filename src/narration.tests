import random
import ./family { Family, Telling }
import ./fixtures { sample_family }
import ./hunch { Hunch }
import ./score { Player }

test "a telling that changed nothing isn't called a stretch" {
  telling = Telling { teller: :bert, habit: :rounds_to_ten, heard: 24, said: 30 }
  habit = "\n  (Bert rounds up to a multiple of 10.)"
  expect narrate(:unwound(telling), "ann") == "Uncle Bert said 30, but had heard only 24.{habit}"
  expect narrate(:unwound(Telling { ..telling, heard: 30 }), "ann")
    == "Uncle Bert said 30, and had heard just that.{habit}"
}

test "the opening and the notes list each habit with its word" {
  text = each(narrate(:began(["ann"], 4, 20), "ann"), notes([], "ann"))
  expect text.lines().filter(line => line.starts_with("  - ")) == [
    "  - double: doubles it",
    "  - half: adds half as much again, rounding up",
    "  - five: adds 5",
    "  - foot: adds a foot, which is 12",
    "  - digit: adds its last digit, so 17 becomes 24",
    "  - odd: adds 10 if it's odd",
    "  - tens: rounds up to a multiple of 10",
    "  - dozens: rounds up to whole feet, a multiple of 12",
    "  - minimum: makes it at least two feet, which is 24",
    "  - top: makes it at least 1 more than the last fish mentioned",
  ]
}

expect winners_line([]) == "Nobody finished above 0. The fish wins."
expect winners_line(["ann", "bob"]) == "ann and bob share the win!"

// Few shares and bids are drawn, so that totals are often tied, 0 or negative.
test "an ending's last line says just what the totals above it show" (seed: u64) {
  var rng = random.new(seed), players = Map<Name, Player>(), hunches = List<Hunch>()
  for seat in 0..rng.between(1, 3) {
    player = Name("p{seat}")
    bid: Length? = if rng.below(4) == 0 { Length(rng.between(10, 20)) } else { none }
    players[player] = Player { shares: Size(rng.below(3)), bid }
    for relative in rng.sample(Relative.all, rng.below(4)) {
      hunches.push(Hunch { player, relative, habit: Habit.all[rng.below(10)], is_on_turn: true })
    }
  }

  ending = Ending(sample_family, sample_family.tell(12, [:ada, :doug], 20), players, hunches)
  lines = narrate(:ended(ending), "p0").lines()
  totals = lines[lines.size - 1 - players.size..lines.size - 1].map(line => {
    (total, rest) = line.trim().cut_text("  ")
    (total.to_int() else panic("a total comes first"), Text((rest else "").cut(':').0))
  })

  best = totals.map(((total, _)) => total).max() else panic("someone played")
  leaders = totals.filter(((total, _)) => total == best).map(((_, name)) => name)
  expect lines.last()
    == if best <= 0 {
      "Nobody finished above 0. The fish wins."
    } else if leaders.size == 1 {
      "{leaders[0]} wins!"
    } else {
      "{leaders.join(" and ")} share the win!"
    }
}

test "the scoreboard shows each player's own bid and shares" {
  story = sample_family.tell(12, [:ada, :doug], 20)
  players = Map<Name, Player>.of_pairs([
    ("ann", Player { shares: 1 }),
    ("bob", Player { shares: 3, bid: 15 }),
    ("cy", Player { bid: 16 }),
    ("di", Player { shares: 2, bid: 12 }),
  ])
  expect narrate(:ended(Ending(sample_family, story, players, [])), "ann") == """
    Grandfather really caught 12 inches.
    No other catch grows into that tale.

    === The family's habits ===
      Aunt Ada doubles it.
      Uncle Bert rounds up to a multiple of 10.
      Cousin Cora makes it at least 1 more than the last fish mentioned.
      Great-Uncle Doug adds 5.
      Nana Edie adds its last digit, so 17 becomes 24.

    === Scores ===
      14  di: bid 12, right (+10); shared 2 (+4)
      10  bob: bid 15, close (+4); shared 3 (+6)
       2  ann: no bid; shared 1 (+2)
       0  cy: bid 16, wrong (+0); shared 0 (+0)
    di wins!
    """
}

test "the ending counts a right bid that's longer than any catch" {
  // Edie adds the last digit, so she makes 62 of both 56 and 61.
  story = sample_family.tell(56, [:edie, :doug], 20)
  players = Map<Name, Player>.of_pairs([("ann", Player { bid: 61 })])
  text = narrate(:ended(Ending(sample_family, story, players, [])), "ann")
  expect text.contains("ann: bid 61, right (+10)")
  expect text.lines()[1] == "These grow into the same tale, and count too: 61."
}

fn numbers_in(text: Str) -> List<Int> {
  text.words().filter_map(word => word.trim_chars(ascii_set(",.")).to_int())
}

test "the ending names each catch and each bid that grows into the tale, and no other" {
  caught = each(1..61)
  var rng = random.stream(caught, each(0..10))
  family = Family.deal(edit rng)
  story = family.tell(caught, rng.sample(Relative.all, 3), rng.between(1, 100))
  bids = List.filled_by(6, _ => max(story.caught + rng.between(-5, 15), 1))
  var players = Map<Name, Player>()
  for seat, bid in bids { players[Name("p{seat}")] = Player { bid: Length(bid) } }

  var right = List<Int>()
  for length in 1..=75 {
    grows = family.retell(story.tale.chain, length, story.tale.last_fish) == story.tale.length
    if grows and (length <= 60 or bids.has(length)) { right.push(length) }
  }

  text = narrate(:ended(Ending(family, story, players, [])), "ann").cut_text("===").0
  expect numbers_in(text) == [story.caught] + right.filter(length => length != story.caught)
}

test "the notes on the last game have its clues and its ending, and ask for nothing" {
  story = sample_family.tell(12, [:ada, :doug], 20)
  players = Map<Name, Player>.of_pairs([("ann", Player { bid: 12 })])
  ending = Event.ended(Ending(sample_family, story, players, []))
  events: List<Event> = [
    :began(["ann"], 4, 20),
    :turn_began("ann", 4, 20),
    :whispered("ann", sample_family.tell(17, [:ada, :bert], 20)),
    :turn_began("ann", 3, 20),
    :turn_missed("ann"),
    :tale_arrived(story.tale),
    :bid_placed("ann", 12),
    :bids_opened([("ann", 12)]),
    :unwound(sample_family.telling_at(story, 1)),
    ending,
  ]
  expect notes(events, "ann") == """
    === Your notes on the last game ===
    {cast()}
    You whisper: 17 > Ada > Bert > 40 (last fish: 20)

    === Grandfather's fish ===
    Word comes up from the lake: it was THIS big. 29 inches!
    Grandfather's tale: ? > Ada > Doug > 29 (last fish: 20)
    You bid 12 inches.
    The bids: ann 12.
    Great-Uncle Doug said 29, but had heard only 24.
      (Doug adds 5.)
    {narrate(ending, "ann")}
    """
}
