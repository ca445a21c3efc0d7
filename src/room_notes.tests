// Looking back over the last game.
import random
import ./fixtures { one_answer_deal, sample_deal }

// Ann and Bob have played a game to its ending, and Wes has watched.
fn room_after_game() -> Room {
  var room = Room()
  for name in ["ann", "bob", "wes"] { room.join(name) }
  room.begin(["ann", "bob"], one_answer_deal)
  for line in ["hunch ada double", "whisper 17 ada bert"] { room.enter("ann", line) }
  room.enter("bob", "share 9 bert ada")
  for _ in 0..3 {
    room.enter("ann", "share 1 ada bert")
    room.enter("bob", "share 2 ada bert")
  }

  room.enter("ann", "bid 17")
  room.enter("bob", "bid 50")
  while room.game is not none { room.time_out() }
  _ = room.take_all()
  room
}

// The notes on that game, with the lines that depend on who asks for them.
fn last_notes(first_clues: Str, sealed_bids: Str) -> Text {
  cast = narration.notes([], "ann").trim_prefix("=== Your notes ===\n")
  round = """
    ann shares: 1 > Ada > Bert > 7 (last fish: 9)
    bob shares: 2 > Ada > Bert > 9 (last fish: 7)
    """
  """
    === Your notes on the last game ===
    {cast}
    {first_clues}
    bob shares: 9 > Bert > Ada > 28 (last fish: 20)
    ann shares: 1 > Ada > Bert > 7 (last fish: 28)
    bob shares: 2 > Ada > Bert > 9 (last fish: 7)
    {round}
    {round}

    === Grandfather's fish ===
    Word comes up from the lake: it was THIS big. 51 inches!
    Grandfather's tale: ? > Ada > Bert > Doug > 51 (last fish: 9)
    {sealed_bids}
    The bids: ann 17, bob 50.
    Great-Uncle Doug said 51, but had heard only 39.
      (Doug adds a foot, which is 12.)
    Uncle Bert said 39, but had heard only 34.
      (Bert adds 5.)
    Aunt Ada said 34, but had heard only 17.
      (Ada doubles it.)
    Grandfather really caught 17 inches.
    No other catch grows into that tale.

    === The family's habits ===
      Aunt Ada doubles it.
      Uncle Bert adds 5.
      Cousin Cora makes it at least 1 more than the last fish mentioned.
      Great-Uncle Doug adds a foot, which is 12.
      Nana Edie adds its last digit, so 17 becomes 24.

    === Hunches ===
      ann: Ada double, first (+3)

    === Scores ===
      19  ann: bid 17, right (+10); shared 3 (+6); hunches 1 (+3)
       8  bob: bid 50, wrong (+0); shared 4 (+8)
    ann wins!

    """
}

const anns_clues = "Your hunch: Ada doubles it.\nYou whisper: 17 > Ada > Bert > 39 (last fish: 20)"
const overheard_clues = "ann has a hunch about Ada.\nann whispers: ? > Ada > Bert > ?"
const anns_last_notes = last_notes(anns_clues, "You bid 17 inches.\nbob has bid.")
const bobs_last_notes = last_notes(overheard_clues, "ann has bid.\nYou bid 50 inches.")
const watchers_last_notes = last_notes(overheard_clues, "ann has bid.\nbob has bid.")
const no_game = "! No game is under way. Type: start"

test "after a game, notes look back over it as often as I like, and nobody else hears them" {
  var room = room_after_game()
  before = copy room
  for _ in 0..2 {
    room.enter("ann", "notes")
    expect room.take_all() == [anns_last_notes, "", ""]
    expect room == before
  }
}

test "others look back without my secrets, and a newcomer sees what a watcher does" {
  var room = room_after_game()
  expect room.notes_of("bob") == bobs_last_notes
  expect room.notes_of("wes") == watchers_last_notes
  room.join("dee")
  expect room.notes_of("dee") == watchers_last_notes
}

test "a player who leaves after the ending stays in it" {
  var room = room_after_game()
  room.enter("bob", "quit")
  room.leave("bob")
  expect room.take_all() == ["bob has gone home.\n", "bob has gone home.\n"]
  expect room.notes_of("ann") == anns_last_notes
}

test "taking a player's name after the ending doesn't bring their secrets with it" {
  var room = room_after_game()

  // Nor does trying to take it cost the player theirs.
  expect room.join("ann") fails :name_taken
  expect room.notes_of("ann") == anns_last_notes
  room.leave("ann")
  room.join("ann")
  expect room.notes_of("ann") == watchers_last_notes
  expect room.notes_of("bob") == bobs_last_notes
}

test "moves are refused after a game, and leave its notes as they were" {
  var room = room_after_game()
  for line in ["bid 17", "share 9 ada bert", "hunch bert five"] {
    room.expect_refusal("ann", line, no_game)
  }

  expect room.notes_of("ann") == anns_last_notes
}

test "the next game's notes have nothing of the last, during it or after it" {
  var room = room_after_game()
  room.enter("ann", "start")
  notes = room.notes_of("ann")
  expect notes.starts_with("=== Your notes ===\n")
  expect not notes.contains(" > ") and not notes.contains("Your hunch")
  while room.game is not none { room.time_out() }
  notes_after = room.notes_of("ann")
  expect notes_after.starts_with("=== Your notes on the last game ===\n")
  expect notes_after.contains("mentioned\n\n=== Grandfather's fish ===\n")
  expect notes_after.count("=== Scores ===") == 1 and notes_after.ends_with("The fish wins.\n")
}

test "a game that's called off leaves nothing to look back on, however far it got" {
  var room = room_after_game()
  room.enter("ann", "start")
  room.join("dee")

  // That's up to nine turns, the bidding and three tellings.
  for _ in 0..each(0..14) { room.time_out() }
  for player in ["ann", "bob", "wes"] { room.leave(player) }
  room.expect_refusal("dee", "notes", no_game)
}

// Works out the notes on the last game from what a guest was sent: their notes just before the
// ending, without the three lines that ask for a bid, and then the ending.
fn looking_back(notes_before_ending: Str, ending: Str) -> Text {
  var lines = notes_before_ending.lines()
  prompt = lines.find_where(line => line.starts_with(">> What did")) else panic("a bid was due")
  lines.remove_range(prompt, prompt + 3)
  lines[0] = "=== Your notes on the last game ==="
  "{lines.join("\n")}\n{ending.trim_suffix("{words.how_to_start}\n")}"
}

test "I look back on what my notes held and the ending that I heard, whoever comes and goes" (
  seed: u64,
) {
  var rng = random.new(seed), twins = Twins(sample_deal, guesses_differ: false)
  while not twins.left.notes_of("zed").contains("The bids:") { twins.take_step(edit rng) }
  var room = copy twins.left
  for _ in 0..3 { room.time_out() }
  held = everyone.map(name => room.notes_of(name))
  room.time_out()
  var expected = Map<Name, Text>()
  for at, name in everyone {
    expected[name] = looking_back(held[at], room.take_output(name).text)
  }

  watchers = copy expected["zed"]
  names = everyone + ["di", "eve", "fay"]
  for _ in 0..20 {
    for name in room.guests.keys() { expect room.notes_of(name) == expected[name] }
    name = names[rng.below(names.size)]
    _ = room.come_or_go(name)
    expected[name] = watchers
  }
}
