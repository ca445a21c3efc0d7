import random { Rng }
import ./family { Relative }
import ./fixtures { one_answer_deal, sample_deal, twin_deal }
import ./habit { Habit }

// Returns the line that would announce it, which is empty if the table was full.
fn Room.come_or_go(edit self, name: Name) -> Text {
  if @guests.has(name) {
    @leave(name)
    return "{name} has gone home.\n"
  }

  @join(name) catch :table_full { return "" }
  "{name} pulls up a chair.\n"
}

// Two tables at which the same things happen, apart from Ann's secrets and perhaps the deal. Zed
// only watches. If Ann leaves, someone else sits down under her name.
type Twins { left: Room, right: Room, twin: Deal, guesses_differ: Bool, has_ann_left: Bool = false }

const everyone: List<Name> = ["ann", "bob", "cy", "zed"]

fn Twins.new(twin: Deal, guesses_differ: Bool) -> Twins {
  var left = Room()
  for name in everyone { left.join(name) }
  var right = copy left
  left.begin(["ann", "bob", "cy"], sample_deal)
  right.begin(["ann", "bob", "cy"], twin)
  Twins { left, right, twin, guesses_differ }
}

fn Twins.both<E>(edit self, change: fn(edit Room) fails E) {
  change(edit @left)
  change(edit @right)
}

fn Twins.has_secrets(self, name: Name) -> Bool { name == "ann" and not @has_ann_left }

// Nobody who is compared is meant to hear a tale that would tell the two families apart. But out of
// turn they may ask for one, since that's refused.
fn Twins.tell(edit self, name: Name, edit rng: Rng) {
  if rng.below(2) == 0 and @has_secrets(name) {
    chain = rng.sample(Relative.all, rng.between(2, 5))
    @left.run(name, :tell(:whisper, rng.between(1, 60), chain))
    @right.run(name, :tell(:whisper, rng.between(1, 60), chain))
    return
  }

  last_fish = @left.last_fish()
  loop {  // This ends, since both families make 39 of 17 through Ada and Doug.
    (caught, chain) = (rng.between(1, 60), rng.sample(Relative.all, rng.between(2, 5)))
    tale = sample_deal.family.retell(chain, caught, last_fish)
    if not @left.is_turn_of(name) or tale == @twin.family.retell(chain, caught, last_fish) {
      command = Command.tell(if rng.below(2) == 0 { :whisper } else { :share }, caught, chain)
      return @both((edit room) => room.run(name, command))
    }
  }
}

fn Room.is_turn_of(self, name: Name) -> Bool {
  game = @game else return false
  events =
    game.events_seen_by(name).filter(event => event is not :hunch_made(_) | :hunch_sealed(_, _))
  events.last() is some(:turn_began(player, _, _)) and player == name
}

fn Room.last_fish(self) -> Int {
  game = @game else panic("a game is under way")
  var last_fish = sample_deal.first_fish
  for event in game.events_seen_by("zed") {
    if event is :shared(_, story) { last_fish = story.tale.length }
  }

  last_fish
}

// Most bids are near Grandfather's two catches, so that they're often right at just one table.
fn Twins.bid(edit self, name: Name, edit rng: Rng) {
  (bid, other) = (rng.between(1, 20), rng.between(1, 70))
  @left.run(name, :bid(bid))
  @right.run(name, :bid(if @guesses_differ and @has_secrets(name) { other } else { bid }))
}

// Half of the hunches are right at the left table, and so wrong at one with the twin deal.
fn Twins.make_hunch(edit self, name: Name, edit rng: Rng) {
  relative = Relative.all[rng.below(5)]
  (drawn, other) = (Habit.all[rng.below(10)], Habit.all[rng.below(10)])
  habit = if rng.below(2) == 0 { sample_deal.family.habit_of(relative) } else { drawn }
  @left.run(name, :hunch(relative, habit))
  @right.run(
    name,
    :hunch(relative, if @guesses_differ and @has_secrets(name) { other } else { habit }),
  )
}

// Moves are made in turn and out of it, so every refusal comes up. Bob stays to the end.
fn Twins.take_step(edit self, edit rng: Rng) {
  name = everyone[rng.below(everyone.size)]
  match rng.below(50) {
    0 if name != "bob" => {
      @both((edit room) => room.leave(name))
      @both((edit room) => room.join(name))
      if name == "ann" { @has_ann_left = true }
    }
    0..=2 => @both((edit room) => room.time_out())
    3 => @both((edit room) => room.run(name, :start))
    4 => @both((edit room) => room.run(name, :who))
    5 => @both((edit room) => room.run(name, :help))
    6..=12 => @both((edit room) => room.run(name, :notes))
    13..=22 => @bid(name, edit rng)
    23..=32 => @make_hunch(name, edit rng)
    else => @tell(name, edit rng)
  }
}

// Returns what each guest but Ann has been sent at the two tables since this was last called.
fn Twins.take_texts(edit self) -> List<(Text, Text)> {
  var texts = List<(Text, Text)>()
  for name in everyone {
    pair = (@left.take_output(name).text, @right.take_output(name).text)
    if not @has_secrets(name) { texts.push(pair) }
  }

  texts
}

test "until the bids open, no text depends on a habit, the real catch or another's secrets" (
  seed: u64,
) {
  var rng = random.new(seed), twins = Twins(twin_deal, guesses_differ: true)
  loop {
    texts = twins.take_texts()
    for (left, right) in texts {
      expect left.cut_text("The bids:").0 == right.cut_text("The bids:").0
    }

    if texts.any(((left, _)) => left.contains("The bids:")) { return }
    twins.take_step(edit rng)
  }
}

test "no text depends on another's whisper, even when all else is revealed" (seed: u64) {
  var rng = random.new(seed), twins = Twins(sample_deal, guesses_differ: false)
  while twins.left.game is not none {
    twins.take_step(edit rng)
    for (left, right) in twins.take_texts() { expect left == right }
  }

  // Everyone looks back, and then does so again once someone else has taken Ann's name.
  for _ in 0..2 {
    for name in everyone { twins.both((edit room) => room.run(name, :notes)) }
    for (left, right) in twins.take_texts() {
      expect left == right and left.contains("=== Your notes on the last game ===")
    }

    twins.both((edit room) => room.leave("ann"))
    twins.both((edit room) => room.join("ann"))
    twins.has_ann_left = true
  }
}

// The proofs begin once the deal has been drawn.
test "starting a game tells nothing of the deal but the first fish" {
  var room = Room()
  room.join("ann")
  var twin = copy room
  for _ in 0..20 {
    room.run("ann", :start)
    game = room.game else panic("a game is under way")
    :began(_, _, first_fish) = game.events_seen_by("ann")[0] else panic("a game begins so")
    twin.begin(["ann"], Deal { ..sample_deal, first_fish })
    expect room.take_output("ann") == twin.take_output("ann")
    room.game = none
  }
}

// The players go in the order given, and Zed watches. Everyone has been sent the opening.
fn room_in_game(players: [Name] = ["ann", "bob"]) -> Room {
  var room = Room()
  for name in players + ["zed"] { room.join(name) }
  room.begin(players, one_answer_deal)
  _ = room.take_all()
  room
}

// Answers a line as a connection does.
fn Room.enter(edit self, name: Name, line: Str) {
  given = command.parse(line) catch mistake { return @send(name, words.explain_mistake(mistake)) }
  @run(name, given else panic("the line isn't blank"))
}

// Returns what each guest has been sent since this was last called, in the order of their seats.
fn Room.take_all(edit self) -> List<Text> { @guests.keys().map(name => @take_output(name).text) }

fn Room.notes_of(edit self, name: Name) -> Text {
  _ = @take_output(name)
  @enter(name, "notes")
  @take_output(name).text
}

fn Room.skip_to_bidding(edit self) {
  while not @notes_of("zed").contains("Grandfather's tale") { @time_out() }
}

// Only this guest hears anything of the line, and it changes nothing.
fn Room.expect_refusal(edit self, name: Name, line: Str, reply: Str) {
  _ = @take_all()
  before = copy self
  @enter(name, line)
  expect @take_output(name).text == "{reply}\n"
  expect self == before
}

// Ann and Bob have played a game to its ending, and Wes has watched.
fn room_after_game() -> Room {
  var room = Room()
  for name in ["ann", "bob", "wes"] { room.join(name) }
  room.begin(["ann", "bob"], one_answer_deal)
  for line in ["hunch ada double", "whisper 17 ada bert"] { room.enter("ann", line) }
  room.enter("bob", "share 9 bert ada")
  for _ in 0..3 {
    room.enter("ann", "share 1 ada bert")
    room.enter("bob", "share 2 ada bert")
  }

  room.enter("ann", "bid 17")
  room.enter("bob", "bid 50")
  while room.game is not none { room.time_out() }
  _ = room.take_all()
  room
}

// The notes on that game, with the lines that depend on who asks for them.
fn last_notes(first_clues: Str, sealed_bids: Str) -> Text {
  cast = narration.notes([], "ann").trim_prefix("=== Your notes ===\n")
  round = """
    ann shares: 1 > Ada > Bert > 7 (last fish: 9)
    bob shares: 2 > Ada > Bert > 9 (last fish: 7)
    """
  """
    === Your notes on the last game ===
    {cast}
    {first_clues}
    bob shares: 9 > Bert > Ada > 28 (last fish: 20)
    ann shares: 1 > Ada > Bert > 7 (last fish: 28)
    bob shares: 2 > Ada > Bert > 9 (last fish: 7)
    {round}
    {round}

    === Grandfather's fish ===
    Word comes up from the lake: it was THIS big. 51 inches!
    Grandfather's tale: ? > Ada > Bert > Doug > 51 (last fish: 9)
    {sealed_bids}
    The bids: ann 17, bob 50.
    Great-Uncle Doug said 51, but had heard only 39.
      (Doug adds a foot, which is 12.)
    Uncle Bert said 39, but had heard only 34.
      (Bert adds 5.)
    Aunt Ada said 34, but had heard only 17.
      (Ada doubles it.)
    Grandfather really caught 17 inches.
    No other catch grows into that tale.

    === The family's habits ===
      Aunt Ada doubles it.
      Uncle Bert adds 5.
      Cousin Cora makes it at least 1 more than the last fish mentioned.
      Great-Uncle Doug adds a foot, which is 12.
      Nana Edie adds its last digit, so 17 becomes 24.

    === Hunches ===
      ann: Ada double, first (+3)

    === Scores ===
      19  ann: bid 17, right (+10); shared 3 (+6); hunches 1 (+3)
       8  bob: bid 50, wrong (+0); shared 4 (+8)
    ann wins!

    """
}

const anns_clues = "Your hunch: Ada doubles it.\nYou whisper: 17 > Ada > Bert > 39 (last fish: 20)"
const overheard_clues = "ann has a hunch about Ada.\nann whispers: ? > Ada > Bert > ?"
const anns_last_notes = last_notes(anns_clues, "You bid 17 inches.\nbob has bid.")
const bobs_last_notes = last_notes(overheard_clues, "ann has bid.\nYou bid 50 inches.")
const watchers_last_notes = last_notes(overheard_clues, "ann has bid.\nbob has bid.")
const no_game = "! No game is under way. Type: start"

test "after a game, notes look back over it as often as I like, and nobody else hears them" {
  var room = room_after_game()
  before = copy room
  for _ in 0..2 {
    room.enter("ann", "notes")
    expect room.take_all() == [anns_last_notes, "", ""]
    expect room == before
  }
}

test "others look back without my secrets, and a newcomer sees what a watcher does" {
  var room = room_after_game()
  expect room.notes_of("bob") == bobs_last_notes
  expect room.notes_of("wes") == watchers_last_notes
  room.join("dee")
  expect room.notes_of("dee") == watchers_last_notes
}

test "a player who leaves after the ending stays in it" {
  var room = room_after_game()
  room.enter("bob", "quit")
  room.leave("bob")
  expect room.take_all() == ["bob has gone home.\n", "bob has gone home.\n"]
  expect room.notes_of("ann") == anns_last_notes
}

test "taking a player's name after the ending doesn't bring their secrets with it" {
  var room = room_after_game()

  // Nor does trying to take it cost the player theirs.
  expect room.join("ann") fails :name_taken
  expect room.notes_of("ann") == anns_last_notes
  room.leave("ann")
  room.join("ann")
  expect room.notes_of("ann") == watchers_last_notes
  expect room.notes_of("bob") == bobs_last_notes
}

test "moves are refused after a game, and leave its notes as they were" {
  var room = room_after_game()
  for line in ["bid 17", "share 9 ada bert", "hunch bert five"] {
    room.expect_refusal("ann", line, no_game)
  }

  expect room.notes_of("ann") == anns_last_notes
}

test "the next game's notes have nothing of the last, during it or after it" {
  var room = room_after_game()
  room.enter("ann", "start")
  notes = room.notes_of("ann")
  expect notes.starts_with("=== Your notes ===\n")
  expect not notes.contains(" > ") and not notes.contains("Your hunch")
  while room.game is not none { room.time_out() }
  notes_after = room.notes_of("ann")
  expect notes_after.starts_with("=== Your notes on the last game ===\n")
  expect notes_after.contains("mentioned\n\n=== Grandfather's fish ===\n")
  expect notes_after.count("=== Scores ===") == 1 and notes_after.ends_with("The fish wins.\n")
}

test "a game that's called off leaves nothing to look back on, however far it got" {
  var room = room_after_game()
  room.enter("ann", "start")
  room.join("dee")

  // That's up to nine turns, the bidding and three tellings.
  for _ in 0..each(0..14) { room.time_out() }
  for player in ["ann", "bob", "wes"] { room.leave(player) }
  room.expect_refusal("dee", "notes", no_game)
}

// Works out the notes on the last game as the ticket words it, from what a guest was sent.
fn looking_back(notes_before_ending: Str, ending: Str) -> Text {
  var lines = notes_before_ending.lines()
  prompt = lines.find_where(line => line.starts_with(">> What did")) else panic("a bid was due")
  lines.remove_range(prompt, prompt + 3)
  lines[0] = "=== Your notes on the last game ==="
  "{lines.join("\n")}\n{ending.trim_suffix("{words.how_to_start}\n")}"
}

test "I look back on what my notes held and the ending that I heard, whoever comes and goes" (
  seed: u64,
) {
  var rng = random.new(seed), twins = Twins(sample_deal, guesses_differ: false)
  while not twins.left.notes_of("zed").contains("The bids:") { twins.take_step(edit rng) }
  var room = copy twins.left
  for _ in 0..3 { room.time_out() }
  held = everyone.map(name => room.notes_of(name))
  room.time_out()
  var expected = Map<Name, Text>()
  for at, name in everyone {
    expected[name] = looking_back(held[at], room.take_output(name).text)
  }

  watchers = copy expected["zed"]
  names = everyone + ["di", "eve", "fay"]
  for _ in 0..20 {
    for name in room.guests.keys() { expect room.notes_of(name) == expected[name] }
    name = names[rng.below(names.size)]
    _ = room.come_or_go(name)
    expected[name] = watchers
  }
}
