import random { Rng }
import ./family { Relative }
import ./fixtures { one_answer_deal, sample_deal, twin_deal }
import ./habit { Habit }

// Returns the line that would announce it, which is empty if the table was full.
fn Room.come_or_go(edit self, name: Name) -> Text {
  if @guests.has(name) {
    @leave(name)
    return "{name} has gone home.\n"
  }

  @join(name) catch :table_full { return "" }
  "{name} pulls up a chair.\n"
}

// Two tables at which the same things happen, apart from Ann's secrets and perhaps the deal. Zed
// only watches. If Ann leaves, someone else sits down under her name.
type Twins { left: Room, right: Room, twin: Deal, guesses_differ: Bool, has_ann_left: Bool = false }

const everyone: List<Name> = ["ann", "bob", "cy", "zed"]

fn Twins.new(twin: Deal, guesses_differ: Bool) -> Twins {
  var left = Room()
  for name in everyone { left.join(name) }
  var right = copy left
  left.begin(["ann", "bob", "cy"], sample_deal)
  right.begin(["ann", "bob", "cy"], twin)
  Twins { left, right, twin, guesses_differ }
}

fn Twins.both<E>(edit self, change: fn(edit Room) fails E) {
  change(edit @left)
  change(edit @right)
}

fn Twins.has_secrets(self, name: Name) -> Bool { name == "ann" and not @has_ann_left }

// Nobody who is compared is meant to hear a tale that would tell the two families apart. But out of
// turn they may ask for one, since that's refused.
fn Twins.tell(edit self, name: Name, edit rng: Rng) {
  if rng.below(2) == 0 and @has_secrets(name) {
    chain = rng.sample(Relative.all, rng.between(2, 5))
    @left.run(name, :tell(:whisper, rng.between(1, 60), chain))
    @right.run(name, :tell(:whisper, rng.between(1, 60), chain))
    return
  }

  last_fish = @left.last_fish()
  loop {  // This ends, since both families make 39 of 17 through Ada and Doug.
    (caught, chain) = (rng.between(1, 60), rng.sample(Relative.all, rng.between(2, 5)))
    tale = sample_deal.family.retell(chain, caught, last_fish)
    if not @left.is_turn_of(name) or tale == @twin.family.retell(chain, caught, last_fish) {
      command = Command.tell(if rng.below(2) == 0 { :whisper } else { :share }, caught, chain)
      return @both((edit room) => room.run(name, command))
    }
  }
}

fn Room.is_turn_of(self, name: Name) -> Bool {
  game = @game else return false
  events =
    game.events_seen_by(name).filter(event => event is not :hunch_made(_) | :hunch_sealed(_, _))
  events.last() is some(:turn_began(player, _, _)) and player == name
}

fn Room.last_fish(self) -> Int {
  game = @game else panic("a game is under way")
  var last_fish = sample_deal.first_fish
  for event in game.events_seen_by("zed") {
    if event is :shared(_, story) { last_fish = story.tale.length }
  }

  last_fish
}

// Most bids are near Grandfather's two catches, so that they're often right at just one table.
fn Twins.bid(edit self, name: Name, edit rng: Rng) {
  (bid, other) = (rng.between(1, 20), rng.between(1, 70))
  @left.run(name, :bid(bid))
  @right.run(name, :bid(if @guesses_differ and @has_secrets(name) { other } else { bid }))
}

// Half of the hunches are right at the left table, and so wrong at one with the twin deal.
fn Twins.make_hunch(edit self, name: Name, edit rng: Rng) {
  relative = Relative.all[rng.below(5)]
  (drawn, other) = (Habit.all[rng.below(10)], Habit.all[rng.below(10)])
  habit = if rng.below(2) == 0 { sample_deal.family.habit_of(relative) } else { drawn }
  @left.run(name, :hunch(relative, habit))
  @right.run(
    name,
    :hunch(relative, if @guesses_differ and @has_secrets(name) { other } else { habit }),
  )
}

// Moves are made in turn and out of it, so every refusal comes up. Bob stays to the end.
fn Twins.take_step(edit self, edit rng: Rng) {
  name = everyone[rng.below(everyone.size)]
  match rng.below(50) {
    0 if name != "bob" => {
      @both((edit room) => room.leave(name))
      @both((edit room) => room.join(name))
      if name == "ann" { @has_ann_left = true }
    }
    0..=2 => @both((edit room) => room.time_out())
    3 => @both((edit room) => room.run(name, :start))
    4 => @both((edit room) => room.run(name, :who))
    5 => @both((edit room) => room.run(name, :help))
    6..=12 => @both((edit room) => room.run(name, :notes))
    13..=22 => @bid(name, edit rng)
    23..=32 => @make_hunch(name, edit rng)
    else => @tell(name, edit rng)
  }
}

// Returns what each guest but Ann has been sent at the two tables since this was last called.
fn Twins.take_texts(edit self) -> List<(Text, Text)> {
  var texts = List<(Text, Text)>()
  for name in everyone {
    pair = (@left.take_output(name).text, @right.take_output(name).text)
    if not @has_secrets(name) { texts.push(pair) }
  }

  texts
}

test "until the bids open, no text depends on a habit, the real catch or another's secrets" (
  seed: u64,
) {
  var rng = random.new(seed), twins = Twins(twin_deal, guesses_differ: true)
  loop {
    texts = twins.take_texts()
    for (left, right) in texts {
      expect left.cut_text("The bids:").0 == right.cut_text("The bids:").0
    }

    if texts.any(((left, _)) => left.contains("The bids:")) { return }
    twins.take_step(edit rng)
  }
}

test "no text depends on another's whisper, even when all else is revealed" (seed: u64) {
  var rng = random.new(seed), twins = Twins(sample_deal, guesses_differ: false)
  while twins.left.game is not none {
    twins.take_step(edit rng)
    for (left, right) in twins.take_texts() { expect left == right }
  }

  // Everyone looks back, and then does so again once someone else has taken Ann's name.
  for _ in 0..2 {
    for name in everyone { twins.both((edit room) => room.run(name, :notes)) }
    for (left, right) in twins.take_texts() {
      expect left == right and left.contains("=== Your notes on the last game ===")
    }

    twins.both((edit room) => room.leave("ann"))
    twins.both((edit room) => room.join("ann"))
    twins.has_ann_left = true
  }
}

// The proofs begin once the deal has been drawn.
test "starting a game tells nothing of the deal but the first fish" {
  var room = Room()
  room.join("ann")
  var twin = copy room
  for _ in 0..20 {
    room.run("ann", :start)
    game = room.game else panic("a game is under way")
    :began(_, _, first_fish) = game.events_seen_by("ann")[0] else panic("a game begins so")
    twin.begin(["ann"], Deal { ..sample_deal, first_fish })
    expect room.take_output("ann") == twin.take_output("ann")
    room.game = none
  }
}

// The players go in the order given, and Zed watches. Everyone has been sent the opening.
fn room_in_game(players: [Name] = ["ann", "bob"]) -> Room {
  var room = Room()
  for name in players + ["zed"] { room.join(name) }
  room.begin(players, one_answer_deal)
  _ = room.take_all()
  room
}

// Answers a line as a connection does.
fn Room.enter(edit self, name: Name, line: Str) {
  given = command.parse(line) catch mistake { return @send(name, words.explain_mistake(mistake)) }
  @run(name, given else panic("the line isn't blank"))
}

// Returns what each guest has been sent since this was last called, in the order of their seats.
fn Room.take_all(edit self) -> List<Text> { @guests.keys().map(name => @take_output(name).text) }

fn Room.notes_of(edit self, name: Name) -> Text {
  _ = @take_output(name)
  @enter(name, "notes")
  @take_output(name).text
}

fn Room.skip_to_bidding(edit self) {
  while not @notes_of("zed").contains("Grandfather's tale") { @time_out() }
}

// Only this guest hears anything of the line, and it changes nothing.
fn Room.expect_refusal(edit self, name: Name, line: Str, reply: Str) {
  _ = @take_all()
  before = copy self
  @enter(name, line)
  expect @take_output(name).text == "{reply}\n"
  expect self == before
}
