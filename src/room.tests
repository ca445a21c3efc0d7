// Helpers that the tests of Room's parts share: first for one table, and then for a pair. The tests
// are beside each part, as in room_notices.tests.
import random { Rng }
import ./family { Relative }
import ./fixtures { one_answer_deal, sample_deal }
import ./habit { Habit }

// The players go in the order given, and Zed watches. Everyone has been sent the opening.
fn room_in_game(players: [Name] = ["ann", "bob"]) -> Room {
  var room = Room()
  for name in players + ["zed"] { room.join(name) }
  room.begin(players, one_answer_deal)
  _ = room.take_all()
  room
}

// Answers a line as a connection does.
fn Room.enter(edit self, name: Name, line: Str) {
  given = command.parse(line) catch mistake { return @send(name, words.explain_mistake(mistake)) }
  @run(name, given else panic("the line isn't blank"))
}

// Returns what each guest has been sent since this was last called, in the order of their seats.
fn Room.take_all(edit self) -> List<Text> { @guests.keys().map(name => @take_output(name).text) }

fn Room.notes_of(edit self, name: Name) -> Text {
  _ = @take_output(name)
  @enter(name, "notes")
  @take_output(name).text
}

fn Room.skip_to_bidding(edit self) {
  while not @notes_of("zed").contains("Grandfather's tale") { @time_out() }
}

// Only this guest hears anything of the line, and it changes nothing.
fn Room.expect_refusal(edit self, name: Name, line: Str, reply: Str) {
  _ = @take_all()
  before = copy self
  @enter(name, line)
  expect @take_output(name).text == "{reply}\n"
  expect self == before
}

// Returns the line that would announce it, which is empty if the table was full.
fn Room.come_or_go(edit self, name: Name) -> Text {
  if @guests.has(name) {
    @leave(name)
    return "{name} has gone home.\n"
  }

  @join(name) catch :table_full { return "" }
  "{name} pulls up a chair.\n"
}

// Two tables at which the same things happen, apart from Ann's secrets and perhaps the deal. Zed
// only watches. If Ann leaves, someone else sits down under her name.
type Twins { left: Room, right: Room, twin: Deal, guesses_differ: Bool, has_ann_left: Bool = false }

const everyone: List<Name> = ["ann", "bob", "cy", "zed"]

fn Twins.new(twin: Deal, guesses_differ: Bool) -> Twins {
  var left = Room()
  for name in everyone { left.join(name) }
  var right = copy left
  left.begin(["ann", "bob", "cy"], sample_deal)
  right.begin(["ann", "bob", "cy"], twin)
  Twins { left, right, twin, guesses_differ }
}

fn Twins.both<E>(edit self, change: fn(edit Room) fails E) {
  change(edit @left)
  change(edit @right)
}

fn Twins.has_secrets(self, name: Name) -> Bool { name == "ann" and not @has_ann_left }

// Nobody who is compared is meant to hear a tale that would tell the two families apart. But out of
// turn they may ask for one, since that's refused.
fn Twins.tell(edit self, name: Name, edit rng: Rng) {
  if rng.below(2) == 0 and @has_secrets(name) {
    chain = rng.sample(Relative.all, rng.between(2, 5))
    @left.run(name, :tell(:whisper, rng.between(1, 60), chain))
    @right.run(name, :tell(:whisper, rng.between(1, 60), chain))
    return
  }

  last_fish = @left.last_fish()
  loop {  // This ends, since both families make 39 of 17 through Ada and Doug.
    (caught, chain) = (rng.between(1, 60), rng.sample(Relative.all, rng.between(2, 5)))
    tale = sample_deal.family.retell(chain, caught, last_fish)
    if not @left.is_turn_of(name) or tale == @twin.family.retell(chain, caught, last_fish) {
      command = Command.tell(if rng.below(2) == 0 { :whisper } else { :share }, caught, chain)
      return @both((edit room) => room.run(name, command))
    }
  }
}

fn Room.is_turn_of(self, name: Name) -> Bool {
  game = @game else return false
  events =
    game.events_seen_by(name).filter(event => event is not :hunch_made(_) | :hunch_sealed(_, _))
  events.last() is some(:turn_began(player, _, _)) and player == name
}

fn Room.last_fish(self) -> Int {
  game = @game else panic("a game is under way")
  var last_fish = sample_deal.first_fish
  for event in game.events_seen_by("zed") {
    if event is :shared(_, story) { last_fish = story.tale.length }
  }

  last_fish
}

// Most bids are near Grandfather's two catches, so that they're often right at just one table.
fn Twins.bid(edit self, name: Name, edit rng: Rng) {
  (bid, other) = (rng.between(1, 20), rng.between(1, 70))
  @left.run(name, :bid(bid))
  @right.run(name, :bid(if @guesses_differ and @has_secrets(name) { other } else { bid }))
}

// Half of the hunches are right at the left table, and so wrong at one with the twin deal.
fn Twins.make_hunch(edit self, name: Name, edit rng: Rng) {
  relative = Relative.all[rng.below(5)]
  (drawn, other) = (Habit.all[rng.below(10)], Habit.all[rng.below(10)])
  habit = if rng.below(2) == 0 { sample_deal.family.habit_of(relative) } else { drawn }
  @left.run(name, :hunch(relative, habit))
  @right.run(
    name,
    :hunch(relative, if @guesses_differ and @has_secrets(name) { other } else { habit }),
  )
}

// Moves are made in turn and out of it, so every refusal comes up. Bob stays to the end.
fn Twins.take_step(edit self, edit rng: Rng) {
  name = everyone[rng.below(everyone.size)]
  match rng.below(50) {
    0 if name != "bob" => {
      @both((edit room) => room.leave(name))
      @both((edit room) => room.join(name))
      if name == "ann" { @has_ann_left = true }
    }
    0..=2 => @both((edit room) => room.time_out())
    3 => @both((edit room) => room.run(name, :start))
    4 => @both((edit room) => room.run(name, :who))
    5 => @both((edit room) => room.run(name, :help))
    6..=12 => @both((edit room) => room.run(name, :notes))
    13..=22 => @bid(name, edit rng)
    23..=32 => @make_hunch(name, edit rng)
    else => @tell(name, edit rng)
  }
}
