import ./family { Relative, Tale, Telling }
import ./fixtures { sample_deal }
import ./grandfather { Candidate }

fn new_game(names: [Name]) -> Game { Game(names, sample_deal) }

fn Game.last_event(self, viewer: Name = "onlooker") -> Event {
  @events_seen_by(viewer).last() else panic("a game begins with an event")
}

fn Game.whisper_anything(edit self, name: Name) { @tell(name, :whisper, 12, [:ada, :bert]) }

fn game_at_bidding(names: [Name]) -> Game {
  var game = new_game(names)
  while game.turns.first() is some(name) { game.whisper_anything(name) }
  game
}

test "players take turns in order, and a crowd gets fewer" {
  (count, rounds) = each((1, 4), (2, 4), (3, 3), (4, 3), (5, 2), (6, 2))
  names = List.filled_by(count, i => Name("p{i}"))
  var game = new_game(names)
  for round in 0..rounds {
    for name in names {
      expect game.last_event() == :turn_began(name, rounds - round, 20)
      game.whisper_anything(name)
    }
  }

  expect game.whisper_anything("p0") fails :telling_is_over
}

test "nobody takes another's turn" {
  var game = new_game(["ann", "bob"])
  expect game.whisper_anything("bob") fails :not_your_turn
  expect game.whisper_anything("cy") fails :not_playing
}

test "others see who heard a whisper, but not the catch or the tale" {
  var game = new_game(["ann", "bob"])
  story = Story { caught: 12, tale: Tale { chain: [:ada, :bert], last_fish: 20, length: 30 } }

  game.whisper_anything("ann")
  expect game.events_seen_by("ann").has(:whispered("ann", story))
  expect game.events_seen_by(each("bob", "cy"))[2] == :overheard("ann", [:ada, :bert])

  game.leave("ann")
  expect game.events_seen_by("ann")[2] == :overheard("ann", [:ada, :bert])
}

test "the fish to top is the last one that was shared" {
  var game = new_game(["ann"])
  game.tell("ann", :share, 20, [:ada, :doug])
  game.tell("ann", :whisper, 60, [:ada, :doug])
  game.tell("ann", :share, 1, [:doug, :cora])
  expect game.last_event() == :turn_began("ann", 1, 46)
}

test "Grandfather's tale tops the fish of the very last share" {
  candidates = [Candidate { caught: 12, chain: [:cora, :doug] }]
  var game = Game(["ann"], Deal { ..sample_deal, candidates })
  game.tell("ann", :share, 60, [:ada, :doug])
  game.time_out()
  game.whisper_anything("ann")
  game.tell("ann", :share, 20, [:ada, :doug])
  expect game.last_event()
    == :tale_arrived(Tale { chain: [:cora, :doug], last_fish: 45, length: 51 })
}

test "a player who leaves gives up their turns, and the last one ends the game" {
  var game = new_game(["ann", "bob", "cy"])
  game.leave("bob")
  expect game.event_count() == 2
  game.leave("ann")
  expect game.last_event() is :turn_began("cy", 3, _)
  game.whisper_anything("cy")
  expect game.last_event() is :turn_began("cy", 2, _)
  game.leave("cy")
  expect game.last_event() == :abandoned
  expect game.is_over()
}

test "Grandfather's tale arrives after the last turn, and not before" {
  var game = new_game(["ann"])
  expect game.bid("ann", 12) fails :too_early_to_bid
  tale = Tale { chain: [:ada, :bert, :doug], last_fish: 20, length: 35 }
  expect game_at_bidding(["ann"]).last_event() == :tale_arrived(tale)
}

test "bids are sealed until the last one is in" {
  var game = game_at_bidding(["ann", "bob"])
  game.bid("bob", 12)
  expect game.last_event("bob") == :bid_placed("bob", 12)
  expect game.last_event("ann") == :bid_sealed("bob")
  expect game.bid("bob", 13) fails :already_bid
  expect game.bid("cy", 13) fails :not_playing

  game.bid("ann", 40)
  expect game.last_event() == :bids_opened([("ann", 40), ("bob", 12)])
  expect game.bid("ann", 12) fails :bidding_is_over
}

test "the bids are opened when the only player who hasn't bid leaves" {
  var game = game_at_bidding(["ann", "bob"])
  game.bid("bob", 12)
  game.leave("ann")
  expect game.last_event() == :bids_opened([("bob", 12)])
}

test "when time runs out, a turn is lost or the bids are opened" {
  var game = new_game(["ann", "bob"])
  game.time_out()
  expect game.events[2..] == [:turn_missed("ann"), :turn_began("bob", 4, 20)]

  game = game_at_bidding(["ann", "bob"])
  game.bid("bob", 12)
  game.time_out()
  expect game.last_event() == :bids_opened([("ann", none), ("bob", 12)])
}

test "the tale is unwound one telling at a time, from the last" {
  var game = game_at_bidding(["ann"])
  game.bid("ann", 14)
  for telling in [
    Telling { teller: :doug, habit: :adds_five, heard: 30, said: 35 },
    Telling { teller: :bert, habit: :rounds_to_ten, heard: 24, said: 30 },
    Telling { teller: :ada, habit: :doubles, heard: 12, said: 24 },
  ] {
    expect game.bid("ann", 12) fails :bidding_is_over
    game.time_out()
    expect game.last_event() == :unwound(telling)
  }

  game.time_out()
  expect game.last_event() is :ended(ending) and ending.winners() == ["ann"]
  expect game.is_over()
}

test "the tallest possible tales fit in a number" {
  names: List<Name> = ["a", "b", "c", "d", "e", "f"]
  family = Family { habits: [:tops_last_fish, :adds_a_foot, :rounds_to_feet, :adds_half, :doubles] }
  candidates = [Candidate { caught: 60, chain: [:ada, :doug, :edie] }]
  var game = Game(names, Deal { family, first_fish: 35, candidates })
  while game.turns.first() is some(name) { game.tell(name, :share, 60, Relative.all) }
  expect game.last_event() is :tale_arrived(tale) and 100_000_000 < tale.length < 200_000_000
}

type Person = ann | bob | cy | onlooker

type Move =
  | tell(Person, Voice, caught: Catch, first: Relative, second: Relative)
  | hunch(Person, Relative, Habit)
  | bid(Person, Catch)
  | leave(Person)
  | time_out

// A move that's refused, or whose chain isn't one, does nothing.
fn Game.attempt(edit self, move: Move) {
  match move {
    :tell(person, voice, caught, first, second) => {
      @tell(person.name, voice, caught, Chain.of([first, second]) else return) catch _ {}
    }
    :hunch(person, relative, habit) => @make_hunch(person.name, relative, habit) catch _ {}
    :bid(person, length) => @bid(person.name, length) catch _ {}
    :leave(person) => @leave(person.name)
    :time_out => @time_out()
  }
}

test "whatever players do, the clock is running, and it alone ends the game" (moves: List<Move>) {
  var game = new_game(["ann", "bob", "cy"])
  for move in moves { game.attempt(move) }

  // That's nine turns, the bidding, three tellings and the scores.
  for _ in 0..14 {
    known = game.event_count()
    game.time_out()
    expect game.is_over() or game.time_limit_since(known) is not none
  }

  expect game.is_over()
}

test "nothing that bob sees before the bids open depends on ann's secrets" (
  moves: List<Move>,
  secret: Catch,
  secret_habit: Habit,
) {
  var game = new_game(["ann", "bob"]), twin = new_game(["ann", "bob"])
  for move in moves {
    game.attempt(move)
    twin.attempt(match move {
      :tell(:ann, :whisper, _, first, second) => :tell(:ann, :whisper, secret, first, second)
      :hunch(:ann, relative, _) => :hunch(:ann, relative, secret_habit)
      :bid(:ann, _) => :bid(:ann, secret)
      else => move
    })

    if game.events.any(event => event is :bids_opened(_)) { return }
    expect game.events_seen_by("bob") == twin.events_seen_by("bob")
  }
}

test "a game goes just as it would have without its hunches" (moves: List<Move>) {
  var game = new_game(["ann", "bob"]), twin = new_game(["ann", "bob"])
  for move in moves {
    game.attempt(move)
    if move is not :hunch(_, _, _) { twin.attempt(move) }
  }

  events = game.events.filter(event => event is not :hunch_made(_) | :ended(_))
  expect events == twin.events.filter(event => event is not :ended(_))
  expect game.phase == twin.phase and game.players == twin.players
}
