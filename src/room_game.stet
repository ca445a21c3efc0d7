// A table's game: starting it, telling each guest what happens, and clearing up afterward.
part of room

import random
import ./deal { Deal }
import ./event { Event }

fn Room.start(edit self, starter: Name) {
  if @game is not none { return @send(starter, words.game_under_way) }

  // Between games, a dozer has a seat only until their goodbye has been sent.
  if @dozers.has(starter) { return }
  var rng = random.new(Random.bytes(8).load_le64(0))
  var players = @guests.keys().filter(name => not @dozers.has(name))
  rng.shuffle(edit players)
  prove if @guests.has(starter) { players.has(starter) }
  prove every name: Name {
    players.has(name) == (@guests.has(name) and not @dozers.has(name))
  }

  @begin(players, Deal.draw(edit rng))
}

fn Room.begin(edit self, players: [Name], deal: Deal) {
  claim @has_clock_set()
  claim players.is_empty()
    or (@game is some(game) and every name: Name { game.has_player(name) == players.has(name) })
  claim new_game(players, deal) is some(game) and has_followed(old self, game, 0, self)

  @last_game = none
  @game = Game(players, deal)
  @follow_events(from: 0)
}

// Changes the game that's under way, and tells everyone what came of it.
fn Room.play<E>(edit self, change: fn(edit Game) fails E) {
  edit game = @game else panic("a game is under way")
  known = game.event_count()
  change(edit game)
  @follow_events(from: known)
}

// Tells each guest what they may see of the game's new events, and sets the clock by those.
fn Room.follow_events(edit self, from: Size) {
  claim old @game is some(game) and has_followed(old self, game, from, self)

  // The deadline only moves when the game moves on.
  claim @deadline == old @deadline
    or @game is none
    or (@game is some(game) and game.restarted_clock(from))

  // Each turn, the bidding and each pause get their whole time, counted from now.
  claim if @game is some(game) and game.time_limit_since(from) is some(limit) {
    last Clock.monotonic returned now and @deadline == now + limit
  }

  game = @game else panic("a game is under way")
  narrate_to(edit @guests, game, from)
  if game.time_limit_since(from) is some(limit) { @deadline = Clock.monotonic() + limit }
  if game.is_over() { @clear_up_after_game() }
}

fn narrate_to(edit guests: Map<Name, Guest>, game: Game, from: Size) {
  claim guests.keys() == (old guests).keys()
  claim every name, before in old guests { after_news(before, game, from, name) == guests[name] }

  for name, edit guest in guests {
    guest = guest.with_events(game.events_seen_by(name, from), name)
  }
}

fn Guest.with_events(take self, events: [Event], viewer: Name) -> Guest {
  for event in events { @outbox.add(narration.narrate(event, viewer)) }
  self
}

// Keeps the game to look back on, and readies the table for the next.
fn Room.clear_up_after_game(edit self) {
  game = @game else panic("a game has just ended")
  clear_up_guests(edit @guests, @dozers)
  @last_game = game.recap()
  @game = none
  @deadline = none
  @watcher_notices = 0
}

fn clear_up_guests(edit guests: Map<Name, Guest>, dozers: Set<Name>) {
  claim guests.keys() == (old guests).keys()
  claim every name, before in old guests {
    after_clearing_up(before, dozers.has(name)) == guests[name]
  }

  for name, edit guest in guests {
    guest.outbox.add_unless_behind(words.how_to_start)
    guest.notices_between_games = 0
    if dozers.has(name) { guest.send_home() }
  }
}
