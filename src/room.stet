// One table at the reunion: who sits there, their game, and what each has yet to be sent.
part room_seats, room_notices
part room_effects, room_secrecy, proofs/room

import random
import ./command { Command }
import ./deal { Deal }
import ./event { Event }
import ./game { Game, Recap, Refusal }
import ./name { Name }
import ./narration
import ./outbox { Outbox, leaves_room_for_game }
import ./words

pub const max_guests = 6

data Guest {
  outbox: Outbox = Outbox {},
  notices_between_games: NoticeCount = 0,  // This starts afresh at `who`, and when a game ends.
}

pub type Room {
  guests: Map<Name, Guest> = Map(),
  game: Game? = none,               // A game is dropped as soon as it's over.
  last_game: Recap? = none,         // This is kept from a game's ending until the next begins.
  deadline: MonotonicTime? = none,  // This is set while there's a game.
  dozers: Set<Name> = Set(),        // These guests' silent hour has run out.
  watcher_notices: Size = 0,        // This game's announced arrivals and departures of watchers.
}
  claim @guests.size <= max_guests
  // Each game has ten notices about watchers. Only coming and going spends them, and nothing gives
  // one back until the game is over.
  claim @watcher_notices <= if @game is none { 0 } else { 10 }
  claim every method { @game is none or @watcher_notices >= old @watcher_notices }
  claim every method except [join, try_to_join, leave, unseat, announce] {
    @game is none or @watcher_notices == old @watcher_notices
  }
  // Between games, each guest has 21 lines about coming and going. Only that spends them, and
  // nothing gives one back but the guest's own `who`, in `run`, or the end of a game.
  claim every method except [run, start, begin] {
    if old @game is none {
      every name, before in old @guests {
        not @guests.has(name) or @guests[name].notices_between_games >= before.notices_between_games
      }
    }
  }
  // No run of games keeps an absent guest seated: between games every dozer has been sent home, and
  // only waking in time or leaving stops them being one.
  claim every name in @dozers {
    @guests.has(name) and (@game is not none or @guests[name].outbox.is_last)
  }
  claim every method except [wake] {
    every name in old @dozers { @dozers.has(name) or not @guests.has(name) }
  }
  claim every method except [doze] {
    every name in @dozers { old @dozers.has(name) }
  }
  // Nothing of the last game is left during the next. Until then, only sitting down touches it.
  claim @game is none or @last_game is none
  claim every method except [join, try_to_join] {
    if old @game is none and @game is none { identical(@last_game, old @last_game) }
  }
  // A game always has a deadline. `follow_events` is what gives a new game its first.
  claim every method except [follow_events] {
    if old @has_clock_set() { @has_clock_set() }
  }
  // Nobody can stall a game: the deadline only moves as the game nears its end.
  // The helpers that are let off are checked where they're called.
  claim every method except [begin, make_move, play, follow_events] {
    if old @game is some(before) and @game is some(after) {
      @deadline == old @deadline or after.timeouts_left() < before.timeouts_left()
    }
  }

spec fn Room.has_clock_set(self) -> Bool { (@game is none) == (@deadline is none) }

pub fn Room.new() -> Room {
  claim result.has_clock_set()

  Room {}
}

pub fn Room.is_empty(self) -> Bool { @guests.is_empty() }

pub fn Room.run(edit self, name: Name, command: Command) {
  claim match command {
    :tell(voice, caught, chain) =>
      has_moved(old self, name, :tell(name, voice, caught, chain), self)
    :hunch(relative, habit) => has_moved(old self, name, :hunch(name, relative, habit), self)
    :bid(length) => has_moved(old self, name, :bid(name, length), self)
    :join(_, _) => has_sent(old self, name, words.already_seated, self)
    :start => has_started(old self, name, self)
    :help => has_sent(old self, name, words.help(), self)
    :who => has_listed_guests(old self, name, self)
    :notes => if old @game is some(game) {
      has_sent(old self, name, narration.notes(game.events_seen_by(name), name), self)
    } else if old @last_game is some(recap) {
      has_sent(old self, name, narration.notes_on_last_game(recap.events_seen_by(name), name), self)
    } else {
      has_sent(old self, name, words.no_game, self)
    }
    :quit => identical(@game, old @game)
  }

  claim if command is :hunch(_, _) | :notes { @deadline == old @deadline }
  claim if old @game is none and @game is none and old @guests.has(name) {
    every guest, before in old @guests {
      @guests[guest].notices_between_games
        == if guest == name and command is :who { 0 } else { before.notices_between_games }
    }
  }

  match command {
    :join(_, _) => @send(name, words.already_seated)
    :start => @start(name)
    :tell(voice, caught, chain) =>
      @make_move(name, (edit game) => game.tell(name, voice, caught, chain))
    :hunch(relative, habit) =>
      @make_move(name, (edit game) => game.make_hunch(name, relative, habit))
    :bid(length) => @make_move(name, (edit game) => game.bid(name, length))
    :notes => @show_notes(name)
    :help => @send(name, words.help())
    :who => {
      @send(name, words.guest_list(@guests.keys()))
      @guests[name].notices_between_games = 0
    }
    :quit => @guests[name].outbox.add_goodbye(words.farewell)
  }
}

fn Room.start(edit self, starter: Name) {
  if @game is not none { return @send(starter, words.game_under_way) }

  // Between games, a dozer has a seat only until their goodbye has been sent.
  if @dozers.has(starter) { return }
  var rng = random.new(Random.bytes(8).load_le64(0))
  var players = @guests.keys().filter(name => not @dozers.has(name))
  rng.shuffle(edit players)
  prove if @guests.has(starter) { players.has(starter) }
  prove every name: Name {
    players.has(name) == (@guests.has(name) and not @dozers.has(name))
  }

  @begin(players, Deal.draw(edit rng))
}

fn Room.begin(edit self, players: [Name], deal: Deal) {
  claim @has_clock_set()
  claim players.is_empty()
    or (@game is some(game) and every name: Name { game.has_player(name) == players.has(name) })
  claim new_game(players, deal) is some(game) and has_followed(old self, game, 0, self)

  @last_game = none
  @game = Game(players, deal)
  @follow_events(from: 0)
}

fn Room.show_notes(edit self, name: Name) {
  if @game is some(game) {
    @send(name, narration.notes(game.events_seen_by(name), name))
  } else if @last_game is some(recap) {
    @send(name, narration.notes_on_last_game(recap.events_seen_by(name), name))
  } else {
    @send(name, words.no_game)
  }
}

pub fn Room.is_overdue(self, now: MonotonicTime) -> Bool {
  @deadline is some(deadline) and now >= deadline
}

// Moves the game on if its time has run out.
pub fn Room.check_clock(edit self) {
  // Nobody loses a turn or a bid before the deadline.
  claim identical(self, old self)
    or (old @deadline is some(deadline) and any Clock.monotonic returned now { now >= deadline })
  claim identical(self, old self) or has_played(old self, :time_out, self)

  if @is_overdue(Clock.monotonic()) { @time_out() }
}

fn Room.time_out(edit self) {
  claim has_played(old self, :time_out, self)

  @play((edit game) => game.time_out())
}

// Makes a guest's move, or tells them why they can't.
fn Room.make_move(edit self, name: Name, move: fn(edit Game) fails Refusal) {
  if @game is none { return @send(name, words.no_game) }
  @play(move) catch refusal { @send(name, words.explain_refusal(refusal)) }
}

// Changes the game that's under way, and tells everyone what came of it.
fn Room.play<E>(edit self, change: fn(edit Game) fails E) {
  edit game = @game else panic("a game is under way")
  known = game.event_count()
  change(edit game)
  @follow_events(from: known)
}

// Tells each guest what they may see of the game's new events, and sets the clock by those.
fn Room.follow_events(edit self, from: Size) {
  claim old @game is some(game) and has_followed(old self, game, from, self)

  // The deadline only moves when the game moves on.
  claim @deadline == old @deadline
    or @game is none
    or (@game is some(game) and game.restarted_clock(from))

  // Each turn, the bidding and each pause get their whole time, counted from now.
  claim if @game is some(game) and game.time_limit_since(from) is some(limit) {
    last Clock.monotonic returned now and @deadline == now + limit
  }

  game = @game else panic("a game is under way")
  narrate_to(edit @guests, game, from)
  if game.time_limit_since(from) is some(limit) { @deadline = Clock.monotonic() + limit }
  if game.is_over() { @clear_up_after_game() }
}

// Keeps the game to look back on, sends the dozers home, and starts every count of notices afresh.
fn Room.clear_up_after_game(edit self) {
  claim @guests.keys() == (old @guests).keys()
  claim every name, before in old @guests {
    after_clearing_up(before, @dozers.has(name)) == @guests[name]
  }

  game = @game else panic("a game has just ended")
  for name, edit guest in @guests {
    guest.outbox.add_unless_behind(words.how_to_start)
    guest.notices_between_games = 0
    if @dozers.has(name) { guest.send_home() }
  }

  @last_game = game.recap()
  @game = none
  @deadline = none
  @watcher_notices = 0
}

fn narrate_to(edit guests: Map<Name, Guest>, game: Game, from: Size) {
  claim guests.keys() == (old guests).keys()
  claim every name, before in old guests { after_news(before, game, from, name) == guests[name] }

  for name, edit guest in guests {
    guest = guest.with_events(game.events_seen_by(name, from), name)
  }
}

pub fn Room.has_output(self, name: Name) -> Bool { not @guests[name].outbox.text.is_empty() }

pub fn Room.take_output(edit self, name: Name) -> Outbox { @guests[name].outbox.drain() }

pub fn Room.send(edit self, name: Name, message: Str) {
  claim has_sent(old self, name, message, self)

  @guests[name].outbox.add(message)
}

fn Guest.with_events(take self, events: [Event], viewer: Name) -> Guest {
  for event in events { @outbox.add(narration.narrate(event, viewer)) }
  self
}
