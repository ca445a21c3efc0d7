// One table at the reunion: who sits there, their game, and what each has yet to be sent.
part room_seats, room_notices, room_commands, room_notes, room_game, room_clock
part room_effects, room_secrecy, proofs/room

import ./game { Game, Recap }
import ./name { Name }
import ./narration
import ./outbox { Outbox, leaves_room_for_game }
import ./words

pub const max_guests = 6

data Guest {
  outbox: Outbox = Outbox {},
  notices_between_games: NoticeCount = 0,  // This starts afresh at `who`, and when a game ends.
}

pub type Room {
  guests: Map<Name, Guest> = Map(),
  game: Game? = none,               // A game is dropped as soon as it's over.
  last_game: Recap? = none,         // This is kept from a game's ending until the next begins.
  deadline: MonotonicTime? = none,  // This is set while there's a game.
  dozers: Set<Name> = Set(),        // These guests' silent hour has run out.
  watcher_notices: Size = 0,        // This game's announced arrivals and departures of watchers.
}
  claim @guests.size <= max_guests
  // Each game has ten notices about watchers. Only coming and going spends them, and nothing gives
  // one back until the game is over.
  claim @watcher_notices <= if @game is none { 0 } else { 10 }
  claim every method { @game is none or @watcher_notices >= old @watcher_notices }
  claim every method except [join, try_to_join, leave, unseat, announce] {
    @game is none or @watcher_notices == old @watcher_notices
  }
  // Between games, each guest has 21 lines about coming and going. Only that spends them, and
  // nothing gives one back but the guest's own `who`, in `run`, or the end of a game.
  claim every method except [run, start, begin] {
    if old @game is none {
      every name, before in old @guests {
        not @guests.has(name) or @guests[name].notices_between_games >= before.notices_between_games
      }
    }
  }
  // No run of games keeps an absent guest seated: between games every dozer has been sent home, and
  // only waking in time or leaving stops them being one.
  claim every name in @dozers {
    @guests.has(name) and (@game is not none or @guests[name].outbox.is_last)
  }
  claim every method except [wake] {
    every name in old @dozers { @dozers.has(name) or not @guests.has(name) }
  }
  claim every method except [doze] {
    every name in @dozers { old @dozers.has(name) }
  }
  // Nothing of the last game is left during the next. Until then, only sitting down touches it.
  claim @game is none or @last_game is none
  claim every method except [join, try_to_join] {
    if old @game is none and @game is none { identical(@last_game, old @last_game) }
  }
  // A game always has a deadline. `follow_events` is what gives a new game its first.
  claim every method except [follow_events] {
    if old @has_clock_set() { @has_clock_set() }
  }
  // Nobody can stall a game: the deadline only moves as the game nears its end.
  // The helpers that are let off are checked where they're called.
  claim every method except [begin, make_move, play, follow_events] {
    if old @game is some(before) and @game is some(after) {
      @deadline == old @deadline or after.timeouts_left() < before.timeouts_left()
    }
  }

spec fn Room.has_clock_set(self) -> Bool { (@game is none) == (@deadline is none) }

pub fn Room.new() -> Room {
  claim result.has_clock_set()

  Room {}
}

pub fn Room.is_empty(self) -> Bool { @guests.is_empty() }

pub fn Room.has_output(self, name: Name) -> Bool { not @guests[name].outbox.text.is_empty() }

pub fn Room.take_output(edit self, name: Name) -> Outbox { @guests[name].outbox.drain() }

pub fn Room.send(edit self, name: Name, message: Str) {
  claim has_sent(old self, name, message, self)

  @guests[name].outbox.add(message)
}
