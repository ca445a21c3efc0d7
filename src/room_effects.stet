// What each change to a Room puts in each guest's outbox. The claims of Room's methods are stated
// in these terms.
part of room

import ./game { Change, has_disowned, is_kept_as, outcome_of }

// One guest has been sent the message, and nothing else has changed.
spec fn has_sent(before: Room, name: Name, message: Str, after: Room) -> Bool {
  after.guests.keys() == before.guests.keys()
    and identical(after.game, before.game)
    and identical(after.last_game, before.last_game)
    and identical(after.dozers, before.dozers)
    and after.watcher_notices == before.watcher_notices
    and before.guests.get(name) is some(guest)
    and after.guests.get(name) == after_message(guest, message)
    and every other: Name {
      other == name or after.guests.get(other) == before.guests.get(other)
    }
}

// One guest has been told who is at the table, and their count of notices starts afresh.
spec fn has_listed_guests(before: Room, name: Name, after: Room) -> Bool {
  after.guests.keys() == before.guests.keys()
    and identical(after, Room { ..before, guests: after.guests })
    and before.guests.get(name) is some(guest)
    and after_message(guest, words.guest_list(before.guests.keys())) is some(told)
    and after.guests.get(name) == Guest { ..told, notices_between_games: 0 }
    and every other: Name {
      other == name or after.guests.get(other) == before.guests.get(other)
    }
}

// Each guest has been sent their own view of the game's new events, and nothing else about it.
spec fn has_followed(before: Room, game: Game, from: Size, after: Room) -> Bool {
  after.guests.keys() == before.guests.keys()
    and identical(after.dozers, before.dozers)
    and is_kept_as(game, after.last_game)
    and (if game.is_over() {
      after.game is none
    } else {
      after.game is some(kept)
        and identical(kept, game)
        and after.watcher_notices == before.watcher_notices
    })
    and every name, guest in before.guests {
      after.guests.has(name)
        and after_following(guest, game, from, name, before.dozers.has(name))
          == after.guests.get(name)
    }
}

// The change has been made, and everyone has been told what they may see of it.
spec fn has_played(before: Room, change: Change, after: Room) -> Bool {
  before.game is some(game)
    and outcome_of(game, change) is some(outcome)
    and has_followed(before, outcome.game, game.event_count(), after)
}

// A move is played, or else only the guest who tried it is told why not.
spec fn has_moved(before: Room, name: Name, change: Change, after: Room) -> Bool {
  game = before.game else return has_sent(before, name, words.no_game, after)
  outcome = outcome_of(game, change) else return false
  if outcome.refusal is some(refusal) {
    has_sent(before, name, words.explain_refusal(refusal), after)
  } else {
    has_played(before, change, after)
  }
}

// Everyone is dealt in but the dozers, and a dozer can't start a game.
spec fn has_started(before: Room, starter: Name, after: Room) -> Bool {
  if before.game is not none {
    return has_sent(before, starter, words.game_under_way, after)
  }

  if before.dozers.has(starter) { return identical(after, before) }
  if before.guests.has(starter) {
    after.game is some(game) and every name: Name {
      game.has_player(name) == (before.guests.has(name) and not before.dozers.has(name))
    }
  }
}

// Each guest who stayed has been sent nothing, or else their count of notices has gone up.
spec fn counts_each_line(before: Room, after: Room) -> Bool {
  every name, one in before.guests {
    if after.guests.get(name) is some(other) {
      other.outbox.text == one.outbox.text
        or other.notices_between_games == one.notices_between_games + 1
    }
  }
}

spec fn is_watcher(room: Room, name: Name) -> Bool {
  room.game is some(game) and not game.has_player(name)
}

// What becomes of a guest when another has come or gone. During a game, only a watcher can go
// unannounced, and only after its first ten notices about watchers.
spec fn after_announcement(room: Room, name: Name, notice: Str, before: Guest) -> Guest? {
  if room.game is none {
    after_counting(before, notice)
  } else if is_watcher(room, name) and room.watcher_notices >= 10 {
    before
  } else {
    after_notice(before, notice)
  }
}

// Between games, a guest is told of the first twenty, and hears another line in place of the 21st.
spec fn after_counting(before: Guest, notice: Str) -> Guest? {
  told = try match before.notices_between_games {
    0..=19 => after_notice(before, notice)
    20 => after_notice(before, words.more_notices)
    else => return before
  }

  Guest { ..told, notices_between_games: before.notices_between_games + 1 }
}

spec fn watcher_notices_after(room: Room, name: Name) -> Int {
  if is_watcher(room, name) { min(room.watcher_notices + 1, 10) } else { room.watcher_notices }
}

spec fn has_joined(before: Room, name: Name, after: Room) -> Bool {
  identical(after.game, before.game)
    and has_disowned(before.last_game, name, after.last_game)
    and identical(after.dozers, before.dozers)
    and after.watcher_notices == watcher_notices_after(before, name)
    and after_message(Guest {}, words.welcome(name, after.guests.keys())) is some(welcomed)
    and after.guests.get(name) == after_message(
      welcomed,
      if after.game is none { words.how_to_start } else { words.watching },
    )
    and every other, guest in before.guests {
      after.guests.get(other) == after_announcement(before, name, words.arrival(name), guest)
    }
}

spec fn has_left(before: Room, name: Name, after: Room) -> Bool {
  if not before.guests.has(name) { return identical(after, before) }
  rest = without_guest(before, name) else return false
  if rest.game is none { identical(after, rest) } else { has_played(rest, :leave(name), after) }
}

// During a game the guest is only marked, and nobody is told anything. Otherwise they're sent home.
spec fn has_dozed(before: Room, name: Name, after: Room) -> Bool {
  after.guests.keys() == before.guests.keys()
    and identical(after.game, before.game)
    and identical(after.last_game, before.last_game)
    and (every guest: Name {
      after.dozers.has(guest) == (guest == name or before.dozers.has(guest))
    })
    and every other, guest in before.guests {
      after.guests.get(other)
        == if other == name and before.game is none { after_dozing(guest) } else { guest }
    }
}

// What becomes of a guest once they've been told of the game's new events. A dozer hears all of
// them, and is only sent home once the game is over.
spec fn after_following(
  before: Guest,
  game: Game,
  from: Size,
  viewer: Name,
  is_dozer: Bool,
) -> Guest? {
  told = try after_news(before, game, from, viewer)
  if game.is_over() { after_clearing_up(told, is_dozer) } else { told }
}

spec fn after_clearing_up(before: Guest, is_dozer: Bool) -> Guest? {
  reminded = try after_notice(before, words.how_to_start)
  afresh = Guest { ..reminded, notices_between_games: 0 }
  if is_dozer { after_dozing(afresh) } else { afresh }
}

spec fn after_dozing(before: Guest) -> Guest? {
  told = try after_message(before, words.idle_too_long)
  Guest { ..told, outbox: Outbox { ..told.outbox, is_last: true } }
}

// Proofs only need these three to be the same for the same arguments, so they needn't read the
// words.
spec fn after_message(before: Guest, message: Str) -> Guest? {
  opaque
  with_message(before, message)
}

spec fn after_notice(before: Guest, notice: Str) -> Guest? {
  opaque
  with_notice(before, notice)
}

spec fn after_news(before: Guest, game: Game, from: Size, viewer: Name) -> Guest? {
  opaque
  with_news(before, game, from, viewer)
}

// A claim can't call a method that edits, so these call it on a copy. Their results are optional
// because a proof then takes a call that doesn't return as none.
fn with_message(before: Guest, message: Str) -> Guest? {
  var guest = copy before
  guest.outbox.add(message)
  guest
}

fn with_notice(before: Guest, notice: Str) -> Guest? {
  var guest = copy before
  guest.outbox.add_unless_behind(notice)
  guest
}

fn with_news(before: Guest, game: Game, from: Size, viewer: Name) -> Guest? {
  before.with_events(game.events_seen_by(viewer, from), viewer)
}

fn without_guest(before: Room, name: Name) -> Room? {
  var room = copy before
  room.unseat(name)
  room
}

fn new_game(players: [Name], deal: Deal) -> Game? { Game(players, deal) }
