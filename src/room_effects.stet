// What each change to a Room puts in each guest's outbox. The claims in room.stet are stated in
// these terms.
part of room

import ./game { Change, outcome_of }

// One guest has been sent the message, and nothing else has changed.
spec fn has_told(before: Room, name: Name, message: Str, after: Room) -> Bool {
  after.guests.keys() == before.guests.keys()
    and identical(after.game, before.game)
    and before.guests.get(name) is some(outbox)
    and after.guests.get(name) == after_message(outbox, message)
    and every other: Name {
      other == name or after.guests.get(other) == before.guests.get(other)
    }
}

// Each guest has been sent their own view of the game's new events, and nothing else about it.
spec fn has_followed(guests: Map<Name, Outbox>, game: Game, from: Size, room: Room) -> Bool {
  room.guests.keys() == guests.keys()
    and (if game.is_over() {
      room.game is none
    } else {
      room.game is some(kept) and identical(kept, game)
    })
    and every name, before in guests {
      room.guests.has(name) and after_following(before, game, from, name) == room.guests.get(name)
    }
}

// The change has been made, and everyone has been told what they may see of it.
spec fn has_played(before: Room, change: Change, after: Room) -> Bool {
  before.game is some(game)
    and outcome_of(game, change) is some(outcome)
    and has_followed(before.guests, outcome.game, game.event_count(), after)
}

// A move is played, or else only the guest who tried it is told why not.
spec fn has_moved(before: Room, name: Name, change: Change, after: Room) -> Bool {
  game = before.game else return has_told(before, name, words.no_game, after)
  outcome = outcome_of(game, change) else return false
  if outcome.refusal is some(refusal) {
    has_told(before, name, words.explain_refusal(refusal), after)
  } else {
    has_played(before, change, after)
  }
}

// Anyone can come and go as often as they like, so that mustn't cut a guest off, or take the last
// 32 KB of their outbox. That's enough for the text of several games.
spec fn leaves_room_for_game(before: Outbox, after: Outbox) -> Bool {
  after.is_last == before.is_last
    and after.text.size <= max(before.text.size, max_outbox_size - (32 << 10))
}

spec fn has_joined(before: Room, name: Name, after: Room) -> Bool {
  identical(after.game, before.game)
    and after_message(Outbox {}, words.welcome(name, after.guests.keys())) is some(welcomed)
    and after.guests.get(name) == after_message(
      welcomed,
      if after.game is none { words.how_to_start } else { words.watching },
    )
    and every guest, outbox in before.guests {
      after.guests.get(guest) == after_notice(outbox, words.arrival(name))
    }
}

spec fn has_left(before: Room, name: Name, after: Room) -> Bool {
  if not before.guests.has(name) { return identical(after, before) }
  rest = without_guest(before, name) else return false
  if rest.game is none { identical(after, rest) } else { has_played(rest, :leave(name), after) }
}

// What a guest's outbox holds once they've been told of the game's new events.
spec fn after_following(before: Outbox, game: Game, from: Size, viewer: Name) -> Outbox? {
  told = try after_news(before, game, from, viewer)
  if game.is_over() { after_notice(told, words.how_to_start) } else { told }
}

// Proofs only need these three to be the same for the same arguments, so they needn't read the
// words.
spec fn after_message(before: Outbox, message: Str) -> Outbox? {
  opaque
  with_message(before, message)
}

spec fn after_notice(before: Outbox, notice: Str) -> Outbox? {
  opaque
  with_notice(before, notice)
}

spec fn after_news(before: Outbox, game: Game, from: Size, viewer: Name) -> Outbox? {
  opaque
  with_news(before, game, from, viewer)
}

// A claim can't call a method that edits, so these call it on a copy. Their results are optional
// because a proof then takes a call that doesn't return as none.
fn with_message(before: Outbox, message: Str) -> Outbox? {
  var outbox = copy before
  outbox.add(message)
  outbox
}

fn with_notice(before: Outbox, notice: Str) -> Outbox? {
  var outbox = copy before
  outbox.add_notice(notice)
  outbox
}

fn with_news(before: Outbox, game: Game, from: Size, viewer: Name) -> Outbox? {
  before.with_events(game.events_seen_by(viewer, from), viewer)
}

fn without_guest(before: Room, name: Name) -> Room? {
  var room = copy before
  room.unseat(name)
  room
}

fn new_game(players: [Name], deal: Deal) -> Game? { Game(players, deal) }
