// Proves that the text which a guest is sent doesn't depend on what's kept from them. Each function
// here takes two rooms that look alike to one viewer, does the same kind of thing in both, and
// shows that they still look alike. Nothing calls them. Add one for each new way to change a Room.
part of room

import ./game { announce_the_same, changes_look_alike, look_alike, recaps_look_alike, start_alike }

// The viewer has been sent the same text, though the games may hold different secrets.
pub spec fn rooms_look_alike(a: Room, b: Room, viewer: Name) -> Bool {
  a.guests.keys() == b.guests.keys()
    and a.guests.get(viewer) == b.guests.get(viewer)
    and a.dozers.has(viewer) == b.dozers.has(viewer)
    and a.watcher_notices == b.watcher_notices
    and recaps_look_alike(a.last_game, b.last_game, viewer)
    and match (a.game, b.game) {
      (some(one), some(other)) => look_alike(one, other, viewer)
      (none, none) => true
      else => false
    }
}

// The two changes differ only in secrets, and whatever they cause to be announced is the same.
pub spec fn hide_the_difference(
  a: Room,
  b: Room,
  one: Change,
  other: Change,
  viewer: Name,
) -> Bool {
  if a.game is some(left) and b.game is some(right) {
    changes_look_alike(left, right, one, other, viewer)
      and if outcome_of(left, one) is some(first) and outcome_of(right, other) is some(second) {
        announce_the_same(first.game, second.game)
      }
  }
}

// The two deals may have any habits, and any fish for Grandfather.
pub fn beginning_keeps_secrets(
  edit a: Room,
  edit b: Room,
  players: [Name],
  deal: Deal,
  other: Deal,
  viewer: Name,
) -> ProofOnly<Bool> fails nothing {
  proved require rooms_look_alike(a, b, viewer)
  proved require not players.is_empty() and deal.first_fish == other.first_fish
  claim result

  a.begin(players, deal)
  b.begin(players, other)

  // The two games start out alike, so their openings read the same.
  proof start_alike(players, deal, other, viewer)
  proof if new_game(players, deal) is some(left) and new_game(players, other) is some(right) {
    follow_alike(old a, old b, left, right, 0, a, b, viewer)
  }

  proof_only(rooms_look_alike(a, b, viewer))
}

// This covers whispers, shares, hunches and bids, whether they're played or refused.
pub fn move_keeps_secrets(
  edit a: Room,
  edit b: Room,
  name: Name,
  one: Command,
  other: Command,
  viewer: Name,
) -> ProofOnly<Bool> fails nothing {
  proved require rooms_look_alike(a, b, viewer)
  proved require change_for(name, one) is some(first)
    and change_for(name, other) is some(second)
    and hide_the_difference(a, b, first, second, viewer)
  claim result

  a.run(name, one)
  b.run(name, other)
  proof if change_for(name, one) is some(first) and change_for(name, other) is some(second) {
    move_alike(old a, old b, name, first, second, a, b, viewer)
  }

  proof_only(rooms_look_alike(a, b, viewer))
}

spec fn change_for(name: Name, command: Command) -> Change? {
  match command {
    :tell(voice, caught, chain) => :tell(name, voice, caught, chain)
    :hunch(relative, habit) => :hunch(name, relative, habit)
    :bid(length) => :bid(name, length)
    else => none
  }
}

pub fn notes_keep_secrets(edit a: Room, edit b: Room, name: Name, viewer: Name) -> ProofOnly<Bool>
    fails nothing {
  proved require rooms_look_alike(a, b, viewer)
  claim result

  proof if a.game is some(left) and b.game is some(right) {
    show_the_same_events(left, right, viewer, 0)
  }

  proof if a.last_game is some(left) and b.last_game is some(right) {
    recap_the_same_events(left, right, viewer)
  }

  a.run(name, :notes)
  b.run(name, :notes)
  proof_only(rooms_look_alike(a, b, viewer))
}

// A `start` that isn't refused draws a deal and calls `begin`, which is covered above.
pub fn other_commands_keep_secrets(
  edit a: Room,
  edit b: Room,
  name: Name,
  command: Command,
  viewer: Name,
) -> ProofOnly<Bool> fails nothing {
  proved require rooms_look_alike(a, b, viewer)
  proved require command is not :tell(_, _, _) | :hunch(_, _) | :bid(_) | :notes
  proved require command is not :start or a.game is not none
  claim result

  a.run(name, command)
  b.run(name, command)

  // Taking one command at a time keeps the search short.
  prove a.guests.get(viewer) == b.guests.get(viewer) by { cases command }
  proof_only(rooms_look_alike(a, b, viewer))
}

pub fn timeout_keeps_secrets(edit a: Room, edit b: Room, viewer: Name) -> ProofOnly<Bool>
    fails nothing {
  proved require rooms_look_alike(a, b, viewer)
  proved require hide_the_difference(a, b, :time_out, :time_out, viewer)
  claim result

  a.time_out()
  b.time_out()
  proof play_alike(old a, old b, :time_out, :time_out, a, b, viewer)
  proof_only(rooms_look_alike(a, b, viewer))
}

pub fn joining_keeps_secrets(
  edit a: Room,
  edit b: Room,
  name: Name,
  viewer: Name,
) -> ProofOnly<Bool> fails nothing {
  proved require rooms_look_alike(a, b, viewer)
  claim result

  prove a.guests.size == b.guests.size and a.guests.has(name) == b.guests.has(name)
  one = a.try_to_join(name)
  other = b.try_to_join(name)
  prove one == other
  prove a.guests.keys() == b.guests.keys()
  prove a.guests.get(viewer) == b.guests.get(viewer) by { cases viewer == name }
  proof_only(one == other and rooms_look_alike(a, b, viewer))
}

fn Room.try_to_join(edit self, name: Name) -> JoinRefusal? {
  @join(name) catch refusal { return refusal }
  none
}

pub fn leaving_keeps_secrets(
  edit a: Room,
  edit b: Room,
  name: Name,
  viewer: Name,
) -> ProofOnly<Bool> fails nothing {
  proved require rooms_look_alike(a, b, viewer)
  proved require hide_the_difference(a, b, :leave(name), :leave(name), viewer)
  claim result

  a.leave(name)
  b.leave(name)
  proof if (old a).guests.has(name) { leave_alike(old a, old b, name, a, b, viewer) }
  proof_only(rooms_look_alike(a, b, viewer))
}

pub fn dozing_keeps_secrets(edit a: Room, edit b: Room, name: Name, viewer: Name) -> ProofOnly<Bool>
    fails nothing {
  proved require rooms_look_alike(a, b, viewer)
  claim result

  a.doze(name)
  b.doze(name)
  proof_only(rooms_look_alike(a, b, viewer))
}

pub fn waking_keeps_secrets(edit a: Room, edit b: Room, name: Name, viewer: Name) -> ProofOnly<Bool>
    fails nothing {
  proved require rooms_look_alike(a, b, viewer)
  claim result

  a.wake(name)
  b.wake(name)
  proof_only(rooms_look_alike(a, b, viewer))
}

// This is how a line that isn't a command is answered.
pub fn sending_keeps_secrets(
  edit a: Room,
  edit b: Room,
  name: Name,
  message: Str,
  viewer: Name,
) -> ProofOnly<Bool> fails nothing {
  proved require rooms_look_alike(a, b, viewer)
  claim result

  a.send(name, message)
  b.send(name, message)
  proof_only(rooms_look_alike(a, b, viewer))
}

pub fn output_keeps_secrets(edit a: Room, edit b: Room, name: Name, viewer: Name) -> ProofOnly<Bool>
    fails nothing {
  proved require rooms_look_alike(a, b, viewer)
  claim result

  (one, other) = (a.take_output(name), b.take_output(name))
  proof_only((name != viewer or one == other) and rooms_look_alike(a, b, viewer))
}
