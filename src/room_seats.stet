// Sitting down at a table, leaving it, and being sent home after a silent hour.
part of room

pub type JoinRefusal = name_taken | table_full

pub fn Room.join(edit self, name: Name) {
  claim succeeds == old (not @guests.has(name) and @guests.size < max_guests)
  claim if succeeds {
    @guests.keys() == (old @guests).keys() + [name]
  } else {
    identical(self, old self)
  }

  claim if succeeds { has_joined(old self, name, self) }
  claim every guest, before in old @guests {
    leaves_room_for_game(before.outbox, @guests[guest].outbox)
  }

  claim if old @game is none { counts_each_line(old self, self) }

  if @guests.has(name) { fail JoinRefusal.name_taken }
  if @guests.size >= max_guests { fail JoinRefusal.table_full }

  // Anyone can take the name of a player who has left, so it doesn't bring their secrets with it.
  if edit @last_game is some(recap) { recap.disown(name) }
  @announce(name, words.arrival(name))
  @guests[name] = Guest {}
  @send(name, words.welcome(name, @guests.keys()))
  @send(name, if @game is none { words.how_to_start } else { words.watching })
}

// Does nothing if the guest has already left.
pub fn Room.leave(edit self, name: Name) {
  claim has_left(old self, name, self)
  claim if old @game is none { counts_each_line(old self, self) }

  if not @guests.has(name) { return }
  @unseat(name)
  if @game is not none { @play((edit game) => game.leave(name)) }
}

fn Room.unseat(edit self, name: Name) {
  claim @guests.keys() == (old @guests).keys().filter(guest => guest != name)
    and not @guests.has(name)
  claim identical(@game, old @game) and @watcher_notices == watcher_notices_after(old self, name)
  claim every guest: Name {
    @dozers.has(guest) == (guest != name and old @dozers.has(guest))
  }

  claim every guest, before in old @guests {
    guest == name
      or @guests.get(guest) == after_announcement(old self, name, words.departure(name), before)
  }

  claim every guest, before in old @guests {
    guest == name or leaves_room_for_game(before.outbox, @guests[guest].outbox)
  }

  @guests.retain((guest, _) => guest != name)
  @dozers.swap_remove(name)
  @announce(name, words.departure(name))
}

// The guest's silent hour has run out. They're sent home as soon as no game is under way.
pub fn Room.doze(edit self, name: Name) {
  require @guests.has(name)
  claim has_dozed(old self, name, self)

  @dozers.add(name)
  if @game is none { @guests[name].send_home() }
}

// The guest has broken their silence. That's too late if they've already been sent home.
pub fn Room.wake(edit self, name: Name) {
  claim @dozers.has(name) == old (@dozers.has(name) and @guests[name].outbox.is_last)
  claim every other: Name {
    other == name or @dozers.has(other) == old @dozers.has(other)
  }

  claim identical(self, Room { ..old self, dozers: @dozers })

  if not @guests[name].outbox.is_last { @dozers.swap_remove(name) }
}

fn Guest.send_home(edit self) { @outbox.add_goodbye(words.idle_too_long) }
