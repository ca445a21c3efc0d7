// Who hears that a guest has come or gone. A flood of such notices would bury a prompt or an
// ending, so a game has one limit for the table, on those about watchers, and between games each
// guest has their own.
part of room

const max_watcher_notices = 10
const max_notices_between_games = 20

// The last of these is the line that says there are more.
type NoticeCount = Int where 0 <= it <= max_notices_between_games + 1

// Tells everyone that the named guest has come or gone, unless they've had enough of that.
fn Room.announce(edit self, name: Name, notice: Str) {
  claim @guests.keys() == (old @guests).keys()
    and @watcher_notices == watcher_notices_after(old self, name)
  claim identical(self, Room { ..old self, guests: @guests, watcher_notices: @watcher_notices })
  claim every guest, before in old @guests {
    after_announcement(old self, name, notice, before) == @guests[guest]
  }

  claim every guest, before in old @guests {
    leaves_room_for_game(before.outbox, @guests[guest].outbox)
  }

  if @game is some(game) {
    if not game.has_player(name) {
      if @watcher_notices >= max_watcher_notices { return }
      @watcher_notices += 1
    }

    for _, edit guest in @guests { guest.outbox.add_unless_behind(notice) }
  } else {
    for _, edit guest in @guests { guest.hear_between_games(notice) }
  }
}

// A notice counts even if the guest is too far behind to be sent it.
fn Guest.hear_between_games(edit self, notice: Str) {
  if @notices_between_games > max_notices_between_games { return }
  is_one_too_many = @notices_between_games == max_notices_between_games
  @outbox.add_unless_behind(if is_one_too_many { words.more_notices } else { notice })
  @notices_between_games += 1
}
