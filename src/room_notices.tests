// The limits on notices of coming and going, and what happens to a guest who falls behind.
import random
import ./outbox { max_outbox_size }

// Anyone but Ann may come or go at any time, so a player can come back to watch, and a table can be
// full. What Ann hears of a game is compared with a copy of the table that no watcher visits.
test "a game's first ten watcher notices are heard, with all of the game, and no more" (seed: u64) {
  names: List<Name> = ["bob", "cy", "di", "eve", "fay", "gus"]
  var rng = random.new(seed), room = Room()
  room.join("ann")
  for _ in 0..3 {
    for _ in 0..rng.below(15) {
      _ = room.take_output("ann")
      notice = room.come_or_go(names[rng.below(names.size)])
      expect room.take_output("ann").text == notice
    }

    room.run("ann", :start)
    _ = room.take_output("ann")
    var players = Set.of(room.guests.keys()), unvisited = copy room, watcher_lines = 0
    visits_per_turn = rng.below(6)
    while room.game is not none {
      var notice = ""
      name = names[rng.below(names.size)]
      if rng.below(visits_per_turn + 1) == 0 {
        room.time_out()
        unvisited.time_out()
      } else if players.swap_remove(name) {
        room.leave(name)
        unvisited.leave(name)
        expect room.guests["ann"].outbox.text.starts_with("{name} has gone home.\n")
      } else {
        line = room.come_or_go(name)
        if not line.is_empty() { watcher_lines += 1 }
        if watcher_lines <= 10 { notice = line }
      }

      expect room.take_output("ann").text == notice + unvisited.take_output("ann").text
    }
  }
}

// Everyone reads at once, so nobody is ever behind. `counts` has the comings and goings between
// games since each guest sat down, typed `who` or saw a game end.
test "between games each guest hears of twenty comings and goings, and one line for the rest" (
  seed: u64,
) {
  names: List<Name> = ["ann", "bob", "cy", "di", "eve", "fay", "gus"]
  lines = ["who", "who", "help", "notes", "woh", "bid 1", "join porch zed", "start"]
  var rng = random.new(seed), room = Room(), counts = Map<Name, Int>()
  for _ in 0..300 {
    // Ann and Bob seldom leave, so their counts run high.
    name = names[if rng.below(10) == 0 { rng.below(2) } else { rng.between(2, 6) }]
    was_in_game = room.game is not none
    if counts.has(name) and rng.below(6) == 0 {
      line = lines[rng.below(lines.size)]
      room.enter(name, line)
      if line == "who" { counts[name] = 0 }
    } else if was_in_game and rng.below(2) == 0 {
      room.time_out()
    } else {
      notice = room.come_or_go(name)
      if notice.is_empty() { continue }
      counts.swap_remove(name)
      for guest, edit count in counts {
        heard = room.take_output(guest).text
        if was_in_game {
          expect not heard.contains("People keep")
          continue
        }

        count += 1
        expect heard == match count {
          1..=20 => notice
          21 => "People keep coming and going. To see who's here, type: who\n"
          else => ""
        }
      }

      if room.guests.has(name) { counts[name] = 0 }
    }

    _ = room.take_all()
    if was_in_game and room.game is none {
      for _, edit count in counts { count = 0 }
    }
  }
}

test "a guest who reads nothing is cut off, and the others aren't" {
  var room = Room()
  room.join("ann")
  room.join("bob")
  for _ in 0..30 {
    room.run("bob", :start)
    while room.game is not none { room.time_out() }
    expect not room.take_output("bob").is_last
  }

  outbox = room.take_output("ann")
  expect outbox.is_last
  expect outbox.text.ends_with("\nYou fell too far behind. Goodbye.\n")
  expect outbox.text.size < max_outbox_size + 100
}

test "a guest who is 32 KB behind misses notices and the line about them, which still count" {
  missed = each(19, 20, 21)
  var room = Room()
  room.join("ann")
  while room.guests["ann"].outbox.text.size < 32 << 10 { room.run("ann", :help) }
  backlog = copy room.guests["ann"].outbox.text
  for _ in 0..missed { _ = room.come_or_go("eve") }
  expect room.take_output("ann").text == backlog

  notices = List.filled_by(3, _ => room.come_or_go("eve"))
  expect room.take_output("ann").text == match missed {
    19 => "{notices[0]}{words.more_notices}\n"
    20 => "{words.more_notices}\n"
    else => ""
  }
}

// Ann reads nothing. If she keeps typing `who`, her count of notices keeps starting afresh, and
// they'd come to more than her outbox holds.
test "a stranger who keeps coming and going can't put a slow reader out of their game" {
  types_who = each(false, true)
  var room = Room()
  room.join("ann")

  for starts in [false, true] {
    if starts { room.run("ann", :start) }
    for visit in 0..2000 {
      room.join("cy")
      room.leave("cy")
      if types_who and visit % 10 == 9 { room.run("ann", :who) }
    }

    expect (room.guests["ann"].outbox.text.size >= 32 << 10) == types_who
  }

  // That's four turns, the bidding, three tellings and the scores.
  for _ in 0..9 { room.time_out() }
  outbox = room.take_output("ann")
  expect not outbox.is_last
  expect outbox.text.count(">> Your turn") == 4 and outbox.text.contains("=== Scores ===")
}
