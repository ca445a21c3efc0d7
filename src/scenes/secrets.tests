// That what's sent to other connections doesn't depend on a whisper, a bid or a hunch.
import server/scenarios
import /src/habit { Habit }
import /src/main { seat, send, start_for_two, with_same_deals }

with scenarios

// Plays a game in which the first player whispers and bids these numbers, with every slip along the
// way. Returns what was sent to that player, and to all the other connections: the second player, a
// watcher, a guest at another table and someone who never sits down.
fn transcripts(secret_catch: Int, secret_bid: Int) -> (Text, Text) {
  var own = "", others = ""
  with_same_deals(() => {
    seat("dock", ["di"])
    (first, second) = start_for_two()
    seat("porch", ["cy"])
    whisper = "whisper {secret_catch} ada bert cora\n"
    slips = "whisper {secret_catch} ada\nbid {secret_bid} inches\nnotes\n"
    for line in List.filled(4, "bid {secret_bid}\n{whisper}{whisper}")
        + ["bid {secret_bid}\nbid 7\n"] {
      own.add(send(first, line + slips))
      for other in [second, "cy", "di", "stranger"] {
        others.add("{other}: {send(other, "notes\nwho\nbid 0\nshare 9 doug edie\nnotes\n")}")
      }
    }
  })

  (own, others)
}

test "what other connections are sent doesn't depend on a whisper or a sealed bid" {
  (own, others) = transcripts(secret_catch: 3, secret_bid: 11)
  (twin_own, twin_others) = transcripts(secret_catch: 58, secret_bid: 1001)
  expect others == twin_others
  expect others.contains("whispers: ? > Ada > Bert > Cora > ?") and others.contains(" has bid.")
  expect own.contains("You whisper: 3 > ") and own.contains("You bid 11 inches.")
  expect twin_own.contains("You whisper: 58 > ") and twin_own.contains("You bid 1001 inches.")
}

// Plays up to the last bid of a game in which the first player has this hunch about Ada. Returns
// what was sent to that player, and to the second player and a watcher.
fn transcripts_with_hunch(habit: Habit) -> (Text, Text) {
  var own = "", others = ""
  with_same_deals(() => {
    (first, second) = start_for_two()
    seat("porch", ["cy"])
    for line in ["hunch ada {habit.word}"] + List.filled(4, "share 17 ada bert") + ["bid 17"] {
      own.add(send(first, "{line}\nhunch ada five\nnotes\n"))
      for other in [second, "cy"] {
        others.add(send(other, "hunch ada double\nwhisper 9 doug ada\nnotes\n"))
      }
    }
  })

  (own, others)
}

// One of the ten is right.
test "until the bidding closes, a hunch's habit changes nothing but its own words to its maker" {
  (own, others) = transcripts_with_hunch(:doubles)
  expect own.contains("Your hunch: Ada doubles it.") and others.contains(" has bid.")
  for habit in Habit.all {
    reworded = own.replace("Your hunch: Ada doubles it.", "Your hunch: Ada {habit.description}.")
    expect transcripts_with_hunch(habit) == (reworded, others)
  }
}
