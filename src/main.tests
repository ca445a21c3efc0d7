// These tests run the real main on a simulated network and clock, so a wait takes no time and a
// race can be repeated.
import clock { FakeRandom }
import tasks
import server/scenarios { checkpoint, close, wait, write_bytes }
import ./habit { Habit }

with scenarios

pub fn with_server(scenario: fn()) {
  scenarios.run(main, settings: ["--listen", "127.0.0.1:8090"], scenario)
}

// Each server that's run by this draws the same deals.
pub fn with_same_deals(scenario: fn()) {
  with Random = FakeRandom.new() { with_server(scenario) }
}

// Sends text on the named connection, which stays open, and returns what arrives within a second.
pub fn send(connection: Str, text: Str) -> Text {
  write_bytes(connection, text, 1s).bytes().utf8_lossy()
}

pub fn receive(connection: Str) -> Text { send(connection, "") }

// Waits until this long after `began`, which is a checkpoint's time.
pub fn wait_until(began: Int, minute: Int, second: Int) {
  wait(Duration.from_ms(began - checkpoint().at) + 1m * minute + 1s * second)
}

// Seats each player on a connection of the same name, and drops what they've been sent so far.
pub fn seat(table_name: Str, players: [Str]) {
  for player in players { _ = send(player, "join {table_name} {player}\n") }
  for player in players { _ = receive(player) }
}

// Seats ann and bob and starts a game. Returns their names in the order of play.
pub fn start_for_two() -> (Str, Str) {
  seat("porch", ["ann", "bob"])
  opening = send("ann", "start\n")
  expect opening.contains("=== The reunion begins ===")
  expect receive("bob").contains(">> Your turn") != opening.contains(">> Your turn")
  if opening.contains(">> Your turn") { ("ann", "bob") } else { ("bob", "ann") }
}

// Plays every turn of a game for two. The first player shares, and the second whispers.
pub fn play_to_the_bidding() -> (Str, Str) {
  (first, second) = start_for_two()
  for _ in 0..4 {
    _ = send(first, "share 17 ada bert\n")
    _ = send(second, "whisper 17 cora doug\n")
  }

  expect receive(first).contains("=== Grandfather's fish ===")
  (first, second)
}

// Ann plays alone, and whispers on all four of her turns.
pub fn whisper_alone_to_the_bidding() {
  seat("porch", ["ann"])
  _ = send("ann", "start\n")
  expect send("ann", "whisper 17 ada bert\n".repeat(4)).contains("=== Grandfather's fish ===")
}

pub fn first_line(text: Str) -> Str { text.cut('\n').0 }

test "a table keeps its last game until the last guest leaves, and no other table sees it" {
  with_server(() => {
    no_game = "! No game is under way. Type: start\n"
    (first, second) = play_to_the_bidding()
    for player in [first, second] { _ = send(player, "bid 12\n") }
    wait(10s)
    seat("dock", ["di"])
    expect send("di", "notes\n") == no_game

    seat("porch", ["cy"])
    notes = send("cy", "notes\n")
    expect notes.starts_with("=== Your notes on the last game ===\n")
    for player in [first, second] { _ = send(player, "quit\n") }
    expect receive("cy") == "{first} has gone home.\n{second} has gone home.\n"
    expect send("cy", "notes\n") == notes

    _ = send("cy", "quit\n")
    seat("porch", ["dee"])
    expect send("dee", "notes\n") == no_game
  })
}

test "notes that race a start are all of the last game, or all of the next" {
  with_server(() => {
    (first, second) = play_to_the_bidding()
    for player in [first, second] { _ = send(player, "bid 12\n") }
    wait(10s)
    _ = receive(first)
    last_notes = send(first, "notes\n")
    expect last_notes.count(" shares: ") == 4

    lines = [(first, "notes\n".repeat(3)), (second, "start\n")]
    replies = simulate(only: [], () => tasks.map(lines, ((player, text)) => send(player, text)))
    (before, after) = (replies[0] + receive(first)).cut_text("\n=== The reunion begins ===")
    in_new_game = after else panic("the game began")
    expect before == last_notes.repeat(3 - in_new_game.count("=== Your notes ===\n"))
    expect not in_new_game.contains(" > ") and not in_new_game.contains("last game")
  })
}

test "notes have a player's own whispers, and nobody else's" {
  with_server(() => {
    (first, second) = start_for_two()
    whisper = first_line(send(first, "whisper 17 ada bert\n"))
    overheard = "{first} whispers: ? > Ada > Bert > ?"
    expect send(first, "notes\n").ends_with("mentioned\n{whisper}\nIt's {second}'s turn.\n")
    _ = receive(second)
    expect send(second, "notes\n").contains("mentioned\n{overheard}\n>> Your turn")

    // Taking the name of a player who has left doesn't bring their secrets with it.
    close(first)
    seat("porch", [first])
    expect send(first, "notes\n").ends_with("mentioned\n{overheard}\nIt's {second}'s turn.\n")
  })
}

// Plays a game in which the first player whispers and bids these numbers, with every slip along the
// way. Returns what was sent to that player, and to all the other connections: the second player, a
// watcher, a guest at another table and someone who never sits down.
fn transcripts(secret_catch: Int, secret_bid: Int) -> (Text, Text) {
  var own = "", others = ""
  with_same_deals(() => {
    seat("dock", ["di"])
    (first, second) = start_for_two()
    seat("porch", ["cy"])
    whisper = "whisper {secret_catch} ada bert cora\n"
    slips = "whisper {secret_catch} ada\nbid {secret_bid} inches\nnotes\n"
    for line in List.filled(4, "bid {secret_bid}\n{whisper}{whisper}")
        + ["bid {secret_bid}\nbid 7\n"] {
      own.add(send(first, line + slips))
      for other in [second, "cy", "di", "stranger"] {
        others.add("{other}: {send(other, "notes\nwho\nbid 0\nshare 9 doug edie\nnotes\n")}")
      }
    }
  })

  (own, others)
}

test "what other connections are sent doesn't depend on a whisper or a sealed bid" {
  (own, others) = transcripts(secret_catch: 3, secret_bid: 11)
  (twin_own, twin_others) = transcripts(secret_catch: 58, secret_bid: 1001)
  expect others == twin_others
  expect others.contains("whispers: ? > Ada > Bert > Cora > ?") and others.contains(" has bid.")
  expect own.contains("You whisper: 3 > ") and own.contains("You bid 11 inches.")
  expect twin_own.contains("You whisper: 58 > ") and twin_own.contains("You bid 1001 inches.")
}

// Plays up to the last bid of a game in which the first player has this hunch about Ada. Returns
// what was sent to that player, and to the second player and a watcher.
fn transcripts_with_hunch(habit: Habit) -> (Text, Text) {
  var own = "", others = ""
  with_same_deals(() => {
    (first, second) = start_for_two()
    seat("porch", ["cy"])
    for line in ["hunch ada {habit.word}"] + List.filled(4, "share 17 ada bert") + ["bid 17"] {
      own.add(send(first, "{line}\nhunch ada five\nnotes\n"))
      for other in [second, "cy"] {
        others.add(send(other, "hunch ada double\nwhisper 9 doug ada\nnotes\n"))
      }
    }
  })

  (own, others)
}

// One of the ten is right.
test "until the bidding closes, a hunch's habit changes nothing but its own words to its maker" {
  (own, others) = transcripts_with_hunch(:doubles)
  expect own.contains("Your hunch: Ada doubles it.") and others.contains(" has bid.")
  for habit in Habit.all {
    reworded = own.replace("Your hunch: Ada doubles it.", "Your hunch: Ada {habit.description}.")
    expect transcripts_with_hunch(habit) == (reworded, others)
  }
}

test "notes during the unwinding have the tellings so far, and none that are to come" {
  with_server(() => {
    whisper_alone_to_the_bidding()
    _ = send("ann", "bid 5000\n")
    telling = write_bytes("ann", "", 3s).bytes().utf8_lossy()
    expect telling.count("\n") == 2 and telling.count("had heard") == 1

    notes = send("ann", "notes\n")
    expect notes.starts_with("=== Your notes ===\n") and notes.count("had heard") == 1
    expect notes.ends_with("\nYou bid 5000 inches.\nThe bids: ann 5000.\n{telling}")

    wait(10s)
    rest = receive("ann")
    expect rest.count("had heard") == 2 and rest.contains("=== Scores ===")
  })
}
