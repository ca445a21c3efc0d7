// These tests run the real main on a simulated network and clock, so a wait takes no time and a
// race can be repeated.
import clock { FakeRandom }
import tasks
import server/scenarios { checkpoint, close, wait, write_bytes }
import ./habit { Habit }
import ./words

with scenarios

pub fn with_server(scenario: fn()) {
  scenarios.run(main, settings: ["--listen", "127.0.0.1:8090"], scenario)
}

// Each server that's run by this draws the same deals.
pub fn with_same_deals(scenario: fn()) {
  with Random = FakeRandom.new() { with_server(scenario) }
}

// Sends text on the named connection, which stays open, and returns what arrives within a second.
pub fn send(connection: Str, text: Str) -> Text {
  write_bytes(connection, text, 1s).bytes().utf8_lossy()
}

pub fn receive(connection: Str) -> Text { send(connection, "") }

// Waits until this long after `began`, which is a checkpoint's time.
pub fn wait_until(began: Int, minute: Int, second: Int) {
  wait(Duration.from_ms(began - checkpoint().at) + 1m * minute + 1s * second)
}

// Seats each player on a connection of the same name, and drops what they've been sent so far.
pub fn seat(table_name: Str, players: [Str]) {
  for player in players { _ = send(player, "join {table_name} {player}\n") }
  for player in players { _ = receive(player) }
}

// Seats ann and bob and starts a game. Returns their names in the order of play.
pub fn start_for_two() -> (Str, Str) {
  seat("porch", ["ann", "bob"])
  opening = send("ann", "start\n")
  expect opening.contains("=== The reunion begins ===")
  expect receive("bob").contains(">> Your turn") != opening.contains(">> Your turn")
  if opening.contains(">> Your turn") { ("ann", "bob") } else { ("bob", "ann") }
}

// Plays every turn of a game for two. The first player shares, and the second whispers.
pub fn play_to_the_bidding() -> (Str, Str) {
  (first, second) = start_for_two()
  for _ in 0..4 {
    _ = send(first, "share 17 ada bert\n")
    _ = send(second, "whisper 17 cora doug\n")
  }

  expect receive(first).contains("=== Grandfather's fish ===")
  (first, second)
}

// Ann plays alone, and whispers on all four of her turns.
pub fn whisper_alone_to_the_bidding() {
  seat("porch", ["ann"])
  _ = send("ann", "start\n")
  expect send("ann", "whisper 17 ada bert\n".repeat(4)).contains("=== Grandfather's fish ===")
}

pub fn first_line(text: Str) -> Str { text.cut('\n').0 }

test "a whisper is heard by one player, and a share by the whole table" {
  with_server(() => {
    (first, second) = start_for_two()
    expect send(second, "share 17 ada bert\n") == "! It isn't your turn.\n"
    expect send(first, "whisper 17 ada bert\n").starts_with("You whisper: 17 > Ada > Bert > ")
    expect first_line(receive(second)) == "{first} whispers: ? > Ada > Bert > ?"

    shared = send(second, "share 9 c d e\n")
    expect shared.starts_with("{second} shares: 9 > Cora > Doug > Edie > ")
    expect first_line(receive(first)) == first_line(shared)
  })
}

test "when everyone types start at once, one game begins" {
  with_server(() => {
    seat("porch", ["p0", "p1", "p2"])
    replies = simulate(only: [], () => tasks.map_index(3, i => send("p{i}", "start\n")))
    expect replies.all(reply => reply.count("The reunion begins") == 1)
    expect replies.count(reply => reply.contains(words.game_under_way)) == 2
  })
}

test "a bid stays sealed until everyone has bid" {
  with_server(() => {
    (first, second) = play_to_the_bidding()
    expect send(first, "bid 1001\nbid 5\n") == "You bid 1001 inches.\n! You've already bid.\n"
    expect receive(second) == "{first} has bid.\n"
    expect send(second, "bid 1\n")
      .starts_with("You bid 1 inch.\nThe bids: {first} 1001, {second} 1.\n")
  })
}

test "bids that are sent at once are all counted, and opened once" {
  with_server(() => {
    (first, second) = play_to_the_bidding()
    players = [first, second]
    replies = simulate(only: [], () => tasks.map_index(2, i => send(players[i], "bid 1{i}\n")))
    for i, player in players {
      expect (replies[i] + receive(player)).count("The bids: {first} 10, {second} 11.") == 1
    }
  })
}

test "hunches that race each other and the last bid are scored in the order that was heard" {
  with_server(() => {
    (first, second) = play_to_the_bidding()
    players = [first, second]
    lines = "hunch ada double\nhunch ada five\nhunch bert five\nbid 17\nhunch cora top\n"
    replies = simulate(only: [], () => tasks.map_index(2, i => send(players[i], lines)))
    wait(10s)
    for i, player in players {
      text = replies[i] + receive(player)
      heard = text.lines().filter_map(line => maker_of_hunch(line, player))
      listed = text.cut_text("=== Hunches ===\n").1?.cut_text("\n\n").0.lines()
      expect heard.size == 4 and text.count("\n! ") == 2
      expect listed?.map(line => Text(line.trim().cut(':').0)) == heard
    }
  })
}

fn maker_of_hunch(line: Str, listener: Str) -> Text? {
  if line.starts_with("Your hunch: ") { return listener }
  (maker, relative) = line.cut_text(" has a hunch about ")
  if relative is none { none } else { maker }
}

test "a game ends with its scores, and another can begin" {
  with_server(() => {
    (first, second) = play_to_the_bidding()
    _ = send(first, "bid 5000\n")
    _ = send(second, "bid 5000\n")
    wait(10s)
    scores = """
      === Scores ===
         8  {first}: bid 5000, wrong (+0); shared 4 (+8)
         0  {second}: bid 5000, wrong (+0); shared 0 (+0)
      {first} wins!
      {words.how_to_start}
      """
    expect receive(first).ends_with("{scores}\n")
    expect receive(second).ends_with("{scores}\n")
    expect send(first, "start\n").contains("=== The reunion begins ===")
  })
}

test "a table keeps its last game until the last guest leaves, and no other table sees it" {
  with_server(() => {
    no_game = "! No game is under way. Type: start\n"
    (first, second) = play_to_the_bidding()
    for player in [first, second] { _ = send(player, "bid 12\n") }
    wait(10s)
    seat("dock", ["di"])
    expect send("di", "notes\n") == no_game

    seat("porch", ["cy"])
    notes = send("cy", "notes\n")
    expect notes.starts_with("=== Your notes on the last game ===\n")
    for player in [first, second] { _ = send(player, "quit\n") }
    expect receive("cy") == "{first} has gone home.\n{second} has gone home.\n"
    expect send("cy", "notes\n") == notes

    _ = send("cy", "quit\n")
    seat("porch", ["dee"])
    expect send("dee", "notes\n") == no_game
  })
}

test "notes that race a start are all of the last game, or all of the next" {
  with_server(() => {
    (first, second) = play_to_the_bidding()
    for player in [first, second] { _ = send(player, "bid 12\n") }
    wait(10s)
    _ = receive(first)
    last_notes = send(first, "notes\n")
    expect last_notes.count(" shares: ") == 4

    lines = [(first, "notes\n".repeat(3)), (second, "start\n")]
    replies = simulate(only: [], () => tasks.map(lines, ((player, text)) => send(player, text)))
    (before, after) = (replies[0] + receive(first)).cut_text("\n=== The reunion begins ===")
    in_new_game = after else panic("the game began")
    expect before == last_notes.repeat(3 - in_new_game.count("=== Your notes ===\n"))
    expect not in_new_game.contains(" > ") and not in_new_game.contains("last game")
  })
}

test "help works before and after sitting down" {
  with_server(() => {
    expect send("ann", "help\n") == "{words.greeting}\n{words.help()}\n"
    seat("porch", ["ann"])
    expect send("ann", "?\n") == "{words.help()}\n"
  })
}

test "both prompts show a hunch, and help says when one is allowed and what it earns" {
  with_server(() => {
    (first, _) = start_for_two()
    expect send(first, "notes\n").contains("Stake points on it first, as in: hunch ada double\n")
    help = send(first, "help\n").words().list().join(" ")
    expect help.contains("on your turn or in the bidding until you've bid: +3 for the first right")
    expect help.contains("+1 for any other right one, -2 for a wrong one")
  })

  with_server(() => {
    (first, _) = play_to_the_bidding()
    expect send(first, "notes\n").contains("hunches before bidding, as in: hunch ada double\n")
  })
}

expect words.help().contains("also works after a game, until the next one starts\n")

test "help ends by saying which tales Grandfather avoids, with or without a seat" {
  last_line = "\nGrandfather avoids tales that too many catches would grow into.\n"
  with_server(() => {
    expect send("ann", "help\n").ends_with(last_line)
    seat("porch", ["ann"])
    expect send("ann", "help\n").ends_with(last_line)
  })
}

test "notes have a player's own whispers, and nobody else's" {
  with_server(() => {
    (first, second) = start_for_two()
    whisper = first_line(send(first, "whisper 17 ada bert\n"))
    overheard = "{first} whispers: ? > Ada > Bert > ?"
    expect send(first, "notes\n").ends_with("mentioned\n{whisper}\nIt's {second}'s turn.\n")
    _ = receive(second)
    expect send(second, "notes\n").contains("mentioned\n{overheard}\n>> Your turn")

    // Taking the name of a player who has left doesn't bring their secrets with it.
    close(first)
    seat("porch", [first])
    expect send(first, "notes\n").ends_with("mentioned\n{overheard}\nIt's {second}'s turn.\n")
  })
}

// Plays a game in which the first player whispers and bids these numbers, with every slip along the
// way. Returns what was sent to that player, and to all the other connections: the second player, a
// watcher, a guest at another table and someone who never sits down.
fn transcripts(secret_catch: Int, secret_bid: Int) -> (Text, Text) {
  var own = "", others = ""
  with_same_deals(() => {
    seat("dock", ["di"])
    (first, second) = start_for_two()
    seat("porch", ["cy"])
    whisper = "whisper {secret_catch} ada bert cora\n"
    slips = "whisper {secret_catch} ada\nbid {secret_bid} inches\nnotes\n"
    for line in List.filled(4, "bid {secret_bid}\n{whisper}{whisper}")
        + ["bid {secret_bid}\nbid 7\n"] {
      own.add(send(first, line + slips))
      for other in [second, "cy", "di", "stranger"] {
        others.add("{other}: {send(other, "notes\nwho\nbid 0\nshare 9 doug edie\nnotes\n")}")
      }
    }
  })

  (own, others)
}

test "what other connections are sent doesn't depend on a whisper or a sealed bid" {
  (own, others) = transcripts(secret_catch: 3, secret_bid: 11)
  (twin_own, twin_others) = transcripts(secret_catch: 58, secret_bid: 1001)
  expect others == twin_others
  expect others.contains("whispers: ? > Ada > Bert > Cora > ?") and others.contains(" has bid.")
  expect own.contains("You whisper: 3 > ") and own.contains("You bid 11 inches.")
  expect twin_own.contains("You whisper: 58 > ") and twin_own.contains("You bid 1001 inches.")
}

// Plays up to the last bid of a game in which the first player has this hunch about Ada. Returns
// what was sent to that player, and to the second player and a watcher.
fn transcripts_with_hunch(habit: Habit) -> (Text, Text) {
  var own = "", others = ""
  with_same_deals(() => {
    (first, second) = start_for_two()
    seat("porch", ["cy"])
    for line in ["hunch ada {habit.word}"] + List.filled(4, "share 17 ada bert") + ["bid 17"] {
      own.add(send(first, "{line}\nhunch ada five\nnotes\n"))
      for other in [second, "cy"] {
        others.add(send(other, "hunch ada double\nwhisper 9 doug ada\nnotes\n"))
      }
    }
  })

  (own, others)
}

// One of the ten is right.
test "until the bidding closes, a hunch's habit changes nothing but its own words to its maker" {
  (own, others) = transcripts_with_hunch(:doubles)
  expect own.contains("Your hunch: Ada doubles it.") and others.contains(" has bid.")
  for habit in Habit.all {
    reworded = own.replace("Your hunch: Ada doubles it.", "Your hunch: Ada {habit.description}.")
    expect transcripts_with_hunch(habit) == (reworded, others)
  }
}

test "once Grandfather's fish has arrived, it's too late to whisper or share" {
  too_late = "! It's too late for that. Grandfather's fish has arrived.\n"
  with_server(() => {
    whisper_alone_to_the_bidding()
    for voice in ["share", "whisper"] { expect send("ann", "{voice} 17 ada bert\n") == too_late }
    expect send("ann", "bid 5000\n").ends_with("The bids: ann 5000.\n")
    expect send("ann", "share 17 ada bert\n") == too_late
    wait(10s)
    expect receive("ann").contains("\n   0  ann: bid 5000, wrong (+0); shared 0 (+0)\n")
  })
}

test "notes during the unwinding have the tellings so far, and none that are to come" {
  with_server(() => {
    whisper_alone_to_the_bidding()
    _ = send("ann", "bid 5000\n")
    telling = write_bytes("ann", "", 3s).bytes().utf8_lossy()
    expect telling.count("\n") == 2 and telling.count("had heard") == 1

    notes = send("ann", "notes\n")
    expect notes.starts_with("=== Your notes ===\n") and notes.count("had heard") == 1
    expect notes.ends_with("\nYou bid 5000 inches.\nThe bids: ann 5000.\n{telling}")

    wait(10s)
    rest = receive("ann")
    expect rest.count("had heard") == 2 and rest.contains("=== Scores ===")
  })
}

test "players who tie share the win, and are listed in the order of play" {
  with_server(() => {
    seat("porch", ["ann", "bob", "cy"])
    order = send("ann", "start\n").cut_text("Players: ").1?.cut('.').0.split_text(", ")
    [first, second, third] = order else panic("the opening lists the players")
    for line in List.filled(3, "share 1 ada bert") + ["bid 999999"] {
      for player in [first, second, third] { _ = send(player, "{line}\n") }
    }

    wait(10s)
    expect receive("ann").ends_with("""
      === Scores ===
         6  {first}: bid 999999, wrong (+0); shared 3 (+6)
         6  {second}: bid 999999, wrong (+0); shared 3 (+6)
         6  {third}: bid 999999, wrong (+0); shared 3 (+6)
      {first} and {second} and {third} share the win!
      {words.how_to_start}

      """)
  })
}
