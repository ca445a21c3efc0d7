// Helpers for the tests in scenes/. Those run the real main on a simulated network and clock, so a
// wait takes no time and a race can be repeated.
import clock { FakeRandom }
import server/scenarios { checkpoint, wait, write_bytes }

pub fn with_server(scenario: fn()) {
  scenarios.run(main, settings: ["--listen", "127.0.0.1:8090"], scenario)
}

// Each server that's run by this draws the same deals.
pub fn with_same_deals(scenario: fn()) {
  with Random = FakeRandom.new() { with_server(scenario) }
}

// Sends text on the named connection, which stays open, and returns what arrives within a second.
pub fn send(connection: Str, text: Str) -> Text {
  write_bytes(connection, text, 1s).bytes().utf8_lossy()
}

pub fn receive(connection: Str) -> Text { send(connection, "") }

// Waits until this long after `began`, which is a checkpoint's time.
pub fn wait_until(began: Int, minute: Int, second: Int) {
  wait(Duration.from_ms(began - checkpoint().at) + 1m * minute + 1s * second)
}

// Seats each player on a connection of the same name, and drops what they've been sent so far.
pub fn seat(table_name: Str, players: [Str]) {
  for player in players { _ = send(player, "join {table_name} {player}\n") }
  for player in players { _ = receive(player) }
}

// Seats ann and bob and starts a game. Returns their names in the order of play.
pub fn start_for_two() -> (Str, Str) {
  seat("porch", ["ann", "bob"])
  opening = send("ann", "start\n")
  expect opening.contains("=== The reunion begins ===")
  expect receive("bob").contains(">> Your turn") != opening.contains(">> Your turn")
  if opening.contains(">> Your turn") { ("ann", "bob") } else { ("bob", "ann") }
}

// Plays every turn of a game for two. The first player shares, and the second whispers.
pub fn play_to_the_bidding() -> (Str, Str) {
  (first, second) = start_for_two()
  for _ in 0..4 {
    _ = send(first, "share 17 ada bert\n")
    _ = send(second, "whisper 17 cora doug\n")
  }

  expect receive(first).contains("=== Grandfather's fish ===")
  (first, second)
}

// Ann plays alone, and whispers on all four of her turns.
pub fn whisper_alone_to_the_bidding() {
  seat("porch", ["ann"])
  _ = send("ann", "start\n")
  expect send("ann", "whisper 17 ada bert\n".repeat(4)).contains("=== Grandfather's fish ===")
}

pub fn first_line(text: Str) -> Str { text.cut('\n').0 }
