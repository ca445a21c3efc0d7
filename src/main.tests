// These tests run the real main on a simulated network and clock, so a wait takes no time and a
// race can be repeated.
import tasks
import server/scenarios { checkpoint, close, send_sigterm, wait, write_bytes }
import ./words

with scenarios

fn with_server(scenario: fn()) {
  scenarios.run(main, settings: ["--listen", "127.0.0.1:8090"], scenario)
}

// Sends text on the named connection, which stays open, and returns what arrives within a second.
fn send(connection: Str, text: Str) -> Text {
  write_bytes(connection, text, 1s).bytes().utf8_lossy()
}

fn receive(connection: Str) -> Text { send(connection, "") }

// Seats each player on a connection of the same name, and drops what they've been sent so far.
fn seat(table_name: Str, players: [Str]) {
  for player in players { _ = send(player, "join {table_name} {player}\n") }
  for player in players { _ = receive(player) }
}

test "guests hear who comes to their table and who leaves, and nothing of other tables" {
  with_server(() => {
    expect receive("ann") == "{words.greeting}\n"
    expect send("ann", "who\n") == "! Sit down first: join TABLE NAME\n"
    expect send("ann", "join porch Ann\r\n").starts_with("Welcome, ann. At the table: ann.\n")
    seat("dock", ["cy"])
    seat("porch", ["bob"])
    expect send("bob", "who\n") == "At the table: ann, bob.\n"
    expect send("bob", "join dock bob\n") == "! You already have a seat.\n"
    expect write_bytes("bob", "quit\n", 1s).is_closed()
    expect receive("ann") == "bob pulls up a chair.\nbob has gone home.\n"
    expect receive("cy") == ""
  })
}

test "a name is held until its connection drops" {
  with_server(() => {
    seat("porch", ["ann"])
    expect send("other", "join porch ann\n").ends_with("! Someone at that table has that name.\n")
    close("ann")
    wait(1s)
    expect send("other", "join porch ann\n").starts_with("Welcome, ann.")
  })
}

test "when eight guests come at once, six get seats" {
  with_server(() => {
    replies = simulate(only: [], () => tasks.map_index(8, i => send("{i}", "join porch p{i}\n")))
    expect replies.count(reply => reply.contains("At the table")) == 6
    expect replies.count(reply => reply.ends_with("! That table is full.\n")) == 2
  })
}

test "a slip of the keyboard doesn't cost a seat" {
  with_server(() => {
    seat("porch", ["ann"])
    expect send("ann", "\nwoh\n").starts_with("! That isn't a command.")
    expect send("ann", "{"x".repeat(5000)}\nwho\n")
      == "! That line is too long.\nAt the table: ann.\n"
  })
}

test "a guest who is silent for an hour loses their seat" {
  with_server(() => {
    seat("porch", ["ann"])
    wait(59m)
    expect receive("ann") == ""
    wait(2m)
    expect receive("ann") == "You dozed off. Goodbye.\n"
  })
}

test "a shutdown says goodbye, and doesn't wait for an idle guest" {
  with_server(() => {
    seat("porch", ["ann"])
    since = checkpoint()
    send_sigterm()
    expect since.exit_codes() == [0]
    expect checkpoint().at - since.at < 1000
    expect receive("ann") == "The reunion is closing. Goodbye.\n"
  })
}
