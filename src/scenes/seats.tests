// Sitting down, watching and leaving.
import tasks
import server/scenarios { checkpoint, close, send_sigterm, wait, write_bytes }
import /src/main { first_line, receive, seat, send, start_for_two, with_server }
import /src/words

with scenarios

test "guests hear who comes to their table and who leaves, and nothing of other tables" {
  with_server(() => {
    expect receive("ann") == "{words.greeting}\n"
    expect send("ann", "who\n") == "! Sit down first: join TABLE NAME\n"
    expect send("ann", "join porch Ann\r\n").starts_with("Welcome, ann. At the table: ann.\n")
    seat("dock", ["cy"])
    seat("porch", ["bob"])
    expect send("bob", "who\n") == "At the table: ann, bob.\n"
    expect send("bob", "join dock bob\n") == "! You already have a seat.\n"
    expect write_bytes("bob", "quit\n", 1s).is_closed()
    expect receive("ann") == "bob pulls up a chair.\nbob has gone home.\n"
    expect receive("cy") == ""
  })
}

test "a name has up to 16 characters, and is held at one table only" {
  welcome = "Welcome, a-b_0123456789ab. At the table: a-b_0123456789ab.\n{words.how_to_start}\n"
  with_server(() => {
    for connection in ["one", "other"] { _ = receive(connection) }
    expect send("one", "join porch a-b_0123456789abc\n")
      == "! Type: join TABLE NAME (each up to 16 of a-z, 0-9, - and _)\n"
    expect send("one", "join A-B_0123456789AB A-B_0123456789AB\n") == welcome
    expect send("other", "join dock a-b_0123456789ab\n") == welcome
  })
}

test "a name is held until its connection drops" {
  with_server(() => {
    seat("porch", ["ann"])
    expect send("other", "join porch ann\n").ends_with("! Someone at that table has that name.\n")
    close("ann")
    wait(1s)
    expect send("other", "join porch ann\n").starts_with("Welcome, ann.")
  })
}

test "a full table hears nothing of whoever it turns away, who can sit down once a seat is free" {
  guests = ["a", "b", "c", "d", "e", "f"]
  with_server(() => {
    seat("full", guests)
    _ = receive("newcomer")
    expect send("newcomer", "join full a\n") == "! Someone at that table has that name.\n"
    expect send("newcomer", "join full g\n") == "! That table is full.\n"
    for guest in guests { expect receive(guest) == "" }
    _ = send("a", "quit\n")
    expect first_line(send("newcomer", "join full g\n"))
      == "Welcome, g. At the table: b, c, d, e, f, g."
  })
}

test "when eight guests come at once, six get seats" {
  with_server(() => {
    replies = simulate(only: [], () => tasks.map_index(8, i => send("{i}", "join porch p{i}\n")))
    expect replies.count(reply => reply.contains("At the table")) == 6
    expect replies.count(reply => reply.ends_with("! That table is full.\n")) == 2
  })
}

test "a latecomer watches, and plays in the next game" {
  with_server(() => {
    _ = start_for_two()
    expect send("cy", "join porch cy\n").ends_with("{words.watching}\n")
    expect send("cy", "start\n") == "! A game is already under way.\n"
    expect send("cy", "share 17 a b\n") == "! You're only watching this game.\n"

    close("ann")
    close("bob")
    wait(1s)
    expect receive("cy").ends_with("so the game is off.\n{words.how_to_start}\n")
    expect send("cy", "share 17 a b\n") == "! No game is under way. Type: start\n"
    expect send("cy", "start\n").contains("Players: cy. Each has 4 turns.")
  })
}

test "a newcomer may make a slip or quit, but is cut off for a long line or five silent minutes" {
  with_server(() => {
    for newcomer in ["ann", "bob", "cy"] { _ = receive(newcomer) }
    expect send("ann", "join porch\n").starts_with("! Type: join TABLE NAME")
    expect write_bytes("ann", "quit\n", 1s).is_closed()
    expect send("bob", "{"x".repeat(257)}\nhelp\n") == "! That line is too long.\n"
    wait(290s)
    expect receive("cy") == ""
    wait(15s)
    expect receive("cy") == "You dozed off. Goodbye.\n"
  })
}

test "a shutdown says goodbye, and doesn't wait for an idle guest" {
  with_server(() => {
    seat("porch", ["ann"])
    since = checkpoint()
    send_sigterm()
    expect since.exit_codes() == [0]
    expect checkpoint().at - since.at < 1000
    expect receive("ann") == "The reunion is closing. Goodbye.\n"
  })
}
