// How much a guest hears of others' coming and going, between games and during one.
import tasks
import server/scenarios { close, wait }
import /src/main { first_line, receive, seat, send, start_for_two, with_server }

with scenarios

const visit = "eve pulls up a chair.\neve has gone home.\n"
const keep_coming = "People keep coming and going. To see who's here, type: who\n"

// Eve joins the table and quits, on a new connection each time.
fn come_and_go(times: Int) {
  for _ in 0..times {
    expect send("eve", "join porch eve\nquit\n").contains("Welcome, eve.")
    close("eve")
  }
}

// Ann sits down, and then Bob. With no game on, Eve then visits more often than they're told of.
fn flood_the_porch() {
  for guest in ["ann", "bob"] { _ = send(guest, "join porch {guest}\n") }
  come_and_go(times: 100)
  expect receive("ann")
    == "bob pulls up a chair.\n{visit.repeat(9)}eve pulls up a chair.\n{keep_coming}"
  expect receive("bob") == visit.repeat(10) + keep_coming
}

test "between games, a guest hears of twenty comings and goings, and then that there are more" {
  with_server(() => {
    seat("porch", ["ann"])
    come_and_go(times: 10)
    expect receive("ann") == visit.repeat(10)
    seat("porch", ["eve"])
    expect receive("ann") == keep_coming
  })
}

test "each guest has their own count of comings and goings, which `who` starts afresh" {
  with_server(() => {
    flood_the_porch()
    expect send("ann", "who\n") == "At the table: ann, bob.\n"
    _ = send("bob", "help\n")
    seat("porch", ["cy"])
    expect receive("ann") == "cy pulls up a chair.\n"
    seat("porch", ["di"])
    for guest in ["ann", "cy"] { expect receive(guest) == "di pulls up a chair.\n" }
    expect receive("bob") == ""
  })
}

test "strangers who come and go at once between games share a guest's twenty notices" {
  with_server(() => {
    seat("porch", ["ann"])
    _ = simulate(only: [], () => tasks.map_index(4, i => {
      for time in 0..3 { _ = send("s{i}-{time}", "join porch s{i}\nquit\n") }
    }))

    heard = receive("ann")
    expect heard.count("\n") == 21 and heard.count("People") == 1 and heard.ends_with(keep_coming)
  })
}

test "a flood before a game hides no notice during it or after it" {
  with_server(() => {
    flood_the_porch()
    _ = send("bob", "start\n")
    _ = receive("ann")
    come_and_go(times: 100)
    for guest in ["ann", "bob"] { expect receive(guest) == visit.repeat(5) }

    for _ in 0..20 { wait(1m) }
    for guest in ["ann", "bob"] { expect receive(guest).contains("=== Scores ===") }
    seat("porch", ["cy"])
    for guest in ["ann", "bob"] { expect receive(guest) == "cy pulls up a chair.\n" }
  })
}

test "a table is told of watchers ten times in a game, and afresh in the next" {
  with_server(() => {
    _ = start_for_two()
    come_and_go(times: 100)
    for player in ["ann", "bob"] { expect receive(player) == visit.repeat(5) }

    seat("porch", ["cy"])
    expect receive("ann") == ""
    expect send("bob", "who\n") == "At the table: ann, bob, cy.\n"
    _ = send("bob", "quit\n")
    for guest in ["ann", "cy"] { expect first_line(receive(guest)) == "bob has gone home." }

    for _ in 0..12 { wait(1m) }
    for guest in ["ann", "cy"] { expect receive(guest).contains("=== Scores ===") }
    seat("porch", ["di"])
    for guest in ["ann", "cy"] { expect receive(guest) == "di pulls up a chair.\n" }

    _ = send("ann", "start\n")
    seat("porch", ["eve"])
    for guest in ["ann", "cy", "di"] { expect receive(guest).ends_with("eve pulls up a chair.\n") }
  })
}

test "watchers who come and go at once share the ten notices" {
  with_server(() => {
    _ = start_for_two()
    _ = simulate(only: [], () => tasks.map_index(4, i => {
      for time in 0..2 { _ = send("w{i}-{time}", "join porch w{i}\nquit\n") }
    }))

    heard = receive("ann")
    expect heard.count("\n") == 10 and receive("bob") == heard
  })
}
