// What `help` and the prompts explain.
import server/scenarios
import /src/main { play_to_the_bidding, seat, send, start_for_two, with_server }
import /src/words

with scenarios

test "help works before and after sitting down" {
  with_server(() => {
    expect send("ann", "help\n") == "{words.greeting}\n{words.help()}\n"
    seat("porch", ["ann"])
    expect send("ann", "?\n") == "{words.help()}\n"
  })
}

test "both prompts show a hunch, and help says when one is allowed and what it earns" {
  with_server(() => {
    (first, _) = start_for_two()
    expect send(first, "notes\n").contains("Stake points on it first, as in: hunch ada double\n")
    help = send(first, "help\n").words().list().join(" ")
    expect help.contains("on your turn or in the bidding until you've bid: +3 for the first right")
    expect help.contains("+1 for any other right one, -2 for a wrong one")
  })

  with_server(() => {
    (first, _) = play_to_the_bidding()
    expect send(first, "notes\n").contains("hunches before bidding, as in: hunch ada double\n")
  })
}

expect words.help().contains("also works after a game, until the next one starts\n")

test "help ends by saying which tales Grandfather avoids, with or without a seat" {
  last_line = "\nGrandfather avoids tales that too many catches would grow into.\n"
  with_server(() => {
    expect send("ann", "help\n").ends_with(last_line)
    seat("porch", ["ann"])
    expect send("ann", "help\n").ends_with(last_line)
  })
}
