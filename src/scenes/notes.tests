// What `notes` shows, during a game and after it.
import tasks
import server/scenarios { close, wait, write_bytes }
import /src/main {
  first_line, play_to_the_bidding, receive, seat, send, start_for_two, whisper_alone_to_the_bidding,
  with_server,
}

with scenarios

test "notes have a player's own whispers, and nobody else's" {
  with_server(() => {
    (first, second) = start_for_two()
    whisper = first_line(send(first, "whisper 17 ada bert\n"))
    overheard = "{first} whispers: ? > Ada > Bert > ?"
    expect send(first, "notes\n").ends_with("mentioned\n{whisper}\nIt's {second}'s turn.\n")
    _ = receive(second)
    expect send(second, "notes\n").contains("mentioned\n{overheard}\n>> Your turn")

    // Taking the name of a player who has left doesn't bring their secrets with it.
    close(first)
    seat("porch", [first])
    expect send(first, "notes\n").ends_with("mentioned\n{overheard}\nIt's {second}'s turn.\n")
  })
}

test "notes during the unwinding have the tellings so far, and none that are to come" {
  with_server(() => {
    whisper_alone_to_the_bidding()
    _ = send("ann", "bid 5000\n")
    telling = write_bytes("ann", "", 3s).bytes().utf8_lossy()
    expect telling.count("\n") == 2 and telling.count("had heard") == 1

    notes = send("ann", "notes\n")
    expect notes.starts_with("=== Your notes ===\n") and notes.count("had heard") == 1
    expect notes.ends_with("\nYou bid 5000 inches.\nThe bids: ann 5000.\n{telling}")

    wait(10s)
    rest = receive("ann")
    expect rest.count("had heard") == 2 and rest.contains("=== Scores ===")
  })
}

test "a table keeps its last game until the last guest leaves, and no other table sees it" {
  with_server(() => {
    no_game = "! No game is under way. Type: start\n"
    (first, second) = play_to_the_bidding()
    for player in [first, second] { _ = send(player, "bid 12\n") }
    wait(10s)
    seat("dock", ["di"])
    expect send("di", "notes\n") == no_game

    seat("porch", ["cy"])
    notes = send("cy", "notes\n")
    expect notes.starts_with("=== Your notes on the last game ===\n")
    for player in [first, second] { _ = send(player, "quit\n") }
    expect receive("cy") == "{first} has gone home.\n{second} has gone home.\n"
    expect send("cy", "notes\n") == notes

    _ = send("cy", "quit\n")
    seat("porch", ["dee"])
    expect send("dee", "notes\n") == no_game
  })
}

test "notes that race a start are all of the last game, or all of the next" {
  with_server(() => {
    (first, second) = play_to_the_bidding()
    for player in [first, second] { _ = send(player, "bid 12\n") }
    wait(10s)
    _ = receive(first)
    last_notes = send(first, "notes\n")
    expect last_notes.count(" shares: ") == 4

    lines = [(first, "notes\n".repeat(3)), (second, "start\n")]
    replies = simulate(only: [], () => tasks.map(lines, ((player, text)) => send(player, text)))
    (before, after) = (replies[0] + receive(first)).cut_text("\n=== The reunion begins ===")
    in_new_game = after else panic("the game began")
    expect before == last_notes.repeat(3 - in_new_game.count("=== Your notes ===\n"))
    expect not in_new_game.contains(" > ") and not in_new_game.contains("last game")
  })
}
