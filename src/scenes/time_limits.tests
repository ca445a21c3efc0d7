// How long turns, the bidding and the unwinding take.
import server/scenarios { close, wait, write_bytes }
import /src/main { play_to_the_bidding, receive, seat, send, start_for_two, with_server }

with scenarios

test "a turn lasts two minutes, whatever else is typed or whoever comes and goes" {
  with_server(() => {
    (first, second) = start_for_two()
    wait(100s)
    _ = send(first, "share 99 a b\n")
    expect send(first, "HUNCH a double\n") == "Your hunch: Ada doubles it.\n"
    _ = send(second, "share 9 a b\n")
    _ = send("cy", "join porch cy\nquit\n")
    wait(15s)
    expect not receive(second).contains("ran out of time")
    wait(5s)
    expect receive(second).starts_with("{first} ran out of time, and loses the turn.\n>> Your turn")
  })
}

test "a player who leaves costs the others no time, and gains them none" {
  with_server(() => {
    players = ["ann", "bob", "cy"]
    seat("porch", players)
    order = send("ann", "start\n").cut_text("Players: ").1?.cut('.').0.split_text(", ")
    [first, second, third] = order else panic("the opening lists the players")
    wait(100s)
    close(second)
    wait(15s)
    expect not receive(third).contains("ran out of time")
    wait(5s)
    expect receive(third)
      .starts_with("{first} ran out of time, and loses the turn.\n>> Your turn (3 left")
  })
}

test "a dropped connection passes the turn on at once" {
  with_server(() => {
    (first, second) = start_for_two()
    close(first)
    expect receive(second).starts_with("{first} has gone home.\n>> Your turn (4 left")
  })
}

test "the bidding lasts three minutes" {
  with_server(() => {
    (first, second) = play_to_the_bidding()
    wait(100s)
    _ = send(first, "bid 12\n")
    wait(75s)
    expect receive(first) == ""
    wait(5s)
    expect receive(first).starts_with("The bids: {first} 12, {second} (no bid).\n")
  })
}

test "there's a pause before each telling is unwound" {
  with_server(() => {
    (first, second) = play_to_the_bidding()
    _ = send(first, "bid 12\n")
    expect not send(second, "bid 12\n").contains("had heard")
    for _ in 0..3 {
      expect write_bytes(second, "", 3s).bytes().utf8_lossy().count("had heard") == 1
    }
  })
}

test "a game in which everyone goes quiet still ends, with the shares that they made" {
  with_server(() => {
    (first, second) = start_for_two()
    _ = send(first, "share 17 ada bert\n")

    // That's seven turns and the bidding. One wait as long would skip some of the server's ticks.
    for _ in 0..17 { wait(1m) }
    expect not receive(second).contains("=== Scores ===")
    wait(15s)
    expect receive(second).contains(
      "   2  {first}: no bid; shared 1 (+2)\n   0  {second}: no bid; shared 0 (+0)\n{first} wins!"
    )
  })
}
