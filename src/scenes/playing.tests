// A game's moves, from `start` to the scores.
import tasks
import server/scenarios { wait }
import /src/main {
  first_line, play_to_the_bidding, receive, seat, send, start_for_two, whisper_alone_to_the_bidding,
  with_server,
}
import /src/words

with scenarios

fn maker_of_hunch(line: Str, listener: Str) -> Text? {
  if line.starts_with("Your hunch: ") { return listener }
  (maker, relative) = line.cut_text(" has a hunch about ")
  if relative is none { none } else { maker }
}

test "when everyone types start at once, one game begins" {
  with_server(() => {
    seat("porch", ["p0", "p1", "p2"])
    replies = simulate(only: [], () => tasks.map_index(3, i => send("p{i}", "start\n")))
    expect replies.all(reply => reply.count("The reunion begins") == 1)
    expect replies.count(reply => reply.contains(words.game_under_way)) == 2
  })
}

test "a whisper is heard by one player, and a share by the whole table" {
  with_server(() => {
    (first, second) = start_for_two()
    expect send(second, "share 17 ada bert\n") == "! It isn't your turn.\n"
    expect send(first, "whisper 17 ada bert\n").starts_with("You whisper: 17 > Ada > Bert > ")
    expect first_line(receive(second)) == "{first} whispers: ? > Ada > Bert > ?"

    shared = send(second, "share 9 c d e\n")
    expect shared.starts_with("{second} shares: 9 > Cora > Doug > Edie > ")
    expect first_line(receive(first)) == first_line(shared)
  })
}

test "once Grandfather's fish has arrived, it's too late to whisper or share" {
  too_late = "! It's too late for that. Grandfather's fish has arrived.\n"
  with_server(() => {
    whisper_alone_to_the_bidding()
    for voice in ["share", "whisper"] { expect send("ann", "{voice} 17 ada bert\n") == too_late }
    expect send("ann", "bid 5000\n").ends_with("The bids: ann 5000.\n")
    expect send("ann", "share 17 ada bert\n") == too_late
    wait(10s)
    expect receive("ann").contains("\n   0  ann: bid 5000, wrong (+0); shared 0 (+0)\n")
  })
}

test "a bid stays sealed until everyone has bid" {
  with_server(() => {
    (first, second) = play_to_the_bidding()
    expect send(first, "bid 1001\nbid 5\n") == "You bid 1001 inches.\n! You've already bid.\n"
    expect receive(second) == "{first} has bid.\n"
    expect send(second, "bid 1\n")
      .starts_with("You bid 1 inch.\nThe bids: {first} 1001, {second} 1.\n")
  })
}

test "bids that are sent at once are all counted, and opened once" {
  with_server(() => {
    (first, second) = play_to_the_bidding()
    players = [first, second]
    replies = simulate(only: [], () => tasks.map_index(2, i => send(players[i], "bid 1{i}\n")))
    for i, player in players {
      expect (replies[i] + receive(player)).count("The bids: {first} 10, {second} 11.") == 1
    }
  })
}

test "hunches that race each other and the last bid are scored in the order that was heard" {
  with_server(() => {
    (first, second) = play_to_the_bidding()
    players = [first, second]
    lines = "hunch ada double\nhunch ada five\nhunch bert five\nbid 17\nhunch cora top\n"
    replies = simulate(only: [], () => tasks.map_index(2, i => send(players[i], lines)))
    wait(10s)
    for i, player in players {
      text = replies[i] + receive(player)
      heard = text.lines().filter_map(line => maker_of_hunch(line, player))
      listed = text.cut_text("=== Hunches ===\n").1?.cut_text("\n\n").0.lines()
      expect heard.size == 4 and text.count("\n! ") == 2
      expect listed?.map(line => Text(line.trim().cut(':').0)) == heard
    }
  })
}

test "a game ends with its scores, and another can begin" {
  with_server(() => {
    (first, second) = play_to_the_bidding()
    _ = send(first, "bid 5000\n")
    _ = send(second, "bid 5000\n")
    wait(10s)
    scores = """
      === Scores ===
         8  {first}: bid 5000, wrong (+0); shared 4 (+8)
         0  {second}: bid 5000, wrong (+0); shared 0 (+0)
      {first} wins!
      {words.how_to_start}
      """
    expect receive(first).ends_with("{scores}\n")
    expect receive(second).ends_with("{scores}\n")
    expect send(first, "start\n").contains("=== The reunion begins ===")
  })
}

test "players who tie share the win, and are listed in the order of play" {
  with_server(() => {
    seat("porch", ["ann", "bob", "cy"])
    order = send("ann", "start\n").cut_text("Players: ").1?.cut('.').0.split_text(", ")
    [first, second, third] = order else panic("the opening lists the players")
    for line in List.filled(3, "share 1 ada bert") + ["bid 999999"] {
      for player in [first, second, third] { _ = send(player, "{line}\n") }
    }

    wait(10s)
    expect receive("ann").ends_with("""
      === Scores ===
         6  {first}: bid 999999, wrong (+0); shared 3 (+6)
         6  {second}: bid 999999, wrong (+0); shared 3 (+6)
         6  {third}: bid 999999, wrong (+0); shared 3 (+6)
      {first} and {second} and {third} share the win!
      {words.how_to_start}

      """)
  })
}
