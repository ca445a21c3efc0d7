// When a silent guest is sent home.
import random
import server/scenarios { checkpoint, wait, write_bytes, write_bytes_until }
import /src/main { receive, seat, send, wait_until, with_server }
import /src/words

with scenarios

// Ann sits silent for 59 minutes, and then Bob joins her and starts a game. Returns its opening.
fn start_after_a_long_wait() -> Text {
  seat("porch", ["ann"])
  wait(59m)
  seat("porch", ["bob"])
  send("bob", "start\n")
}

test "a guest who is silent for an hour loses their seat" {
  with_server(() => {
    seat("porch", ["ann"])
    wait(59m)
    expect receive("ann") == ""
    wait(2m)
    expect receive("ann") == "You dozed off. Goodbye.\n"
  })
}

test "a guest whose hour runs out during a game can play it, and stays afterward" {
  with_server(() => {
    opening = start_after_a_long_wait()
    order = if opening.contains(">> Your turn") { ["bob", "ann"] } else { ["ann", "bob"] }
    wait(90s)
    expect send("bob", "who\n") == "At the table: ann, bob.\n"
    for _ in 0..4 {
      for player in order { _ = send(player, "share 17 ada bert\n") }
    }

    for player in order { _ = send(player, "bid 5000\n") }
    wait(5m)
    expect receive("ann").contains("   8  ann: bid 5000, wrong (+0); shared 4 (+8)\n")
    expect send("ann", "who\n") == "At the table: ann, bob.\n"
  })
}

test "a guest who sleeps through a game hears its ending, and isn't dealt into the next" {
  with_server(() => {
    _ = start_after_a_long_wait()
    for _ in 0..19 { wait(1m) }
    _ = write_bytes_until("bob", "", 1m, reply => reply.bytes().contains(words.how_to_start))
    expect send("bob", "start\n").contains("Players: bob. Each")

    reply = write_bytes("ann", "", 1s)
    heard = reply.bytes().utf8_lossy()
    expect heard.count("ann ran out of time, and loses the turn.\n") == 4
    expect heard.contains("   0  ann: no bid; shared 0 (+0)\n")
    expect heard.ends_with("The fish wins.\n{words.how_to_start}\nYou dozed off. Goodbye.\n")
    expect reply.is_closed()
  })
}

test "part of a line keeps the hour from running out, but only has five minutes, even in a game" {
  is_in_game = each(false, true)
  with_server(() => {
    seat("porch", ["ann"])
    wait(59m)
    _ = send("ann", "wh")
    if is_in_game { _ = send("bob", "join porch bob\nstart\n") }
    wait(290s)
    expect not receive("ann").contains("Goodbye")
    wait(15s)
    expect receive("ann") == "You dozed off. Goodbye.\n"
  })
}

// In each minute, Ann may type a line at 0 seconds, Bob may start a game at 20, and Ann's
// connection is checked at 50. Nobody moves, so a game takes 19 minutes and about 10 seconds.
fn check_silent_hours(seed: u64) {
  lines = ["", "who", "woh", "notes", "bid 0", "x".repeat(300)]
  anns_score = "  ann: no bid;"
  var rng = random.new(seed)
  with_server(() => {
    seat("porch", ["ann", "bob"])
    began = checkpoint().at
    var last_line = 0, game_ends: Int? = none, games = 0, heard = ""
    for minute in 0..150 {
      wait_until(began, minute, 0)
      types = match minute - last_line {
        0 => true
        1..=59 => rng.below(90) == 0
        60 => false  // The line would tie with the end of the hour.
        else => rng.below(20) == 0
      }

      if types {
        line = lines[rng.below(lines.size)]
        answer = send("ann", "{line}\n")
        looks_back = line == "notes" and games > 0 and game_ends is none
        expect answer.count(anns_score) == if looks_back { 1 } else { 0 }
        heard.add(answer)
        last_line = minute
      }

      has_dozed_off = minute - last_line >= 60
      wait_until(began, minute, 20)
      starts = game_ends is none and not has_dozed_off and rng.below(4) == 0
      _ = send("bob", if starts { "start\n" } else { "\n" })
      if starts {
        game_ends = minute + 19
        games += 1
      }

      wait_until(began, minute, 50)
      reply = write_bytes("ann", "", 1s)
      news = reply.bytes().utf8_lossy()
      expect news.count(anns_score) == if game_ends == minute { 1 } else { 0 }
      if game_ends == minute { game_ends = none }
      heard.add(news)
      is_sent_home = has_dozed_off and game_ends is none
      expect heard.ends_with("You dozed off. Goodbye.\n") == is_sent_home
      expect reply.is_closed() == is_sent_home
      if is_sent_home { return }
    }
  })
}

test "a guest is sent home just when they've been silent for an hour and no game is on" (
  seed: u64,
) {
  set_time_limit(120s)
  check_silent_hours(seed)
}

// With these seeds, Ann types `notes` between games and is later sent home.
test "a guest who has looked back over a game is sent home in the same way" {
  set_time_limit(120s)
  check_silent_hours(each(200, 14270822583009307706))
}
