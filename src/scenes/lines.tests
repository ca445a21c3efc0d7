// Reading a seated guest's lines: those that are refused, too long or unfinished.
import random
import server/scenarios { checkpoint, wait }
import /src/main { receive, seat, send, start_for_two, wait_until, with_server }

with scenarios

const too_long = "! That line is too long.\n"

test "a slip of the keyboard doesn't cost a seat" {
  with_server(() => {
    seat("porch", ["ann"])
    expect send("ann", "\nwoh\n").starts_with("! That isn't a command.")
    expect send("ann", "{"x".repeat(5000)}\nwho\n")
      == "! That line is too long.\nAt the table: ann.\n"
  })
}

test "a line that's refused says why, and costs nothing" {
  (line, reply) = each(
    ("share 61 ada bert", "! Begin with a catch of 1 to 60 inches, as in: share 17 ada bert"),
    ("share 17 ada zed", "! The relatives are Ada, Bert, Cora, Doug, Edie."),
    ("share 17 ada ada", "! Name 2 or more relatives, each just once, as in: share 17 ada bert"),
    ("bid lots", "! Bid a whole number of inches, as in: bid 17"),
    ("bid 17", "! Grandfather's fish hasn't arrived yet."),
  )
  with_server(() => {
    (first, second) = start_for_two()
    expect send(first, "{line}\n") == "{reply}\n"
    expect receive(second) == ""
    expect send(first, "share 17 ada bert\n").starts_with("{first} shares: ")
  })
}

test "a one-word command with more words after it is refused, and does nothing" {
  with_server(() => {
    seat("porch", ["ann", "bob"])
    for line in ["start now", "notes please", "who is here", "help me", "quit now"] {
      expect send("ann", "{line}\n") == "! That isn't a command. Type: help\n"
    }

    expect receive("bob") == ""
    expect send("ann", "notes\nwho\n")
      == "! No game is under way. Type: start\nAt the table: ann, bob.\n"
  })
}

test "a guest hears the game while a long line is unfinished, and none of it is a command" {
  size = each(300, 1_000_000)
  with_server(() => {
    seat("porch", ["ann", "bob"])
    expect send("ann", "x".repeat(size)) == ""
    if send("bob", "start\n").contains(">> Your turn") {
      expect receive("ann").ends_with("-inch bass.\nIt's bob's turn.\n")
      _ = send("bob", "whisper 17 ada bert\n")
    }

    expect receive("ann").contains(">> Your turn (4 left")
    expect send("ann", " share 17 ada bert\n") == too_long
    expect receive("bob") == ""
    expect send("ann", "share 17 ada bert\n").starts_with("ann shares: 17 > Ada > Bert > ")
  })
}

test "a guest with a long line unfinished hears turns run out, until five silent minutes are up" {
  with_server(() => {
    seat("porch", ["ann", "bob"])
    began = checkpoint().at
    _ = send("ann", "x".repeat(300))
    _ = send("bob", "start\n")
    expect receive("ann").contains("=== The reunion begins ===")
    for minute in [2, 4] {
      wait_until(began, minute, -2)
      expect receive("ann") == ""
      wait_until(began, minute, 2)
      expect receive("ann").count("ran out of time, and loses the turn.\n") == 1
    }

    wait_until(began, 5, -2)
    expect receive("ann") == ""
    wait_until(began, 5, 1)
    expect receive("ann") == "You dozed off. Goodbye.\n"
    expect receive("bob").contains("ann has gone home.\n")
  })
}

// Ann and Cy watch Bob's game, in which he moves every 45 seconds. Cy types nothing. Ann's lines
// come in pieces, and are spaces and then `who`, so that any tail of one would be a command.
test "whatever I've left half typed, I hear all that someone who types nothing hears" (seed: u64) {
  sizes = [1, 3, 126, 252, 253, 254, 256, 257, 258, 513, 20_000]
  moves = ["a", "b", "c", "d"].flat_map(relative => ["hunch {relative} top", "share 17 ada bert"])
  var rng = random.new(seed)
  with_server(() => {
    _ = send("bob", "join porch bob\nstart\n")
    seat("porch", ["ann", "cy"])
    began = checkpoint().at
    var unfinished = 0, last_byte = 0
    for step, move in moves + ["hunch e top", "bid 17"] {
      now = 45 * step
      wait_until(began, 0, now)
      if unfinished > 0 and now - last_byte > 300 {
        expect receive("ann") == "You dozed off. Goodbye.\n"
        return
      }

      for _ in 0..rng.below(3) * rng.below(2) {
        size = sizes[rng.below(sizes.size)]
        expect send("ann", " ".repeat(size)) == ""
        unfinished += size
        last_byte = now
      }

      ends_line = rng.below(5) == 0
      (before_move, after_move) = [("", "who\n"), ("who", "\r\n"), ("who\r", "\n")][rng.below(3)]
      if ends_line { expect send("ann", before_move) == "" }
      _ = send("bob", "{move}\n")
      wait(10s)  // That's time for the unwinding, after the bid.
      news = receive("cy")
      expect not news.is_empty() and receive("ann") == news
      if ends_line {
        reply = if unfinished + "who".size > 256 {
          too_long
        } else {
          "At the table: bob, ann, cy.\n"
        }

        expect send("ann", after_move) == reply
        unfinished = 0
      }
    }
  })
}
