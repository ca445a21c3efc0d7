// The example in README.md.
import server/scenarios { wait }
import /src/main { receive, send, with_server }

with scenarios

const readme: [u8] = embed "../../README.md"

test "the example in README.md plays a game from join to the scores" {
  text = readme.utf8_lossy()
  typed = text.lines().filter_map(line => line.strip_prefix("    you: ").map(rest => Text(rest)))
  with_server(() => {
    for line in typed { expect not ("\n" + send("ann", "{line}\n")).contains("\n! ") }
    wait(10s)
    scores = receive("ann").cut_text("=== Scores ===\n").1 else panic("the game ended")
    expect scores.contains("  ann: bid 17, ") and scores.contains("; shared 2 (+4); hunches 1 (")
    expect scores.contains("\nann wins!\n")
  })
}
