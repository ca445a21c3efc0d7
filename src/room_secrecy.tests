// That nothing a guest is sent depends on a secret.
import random
import ./fixtures { sample_deal, twin_deal }

// Returns what each guest but Ann has been sent at the two tables since this was last called.
fn Twins.take_texts(edit self) -> List<(Text, Text)> {
  var texts = List<(Text, Text)>()
  for name in everyone {
    pair = (@left.take_output(name).text, @right.take_output(name).text)
    if not @has_secrets(name) { texts.push(pair) }
  }

  texts
}

test "until the bids open, no text depends on a habit, the real catch or another's secrets" (
  seed: u64,
) {
  var rng = random.new(seed), twins = Twins(twin_deal, guesses_differ: true)
  loop {
    texts = twins.take_texts()
    for (left, right) in texts {
      expect left.cut_text("The bids:").0 == right.cut_text("The bids:").0
    }

    if texts.any(((left, _)) => left.contains("The bids:")) { return }
    twins.take_step(edit rng)
  }
}

test "no text depends on another's whisper, even when all else is revealed" (seed: u64) {
  var rng = random.new(seed), twins = Twins(sample_deal, guesses_differ: false)
  while twins.left.game is not none {
    twins.take_step(edit rng)
    for (left, right) in twins.take_texts() { expect left == right }
  }

  // Everyone looks back, and then does so again once someone else has taken Ann's name.
  for _ in 0..2 {
    for name in everyone { twins.both((edit room) => room.run(name, :notes)) }
    for (left, right) in twins.take_texts() {
      expect left == right and left.contains("=== Your notes on the last game ===")
    }

    twins.both((edit room) => room.leave("ann"))
    twins.both((edit room) => room.join("ann"))
    twins.has_ann_left = true
  }
}

// The proofs begin once the deal has been drawn.
test "starting a game tells nothing of the deal but the first fish" {
  var room = Room()
  room.join("ann")
  var twin = copy room
  for _ in 0..20 {
    room.run("ann", :start)
    game = room.game else panic("a game is under way")
    :began(_, _, first_fish) = game.events_seen_by("ann")[0] else panic("a game begins so")
    twin.begin(["ann"], Deal { ..sample_deal, first_fish })
    expect room.take_output("ann") == twin.take_output("ann")
    room.game = none
  }
}
