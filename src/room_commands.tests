// Making a hunch: who hears of it, and when it's refused.

test "only its maker hears a hunch's habit, and notes list it among the clues, before the prompt" {
  var room = room_in_game()
  prompt = ">> Your turn" + (room.notes_of("ann").cut_text(">> Your turn").1 else "")
  (own, sealed) = ("Your hunch: Ada doubles it.\n", "ann has a hunch about Ada.\n")
  room.enter("ann", "HUNCH a double")
  expect room.take_all() == [own, sealed, sealed]
  expect room.notes_of("ann").ends_with("mentioned\n{own}{prompt}")
  for other in ["bob", "zed"] {
    expect room.notes_of(other).ends_with("mentioned\n{sealed}It's ann's turn.\n")
  }

  room.enter("ann", "whisper 1 a b")
  room.enter("bob", "hunch e top")
  clues = "{sealed}ann whispers: ? > Ada > Bert > ?\nbob has a hunch about Edie.\n"
  expect room.notes_of("zed").ends_with("mentioned\n{clues}It's bob's turn.\n")

  // Taking the name of a player who has left doesn't bring their hunches with it.
  room.leave("ann")
  room.join("ann")
  expect room.notes_of("ann").ends_with("mentioned\n{clues}It's bob's turn.\n")

  room.skip_to_bidding()
  room.enter("bob", "hunch ada five")
  expect room.notes_of("bob").ends_with("bid 17\nYour hunch: Ada adds 5.\n")
}

test "any other hunch is refused with a reason, costs nothing, and is heard by nobody else" {
  repeated = "! You already have a hunch about that relative."
  usage = "! Name one relative and one habit, as in: hunch ada double"
  habits = "! The habits are double, half, five, foot, digit, odd, tens, dozens, minimum, top."
  var room = room_in_game()
  room.enter("ann", "hunch ada double")
  room.expect_refusal("ann", "hunch ada five", repeated)
  room.expect_refusal("ann", "hunch ada double", repeated)
  room.expect_refusal("ann", "hunch bert", usage)
  room.expect_refusal("ann", "hunch bert dou", habits)
  room.expect_refusal("ann", "hunch zed five", "! The relatives are Ada, Bert, Cora, Doug, Edie.")
  room.expect_refusal("ann", "hunch bert five top", usage)
  room.expect_refusal("bob", "hunch bert five", "! It isn't your turn.")
  room.expect_refusal("zed", "hunch bert five", "! You're only watching this game.")
  if each(false, true) {
    room.enter("ann", "hunch bert double")
    expect room.take_output("ann").text == "Your hunch: Bert doubles it.\n"
  }

  room.skip_to_bidding()
  room.expect_refusal("ann", "hunch ada five", repeated)
  room.expect_refusal("zed", "hunch bert five", "! You're only watching this game.")
  room.enter("ann", "bid 17")
  room.expect_refusal("ann", "hunch bert five", "! You've already bid.")
  room.time_out()
  while room.game is not none {
    for name in ["ann", "bob"] {
      room.expect_refusal(name, "hunch bert five", "! The bidding is over.")
    }

    room.time_out()
  }

  room.expect_refusal("ann", "hunch bert five", "! No game is under way. Type: start")
}
