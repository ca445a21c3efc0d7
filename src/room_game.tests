// How a game starts, and how its ending judges hunches and adds up the scores.
import ./family { Family }
import ./fixtures { one_answer_deal }

// Lets the clock end the game, and returns what everyone heard after the last of the habits.
fn Room.hear_ending(edit self) -> Text {
  while @game is not none { @time_out() }
  texts = @take_all()
  endings = texts.map(text => text.cut_text("so 17 becomes 24.\n").1 else panic("the game ended"))
  expect endings.all(ending => ending == endings[0])
  endings[0].trim_suffix("{words.how_to_start}\n")
}

// Ann and Bob both make hunches, and the bidding has just closed.
fn room_at_unwinding() -> Room {
  var room = room_in_game()
  for line in ["hunch ada double", "hunch bert foot", "whisper 1 a b"] { room.enter("ann", line) }
  for line in ["hunch ada double", "hunch bert five", "whisper 1 a b"] { room.enter("bob", line) }
  for _ in 0..3 {
    room.enter("ann", "whisper 1 a b")
    room.enter("bob", "share 1 a b")
  }

  for line in ["hunch cora top", "bid 17"] { room.enter("ann", line) }
  room.enter("bob", "bid 50")
  room
}

test "each start draws its own habits and order of play, and leaves nobody out" {
  names: List<Name> = ["a", "b", "c", "d", "e", "f"]
  var room = Room(), families = Set<Family>(), places = Set<(Name, Int)>()
  for name in names { room.join(name) }
  for _ in 0..300 {
    room.run("a", :start)
    var game = room.game.take() else panic("a game is under way")
    while not game.is_over() { game.time_out() }
    [:began(order, _, _), .., :ended(ending)] =
      game.events_seen_by("a") else panic("it ran its course")
    expect order.sorted() == names
    for place, name in order { places.add((name, place)) }
    families.add(ending.family)
  }

  expect places.size == 6 * 6
  expect families.size >= 280  // There are 30,240, so about one or two come up twice.
}

test "the ending judges each hunch in the order made, and the next game begins with none" {
  var room = room_at_unwinding()
  expect room.hear_ending() == """

    === Hunches ===
      ann: Ada double, first (+3)
      ann: Bert foot, wrong (-2)
      bob: Ada double, right (+1)
      bob: Bert five, first (+3)
      ann: Cora top, right (+1)

    === Scores ===
      12  ann: bid 17, right (+10); shared 0 (+0); hunches 3 (+2)
      10  bob: bid 50, wrong (+0); shared 3 (+6); hunches 2 (+4)
    ann wins!

    """

  room.begin(["ann", "bob"], one_answer_deal)
  expect room.hear_ending() == """

    === Scores ===
       0  ann: no bid; shared 0 (+0)
       0  bob: no bid; shared 0 (+0)
    Nobody finished above 0. The fish wins.

    """

  room.begin(["ann", "bob"], one_answer_deal)
  room.enter("ann", "hunch ada double")
  expect room.take_output("ann").text.ends_with("\nYour hunch: Ada doubles it.\n")
}

test "a player who leaves takes their hunches along, even if they come back to watch" {
  var room = room_at_unwinding()
  for _ in 0..each(0..4) { room.time_out() }
  room.enter("ann", "quit")
  room.leave("ann")
  if each(false, true) { room.join("ann") }
  expect room.hear_ending() == """

    === Hunches ===
      bob: Ada double, first (+3)
      bob: Bert five, first (+3)

    === Scores ===
      12  bob: bid 50, wrong (+0); shared 3 (+6); hunches 2 (+6)
    bob wins!

    """
}

test "an ending has no hunches if only a leaver made any" {
  var room = room_in_game()
  room.enter("ann", "hunch ada double")
  room.leave("ann")
  expect room.hear_ending()
    == "\n=== Scores ===\n   0  bob: no bid; shared 0 (+0)\nNobody finished above 0. The fish wins.\n"
}

test "a hunch still scores when its maker runs out of time" {
  var room = room_in_game()
  room.enter("ann", "hunch ada double")
  expect room.hear_ending().ends_with("""
       3  ann: no bid; shared 0 (+0); hunches 1 (+3)
       0  bob: no bid; shared 0 (+0)
    ann wins!

    """)
}

test "hunches that cancel out are still on the score line" {
  var room = room_in_game(["ann"])
  room.skip_to_bidding()
  for guess in ["ada double", "bert double", "cora top"] { room.enter("ann", "hunch {guess}") }
  expect room.hear_ending().contains("\n   0  ann: no bid; shared 0 (+0); hunches 3 (+0)\n")
}

test "a total can be negative, and then the fish wins" {
  var room = room_in_game(["ann"])
  room.enter("ann", "hunch ada half")
  for _ in 0..4 { room.enter("ann", "whisper 1 a b") }
  expect room.hear_ending().ends_with(
    "\n  -2  ann: no bid; shared 0 (+0); hunches 1 (-2)\nNobody finished above 0. The fish wins.\n"
  )
}

test "points that wrong hunches have cancelled aren't called unscored, in the ending or in notes" {
  var room = room_in_game(["ann"])
  for line in ["share 17 a b", "hunch ada half", "hunch bert half"] { room.enter("ann", line) }
  for _ in 0..3 { room.enter("ann", "whisper 1 a b") }
  last_lines = """

      -2  ann: no bid; shared 1 (+2); hunches 2 (-4)
    Nobody finished above 0. The fish wins.

    """
  expect room.hear_ending().ends_with(last_lines)
  expect room.notes_of("ann").ends_with(last_lines)
}
