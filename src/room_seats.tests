// Sending a guest home after their silent hour.

// Ann dozes off in a game with Bob.
fn room_with_dozer() -> Room {
  var room = Room()
  room.join("ann")
  room.join("bob")
  room.run("bob", :start)
  room.doze("ann")
  room
}

test "a dozer isn't dealt into a game that starts before their connection has ended" {
  var room = room_with_dozer(), heard = ""
  while room.game is not none { room.time_out() }

  // Ann's goodbye may be on its way, and may cross with a line of hers.
  if each(false, true) { heard.add(room.take_output("ann").text) }
  room.wake("ann")
  room.run("ann", :start)
  expect room.game is none

  room.run("bob", :start)
  expect room.take_output("bob").text.contains("Players: bob. Each")
  outbox = room.take_output("ann")
  expect outbox.is_last and (heard + outbox.text).ends_with("\nYou dozed off. Goodbye.\n")
}

test "a watcher who dozes is sent home when the game is called off, and not before" {
  var room = Room()
  room.join("bob")
  room.run("bob", :start)
  room.join("ann")
  room.doze("ann")
  expect not room.take_output("ann").is_last
  room.leave("bob")
  outbox = room.take_output("ann")
  expect outbox.is_last
  expect outbox.text.ends_with("the game is off.\n{words.how_to_start}\nYou dozed off. Goodbye.\n")
}

test "someone who takes the name of a dozer who has left isn't sent home in their place" {
  var room = room_with_dozer()
  room.leave("ann")
  room.join("ann")
  while room.game is not none { room.time_out() }
  expect not room.take_output("ann").is_last
}
