test "a guest who reads nothing is cut off, and the others aren't" {
  var room = Room()
  room.join("ann")
  room.join("bob")
  for _ in 0..2000 {
    room.join("cy")
    room.leave("cy")
    expect not room.take_output("bob").is_last
  }

  outbox = room.take_output("ann")
  expect outbox.is_last
  expect outbox.text.ends_with("\nYou fell too far behind. Goodbye.\n")
  expect outbox.text.size < max_outbox_size + 100
}
