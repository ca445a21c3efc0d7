// What leaves a deadline where it is.
import tasks

test "a hunch moves neither a turn's deadline nor the bidding's" {
  (is_bidding, limit, news) = each((false, 2m, "ann ran out of time"), (true, 3m, "The bids:"))
  var room = room_in_game()
  if is_bidding { room.skip_to_bidding() }
  _ = tasks.sleep(limit - 1s)
  room.enter("ann", "hunch ada double")
  room.check_clock()
  expect room.take_output("ann").text.ends_with("Your hunch: Ada doubles it.\n")
  _ = tasks.sleep(1s)
  room.check_clock()
  expect room.take_output("ann").text.starts_with(news)
}
