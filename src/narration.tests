import ./family { Telling }

test "a telling that changed nothing isn't called a stretch" {
  telling = Telling { teller: :bert, habit: :rounds_to_ten, heard: 24, said: 30 }
  habit = "\n  (Bert rounds up to a multiple of 10.)"
  expect narrate(:unwound(telling), "ann") == "Uncle Bert said 30, but had heard only 24.{habit}"
  expect narrate(:unwound(Telling { ..telling, heard: 30 }), "ann")
    == "Uncle Bert said 30, and had heard just that.{habit}"
}

expect winners_line([]) == "Nobody scored. The fish wins."
expect winners_line(["ann", "bob"]) == "ann and bob share the win!"
