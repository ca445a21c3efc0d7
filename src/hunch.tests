import ./fixtures { sample_family }

fn on_turn(player: Name, relative: Relative, habit: Habit) -> Hunch {
  Hunch { player, relative, habit, is_on_turn: true }
}

fn in_bidding(player: Name, relative: Relative, habit: Habit) -> Hunch {
  Hunch { player, relative, habit, is_on_turn: false }
}

fn merits(hunches: [Hunch]) -> List<Merit> { judge(sample_family, hunches).map(each => each.merit) }

expect merits([]).is_empty()

test "each relative's earliest right hunch is first, and a wrong one takes that from nobody" {
  expect merits([
    on_turn("ann", :ada, :adds_five),
    on_turn("ann", :bert, :doubles),
    on_turn("bob", :ada, :doubles),
    on_turn("bob", :doug, :adds_five),
    on_turn("cy", :ada, :doubles),
  ]) == [:wrong, :wrong, :first, :first, :right]
}

test "a hunch made during the bidding is never first" {
  expect merits([
    on_turn("ann", :ada, :adds_five),
    in_bidding("bob", :ada, :doubles),
    in_bidding("cy", :ada, :doubles),
    in_bidding("cy", :bert, :doubles),
  ]) == [:wrong, :right, :right, :wrong]
}
