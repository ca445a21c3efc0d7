// Lemmas for game_secrecy.stet. They take one kind of change at a time, to keep the searches short.
part of game

proof fn wait_for_the_same(a: Map<Name, Player>, b: Map<Name, Player>) {
  require players_look_alike(a, b)
  claim a.is_empty() == b.is_empty() and awaits_a_bid(a) == awaits_a_bid(b)
}

// Telling, bidding and leaving are proved by the same steps.
proof fn action_stays_alike(a: Game, b: Game, one: Change, other: Change, viewer: Name) {
  require look_alike(a, b, viewer) and changes_look_alike(a, b, one, other, viewer)
  require one is :tell(_, _, _, _) | :bid(_, _) | :leave(_)
  claim if outcome_of(a, one) is some(left) and outcome_of(b, other) is some(right) {
    outcomes_look_alike(left, right, viewer)
  }

  if outcome_of(a, one) is some(left) and outcome_of(b, other) is some(right) {
    prove left.refusal == right.refusal by { cases one }
    (c, d) = (left.game, right.game)
    prove c.turns == d.turns by { cases one }
    prove c.last_fish == d.last_fish by { cases one }
    prove players_look_alike(c.players, d.players) by { cases one }
    wait_for_the_same(c.players, d.players)
    prove if one is :leave(_) { are_at_same_stage(c.phase, d.phase) }
    prove are_at_same_stage(c.phase, d.phase) by { cases one }
    prove c.events.size == d.events.size by { cases one }
    if announce_the_same(c, d) {
      prove every at in 0..a.events.size {
        events_look_alike(c.events[at], d.events[at], c.owner(viewer))
      } by {
        cases one
      }

      prove every at in a.events.size..c.events.size {
        events_look_alike(c.events[at], d.events[at], c.owner(viewer))
      } by {
        cases one
      }
    }
  }
}

proof fn hunch_stays_alike(a: Game, b: Game, one: Change, other: Change, viewer: Name) {
  require look_alike(a, b, viewer) and changes_look_alike(a, b, one, other, viewer)
  require one is :hunch(_, _, _)
  claim if outcome_of(a, one) is some(left) and outcome_of(b, other) is some(right) {
    outcomes_look_alike(left, right, viewer)
  }

  if one is :hunch(name, relative, _) {
    prove every at in 0..a.events.size {
      is_hunch_on(a.events[at], name, relative) == is_hunch_on(b.events[at], name, relative)
    }
  }

  if outcome_of(a, one) is some(left) and outcome_of(b, other) is some(right) {
    prove left.refusal == right.refusal
  }
}

proof fn timeout_stays_alike(a: Game, b: Game, one: Change, other: Change, viewer: Name) {
  require look_alike(a, b, viewer) and changes_look_alike(a, b, one, other, viewer)
  require one is :time_out
  claim if outcome_of(a, one) is some(left) and outcome_of(b, other) is some(right) {
    outcomes_look_alike(left, right, viewer)
  }

  if outcome_of(a, one) is some(left) and outcome_of(b, other) is some(right) {
    (c, d) = (left.game, right.game)
    prove c.turns == d.turns
    prove are_at_same_stage(c.phase, d.phase)
    prove c.events.size == d.events.size
    if announce_the_same(c, d) {
      if a.phase is :unwinding(_, 0) {
        prove hunches_by(a.events, a.players) == hunches_by(c.events, c.players)
        prove hunches_by(b.events, b.players) == hunches_by(d.events, d.players)
      }

      prove every at in a.events.size..c.events.size {
        events_look_alike(c.events[at], d.events[at], c.owner(viewer))
      }
    }
  }
}
