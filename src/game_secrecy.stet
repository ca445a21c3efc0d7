// Says what it means for two games to differ only in what's kept from one person. room_secrecy.stet
// proves that such games send that person the same text.
part of game

// The habits and Grandfather's candidates are free to differ, and so are the numbers in other
// people's whispers and bids, and the habits in their hunches.
pub spec fn look_alike(a: Game, b: Game, viewer: Name) -> Bool {
  a.turns == b.turns
    and a.last_fish == b.last_fish
    and are_at_same_stage(a.phase, b.phase)
    and announce_the_same(a, b)
    and players_look_alike(a.players, b.players)
    and histories_look_alike(a.events, b.events, a.owner(viewer))
}

// Someone who takes the name of a player who has left doesn't own that player's secrets.
spec fn Game.owner(self, viewer: Name) -> Name? {
  if @players.has(viewer) { viewer } else { none }
}

spec fn players_look_alike(a: Map<Name, Player>, b: Map<Name, Player>) -> Bool {
  every name: Name { records_look_alike(a.get(name), b.get(name)) }
}

spec fn histories_look_alike(a: [Event], b: [Event], owner: Name?) -> Bool {
  a.size == b.size and every at in 0..a.size { events_look_alike(a[at], b[at], owner) }
}

// This is all that Grandfather's fish is meant to give away: his tale, and once the bidding has
// closed, his catch, the habits and the bids. The ending adds the hunches of those who stayed.
pub spec fn announce_the_same(a: Game, b: Game) -> Bool {
  match (a.phase, b.phase) {
    (:bidding(one), :bidding(other)) => one.tale == other.tale
    (:unwinding(one, _), :unwinding(other, _)) | (:ended(one), :ended(other)) => {
      same_hunches = hunches_by(a.events, a.players) == hunches_by(b.events, b.players)
      one == other
        and a.family == b.family
        and identical(a.players, b.players)
        and if a.phase is :ended(_) { same_hunches }
    }
    else => true
  }
}

// The two families would make the same tale of this catch.
spec fn tell_the_same(a: Game, b: Game, caught: Catch, chain: Chain) -> Bool {
  retold(a.family, chain, caught, a.last_fish) == retold(b.family, chain, caught, b.last_fish)
}

spec fn are_at_same_stage(a: Phase, b: Phase) -> Bool {
  match (a, b) {
    (:telling, :telling) | (:bidding(_), :bidding(_)) => true
    (:unwinding(_, left), :unwinding(_, other_left)) => left == other_left
    (:ended(_), :ended(_)) | (:abandoned, :abandoned) => true
    else => false
  }
}

spec fn records_look_alike(a: Player?, b: Player?) -> Bool {
  match (a, b) {
    (some(one), some(other)) =>
      one.shares == other.shares and (one.bid is none) == (other.bid is none)
    (none, none) => true
    else => false
  }
}

// This doesn't call `Event.seen_by`, or a slip there would change the rule along with the code.
spec fn events_look_alike(a: Event, b: Event, owner: Name?) -> Bool {
  match (a, b) {
    (:whispered(player, one), :whispered(other_player, other)) if owner != player =>
      player == other_player and one.tale.chain == other.tale.chain
    (:hunch_made(one), :hunch_made(other)) if owner != one.player =>
      one.player == other.player and one.relative == other.relative
    (:bid_placed(player, _), :bid_placed(other_player, _)) if owner != player =>
      player == other_player
    else => a == b
  }
}

// Games that look alike show the viewer the same events.
pub proof fn show_the_same_events(a: Game, b: Game, viewer: Name, from: Size) {
  require look_alike(a, b, viewer) and from <= a.event_count()
  claim if a.events_seen_by(viewer, from) returns one
      and b.events_seen_by(viewer, from) returns other {
    one == other
  }
}

// Once a game has ended, only other people's whispers and the hunches of leavers can still differ.
pub spec fn recaps_look_alike(a: Recap?, b: Recap?, viewer: Name) -> Bool {
  match (a, b) {
    (some(one), some(other)) => one.owner(viewer) == other.owner(viewer)
      and histories_look_alike(one.events.value, other.events.value, one.owner(viewer))
    (none, none) => true
    else => false
  }
}

pub proof fn recap_the_same_events(a: Recap, b: Recap, viewer: Name) {
  require recaps_look_alike(a, b, viewer)
  claim if a.events_seen_by(viewer) returns one and b.events_seen_by(viewer) returns other {
    one == other
  }
}

pub proof fn start_alike(names: [Name], deal: Deal, other: Deal, viewer: Name) {
  require not names.is_empty() and deal.first_fish == other.first_fish
  claim if Game(names, deal) returns a and Game(names, other) returns b { look_alike(a, b, viewer) }
}

// Every way to change a game. Add a case for each new one.
pub type Change =
  | tell(name: Name, voice: Voice, caught: Catch, chain: Chain)
  | hunch(name: Name, relative: Relative, habit: Habit)
  | bid(name: Name, length: Length)
  | leave(name: Name)
  | time_out

pub data Outcome { game: Game, refusal: Refusal? }

// To a proof, the result is none if the call doesn't return.
pub fn outcome_of(before: Game, change: Change) -> Outcome? {
  var game = copy before
  match change {
    :tell(name, voice, caught, chain) => {
      game.tell(name, voice, caught, chain) catch refusal { return Outcome { game, refusal } }
    }
    :hunch(name, relative, habit) => {
      game.make_hunch(name, relative, habit) catch refusal { return Outcome { game, refusal } }
    }
    :bid(name, length) => game.bid(name, length) catch refusal { return Outcome { game, refusal } }
    :leave(name) => game.leave(name)
    :time_out => game.time_out()
  }

  Outcome { game, refusal: none }
}

// Someone else's whisper or bid may have any number, and their hunch any habit. A tale that the
// viewer is meant to hear has to come out the same in both games, but one that's asked for out of
// turn needn't.
pub spec fn changes_look_alike(a: Game, b: Game, one: Change, other: Change, viewer: Name) -> Bool {
  owner = a.owner(viewer)
  match (one, other) {
    (:tell(name, :whisper, _, chain), :tell(other_name, :whisper, _, other_chain))
      if owner != name => name == other_name and chain == other_chain
    (:hunch(name, relative, _), :hunch(other_name, other_relative, _)) if owner != name =>
      name == other_name and relative == other_relative
    (:bid(name, _), :bid(other_name, _)) if owner != name => name == other_name
    (:tell(name, _, caught, chain), _) if a.turns.first() == name =>
      one == other and tell_the_same(a, b, caught, chain)
    else => one == other
  }
}

spec fn outcomes_look_alike(a: Outcome, b: Outcome, viewer: Name) -> Bool {
  a.refusal == b.refusal
    and if announce_the_same(a.game, b.game) { look_alike(a.game, b.game, viewer) }
}

// Changes that differ only in secrets are refused alike, and leave the games looking alike.
pub proof fn stay_alike(a: Game, b: Game, one: Change, other: Change, viewer: Name) {
  require look_alike(a, b, viewer) and changes_look_alike(a, b, one, other, viewer)
  claim if outcome_of(a, one) is some(left) and outcome_of(b, other) is some(right) {
    outcomes_look_alike(left, right, viewer)
  }

  match one {
    :tell(_, _, _, _) | :bid(_, _) | :leave(_) => action_stays_alike(a, b, one, other, viewer)
    :hunch(_, _, _) => hunch_stays_alike(a, b, one, other, viewer)
    :time_out => timeout_stays_alike(a, b, one, other, viewer)
  }
}
