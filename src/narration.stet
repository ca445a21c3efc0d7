// Puts a game's events into words. A message has no newline at its end.
import ./event { Event, time_for_bids, time_for_turn }
import ./family { Chain, Relative, Story, Tale, Telling, max_catch, min_tellers }
import ./habit { Habit, Length }
import ./hunch { JudgedHunch }
import ./name { Name }
import ./score { Ending, Score, points_for, points_for_share }

// The event has to be one that the viewer may see.
pub fn narrate(event: Event, viewer: Name) -> Text {
  match event {
    :began(players, turns_each, last_fish) => opening(players, turns_each, last_fish)
    :turn_began(player, turns_left, last_fish) => {
      if player == viewer { turn_prompt(turns_left, last_fish) } else { "It's {player}'s turn." }
    }
    :shared(player, story) => "{player} shares: {story_line(story)}"
    :whispered(_, story) => "You whisper: {story_line(story)}"
    :overheard(player, chain) => "{player} whispers: ? > {chain_line(chain)} > ?"
    :hunch_made(hunch) => "Your hunch: {hunch.relative.short_name} {hunch.habit.description}."
    :hunch_sealed(player, relative) => "{player} has a hunch about {relative.short_name}."
    :turn_missed(player) => "{player} ran out of time, and loses the turn."
    :tale_arrived(tale) => "{tale_announcement(tale)}\n{bid_prompt()}"
    :bid_placed(_, bid) => "You bid {inches(bid)}."
    :bid_sealed(player) => "{player} has bid."
    :bids_opened(bids) =>
      "The bids: {bids.map(((player, bid)) => "{player} {bid_text(bid)}").join(", ")}."
    :unwound(telling) => telling_line(telling)
    :ended(ending) => closing(ending)
    :abandoned => "Every player has gone home, so the game is off."
  }
}

// Sums up a game from all the events that the viewer has seen: the cast, the clues so far, and then
// what the game is waiting for, or else its ending.
pub fn notes(events: [Event], viewer: Name) -> Text {
  // Looking back ends in the very words that announced the ending.
  claim if events.last() is some(:ended(ending)) {
    result.ends_with(narrate(:ended(ending), viewer))
  }

  has_ended = events.last() is some(:ended(_))
  heading = if has_ended { "=== Your notes on the last game ===" } else { "=== Your notes ===" }
  var lines: List<Text> = [heading, cast()]
  for at, event in events {
    invariant if at > 0 and events[at - 1] is :ended(_) {
      lines.last() == narrate(events[at - 1], viewer)
    }

    if has_ended and event is :tale_arrived(tale) {
      lines.push(tale_announcement(tale))  // Nobody is asked for a bid any more.
    } else if is_worth_noting(event) {
      lines.push(narrate(event, viewer))
    }
  }

  // A turn lasts until anything but a hunch happens.
  latest = events.last_where(event => event is not :hunch_made(_) | :hunch_sealed(_, _))
  if latest is some(turn) and turn is :turn_began(_, _, _) { lines.push(narrate(turn, viewer)) }
  lines.join("\n")
}

fn is_worth_noting(event: Event) -> Bool {
  match event {
    :shared(_, _) | :whispered(_, _) | :overheard(_, _) | :tale_arrived(_) => true
    :bid_placed(_, _) | :bid_sealed(_) | :bids_opened(_) | :unwound(_) => true
    :hunch_made(_) | :hunch_sealed(_, _) | :ended(_) => true
    :began(_, _, _) | :turn_began(_, _, _) | :turn_missed(_) | :abandoned => false
  }
}

fn opening(players: [Name], turns_each: Int, last_fish: Length) -> Text {
  """

    === The reunion begins ===
    {cast()}
    Players: {players.join(", ")}. Each has {turns_each} turns.
    Someone by the grill mentions a {last_fish}-inch bass.
    """
}

fn cast() -> Text {
  """
    {Relative.all.map(relative => relative.title).join(", ")}:
    each stretches a fish in a different one of these ways, all game long.
    {Habit.all.map(habit => "  - {habit.word}: {habit.description}").join("\n")}
    """
}

fn turn_prompt(turns_left: Int, last_fish: Length) -> Text {
  """
    >> Your turn ({turns_left} left, {minutes(time_for_turn)} each). The last fish mentioned was {inches(last_fish)}.
       Worked out a habit? Stake points on it first, as in: hunch ada double
       Send a catch of 1 to {max_catch} inches through {min_tellers} or more relatives:
       whisper 17 ada bert (only you hear it), or share 17 ada bert (+{points_for_share} points)
    """
}

fn tale_announcement(tale: Tale) -> Text {
  """

    === Grandfather's fish ===
    Word comes up from the lake: it was THIS big. {inches(tale.length)}!
    Grandfather's tale: ? > {chain_line(tale.chain)} > {tale.length} (last fish: {tale.last_fish})
    """
}

fn bid_prompt() -> Text {
  """
    >> What did he really catch (1 to {max_catch})?
       Make any hunches before bidding, as in: hunch ada double
       Players have {minutes(time_for_bids)} for one sealed bid, as in: bid 17
    """
}

fn telling_line(telling: Telling) -> Text {
  Telling { teller, habit, heard, said } = telling
  confession = if said == heard { "and had heard just that" } else { "but had heard only {heard}" }
  """
    {teller.title} said {said}, {confession}.
      ({teller.short_name} {habit.description}.)
    """
}

fn closing(ending: Ending) -> Text {
  others = right_answers(ending).filter(length => length != ending.story.caught)
  also = if others.is_empty() {
    "No other catch grows into that tale."
  } else {
    "These grow into the same tale, and count too: {others.map(length => "{length}").join(", ")}."
  }

  habits = Relative.all.map(
    relative => "  {relative.title} {ending.family.habit_of(relative).description}."
  )
  """
    Grandfather really caught {inches(ending.story.caught)}.
    {also}

    === The family's habits ===
    {habits.join("\n")}
    {hunches_section(ending.hunches)}
    === Scores ===
    {ending.scores.map(score_line).join("\n")}
    {winners_line(ending.winners())}
    """
}

// This takes the place of a blank line, so it has one on either side.
fn hunches_section(hunches: [JudgedHunch]) -> Text {
  if hunches.is_empty() { return "" }
  "\n=== Hunches ===\n{hunches.map(hunch_line).join("\n")}\n"
}

fn hunch_line(judged: JudgedHunch) -> Text {
  JudgedHunch { hunch, merit } = judged
  guess = "{hunch.relative.short_name} {hunch.habit.word}"
  "  {hunch.player}: {guess}, {merit.name} ({signed(merit.points)})"
}

// Lists the right catches, and any right bid that's longer than a catch can be, shortest first.
fn right_answers(ending: Ending) -> List<Length> {
  var lengths = ending.right_catches.map(caught => Length(caught))
  for score in ending.scores {
    if score.verdict == :right and score.player.bid is some(bid) { lengths.push_unique(bid) }
  }

  lengths.sorted()
}

fn score_line(score: Score) -> Text {
  bid = if score.player.bid is some(length) and score.verdict is some(verdict) {
    "bid {length}, {verdict.name} (+{points_for(verdict)})"
  } else {
    "no bid"
  }

  shares = "shared {score.player.shares} (+{score.player.shares * points_for_share})"
  hunches = if score.hunch_count == 0 {
    ""
  } else {
    "; hunches {score.hunch_count} ({signed(score.hunch_points)})"
  }

  "{"{score.points}".pad_start(4)}  {score.name}: {bid}; {shares}{hunches}"
}

fn signed(points: Int) -> Text {
  if points < 0 { "{points}" } else { "+{points}" }
}

fn winners_line(winners: [Name]) -> Text {
  match winners {
    [] => "Nobody finished above 0. The fish wins."
    [winner] => "{winner} wins!"
    else => "{winners.join(" and ")} share the win!"
  }
}

fn bid_text(bid: Length?) -> Text {
  if bid is some(length) { "{length}" } else { "(no bid)" }
}

// The last fish is given too, since a tale can't be checked later without it.
fn story_line(story: Story) -> Text {
  tale = story.tale
  "{story.caught} > {chain_line(tale.chain)} > {tale.length} (last fish: {tale.last_fish})"
}

fn chain_line(chain: Chain) -> Text { chain.map(teller => teller.short_name).join(" > ") }

fn minutes(time: Duration) -> Text { (time.seconds() / 60).with_noun("minute", "minutes") }

// There are no commas, so that a player can type a number back as they see it.
fn inches(length: Length) -> Text {
  if length == 1 { "1 inch" } else { "{length} inches" }
}
