// The rules of one game. It records what happens as events, and `events_seen_by` is the only way to
// read them, so nothing outside this module can reach a secret.
part game_recap, game_secrecy, proofs/game

import ./deal { Deal }
import ./event { Event, is_view_of, view_of }
import ./family {
  Catch, Chain, Family, Relative, Story, has_at_most_five_tellers, produces, retold,
}
import ./grandfather { Candidates }
import ./habit { Habit, Length }
import ./history {
  hunches_by, is_hunch_on, is_record_of, last_before_hunches, last_fish_mentioned, last_fish_used,
  leads_back_to_catch, unwinds, unwound_tellings,
}
import ./hunch { Hunch, is_judged_rightly, lists_each_hunch, pays_first_once }
import ./name { Name }
import ./score { Ending, Player, is_fair, is_ranked, lists_each_player }

pub type Voice = whisper | share

pub type Refusal =
  | not_playing
  | not_your_turn
  | telling_is_over
  | already_has_hunch
  | too_early_to_bid
  | already_bid
  | bidding_is_over

// The Story is Grandfather's.
type Phase =
  | telling
  | bidding(Story)
  | unwinding(story: Story, tellings_left: Size)
  | ended(Story)
  | abandoned

pub type Game {
  family: Family,
  candidates: Candidates,
  players: Map<Name, Player>,  // Whoever leaves is removed.
  turns: List<Name>,           // The turns that are left, starting with the current one.
  last_fish: Length,
  phase: Phase = :telling,
  events: List<Event>,
}
  // A relative keeps the same habit all game.
  claim every method { @family == old @family }
  // Whatever players are told agrees with those habits.
  claim every event in @events { is_true_of(@family, event) }
  // No secret is given away until the bidding has closed.
  claim if @keeps_secrets() {
    every event in @events { not gives_secrets_away(event) }
  }
  // Grandfather's real catch produces his tale, and that's the tale that is announced and judged.
  claim if story_of(@phase) is some(story) { produces(@family, story.caught, story.tale) }
  claim @phase is :abandoned or every event in @events { is_about(story_of(@phase), event) }
  claim @phase is :telling or @turns.is_empty() or @phase is :abandoned
  // Nobody loses the chance to bid: the tale is announced, the turns never lead straight to the
  // unwinding, and a game is only called off when it has no players.
  claim if story_of(@phase) is some(story) { @events.has(:tale_arrived(story.tale)) }
  claim every method {
    if old @phase is :telling { @phase is :telling | :bidding(_) | :abandoned }
  }
  claim if @phase is :abandoned { @players.is_empty() }
  // Grandfather's choice depends on nothing but the deal and the last fish, so it can't give a
  // whisper away.
  claim every method { @candidates == old @candidates }
  claim if story_of(@phase) is some(story) {
    if grandfather.choose_story(@family, @candidates, @last_fish) returns chosen { story == chosen }
  }
  // What has happened is never changed afterward.
  claim every method { (old @events).is_prefix_of(@events) }
  // Every tale, including Grandfather's, goes by the last fish that the table had heard of by then.
  claim last_fish_mentioned(@events) == @last_fish
  claim every at, event in @events {
    if last_fish_used(event) is some(used) { last_fish_mentioned(@events[..at]) == used }
  }
  // Grandfather's story is unwound from its last telling to its first, with none left out or
  // repeated.
  claim match @phase {
    :telling | :bidding(_) => unwound_tellings(@events).is_empty()
    :unwinding(story, left) => unwinds(@family, story, unwound_tellings(@events), left)
    :ended(story) => unwinds(@family, story, unwound_tellings(@events), 0)
    :abandoned => true
  }
  claim if @phase is :ended(story) { leads_back_to_catch(story, unwound_tellings(@events)) }
  // Each player is credited with their own shares and their own bid.
  claim every name, player in @players { is_record_of(@events, name, player) }
  claim if @phase is :telling {
    every _, player in @players { player.bid is none }
  }
  // Nobody has two hunches on one relative.
  claim every at, event in @events {
    if event is :hunch_made(hunch) {
      every earlier in 0..at {
        not is_hunch_on(@events[earlier], hunch.player, hunch.relative)
      }
    }
  }
  // The scoreboard comes only once, when the story has been unwound, and it has every player.
  claim every at, event in @events {
    (event is :ended(_)) == (@phase is :ended(_) and at == @events.size - 1)
  }
  claim if @phase is :ended(_) {
    @events.last() is some(:ended(ending)) and lists_each_player(ending.scores, @players)
  }
  // It has every hunch of theirs, in the order made, and none of a player who left.
  claim if @phase is :ended(_) {
    @events.last() is some(:ended(ending))
      and lists_each_hunch(ending.hunches, hunches_by(@events, @players))
  }
  // Only players have turns, so the game never waits for someone who has left or has already moved.
  // The helpers that are let off run partway through a move.
  claim every name in @turns { @players.has(name) }
  claim every method except [end_turn, begin_turn, open_bids] {
    if old @waits_rightly() { @waits_rightly() }
  }
  // Nobody can stall: nothing moves the end further off, and the clock only restarts as it nears.
  claim every method except [begin_turn] {
    @timeouts_left() <= old @timeouts_left()
      and if @restarted_clock(old @events.size) { @timeouts_left() < old @timeouts_left() }
  }

spec fn story_of(phase: Phase) -> Story? {
  match phase {
    :bidding(story) | :unwinding(story, _) | :ended(story) => story
    :telling | :abandoned => none
  }
}

spec fn is_about(grandfathers: Story?, event: Event) -> Bool {
  match event {
    :tale_arrived(tale) => grandfathers is some(story) and story.tale == tale
    :ended(ending) => grandfathers == ending.story
    else => true
  }
}

spec fn leaves_others_alone(
  before: Map<Name, Player>,
  after: Map<Name, Player>,
  name: Name,
) -> Bool {
  every other: Name { other == name or after.get(other) == before.get(other) }
}

spec fn awaits_a_bid(players: Map<Name, Player>) -> Bool {
  any _, player in players { player.bid is none }
}

// Whoever has the turn has been told so, with nothing since but hunches, and the bidding is only
// open if someone has yet to bid.
spec fn Game.waits_rightly(self) -> Bool {
  match @phase {
    :telling =>
      last_before_hunches(@events) is some(:turn_began(name, _, _)) and @turns.first() == name
    :bidding(_) => awaits_a_bid(@players)
    else => true
  }
}

// The game ends after at most this many timeouts. After the turns, there's one for the bidding, one
// for each of up to five tellings, and one before the scores.
pub spec fn Game.timeouts_left(self) -> Int {
  claim result >= 0 and (result == 0) == @is_over()

  match @phase {
    :telling => @turns.size + 7
    :bidding(story) => story.tale.chain.size + 2
    :unwinding(_, left) => left + 1
    :ended(_) | :abandoned => 0
  }
}

pub spec fn Game.restarted_clock(self, from: Int) -> Bool {
  any at in max(from, 0)..@events.size { @events[at].time_limit() is not none }
}

spec fn Game.keeps_secrets(self) -> Bool { @phase is :telling | :bidding(_) }

spec fn gives_secrets_away(event: Event) -> Bool {
  event is :bids_opened(_) | :unwound(_) | :ended(_)
}

spec fn is_true_of(family: Family, event: Event) -> Bool {
  match event {
    :shared(_, story) | :whispered(_, story) => produces(family, story.caught, story.tale)
    :unwound(telling) => telling.habit == family.habit_of(telling.teller)
    :ended(ending) => {
      ending.family == family
        and is_judged_rightly(family, ending.hunches)
        and pays_first_once(ending.hunches)
        and is_ranked(ending.scores)
        and every score in ending.scores { is_fair(family, ending.story, ending.hunches, score) }
    }
    else => true
  }
}

// About six tales give every habit away, so a crowd gets fewer turns each.
table turns_each(player_count: Int) -> Int {
  1..=2 => 4
  3..=4 => 3
  else  => 2
}

spec fn in_rounds(names: [Name], rounds: Int) -> [Name] {
  claim rounds <= 0 or names.is_prefix_of(result)

  if rounds <= 0 { [] } else { in_rounds(names, rounds - 1) + names }
}

// Starts a game in which the players, whose names all differ, take turns in the order given.
pub fn Game.new(names: [Name], deal: Deal) -> Game {
  claim every name: Name { result.players.has(name) == names.has(name) }
  claim result.family == deal.family and result.last_fish == deal.first_fish
  claim result.restarted_clock(0) and (names.is_empty() or result.waits_rightly())

  // Play goes round the table, and everyone gets the same number of turns.
  claim result.turns == in_rounds(names, turns_each(names.size))
  claim every _, player in result.players { player == Player {} }
  claim if names.first() is some(first) {
    result.phase is :telling
      and result.events == [
        :began(names, turns_each(names.size), deal.first_fish),
        :turn_began(first, result.turns.count(turn => turn == first), deal.first_fish),
      ]
  }

  rounds = turns_each(names.size)
  var turns = List<Name>()
  for round in 0..rounds {
    invariant turns == in_rounds(names, round)

    turns.extend(names)
  }

  var game = Game {
    family: deal.family,
    candidates: deal.candidates,
    players: Map.of(names, name => (name, Player {})),
    turns,
    last_fish: deal.first_fish,
    events: [:began(names, rounds, deal.first_fish)],
  }

  game.begin_turn()
  game
}

pub fn Game.is_over(self) -> Bool { @phase is :ended(_) | :abandoned }

pub fn Game.has_player(self, name: Name) -> Bool { @players.has(name) }

pub fn Game.event_count(self) -> Size { @events.size }

// Returns the events from position `from` on. Someone who takes the name of a player who has left
// is only an onlooker.
pub fn Game.events_seen_by(self, viewer: Name, from: Size = 0) -> List<Event> {
  claim is_view_of(result, @events[from..], @owner(viewer))
  claim if @keeps_secrets() {
    every event in result { not gives_secrets_away(event) }
  }

  view_of(@events[from..], viewer, is_owner: @players.has(viewer))
}

// Takes a turn, by sending a catch through a chain.
pub fn Game.tell(edit self, name: Name, voice: Voice, caught: Catch, chain: Chain) {
  // A player can take their own turn and nobody else's, and that uses it up.
  claim succeeds == old (@phase is :telling and @players.has(name) and @turns.first() == name)
  claim if succeeds { @turns == (old @turns)[1..] } else { identical(self, old self) }

  claim leaves_others_alone(old @players, @players, name)
    and @players.has(name) == old @players.has(name)

  // The story that's recorded is the one that was asked for, and a whisper is recorded as one.
  claim if succeeds {
    event = @events[old @events.size]
    (event is :whispered(_, _)) == (voice is :whisper)
      and event is :whispered(player, story) | :shared(player, story)
      and player == name
      and story.caught == caught
      and story.tale.chain == chain
      and story.tale.last_fish == old @last_fish
  }

  // A shared tale becomes the last fish. That's public, so a whisper mustn't change it.
  claim if succeeds and voice is :share {
    @last_fish == retold(@family, chain, caught, old @last_fish)
  }

  claim if voice is :whisper { @last_fish == old @last_fish }

  if not @players.has(name) { fail Refusal.not_playing }
  if @phase is not :telling { fail Refusal.telling_is_over }
  if @turns.first() != name { fail Refusal.not_your_turn }

  story = @family.tell(caught, chain, @last_fish)
  match voice {
    :whisper => @events.push(:whispered(name, story))
    :share => {
      @events.push(:shared(name, story))
      @last_fish = story.tale.length
      @players[name].shares += 1
    }
  }

  @end_turn()
}

// Makes a sealed guess at a relative's habit. Nothing judges it until the ending.
pub fn Game.make_hunch(edit self, name: Name, relative: Relative, habit: Habit) {
  // A player gets one on each relative, on their own turn or in the bidding until they've bid.
  claim succeeds
    == old (@players.has(name)
      and not @events.any(event => is_hunch_on(event, name, relative))
      and match @phase {
        :telling => @turns.first() == name
        :bidding(_) => @players[name].bid is none
        else => false
      })

  // It's recorded as it was made, and changes nothing else: no turn, clock, habit or fish.
  claim if succeeds {
    hunch = Hunch { player: name, relative, habit, is_on_turn: @phase is :telling }
    @events == old @events + [:hunch_made(hunch)]
      and identical(self, Game { ..old self, events: @events })
      and not @restarted_clock(old @events.size)
  } else {
    identical(self, old self)
  }

  if not @players.has(name) { fail Refusal.not_playing }
  match @phase {
    :telling => if @turns.first() != name { fail Refusal.not_your_turn }
    :bidding(_) => if @players[name].bid is not none { fail Refusal.already_bid }
    :unwinding(_, _) | :ended(_) | :abandoned => fail Refusal.bidding_is_over
  }

  if @has_hunch(name, relative) { fail Refusal.already_has_hunch }

  @events.push(:hunch_made(Hunch { player: name, relative, habit, is_on_turn: @phase is :telling }))
}

// Places a sealed bid on the true length of Grandfather's fish.
pub fn Game.bid(edit self, name: Name, length: Length) {
  // Each player can bid once while the bidding is open, and that touches nobody else's bid.
  claim succeeds
    == old (@phase is :bidding(_) and @players.has(name) and @players[name].bid is none)
  claim if succeeds { @players[name].bid == length } else { identical(self, old self) }
  claim leaves_others_alone(old @players, @players, name)

  // The last bid closes the bidding, and no earlier one does.
  claim if succeeds { (@phase is :bidding(_)) == awaits_a_bid(@players) }

  if not @players.has(name) { fail Refusal.not_playing }
  if @phase is :telling { fail Refusal.too_early_to_bid }
  :bidding(story) = @phase else fail Refusal.bidding_is_over
  if @players[name].bid is not none { fail Refusal.already_bid }

  @players[name].bid = length
  @events.push(:bid_placed(name, length))
  if @has_every_bid() { @open_bids(story) }
}

// Returns the time allowed from now, if an event from position `from` on has restarted the clock.
pub fn Game.time_limit_since(self, from: Size) -> Duration? {
  claim (result is not none) == @restarted_clock(from)

  @events[from..].filter_map(event => event.time_limit()).last()
}

// Moves the game on when its clock has run out.
pub fn Game.time_out(edit self) {
  // The current turn is lost, and no other. Everyone keeps their bid and their shares.
  claim if old @phase is :telling {
    @turns == (old @turns)[1..] and @events[old @events.size] == :turn_missed((old @turns)[0])
  } else {
    @turns == old @turns
  }

  claim identical(@players, old @players) and @last_fish == old @last_fish

  // The clock alone brings the game to its end.
  claim @is_over()
    or (@restarted_clock(old @events.size) and @timeouts_left() < old @timeouts_left())

  match @phase {
    :telling => {
      @events.push(:turn_missed(@turns[0]))
      @end_turn()
    }
    :bidding(story) => @open_bids(story)
    :unwinding(story, 0) => {
      @events.push(:ended(Ending(@family, story, @players, @standing_hunches())))
      @phase = :ended(story)
    }
    :unwinding(story, left) => {
      @events.push(:unwound(@family.telling_at(story, left - 1)))
      @phase = :unwinding(story, left - 1)
    }
    :ended(_) | :abandoned => {}
  }
}

// Takes a player out of the game, with their turns, hunches and points. It does nothing for an
// onlooker.
pub fn Game.leave(edit self, name: Name) {
  claim if old (@is_over() or not @players.has(name)) {
    identical(self, old self)
  } else {
    not @players.has(name) and @turns == (old @turns).filter(player => player != name)
  }

  // The others keep their bids and shares, and the game goes on for as long as they need it to.
  claim leaves_others_alone(old @players, @players, name) and @last_fish == old @last_fish
  claim if old @phase is :bidding(_) and awaits_a_bid(@players) { @phase == old @phase }

  if @is_over() or not @players.has(name) { return }
  had_the_turn = @turns.first() == name
  @players.retain((player, _) => player != name)
  @turns.retain(player => player != name)
  if @players.is_empty() {
    @phase = :abandoned
    @events.push(:abandoned)
  } else if had_the_turn {
    @begin_turn()
  } else if @phase is :bidding(story) and @has_every_bid() {
    @open_bids(story)
  }
}

fn Game.end_turn(edit self) {
  proved require @phase is :telling

  _ = @turns.remove(0)
  @begin_turn()
}

fn Game.begin_turn(edit self) {
  proved require @phase is :telling

  match @turns.first() {
    some(name) => {
      @events.push(:turn_began(name, @turns.count(turn => turn == name), @last_fish))
    }
    none => {
      story = grandfather.choose_story(@family, @candidates, @last_fish)
      proof has_at_most_five_tellers(story.tale.chain)
      @phase = :bidding(story)
      @events.push(:tale_arrived(story.tale))
    }
  }
}

fn Game.has_hunch(self, name: Name, relative: Relative) -> Bool {
  @events.any(
    event => event is :hunch_made(hunch) and hunch.player == name and hunch.relative == relative
  )
}

// Whoever has left has taken their hunches with them.
fn Game.standing_hunches(self) -> List<Hunch> {
  claim result == hunches_by(@events, @players)

  var hunches = List<Hunch>()
  for event in @events {
    if event is :hunch_made(hunch) and @players.has(hunch.player) { hunches.push(hunch) }
  }

  hunches
}

fn Game.has_every_bid(self) -> Bool { @players.all((_, player) => player.bid is not none) }

fn Game.open_bids(edit self, story: Story) {
  proved require @phase == :bidding(story)

  // Each player's bid is shown beside their own name.
  claim @events.last() is some(:bids_opened(bids))
    and bids.size == @players.size
    and every at, entry in @players.entry_list() { bids[at] == (entry.key, entry.value.bid) }

  @phase = :unwinding(story, story.tale.chain.size)
  @events.push(:bids_opened(@players.map((name, player) => (name, player.bid))))
}
