// The rules of one game. It records what happens as events, and `events_seen_by` is the only way to
// read them, so nothing outside this module can reach a secret.
import ./deal { Deal }
import ./event { Event }
import ./family { Catch, Chain, Family, produces }
import ./habit { Length }
import ./name { Name }

pub type Voice = whisper | share

pub type Refusal = not_playing | not_your_turn | telling_is_over

type Phase = telling | over

data Player { shares: Int = 0 }

pub type Game {
  family: Family,
  players: Map<Name, Player>,  // Whoever leaves is removed.
  turns: List<Name>,           // The turns that are left, starting with the current one.
  last_fish: Length,
  phase: Phase = :telling,
  events: List<Event> = [],
}
  // A relative keeps the same habit all game.
  claim every method { @family == old @family }
  // Whatever players are told agrees with those habits.
  claim every event in @events { is_true_of(@family, event) }

spec fn is_true_of(family: Family, event: Event) -> Bool {
  match event {
    :shared(_, story) | :whispered(_, story) => produces(family, story.caught, story.tale)
    :began(_, _, _) | :turn_began(_, _, _) | :overheard(_, _) | :abandoned => true
  }
}

// About six tales give every habit away, so a crowd gets fewer turns each.
table turns_each(player_count: Int) -> Int {
  1..=2 => 4
  3..=4 => 3
  else  => 2
}

// Starts a game in which the players, whose names all differ, take turns in the order given.
pub fn Game.new(names: [Name], deal: Deal) -> Game {
  rounds = turns_each(names.size)
  var turns = List<Name>()
  for _ in 0..rounds { turns.extend(names) }

  var game = Game {
    family: deal.family,
    players: Map.of(names, name => (name, Player {})),
    turns,
    last_fish: deal.first_fish,
  }

  game.events.push(:began(names, rounds, deal.first_fish))
  game.begin_turn()
  game
}

pub fn Game.is_over(self) -> Bool { @phase is :over }

pub fn Game.event_count(self) -> Size { @events.size }

// Returns the events from position `from` on. Someone who takes the name of a player who has left
// is only an onlooker.
pub fn Game.events_seen_by(self, viewer: Name, from: Size = 0) -> List<Event> {
  // Nobody sees another person's whisper.
  claim every event in result {
    if event is :whispered(player, _) { player == viewer and @players.has(viewer) }
  }

  player: Name? = if @players.has(viewer) { viewer } else { none }
  @events[from..].map(event => event.seen_by(player))
}

// Takes a turn, by sending a catch through a chain.
pub fn Game.tell(edit self, name: Name, voice: Voice, caught: Catch, chain: Chain) {
  // A player can take their own turn and nobody else's, and that uses it up.
  claim succeeds == old (@phase is :telling and @players.has(name) and @turns.first() == name)
  claim if succeeds { @turns == (old @turns)[1..] } else { identical(self, old self) }

  // The last fish is public, so a whisper mustn't change it.
  claim if voice is :whisper { @last_fish == old @last_fish }

  if not @players.has(name) { fail Refusal.not_playing }
  if @phase is not :telling { fail Refusal.telling_is_over }
  if @turns.first() != name { fail Refusal.not_your_turn }

  story = @family.tell(caught, chain, @last_fish)
  match voice {
    :whisper => @events.push(:whispered(name, story))
    :share => {
      @events.push(:shared(name, story))
      @last_fish = story.tale.length
      @players[name].shares += 1
    }
  }

  @end_turn()
}

// Takes a player out of the game, with their turns and points. It does nothing for an onlooker.
pub fn Game.leave(edit self, name: Name) {
  if @is_over() or not @players.has(name) { return }
  had_the_turn = @turns.first() == name
  @players.retain((player, _) => player != name)
  @turns.retain(player => player != name)
  if @players.is_empty() {
    @phase = :over
    @events.push(:abandoned)
  } else if had_the_turn {
    @begin_turn()
  }
}

fn Game.end_turn(edit self) {
  _ = @turns.remove(0)
  @begin_turn()
}

fn Game.begin_turn(edit self) {
  match @turns.first() {
    some(name) => {
      @events.push(:turn_began(name, @turns.count(turn => turn == name), @last_fish))
    }
    none => @phase = :over
  }
}
