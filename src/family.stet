// The relatives, their secret habits, and what becomes of a fish that's passed among them.
import random { Rng }
import ./habit { Habit, Length, stretched }

pub const max_catch = 60
pub const min_tellers = 2  // One teller alone would leave nothing to deduce.

// The length of a fish that was really caught.
pub type Catch = Int where 1 <= it <= max_catch

// Each name has its own initial, so that a player can type just that.
pub table Relative | short_name: Str | title: Str {
  ada              | "Ada"           | "Aunt Ada"
  bert             | "Bert"          | "Uncle Bert"
  cora             | "Cora"          | "Cousin Cora"
  doug             | "Doug"          | "Great-Uncle Doug"
  edie             | "Edie"          | "Nana Edie"
}

// Tellers, in the order of telling.
pub type Chain = List<Relative> where it.size >= min_tellers and has_no_repeats(it)

fn has_no_repeats(tellers: [Relative]) -> Bool {
  tellers.all(teller => tellers.count(other => other == teller) == 1)
}

pub proof fn has_at_most_five_tellers(chain: Chain) {
  claim chain.size <= 5

  pigeonhole_in_range(chain, teller => Int(teller), 0, 5)
}

// What comes out of a chain, with the facts other than the catch and the habits that shaped it.
pub data Tale { chain: Chain, last_fish: Length, length: Length }

pub data Story { caught: Catch, tale: Tale }

// One link of a story.
pub data Telling { teller: Relative, habit: Habit, heard: Length, said: Length }

// The habits are in the order of Relative.all.
pub data Family { habits: [Habit; 5] }

// Gives each relative a different habit.
pub fn Family.deal(edit rng: Rng) -> Family {
  habits = rng.sample(Habit.all, Relative.all.size)
  Family { habits: [habits[0], habits[1], habits[2], habits[3], habits[4]] }
}

pub fn Family.habit_of(self, relative: Relative) -> Habit { @habits[Int(relative)] }

// Habits apply in the order of telling: the last teller stretches what the earlier ones made.
pub spec fn retold(family: Family, tellers: [Relative], start: Int, last_fish: Int) -> Int {
  claim if start >= 1 { result >= start }

  last = tellers.last() else return start
  heard = retold(family, tellers[..tellers.size - 1], start, last_fish)
  stretched(family.habit_of(last), heard, last_fish)
}

pub spec fn produces(family: Family, start: Int, tale: Tale) -> Bool {
  retold(family, tale.chain, start, tale.last_fish) == tale.length
}

// The teller at this position heard what the earlier ones made of the catch, and stretched that.
pub spec fn is_telling_at(family: Family, story: Story, at: Int, telling: Telling) -> Bool {
  tale = story.tale
  0 <= at < tale.chain.size
    and telling.teller == tale.chain[at]
    and telling.habit == family.habit_of(telling.teller)
    and telling.heard == retold(family, tale.chain[..at], story.caught, tale.last_fish)
    and telling.said == stretched(telling.habit, telling.heard, tale.last_fish)
}

// Returns what the last of the tellers says.
pub fn Family.retell(self, tellers: [Relative], start: Length, last_fish: Length) -> Length {
  claim result == retold(self, tellers, start, last_fish)
  claim result >= start

  var length: Length = start
  for teller in tellers { length = @habit_of(teller).stretch(length, last_fish) }

  length
}

pub fn Family.tell(self, caught: Catch, chain: Chain, last_fish: Length) -> Story {
  claim result.caught == caught and result.tale.chain == chain
  claim result.tale.last_fish == last_fish and produces(self, caught, result.tale)

  Story { caught, tale: Tale { chain, last_fish, length: @retell(chain, caught, last_fish) } }
}

// Returns the telling at this position in the story's chain.
pub fn Family.telling_at(self, story: Story, at: Size) -> Telling {
  require at < story.tale.chain.size
  claim is_telling_at(self, story, at, result)

  Tale { chain, last_fish, .. } = story.tale
  habit = @habit_of(chain[at])
  heard = @retell(chain[..at], story.caught, last_fish)
  Telling { teller: chain[at], habit, heard, said: habit.stretch(heard, last_fish) }
}
