// A player's sealed guess at a relative's habit.
import ./family { Relative }
import ./habit { Habit }
import ./name { Name }

// A hunch that isn't made on a turn is made during the bidding.
pub data Hunch { player: Name, relative: Relative, habit: Habit, is_on_turn: Bool }
