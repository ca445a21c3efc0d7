// A player's sealed guess at a relative's habit, and how a game's hunches are judged.
import ./family { Family, Relative }
import ./habit { Habit }
import ./name { Name }

// A hunch that isn't made on a turn is made during the bidding.
pub data Hunch { player: Name, relative: Relative, habit: Habit, is_on_turn: Bool }

pub table Merit | points: Int {
  first         | 3
  right         | 1
  wrong         | -2
}

pub data JudgedHunch { hunch: Hunch, merit: Merit }

spec fn could_be_first(family: Family, hunch: Hunch, relative: Relative) -> Bool {
  hunch.relative == relative and hunch.is_on_turn and hunch.habit == family.habit_of(relative)
}

// A hunch is wrong if it names another habit than the relative's, and first if it's the earliest
// right one on that relative that was made on a turn.
pub spec fn is_judged_rightly(family: Family, judged: [JudgedHunch]) -> Bool {
  every at, each in judged {
    relative = each.hunch.relative
    (each.merit is :wrong) == (each.hunch.habit != family.habit_of(relative))
      and (each.merit is :first)
        == (could_be_first(family, each.hunch, relative) and every earlier in 0..at {
          not could_be_first(family, judged[earlier].hunch, relative)
        })
  }
}

pub spec fn pays_first_once(judged: [JudgedHunch]) -> Bool {
  every later, one in judged {
    every earlier in 0..later {
      other = judged[earlier]
      not (one.merit is :first
        and other.merit is :first
        and one.hunch.relative == other.hunch.relative)
    }
  }
}

pub spec fn lists_each_hunch(judged: [JudgedHunch], hunches: [Hunch]) -> Bool {
  judged.size == hunches.size and every at, hunch in hunches { judged[at].hunch == hunch }
}

// The hunches are in the order made.
pub fn judge(family: Family, hunches: [Hunch]) -> List<JudgedHunch> {
  claim lists_each_hunch(result, hunches) and is_judged_rightly(family, result)
  claim pays_first_once(result)

  List.filled_by(hunches.size, at => JudgedHunch {
    hunch: hunches[at],
    merit: merit_at(family, hunches, at),
  })
}

fn merit_at(family: Family, hunches: [Hunch], at: Size) -> Merit {
  hunch = hunches[at]
  if hunch.habit != family.habit_of(hunch.relative) { return :wrong }
  was_beaten = hunches[..at].any(
    other => other.is_on_turn and other.relative == hunch.relative and other.habit == hunch.habit
  )
  if hunch.is_on_turn and not was_beaten { :first } else { :right }
}
