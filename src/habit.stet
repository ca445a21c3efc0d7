// The ways in which a relative can stretch a story.

// A fish's length in inches. A tale can top the one before it, so there's no fixed limit. But no
// habit occurs twice in a chain, and only two of them multiply, so one turn can do little more than
// triple the longest fish so far. A game is too short for that to overflow.
pub type Length = Int where it >= 1

// A player names a habit by its word.
pub table Habit       | word: Str | description: Str {
  doubles             | "double"  | "doubles it"
  adds_half           | "half"    | "adds half as much again, rounding up"
  adds_five           | "five"    | "adds 5"
  adds_a_foot         | "foot"    | "adds a foot, which is 12"
  adds_last_digit     | "digit"   | "adds its last digit, so 17 becomes 24"
  adds_ten_if_odd     | "odd"     | "adds 10 if it's odd"
  rounds_to_ten       | "tens"    | "rounds up to a multiple of 10"
  rounds_to_feet      | "dozens"  | "rounds up to whole feet, a multiple of 12"
  insists_on_two_feet | "minimum" | "makes it at least two feet, which is 24"
  tops_last_fish      | "top"     | "makes it at least 1 more than the last fish mentioned"
}

// What each habit means. The claims about chains and bids are stated in terms of this.
pub spec fn stretched(habit: Habit, heard: Int, last_fish: Int) -> Int {
  match habit {
    :doubles => heard + heard
    :adds_half => (3 * heard + 1) / 2
    :adds_five => heard + 5
    :adds_a_foot => heard + 12
    :adds_last_digit => 2 * heard - heard / 10 * 10
    :adds_ten_if_odd => heard + 10 * (heard % 2)
    :rounds_to_ten => (heard + 9) / 10 * 10
    :rounds_to_feet => (heard + 11) / 12 * 12
    :insists_on_two_feet => if heard < 24 { 24 } else { heard }
    :tops_last_fish => if heard > last_fish { heard } else { last_fish + 1 }
  }
}

// Returns what a relative with this habit says about a fish that they've heard of.
pub fn Habit.stretch(self, heard: Length, last_fish: Length) -> Length {
  claim result == stretched(self, heard, last_fish)
  claim result >= heard  // A telling never makes a fish smaller.

  match self {
    :doubles => heard * 2
    :adds_half => heard + heard.ceil_div(2)
    :adds_five => heard + 5
    :adds_a_foot => heard + 12
    :adds_last_digit => heard + heard % 10
    :adds_ten_if_odd => if heard % 2 == 1 { heard + 10 } else { heard }
    :rounds_to_ten => heard.round_up(10)
    :rounds_to_feet => heard.round_up(12)
    :insists_on_two_feet => max(heard, 24)
    :tops_last_fish => max(heard, last_fish + 1)
  }
}
