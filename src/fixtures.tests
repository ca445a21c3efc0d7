// Values that the tests of several modules use.
import ./deal { Deal }
import ./family { Family }

// These are the habits of Ada, Bert, Cora, Doug and Edie.
pub const sample_family = Family {
  habits: [:doubles, :rounds_to_ten, :tops_last_fish, :adds_five, :adds_last_digit],
}

pub const sample_deal = Deal { family: sample_family, first_fish: 20 }
