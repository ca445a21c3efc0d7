// Values that the tests of several modules use.
import ./deal { Deal }
import ./family { Family }
import ./grandfather { Candidate }

// These are the habits of Ada, Bert, Cora, Doug and Edie.
pub const sample_family = Family {
  habits: [:doubles, :rounds_to_ten, :tops_last_fish, :adds_five, :adds_last_digit],
}

// Grandfather's 12 grows to 24, 30 and 35, as would any catch from 11 to 15.
pub const sample_deal = Deal {
  family: sample_family,
  first_fish: 20,
  candidates: [Candidate { caught: 12, chain: [:ada, :bert, :doug] }],
}
