// Values that the tests of several modules use.
import ./deal { Deal }
import ./family { Family }
import ./grandfather { Candidate }

// These are the habits of Ada, Bert, Cora, Doug and Edie.
pub const sample_family = Family {
  habits: [:doubles, :rounds_to_ten, :tops_last_fish, :adds_five, :adds_last_digit],
}

// Ada doubles 12 to 24, Bert rounds that to 30, and Doug adds 5. Any catch from 11 to 15 would
// produce the same tale.
pub const sample_story = sample_family.tell(12, [:ada, :bert, :doug], 20)

// Grandfather's fish is the one in that story.
pub const sample_deal = Deal {
  family: sample_family,
  first_fish: 20,
  candidates: [Candidate { caught: 12, chain: [:ada, :bert, :doug] }],
}

// Every habit here differs from the sample's, and so does Grandfather's catch. But his tale is the
// same, since 8 grows to 20, 25 and 35.
pub const twin_deal = Deal {
  family: Family {
    habits: [:adds_a_foot, :adds_five, :insists_on_two_feet, :adds_ten_if_odd, :rounds_to_feet],
  },
  first_fish: 20,
  candidates: [Candidate { caught: 8, chain: [:ada, :bert, :doug] }],
}

// Ada doubles, Bert adds 5 and Cora tops the last fish. Only 17 grows into Grandfather's tale.
pub const one_answer_deal = Deal {
  family: Family {
    habits: [:doubles, :adds_five, :tops_last_fish, :adds_a_foot, :adds_last_digit],
  },
  first_fish: 20,
  candidates: [Candidate { caught: 17, chain: [:ada, :bert, :doug] }],
}
