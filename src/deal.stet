// Everything in a game that's left to chance. It's all drawn before the first turn.
import random { Rng }
import ./family { Family }
import ./grandfather { Candidates }
import ./habit { Length }

pub data Deal {
  family: Family,
  first_fish: Length,  // This is the last fish mentioned, until a player shares a tale.
  candidates: Candidates,
}

pub fn Deal.draw(edit rng: Rng) -> Deal {
  Deal {
    family: Family.deal(edit rng),
    first_fish: rng.between(15, 35),
    candidates: grandfather.draw_candidates(edit rng),
  }
}
