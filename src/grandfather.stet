// Grandfather's fish: which one he sends, and which bids on it are right.
import random { Rng }
import ./family { Catch, Chain, Family, Relative, Story, Tale, max_catch, produces }
import ./habit { Length }

const chain_size = 3
const candidate_count = 40
const max_fair_answers = 10  // With more right answers than this, a blind guess does too well.
pub const close_margin = 3

// A fish that Grandfather might send.
pub data Candidate { caught: Catch, chain: Chain }

pub type Candidates = List<Candidate> where it.size >= 1

pub type Verdict = right | close | wrong

pub fn draw_candidates(edit rng: Rng) -> Candidates {
  List.filled_by(candidate_count, _ => {
    Candidate { caught: rng.between(1, max_catch), chain: rng.sample(Relative.all, chain_size) }
  })
}

// Tells the story of the first candidate that makes a fair puzzle, or else of the one that comes
// nearest. That can't be settled at the deal, because a relative who tops a long last fish turns
// every catch into the same tale.
pub fn choose_story(family: Family, candidates: Candidates, last_fish: Length) -> Story {
  claim produces(family, result.caught, result.tale) and result.tale.last_fish == last_fish
  claim any sent in candidates {
    sent.caught == result.caught and sent.chain == result.tale.chain
  }

  chosen = candidates.min_by(candidate => {
    story = family.tell(candidate.caught, candidate.chain, last_fish)
    max(right_catches(family, story.tale).size, max_fair_answers)
  }) else panic("there's at least one candidate")

  family.tell(chosen.caught, chosen.chain, last_fish)
}

pub fn is_right(family: Family, tale: Tale, start: Length) -> Bool {
  claim result == produces(family, start, tale)

  // A fish never shrinks, so a start that's longer than the tale is wrong, and might overflow.
  start <= tale.length and family.retell(tale.chain, start, tale.last_fish) == tale.length
}

// Returns the catches that would produce the tale, shortest first.
pub fn right_catches(family: Family, tale: Tale) -> List<Catch> {
  claim every caught: Catch { result.has(caught) == produces(family, caught, tale) }

  var catches = List<Catch>()
  for caught in 1..max_catch + 1 {
    if is_right(family, tale, caught) { catches.push(caught) }
  }

  catches
}

pub fn judge(family: Family, story: Story, bid: Length) -> Verdict {
  // Any starting length that would produce the tale is right, and no other is.
  claim (result is :right) == produces(family, bid, story.tale)

  if is_right(family, story.tale, bid) { return :right }
  if (bid - story.caught).abs() <= close_margin { :close } else { :wrong }
}
