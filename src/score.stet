// The points at the end of a game.
import ./family { Catch, Family, Story, produces }
import ./grandfather { Verdict }
import ./habit { Length }
import ./hunch { Hunch, JudgedHunch, is_judged_rightly, lists_each_hunch, pays_first_once }
import ./name { Name }

// Sharing on every turn earns less than one right bid.
pub const points_for_share = 2

pub table points_for(verdict: Verdict) -> Int {
  :right => 10
  :close => 4
  :wrong => 0
}

// What a player has done that can earn points.
pub data Player { shares: Size = 0, bid: Length? = none }

pub data Score {
  name: Name,
  player: Player,
  verdict: Verdict?,  // This is none for a player with no bid.
  hunch_count: Size,
  hunch_points: Int,
  points: Int,
}

// All that's revealed when a game ends. The hunches are in the order made, and the highest score
// comes first.
pub data Ending {
  family: Family,
  story: Story,
  right_catches: List<Catch>,
  hunches: List<JudgedHunch>,
  scores: List<Score>,
}

// The score has the verdict and the points that README.md gives for this player's bid, shares and
// hunches. A bid is right exactly when it would produce the tale.
pub spec fn is_fair(family: Family, story: Story, hunches: [JudgedHunch], score: Score) -> Bool {
  for_bid = score.points - 2 * score.player.shares - score.hunch_points
  counts_own_hunches(score, hunches) and match score.player.bid {
    some(bid) if produces(family, bid, story.tale) => score.verdict == :right and for_bid == 10
    some(bid) if story.caught - 3 <= bid <= story.caught + 3 =>
      score.verdict == :close and for_bid == 4
    some(_) => score.verdict == :wrong and for_bid == 0
    none => score.verdict is none and for_bid == 0
  }
}

// The score counts all of this player's hunches and nobody else's.
spec fn counts_own_hunches(score: Score, hunches: [JudgedHunch]) -> Bool {
  own = hunches.filter(each => each.hunch.player == score.name)
  score.hunch_count == own.size
    and score.hunch_points == own.sum(each => match each.merit {
      :first => 3
      :right => 1
      :wrong => -2
    })
}

// Each player has one line, which holds their own bid and shares, and nobody else has any.
pub spec fn lists_each_player(scores: [Score], players: Map<Name, Player>) -> Bool {
  scores.size == players.size
    and (every name, _ in players {
      any score in scores { score.name == name }
    })
    and every score in scores { players.get(score.name) == score.player }
}

pub spec fn is_ranked(scores: [Score]) -> Bool {
  every later in 0..scores.size {
    every earlier in 0..later { scores[earlier].points >= scores[later].points }
  }
}

// The hunches are those of these players, in the order made.
pub fn Ending.new(
  family: Family,
  story: Story,
  players: Map<Name, Player>,
  hunches: [Hunch],
) -> Ending {
  claim result.family == family and result.story == story
  claim every score in result.scores { is_fair(family, story, result.hunches, score) }
  claim lists_each_hunch(result.hunches, hunches)
  claim is_judged_rightly(family, result.hunches) and pays_first_once(result.hunches)
  claim lists_each_player(result.scores, players) and is_ranked(result.scores)
  claim every caught: Catch {
    result.right_catches.has(caught) == produces(family, caught, story.tale)
  }

  judged = hunch.judge(family, hunches)
  var scores = players.map((name, player) => score_player(family, story, name, player, judged))
  scores.sort_by(score => -score.points)
  Ending {
    family,
    story,
    right_catches: grandfather.right_catches(family, story.tale),
    hunches: judged,
    scores,
  }
}

fn score_player(
  family: Family,
  story: Story,
  name: Name,
  player: Player,
  hunches: [JudgedHunch],
) -> Score {
  claim is_fair(family, story, hunches, result)
  claim result.name == name and result.player == player

  verdict = player.bid.map(bid => grandfather.judge(family, story, bid))
  bid_points = if verdict is some(given) { points_for(given) } else { 0 }
  own = hunches.filter(each => each.hunch.player == name)
  hunch_points = own.sum(each => each.merit.points)
  points = player.shares * points_for_share + bid_points + hunch_points
  Score { name, player, verdict, hunch_count: own.size, hunch_points, points }
}

spec fn is_winning(scores: [Score], score: Score) -> Bool {
  score.points > 0 and every rival in scores { rival.points <= score.points }
}

// Everyone with the highest score wins, if that's above 0.
pub fn Ending.winners(self) -> List<Name> {
  claim if is_ranked(@scores) {
    every name: Name {
      result.has(name) == any score in @scores { score.name == name and is_winning(@scores, score) }
    }
  }

  @scores
    .filter(score => score.points > 0 and score.points == @scores[0].points)
    .map(score => score.name)
}
