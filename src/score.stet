// The points at the end of a game.
import ./family { Catch, Family, Story, produces }
import ./grandfather { Verdict }
import ./habit { Length }
import ./name { Name }

// Sharing on every turn earns less than one right bid.
pub const points_for_share = 2

pub table points_for(verdict: Verdict) -> Int {
  :right => 10
  :close => 4
  :wrong => 0
}

// What a player has done that can earn points.
pub data Player { shares: Size = 0, bid: Length? = none }

pub data Score { name: Name, player: Player, verdict: Verdict, points: Int }

// All that's revealed when a game ends. The highest score comes first.
pub data Ending { family: Family, story: Story, right_catches: List<Catch>, scores: List<Score> }

// A player is paid for a right bid exactly when it would produce the tale.
pub spec fn is_fair(family: Family, story: Story, score: Score) -> Bool {
  is_right = score.player.bid is some(bid) and produces(family, bid, story.tale)
  for_bid = score.points - 2 * score.player.shares
  (score.verdict is :right) == is_right and if is_right { for_bid == 10 } else { 0 <= for_bid < 10 }
}

pub fn Ending.new(family: Family, story: Story, players: Map<Name, Player>) -> Ending {
  claim result.family == family and result.story == story
  claim every score in result.scores { is_fair(family, story, score) }

  var scores = players.map((name, player) => score_player(family, story, name, player))
  scores.sort_by(score => -score.points)
  Ending { family, story, right_catches: grandfather.right_catches(family, story.tale), scores }
}

fn score_player(family: Family, story: Story, name: Name, player: Player) -> Score {
  claim is_fair(family, story, result)

  verdict: Verdict = if player.bid is some(bid) {
    grandfather.judge(family, story, bid)
  } else {
    :wrong
  }

  Score { name, player, verdict, points: player.shares * points_for_share + points_for(verdict) }
}

// Everyone with the highest score wins, unless that's 0.
pub fn Ending.winners(self) -> List<Name> {
  @scores
    .filter(score => score.points > 0 and score.points == @scores[0].points)
    .map(score => score.name)
}
