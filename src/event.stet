// What happens in a game, and how much of it each person may see.
import ./family { Chain, Story, Tale }
import ./habit { Length }
import ./name { Name }

pub type Event =
  | began(players: List<Name>, turns_each: Int, last_fish: Length)
  | turn_began(player: Name, turns_left: Int, last_fish: Length)
  | shared(player: Name, story: Story)
  | whispered(player: Name, story: Story)
  | overheard(player: Name, chain: Chain)  // This is how a whisper looks to everyone else.
  | tale_arrived(tale: Tale)
  | bid_placed(player: Name, bid: Length)
  | bid_sealed(player: Name)  // This is how a bid looks to everyone else.
  | bids_opened(bids: List<(Name, Length?)>)
  | abandoned

// Returns the event without what's private to someone else. The viewer is none for an onlooker.
pub fn Event.seen_by(self, viewer: Name?) -> Event {
  match self {
    :whispered(player, story) if viewer != player => :overheard(player, story.tale.chain)
    :bid_placed(player, _) if viewer != player => :bid_sealed(player)
    else => self
  }
}
