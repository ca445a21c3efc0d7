// What happens in a game, and how much of it each person may see.
import ./family { Chain, Relative, Story, Tale, Telling }
import ./habit { Length }
import ./hunch { Hunch }
import ./name { Name }
import ./score { Ending }

pub const time_for_turn = 2m
pub const time_for_bids = 3m
const pause_for_effect = 2s

pub type Event =
  | began(players: List<Name>, turns_each: Int, last_fish: Length)
  | turn_began(player: Name, turns_left: Int, last_fish: Length)
  | shared(player: Name, story: Story)
  | whispered(player: Name, story: Story)
  | overheard(player: Name, chain: Chain)  // This is how a whisper looks to everyone else.
  | hunch_made(hunch: Hunch)
  | hunch_sealed(player: Name, relative: Relative)  // This is how a hunch looks to everyone else.
  | turn_missed(player: Name)
  | tale_arrived(tale: Tale)
  | bid_placed(player: Name, bid: Length)
  | bid_sealed(player: Name)  // This is how a bid looks to everyone else.
  | bids_opened(bids: List<(Name, Length?)>)
  | unwound(telling: Telling)
  | ended(ending: Ending)
  | abandoned

// Returns the event without what's private to someone else. The viewer is none for an onlooker.
fn Event.seen_by(self, viewer: Name?) -> Event {
  match self {
    :whispered(player, story) if viewer != player => :overheard(player, story.tale.chain)
    :hunch_made(hunch) if viewer != hunch.player => :hunch_sealed(hunch.player, hunch.relative)
    :bid_placed(player, _) if viewer != player => :bid_sealed(player)
    else => self
  }
}

// Nobody but its owner sees a whisper, or a bid or a hunch as it was made. Everything else is seen
// just as it happened.
pub spec fn is_view_of(seen: [Event], events: [Event], owner: Name?) -> Bool {
  (every event in seen {
    match event {
      :whispered(player, _) | :bid_placed(player, _) => owner == player
      :hunch_made(hunch) => owner == hunch.player
      else => true
    }
  })
    and seen.size == events.size
    and every at, event in events {
      seen[at] == event
        or (event is :whispered(player, _) | :bid_placed(player, _) and owner != player)
        or (event is :hunch_made(hunch)
          and owner != hunch.player
          and seen[at] == :hunch_sealed(hunch.player, hunch.relative))
    }
}

// A viewer who doesn't own the secrets under their name is only an onlooker.
pub fn view_of(events: [Event], viewer: Name, is_owner: Bool) -> List<Event> {
  owner: Name? = if is_owner { viewer } else { none }
  events.map(event => event.seen_by(owner))
}

// If the event starts the game's clock afresh, returns how long that then runs.
pub fn Event.time_limit(self) -> Duration? {
  match self {
    :turn_began(_, _, _) => time_for_turn
    :tale_arrived(_) => time_for_bids
    :bids_opened(_) | :unwound(_) => pause_for_effect
    else => none
  }
}
