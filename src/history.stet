// What a game's events add up to. The claims in game.stet are stated in these terms, so that
// they're about what players were told, and not only about what the game stores.
import ./event { Event }
import ./family { Family, Relative, Story, Telling, is_telling_at }
import ./habit { Length }
import ./hunch { Hunch }
import ./name { Name }
import ./score { Player }

// The tellings of Grandfather's story that have been revealed, in the order they were revealed.
pub spec fn unwound_tellings(events: [Event]) -> [Telling] {
  last = events.last() else return []
  earlier = unwound_tellings(events[..events.size - 1])
  if last is :unwound(telling) { earlier + [telling] } else { earlier }
}

// These are the story's own tellings, from the last one backward, and `left` are still to come.
pub spec fn unwinds(family: Family, story: Story, tellings: [Telling], left: Int) -> Bool {
  size = story.tale.chain.size
  tellings.size + left == size
    and every step, telling in tellings { is_telling_at(family, story, size - 1 - step, telling) }
}

// A listener can follow the tellings from the announced tale to the real catch: each teller heard
// just what the next to be revealed had said, and none of them made the fish smaller.
pub spec fn leads_back_to_catch(story: Story, tellings: [Telling]) -> Bool {
  tellings.size >= 1
    and tellings[0].said == story.tale.length
    and tellings[tellings.size - 1].heard == story.caught
    and (every step in 1..tellings.size { tellings[step].said == tellings[step - 1].heard })
    and every telling in tellings { telling.said >= telling.heard }
}

pub spec fn share_count(events: [Event], name: Name) -> Int {
  events.count(event => event is :shared(player, _) and player == name)
}

// Every bid that this player has placed.
pub spec fn bids_by(events: [Event], name: Name) -> [Length] {
  last = events.last() else return []
  earlier = bids_by(events[..events.size - 1], name)
  if last is :bid_placed(player, bid) and player == name { earlier + [bid] } else { earlier }
}

// The record holds just what this player has done: all of their shares, and their only bid.
pub spec fn is_record_of(events: [Event], name: Name, record: Player) -> Bool {
  bids = bids_by(events, name)
  record.shares == share_count(events, name) and bids.size <= 1 and record.bid == bids.first()
}

pub spec fn is_hunch_on(event: Event, name: Name, relative: Relative) -> Bool {
  event is :hunch_made(hunch) and hunch.player == name and hunch.relative == relative
}

// The hunches of those who are still playing, in the order made.
pub spec fn hunches_by(events: [Event], players: Map<Name, Player>) -> [Hunch] {
  last = events.last() else return []
  earlier = hunches_by(events[..events.size - 1], players)
  if last is :hunch_made(hunch) and players.has(hunch.player) { earlier + [hunch] } else { earlier }
}

// The latest event, apart from any hunches that have been made since.
pub spec fn last_before_hunches(events: [Event]) -> Event? {
  last = try events.last()
  if last is :hunch_made(_) { last_before_hunches(events[..events.size - 1]) } else { last }
}

// The last fish that the whole table heard of: the latest shared tale, or else the opening fish.
pub spec fn last_fish_mentioned(events: [Event]) -> Length? {
  match try events.last() {
    :began(_, _, first_fish) => first_fish
    :shared(_, story) => story.tale.length
    else => last_fish_mentioned(events[..events.size - 1])
  }
}

// If the event is a tale or a prompt, returns the last fish that it goes by.
pub spec fn last_fish_used(event: Event) -> Length? {
  match event {
    :shared(_, story) | :whispered(_, story) => story.tale.last_fish
    :tale_arrived(tale) => tale.last_fish
    :turn_began(_, _, last_fish) => last_fish
    else => none
  }
}
