// What's kept of a game once it has ended, for the table to look back over.
part of game

pub type Recap {
  events: Frozen<List<Event>>,  // Each line that a guest types copies their table, but not these.
  owners: Set<Name>,            // These players may still see their own secrets.
}

// Returns none unless the game has reached its ending.
pub fn Game.recap(self) -> Recap? {
  if @phase is not :ended(_) { return none }
  Recap { events: Frozen.of(@events), owners: Set.of(@players.keys()) }
}

pub fn Recap.events_seen_by(self, viewer: Name) -> List<Event> {
  player: Name? = if @owners.has(viewer) { viewer } else { none }
  @events.value.map(event => event.seen_by(player))
}

// From now on, whoever goes by this name is only an onlooker.
pub fn Recap.disown(edit self, name: Name) { @owners.swap_remove(name) }
