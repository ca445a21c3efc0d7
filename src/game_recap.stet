// What's kept of a game once it has ended, for the table to look back over.
part of game

// Each line that a guest types copies their table, so the fields are frozen to keep that cheap.
pub type Recap {
  events: Frozen<List<Event>>,
  owners: Frozen<Set<Name>>,  // These players may still see their own secrets.
}
  // It runs to the game's ending, and nothing that happens at the table afterward rewrites it.
  claim @events.value.last() is some(:ended(_))
  claim every method { @events == old @events }

// A game that has reached its ending is kept whole, for the players who stayed. Any other leaves
// nothing.
pub spec fn is_kept_as(game: Game, kept: Recap?) -> Bool {
  recap = kept else return game.phase is not :ended(_)
  game.phase is :ended(_)
    and recap.events.value == game.events
    and every name: Name { recap.owners.value.has(name) == game.players.has(name) }
}

// Nothing has changed, except that this name no longer brings any secrets with it.
pub spec fn has_disowned(before: Recap?, name: Name, after: Recap?) -> Bool {
  one = before else return after is none
  after is some(other) and other.events == one.events and every guest: Name {
    other.owners.value.has(guest) == (guest != name and one.owners.value.has(guest))
  }
}

spec fn Recap.owner(self, viewer: Name) -> Name? {
  if @owners.value.has(viewer) { viewer } else { none }
}

// Returns none unless the game has reached its ending.
pub fn Game.recap(self) -> Recap? {
  claim is_kept_as(self, result)

  if @phase is not :ended(_) { return none }
  Recap { events: Frozen.of(@events), owners: Frozen.of(Set.of(@players.keys())) }
}

pub fn Recap.events_seen_by(self, viewer: Name) -> List<Event> {
  claim is_view_of(result, @events.value, @owner(viewer))

  // Everyone sees the same ending.
  claim result.last() == @events.value.last()

  view_of(@events.value, viewer, is_owner: @owners.value.has(viewer))
}

// From now on, whoever goes by this name is only an onlooker.
pub fn Recap.disown(edit self, name: Name) {
  claim has_disowned(old self, name, self)

  if @owners.value.has(name) { _ = @owners.edit_value(owners => owners.swap_remove(name)) }
}
