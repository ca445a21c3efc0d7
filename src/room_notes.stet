// Which game a guest's notes are on: the one that's under way, or else the last.
part of room

fn Room.show_notes(edit self, name: Name) {
  if @game is some(game) {
    @send(name, narration.notes(game.events_seen_by(name), name))
  } else if @last_game is some(recap) {
    @send(name, narration.notes(recap.events_seen_by(name), name))
  } else {
    @send(name, words.no_game)
  }
}
