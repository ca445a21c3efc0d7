// What a table does with each command that a seated guest types.
part of room

import ./command { Command }
import ./game { Refusal }

pub fn Room.run(edit self, name: Name, command: Command) {
  claim match command {
    :tell(voice, caught, chain) =>
      has_moved(old self, name, :tell(name, voice, caught, chain), self)
    :hunch(relative, habit) => has_moved(old self, name, :hunch(name, relative, habit), self)
    :bid(length) => has_moved(old self, name, :bid(name, length), self)
    :join(_, _) => has_sent(old self, name, words.already_seated, self)
    :start => has_started(old self, name, self)
    :help => has_sent(old self, name, words.help(), self)
    :who => has_listed_guests(old self, name, self)
    :notes => if old @game is some(game) {
      has_sent(old self, name, narration.notes(game.events_seen_by(name), name), self)
    } else if old @last_game is some(recap) {
      has_sent(old self, name, narration.notes(recap.events_seen_by(name), name), self)
    } else {
      has_sent(old self, name, words.no_game, self)
    }
    :quit => identical(@game, old @game)
  }

  claim if command is :hunch(_, _) | :notes { @deadline == old @deadline }
  claim if old @game is none and @game is none and old @guests.has(name) {
    every guest, before in old @guests {
      @guests[guest].notices_between_games
        == if guest == name and command is :who { 0 } else { before.notices_between_games }
    }
  }

  match command {
    :join(_, _) => @send(name, words.already_seated)
    :start => @start(name)
    :tell(voice, caught, chain) =>
      @make_move(name, (edit game) => game.tell(name, voice, caught, chain))
    :hunch(relative, habit) =>
      @make_move(name, (edit game) => game.make_hunch(name, relative, habit))
    :bid(length) => @make_move(name, (edit game) => game.bid(name, length))
    :notes => @show_notes(name)
    :help => @send(name, words.help())
    :who => {
      @send(name, words.guest_list(@guests.keys()))
      @guests[name].notices_between_games = 0
    }
    :quit => @guests[name].outbox.add_goodbye(words.farewell)
  }
}

// Makes a guest's move, or tells them why they can't.
fn Room.make_move(edit self, name: Name, move: fn(edit Game) fails Refusal) {
  if @game is none { return @send(name, words.no_game) }
  @play(move) catch refusal { @send(name, words.explain_refusal(refusal)) }
}
