# Notes

## Open questions
- Should a notice that a guest misses for being 32 KB behind count toward their 20 between games? It does
  now. So a guest who is that far behind at the 21st never hears "People keep coming and going", and after
  catching up hears of nobody until they type `who` or a game ends.

## Rules that must always hold
1. A relative keeps the same habit all game.
2. Every tale is what its tellers' habits make of the catch, in the order of telling.
3. A telling never makes a fish smaller.
4. Any starting length that would produce Grandfather's tale is a right bid, and no other is.
5. Nobody else learns what I whispered or heard back. Nobody learns my bid, a habit or Grandfather's
   real catch from the server until the bidding has closed.
6. Nobody takes my turn, and nobody bids twice.
7. A player who leaves or goes quiet can't hold up the game, or cost another a turn, a bid or a share.
8. Every tale goes by the last fish that the whole table had heard of by then.
9. The unwinding runs from the announced tale back to Grandfather's real catch.
10. The scoreboard has every player who stayed, with their own bid, shares and hunches.
11. Nobody is sent home for the silent hour during a game, and starting game after game can't keep an
    absent guest seated.
12. However often watchers come and go, I get at most 10 lines about it in a game, and miss nothing of
    the game itself.
13. Until the bidding has closed, nobody else learns which habit my hunch named, and nothing that anyone
    hears, I included, depends on whether a hunch is right.
14. Each relative pays "first" at most once in a game, and it goes to the earliest right hunch made on a
    turn by a player who stayed.
15. Making hunches can't hold up a game, or change a habit, a tale or the last fish.
16. The ending that I look back on is exactly the one that was announced, whoever has come or gone since.
17. Looking back changes no game, and nothing of the last game shows in the next one's notes.
18. However often others come and go between games, I get at most 21 lines about it, until I type `who` or
    a game ends.
19. Nothing that I've left half typed keeps the game from reaching me.

## Other rules that a player would notice
- Tables have no password, and nothing stops one person from taking two seats.
- The order of play is drawn afresh for each game. Anyone at the table can start one.
- Others see which relatives a whisper went through, but neither number.
- A turn lasts 2 minutes and is then lost. The bidding lasts 3 minutes, or until everyone has bid. The
  unwinding pauses for 2 seconds between tellings.
- Whoever quits or is disconnected is out of that game, with their turns, bid, hunches and points. If
  they come back, they watch. A game with no players left is called off.
- The ending never shows a leaver's hunches, and the rest are judged as if those hadn't been made. `notes`
  keeps the line that the table heard, "ann has a hunch about Ada.", which names no habit.
- A hunch stands even if its maker then runs out of time. Two relatives may be given the same habit.
- `notes` lists hunches in order among the clues. During a turn it ends with the prompt, or with whose
  turn it is, even after a hunch.
- After a game, `notes` is headed "=== Your notes on the last game ===". It has all that my notes held at
  the end of the unwinding but the three lines that ask for a bid, and then the ending.
- Whoever sits down after the ending looks back as a watcher does, even under a player's name. So a player
  who leaves and comes back no longer sees their own whispers: a name is no proof of who they are (rule 5).
- A table forgets its last game when the next starts or the last guest leaves. A game that's called off
  leaves nothing to look back on, and `notes` is then refused as at a new table.
- The ending lists the hunches in the order made, between the habits and the scores. With none to show it
  has no such section, and only a player who made any has them on their score line.
- Someone who joins during a game watches it, and plays in the next. Watchers count toward the six seats.
- In each game, the table is told only the first 10 arrivals and departures of watchers, counted
  together, whatever their names. `who` still shows the rest. A player's departure doesn't count and is
  still announced.
- The last fish is the latest shared tale, or at first the one that the server mentions. A whisper
  doesn't count, since topping it would give it away.
- Rounding up to a multiple of 10 leaves 20 at 20.
- Grandfather's catch is 1 to 60 inches. Of 40 fish drawn at the deal, he sends the first for which at
  most 10 of those lengths are right, or else the one with the fewest. That's a clue to the habits, so
  `help` tells every player of it.
- A bid above 60 is right if it would produce the tale.
- The ending lists every catch of 1 to 60 inches that would have been right, and any longer bid that was.
- Tied players share the win, but nobody wins with 0 points or fewer. The ending then says, "Nobody finished
  above 0. The fish wins." Points and hunches don't carry over to the next game.
- Capitals are read as small letters. A name is 1 to 16 of a-z, 0-9, - and _. The start of a relative's
  name will do, but a habit's word has to be whole.
- A line that's refused gets a reply that begins with `!`, and costs nothing. A line of more than 256 bytes
  is refused once, when it ends, and no part of it is a command. But it closes the connection if the player
  hasn't sat down yet.
- A connection is closed after 5 silent minutes without a seat or partway through a line, or when it
  falls 64 KB behind in reading or reads nothing of a backlog for a minute. A game doesn't put those off.
- A seated guest is sent home after a silent hour. Any line, or part of one, starts the hour afresh. If
  it runs out during a game, and they've still sent nothing when that ends or is called off, they hear
  the whole ending and are then sent home. They aren't dealt into the next game, however soon it starts.
- A guest who is 32 KB behind isn't reminded to type `start`.
