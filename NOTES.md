# Notes

## Rules that must always hold
1. A relative keeps the same habit all game.
2. Every tale is what its tellers' habits make of the catch, in the order of telling, going by the last
   fish that the whole table had heard of by then.
3. A telling never makes a fish smaller.
4. Any starting length that would produce Grandfather's tale is a right bid, and no other is.
5. Nobody else learns what I whispered or heard back. Until the bidding has closed, nobody else learns my
   bid or which habit my hunch named, the server tells nobody a habit or Grandfather's real catch, and
   nothing that anyone hears, I included, depends on whether a hunch is right.
6. Nobody takes my turn, and nobody bids twice.
7. Nobody can hold up a game by leaving, going quiet or making hunches. A player who leaves or goes quiet
   can't cost another a turn, a bid or a share, and a hunch can't change a habit, a tale or the last fish.
8. The unwinding runs from the announced tale back to Grandfather's real catch.
9. The scoreboard has every player who stayed, with their own bid, shares and hunches.
10. Each relative pays "first" at most once in a game, and it goes to the earliest right hunch made on a
    turn by a player who stayed.
11. Nobody is sent home for the silent hour during a game, and starting game after game can't keep an
    absent guest seated.
12. However often others come and go, I get at most 10 lines about watchers in a game. Between games I get
    at most 21 lines about coming and going, until I type `who` or a game ends. A notice that I miss for
    being 32 KB behind counts toward my 20, and if I'm that far behind at the 21st, I never hear the line
    that takes its place.
13. Neither others' coming and going nor anything that I've left half typed keeps the game from reaching me.
14. Looking back changes no game. The ending that it shows is exactly the one that was announced, whoever
    has come or gone since, and nothing of the last game shows in the next one's notes.

## Other rules that a player would notice

### Seats
- A name is 1 to 16 of a-z, 0-9, - and _, and is held at one table only. Nothing stops one person from
  taking two seats.
- Someone who joins during a game watches it, and plays in the next. Watchers count toward the six seats.
- A game's 10 notices about watchers count arrivals and departures together, whatever their names. `who`
  lists everyone, announced or not.
- A guest who is 32 KB behind isn't reminded to type `start` when a game ends.

### Playing
- Turns go round the table, in an order that's drawn afresh for each game. Points and hunches don't carry
  over to the next.
- The bidding closes as soon as everyone has bid. The unwinding pauses for 2 seconds between tellings.
- Others see which relatives a whisper went through, but neither number.
- The last fish is the latest shared tale, or at first the one that the server mentions. A whisper
  doesn't count, since topping it would give it away.
- Rounding up to a multiple of 10 leaves 20 at 20.
- Grandfather's catch is 1 to 60 inches. Of 40 fish drawn at the deal, he sends the first for which at
  most 10 of those lengths are right, or else the one with the fewest. `help` says that he avoids tales
  with too many.
- A hunch stands even if its maker then runs out of time. A player's hunches may give two relatives the
  same habit.
- Quitting costs a player their game, as a dropped connection does. A game with no players left is called
  off.

### The ending
- It lists every catch of 1 to 60 inches that would have been right, and any longer bid that was.
- It lists the hunches in the order made, between the habits and the scores, and judges them as if a
  leaver's hadn't been made. With none to show it has no such section, and only a player who made any has
  them on their score line.
- The highest score comes first. Tied players are listed in the order of play, and share a win. If nobody
  wins, it says, "Nobody finished above 0. The fish wins."

### `notes`
- Nobody else hears the reply.
- It lists hunches in order among the clues, even a leaver's, as in "ann has a hunch about Ada." During a
  turn it ends with the prompt, or with whose turn it is, even after a hunch.
- After a game, it's headed "=== Your notes on the last game ===". It has all that my notes held at the end
  of the unwinding but the three lines that ask for a bid, and then the ending.
- A table forgets its last game when the last guest leaves. A game that's called off leaves nothing to
  look back on, and `notes` is then refused as at a new table.

### Lines and connections
- Capitals are read as small letters. The start of a relative's name will do, but a habit's word has to be
  whole.
- A line that's refused gets a reply that begins with `!`, and costs nothing. A line of more than 256 bytes
  is refused once, when it ends, and no part of it is a command. But it closes the connection if the player
  hasn't sat down yet.
- A connection is closed after 5 silent minutes without a seat or partway through a line, or when it reads
  nothing of a backlog for a minute. Those limits and the 64 KB apply even during a game.
- Any line, or part of one, starts a guest's silent hour afresh. If it runs out during a game, and they've
  sent nothing by the time that ends or is called off, they hear the whole ending and are then sent home.
  They aren't dealt into the next game, however soon it starts.
