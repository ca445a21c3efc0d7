# Reviews

## 2027-01-09, at 094cfaa

**No bug found.**

### What I tried

All of this was against the built server, over real sockets.

- 2,000 random games at 500 tables at once, checked by a separate model. They had refused moves, hunches,
  3,474 departures, and newcomers under a leaver's name. Every tale, refusal, score and winner matched,
  and no `notes` after a game showed another's whisper.
- Odd lines: signs, other digits, telnet bytes, 256 and 257 bytes, a bid of 2^63 - 1 and of 2^63, names such
  as `you`, an HTTP request, a whole game in one write, and a connection that closes in mid-line.
- In real time: a game in which nobody moves, a guest who never reads, a line typed over 8 minutes, and
  half a line while others come and go. Each ended as NOTES.md says. I only read the silent hour's code
  and tests, and didn't wait one out.
- Load: 9,000 games at once all ended, in 185 MB. While 50 connections flooded the server, a player's reply
  took at most 11 ms. A shutdown in mid-game says goodbye to everyone.
- 12,000 games for one: the first fish told nothing of Ada's habit, and just one of Grandfather's tales had
  more than 10 right catches (it had 12). I didn't try to learn a secret from how long a reply takes.

### For the owner to decide

I saw each of these. None breaks a rule, but each could hurt a player.

1. **A dropped connection costs the whole game.** The player loses their turns, points and whispers, and can
   only come back to watch. Meanwhile anyone can take their name or their seat.
2. **A stranger who knows a table's name can spoil it, and can't be put out.** They can fill its seats. They
   can type `start` and quit, which wipes everyone's notes on the last game and leaves the others in a game
   that they didn't ask for. Between games, 2,000 visits sent a guest 4,000 lines, which would scroll away
   the ending that they're reading.
3. **"Nobody scored. The fish wins." can follow a scoreboard that shows points earned,** when wrong hunches
   have cancelled them. The ticket for hunches asked for those words.
4. **A player hears nothing while a line of more than 256 bytes is unfinished.** I sent 300 bytes with no
   newline during a game. Two turns ran out with no word of them, and after 5 minutes came only "You dozed
   off. Goodbye." With a shorter unfinished line, the game is still heard. A client that sends whole lines
   never meets this.

### What's called proved

In scratch copies, each of these slips left all 188 claims proved. The program has none of them, and
README.md now says that these jobs are only tested.

- The ending is never sent to the table (`Outbox.with_events`), or no arrival or departure is ever announced
  (`Outbox.add_notice`). The claims define what a guest is sent by calling those same functions.
- Every time limit is a hundredth of what the prompt says (`Game.time_limit_since`).
- `quit` says goodbye, but the player keeps their seat and their turns (`Room.run`).
