# Reviews

## 2027-01-09, at 094cfaa

**No bug found.**

### What I tried

All of this was against the built server, over real sockets.

- 2,000 random games at 500 tables at once, checked by a separate model. They had refused moves, hunches,
  3,474 departures, and newcomers under a leaver's name. Every tale, refusal, score and winner matched,
  and no `notes` after a game showed another's whisper.
- Odd lines: signs, other digits, telnet bytes, 256 and 257 bytes, a bid of 2^63 - 1 and of 2^63, names such
  as `you`, an HTTP request, a whole game in one write, and a connection that closes in mid-line.
- In real time: a game in which nobody moves, a guest who never reads, a line typed over 8 minutes, and
  half a line while others come and go. Each ended as NOTES.md says. I only read the silent hour's code
  and tests, and didn't wait one out.
- Load: 9,000 games at once all ended, in 185 MB. While 50 connections flooded the server, a player's reply
  took at most 11 ms. A shutdown in mid-game says goodbye to everyone.
- 12,000 games for one: the first fish told nothing of Ada's habit, and just one of Grandfather's tales had
  more than 10 right catches (it had 12). I didn't try to learn a secret from how long a reply takes.

### For the owner to decide

I saw each of these. None breaks a rule, but each could hurt a player.

1. **A dropped connection costs the whole game.** The player loses their turns, points and whispers, and can
   only come back to watch. Meanwhile anyone can take their name or their seat.
2. **A stranger who knows a table's name can spoil it, and can't be put out.** They can fill its seats. They
   can type `start` and quit, which wipes everyone's notes on the last game and leaves the others in a game
   that they didn't ask for. Between games, 2,000 visits sent a guest 4,000 lines, which would scroll away
   the ending that they're reading.
3. **"Nobody scored. The fish wins." can follow a scoreboard that shows points earned,** when wrong hunches
   have cancelled them. The ticket for hunches asked for those words.
4. **A player hears nothing while a line of more than 256 bytes is unfinished.** I sent 300 bytes with no
   newline during a game. Two turns ran out with no word of them, and after 5 minutes came only "You dozed
   off. Goodbye." With a shorter unfinished line, the game is still heard. A client that sends whole lines
   never meets this.

### What's called proved

In scratch copies, each of these slips left all 188 claims proved. The program has none of them, and
README.md now says that these jobs are only tested.

- The ending is never sent to the table (`Outbox.with_events`), or no arrival or departure is ever announced
  (`Outbox.add_notice`). The claims define what a guest is sent by calling those same functions.
- Every time limit is a hundredth of what the prompt says (`Game.time_limit_since`).
- `quit` says goodbye, but the player keeps their seat and their turns (`Room.run`).

## 2027-01-09, at 21a8941

A second review, of what the one above left out. **It found one minor bug, and a fault in one test.**

### Bug: a guest who is far behind is still told who comes and goes, and can lose a turn or their seat

**Input.** Ann and Bob join `porch`. Ann reads steadily but slowly, at 200 bytes every tenth of a second,
with default socket options. Before any game, a stranger connects 5,000 times and sends
`join porch eve-the-stranger` and `quit`, which takes a second. Bob then types `start`, and whispers as soon
as it's his turn.

**The right answer.** NOTES.md says, "A guest who is 32 KB behind isn't told who comes and goes." So Ann
should miss most of the notices, and get her prompt in time to play. Without the stranger, it comes within
a second.

**What the program did.** It sent her all 10,000 notices, which is 335 KB. Even leaving out what her own
socket had taken, she was 190 to 255 KB behind. The table heard "ann ran out of time, and loses the turn."
about 45 seconds before her first prompt reached her. That happened in all three runs.

**It can also cost a seat.** Ann reads nothing for 130 seconds, as with a paused terminal, and there's no
game. With no stranger, she keeps her seat. With 30,000 visits in 30 seconds, she was sent over 400 KB of
notices, and then her connection was reset and Bob heard "ann has gone home." NOTES.md allows closing a
connection that reads nothing of a backlog for a minute, but this backlog was all notices, nearly all of
which she shouldn't have been sent. She was cut off in two of five runs with 20,000 to 60,000 visits.

It's minor because it takes both a flood and a slow or paused reader. At 12 KB a second, her prompt came
in time.

### A test that can fail when the program is right

`stet test src/main.tests --thorough --for 5m` failed in "a guest is sent home just when they've been silent
for an hour and no game is on", with seed 14270822583009307706. The test expects Ann to hear one scoreboard
for each game, and she heard 7 in 6 games. But she had typed `notes` between games, which now rightly
repeats the ending. In a scratch copy that allowed for that, this test passed 10,000 runs, and the whole
file passed 133,000. The gate passes as it is.

### What else I tried

All of this was against the built server, over real sockets, and showed nothing wrong.

- The silent hour, in real time: alone, with visitors, after a refused or overlong line, and running out
  during a game or its unwinding. A blank line or part of one kept the seat. A sleeper heard the ending,
  and wasn't dealt into a game that started at once. 600 sleepers at once each went on time.
- 50,000 `notes` replies, compared with what the table had heard, over 3,500 games that ended or were
  called off. Those had 24,000 departures in every phase, newcomers under a leaver's name, and more
  watchers than are announced.
- Reply times in 12,000 games for one. The median for `start`, a hunch, a whisper, Grandfather's tale and
  `notes` varied by under 1.5 microseconds with Ada's habit or his catch, which is far less than the noise.
- 4,000 games for six, with every turn a share of 60 through all five relatives, and bids above 60. Every
  verdict and list of right answers matched. The habits and the first player were evenly drawn.
- 1,500 sessions of lines around the 256-byte limit, split between packets at CR and LF. Also tabs, capitals,
  and closing the sending side with thousands of replies to come.
- A full server, with 256 files or 32 MB. Newcomers were told so, and a game under way ended normally.
  Also a server that was paused for 4.5 minutes, one that was killed and restarted, and a second on its port.
- Memory stayed at 11 MB over 90,000 short-lived tables and a million lines at one table.

I didn't try a link that dies without closing, or try to predict the server's random numbers.
