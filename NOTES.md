# Notes

## Open questions about the spec
- **Which fish is "the last fish mentioned"?** Here it's the last tale that the whole table heard: the
  result of the latest shared catch, or at first a fish that the server mentions. A whisper doesn't
  count, since topping it would give it away.
- **Does "rounding up to the next ten" move 20 to 30?** Here it stays 20.
- **Does a bid count if it's longer than any fish that can be caught?** Here it does, if it would
  produce the tale, since the spec says "any starting length".

## Rules that must always hold
1. A relative keeps the same habit all game.
2. Every tale is what its tellers' habits make of the catch, in the order of telling.
3. A telling never makes a fish smaller.
4. Any starting length that would produce Grandfather's tale is a right bid, and no other is.
5. Nobody else learns what I whispered or heard back. Nobody learns my bid, a habit or Grandfather's
   real catch from the server until the bidding has closed.
6. Nobody takes my turn, and nobody bids twice.
7. A player who leaves or goes quiet can't hold up the game.
