# Notes

## Open questions about the spec
- How near must you be to offer a date? Decided: two tiles away in a row or a column, with the tile
  between free, so that the camel has somewhere to step. Her Majesty is fed from the tile beside her.
- Does a queue that something else has stopped ever roll again? Decided: yes, as soon as the tile
  ahead of it is free, even if it was you who stood there.
- Are there dates to spare? Decided: no. The pocket holds the fewest that will pass the three courts,
  and one more, so the date that she gets is always the last.
- Must the trick of halting another camel's traffic be the only way through? Decided: no. Now and then
  another way is just as cheap. Ruling that out would give old seeds new jams.
- Should the game say as soon as a jam can't be won? Decided: only a hint does, so that the line under
  the map doesn't give the puzzle away.
- Does a queue that you're holding up roll as you leave by the gate? Decided: no. Nothing more is heard
  of a court once you've left it.

## Rules that must always hold
1. Every jam can be solved, with exactly one date left for Her Majesty. No play leaves more.
2. Nobody is run over: vehicles stop short of a camel, of me, of each other, of the wall and of the
   gate, and never jump over any of them.
3. A queue rolls whole, only forward, and until something stops it.
4. An offer costs one date and brings that camel one step toward me, and no camel moves otherwise.
   Walking is free, and a move that's refused changes nothing.
5. Any move can be taken back, and everything is then just as it was. A restart leaves the court and
   my pocket as I found them.
6. The same seed always gives the same jam.
7. I only get fuel by giving Her Majesty a date, at the pump.
8. Each roll is proclaimed, once and in order, with its queue, how far it went and what stopped it.
9. Until I have fuel, a hint always has a way on, or a way back to where the jam can be won.

## Other rules
- The tempted camel's own queue rolls first. Any others that are free then roll one at a time, each
  as far as it can, earliest letter first.
- A camel can be tempted again and again, even when it holds up nothing.
- The gates are one-way, apart from undo.
- You may overspend, even the last date. The line under the map says when too few are left for the
  later courts and Her Majesty, who gives no fuel for an empty hand.
- The first court needn't use the trick of halting another camel's traffic. In the other two, a
  cheapest solution does. If the builder's bounded search ever fell short, the court would be easier,
  and the pocket would be smaller to match.
- Each step, walk, offer or restart is one move for undo. The game stays open after the victory, so
  that it can be taken back too.
- A line with an unknown word does nothing. Otherwise it runs until a command is refused, or a walk is
  cut off by traffic that you were holding up. An empty line shows the map.
- The map is drawn at most once for a line, at its end, and not after `quit` or the winning offer.
- Beside Her Majesty, an offer that names nobody goes to her. One that names a camel goes to that camel
  or is refused, as it is for a name from another court.
- A single letter right after `offer` is a camel's, except in "a date". To follow an offer with a
  one-letter command, set it apart, as in `offer, e` or `offer then e`.
- Hints are free. The end of input ends the game with exit code 0, and nothing is saved.
