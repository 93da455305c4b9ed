# Notes

## Open questions about the spec
- How near must you be to offer a date? Decided: two tiles away in a row or a column, with the tile
  between free, so that the camel has somewhere to step. Her Majesty is fed from the tile beside her.
- Does a queue that something else has stopped ever roll again? Decided: yes, as soon as the tile
  ahead of it is free, even if it was you who stood there.
- Are there dates to spare? Decided: no. The pocket holds the fewest that will pass the three courts,
  and one more, so the date that she gets is always the last.

## Rules that must always hold
1. Every jam can be solved, with exactly one date left for Her Majesty.
2. Nobody is run over: vehicles stop short of a camel, of me, of each other and of the wall.
3. A queue rolls whole, only forward, and until something stops it.
4. An offer costs one date and brings that camel one step toward me. Walking is free, and a move
   that's refused changes nothing.
5. Any move can be taken back, and everything is then just as it was.
6. The same seed always gives the same jam.
7. I only get fuel by giving Her Majesty a date, at the pump.
