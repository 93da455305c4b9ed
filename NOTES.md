# Notes

## Rules that must always hold
1. Every jam can be solved, with exactly one date left for Her Majesty. No play leaves more, since the
   pocket holds the fewest dates that will pass the three courts, and one for her.
2. Nobody is run over: vehicles stop short of a camel, of me, of each other, of the wall and of the
   gate, and never jump over any of them.
3. A queue rolls whole, only forward, and until something stops it.
4. An offer costs one date and brings that camel one step toward me, and no camel moves otherwise.
   Walking is free, and a move that's refused changes nothing.
5. Any move can be taken back, and everything is then just as it was. A restart leaves the court and
   my pocket as I found them.
6. The same seed always gives the same jam.
7. I only get fuel by giving Her Majesty a date, at the pump.
8. Each roll is proclaimed, once and in order, with its queue, how far it went and what stopped it.
9. Until I have fuel, a hint always has a way on, or a way back to where the jam can be won.
10. A resumed game is the game that I left: the same courts, pocket and moves to take back.
11. No file, however edited, gives a position that play couldn't reach.
12. A save never destroys another game's, though files with the same bytes count as one game's. Being
    killed or failing to write leaves the old file or the new one, whole.
13. Renaming changes nothing in the courts or my pocket.
14. A refused save or rename stops its line and removes nothing, and the game keeps its name.
15. The game never leaves with a command after `quit` ignored. Such a line does nothing, even if `help`
    comes first, and is answered "Nothing can follow quit".
16. No command after `help` on its line is carried out.
17. A named game never leaves with a failed update, even one on the line that quits, unless it tries once
    more and reports any failure, once and at the very end. A game that's killed makes no last try.
18. An offer that names a camel, by letter, name or seat, never feeds another, or Her Majesty. It goes
    to that camel or is refused, as it is for a name from another court.

## Other rules

### The courts
- A queue that was stopped rolls again as soon as the tile ahead of it is free, even if it was you who
  stood there. But not as you leave by the gate: nothing more is heard of a court once you've left it.
- The tempted camel's own queue rolls first. Any others that are free then roll one at a time, each
  as far as it can, earliest letter first.
- A camel can be tempted again and again, even when it holds up nothing.
- The gates are one-way, apart from undo.
- You may overspend, even the last date. The line under the map says when too few are left for the
  later courts and Her Majesty. Otherwise only a hint, which is free, says that a jam can't be won.
- The first court needn't use the trick of halting another camel's traffic. In the other two, a
  cheapest solution does, though now and then another way is just as cheap. If the builder's bounded
  search ever fell short, the court would be easier, and the pocket would be smaller to match.
- Each step, walk, offer or restart is one move for undo. The game stays open after the victory, so
  that it can be taken back too.

### Lines
- A line with an unknown word does nothing, and that word is reported before any other fault.
- A line stops at a command that's refused, or at a walk that's cut off by traffic that you were
  holding up. An empty line shows the map.
- The map is drawn at most once for a line, at its end, and not after `quit` or the winning offer.
- Leaving by `quit` or the end of input exits with 0, whether or not the game could be saved. Input
  that can't be read is a way of leaving too, and exits with 1.

### Offers
- Beside Her Majesty, an offer that names nobody goes to her.
- A single letter right after `offer` is a camel's, except in "a date". To follow an offer with a
  one-letter command or a walk, set that apart, as in `offer, e` or `offer then b5`.
- A tile names the camel who sits there when the offer is made, and then no walk follows. `offer to` a
  tile where no camel sits is refused. The last gate isn't a seat, though Her Majesty reclines in it.

### Saved games
- A name is a letter from a to z, then up to 29 letters, digits or hyphens, and is put in lower case.
- The word after `save as`, `rename`, `rename to` or `rename as` is always the name, even if it's `quit`,
  but a comma or a semicolon ends it. `rename to` and `rename as` alone lack a name, so the names `to`
  and `as` need either word before them, as in `rename to as`.
- A save or a rename is free, isn't a move and draws no map. It writes the moves made up to that point
  in its line. `save as` leaves the old file as it was last written, without that line's earlier moves.
- Once a game has a name, each line that changes its moves silently updates its file, before the reply
  is printed. A game without a name writes nothing, and nor does a line such as `n undo`, which ends
  with the moves that it began with.
- A failed update is reported at the very end of the reply, even after a refused `save`, and the moves
  stand. It's made good by any later update, save or rename that succeeds. A refused `save` isn't an
  update, and isn't tried again.
- A game writes only where there's no file, or where the file is, byte for byte, as this game last read
  or wrote it. That includes the files of its earlier names, but not a name that `rename` has freed:
  a file that appears there is another game's, whatever it holds.
- The file is the line `jam SEED`, and then a line for each move that stands, oldest first: `c4`, `north`
  (and the other three), `gate`, `offer B`, `offer majesty` or `restart`. A walk that traffic cut off is
  written as it was asked for. Reading also allows either case, blank lines, CRLF and no final newline.
  A line of nothing but spaces is blank, and blank lines may come first. Other stray spaces, and numbers
  such as `c04` and `jam +4`, aren't allowed.
- `--resume` says how many moves were made in place of the opening, and shows the map. Old rolls aren't
  proclaimed again, and the herald's later phrases may differ. A won or hopeless game resumes too, and
  there's no limit on moves.
- A file that's missing or unreadable, or has any other line or a move that the rules refuse, prints
  nothing on standard output and exits with 1. The error names the file and its first such line, counting
  blank ones, or line 1 if all are blank. A bad name, or a SEED beside `--resume`, exits with 2.

### Renaming
- A rename removes the file of the game's latest name, and no other. Renaming a game to its own name
  just saves it. Either way it answers "Renamed."
- The reason that it gives for a refusal is the first of these: the name is missing or bad, the game
  has no name yet, or `save as` would say "Not saved".
- An old file that's gone already is fine. If one has to stay, the new name stands, the line goes on,
  and a second paragraph says that the old chronicle is still there.
