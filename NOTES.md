# Notes

## Open questions about the spec
- Should root's updates spare a write-protected chronicle? Decided: no, they go by what the system allows,
  so root can write over one. Only the removal by `rename` goes by the owner's permission, whoever plays.
- Is the last gate a seat, since Her Majesty reclines in it? Decided: no. The map gives its column no
  letter, and `offer to` finds no camel there. So `offer` with that tile is an offer and then a walk.

## Rules that must always hold
1. Every jam can be solved, with exactly one date left for Her Majesty. No play leaves more.
2. Nobody is run over: vehicles stop short of a camel, of me, of each other, of the wall and of the
   gate, and never jump over any of them.
3. A queue rolls whole, only forward, and until something stops it.
4. An offer costs one date and brings that camel one step toward me, and no camel moves otherwise.
   Walking is free, and a move that's refused changes nothing.
5. Any move can be taken back, and everything is then just as it was. A restart leaves the court and
   my pocket as I found them.
6. The same seed always gives the same jam.
7. I only get fuel by giving Her Majesty a date, at the pump.
8. Each roll is proclaimed, once and in order, with its queue, how far it went and what stopped it.
9. Until I have fuel, a hint always has a way on, or a way back to where the jam can be won.
10. A resumed game is the game that I left: the same courts, pocket and moves to take back.
11. No file, however edited, gives a position that play couldn't reach.
12. A save never destroys another game's, and being killed or failing to write leaves the old file or
    the new one, whole.
13. Renaming changes nothing in the courts or my pocket.
14. A refused rename removes nothing, and the game keeps its name.
15. The game never leaves with a command after `quit` ignored.
16. No command after `help` on its line is carried out.
17. A named game never leaves with a failed update, unless it tries again and reports any failure.
18. An offer that names a camel, by letter, name or seat, never feeds another.

## Other rules
- A camel takes a date from two tiles away in a row or a column, with the tile between free. Her
  Majesty is fed from the tile beside her.
- A queue that was stopped rolls again as soon as the tile ahead of it is free, even if it was you who
  stood there. But not as you leave by the gate: nothing more is heard of a court once you've left it.
- The pocket holds the fewest dates that will pass the three courts, and one more.
- The tempted camel's own queue rolls first. Any others that are free then roll one at a time, each
  as far as it can, earliest letter first.
- A camel can be tempted again and again, even when it holds up nothing.
- The gates are one-way, apart from undo.
- You may overspend, even the last date. The line under the map says when too few are left for the
  later courts and Her Majesty, who gives no fuel for an empty hand. Otherwise only a hint says that
  a jam can't be won.
- The first court needn't use the trick of halting another camel's traffic. In the other two, a
  cheapest solution does, though now and then another way is just as cheap. If the builder's bounded
  search ever fell short, the court would be easier, and the pocket would be smaller to match.
- Each step, walk, offer or restart is one move for undo. The game stays open after the victory, so
  that it can be taken back too.
- A line with an unknown word does nothing. Nor does one in which any command follows `quit` or `q`, even
  after `help`, and it answers "Nothing can follow quit". An unknown word is reported first.
- Any other line runs until a command is refused, a walk is cut off by traffic that you were holding up,
  or `help` or `?` has been shown. An empty line shows the map.
- The map is drawn at most once for a line, at its end, and not after `quit` or the winning offer.
- Beside Her Majesty, an offer that names nobody goes to her. One that names a camel goes to that camel
  or is refused, as it is for a name from another court.
- A single letter right after `offer` is a camel's, except in "a date". To follow an offer with a
  one-letter command, set it apart, as in `offer, e` or `offer then e`.
- A tile in the place of that letter, as in `offer b5`, names the camel who sits there when the offer is
  made, and no walk follows. If none does, it's an offer that names nobody and then a walk, whereas
  `offer to b5` is refused. `offer, b5` and `offer then b5` are always an offer and a walk.
- Hints are free. The end of input ends the game with exit code 0.

### Saved games
- A name is a letter from a to z, then up to 29 letters, digits or hyphens, and is put in lower case.
  The word after `save as` is always the name, even if it's `quit`, but a comma or a semicolon ends it.
- Saving is free, isn't a move and draws no map. It writes the moves made up to that point in its line.
- Once a game has a name, each line that changes its moves silently updates its file, before the reply
  is printed. A game without a name writes nothing, and nor does a line such as `n undo`, which ends
  with the moves that it began with.
- `save as` leaves the old file as it was last written, without the earlier moves of the same line.
- A game writes only where there's no file, or where the file is, byte for byte, as this game last read
  or wrote it. That includes the files of its earlier names, but not a name that `rename` has freed:
  a file that appears there is another game's, whatever it holds.
- A refused `save` stops its line, and leaves the game's name as it was. A failed update is reported at
  the very end of the reply, even after a refused `save`. The moves stand, and the next change tries again.
- If the latest update failed, and no save or rename has succeeded since, `quit` or the end of input tries
  once more. That includes an update on the line that quits. Success is silent, and failure is reported
  once, at the very end. Either way the exit code is 0. Input that can't be read gets the same last try,
  and exits with 1. A refused `save` isn't an update, and isn't tried again.
- The file is the line `jam SEED`, and then a line for each move that stands, oldest first: `c4`, `north`
  (and the other three), `gate`, `offer B`, `offer majesty` or `restart`. A walk that traffic cut off is
  written as it was asked for. Reading also allows either case, blank lines, CRLF and no final newline.
  A line of nothing but spaces is blank, and blank lines may come first. Other stray spaces, and numbers
  such as `c04` and `jam +4`, aren't allowed.
- `--resume` says how many moves were made in place of the opening, and shows the map. Old rolls aren't
  proclaimed again, and the herald's later phrases may differ. A won or hopeless game resumes too, and
  there's no limit on moves.
- A file that's missing or unreadable, or has any other line or a move that the rules refuse, prints
  nothing on standard output and exits with 1. The error names the file and its first such line, counting
  blank ones, or line 1 if all are blank. A bad name, or a SEED beside `--resume`, exits with 2.

### Renaming
- `rename NAME`, `rename to NAME` or `rename as NAME` saves as `save as NAME` does, and then removes the
  file of the name that the game had until then, and no other. Renaming a game to its own name just saves
  it. Either way it answers "Renamed.", is free, isn't a move, draws no map and can share a line.
- The name is read as it is after `save as`, so it's never a command. `rename to` and `rename as` lack one,
  so the names `to` and `as` need either word before them, as in `rename to as`.
- It's refused for a missing or bad name, then if the game has no name, then wherever `save as` would say
  "Not saved". A refusal stops the line.
- An old file that's gone already is fine. One stays, untouched, if its owner's write permission is off,
  if another game or an editor has changed it since this game last read or wrote it, or if it can't be
  removed. Then the new name stands, the line goes on, and a second paragraph says that the old chronicle
  is still there.
