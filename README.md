# Her Majesty Blocks the Pump

A small dungeon whose walls are queues of traffic, each held up by a seated camel. Stand two tiles
from a camel and offer a date. It steps toward you, and its queue rolls until something else stops
it, which may be a camel that you seated there. Cross three ever tighter courts, and keep your last
date for the eldest camel, who reclines before the pump.

          a  b  c  d  e  f  g  h  i
      ▒◆▒▒◇▒▒◆▒▒◇▒▒◆▒▒◇▒▒◆▒▒◇▒▒◆▒▒◇▒▒◆▒
    1 ▒◇▒ ·  ·  ·  ·  ·  · ♥b♥ ·  · ▒◇▒
    2 ▒◆▒ ·  ·  ·  ·  ·  · ♥↓♥ · ∩D∩▒◆▒
    3 ▒◇▒♥c♥♥→♥♥→♥♥►♥∩C∩ · ♥▼♥ · (▲)▒◇▒
    4 ▒◆▒ @  · (a)(→)(►)∩A∩∩B∩ · (↑)▒◆▒
    5 ▒◇▒ ·  ·  ·  ·  ·  ·  ·  · (↑)▒◇▒
    6 ▒◆▒ · [f][→][►]∩F∩ ·  ·  · (d)∩♛∩ PUMP
    7 ▒◇▒ · ∩G∩[◄][←][g]∩E∩[◄][←][e]▒◇▒
      ▒◆▒▒◇▒▒◆▒▒◇▒▒◆▒▒◇▒▒◆▒▒◇▒▒◆▒▒◇▒▒◆▒

## Playing

    stet build
    tmp/main      # a new jam
    tmp/main 3    # jam 3. Try `offer`, then `h7 offer`, then `undo 2`

It needs a UTF-8 terminal of 80 columns, and takes a second or so to build a jam. The map is coloured
on a terminal, unless NO_COLOR is set. `--colour` and `--plain` override that.

| Type | To |
|-|-|
| `c4` | walk to that tile |
| `n`, `s`, `e`, `w`, `nne` | take steps |
| `offer`, `offer B` | give a date to the camel in reach, or to camel B |
| `gate` | walk on to the next court, or up to Her Majesty |
| `undo`, `undo 5`, `restart` | take back moves, or start this court again |
| `hint` | hear what to do next, or how far to go back |
| `look`, `help`, `quit` | see the map, see its key, or leave |

One line can hold several commands.

## What's proved, and what isn't

Proved, of the game's state:
- No vehicle ever shares a tile with a camel, with you or with another vehicle, or leaves the court.
- In a court, a step or an offer moves queues only forward and whole, and leaves each with something
  right in front of it.
- A camel can be tempted exactly when you're two tiles away in a line, with a free tile between. It
  then takes one step toward you, and no other camel moves.
- An offer costs one date, other moves cost none, and a refused move changes nothing.
- Any move can be taken back, which leaves the courts and your pocket just as they were.
- You get fuel exactly when you offer Her Majesty a date from beside her, in the last court.

Checked each time that a jam is built: it can be solved with exactly one date left for her. The game
plays its own solution before it shows you the map, and would stop with an error if that failed.

Only tested:
- That this check passes, that a seed repeats its jam, that the courts take 3, 4 and 5 dates at the
  fewest, and that the builder works in a camel that halts another's traffic. slow/many_seeds.sh wins
  300 jams.
- That no vehicle passes through anything on its way, and the order in which queues roll.
- Finding a way on foot, the solver (against a slow search), hints, restarting, reading commands, the
  map and all of the wording.
