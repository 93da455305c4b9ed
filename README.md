# Her Majesty Blocks the Pump

A small dungeon whose walls are queues of traffic, each held up by a seated camel. Stand two tiles
from a camel and offer a date. It steps toward you, and its queue rolls until something else stops
it, which may be a camel that you seated there. Cross three ever tighter courts, and keep your last
date for the eldest camel, who reclines before the pump.

          a  b  c  d  e  f  g  h  i
      ▒◆▒▒◇▒▒◆▒▒◇▒▒◆▒▒◇▒▒◆▒▒◇▒▒◆▒▒◇▒▒◆▒
    1 ▒◇▒ ·  ·  ·  ·  ·  · ♥b♥ ·  · ▒◇▒
    2 ▒◆▒ ·  ·  ·  ·  ·  · ♥↓♥ · ∩D∩▒◆▒
    3 ▒◇▒♥c♥♥→♥♥→♥♥►♥∩C∩ · ♥▼♥ · (▲)▒◇▒
    4 ▒◆▒ @  · (a)(→)(►)∩A∩∩B∩ · (↑)▒◆▒
    5 ▒◇▒ ·  ·  ·  ·  ·  ·  ·  · (↑)▒◇▒
    6 ▒◆▒ · [f][→][►]∩F∩ ·  ·  · (d)∩♛∩ PUMP
    7 ▒◇▒ · ∩G∩[◄][←][g]∩E∩[◄][←][e]▒◇▒
      ▒◆▒▒◇▒▒◆▒▒◇▒▒◆▒▒◇▒▒◆▒▒◇▒▒◆▒▒◇▒▒◆▒

## Playing

    stet build
    tmp/main      # a new jam
    tmp/main 3    # jam 3. Try `offer`, then `h7 offer`, then `undo 2`

It needs a UTF-8 terminal of 80 columns, and takes a second or so to build a jam, or now and then
several. The map is coloured on a terminal, unless NO_COLOR is set. `--colour` and `--plain` override that.

| Type | To |
|-|-|
| `c4` | walk to that tile |
| `n`, `s`, `e`, `w`, `nne` | take steps |
| `offer`, `offer B` | give a date to the camel in reach, or to camel B |
| `offer Barley`, `offer to c4` | the same, naming the camel or its tile |
| `gate` | walk on to the next court, or up to Her Majesty |
| `undo`, `undo 5`, `restart` | take back moves, or start this court again |
| `hint` | hear what to do next, or how far to go back |
| `look`, `help`, `quit` | see the map, see its key, or leave |

One line can hold several commands.

## What's proved, and what isn't

Proved of every move, whether it's a step, a walk, `gate` or an offer:
- No vehicle shares a tile with a camel, with you or with another vehicle, passes over any of them, or
  leaves the court.
- Queues move only forward and whole, and each ends up with something right in front of it. After a
  step or an offer, they roll in the order that NOTES.md gives.
- A camel can be tempted exactly when you're two tiles away in a line, with a free tile between. It
  then takes one step toward you. No camel moves otherwise.
- An offer costs one date, other moves cost none, and a refused move changes nothing.
- You get fuel exactly when you offer Her Majesty a date from beside her, in the last court.
- The move comes to an end, and doesn't panic.
- It can be taken back, which leaves the courts and your pocket just as they were. `restart` leaves
  them as they were when you came into this court, and can be taken back too.
- The herald is told of every roll, once and in order, with the right queue, distance and obstacle.
  Each proclamation has a phrase for all three, and is added to the reply. The words of those phrases,
  and wrapping and printing the reply, are only tested.

Proved of every jam that's built:
- It has three courts, each narrower and shorter than the last, and every queue starts right behind
  its own camel.
- It can be solved, and however you play, the date that buys fuel is your last.
- The solver finds a way through a court whenever there's one within its limit, and no way takes
  fewer dates.
- A hint sends you back exactly when your dates can no longer pay for this court, the later ones and
  Her Majesty, and then to a point where they can. Otherwise, until you have fuel, it begins a way
  that you can afford.
- Building a court, solving it and working out a hint never panic.

Only tested:
- That those three searches finish, and soon, and that putting the three courts together doesn't panic.
- That a seed repeats its jam, that the courts take 3, 4 and 5 dates, and that the builder works in a
  camel that halts another's traffic. slow/many_seeds.sh wins 300 jams.
- That a hint sends you back no farther than it must, and that one hint after another leads to the pump.
- Reading commands, and turning them into moves and undos, including which camel an offer means.
- The map, the advice on where to stand, and all of the wording.
