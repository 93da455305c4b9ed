# Her Majesty Blocks the Pump

A small dungeon whose walls are queues of traffic, each held up by a seated camel. Stand two tiles
from a camel and offer a date. It steps toward you, and its queue rolls until something else stops
it, which may be a camel that you seated there. Cross three ever tighter courts, and keep your last
date for the eldest camel, who reclines before the pump.

          a  b  c  d  e  f  g  h  i
      ▒◆▒▒◇▒▒◆▒▒◇▒▒◆▒▒◇▒▒◆▒▒◇▒▒◆▒▒◇▒▒◆▒
    1 ▒◇▒ ·  ·  ·  ·  ·  · ♥b♥ ·  · ▒◇▒
    2 ▒◆▒ ·  ·  ·  ·  ·  · ♥↓♥ · ∩D∩▒◆▒
    3 ▒◇▒♥c♥♥→♥♥→♥♥►♥∩C∩ · ♥▼♥ · (▲)▒◇▒
    4 ▒◆▒ @  · (a)(→)(►)∩A∩∩B∩ · (↑)▒◆▒
    5 ▒◇▒ ·  ·  ·  ·  ·  ·  ·  · (↑)▒◇▒
    6 ▒◆▒ · [f][→][►]∩F∩ ·  ·  · (d)∩♛∩ PUMP
    7 ▒◇▒ · ∩G∩[◄][←][g]∩E∩[◄][←][e]▒◇▒
      ▒◆▒▒◇▒▒◆▒▒◇▒▒◆▒▒◇▒▒◆▒▒◇▒▒◆▒▒◇▒▒◆▒

## Playing

    stet build
    tmp/main                 # a new jam
    tmp/main 3               # jam 3. Try `offer`, then `h7 offer`, then `undo 2`
    tmp/main --resume tea    # the game that was saved as tea

It needs a UTF-8 terminal of 80 columns, and takes a second or so to build a jam, or now and then
several. The map is coloured on a terminal, unless NO_COLOR is set. `--colour` and `--plain` override that.

| Type | To |
|-|-|
| `c4` | walk to that tile |
| `n`, `s`, `e`, `w`, `nne` | take steps |
| `offer`, `offer B` | give a date to the camel in reach, or to camel B |
| `offer Barley`, `offer to c4` | the same, naming the camel or its tile |
| `offer c4` | the same if a camel sits on c4, and otherwise `offer` and then a walk there |
| `gate` | walk on to the next court, or up to Her Majesty |
| `undo`, `undo 5`, `restart` | take back moves, or start this court again |
| `hint` | hear what to do next, or how far to go back |
| `save as tea`, `save` | save the game under that name, or under its own, which is jam-SEED if it has none |
| `rename mint`, `rename to mint`, `rename as mint` | save it under that name, and remove the file of its old one |
| `look`, `help`, `quit` | see the map, see its key, or leave |

One line can hold several commands. `help` ends its line, and a line with a command after `quit` is
refused whole, so to keep a game and leave, type `save quit`.

## Saved games

`save as tea` writes tea.chronicle in the current folder, and from then on the file follows your
moves. It's a short text, of the seed and the moves, which you can pass to a friend. A game won't
write over a file that another game has made or changed. It says so, and you can save under a new name.
If a move couldn't be saved, the game tries again at your next move, and once more when you quit or
the input ends. It tells you if that fails too. Ctrl-C, a kill or closed output ends it with no last try.

A name for `save` needs `as`. Without it the word is read as a command, so `save new` is a save and
three steps: north, east and west.

`rename mint` saves as `save as mint` does, and then removes tea.chronicle, which frees that name. If
the old file is write-protected (as by `chmod 444`), can't be removed, or has been changed by another
game, it stays, and you're told so.

Two games on one machine take turns, even if they save at the same instant. There are limits:
- Files are told apart by their contents alone. If another game leaves exactly the bytes that this one
  last read or wrote, or has just failed to write, this one takes the file for its own.
- An editor, or a game on another machine that shares the folder, may not take its turn. What it
  writes in the instant before a save or a rename may be lost.
- A file that you protect while a rename is under way may still be removed. And root's moves are saved
  even over a protected file.
- A chronicle can't be a symbolic link to some other place.
- A game that's killed as it saves may leave a hidden file in the folder, which does no harm. One
  that's killed as it renames may leave the files of both names.

## What's proved, and what isn't

Proved of every move, whether it's a step, a walk, `gate` or an offer:
- No vehicle shares a tile with a camel, with you or with another vehicle, passes over any of them, or
  leaves the court.
- Queues move only forward and whole, and each ends up with something right in front of it. After a
  step or an offer, they end up where rolling in the order that NOTES.md gives would put them.
- While you have a date, a camel can be tempted exactly when you're two tiles away in a line, with a
  free tile between. It then takes one step toward you. No camel moves otherwise.
- An offer costs one date, other moves cost none, and a refused move changes nothing.
- You get fuel exactly when you offer Her Majesty a date from beside her, in the last court.
- Working out the move never hangs or crashes. Describing it, drawing the map and saving it aren't
  part of that proof.
- The move can be taken back, which leaves the courts and your pocket just as they were. `restart`
  leaves them as they were when you came into this court, and can be taken back too.
- Every roll gets one proclamation, in order, made from a true record of its queue, its distance and
  what stopped it. That the words you read match that record is only tested.

Proved of every jam that's built:
- It has three courts, each narrower and shorter than the last, and every queue starts right behind
  its own camel.
- It can be solved, and however you play, the date that buys fuel is your last.
- The solver finds a way through a court whenever there's one within its limit, and no way takes
  fewer dates.
- A hint sends you back exactly when your dates can no longer pay for this court, the later ones and
  Her Majesty, and then to a point where they can. Otherwise, until you have fuel, it begins a way
  that you can afford.
- Building a court, solving it and working out a hint never crash.

Proved of each line, once its words have been read as commands:
- The game only quits after every command on the line has had its turn.
- No command after `help` is carried out.
- An offer that names a camel, by letter, name or seat, feeds no other. Looking up whose name it is,
  and that the camel does get the date, are only tested.

Proved of saved games:
- However a file is edited, a resumed game is one that play could reach from the start of a jam.
- Playing a game's moves again from its start, without those that you took back, always gives the same
  courts, pocket and moves to take back.
- A save asks to write only where there's no file, or where the file holds what this game remembers
  reading or writing under that name. A save that fails leaves the game's name as it was.
- Whether you quit or the input ends, a named game that remembers a failed update tries one more save,
  and has something to say exactly if that fails. That it remembers just when it should, and that those
  words are printed, are only tested.
- Renaming changes nothing in the courts, your pocket or the moves to take back. A refused rename
  removes nothing, and the game keeps its name.
- A rename asks to remove the old file only after a save under a different name has succeeded, and
  only if the file holds what this game remembers under the old name. It checks the file's mode first,
  and leaves one whose owner's write permission is off.

Those proofs don't say which file is written or removed, or that its text is your game. So it's only
tested that the right file changes, and that `--resume` gives back the game that you saved.

Also only tested:
- That building a jam and working out a hint finish, and soon, and that putting the three courts
  together doesn't crash.
- That a seed repeats its jam, that the courts take 3, 4 and 5 dates, and that the later courts
  use the trick of seating a camel where it halts another's traffic. slow/many_seeds.sh wins 300 jams.
- That a hint sends you back no farther than it must, and that one hint after another leads to the pump.
- Reading words as commands, and turning them into moves and undos, including which camel gets an offer
  that names nobody.
- That a named game's file follows each line, that a save or a rename is refused just when it should
  be, and that the first bad line of a file is the one reported.
- That a kill, a power cut or a failing disk leaves the old file or the new one, and that two games
  that save or rename at once take turns. Both are tried on a simulated machine.
- The map, the advice on where to stand, and all of the wording.
