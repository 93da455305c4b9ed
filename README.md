# Her Majesty Blocks the Pump

This is a puzzle game for the terminal. You enter the greatest traffic jam in the desert on foot, with
an empty fuel can and a pocket of dates. The walls around you are queues of traffic, and each is held up
by a seated camel. If you offer a camel a date, it steps toward you, and its queue rolls until something
else stops it. That opens some passages and closes others.

To win, you cross three ever tighter courts and give your last date to Her Majesty, the eldest camel,
who reclines before the pump. Every jam can be solved, but never with a date to spare.

## An example

These commands build the game, start jam 3 and type `offer`. The `tail` leaves out the opening.

    stet build
    echo offer | tmp/main 3 | tail -n 23

The second command prints this:

    Vizier Cardamom, Shadow of the Roundabout, makes a royal progress of one step,
    and takes the date and part of your sleeve.

    TREMBLE, YE MAPMAKERS! The Wedding Coach Dynasty of Vizier Cardamom, on which
    the sun had never stopped beating, shudders one whole length north, and is
    checked at the frontier of the Lorry Empire of Baron Ember. The top tier of the
    cake is lost to history. Ta-ran-ta-RAA!

    ~ Court 1 of 3: The Outer Court of a Thousand Horns ~
          a  b  c  d  e  f  g  h  i  j  k  l  m      ∩A∩ Baron Apricot, lorries
      ▚▚▚▞▞▞▚▚▚▞▞▞▚▚▚▞▞▞▚▚▚▞▞▞▚▚▚▞▞▞▚▚▚▞▞▞▚▚▚▞▞▞▚▚▚  ∩B∩ Dame Barley, taxis
    1 ▞▞▞(g)(→)(→)(►)∩G∩ ·  ·  ·  ·  ·  ·  ·  · ▞▞▞  ∩C∩ Vizier Cardamom, coaches
    2 ▚▚▚ · ∩B∩(◄)(←)(←)(←)(←)(←)(b) ·  ·  ·  · ▚▚▚  ∩D∩ Lady Damask, lorries
    3 ▞▞▞ ·  ·  ·  ·  ·  ·  · ∩H∩(◄)(←)(←)(←)(h)▞▞▞  ∩E∩ Baron Ember, lorries
    4 ▚▚▚∩E∩[◄][←][←][e] ·  ·  ·  ·  ·  ·  ·  · ▚▚▚  ∩F∩ Dame Fennel, coaches
    5 ▞▞▞ @ ∩C∩♥▲♥ · ∩J∩(◄)(←)(←)(←)(←)(←)(j) · ▞▞▞  ∩G∩ Vizier Ginger, taxis
    6 ▚▚▚ ·  · ♥↑♥[d][→][→][►]∩D∩ ·  ·  ·  ·  · ▚▚▚  ∩H∩ Lady Halva, taxis
    7 ▞▞▞ ·  · ♥↑♥ ·  ·  ·  ·  ·  · ∩A∩[◄][←][a] »   ∩I∩ Baron Indigo, coaches
    8 ▚▚▚ ·  · ♥c♥ ·  ·  ·  · ♥f♥♥→♥♥►♥∩F∩ ·  · ▚▚▚  ∩J∩ Dame Jasmine, taxis
    9 ▞▞▞ ·  ·  ≈  ·  · ∩I∩♥◄♥♥←♥♥i♥ ·  ·  ·  · ▞▞▞
      ▚▚▚▞▞▞▚▚▚▞▞▞▚▚▚▞▞▞▚▚▚▞▞▞▚▚▚▞▞▞▚▚▚▞▞▞▚▚▚▞▞▞▚▚▚

    You are at a5 with 12 dates: 2 for this court, 9 for later, 1 for Her Majesty.

You stand on a5, and camel C was sitting two tiles away, on c5. It stepped to b5 for the date, so its
queue of coaches rolled one tile north, until the lorries in row 4 stopped it.

| On the map | What it is |
|-|-|
| `@` | You |
| `·` | A free tile, which is named by its column and row, as in c4 |
| `≈` | A free tile that traffic has just left |
| `∩B∩` | Camel B, whose name is listed beside the map |
| `[b][→][►]` | Camel B's queue, from its tail to its head |
| `[→]`, `(→)`, `♥→♥` | A lorry, a taxi and a wedding coach |
| `▚▚▚▞▞▞` | The wall, which has another pattern in each court |
| `»` | The gate to the next court |
| `∩♛∩` | Her Majesty, in the gate of the last court |

## How to play

Run `tmp/main` for a new jam, or give it a number, as in `tmp/main 3`, to play the jam with that seed.
It needs a UTF-8 terminal of 80 columns, and takes a second or so to build a jam, or now and then
several. The map is coloured on a terminal, unless NO_COLOR is set. `--colour` and `--plain` override that.

A camel takes a date from two tiles away, in a row or a column, if the tile between is free. Her Majesty
takes hers from the tile beside her. Often the trick is to seat one camel where it will halt another's
traffic. Walking is free, and you can take back any move.

| Type | To |
|-|-|
| `c4` | walk to that tile |
| `n`, `s`, `e`, `w`, `nne` | take steps |
| `offer` | give a date to the camel in reach |
| `offer B`, `offer Barley`, `offer to c4` | give it to the camel with that letter, name or seat |
| `offer c4` | give it to the camel on c4, or if none sits there, `offer` and then walk there |
| `gate` | walk on to the next court, or up to Her Majesty |
| `undo`, `undo 5` | take back moves |
| `restart` | start this court again |
| `hint` | hear what to do next, or how far to go back |
| `save as tea` | save the game under that name |
| `save` | save it under its own name, which is jam-SEED if it has none |
| `rename mint`, `rename to mint`, `rename as mint` | save it under that name, and remove the file of its old one |
| `look` | see the map again |
| `help`, `?` | see the commands and the map's key |
| `quit`, `q` | leave |

One line can hold several commands, as in `h7 offer`. `help` ends its line, and a line with a command
after `quit` is refused whole, so to keep a game and leave, type `save quit`.

## Saved games

A saved game is called a chronicle. `save as tea` writes tea.chronicle in the current folder, and from
then on the file follows your moves. To come back to it, run `tmp/main --resume tea`. The file is a
short text, of the seed and the moves, which you can pass to a friend.

A name for `save` needs `as`. Without it the word is read as a command, so `save new` is a save and
three steps: north, east and west.

A game won't write over a file that another game has made or changed. It says so, and you can save under
a new name. If a move couldn't be saved, the game tries again at your next move, and once more when you
quit or the input ends. It tells you if that fails too.

`rename mint` saves as `save as mint` does, and then removes tea.chronicle, which frees that name. If
the old file is write-protected (as by `chmod 444`), can't be removed, or has been changed by anything
else, it stays, and you're told so.

### Limits

- An undo erases saved moves at once and can't be taken back, so use `save as` first to keep a friend's
  chronicle.
- Ctrl-C, a kill or closed output ends the game with no last try at saving.
- A game that's killed as it saves may leave a hidden file in the folder, which does no harm. One that's
  killed as it renames may leave the files of both names.
- Two games on one machine take turns, even if they save at the same instant. A game waits, without a
  word, while another saves the same file.
- An editor, or a game on another machine that shares the folder, may not take its turn. What it writes
  in the instant before a save or a rename may be lost.
- Files are told apart by their contents alone. If another game leaves exactly the bytes that this one
  last read or wrote, or has just failed to write, this one takes the file for its own.
- A rename makes an ordinary file, and doesn't keep a private mode.
- A file that you protect while a rename is under way may still be removed.
- Root's moves are saved even over a protected file, though a rename spares one whoever plays.
- A chronicle can't be a symbolic link to some other place. A link to a chronicle in the same folder
  resumes, but can't be saved.

## What's proved, and what's only tested

The game is written in Stet, whose compiler can prove claims about the code. What's proved holds for
every input, and what's only tested has been tried on some. `stet prove` checks the proofs, and
`stet test --scripts` runs the tests.

In short, the rules of movement are proved, and so is the promise that a jam can be solved with one date
left for Her Majesty. Hints, commands and saving are proved in part. The map and all of the wording,
including the advice on where to stand, are only tested.

### Moves

These are proved of every step, walk, `gate` and offer:
- No vehicle leaves the court, or shares a tile with a camel, you or another vehicle, or passes over one.
- Queues move only forward and whole, and each ends up with something right in front of it. After a
  step or an offer, they end up where rolling in the order that NOTES.md gives would put them.
- While you have a date, a camel can be tempted exactly when you're two tiles away in a line, with a
  free tile between. It then takes one step toward you. No camel moves otherwise.
- An offer costs one date, other moves cost none, and a refused move changes nothing.
- You get fuel exactly when you offer Her Majesty a date from beside her, in the last court.
- An undo leaves the courts and your pocket just as they were before the move. `restart` leaves them as
  they were when you came into this court, and can be taken back too.
- Every roll gets one proclamation, in order, made from a true record of its queue, its distance and
  what stopped it.
- Working out the move never hangs or crashes.

It's only tested that the words of a proclamation match its record, and that describing a move, drawing
the map and saving don't hang or crash.

### Jams

These are proved of every jam that's built:
- It has three courts, each narrower and shorter than the last, and every queue starts right behind
  its own camel.
- It can be solved, and however you play, the date that buys fuel is your last.
- The solver finds a way through a court whenever there's one within its limit, and no way takes
  fewer dates.
- Building a court and solving it never crash.

These are only tested:
- Building a jam finishes, and soon, and putting its three courts together doesn't crash.
- The same seed gives the same jam.
- The courts take 3, 4 and 5 dates, and the later two use the trick of halting another camel's traffic.
  The script slow/many_seeds.sh wins 300 jams.

### Hints

These are proved:
- A hint sends you back exactly when your dates can no longer pay for this court, the later ones and
  Her Majesty, and then to a point where they can.
- Otherwise, until you have fuel, it begins a way that you can afford.
- Working out a hint never crashes.

It's only tested that a hint comes soon, that it sends you back no farther than it must, and that one
hint after another leads to the pump.

### Commands

These are proved of each line, once its words have been read as commands:
- The game only quits after every command on the line has had its turn.
- No command after `help` is carried out.
- An offer that names a camel, by letter, name or seat, feeds no other.

Reading words as commands, and turning them into moves and undos, are only tested. That includes looking
up a camel's name, that a named camel does get the date, and who gets an offer that names nobody.

### Saving

These are proved:
- However a file is edited, a resumed game is one that play could reach from the start of a jam.
- Playing a game's moves again from its start, without those that you took back, always gives the same
  courts, pocket and moves to take back.
- A save asks to write only where there's no file, or where the file holds what this game remembers
  reading or writing under that name. A save that fails leaves the game's name as it was.
- Whether you quit or the input ends, a named game that remembers a failed update tries to save again,
  and has something to say exactly if its last try fails.
- Renaming changes nothing in the courts, your pocket or the moves to take back. A refused rename
  removes nothing, and the game keeps its name.
- A rename asks to remove the old file only after a save under a different name has succeeded, and
  only if the file holds what this game remembers under the old name. It checks the file's mode first,
  and leaves one whose owner's write permission is off.

Those proofs don't say which file is written or removed, or that its text is your game. These are only
tested:
- The right file changes, it follows each line, and `--resume` gives back the game that you saved.
- A save or a rename is refused just when it should be, and a file's first bad line is the one reported.
- The game remembers a failed update just when it should, and prints its words about the last try.
- On a simulated machine, a kill, a power cut or a failing disk leaves the old file or the new one, and
  two games that save or rename at once take turns.
