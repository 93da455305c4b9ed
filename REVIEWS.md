# Reviews

Points 1, 6, 8 and 9 below have since been mended, and so has `rename as` in point 3. The owner has kept
the behavior in the rest.

## 2027-01-07, of efa675c: no bug found

Tried through the built game:
- 364 random jams, each with 250 random turns of play. Steps, offers, dates and proclaimed rolls
  matched a separate model that reads the map. Undo gave back the same map, and hints went back no
  farther than they had to. Each game was renamed as it went, resumed, and won by hints with one date
  for Her Majesty. Every pocket began with 13 dates. The slowest jam took 6 s to build.
- The least and greatest seeds, huge tiles and counts, bytes that aren't UTF-8, a line of 40 MB, a
  line of 600,000 steps, and the game piped into itself.
- Files that were empty, cut short, doubled, or had CRLF, a byte-order mark or NULs. A folder, a pipe,
  a hard link and symbolic links in a chronicle's place. A file that was replaced or removed in play.
- 75 races between two games that update or rename one file, and 25 kills during renames. A whole file
  was always left, and a game whose move wasn't saved always said so.
- A file of 1,000,000 moves, which resumed in about a second and took 770 MB.

Not tried: a full disk, a power cut, or files that the player has no permission to write.

### For the owner to decide
These all follow SPEC.md, README.md or NOTES.md, but could hurt a player.

1. **`quit` doesn't retry a failed update, or mention it.** Resume tea, put a folder in the file's
   place, and type `h2`. It says "Not saved". Put the file back and type `quit`. The game leaves as
   usual, and `h2` is lost, though it could now be written. Should leaving try again, or warn?
2. **A game can take over another's file if the bytes are the same,** as README.md says. Game A resumes
   tea, which holds just `jam 4`, and the file is deleted. Game B starts jam 4, and `save as tea` says
   "Saved". A's next move replaces that file, and B's next move is "Not saved". No move is lost from the
   file, but NOTES.md's rule 12 says that a save never destroys another game's, without this exception.
3. **A slip in `save` or `rename` is obeyed if the name is also a command.** `rename as new` renames
   the game to `as`, removes its old file, and then tries the steps n, e and w. `save new` saves under
   the old name and takes those steps. With a name such as `tea`, both lines would be refused whole.
4. **A link to a chronicle in the same folder resumes, but can't be saved.** With ln.chronicle leading
   to real.chronicle, `--resume ln` gives no warning, and then a move is "Not saved: the scribes could
   not write ln". `rename c` rescues the game. A link out of the folder is refused at once.
5. **A rename doesn't keep a file private.** After `chmod 600 a.chronicle`, moves keep that mode, but
   `rename c` makes c.chronicle with mode 644, as `save as` would.

## 2027-01-07, of aa29ff8, a second look: no bug found

Tried through the built game, where the first review didn't look:
- A failing disk: 125 runs of an update, a rename and a save, with an error (disk full, I/O error, no
  locks) or a kill injected at one file call after another. A whole file was always left, a failed
  write was reported, and each killed game could be resumed and renamed. Also a limit on file size.
- Files and folders that can't be written, read or listed, and strict umasks. A folder with an odd
  name, one reached through a link, and one that's moved or deleted in play.
- A real terminal, with NO_COLOR, Ctrl-C, Ctrl-D and a hang-up. Closed or full output, input with CRLF
  or control characters, negative seeds, bad options, and the same seeds on one, two and four cores.
- Jams 0 to 199 against a separate solver. The courts took 3, 4 and 5 dates, and a cheapest way through
  each later court used the trick. Over 22,000 random offers, the dust, the advice on where to stand,
  and whether a hint went on or back were right. No line passed 80 columns, and colour changed no text.
- Holding up traffic yourself, which those offers never led to. A search of 450 jams gave 16 such
  positions, and the hints, the advice, and 840 walks from them and their undos were right.
- A hint after 5,000 failed tries and restarts, which took a quarter of a second.

Not tried: a real power cut, a shared folder, or a walk that traffic cuts off, since none of the 840 was.

### For the owner to decide
None of these breaks SPEC.md, README.md or NOTES.md, but each could hurt a player. The five above stand.

6. **`quit and save` doesn't save.** In jam 4, type `h2 offer` and then `quit and save`. The game leaves
   as usual, with no file and no warning, and the moves are lost. `help quit` loses them too, since it
   shows the help and then quits. Should a command after `quit`, or after `help`, refuse the line?
7. **An undo erases saved moves at once, and can't itself be taken back.** Resume a chronicle of four
   moves, such as a friend's, and type `undo 4` to see how it began. The file is now just `jam 4`. To
   keep the moves, a player has to think of `save as` first.
8. **`rename` removes a write-protected file.** Do `chmod 444 tea.chronicle` before that resume. Then
   `undo 4` is "Not saved", and the file is safe. But `rename mint` says only "Renamed" and deletes it,
   so the four moves are in no file. Should a protected file be "still there"?
9. **`offer b5` can give the date to a camel that isn't on b5.** In jam 4, type `h2` and then `offer b5`,
   where Apricot sits. Ember gets the date, and then the walk to b5 is refused. Only `offer to b5` names
   a seat, and the game's help doesn't mention it. An undo gets the date back.
10. **A game that stalls as it saves holds up another on the same file.** With one game's write delayed
    by 15 s, the other's move got no answer for 14 s, and no word of why. It was then rightly "Not saved".
