# Reviews

## 2027-01-07, of efa675c: no bug found

Tried through the built game:
- 364 random jams, each with 250 random turns of play. Steps, offers, dates and proclaimed rolls
  matched a separate model that reads the map. Undo gave back the same map, and hints went back no
  farther than they had to. Each game was renamed as it went, resumed, and won by hints with one date
  for Her Majesty. Every pocket began with 13 dates. The slowest jam took 6 s to build.
- The least and greatest seeds, huge tiles and counts, bytes that aren't UTF-8, a line of 40 MB, a
  line of 600,000 steps, and the game piped into itself.
- Files that were empty, cut short, doubled, or had CRLF, a byte-order mark or NULs. A folder, a pipe,
  a hard link and symbolic links in a chronicle's place. A file that was replaced or removed in play.
- 75 races between two games that update or rename one file, and 25 kills during renames. A whole file
  was always left, and a game whose move wasn't saved always said so.
- A file of 1,000,000 moves, which resumed in about a second and took 770 MB.

Not tried: a full disk, a power cut, or files that the player has no permission to write.

### For the owner to decide
These all follow SPEC.md, README.md or NOTES.md, but could hurt a player.

1. **`quit` doesn't retry a failed update, or mention it.** Resume tea, put a folder in the file's
   place, and type `h2`. It says "Not saved". Put the file back and type `quit`. The game leaves as
   usual, and `h2` is lost, though it could now be written. Should leaving try again, or warn?
2. **A game can take over another's file if the bytes are the same,** as README.md says. Game A resumes
   tea, which holds just `jam 4`, and the file is deleted. Game B starts jam 4, and `save as tea` says
   "Saved". A's next move replaces that file, and B's next move is "Not saved". No move is lost from the
   file, but NOTES.md's rule 12 says that a save never destroys another game's, without this exception.
3. **A slip in `save` or `rename` is obeyed if the name is also a command.** `rename as new` renames
   the game to `as`, removes its old file, and then tries the steps n, e and w. `save new` saves under
   the old name and takes those steps. With a name such as `tea`, both lines would be refused whole.
4. **A link to a chronicle in the same folder resumes, but can't be saved.** With ln.chronicle leading
   to real.chronicle, `--resume ln` gives no warning, and then a move is "Not saved: the scribes could
   not write ln". `rename c` rescues the game. A link out of the folder is refused at once.
5. **A rename doesn't keep a file private.** After `chmod 600 a.chronicle`, moves keep that mode, but
   `rename c` makes c.chronicle with mode 644, as `save as` would.
