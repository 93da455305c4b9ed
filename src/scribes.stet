// Keeps one game's files in the current folder, and never replaces or removes another game's.
import file_changes
import file_details
import io

const name_characters = ascii_set_where(c => c is 'a'..='z' | '0'..='9' | '-')

// A friend may read a new file, unless the player's umask says otherwise.
const ordinary_mode = 0o666

const owner_may_write = 0o200

pub type Name { word: Text }

pub Name is Shown {
  fn text(self) -> Text { @word }
}

pub Name is FromText {
  misfit = "must be a letter, then up to 29 letters, digits or hyphens"

  fn read(text: Str) -> Name? { Name.of(text) }
}

pub fn Name.of(text: Str) -> Name? {
  word = text.lower_ascii()
  is_valid =
    1 <= word.size <= 30 and word[0].is_letter() and word.bytes.all(c => name_characters.has(c))
  if is_valid { Name { word } } else { none }
}

// The name that a game is saved under if you don't choose one.
pub fn Name.for_seed(seed: Int) -> Name { Name { word: "jam-{seed}" } }

pub fn Name.file(self) -> Text { "{@word}.chronicle" }

pub type NotSaved = another_chronicle | could_not_write

// `seen` has each file as this game last read or wrote it, including those of its earlier names.
pub type Scribes { pub readonly name: Name? = none, seen: Map<Name, List<u8>> = Map() }

pub fn Scribes.new() -> Scribes { Scribes {} }

// Reads a saved game's file, and takes its name.
pub fn Scribes.open(edit self, name: Name) -> List<u8> {
  claim never uses files except [files.read]
  claim if succeeds {
    last io.read returned found and result == found and @seen.get(name) == found
  }

  contents = io.read("./{name.file()}")
  @seen[name] = contents
  @name = name
  contents
}

// Writes the file whole and takes its name, or else fails with NotSaved.
pub fn Scribes.save(edit self, name: Name, contents: [u8]) {
  // It writes only if the file is missing, or as this game last saw it.
  claim never uses files except [files.read, file_changes.Snapshot.replace_if_unchanged]
  claim before file_changes.Snapshot.replace_if_unchanged(expected, _, written, _) {
    written == contents and (expected.bytes is none or expected.bytes == (old @seen).get(name))
  }

  // It never takes bytes for its own that it didn't mean to write.
  claim every other: Name {
    @seen.get(other) == (old @seen).get(other) or (other == name and @seen.get(other) == contents)
  }

  claim if succeeds { @seen.get(name) == contents }

  claim if succeeds { file_changes.Snapshot.replace_if_unchanged returned _ }
  claim @name == if succeeds { name } else { old @name }

  path: Path = "./{name.file()}"
  found = file_changes.snapshot(path) catch _ { fail NotSaved.could_not_write }
  if found.bytes is some(bytes) and @seen.get(name) != bytes { fail NotSaved.another_chronicle }

  found.replace_if_unchanged(path, contents, mode: ordinary_mode) catch e {
    if e.reason is :changed { fail NotSaved.another_chronicle }

    // A write can fail after the new file is in place. The next one mustn't take it for a
    // stranger's.
    left = io.read(path) catch _ { fail NotSaved.could_not_write }
    if left == contents { @seen[name] = left }
    fail NotSaved.could_not_write
  }

  @seen[name] = contents
  @name = name
}

// Saves under the new name, or else fails with NotSaved, and then removes the old name's file.
// Returns the old name if its file had to be left behind.
pub fn Scribes.rename(edit self, name: Name, contents: [u8]) -> Name? {
  // It removes only the old name's file, as this game last saw it, and only once the new one is
  // safe.
  claim never uses files except [files.read, Scribes.save, Scribes.remove]
  claim before Scribes.remove(scribes, removed) {
    Scribes.save(_, name, contents) returned _
      and removed == (old @name)
      and removed != name
      and scribes.seen.get(removed) == (old @seen).get(removed)
  }

  claim if fails { Scribes.remove never called }
  claim @name == if succeeds { name } else { old @name }

  former = copy @name
  @save(name, contents)
  if former is some(stale) and stale != name and not @remove(stale) { stale } else { none }
}

// Removes a file, if it's as this game last saw it and isn't protected. Returns whether the name is
// now free.
fn Scribes.remove(edit self, name: Name) -> Bool {
  claim never uses files except [files.read, file_changes.Snapshot.remove_if_unchanged]
  claim before file_changes.Snapshot.remove_if_unchanged(expected, _) {
    expected.bytes == (old @seen).get(name)
  }

  // It never removes a file that it hasn't looked at, or that its owner may not write.
  claim before file_changes.Snapshot.remove_if_unchanged(_, removed) {
    last file_details.metadata(removed, _) returned found
      and if found is some(details) { (details.mode & 0o200) != 0 }
  }

  path: Path = "./{name.file()}"

  // The system would remove a read-only file, since it only asks whether the folder may be written.
  metadata = file_details.metadata(path, follow: false) catch _ { return false }
  if metadata is some(file) and (file.mode & owner_may_write) == 0 { return false }

  expected = file_changes.Snapshot { bytes: @seen.get(name) }
  expected.remove_if_unchanged(path) catch _ {
    // It may have been gone already, or have gone before the removal failed.
    is_there = io.exists(path) catch _ { return false }
    if is_there { return false }
  }

  // A later file of this name is another game's, even if it holds the same moves.
  _ = @seen.swap_remove(name)
  true
}
