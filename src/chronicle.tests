// Saves, updates and the last try, as a player meets them. Renames are in renames.tests.
import system { FakeDisk }
import ./game { Game }
import ./game_helpers {
  Word, file, fill_disk, game_in_the_road, hear, put_file, resumed, short_game, short_game_saved_as,
  typed,
}

with Fs, Disk, FileInfo, FileControl = FakeDisk.new()

// Its update has failed, and the disk has room again.
fn game_with_failed_update() -> Game {
  var game = short_game_saved_as("tea")
  fill_disk(true)
  expect hear(edit game, "a7").contains("Not saved")
  fill_disk(false)
  game
}

data Turn { is_disk_full: Bool, words: List<Word> }

test "a save is free, draws no map and can share a line" {
  var game = short_game()
  _ = game.respond("a7 offer")
  before = copy game.history
  expect Fs.files.is_empty()
  expect game.respond("save") == ["", "Saved. To come back, run with --resume jam-1."]
  expect game.history == before and file("jam-1") == "jam 1\na7\noffer A\n"

  expect hear(edit game, "undo save as Tea quit").contains("--resume tea.") and game.has_quit
  expect file("tea") == "jam 1\na7\n" and file("jam-1") == "jam 1\na7\noffer A\n"
}

test "a refused save stops its line, and leaves the game's name as it was" {
  var game = short_game_saved_as("mine")
  put_file("tea", "jam 1\n")
  Fs.denied = ["secret.chronicle"]
  (name, refusal) = each(
    ("tea", "Not saved: tea holds another chronicle. Try save as, with a new name."),
    ("secret", "Not saved: the scribes could not write secret."),
    ("4x", "A name is a letter, then up to 29 letters, digits or hyphens."),
    ("", "A name is a letter, then up to 29 letters, digits or hyphens."),
  )
  expect game.respond("save as {name}, n") == ["", refusal] and game.history.past.is_empty()
  expect hear(edit game, "save").ends_with("--resume mine.")
}

test "once a game has a name, each line that changes its moves silently updates its file" {
  var game = short_game_saved_as("tea"), unnamed = short_game()
  for (line, moves) in [
    ("a7 o gate", "a7\noffer A\ngate\n"),
    ("undo 2", "a7\n"),
    ("undo n w n", "north\n"),
    ("restart quit", "north\nrestart\n"),
  ] {
    expect game.respond(line) == unnamed.respond(line)
    expect file("tea") == "jam 1\n{moves}" and Fs.files.size == 1
  }
}

test "a walk that traffic cut off is saved as it was asked for" {
  var game = game_in_the_road()
  expect hear(edit game, "save a2").contains("cut you off") and file("jam-1") == "jam 1\na2\n"
}

test "a new name leaves the old file behind, and moves after a save on its line are kept" {
  var game = short_game()
  _ = game.respond("n save as tea n")
  _ = game.respond("s save as coffee undo")
  expect file("tea") == "jam 1\nnorth\nnorth\n" and file("coffee") == file("tea")
  _ = game.respond("undo")
  expect file("tea") == "jam 1\nnorth\nnorth\n" and file("coffee") == "jam 1\nnorth\n"
}

test "a failed update ends the reply, the moves stand, and the next change tries again" {
  var game = short_game_saved_as("tea"), unnamed = short_game()
  fill_disk(true)
  expect game.respond("a7")
    == unnamed.respond("a7") + ["", "Not saved: the scribes could not write tea."]
  expect file("tea") == "jam 1\n"

  // These change no moves.
  line = each("", "look", "hint", "w", "n undo", "n dance")
  expect game.respond(line) == unnamed.respond(line)

  fill_disk(false)
  expect game.respond("offer") == unnamed.respond("offer")
  expect file("tea") == "jam 1\na7\noffer A\n"
}

test "an update leaves a file that someone else has changed" {
  var game = short_game_saved_as("tea")
  put_file("tea", "jam 1\n\n")
  expect hear(edit game, "n quit")
    .ends_with("horn again.  Not saved: tea holds another chronicle. Try save as, with a new name.")
  expect file("tea") == "jam 1\n\n"
}

test "an update is still owed after a refusal, or a line that changes no moves" {
  var game = game_with_failed_update()
  Fs.denied = ["secret.chronicle"]
  _ = game.respond(each("look", "n undo", "save as secret", "rename secret", "quit save"))
  expect file("tea") == "jam 1\n"
  expect game.leave().is_empty() and file("tea") == "jam 1\na7\n"
}

test "leaving writes nothing once an update, a save or a rename has succeeded" {
  var game = game_with_failed_update()
  _ = game.respond(each("offer", "save", "save as mint", "rename mint", "rename tea"))
  Fs.files.clear()
  expect not hear(edit game, "quit").contains("Not saved") and Fs.files.is_empty()
}

test "a refused save isn't tried again on leaving" {
  var game = short_game()
  _ = game.respond(each("n", "n save"))
  fill_disk(true)
  expect hear(edit game, "save").contains("Not saved")
  fill_disk(false)
  Fs.files.clear()
  expect game.leave().is_empty() and Fs.files.is_empty()
}

test "an update that fails on the line that quits gets its second try too" {
  var game = short_game_saved_as("tea"), unnamed = short_game()
  Fs.failing_changes = [0]
  expect game.respond("a7 quit") == unnamed.respond("a7 quit")
  expect Fs.failing_changes.is_empty() and file("tea") == "jam 1\na7\n"
}

test "the last try doesn't write over another game's file" {
  var game = game_with_failed_update()
  put_file("tea", "jam 2\n")
  expect game.leave()
    == ["", "Not saved: tea holds another chronicle. Try save as, with a new name."]
  expect file("tea") == "jam 2\n"
}

test "after every line, a named game's file holds that very game" (lines: List<List<Word>>) {
  var game = short_game()
  for words in lines {
    _ = game.respond(typed(words))
    if game.chronicle.name() is some(name) {
      expect resumed(name) == game.history
    } else {
      expect Fs.files.is_empty()
    }
  }
}

test "however its saves have fared, a named game leaves whole in its file, or says that it can't" (
  turns: List<Turn>,
) {
  var game = short_game()
  _ = game.respond("save")
  for turn in turns {
    fill_disk(turn.is_disk_full)
    _ = game.respond(typed(turn.words))
  }

  is_disk_full = each(false, true)
  fill_disk(is_disk_full)
  reply = game.respond(each("quit", "restart quit"))
  name = game.chronicle.name() else panic("it was saved")
  is_whole = resumed(name) == game.history
  warnings = reply.count(line => line.starts_with("Not saved"))
  if not is_disk_full { expect is_whole and warnings == 0 }
  if not is_whole {
    expect warnings == 1 and reply.last() == "Not saved: the scribes could not write {name}."
  }
}
