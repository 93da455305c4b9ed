// Renaming a game, as a player meets it.
import file_details
import system { FakeDisk }
import ./game_helpers { file, hear, put_file, short_game, short_game_saved_as }

with Fs, Disk, FileInfo, FileControl = FakeDisk.new()

test "a rename is free, draws no map, and takes later moves to the new file" {
  var game = short_game()
  _ = game.respond("save a7 offer")
  before = copy game.history
  expect game.respond(each("rename Tea", "rename to tea"))
    == ["", "Renamed. To come back, run with --resume tea."]
  expect game.history == before and file("tea") == "jam 1\na7\noffer A\n" and Fs.files.size == 1

  _ = game.respond("undo")
  expect file("tea") == "jam 1\na7\n" and Fs.files.size == 1

  var next_game = short_game()
  expect next_game.respond("save") == ["", "Saved. To come back, run with --resume jam-1."]
}

test "the moves on either side of a rename are kept" {
  var game = short_game()
  _ = game.respond("save")
  (line, moves) = each(
    ("n rename tea", "north\n"),
    ("n rename tea n", "north\nnorth\n"),
    ("n rename tea undo", ""),
    ("n rename mint n rename tea quit", "north\nnorth\n"),
  )
  _ = game.respond(line)
  expect file("tea") == "jam 1\n{moves}" and Fs.files.size == 1
}

test "a game with no name can't be renamed, but a bad name is refused first" {
  var game = short_game()
  put_file("tea", "jam 1\n")
  (name, refusal) = each(
    ("mint", "This game has no name yet. Try save as."),
    ("tea", "This game has no name yet. Try save as."),
    ("4x", "A name is a letter, then up to 29 letters, digits or hyphens."),
    ("", "A name is a letter, then up to 29 letters, digits or hyphens."),
  )
  expect game.respond("rename {name}, n") == ["", refusal] and game.history.past.is_empty()
  expect game.chronicle.name() is none and file("tea") == "jam 1\n" and Fs.files.size == 1
}

test "a rename is refused as save as is, and then removes nothing and keeps the name" {
  var game = short_game_saved_as("mine")
  put_file("tea", "jam 1\n")
  Fs.denied = ["secret.chronicle"]
  files = copy Fs.files
  name = each("tea", "secret", "4x", "")
  expect game.respond("rename {name}, n") == game.respond("save as {name}")
  expect game.history.past.is_empty() and Fs.files == files

  _ = game.respond("n rename {name}, n")
  expect file("mine") == "jam 1\nnorth\n" and Fs.files.size == 2
}

test "an old file that's gone already isn't mentioned" {
  var game = short_game_saved_as("tea")
  Fs.files.clear()
  expect game.respond("rename mint") == ["", "Renamed. To come back, run with --resume mint."]
}

test "if the old file can't be removed, the new name stands and the line goes on" {
  var game = short_game_saved_as("tea"), unnamed = short_game()
  Fs.denied = ["tea.chronicle"]
  said: List<Text> = [
    "",
    "Renamed. To come back, run with --resume mint.",
    "",
    "The chronicle tea is still there.",
  ]
  expect game.respond("rename mint n") == said + unnamed.respond("n")
  expect file("tea") == "jam 1\n" and file("mint") == "jam 1\nnorth\n"
}

test "a rename leaves a protected file, with the moves that an update couldn't take out of it" {
  var game = short_game()
  _ = game.respond("a7 offer gate a7 save as tea")
  file_details.chmod("tea.chronicle", 0o444)
  expect hear(edit game, "undo 4").contains("Not saved")
  reply = hear(edit game, "rename mint n")
  expect file("tea") == "jam 1\na7\noffer A\ngate\na7\n" and file("mint") == "jam 1\nnorth\n"
  expect reply.starts_with(
    " Renamed. To come back, run with --resume mint.  The chronicle tea is still there. "
  )
}
