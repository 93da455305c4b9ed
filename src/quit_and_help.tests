// What becomes of the rest of a line, after quit or help.
import system { FakeDisk }
import ./game_helpers { Word, hear, short_game, typed }

with Fs, Disk, FileInfo, FileControl = FakeDisk.new()

const nothing_follows_quit: List<Text> = [
  "",
  "Nothing can follow quit. To keep the game, try save quit.",
]

test "a line with a command after quit does nothing at all" {
  var game = short_game()
  line = each("quit and save", "a7 save q, look", "help quit save", "quit quit", "q; save as")
  expect game.respond(line) == nothing_follows_quit
  expect not game.has_quit and game.history.past.is_empty() and Fs.files.is_empty()
  expect hear(edit game, "{line}, dance").contains("\"dance\"")
}

test "padding may follow quit, and a game's name is never a command" {
  var game = short_game()
  _ = game.respond(each("quit then,", "save as quit quit", "save as help rename quit quit"))
  expect game.has_quit
}

test "help ends its line" {
  var game = short_game(), expected = short_game()
  expect game.respond("a7 {each("help", "?")} {each("quit", "undo", "save")}")
    == expected.respond("a7 help")
  expect not game.has_quit and game.history.past.size == 1 and Fs.files.is_empty()
}

test "whatever follows quit spoils its line" (first: List<Word>, next: Word, rest: List<Word>) {
  var game = short_game()
  line = "{typed(first)}, {each("quit", "q,", "Quit and")} {next.text} {typed(rest)}"
  expect game.respond(line) == nothing_follows_quit
  expect not game.has_quit and game.history.past.is_empty() and Fs.files.is_empty()
}

test "whatever follows help makes no difference" (first: List<Word>, rest: List<Word>) {
  var game = short_game(), expected = short_game()
  reply = expected.respond("{typed(first)}, help")
  files = copy Fs.files
  Fs.files.clear()
  expect game.respond("{typed(first)}, {each("help", "?,")} {typed(rest)}") == reply
  expect game.history == expected.history and Fs.files == files
}
