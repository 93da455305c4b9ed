// Games for the tests to play, lines to type, and the disk that they're saved on.
import system { FakeDisk }
import ./fixtures { court_that_cuts_you_off, short_journey }
import ./court { Court }
import ./game { Game }
import ./history { History }
import ./journey { Journey, Stage }
import ./scribes { Name }
import ./scroll

with Fs, Disk, FileInfo, FileControl = FakeDisk.new()

pub fn game_of(stages: [Stage], seed: Int = 1) -> Game {
  Game.new(Journey.new(stages), seed, :plain)
}

// A game in which every court is this one.
pub fn game_in(court: Court, par: Size, courts: Size = 1, seed: Int = 1) -> Game {
  game_of(List.filled(courts, Stage { court, par }), seed)
}

pub fn short_game() -> Game { game_of(short_journey().stages) }

pub fn short_game_saved_as(name: Str) -> Game {
  var game = short_game()
  _ = game.respond("save as {name}")
  game
}

pub fn game_in_the_road() -> Game { game_in(court_that_cuts_you_off(), par: 0, courts: 2) }

// The reply as one line, so that it doesn't matter where it was wrapped.
pub fn hear(edit game: Game, line: Str) -> Text { game.respond(line).join(" ") }

// Generated lines are made of these.
pub table Word | text: Str {
  north        | "n"
  south        | "sss"
  east         | "e"
  stand        | "a7"
  far          | "z99"
  offer        | "offer"
  offer_a      | "offer a"
  offer_z      | "offer z"
  majesty      | "offer majesty"
  gate         | "gate"
  undo         | "undo"
  undo_some    | "undo 3"
  restart      | "restart"
  help         | "help"
  hint         | "hint"
  save         | "save"
  save_as      | "save as tea"
  rename       | "rename mint"
  rename_to    | "rename to tea"
}

pub fn typed(words: [Word]) -> Text { words.map(word => word.text).join(" ") }

pub fn file(name: Str) -> Text? { "{(try Fs.files.get("{name}.chronicle")).utf8_lossy()}" }

// Makes or changes a file, as another game would.
pub fn put_file(name: Str, text: Str) { Fs.files["{name}.chronicle"] = copy text.bytes }

// What a short game's file gives back.
pub fn resumed(name: Name) -> History { scroll.read(Fs.files[name.file()]).replay(short_journey()) }

pub fn fill_disk(is_full: Bool) {
  Fs.free_bytes = if is_full { 0 } else { 1_000_000 }
}
