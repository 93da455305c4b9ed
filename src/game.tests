import file_details
import random
import system { FakeDisk }
import ./fixtures { at, court_in_the_road, court_with, lorries, random_move, scattered_court }
import ./game_helpers {
  Word, file, fill_disk, game_in, game_in_the_road, game_of, hear, put_file, resumed, short_game,
  short_game_saved_as, typed,
}
import ./grid { Heading, Tile }
import ./journey { Stage }
import ./titles

with Fs, Disk, FileInfo, FileControl = FakeDisk.new()

test "a game from the first court to the pump, and back a move" {
  var game = short_game()
  expect hear(edit game, "")
    .ends_with("a4 with 3 dates: 1 for this court, 1 for later, 1 for Her Majesty.")
  expect hear(edit game, "hint").ends_with("\"a7 offer A\".")
  offered = hear(edit game, "a7 offer")
  expect offered.contains("Baron Apricot, Keeper of the Left Lane")
    and offered.contains("one whole length south")
  expect hear(edit game, "gate").contains("Court 2 of 2")
  expect hear(edit game, "sss o a pump").ends_with("1 date. Her Majesty is waiting for your offer.")
  expect hear(edit game, "e").contains("Her Majesty blocks the pump")
  expect hear(edit game, "offer").contains("THE END")
  expect hear(edit game, "w").contains("already full")
  expect hear(edit game, "undo").ends_with("waiting for your offer.")
}

test "a refusal says what to do instead, and drops the rest of the line" {
  var game = short_game()
  expect hear(edit game, "offer a n").ends_with("You could tempt it from a7.")
  expect hear(edit game, "offer n").contains("No such camel")
  expect hear(edit game, "offer, north").contains("No camel is two tiles from you")
  expect hear(edit game, "gate n").ends_with("no way through to g4.")
  expect hear(edit game, "n dance").contains("\"dance\"")
  expect game.history.past.is_empty()
  expect hear(edit game, "eee n").contains("no squeezing between the lorries")
  expect hear(edit game, "undo 2").ends_with("only 1 move.")
  expect hear(edit game, "undo 0").ends_with("one move or more.")
}

test "an offer between two camels has to name one" {
  court = court_with([lorries("c3", :south, 3), lorries("b6", :west, 3)])
  var game = game_in(court, par: 0)
  expect hear(edit game, "offer").ends_with("Type offer A or offer B.")
  expect hear(edit game, "offer b").ends_with("0 dates, too few to satisfy Her Majesty. Try undo.")
}

// Dame Barley, who is camel B, is in reach at c4. Baron Apricot is far off, at f7.
fn game_by_barley() -> Game {
  game_in(court_with([lorries("e7", :east, 2), lorries("c3", :south, 3)]), par: 1, courts: 3)
}

test "a date that's meant for one camel doesn't go to another" {
  var game = game_by_barley()
  _ = game.respond(each("offer A the date", "offer Brocade", "offer a date to f7"))
  expect game.history.past.size == 0
}

test "a tile after offer is the camel who sits there, and no walk follows" {
  var game = game_by_barley(), expected = game_by_barley()
  (line, meaning) = each(("offer f7 n", "offer A"), ("o a date c4 n", "offer B n"))
  expect game.respond(line) == expected.respond(meaning) and game.history == expected.history
}

const ways_to_offer = [
  "o _", "offer _ a date", "offer _ the date", "offer a date _", "offer to _", "offer to the _",
  "offer a date to _",
]

test "however a camel is named, it gets the date if it's here and in reach, and nobody else does" {
  var fed = 0
  for seed in 0..40 {
    var rng = random.new(seed)
    stage = seed % 3
    stages = List.filled(stage, Stage { court: court_with([]), par: 0 })
      + [Stage { court: scattered_court(seed), par: 1 }]
    var start = game_of(stages, seed)
    _ = start.respond("gate ".repeat(stage))
    court = copy start.history.now.court

    for camel, seat in court.camels {
      home = rng.below(3)
      name = "{titles.camel_name(home, camel).cut(' ').1 else panic("a rank comes first")}"
      letter = "{titles.camel_letter(camel)}"
      var lines = List<Text>()
      for form in ways_to_offer {
        for word in [letter, name, seat.name()] { lines.push(form.replace("_", word)) }
      }

      for line in lines {
        var game = copy start, expected = copy start.history
        if court.landing(camel) is not none and (home == stage or not line.contains(name)) {
          _ = expected.make(:offer(camel))
          fed += 1
        }

        _ = game.respond(line)
        expect (line, game.history) == (line, expected)
      }
    }
  }

  expect fed > 0
}

test "a tile after offer is whoever sits there by then, or else a walk after the offer" {
  var new_seats = 0, old_seats = 0
  for seed in 0..60 {
    var rng = random.new(seed)
    court = scattered_court(seed)
    start = game_in(court, par: 9, seed: seed)
    var journey = copy start.history.now, moves = List<Move>()
    for _ in 0..60 {
      move = random_move(journey.court, edit rng)
      _ = journey.make(move) catch _ { continue }
      moves.push(move)
    }

    for x in 0..court.walls.width {
      for y in 0..court.walls.height {
        tile = Tile { x, y }
        sitter = journey.court.camels.find(tile)
        if sitter != court.camels.find(tile) {
          if sitter is none { old_seats += 1 } else { new_seats += 1 }
        }

        meaning = if sitter is some(camel) {
          "offer {titles.camel_letter(camel)}"
        } else {
          "offer, {tile.name()}"
        }

        var game = copy start, expected = copy start
        expect game.respond("{commands.spell(moves)} offer {tile.name()} restart")
          == expected.respond("{commands.spell(moves)} {meaning} restart")
        expect game.history == expected.history
      }
    }
  }

  expect new_seats > 0 and old_seats > 0
}

test "a walk that traffic cuts off ends the line" {
  var game = game_in_the_road()
  expect hear(edit game, "a2 n").contains("cut you off") and game.history.now.court.you == at("b5")
}

test "traffic that you free on your way out is proclaimed too" {
  var game = game_in_the_road()
  reply = hear(edit game, "gate")
  expect reply.contains("Empire of Baron Apricot") and reply.contains("Empire of Dame Barley")
  expect reply.contains("Court 2 of 2")
}

test "you aren't sent to tempt a camel across a tile that traffic will take as you leave it" {
  seated = court_with([lorries("d6", :north, 2), lorries("c3", :south, 3)])
  court = seated.with_you_at(at("c5")).without_camel(1)
  var game = game_in(court, par: 1)
  expect not hear(edit game, "offer a").contains("b5")
}

test "you're told to tempt a camel from just the tiles where a walk and an offer would feed it" {
  var told_in_the_road = 0
  for seed in 0..600 {
    court = if seed % 3 == 0 { scattered_court(seed) } else { court_in_the_road(seed) }
    start = Journey.new([Stage { court, par: 0 }])
    for camel, seat in court.camels {
      advice = narrator.explain(start, :out_of_reach(camel))
      for heading in Heading.all {
        stand = seat.toward(heading, 2)
        var journey = copy start
        _ = journey.make(:walk(stand)) catch _ {}
        _ = journey.make(:offer(camel)) catch _ {}
        is_fed = journey.court.you == stand and journey.dates == 0
        expect advice.contains(" {stand.name()}") == is_fed
        if is_fed and court.is_held_up_by_you() { told_in_the_road += 1 }
      }
    }
  }

  expect told_in_the_road > 0
}

test "neither the gate nor Her Majesty is taken for a wall" {
  var game = game_in(court_with([lorries("d4", :east, 3)]), par: 1, courts: 2)
  (line, words) = each(
    ("e2 offer", "and is turned back at the gate"),
    ("h4", "That's the gate."),
    ("gate e2 offer", "and dips its lamps before Her Majesty"),
    ("gate h4", "Her Majesty blocks the pump."),
  )
  expect hear(edit game, line).contains(words)
}

test "each roll gets one proclamation, in order, with its queue, its distance and its obstacle" {
  var endings_heard = [0; 6], chains = 0
  for seed in 0..2000 {
    var rng = random.new(seed)
    court = if seed % 2 == 0 { scattered_court(seed) } else { court_in_the_road(seed) }
    var game = game_in(court, par: 99, seed: seed)
    for _ in 0..200 {
      move = random_move(game.history.now.court, edit rng)
      var after = copy game.history.now
      lurches = after.make(move) catch _ { continue }
      if lurches.is_empty() and move is not :offer(_) {
        _ = game.history.make(move)  // This saves drawing the map.
        continue
      }

      heard = hear(edit game, commands.spell([move]))
        .split_text("  ")
        .filter(text => text.contains("Taxi Dominion"))
        .map(text => "{text}")
      expect heard.size == lurches.size
      if lurches.size > 1 { chains += 1 }
      for index, lurch in lurches {
        (kind, ending) = match lurch.stopped_by {
          :wall => (0, "meets the wall")
          :you => (1, "halts a hand's breadth from your sandals")
          :camel(camel) if camel == lurch.queue => (2, "finds its sovereign")
          :camel(camel) => (3, "is humbled before {titles.camel_name(0, camel)},")
          :queue(queue) =>
            (4, "is checked at the frontier of the Taxi Dominion of {titles.camel_name(0, queue)}.")
          :gate => (5, "dips its lamps before Her Majesty")
        }

        far = if lurch.tiles == 1 { "one whole length" } else { "{lurch.tiles} lengths" }
        expect heard[index].contains("! The Taxi Dominion of {titles.camel_name(0, lurch.queue)},")
        expect heard[index].contains(
          " {far} {after.court.queues[lurch.queue].heading.name}, and {ending}"
        )
        endings_heard[kind] += 1
      }
    }
  }

  expect chains > 0 and endings_heard.all(count => count > 0)
}

test "a save is free, draws no map and can share a line" {
  var game = short_game()
  _ = game.respond("a7 offer")
  before = copy game.history
  expect Fs.files.is_empty()
  expect game.respond("save") == ["", "Saved. To come back, run with --resume jam-1."]
  expect game.history == before and file("jam-1") == "jam 1\na7\noffer A\n"

  expect hear(edit game, "undo save as Tea quit").contains("--resume tea.") and game.has_quit
  expect file("tea") == "jam 1\na7\n" and file("jam-1") == "jam 1\na7\noffer A\n"
}

test "a refused save stops its line, and leaves the game's name as it was" {
  var game = short_game_saved_as("mine")
  put_file("tea", "jam 1\n")
  Fs.denied = ["secret.chronicle"]
  (name, refusal) = each(
    ("tea", "Not saved: tea holds another chronicle. Try save as, with a new name."),
    ("secret", "Not saved: the scribes could not write secret."),
    ("4x", "A name is a letter, then up to 29 letters, digits or hyphens."),
    ("", "A name is a letter, then up to 29 letters, digits or hyphens."),
  )
  expect game.respond("save as {name}, n") == ["", refusal] and game.history.past.is_empty()
  expect hear(edit game, "save").ends_with("--resume mine.")
}

test "once a game has a name, each line that changes its moves silently updates its file" {
  var game = short_game_saved_as("tea"), unnamed = short_game()
  for (line, moves) in [
    ("a7 o gate", "a7\noffer A\ngate\n"),
    ("undo 2", "a7\n"),
    ("undo n w n", "north\n"),
    ("restart quit", "north\nrestart\n"),
  ] {
    expect game.respond(line) == unnamed.respond(line)
    expect file("tea") == "jam 1\n{moves}" and Fs.files.size == 1
  }
}

test "a walk that traffic cut off is saved as it was asked for" {
  var game = game_in_the_road()
  expect hear(edit game, "save a2").contains("cut you off") and file("jam-1") == "jam 1\na2\n"
}

test "a new name leaves the old file behind, and moves after a save on its line are kept" {
  var game = short_game()
  _ = game.respond("n save as tea n")
  _ = game.respond("s save as coffee undo")
  expect file("tea") == "jam 1\nnorth\nnorth\n" and file("coffee") == file("tea")
  _ = game.respond("undo")
  expect file("tea") == "jam 1\nnorth\nnorth\n" and file("coffee") == "jam 1\nnorth\n"
}

test "a failed update ends the reply, the moves stand, and the next change tries again" {
  var game = short_game_saved_as("tea"), unnamed = short_game()
  fill_disk(true)
  expect game.respond("a7")
    == unnamed.respond("a7") + ["", "Not saved: the scribes could not write tea."]
  expect file("tea") == "jam 1\n"

  // These change no moves.
  line = each("", "look", "hint", "w", "n undo", "n dance")
  expect game.respond(line) == unnamed.respond(line)

  fill_disk(false)
  expect game.respond("offer") == unnamed.respond("offer")
  expect file("tea") == "jam 1\na7\noffer A\n"
}

test "an update leaves a file that someone else has changed" {
  var game = short_game_saved_as("tea")
  put_file("tea", "jam 1\n\n")
  expect hear(edit game, "n quit")
    .ends_with("horn again.  Not saved: tea holds another chronicle. Try save as, with a new name.")
  expect file("tea") == "jam 1\n\n"
}

// Its update has failed, and the disk has room again.
fn game_with_failed_update() -> Game {
  var game = short_game_saved_as("tea")
  fill_disk(true)
  expect hear(edit game, "a7").contains("Not saved")
  fill_disk(false)
  game
}

test "an update is still owed after a refusal, or a line that changes no moves" {
  var game = game_with_failed_update()
  Fs.denied = ["secret.chronicle"]
  _ = game.respond(each("look", "n undo", "save as secret", "rename secret", "quit save"))
  expect file("tea") == "jam 1\n"
  expect game.leave().is_empty() and file("tea") == "jam 1\na7\n"
}

test "leaving writes nothing once an update, a save or a rename has succeeded" {
  var game = game_with_failed_update()
  _ = game.respond(each("offer", "save", "save as mint", "rename mint", "rename tea"))
  Fs.files.clear()
  expect not hear(edit game, "quit").contains("Not saved") and Fs.files.is_empty()
}

test "a refused save isn't tried again on leaving" {
  var game = short_game()
  _ = game.respond(each("n", "n save"))
  fill_disk(true)
  expect hear(edit game, "save").contains("Not saved")
  fill_disk(false)
  Fs.files.clear()
  expect game.leave().is_empty() and Fs.files.is_empty()
}

test "an update that fails on the line that quits gets its second try too" {
  var game = short_game_saved_as("tea"), unnamed = short_game()
  Fs.failing_changes = [0]
  expect game.respond("a7 quit") == unnamed.respond("a7 quit")
  expect Fs.failing_changes.is_empty() and file("tea") == "jam 1\na7\n"
}

test "the last try doesn't write over another game's file" {
  var game = game_with_failed_update()
  put_file("tea", "jam 2\n")
  expect game.leave()
    == ["", "Not saved: tea holds another chronicle. Try save as, with a new name."]
  expect file("tea") == "jam 2\n"
}

test "a rename is free, draws no map, and takes later moves to the new file" {
  var game = short_game()
  _ = game.respond("save a7 offer")
  before = copy game.history
  expect game.respond(each("rename Tea", "rename to tea"))
    == ["", "Renamed. To come back, run with --resume tea."]
  expect game.history == before and file("tea") == "jam 1\na7\noffer A\n" and Fs.files.size == 1

  _ = game.respond("undo")
  expect file("tea") == "jam 1\na7\n" and Fs.files.size == 1

  var next_game = short_game()
  expect next_game.respond("save") == ["", "Saved. To come back, run with --resume jam-1."]
}

test "the moves on either side of a rename are kept" {
  var game = short_game()
  _ = game.respond("save")
  (line, moves) = each(
    ("n rename tea", "north\n"),
    ("n rename tea n", "north\nnorth\n"),
    ("n rename tea undo", ""),
    ("n rename mint n rename tea quit", "north\nnorth\n"),
  )
  _ = game.respond(line)
  expect file("tea") == "jam 1\n{moves}" and Fs.files.size == 1
}

test "a game with no name can't be renamed, but a bad name is refused first" {
  var game = short_game()
  put_file("tea", "jam 1\n")
  (name, refusal) = each(
    ("mint", "This game has no name yet. Try save as."),
    ("tea", "This game has no name yet. Try save as."),
    ("4x", "A name is a letter, then up to 29 letters, digits or hyphens."),
    ("", "A name is a letter, then up to 29 letters, digits or hyphens."),
  )
  expect game.respond("rename {name}, n") == ["", refusal] and game.history.past.is_empty()
  expect game.chronicle.name() is none and file("tea") == "jam 1\n" and Fs.files.size == 1
}

test "a rename is refused as save as is, and then removes nothing and keeps the name" {
  var game = short_game_saved_as("mine")
  put_file("tea", "jam 1\n")
  Fs.denied = ["secret.chronicle"]
  files = copy Fs.files
  name = each("tea", "secret", "4x", "")
  expect game.respond("rename {name}, n") == game.respond("save as {name}")
  expect game.history.past.is_empty() and Fs.files == files

  _ = game.respond("n rename {name}, n")
  expect file("mine") == "jam 1\nnorth\n" and Fs.files.size == 2
}

test "an old file that's gone already isn't mentioned" {
  var game = short_game_saved_as("tea")
  Fs.files.clear()
  expect game.respond("rename mint") == ["", "Renamed. To come back, run with --resume mint."]
}

test "if the old file can't be removed, the new name stands and the line goes on" {
  var game = short_game_saved_as("tea"), unnamed = short_game()
  Fs.denied = ["tea.chronicle"]
  said: List<Text> = [
    "",
    "Renamed. To come back, run with --resume mint.",
    "",
    "The chronicle tea is still there.",
  ]
  expect game.respond("rename mint n") == said + unnamed.respond("n")
  expect file("tea") == "jam 1\n" and file("mint") == "jam 1\nnorth\n"
}

test "a rename leaves a protected file, with the moves that an update couldn't take out of it" {
  var game = short_game()
  _ = game.respond("a7 offer gate a7 save as tea")
  file_details.chmod("tea.chronicle", 0o444)
  expect hear(edit game, "undo 4").contains("Not saved")
  reply = hear(edit game, "rename mint n")
  expect file("tea") == "jam 1\na7\noffer A\ngate\na7\n" and file("mint") == "jam 1\nnorth\n"
  expect reply.starts_with(
    " Renamed. To come back, run with --resume mint.  The chronicle tea is still there. "
  )
}

const nothing_follows_quit: List<Text> = [
  "",
  "Nothing can follow quit. To keep the game, try save quit.",
]

test "a line with a command after quit does nothing at all" {
  var game = short_game()
  line = each("quit and save", "a7 save q, look", "help quit save", "quit quit", "q; save as")
  expect game.respond(line) == nothing_follows_quit
  expect not game.has_quit and game.history.past.is_empty() and Fs.files.is_empty()
  expect hear(edit game, "{line}, dance").contains("\"dance\"")
}

test "padding may follow quit, and a game's name is never a command" {
  var game = short_game()
  _ = game.respond(each("quit then,", "save as quit quit", "save as help rename quit quit"))
  expect game.has_quit
}

test "help ends its line" {
  var game = short_game(), expected = short_game()
  expect game.respond("a7 {each("help", "?")} {each("quit", "undo", "save")}")
    == expected.respond("a7 help")
  expect not game.has_quit and game.history.past.size == 1 and Fs.files.is_empty()
}

test "every line gets an answer that fits the page, and all can be taken back" (
  lines: List<List<Word>>,
) {
  var game = short_game()
  for words in lines {
    reply = game.respond(typed(words))
    expect reply.size > 0 and reply.all(line => line.char_count() < 80 and not line.contains("\n"))
  }

  _ = game.respond("undo {game.history.past.size}")
  expect game.view() == short_game().view()
}

test "after every line, a named game's file holds that very game" (lines: List<List<Word>>) {
  var game = short_game()
  for words in lines {
    _ = game.respond(typed(words))
    if game.chronicle.name() is some(name) {
      expect resumed(name) == game.history
    } else {
      expect Fs.files.is_empty()
    }
  }
}

test "whatever follows quit spoils its line" (first: List<Word>, next: Word, rest: List<Word>) {
  var game = short_game()
  line = "{typed(first)}, {each("quit", "q,", "Quit and")} {next.text} {typed(rest)}"
  expect game.respond(line) == nothing_follows_quit
  expect not game.has_quit and game.history.past.is_empty() and Fs.files.is_empty()
}

test "whatever follows help makes no difference" (first: List<Word>, rest: List<Word>) {
  var game = short_game(), expected = short_game()
  reply = expected.respond("{typed(first)}, help")
  files = copy Fs.files
  Fs.files.clear()
  expect game.respond("{typed(first)}, {each("help", "?,")} {typed(rest)}") == reply
  expect game.history == expected.history and Fs.files == files
}

data Turn { is_disk_full: Bool, words: List<Word> }

test "however its saves have fared, a named game leaves whole in its file, or says that it can't" (
  turns: List<Turn>,
) {
  var game = short_game()
  _ = game.respond("save")
  for turn in turns {
    fill_disk(turn.is_disk_full)
    _ = game.respond(typed(turn.words))
  }

  is_disk_full = each(false, true)
  fill_disk(is_disk_full)
  reply = game.respond(each("quit", "restart quit"))
  name = game.chronicle.name() else panic("it was saved")
  is_whole = resumed(name) == game.history
  warnings = reply.count(line => line.starts_with("Not saved"))
  if not is_disk_full { expect is_whole and warnings == 0 }
  if not is_whole {
    expect warnings == 1 and reply.last() == "Not saved: the scribes could not write {name}."
  }
}
