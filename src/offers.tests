import random
import system { FakeDisk }
import ./commands
import ./fixtures { court_with, lorries, random_move, scattered_court }
import ./game { Game }
import ./game_helpers { game_in, game_of, hear }
import ./journey { Stage }

with Fs, Disk, FileInfo, FileControl = FakeDisk.new()

// Dame Barley, who is camel B, is in reach at c4. Baron Apricot is far off, at f7.
fn game_by_barley() -> Game {
  game_in(court_with([lorries("e7", :east, 2), lorries("c3", :south, 3)]), par: 1, courts: 3)
}

const ways_to_offer = [
  "o _", "offer _ a date", "offer _ the date", "offer a date _", "offer to _", "offer to the _",
  "offer a date to _",
]

test "an offer between two camels has to name one" {
  court = court_with([lorries("c3", :south, 3), lorries("b6", :west, 3)])
  var game = game_in(court, par: 0)
  expect hear(edit game, "offer").ends_with("Type offer A or offer B.")
  expect hear(edit game, "offer b").ends_with("0 dates, too few to satisfy Her Majesty. Try undo.")
}

test "a date that's meant for one camel doesn't go to another" {
  var game = game_by_barley()
  _ = game.respond(each("offer A the date", "offer Brocade", "offer a date to f7"))
  expect game.history.past.size == 0
}

test "a tile after offer is the camel who sits there, and no walk follows" {
  var game = game_by_barley(), expected = game_by_barley()
  (line, meaning) = each(("offer f7 n", "offer A"), ("o a date c4 n", "offer B n"))
  expect game.respond(line) == expected.respond(meaning) and game.history == expected.history
}

test "however a camel is named, it gets the date if it's here and in reach, and nobody else does" {
  var fed = 0
  for seed in 0..40 {
    var rng = random.new(seed)
    stage = seed % 3
    stages = List.filled(stage, Stage { court: court_with([]), par: 0 })
      + [Stage { court: scattered_court(seed), par: 1 }]
    var start = game_of(stages, seed)
    _ = start.respond("gate ".repeat(stage))
    court = copy start.history.now.court

    for camel, seat in court.camels {
      home = rng.below(3)
      name = "{titles.camel_name(home, camel).cut(' ').1 else panic("a rank comes first")}"
      letter = "{titles.camel_letter(camel)}"
      var lines = List<Text>()
      for form in ways_to_offer {
        for word in [letter, name, seat.name()] { lines.push(form.replace("_", word)) }
      }

      for line in lines {
        var game = copy start, expected = copy start.history
        if court.landing(camel) is not none and (home == stage or not line.contains(name)) {
          _ = expected.make(:offer(camel))
          fed += 1
        }

        _ = game.respond(line)
        expect (line, game.history) == (line, expected)
      }
    }
  }

  expect fed > 0
}

test "a tile after offer is whoever sits there by then, or else a walk after the offer" {
  var new_seats = 0, old_seats = 0
  for seed in 0..60 {
    var rng = random.new(seed)
    court = scattered_court(seed)
    start = game_in(court, par: 9, seed: seed)
    var journey = copy start.history.now, moves = List<Move>()
    for _ in 0..60 {
      move = random_move(journey.court, edit rng)
      _ = journey.make(move) catch _ { continue }
      moves.push(move)
    }

    for x in 0..court.walls.width {
      for y in 0..court.walls.height {
        tile = Tile { x, y }
        sitter = journey.court.camels.find(tile)
        if sitter != court.camels.find(tile) {
          if sitter is none { old_seats += 1 } else { new_seats += 1 }
        }

        meaning = if sitter is some(camel) {
          "offer {titles.camel_letter(camel)}"
        } else {
          "offer, {tile.name()}"
        }

        var game = copy start, expected = copy start
        expect game.respond("{commands.spell(moves)} offer {tile.name()} restart")
          == expected.respond("{commands.spell(moves)} {meaning} restart")
        expect game.history == expected.history
      }
    }
  }

  expect new_seats > 0 and old_seats > 0
}
