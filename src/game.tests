import random
import system { FakeDisk }
import ./fixtures { at, court_in_the_road, random_move, scattered_court }
import ./game_helpers { Word, game_in, game_in_the_road, hear, short_game, typed }

with Fs, Disk, FileInfo, FileControl = FakeDisk.new()

test "a game from the first court to the pump, and back a move" {
  var game = short_game()
  expect hear(edit game, "")
    .ends_with("a4 with 3 dates: 1 for this court, 1 for later, 1 for Her Majesty.")
  expect hear(edit game, "hint").ends_with("\"a7 offer A\".")
  offered = hear(edit game, "a7 offer")
  expect offered.contains("Baron Apricot, Keeper of the Left Lane")
    and offered.contains("one whole length south")
  expect hear(edit game, "gate").contains("Court 2 of 2")
  expect hear(edit game, "sss o a pump").ends_with("1 date. Her Majesty is waiting for your offer.")
  expect hear(edit game, "e").contains("Her Majesty blocks the pump")
  expect hear(edit game, "offer").contains("THE END")
  expect hear(edit game, "w").contains("already full")
  expect hear(edit game, "undo").ends_with("waiting for your offer.")
}

test "a refusal says what to do instead, and drops the rest of the line" {
  var game = short_game()
  expect hear(edit game, "offer a n").ends_with("You could tempt it from a7.")
  expect hear(edit game, "offer n").contains("No such camel")
  expect hear(edit game, "offer, north").contains("No camel is two tiles from you")
  expect hear(edit game, "gate n").ends_with("no way through to g4.")
  expect hear(edit game, "n dance").contains("\"dance\"")
  expect game.history.past.is_empty()
  expect hear(edit game, "eee n").contains("no squeezing between the lorries")
  expect hear(edit game, "undo 2").ends_with("only 1 move.")
  expect hear(edit game, "undo 0").ends_with("one move or more.")
}

test "a walk that traffic cuts off ends the line" {
  var game = game_in_the_road()
  expect hear(edit game, "a2 n").contains("cut you off") and game.history.now.court.you == at("b5")
}

test "traffic that you free on your way out is proclaimed too" {
  var game = game_in_the_road()
  reply = hear(edit game, "gate")
  expect reply.contains("Empire of Baron Apricot") and reply.contains("Empire of Dame Barley")
  expect reply.contains("Court 2 of 2")
}

test "each roll gets one proclamation, in order, with its queue, its distance and its obstacle" {
  var endings_heard = [0; 6], chains = 0
  for seed in 0..2000 {
    var rng = random.new(seed)
    court = if seed % 2 == 0 { scattered_court(seed) } else { court_in_the_road(seed) }
    var game = game_in(court, par: 99, seed: seed)
    for _ in 0..200 {
      move = random_move(game.history.now.court, edit rng)
      var after = copy game.history.now
      lurches = after.make(move) catch _ { continue }
      if lurches.is_empty() and move is not :offer(_) {
        _ = game.history.make(move)  // This saves drawing the map.
        continue
      }

      heard = hear(edit game, commands.spell([move]))
        .split_text("  ")
        .filter(text => text.contains("Taxi Dominion"))
        .map(text => "{text}")
      expect heard.size == lurches.size
      if lurches.size > 1 { chains += 1 }
      for index, lurch in lurches {
        (kind, ending) = match lurch.stopped_by {
          :wall => (0, "meets the wall")
          :you => (1, "halts a hand's breadth from your sandals")
          :camel(camel) if camel == lurch.queue => (2, "finds its sovereign")
          :camel(camel) => (3, "is humbled before {titles.camel_name(0, camel)},")
          :queue(queue) =>
            (4, "is checked at the frontier of the Taxi Dominion of {titles.camel_name(0, queue)}.")
          :gate => (5, "dips its lamps before Her Majesty")
        }

        far = if lurch.tiles == 1 { "one whole length" } else { "{lurch.tiles} lengths" }
        expect heard[index].contains("! The Taxi Dominion of {titles.camel_name(0, lurch.queue)},")
        expect heard[index].contains(
          " {far} {after.court.queues[lurch.queue].heading.name}, and {ending}"
        )
        endings_heard[kind] += 1
      }
    }
  }

  expect chains > 0 and endings_heard.all(count => count > 0)
}

test "every line gets an answer that fits the page, and all can be taken back" (
  lines: List<List<Word>>,
) {
  var game = short_game()
  for words in lines {
    reply = game.respond(typed(words))
    expect reply.size > 0 and reply.all(line => line.char_count() < 80 and not line.contains("\n"))
  }

  _ = game.respond("undo {game.history.past.size}")
  expect game.view() == short_game().view()
}
