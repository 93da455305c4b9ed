import system { FakeDisk }
import ./fixtures { at, court_in_the_road, court_with, lorries, scattered_court }
import ./game_helpers { game_in, hear }
import ./journey { Stage }

with Fs, Disk, FileInfo, FileControl = FakeDisk.new()

test "you aren't sent to tempt a camel across a tile that traffic will take as you leave it" {
  seated = court_with([lorries("d6", :north, 2), lorries("c3", :south, 3)])
  court = seated.with_you_at(at("c5")).without_camel(1)
  var game = game_in(court, par: 1)
  expect not hear(edit game, "offer a").contains("b5")
}

test "you're told to tempt a camel from just the tiles where a walk and an offer would feed it" {
  var told_in_the_road = 0
  for seed in 0..600 {
    court = if seed % 3 == 0 { scattered_court(seed) } else { court_in_the_road(seed) }
    start = Journey.new([Stage { court, par: 0 }])
    for camel, seat in court.camels {
      advice = explain(start, :out_of_reach(camel))
      for heading in Heading.all {
        stand = seat.toward(heading, 2)
        var journey = copy start
        _ = journey.make(:walk(stand)) catch _ {}
        _ = journey.make(:offer(camel)) catch _ {}
        is_fed = journey.court.you == stand and journey.dates == 0
        expect advice.contains(" {stand.name()}") == is_fed
        if is_fed and court.is_held_up_by_you() { told_in_the_road += 1 }
      }
    }
  }

  expect told_in_the_road > 0
}

test "neither the gate nor Her Majesty is taken for a wall" {
  var game = game_in(court_with([lorries("d4", :east, 3)]), par: 1, courts: 2)
  (line, words) = each(
    ("e2 offer", "and is turned back at the gate"),
    ("h4", "That's the gate."),
    ("gate e2 offer", "and dips its lamps before Her Majesty"),
    ("gate h4", "Her Majesty blocks the pump."),
  )
  expect hear(edit game, line).contains(words)
}
