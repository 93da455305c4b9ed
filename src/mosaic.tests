import ./fixtures { court_with, lorries }
import ./journey { Stage }

fn sample() -> Journey {
  court = court_with([
    lorries("c3", :south, 3),
    Queue { ..lorries("f6", :east, 3), vehicle: :taxi },
    Queue { ..lorries("e2", :west, 3), vehicle: :coach },
  ])
  Journey.new([Stage { court, par: 1 }])
}

test "the map shows each queue, where it rolled, and Her Majesty before the pump" {
  var journey = sample()
  lurches = journey.make(:offer(0))
  expect draw(journey, lurches, :plain) == [
    "      a  b  c  d  e  f  g            ∩A∩ Baron Apricot, lorries",
    "  ▚▚▚▞▞▞▚▚▚▞▞▞▚▚▚▞▞▞▚▚▚▞▞▞▚▚▚        ∩B∩ Dame Barley, taxis",
    "1 ▞▞▞ ·  ·  ≈  ·  ·  ·  · ▞▞▞        ∩C∩ Vizier Cardamom, coaches",
    "2 ▚▚▚ ·  ·  ≈ ∩C∩♥◄♥♥←♥♥c♥▚▚▚",
    "3 ▞▞▞ ·  ·  ≈  ·  ·  ·  · ▞▞▞",
    "4 ▚▚▚ @ ∩A∩ ≈  ·  ·  ·  · ∩♛∩ PUMP",
    "5 ▞▞▞ ·  · [a] ·  ·  ·  · ▞▞▞",
    "6 ▚▚▚ ·  · [↓](b)(→)(►)∩B∩▚▚▚",
    "7 ▞▞▞ ·  · [▼] ·  ·  ·  · ▞▞▞",
    "  ▚▚▚▞▞▞▚▚▚▞▞▞▚▚▚▞▞▞▚▚▚▞▞▞▚▚▚",
  ]
}

fn without_colour(line: Str) -> Text {
  var text = ""
  for index, piece in line.split('\u{1b}').list() {
    text.add(if index == 0 { piece } else { piece.cut('m').1 else panic("an escape ends with m") })
  }

  "{text.trim_end()}"
}

test "colour changes nothing but the colours" {
  coloured = draw(sample(), [], :coloured)
  expect coloured.map(line => without_colour(line)) == draw(sample(), [], :plain)
  expect coloured.all(line => line.contains("\u{1b}["))
}
