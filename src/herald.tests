import ./fixtures { at, court_with, lorries }
import ./journey { Stage }

fn proclamation(tiles: Int, stopped_by: Obstacle, seed: Int) -> Text {
  court = court_with([lorries("c3", :south, 3), lorries("d7", :west, 2)])
  var rng = random.new(seed)
  proclaim(
    Journey.new([Stage { court, par: 0 }]),
    Lurch { queue: 0, from: at("c3"), tiles, stopped_by },
    true,
    edit rng,
  )
}

test "however it's worded, a proclamation says who rolled, how far, and what stopped them" (
  seed: Int,
) {
  text = proclamation(3, :camel(1), seed)
  expect text.contains("Lorry Empire of Baron Apricot") and text.contains("3 lengths south")
  expect text.contains("humbled before Dame Barley")
  expect proclamation(1, :camel(0), seed)
    .contains("one whole length south, and finds its sovereign")
  expect proclamation(2, :you, seed).contains("your sandals")
  expect proclamation(2, :wall, seed).contains("the wall")
  expect proclamation(2, :queue(1), seed).contains("frontier of the Lorry Empire of Dame Barley")
}

test "proclamations seldom repeat" {
  expect Set.of(List.filled_by(20, seed => proclamation(3, :wall, seed))).size >= 18
}
