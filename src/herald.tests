import ./fixtures { at, court_with, lorries }
import ./journey { Stage }

fn Herald.try_out(edit self, tiles: Int, stopped_by: Obstacle) -> Text {
  court = court_with([lorries("c3", :south, 3), lorries("d7", :west, 2)])
  lurch = Lurch { queue: 0, from: at("c3"), tiles, stopped_by }
  @proclaim(Journey.new([Stage { court, par: 0 }]), lurch, true)
}

test "however it's worded, a proclamation says who rolled, how far, and what stopped them" (
  seed: Int,
) {
  var herald = Herald.new(seed)
  text = herald.try_out(3, :camel(1))
  expect text.contains("Lorry Empire of Baron Apricot") and text.contains("3 lengths south")
  expect text.contains("humbled before Dame Barley")
  expect herald.try_out(1, :camel(0)).contains("one whole length south, and finds its sovereign")
  expect herald.try_out(2, :you).contains("your sandals")
  expect herald.try_out(2, :wall).contains("the wall")
  expect herald.try_out(2, :queue(1)).contains("frontier of the Lorry Empire of Dame Barley")
}

test "no cry is heard again until all have been" (seed: Int) {
  var herald = Herald.new(seed), heard = ""
  for _ in cries { heard.add(herald.try_out(3, :wall)) }
  expect cries.all(cry => heard.contains(cry))
}
