import ./fixtures { at, short_journey, through_a_court, to_victory, wastefully_through_a_court }

test "undo goes back through the victory, the gates and every date" {
  var history = History.new(short_journey()), seen = List<History>()
  for move in to_victory {
    seen.push(history)
    _ = history.make(move)
  }

  expect history.now.has_fuel

  count = each(1..=7)
  expect history.undo(count) and history == seen[7 - count]
}

test "you can't take back more moves than you made, and a refusal isn't one" {
  var history = History.new(short_journey())
  _ = history.make(:step(:north))
  expect history.make(:step(:west)) fails _
  expect not history.undo(each(2, 0, -1, Int.max_value()))
}

test "a restart goes back to this court's entrance, and can be taken back" {
  var history = History.new(short_journey())
  for move in through_a_court { _ = history.make(move) }
  arrival = copy history.now
  for move in through_a_court { _ = history.make(move) }
  before = copy history

  history.restart()
  expect history.now == arrival
  expect history.undo(1) and history == before
}

test "a restart gives back this court's dates, but not one that was wasted in an earlier court" {
  var history = History.new(short_journey())
  for move in wastefully_through_a_court + through_a_court { _ = history.make(move) }
  expect history.now.dates == 0

  for _ in 0..each(1, 2) { history.restart() }
  expect history.now.stage == 1 and history.now.dates == 1
  expect history.now.court == history.now.stages[1].court
}

test "a restart before any move changes nothing, and one after the victory empties the can" {
  var history = History.new(short_journey())
  history.restart()
  expect history.now == short_journey()

  for move in to_victory { _ = history.make(move) }
  history.restart()
  expect history.now.stage == 1 and history.now.dates == 2 and not history.now.has_fuel
}

test "the deeds are the moves that stand, without those that were refused or taken back" {
  var history = History.new(short_journey())
  _ = history.make(:step(:north))
  expect history.make(:step(:west)) fails _
  history.restart()
  for move in through_a_court { _ = history.make(move) }
  expect history.undo(2)
  expect history.deeds == [Deed.move(:step(:north)), Deed.restart, Deed.move(:walk(at("a7")))]
}
