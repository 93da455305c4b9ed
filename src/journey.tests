import ./fixtures { at, clear_the_way, court_with, lorries, short_journey, through_a_court }

fn Journey.make_all(edit self, moves: [Move]) {
  for move in moves { _ = @make(move) }
}

test "the courts lead to Her Majesty, who takes the last date" {
  var journey = short_journey()
  expect journey.dates == 3 and journey.allowance() == 1
  journey.make_all(through_a_court)
  expect journey.stage == 1 and journey.court.you == at("a4") and journey.allowance() == 1
  journey.make_all(through_a_court)
  expect journey.is_beside_majesty() and journey.dates == 1 and not journey.has_fuel
  expect journey.make(each(Move.step(:east), Move.to_gate)) fails Refusal.blocked_by_majesty
  _ = journey.make(:offer_to_majesty)
  expect journey.has_fuel and journey.dates == 0
  expect journey.make(:step(:west)) fails Refusal.journey_over
}

test "a step through the gate enters the next court, and Her Majesty isn't in the first" {
  var journey = short_journey()
  journey.make_all(clear_the_way + [Move.walk(at("g4"))])
  expect journey.make(:offer_to_majesty) fails Refusal.far_from_majesty
  _ = journey.make(:step(:east))
  expect journey.stage == 1
}

test "there's no fuel for someone who comes with no date" {
  var journey = Journey.new([Stage { court: court_with([lorries("c3", :south, 3)]), par: 0 }])
  _ = journey.make(:offer(0))
  expect journey.allowance() == -1
  _ = journey.make(:to_gate)
  expect journey.make(each(Move.offer_to_majesty, Move.offer(0))) fails Refusal.no_dates
}

test "each refusal says why" {
  var journey = short_journey()
  expect journey.make(:step(:west)) fails Refusal.blocked(:wall)
  expect journey.make(:walk(at("c2"))) fails Refusal.blocked(:queue(0))
  expect journey.make(:walk(at("a4"))) fails Refusal.already_there
  expect journey.make(:walk(at("f1"))) fails Refusal.no_way(Tile { x: 5, y: 0 })
  expect journey.make(:to_gate) fails Refusal.no_way(Tile { x: 6, y: 3 })
  expect journey.make(:offer(0)) fails Refusal.out_of_reach(0)
}
