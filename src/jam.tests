import ./fixtures { short_journey, to_the_pump, to_victory }

test "a jam has three ever tighter courts, and leaves one date for Her Majesty" {
  set_time_limit(120s)
  jam = generate(each(0, 1, 2, 3, -1, Int.max_value(), Int.min_value()))
  expect jam.start.stages.map(stage => (stage.court.walls.width, stage.par))
    == [(13, 3), (11, 4), (9, 5)]

  var journey = copy jam.start, has_trick = [false; 3]
  for move in jam.solution[..jam.solution.size - 1] {
    for lurch in journey.make(move) {
      :camel(camel) = lurch.stopped_by else continue
      has_moved = journey.court.camels[camel] != journey.stages[journey.stage].court.camels[camel]
      if camel != lurch.queue and has_moved { has_trick[journey.stage] = true }
    }
  }

  expect has_trick[1] and has_trick[2]  // A camel that you seated halts another's traffic.
  expect journey.is_beside_majesty() and journey.dates == 1
  expect is_solution(jam.start, jam.solution)
}

test "a seed always gives the same jam, and another seed gives another" {
  set_time_limit(120s)
  jam = generate(7)
  expect generate(7) == jam and generate(8) != jam
}

test "the check rejects moves that stop short, are refused or leave dates over" {
  expect is_solution(short_journey(), to_victory)
  expect not is_solution(short_journey(), to_the_pump)
  expect not is_solution(short_journey(), to_the_pump + [Move.offer(0), Move.offer_to_majesty])

  generous = Journey.new(short_journey().stages.map(stage => Stage { ..stage, par: 2 }))
  expect not is_solution(generous, to_victory)
}

test "seeds that take over 60 attempts still get courts of full difficulty" {
  set_time_limit(120s)
  expect generate(each(64, 1014)).start.dates == 13
}
