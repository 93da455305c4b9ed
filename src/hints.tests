import random
import ./fixtures {
  clear_the_way, court_with, lorries, short_journey, waste_a_date, wastefully_through_a_court,
}
import ./grid { Heading }
import ./journey { Stage }

test "a hint goes as far as the next offer" {
  expect advise(History.new(short_journey())) == Advice.play(clear_the_way)
}

test "after a wasted date, a hint says how far to go back" {
  var history = History.new(short_journey())
  for move in waste_a_date + [Move.step(:north)] { _ = history.make(move) }
  expect advise(history) == Advice.undo(2)
}

test "if the very first move spoiled the jam, a hint goes all the way back" {
  court = court_with([lorries("c3", :south, 3)])
  var history = History.new(Journey.new([Stage { court, par: 0 }]))
  _ = history.make(:offer(0))
  expect advise(history) == Advice.undo(1)
  _ = history.make(:to_gate)
  expect advise(history) == Advice.undo(2)
}

test "a hint goes back past a restart and a gate, to a date that was wasted in an earlier court" {
  var history = History.new(short_journey())
  for move in wastefully_through_a_court { _ = history.make(move) }
  history.restart()
  expect advise(history) == Advice.undo(3)
}

test "hints lead to the pump from wherever random play has led" {
  set_time_limit(120s)
  seed = each(20..24)
  start = jam.generate(seed).start
  var rng = random.new(seed)
  for _ in 0..30 {
    var history = History.new(start), blunders = 8, hints = 0
    loop {
      if blunders > 0 and rng.below(3) == 0 {
        blunders -= 1
        for _ in 0..200 {
          move = if rng.below(3) == 0 {
            Move.offer(rng.below(12))
          } else {
            Move.step(Heading.all[rng.below(4)])
          }

          _ = history.make(move) catch _ { continue }
        }
      }

      match advise(history) {
        :play(moves) => for move in moves { _ = history.make(move) }
        :undo(count) => {
          if count > 1 {
            expect history.undo(count - 1) and advise(history) == Advice.undo(1)
          }

          expect history.undo(1) and advise(history) is :play(_)
        }
        :rest => break
      }

      hints += 1
      expect hints <= 13 + 3 + 8  // one for each date, each gate and each blunder
    }

    expect history.now.has_fuel and history.now.dates == 0
  }
}
