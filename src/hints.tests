import random
import ./fixtures { at, short_journey }
import ./grid { Heading }

test "a hint goes as far as the next offer" {
  expect advise(History.new(short_journey())) == Advice.play([:walk(at("a7")), :offer(0)])
}

test "after a wasted date, a hint says how far to go back" {
  var history = History.new(short_journey())
  moves: List<Move> = [:walk(at("a7")), :offer(0), :walk(at("b5")), :offer(0), :step(:north)]
  for move in moves { _ = history.make(move) }
  expect advise(history) == Advice.undo(2)
}

test "hints lead to the pump from wherever random play has led" {
  set_time_limit(120s)
  seed = each(20..24)
  start = jam.generate(seed).start
  var rng = random.new(seed)
  for _ in 0..30 {
    var history = History.new(start), blunders = 8, hints = 0
    loop {
      if blunders > 0 and rng.below(3) == 0 {
        blunders -= 1
        for _ in 0..200 {
          move = if rng.below(3) == 0 {
            Move.offer(rng.below(12))
          } else {
            Move.step(Heading.all[rng.below(4)])
          }

          _ = history.make(move) catch _ { continue }
        }
      }

      match advise(history) {
        :play(moves) => for move in moves { _ = history.make(move) }
        :undo(count) => expect history.undo(count) and advise(history) is :play(_)
        :rest => break
      }

      hints += 1
      expect hints <= 13 + 3 + 8  // one for each date, each gate and each blunder
    }

    expect history.now.has_fuel and history.now.dates == 0
  }
}
