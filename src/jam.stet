// Turns a seed into the three courts, with the moves that solve them.
import cores
import random
import ./builder { Brief }
import ./journey { Journey, Move, Stage }
import ./solver { Plan }

// The first court teaches the rules, so it can do without the trick.
const briefs = [
  Brief { width: 13, height: 9, par: 3, traffic: 42, needs_trick: false },
  Brief { width: 11, height: 8, par: 4, traffic: 33, needs_trick: true },
  Brief { width: 9, height: 7, par: 5, traffic: 25, needs_trick: true },
]

pub data Jam { start: Journey, solution: List<Move> }

pub fn generate(seed: Int) -> Jam {
  claim is_solution(result.start, result.solution)

  drafts = cores.map([0, 1, 2], number => {
    var rng = random.stream(seed, number)
    builder.build(briefs[number], briefs[number].height / 2, edit rng)
  })

  start = Journey.new(drafts.map(draft => Stage { court: draft.court, par: draft.plan.dates }))
  solution = drafts.flat_map(draft => moves_for(draft.plan)) + [Move.offer_to_majesty]

  if not is_solution(start, solution) { panic("the solver's moves don't solve this jam") }
  Jam { start, solution }
}

// A plan's moves, which end by going to the gate.
pub fn moves_for(plan: Plan) -> List<Move> {
  var moves = List<Move>()
  for leg in plan.legs {
    match leg {
      :walk(tile) => moves.push(:walk(tile))
      :offer(camel) => moves.push(:offer(camel))
    }
  }

  if moves.last() == Move.walk(plan.end.walls.threshold()) { _ = moves.pop() }
  moves + [Move.to_gate]
}

// Whether these moves are all allowed, and get you fuel in return for your very last date.
fn is_solution(start: Journey, moves: [Move]) -> Bool {
  var journey = copy start
  for move in moves {
    _ = journey.make(move) catch _ { return false }
  }

  journey.has_fuel and journey.dates == 0
}
