// Turns a seed into the three courts, with the moves that solve them.
part proofs/solution

import cores
import random
import ./builder { Brief, Draft }
import ./court { Court, after_offer, after_step, can_offer }
import ./crossing { can_walk }
import ./grid { Tile }
import ./journey { Journey, Move, Stage }
import ./solver { Leg, Plan, leads_out }

// The first court teaches the rules, so it can do without the trick.
const briefs = [
  Brief { width: 13, height: 9, par: 3, traffic: 42, needs_trick: false },
  Brief { width: 11, height: 8, par: 4, traffic: 33, needs_trick: true },
  Brief { width: 9, height: 7, par: 5, traffic: 25, needs_trick: true },
]

pub data Jam { start: Journey, solution: List<Move> }

pub fn generate(seed: Int) -> Jam {
  // Every jam can be solved, with one date left for Her Majesty.
  claim is_solution(result.start, result.solution)
  claim result.start.is_fair()

  // There are three courts, each smaller than the one before.
  spec stages = result.start.stages
  claim stages.size == 3 and every later in 1..3 {
    stages[later].court.walls.width < stages[later - 1].court.walls.width
      and stages[later].court.walls.height < stages[later - 1].court.walls.height
  }

  // A camel holds up every queue, and there are no more of them than have names and colours.
  claim every stage in stages {
    builder.is_held_by_camels(stage.court) and stage.court.queues.size <= builder.max_queues
  }

  drafts = cores.map([0, 1, 2], number => {
    var rng = random.stream(seed, number)
    builder.build(briefs[number], briefs[number].height / 2, edit rng)
  })

  start = Journey.new(drafts.map(draft => Stage { court: draft.court, par: draft.plan.dates }))
  solution = drafts.flat_map(draft => moves_for(draft.plan)) + [Move.offer_to_majesty]

  prove every draft in drafts { moves_for(draft.plan) == as_moves(draft.plan.legs) }
  proof plans_win(drafts, start.stages)
  Jam { start, solution }
}

spec fn as_move(leg: Leg) -> Move {
  match leg {
    :walk(tile) => :walk(tile)
    :offer(camel) => :offer(camel)
  }
}

// The last leg is a walk to the threshold, so `to_gate` takes its place.
pub spec fn as_moves(legs: [Leg]) -> [Move] {
  decreases legs.size
  claim result.size == max(legs.size, 1) and result.last() == Move.to_gate
  claim every i in 0..legs.size - 1 { result[i] == as_move(legs[i]) }

  if legs.size <= 1 { [Move.to_gate] } else { [as_move(legs[0])] + as_moves(legs[1..]) }
}

// A plan's moves, which end by going to the gate.
pub fn moves_for(plan: Plan) -> List<Move> {
  claim if plan.legs.is_empty() or plan.legs.last() == Leg.walk(plan.end.walls.threshold()) {
    result == as_moves(plan.legs)
  }

  var moves = List<Move>()
  for done, leg in plan.legs {
    invariant moves.size == done and every i in 0..done { moves[i] == as_move(plan.legs[i]) }

    match leg {
      :walk(tile) => moves.push(:walk(tile))
      :offer(camel) => moves.push(:offer(camel))
    }
  }

  if moves.last() == Move.walk(plan.end.walls.threshold()) { _ = moves.pop() }
  moves + [Move.to_gate]
}

// Whether these moves are all allowed, and get you fuel in return for your very last date.
fn is_solution(start: Journey, moves: [Move]) -> Bool {
  claim if is_won_by(start, moves) { result }
  claim never panics
  claim terminates

  var journey = copy start
  for done, move in moves {
    invariant if is_won_by(start, moves) { is_won_by(journey, moves[done..]) }

    prove moves[done..][1..] == moves[done + 1..]
    _ = journey.make(move) catch _ { return false }
  }

  journey.has_fuel and journey.dates == 0
}
