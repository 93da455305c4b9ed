// Works out what a player who is stuck should do next.
import ./history { History }
import ./jam
import ./journey { Journey, Move }
import ./solver { Plan, leads_out }

// `play` has the moves up to the next offer or gate.
pub type Advice = play(List<Move>) | undo(Int) | rest

pub fn advise(history: History) -> Advice {
  claim never panics
  claim (result is :rest) == history.now.has_fuel

  // You're only sent back if the jam can't be won from here, and then to where it can.
  claim (result is :undo(_)) == not (history.now.has_fuel or history.now.can_be_won())
  claim if result is :undo(count) and history.now.is_fair() {
    1 <= count <= history.past.size and history.past[history.past.size - count].can_be_won()
  }

  claim if result is :play(moves) { is_sound(history.now, moves) }

  if history.now.has_fuel { return :rest }
  if next_moves(history.now) is some(moves) { return :play(moves) }

  for index in reverse 1..history.past.size {
    earlier = history.past[index]
    later = history.past.get(index + 1) else history.now
    if not is_just_a_stroll(earlier, later) and next_moves(earlier) is not none {
      return :undo(history.past.size - index)
    }
  }

  :undo(history.past.size)  // A jam can be solved from its start, so that needs no search.
}

// Whether these moves buy the fuel, or else begin a way through this court that you can afford.
spec fn is_sound(journey: Journey, moves: [Move]) -> Bool {
  if journey.is_beside_majesty() {
    return moves == [Move.offer_to_majesty] and journey.dates >= 1
  }

  moves.size > 0 and any plan: Plan {
    leads_out(journey.court, plan.legs, plan.dates)
      and plan.dates <= journey.exact_allowance()
      and moves.is_prefix_of(jam.as_moves(plan.legs))
  }
}

// It's none if Her Majesty can no longer be reached with a date in hand.
fn next_moves(journey: Journey) -> List<Move>? {
  claim (result is not none) == journey.can_be_won()
  claim if result is some(moves) { is_sound(journey, moves) }

  if journey.allowance() < 0 { return none }
  if journey.is_beside_majesty() { return [:offer_to_majesty] }

  var moves = jam.moves_for(try solver.solve(journey.court, journey.allowance()))
  if moves.find_where(move => move is :offer(_)) is some(offer) { moves.truncate(offer + 1) }
  moves
}

// Whether a move changed only where you stand. Then it didn't spoil anything, and needs no search.
fn is_just_a_stroll(before: Journey, after: Journey) -> Bool {
  before.stage == after.stage
    and before.dates == after.dates
    and before.court.queues == after.court.queues
    and before.court.camels == after.court.camels
}
