// Works out what a player who is stuck should do next.
import ./history { History }
import ./jam
import ./journey { Journey, Move }
import ./solver

// `play` has the moves up to the next offer or gate.
pub type Advice = play(List<Move>) | undo(Int) | rest

pub fn advise(history: History) -> Advice {
  if history.now.has_fuel { return :rest }
  if next_moves(history.now) is some(moves) { return :play(moves) }

  for index, earlier in reverse history.past {
    later = history.past.get(index + 1) else history.now
    if not is_just_a_stroll(earlier, later) and next_moves(earlier) is not none {
      return :undo(history.past.size - index)
    }
  }

  panic("a jam can be solved from its start")
}

// It's none if Her Majesty can no longer be reached with a date in hand.
fn next_moves(journey: Journey) -> List<Move>? {
  if journey.allowance() < 0 { return none }
  if journey.is_beside_majesty() { return [:offer_to_majesty] }

  var moves = jam.moves_for(try solver.solve(journey.court, journey.allowance()))
  if moves.find_where(move => move is :offer(_)) is some(offer) { moves.truncate(offer + 1) }
  moves
}

// Whether a move changed only where you stand. Then it didn't spoil anything, and needs no search.
fn is_just_a_stroll(before: Journey, after: Journey) -> Bool {
  before.stage == after.stage
    and before.dates == after.dates
    and before.court.queues == after.court.queues
    and before.court.camels == after.court.camels
}
