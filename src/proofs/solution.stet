// Why the courts' plans, one after another, solve the jam.
part of jam

// Whether these moves get fuel for your very last date, from this court and through the later ones.
spec fn wins(court: Court, later: [Stage], dates: Int, moves: [Move]) -> Bool {
  decreases moves.size

  move = moves.first() else return false
  rest = moves[1..]
  threshold = court.walls.threshold()
  match move {
    :step(_) => false  // A plan has none.
    :walk(tile) => can_walk(court, tile) and wins(after_step(court, tile), later, dates, rest)
    :offer(camel) => dates >= 1 and any landing: Tile {
      can_offer(court, camel, landing)
        and wins(after_offer(court, camel, landing), later, dates - 1, rest)
    }
    :to_gate => can_walk(court, threshold) and match later.first() {
      some(next) => wins(next.court, later[1..], dates, rest)
      none => wins(after_step(court, threshold), later, dates, rest)
    }
    :offer_to_majesty =>
      court.you == threshold and later.is_empty() and dates == 1 and rest.is_empty()
  }
}

spec fn is_won_by(journey: Journey, moves: [Move]) -> Bool {
  if journey.has_fuel { return moves.is_empty() and journey.dates == 0 }
  wins(journey.court, journey.stages[journey.stage + 1..], journey.dates, moves)
}

// As `wins`, for someone who has just gone to a gate.
spec fn wins_from_gate(later: [Stage], dates: Int, moves: [Move]) -> Bool {
  next = later.first() else return dates == 1 and moves == [Move.offer_to_majesty]
  dates >= 1 and wins(next.court, later[1..], dates, moves)
}

proof fn plan_wins(court: Court, legs: [Leg], par: Int, later: [Stage], kept: Int, rest: [Move]) {
  require court.you != court.walls.threshold(), leads_out(court, legs, par)
  require wins_from_gate(later, kept, rest)
  decreases legs.size
  claim wins(court, later, par + kept, as_moves(legs) + rest)

  moves = as_moves(legs) + rest
  if legs[0] is :walk(tile) and legs.size > 1 {
    plan_wins(after_step(court, tile), legs[1..], par, later, kept, rest)
  }

  if legs[0] is :offer(camel) {
    prove every landing: Tile {
      if can_offer(court, camel, landing)
          and leads_out(after_offer(court, camel, landing), legs[1..], par - 1) {
        wins(after_offer(court, camel, landing), later, par + kept - 1, moves[1..])
      }
    } by {
      plan_wins(after_offer(court, camel, landing), legs[1..], par - 1, later, kept, rest)
    }
  }
}

proof fn plans_win(drafts: [Draft], stages: [Stage]) {
  require stages.size == drafts.size
  require every i, draft in drafts {
    stages[i].court == draft.court
      and stages[i].par == draft.plan.dates
      and draft.court.you != draft.court.walls.threshold()
  }

  decreases drafts.size
  claim wins_from_gate(stages, stages.sum(stage => stage.par) + 1, all_moves(drafts))

  if drafts.first() is some(draft) {
    later = stages[1..]
    plans_win(drafts[1..], later)
    plan_wins(
      draft.court,
      draft.plan.legs,
      draft.plan.dates,
      later,
      later.sum(stage => stage.par) + 1,
      all_moves(drafts[1..]),
    )
    prove all_moves(drafts) == as_moves(draft.plan.legs) + all_moves(drafts[1..])
  }
}

spec fn all_moves(drafts: [Draft]) -> [Move] {
  drafts.flat_map(draft => as_moves(draft.plan.legs)) + [Move.offer_to_majesty]
}
