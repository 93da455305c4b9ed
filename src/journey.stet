// The way from the first court to the pump, and what each move costs.
import ./court {
  Court, Lurch, Obstacle, after_offer, after_step, can_offer, can_step, is_at_rest, is_offer,
  is_step, is_walk, spares_camels, traffic_only_advanced,
}
import ./crossing { can_cross, can_walk, cross_by_offer, cross_by_step, is_par }
import ./grid { Heading, Tile, distance }
import ./walking { Reach, walk_toward }

// A court as you find it, and the fewest dates that will get you through it.
pub data Stage { court: Court, par: Size }

// `to_gate` walks to the gate and through it, or in the last court, up to Her Majesty.
pub type Move = step(Heading) | walk(Tile) | to_gate | offer(Int) | offer_to_majesty

pub type Refusal =
  | blocked(Obstacle)
  | blocked_by_majesty
  | no_way(Tile)
  | already_there
  | out_of_reach(Int)
  | far_from_majesty
  | no_dates
  | journey_over

pub type Journey {
  pub readonly stages: Frozen<List<Stage>>,  // shared with the journeys that are kept for undo
  pub readonly stage: Size = 0,
  pub readonly court: Court,
  pub readonly dates: Size,
  pub readonly has_fuel: Bool = false,
}
  claim @stage < @stages.size
  claim @stages.sum(stage => stage.par) < Int.max_value()
  // Between moves, all traffic is at rest.
  claim is_at_rest(@court) and every stage in @stages { is_at_rest(stage.court) }
  // However you play, you never have a date to spare, so the one that buys fuel is your last.
  claim if @is_fair() { not can_cross(@court, @exact_allowance() - 1) }
  claim if @is_fair() and @has_fuel { @dates == 0 }

// Whether each court takes just the dates that its par says. That's true of every seeded jam.
pub spec fn Journey.is_fair(self) -> Bool {
  every stage in @stages { is_par(stage.court, stage.par) }
}

// As `allowance`, but it can't overflow.
pub spec fn Journey.exact_allowance(self) -> Int {
  @dates - @stages[@stage + 1..].sum(stage => stage.par) - 1
}

// Whether you could get through this court, and still pay for the later ones and for Her Majesty.
pub spec fn Journey.can_be_won(self) -> Bool { can_cross(@court, @exact_allowance()) }

pub spec fn Journey.is_at_start(self) -> Bool {
  @stage == 0 and @has_just_arrived() and @exact_allowance() == @stages[0].par
}

pub spec fn Journey.has_just_arrived(self) -> Bool {
  @court == @stages[@stage].court and not @has_fuel
}

pub fn Journey.new(take stages: List<Stage>) -> Journey {
  require stages.size > 0
  proved require every stage in stages { is_at_rest(stage.court) }
  claim result.dates == (old stages).sum(stage => stage.par) + 1 and not result.has_fuel
  claim result.stages == stages and result.is_at_start()

  Journey {
    court: stages[0].court,
    dates: stages.sum(stage => stage.par) + 1,
    stages: Frozen.of(stages),
  }
}

pub fn Journey.is_in_last_court(self) -> Bool { @stage == @stages.size - 1 }

fn Journey.is_on_threshold(self) -> Bool { @court.you == @court.walls.threshold() }

// Her Majesty reclines in the last gate.
pub fn Journey.is_beside_majesty(self) -> Bool { @is_in_last_court() and @is_on_threshold() }

// What you can spend in this court, and still have enough for the later ones and for Her Majesty.
// It's negative once you've spent too many.
pub fn Journey.allowance(self) -> Int {
  claim result == @exact_allowance()

  @dates - @stages[@stage + 1..].sum(stage => stage.par) - 1
}

// Whether this move, with just these lurches, is all that happened in the courts.
pub spec fn is_true_account(before: Journey, move: Move, lurches: [Lurch], after: Journey) -> Bool {
  if after.stage == before.stage {
    return match move {
      :step(heading) => is_step(before.court, lurches, after.court)
        and after.court.you == before.court.you.toward(heading)
      :walk(_) | :to_gate => is_walk(before.court, lurches, after.court)
      :offer(camel) => is_offer(before.court, camel, lurches, after.court)
      :offer_to_majesty => lurches.is_empty() and after.court == before.court
    }
  }

  // You only leave a court by its gate, and you find the next one as it was built.
  after.stage == before.stage + 1
    and after.court == after.stages[after.stage].court
    and match move {
      :step(heading) => heading is :east and lurches.is_empty() and before.is_on_threshold()
      :to_gate => any left: Court {
        is_walk(before.court, lurches, left) and left.you == before.court.walls.threshold()
      }
      :walk(_) | :offer(_) | :offer_to_majesty => false
    }
}

// Makes a move and returns the lurches that it caused in the court where it began, or fails with a
// Refusal.
pub fn Journey.make(edit self, move: Move) -> List<Lurch> {
  claim never panics
  claim terminates
  claim if fails { self == old self }

  // An offer costs one date, and nothing else costs any.
  claim if succeeds {
    @dates == old @dates - if move is :offer(_) | :offer_to_majesty { 1 } else { 0 }
  }

  // Fuel comes from a date that's given to Her Majesty, from beside her, and she never refuses one.
  claim @has_fuel
    == (old @has_fuel
      or (move is :offer_to_majesty
        and old @dates >= 1
        and old @stage == @stages.size - 1
        and (old @court).you
          == Tile { x: (old @court).walls.width - 1, y: (old @court).walls.gate_row }))

  // The date that you pay for a camel brings it one step, up to you.
  claim if succeeds and move is :offer(camel) {
    distance(@court.camels[camel], (old @court).camels[camel]) == 1
      and distance(@court.camels[camel], @court.you) == 1
  }

  // Whatever the move, queues only advance, and never over a camel. Only a date moves a camel.
  claim if @stage == old @stage {
    traffic_only_advanced(old @court, @court)
      and spares_camels(old @court, @court)
      and @court.camels.size == (old @court).camels.size
      and every camel, seat in (old @court).camels {
        move == Move.offer(camel) or @court.camels[camel] == seat
      }
  }

  claim if succeeds { is_true_account(old self, move, result, self) }

  // Nothing refuses a step onto a vacant tile, a walk that no traffic could cut off, or an offer to
  // a camel in reach.
  spec before = old @court
  spec threshold = before.walls.threshold()
  claim if not old @has_fuel
      and move is :step(heading)
      and can_step(before, before.you.toward(heading)) {
    succeeds and @court == after_step(before, before.you.toward(heading))
  }

  claim if not old @has_fuel and move is :walk(tile) and can_walk(before, tile) {
    succeeds and @court == after_step(before, tile)
  }

  claim if not old @has_fuel and move is :to_gate and can_walk(before, threshold) {
    succeeds
      and if (old self).is_in_last_court() {
        @court == after_step(before, threshold)
      } else {
        @stage == old @stage + 1
      }
  }

  claim if not old @has_fuel and move is :offer(camel) and old @dates >= 1 {
    every landing: Tile {
      if can_offer(before, camel, landing) {
        succeeds and @court == after_offer(before, camel, landing)
      }
    }
  }

  // No court is skipped.
  claim @stages == old @stages and old @stage <= @stage <= old @stage + 1

  if @has_fuel { fail Refusal.journey_over }
  match move {
    :step(heading) => @step(heading)
    :walk(tile) => @walk(tile)
    :to_gate => @go_to_gate()
    :offer(camel) => @offer(camel)
    :offer_to_majesty => @offer_to_majesty()
  }
}

fn Journey.step(edit self, heading: Heading) -> List<Lurch> {
  if heading is :east and @is_on_threshold() {
    if @is_in_last_court() { fail Refusal.blocked_by_majesty }
    @enter_next_court()
    return []
  }

  lurches = @court.step(heading) catch obstacle { fail Refusal.blocked(obstacle) }
  proof cross_by_step(old @court, @court.you, (old self).exact_allowance() - 1)
  lurches
}

fn Journey.walk(edit self, tile: Tile) -> List<Lurch> {
  if tile == @court.you { fail Refusal.already_there }
  if @court.obstacle_at(tile) is some(obstacle) { fail Refusal.blocked(obstacle) }
  if not Reach.of(@court).has(tile) { fail Refusal.no_way(tile) }
  walk_toward(edit @court, tile)
}

fn Journey.go_to_gate(edit self) -> List<Lurch> {
  threshold = @court.walls.threshold()
  if @is_beside_majesty() { fail Refusal.blocked_by_majesty }
  if not Reach.of(@court).has(threshold) { fail Refusal.no_way(threshold) }
  lurches = walk_toward(edit @court, threshold)
  if @is_on_threshold() and not @is_in_last_court() { @enter_next_court() }
  lurches
}

fn Journey.enter_next_court(edit self) {
  require not @is_in_last_court()
  proved require @is_on_threshold()

  @stage += 1
  @court = @stages[@stage].court
}

fn Journey.offer(edit self, camel: Int) -> List<Lurch> {
  if @dates == 0 { fail Refusal.no_dates }
  lurches = @court.tempt(camel) catch _ { fail Refusal.out_of_reach(camel) }
  proof cross_by_offer(old @court, camel, @court.camels[camel], (old self).exact_allowance() - 1)
  @dates -= 1
  lurches
}

fn Journey.offer_to_majesty(edit self) -> List<Lurch> {
  if not @is_beside_majesty() { fail Refusal.far_from_majesty }
  if @dates == 0 { fail Refusal.no_dates }
  @dates -= 1
  @has_fuel = true
  []
}
