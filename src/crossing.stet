// What it means for a court to be solvable, whatever the solver may think. Only claims use this.
import ./court { Court, after_offer, after_step, can_offer, can_step, is_parked, you_on }
import ./grid { Steps, Tile, distance }
import ./ground { empty_ground_joins, ground_of }

pub spec fn can_cross_within(moves: Int, court: Court, dates: Int) -> Bool {
  decreases max(moves, 0)
  claim if result { dates >= 0 }

  if dates < 0 { return false }
  if court.you == court.walls.threshold() { return true }
  moves > 0 and any tile: Tile {
    (can_step(court, tile) and can_cross_within(moves - 1, after_step(court, tile), dates))
      or any camel in 0..court.camels.size {
        can_offer(court, camel, tile)
          and can_cross_within(moves - 1, after_offer(court, camel, tile), dates - 1)
      }
  }
}

// Whether some steps, and at most this many offers, would bring you to the threshold.
pub spec fn can_cross(court: Court, dates: Int) -> Bool {
  opaque

  claim if result { dates >= 0 }

  any moves: Steps { can_cross_within(moves.count, court, dates) }
}

// Whether this many dates will get you through, and no fewer.
pub spec fn is_par(court: Court, par: Int) -> Bool {
  every dates: Int { can_cross(court, dates) == (dates >= par) }
}

proof fn any_play_crosses(moves: Int, court: Court, dates: Int) {
  require can_cross_within(moves, court, dates)
  claim can_cross(court, dates)
}

pub proof fn cross_by_staying(court: Court, dates: Int) {
  claim if court.you == court.walls.threshold() and dates >= 0 { can_cross(court, dates) }
}

pub proof fn cross_by_step(court: Court, tile: Tile, dates: Int) {
  require can_step(court, tile)
  claim if can_cross(after_step(court, tile), dates) { can_cross(court, dates) }

  prove every moves: Steps {
    if can_cross_within(moves.count, after_step(court, tile), dates) { can_cross(court, dates) }
  } by {
    any_play_crosses(max(moves.count, 0) + 1, court, dates)
  }
}

pub proof fn cross_by_offer(court: Court, camel: Int, tile: Tile, dates: Int) {
  require can_offer(court, camel, tile)
  claim if can_cross(after_offer(court, camel, tile), dates - 1) { can_cross(court, dates) }

  prove every moves: Steps {
    if can_cross_within(moves.count, after_offer(court, camel, tile), dates - 1) {
      can_cross(court, dates)
    }
  } by {
    any_play_crosses(max(moves.count, 0) + 1, court, dates)
  }
}

// Whether you can walk to this tile, and no wheel would turn on the way.
pub spec fn can_stroll(court: Court, tile: Tile) -> Bool {
  is_parked(court) and ground_of(court).joins(court.you, tile)
}

// Whether a walk to this tile is sure to get there, with the same effect as one long step.
pub spec fn can_walk(court: Court, tile: Tile) -> Bool {
  can_step(court, tile) or (tile != court.you and can_stroll(court, tile))
}

pub proof fn cross_by_stroll(court: Court, tile: Tile, dates: Int) {
  require can_stroll(court, tile)
  claim if can_cross(you_on(court, tile), dates) { can_cross(court, dates) }

  prove every steps: Steps {
    if ground_of(court).joins_within(steps.count, court.you, tile)
        and can_cross(you_on(court, tile), dates) {
      can_cross(court, dates)
    }
  } by {
    cross_by_steps(steps.count, court, tile, dates)
  }
}

proof fn cross_by_steps(steps: Int, court: Court, tile: Tile, dates: Int) {
  require is_parked(court), ground_of(court).joins_within(steps, court.you, tile)
  require can_cross(you_on(court, tile), dates)
  decreases max(steps, 0)
  claim can_cross(court, dates)

  prove every via: Tile {
    if steps > 0
        and distance(via, tile) == 1
        and ground_of(court).joins_within(steps - 1, court.you, via) {
      can_cross(court, dates)
    }
  } by {
    prove after_step(you_on(court, via), tile) == you_on(court, tile)
    cross_by_step(you_on(court, via), tile, dates)
    cross_by_steps(steps - 1, court, via, dates)
  }
}

pub proof fn cross_empty_court(court: Court, dates: Int) {
  require court.camels.is_empty(), court.queues.is_empty(), dates >= 0
  claim can_cross(court, dates)

  threshold = court.walls.threshold()
  empty_ground_joins(ground_of(court), court.you, threshold)
  cross_by_stroll(court, threshold, dates)
}
