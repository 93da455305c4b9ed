// Which tiles you could walk between if the traffic stayed as it is. Only claims use this.
import ./court { Court, Queue, Walls, is_under }
import ./grid { Steps, Tile, distance }

// A court without you in it.
pub spec data Ground { walls: Walls, camels: List<Tile>, queues: List<Queue> }

pub spec fn ground_of(court: Court) -> Ground {
  Ground { walls: court.walls, camels: court.camels, queues: court.queues }
}

pub spec fn Ground.is_open(self, tile: Tile) -> Bool {
  @walls.enclose(tile)
    and not @camels.has(tile)
    and every queue in @queues { not is_under(tile, queue) }
}

// Whether at most this many steps, all on open tiles, lead from one tile to the other.
pub spec fn Ground.joins_within(self, steps: Int, from: Tile, to: Tile) -> Bool {
  decreases max(steps, 0)
  claim if result { @is_open(from) and @is_open(to) }

  if not @is_open(to) { return false }
  from == to
    or (steps > 0 and any via: Tile {
      distance(via, to) == 1 and @joins_within(steps - 1, from, via)
    })
}

pub spec fn Ground.joins(self, from: Tile, to: Tile) -> Bool {
  opaque

  claim if result { @is_open(from) and @is_open(to) }

  any steps: Steps { @joins_within(steps.count, from, to) }
}

// The fewest steps from one tile to the other, or `limit` if that's less.
pub spec fn Ground.steps_between(self, from: Tile, to: Tile, limit: Int) -> Int {
  decreases max(limit, 0)
  claim 0 <= result <= max(limit, 0)

  if limit <= 0 { return 0 }
  if @joins_within(limit - 1, from, to) { @steps_between(from, to, limit - 1) } else { limit }
}

pub proof fn steps_are_fewest(ground: Ground, from: Tile, to: Tile, limit: Int, steps: Int) {
  require 0 <= steps < limit
  decreases limit
  claim ground.joins_within(steps, from, to) == (ground.steps_between(from, to, limit) <= steps)

  if ground.joins_within(steps, from, to) { spare_steps(ground, steps, limit - 1, from, to) }
  if steps < limit - 1 { steps_are_fewest(ground, from, to, limit - 1, steps) }
}

pub proof fn spare_steps(ground: Ground, steps: Int, more: Int, from: Tile, to: Tile) {
  require ground.joins_within(steps, from, to), steps <= more
  decreases max(steps, 0)
  claim ground.joins_within(more, from, to)

  prove every via: Tile {
    if steps > 0 and ground.joins_within(steps - 1, from, via) {
      ground.joins_within(more - 1, from, via)
    }
  } by {
    spare_steps(ground, steps - 1, more - 1, from, via)
  }
}

pub proof fn any_way_joins(ground: Ground, steps: Int, from: Tile, to: Tile) {
  require ground.joins_within(steps, from, to)
  claim ground.joins(from, to)
}

pub proof fn way_goes_on(ground: Ground, from: Tile, via: Tile, to: Tile) {
  require ground.joins(from, via), distance(via, to) == 1, ground.is_open(to)
  claim ground.joins(from, to)

  prove every steps: Steps {
    if ground.joins_within(steps.count, from, via) { ground.joins(from, to) }
  } by {
    any_way_joins(ground, max(steps.count, 0) + 1, from, to)
  }
}

// Two tiles that are joined are joined to the same others, and in both directions.
pub proof fn ways_are_shared(ground: Ground, a: Tile, b: Tile, other: Tile) {
  require ground.joins(a, b)
  claim ground.joins(b, a)
  claim ground.joins(other, a) == ground.joins(other, b)

  prove every steps: Steps {
    if ground.joins_within(steps.count, a, b) {
      ground.joins(b, a) and ground.joins(other, a) == ground.joins(other, b)
    }
  } by {
    shared_within(ground, steps.count, a, b, other)
  }
}

proof fn shared_within(ground: Ground, steps: Int, a: Tile, b: Tile, other: Tile) {
  require ground.joins_within(steps, a, b)
  decreases max(steps, 0)
  claim ground.joins(other, a) == ground.joins(other, b)

  prove every via: Tile {
    if steps > 0 and distance(via, b) == 1 and ground.joins_within(steps - 1, a, via) {
      ground.joins(other, a) == ground.joins(other, b)
    }
  } by {
    shared_within(ground, steps - 1, a, via, other)
    if ground.joins(other, via) { way_goes_on(ground, other, via, b) }
  }
}

pub proof fn empty_ground_joins(ground: Ground, from: Tile, to: Tile) {
  require ground.camels.is_empty(), ground.queues.is_empty()
  require ground.walls.enclose(from), ground.walls.enclose(to)
  decreases distance(from, to)
  claim ground.joins(from, to)

  if from != to {
    via = if to.x != from.x {
      Tile { ..to, x: to.x + (from.x - to.x).sign() }
    } else {
      Tile { ..to, y: to.y + (from.y - to.y).sign() }
    }

    empty_ground_joins(ground, from, via)
    way_goes_on(ground, from, via, to)
  }
}
