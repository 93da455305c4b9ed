// Finding your way on foot. Building a court does this about a million times, so it works on bits.
part proofs/ways

import ./court {
  Court, Lurch, after_step, can_step, is_at_rest, is_under, is_walk, max_side, slack, spares_camels,
  traffic_only_advanced, walk_goes_on, you_on,
}
import ./crossing { can_cross, can_stroll, cross_by_step }
import ./grid { Heading, Steps, Tile, distance }
import ./ground { Ground, ground_of, spare_steps, steps_are_fewest, way_goes_on, ways_are_shared }

// A set of tiles, with a number for each row and a bit for each column.
type Tiles { rows: [u16; max_side] = [0; max_side] }

fn Tiles.has(self, tile: Tile) -> Bool {
  0 <= tile.x < max_side and 0 <= tile.y < max_side and ((@rows[tile.y] >> tile.x) & 1) == 1
}

fn Tiles.flip(edit self, tile: Tile) {
  proved require 0 <= tile.x < max_side and 0 <= tile.y < max_side
  claim every other: Tile { @has(other) == ((old self).has(other) != (other == tile)) }

  @rows[tile.y] ^= u16(1) << tile.x
}

fn only(tile: Tile) -> Tiles {
  proved require 0 <= tile.x < max_side and 0 <= tile.y < max_side
  claim every other: Tile { result.has(other) == (other == tile) }

  var tiles = Tiles {}
  tiles.flip(tile)
  tiles
}

// The tiles that no camel or vehicle is on.
fn open_tiles(court: Court) -> Tiles {
  claim every tile: Tile { result.has(tile) == ground_of(court).is_open(tile) }

  var open = Tiles {}
  for y in 0..court.walls.height { open.rows[y] = u16((1 << court.walls.width) - 1) }
  for done, camel in court.camels {
    invariant every tile: Tile {
      open.has(tile) == (court.walls.enclose(tile) and not court.camels[..done].has(tile))
    }

    open.flip(camel)
  }

  for done, queue in court.queues {
    spec so_far = Ground { ..ground_of(court), queues: court.queues[..done] }

    // Flipping a tile always closes it, since nothing overlaps.
    invariant every tile: Tile { open.has(tile) == so_far.is_open(tile) }

    for back in 0..queue.length {
      invariant every tile: Tile {
        open.has(tile)
          == (so_far.is_open(tile)
            and not (is_under(tile, queue) and distance(tile, queue.head) < back))
      }

      open.flip(queue.head.toward(queue.heading, -back))
    }
  }

  open
}

// These tiles, and the open ones that are a step from them.
fn Tiles.spread(self, open: Tiles) -> Tiles {
  claim every tile: Tile {
    result.has(tile)
      == (open.has(tile) and any near: Tile { @has(near) and distance(near, tile) <= 1 })
  }

  var wider = Tiles {}
  for y, row in @rows { wider.rows[y] = row | (row <<% 1) | (row >> 1) }
  prove every x in 0..max_side {
    every y in 0..max_side {
      wider.has(Tile { x, y })
        == (@has(Tile { x, y }) or @has(Tile { x: x - 1, y }) or @has(Tile { x: x + 1, y }))
    }
  }

  spec sideways = wider
  for y in 1..max_side { wider.rows[y] |= @rows[y - 1] }
  for y in 1..max_side { wider.rows[y - 1] |= @rows[y] }
  prove every x in 0..max_side {
    every y in 0..max_side {
      wider.has(Tile { x, y })
        == (sideways.has(Tile { x, y }) or @has(Tile { x, y: y - 1 }) or @has(Tile { x, y: y + 1 }))
    }
  }

  spec around = wider
  for y, row in open.rows { wider.rows[y] &= row }
  prove every tile: Tile { wider.has(tile) == (around.has(tile) and open.has(tile)) }
  wider
}

// Everywhere that you could walk if the traffic stayed as it is.
pub type Reach { tiles: Tiles }
  claim any tile: Tile { @tiles.has(tile) }

pub fn Reach.of(court: Court) -> Reach {
  claim every tile: Tile { result.has(tile) == ground_of(court).joins(court.you, tile) }
  claim every tile: Tile {
    if can_step(court, tile) { result.has(tile) }
  }

  claim never panics
  claim terminates

  spec land = ground_of(court)
  open = open_tiles(court)
  var tiles = only(court.you)
  loop {
    // The set has your tile, and only tiles that you could walk to.
    invariant tiles.has(court.you)
    invariant every tile: Tile {
      if tiles.has(tile) { land.joins(court.you, tile) }
    }

    decreases max_weight - tiles.weight()

    wider = tiles.spread(open)
    proof more_tiles_weigh_more(tiles, wider)
    if wider == tiles {
      prove every tile: Tile {
        every steps: Steps {
          if land.joins_within(steps.count, court.you, tile) { tiles.has(tile) }
        }
      } by {
        no_way_leaves(tiles, land, steps.count, court.you, tile)
      }

      return Reach { tiles }
    }

    prove every tile: Tile {
      every near: Tile {
        if tiles.has(near) and distance(near, tile) == 1 and open.has(tile) {
          land.joins(court.you, tile)
        }
      }
    } by {
      way_goes_on(land, court.you, near, tile)
    }

    tiles = wider
  }
}

pub fn Reach.has(self, tile: Tile) -> Bool { @tiles.has(tile) }

// The first of its tiles in reading order, which is the same wherever in it you stand.
pub fn Reach.corner(self) -> Tile {
  claim @has(result)
  claim never panics

  y = @tiles.rows.find_where(row => row != 0) else panic("you stand somewhere")
  Tile { x: @tiles.rows[y].trailing_zeros(), y }
}

// The first step of a shortest way. It's none if you're there already, or can't get there.
fn first_step(court: Court, target: Tile) -> Heading? {
  spec land = ground_of(court)
  claim (result is not none) == (target != court.you and land.joins(court.you, target))
  claim if result is some(heading) {
    spec next = court.you.toward(heading)
    can_step(court, next)
      and (next == target or not can_step(court, target))
      and land.steps_between(target, next, max_weight)
        < land.steps_between(target, court.you, max_weight)
  }

  claim terminates

  if target == court.you or not Reach.of(court).has(target) { return none }
  open = open_tiles(court)
  var near = only(target)
  spec var steps = 0
  proof ways_are_shared(land, court.you, target, target)
  loop {
    // `near` is all that lies within `steps` of the target, and you are farther off than that.
    invariant is_all_within(near, land, steps, target) and not near.has(court.you)
    invariant 0 <= steps <= near.weight()
    invariant if can_step(court, target) { near == only(target) }
    decreases max_weight - near.weight()

    for heading in Heading.all {
      proof steps_are_fewest(land, target, court.you, max_weight, steps)
      proof steps_are_fewest(land, target, court.you.toward(heading), max_weight, steps)
      if near.has(court.you.toward(heading)) { return heading }
    }

    prove not near.has(court.you.toward(:north))
      and not near.has(court.you.toward(:east))
      and not near.has(court.you.toward(:south))
      and not near.has(court.you.toward(:west))
    spec nearer = near
    near = near.spread(open)
    proof one_step_farther(nearer, near, land, steps, target, court.you)
    spec steps += 1
  }
}

// Walks you toward a tile by a shortest way, for as long as there is one. Traffic that you were
// holding up may cut you off, so this looks again after each step.
pub fn walk_toward(edit court: Court, target: Tile) -> List<Lurch> {
  claim never panics
  claim terminates
  claim is_walk(old court, result, court)
  claim court.camels == (old court).camels
  claim traffic_only_advanced(old court, court) and spares_camels(old court, court)
  claim if is_at_rest(old court) { is_at_rest(court) }

  // You get there if it's one step, or if there's a way and you aren't holding up any traffic.
  claim if can_step(old court, target) {
    court.you == target and court == after_step(old court, target)
  }

  claim if can_stroll(old court, target) {
    court.you == target and court == you_on(old court, target)
  }

  // A walk never saves a date.
  claim every dates: Int {
    if can_cross(court, dates) { can_cross(old court, dates) }
  }

  var lurches = List<Lurch>()
  proof if can_step(court, target) { way_goes_on(ground_of(court), court.you, court.you, target) }
  while first_step(court, target) is some(heading) {
    // The lurches so far are those of the steps so far.
    invariant is_walk(old court, lurches, court)
    invariant if can_step(old court, target) {
      court == old court or (court.you == target and court == after_step(old court, target))
    }

    invariant if can_stroll(old court, target) {
      ground_of(court) == ground_of(old court) and can_stroll(court, target)
    }

    // Each step either lets some traffic roll, or brings you nearer.
    decreases (slack(court), ground_of(court).steps_between(target, court.you, max_weight))

    spec before = court
    rolled = court.step(heading) catch _ { panic("a way only crosses free tiles") }
    proof walk_goes_on(old court, lurches, before, rolled, court)
    prove every dates: Int {
      if can_cross(court, dates) { can_cross(before, dates) }
    } by {
      cross_by_step(before, court.you, dates)
    }

    proof if can_stroll(before, target) { stroll_goes_on(before, court.you, target) }
    lurches.append(rolled)
  }

  lurches
}
