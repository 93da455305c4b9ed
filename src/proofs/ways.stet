// Why spreading a set of tiles finds every way, and comes to an end.
part of walking

const max_weight = max_side << max_side

// A number that grows whenever a tile is added.
spec fn Tiles.weight(self) -> Int {
  opaque

  claim 0 <= result < max_weight

  @rows.sum()
}

proof fn more_tiles_weigh_more(fewer: Tiles, more: Tiles) {
  require every tile: Tile {
    if fewer.has(tile) { more.has(tile) }
  }

  claim fewer == more or fewer.weight() < more.weight()

  prove every y in 0..max_side { fewer.rows[y] <= more.rows[y] } by {
    prove every x in 0..max_side { ((fewer.rows[y] >> x) & 1) <= ((more.rows[y] >> x) & 1) } by {
      prove if fewer.has(Tile { x, y }) { more.has(Tile { x, y }) }
    }
  }
}

spec fn is_all_within(tiles: Tiles, land: Ground, steps: Int, from: Tile) -> Bool {
  every tile: Tile { tiles.has(tile) == land.joins_within(steps, from, tile) }
}

proof fn one_step_farther(
  near: Tiles,
  wider: Tiles,
  land: Ground,
  steps: Int,
  from: Tile,
  goal: Tile,
) {
  require steps >= 0, is_all_within(near, land, steps, from)
  require land.joins(from, goal), not near.has(goal)
  require every tile: Tile {
    wider.has(tile)
      == (land.is_open(tile) and any via: Tile { near.has(via) and distance(via, tile) <= 1 })
  }

  claim is_all_within(wider, land, steps + 1, from)
  claim near.weight() < wider.weight()

  prove near.has(from)

  prove every tile: Tile {
    if near.has(tile) { land.joins_within(steps + 1, from, tile) }
  } by {
    spare_steps(land, steps, steps + 1, from, tile)
  }

  more_tiles_weigh_more(near, wider)
  prove every way: Steps {
    if land.joins_within(way.count, from, goal) { wider != near }
  } by {
    no_way_leaves(near, land, way.count, from, goal)
  }
}

// If no step leads out of a set of tiles, then no way does.
proof fn no_way_leaves(tiles: Tiles, land: Ground, steps: Int, from: Tile, to: Tile) {
  require every a: Tile {
    every b: Tile {
      if tiles.has(a) and distance(a, b) == 1 and land.is_open(b) { tiles.has(b) }
    }
  }

  require tiles.has(from), land.joins_within(steps, from, to)
  decreases max(steps, 0)
  claim tiles.has(to)

  prove every via: Tile {
    if steps > 0 and land.joins_within(steps - 1, from, via) { tiles.has(via) }
  } by {
    no_way_leaves(tiles, land, steps - 1, from, via)
  }
}

proof fn stroll_goes_on(court: Court, next: Tile, target: Tile) {
  require can_stroll(court, target), can_step(court, next)
  claim ground_of(after_step(court, next)) == ground_of(court)
  claim can_stroll(after_step(court, next), target)

  land = ground_of(court)
  ways_are_shared(land, court.you, target, next)
  way_goes_on(land, target, court.you, next)
  ways_are_shared(land, target, next, next)
}
