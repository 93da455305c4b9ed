// Why no plan is cheaper: wherever one move leads from a node that's done with, another node is
// there already, give or take a stroll.
part of solver

// Whether a stroll, which may have no steps, would turn one court into the other.
spec fn is_alike(court: Court, other: Court) -> Bool {
  other == court or (ground_of(other) == ground_of(court) and can_stroll(court, other.you))
}

proof fn likeness_is_shared(a: Court, b: Court, other: Court) {
  require is_alike(a, b)
  claim is_alike(a, other) == is_alike(b, other)

  if a != b {
    land = ground_of(a)
    ways_are_shared(land, a.you, b.you, other.you)
  }
}

spec fn is_found(nodes: [Node], court: Court, dates: Int) -> Bool {
  opaque

  any node in nodes { node.dates <= dates and is_alike(node.court, court) }
}

spec fn steps_are_found(nodes: [Node], court: Court, dates: Int) -> Bool {
  every tile: Tile {
    if can_step(court, tile) { is_found(nodes, after_step(court, tile), dates) }
  }
}

spec fn offer_is_found(nodes: [Node], court: Court, camel: Int, landing: Tile, dates: Int) -> Bool {
  every other: Court {
    if is_alike(court, other) and can_offer(other, camel, landing) {
      is_found(nodes, after_offer(other, camel, landing), dates)
    }
  }
}

spec fn offers_are_found(nodes: [Node], court: Court, camel: Int, dates: Int) -> Bool {
  every landing: Tile { offer_is_found(nodes, court, camel, landing, dates) }
}

proof fn four_sides_are_all(nodes: [Node], court: Court, camel: Int, dates: Int) {
  require 0 <= camel < court.camels.size
  require every i in 0..4 {
    offer_is_found(nodes, court, camel, court.camels[camel].toward(Heading.all[i]), dates)
  }

  claim offers_are_found(nodes, court, camel, dates)
}

// Whether there's nothing more to try, if you come to this court having spent `dates`.
spec fn is_done(nodes: [Node], court: Court, dates: Int, max_dates: Int) -> Bool {
  opaque

  (every other: Court {
    if is_alike(court, other) {
      other.you != other.walls.threshold() and steps_are_found(nodes, other, dates)
    }
  })
    and (dates >= max_dates
      or every camel in 0..court.camels.size { offers_are_found(nodes, court, camel, dates + 1) })
}

proof fn stays_done(
  nodes: [Node],
  more: [Node],
  court: Court,
  dates: Int,
  later: Int,
  max_dates: Int,
) {
  require nodes.is_prefix_of(more), dates <= later
  claim if is_done(nodes, court, dates, max_dates) { is_done(more, court, later, max_dates) }
}

proof fn done_alike(nodes: [Node], a: Court, b: Court, dates: Int, max_dates: Int) {
  require is_alike(a, b)
  claim is_done(nodes, a, dates, max_dates) == is_done(nodes, b, dates, max_dates)

  prove every other: Court { is_alike(a, other) == is_alike(b, other) } by {
    likeness_is_shared(a, b, other)
  }
}

// Steps only need nodes of their own while you're holding up traffic.
proof fn becomes_done(nodes: [Node], index: Int, court: Court, dates: Int, max_dates: Int) {
  require is_unfinished(nodes, index, court), nodes[index].dates == dates, not is_way_out(court)
  require is_parked(court) or steps_are_found(nodes, court, dates)
  require dates >= max_dates
    or every camel in 0..court.camels.size { offers_are_found(nodes, court, camel, dates + 1) }
  claim is_done(nodes, court, dates, max_dates)

  if is_parked(court) {
    any_way_joins(ground_of(court), 0, court.you, court.you)
    prove every other: Court {
      every tile: Tile {
        if is_alike(court, other) and can_step(other, tile) {
          is_alike(court, after_step(other, tile))
        }
      }
    } by {
      way_goes_on(ground_of(court), court.you, other.you, tile)
      prove after_step(other, tile) == you_on(other, tile)
    }
  }

  unfold is_done(nodes, court, dates, max_dates)
}

// Whether only camels, queues' heads and you have moved.
spec fn is_variation(start: Court, court: Court) -> Bool {
  traffic_only_advanced(start, court) and court.camels.size == start.camels.size
}

spec fn tile_number(walls: Walls, tile: Tile) -> Int { tile.y * walls.width + tile.x }

spec fn is_fingerprint(numbers: [Int], court: Court, you: Tile) -> Bool {
  numbers.size == court.camels.size + court.queues.size + 1
    and (every i, camel in court.camels { numbers[i] == tile_number(court.walls, camel) })
    and (every i, queue in court.queues {
      numbers[court.camels.size + i] == tile_number(court.walls, queue.head)
    })
    and numbers[numbers.size - 1] == tile_number(court.walls, you)
}

proof fn fingerprints_differ(start: Court, numbers: [Int], a: Court, b: Court) {
  require is_variation(start, a), is_fingerprint(numbers, a, a.you)
  require is_variation(start, b), is_fingerprint(numbers, b, b.you)
  claim a == b
}

spec fn stands_for(numbers: [Int], start: Court, court: Court) -> Bool {
  opaque

  is_variation(start, court) and is_fingerprint(numbers, court, court.you)
}

spec fn Search.seen_are_done(self, start: Court, dates: Int, max_dates: Int) -> Bool {
  every numbers in @seen {
    every court: Court {
      if stands_for(numbers, start, court) { is_done(@nodes, court, dates, max_dates) }
    }
  }
}

spec fn others_are_done(nodes: [Node], waiting: [Int], later: [Int], max_dates: Int) -> Bool {
  every index, node in nodes {
    waiting.has(index) or later.has(index) or is_done(nodes, node.court, node.dates, max_dates)
  }
}

proof fn all_stay_done(nodes: [Node], more: [Node], dates: Int, later: Int, max_dates: Int) {
  require nodes.is_prefix_of(more), dates <= later
  claim every court: Court {
    if is_done(nodes, court, dates, max_dates) { is_done(more, court, later, max_dates) }
  } by {
    stays_done(nodes, more, court, dates, later, max_dates)
  }

  claim every node in nodes {
    if is_done(nodes, node.court, node.dates, max_dates) {
      is_done(more, node.court, node.dates, max_dates)
    }
  } by {
    stays_done(nodes, more, node.court, node.dates, node.dates, max_dates)
  }
}

// Once every node that a pocket can pay for is done with, that pocket is too small.
proof fn pocket_is_too_small(nodes: [Node], start: Court, pocket: Int, max_dates: Int) {
  require pocket <= max_dates, is_found(nodes, start, 0)
  require every node in nodes {
    node.dates > pocket or is_done(nodes, node.court, node.dates, max_dates)
  }

  claim not can_cross(start, pocket)

  prove every moves: Steps { not can_cross_within(moves.count, start, pocket) } by {
    no_play_crosses(nodes, moves.count, start, 0, pocket, max_dates)
  }
}

proof fn no_play_crosses(
  nodes: [Node],
  moves: Int,
  court: Court,
  spent: Int,
  pocket: Int,
  max_dates: Int,
) {
  require pocket <= max_dates, spent > pocket or is_found(nodes, court, spent)
  require every node in nodes {
    node.dates > pocket or is_done(nodes, node.court, node.dates, max_dates)
  }

  decreases max(moves, 0)
  claim not can_cross_within(moves, court, pocket - spent)

  if spent > pocket { return }
  prove every node in nodes {
    if node.dates <= spent and is_alike(node.court, court) {
      is_done(nodes, court, spent, max_dates)
    }
  } by {
    stays_done(nodes, nodes, node.court, node.dates, spent, max_dates)
    done_alike(nodes, node.court, court, spent, max_dates)
  }

  unfold is_done(nodes, court, spent, max_dates)
  if moves <= 0 { return }
  prove every tile: Tile {
    if can_step(court, tile) {
      not can_cross_within(moves - 1, after_step(court, tile), pocket - spent)
    }
  } by {
    no_play_crosses(nodes, moves - 1, after_step(court, tile), spent, pocket, max_dates)
  }

  prove every tile: Tile {
    every camel in 0..court.camels.size {
      if can_offer(court, camel, tile) {
        not can_cross_within(moves - 1, after_offer(court, camel, tile), pocket - spent - 1)
      }
    }
  } by {
    no_play_crosses(nodes, moves - 1, after_offer(court, camel, tile), spent + 1, pocket, max_dates)
  }
}
