// What it means for a list of lurches to be the truth. Only claims use this.
part of court

// Whether that's what is on the tile.
spec fn is_at(court: Court, obstacle: Obstacle, tile: Tile) -> Bool {
  gate = Tile { x: court.walls.width, y: court.walls.gate_row }
  match obstacle {
    :wall => not court.walls.enclose(tile) and tile != gate
    :gate => tile == gate
    :you => tile == court.you
    :camel(camel) => court.camels.get(camel) == tile
    :queue(queue) => 0 <= queue < court.queues.size and is_under(tile, court.queues[queue])
  }
}

// Whether this lurch is all that happened: its queue rolled just that far, from where it says and
// through nothing, and stopped right behind what it says.
spec fn is_true_lurch(before: Court, lurch: Lurch, after: Court) -> Bool {
  was = before.queues.get(lurch.queue) else return false
  now = after.queues.get(lurch.queue) else return false
  after.walls == before.walls
    and after.you == before.you
    and after.camels == before.camels
    and after.queues == before.queues.with_item_at(lurch.queue, now)
    and has_only_advanced(was, now)
    and lurch.from == was.head
    and lurch.tiles == distance(was.head, now.head)
    and lurch.tiles >= 1
    and fits(before, Queue { ..now, length: lurch.tiles })  // the tiles that it rolled onto
    and is_at(after, lurch.stopped_by, now.ahead())
}

// Whether these lurches, in this order, are all that happened between two courts.
pub spec fn is_true_record(before: Court, lurches: [Lurch], after: Court) -> Bool {
  last = lurches.last() else return after == before
  any between: Court {
    is_true_record(before, lurches[..lurches.size - 1], between)
      and is_true_lurch(between, last, after)
  }
}

proof fn records_join(a: Court, first: [Lurch], b: Court, second: [Lurch], c: Court) {
  require is_true_record(a, first, b), is_true_record(b, second, c)
  claim is_true_record(a, first + second, c)

  if second.last() is some(last) {
    rest = second[..second.size - 1]
    prove every between: Court {
      if is_true_record(b, rest, between) and is_true_lurch(between, last, c) {
        is_true_record(a, first + second, c)
      }
    } by {
      records_join(a, first, b, rest, between)
    }
  }
}

// The court once you've stepped onto a vacant tile, before any traffic has rolled.
pub spec fn you_on(court: Court, tile: Tile) -> Court {
  if is_vacant(court, tile) { Court { ..court, you: tile } } else { court }
}

// The same, for a camel's step.
pub spec fn camel_on(court: Court, camel: Int, tile: Tile) -> Court {
  if not (0 <= camel < court.camels.size and is_vacant(court, tile)) { return court }
  Court { ..court, camels: court.camels.with_item_at(camel, tile) }
}

// Whether you stepped onto a vacant tile beside you, and then just these lurches happened.
pub spec fn is_step(before: Court, lurches: [Lurch], after: Court) -> Bool {
  distance(before.you, after.you) == 1
    and is_vacant(before, after.you)
    and is_true_record(you_on(before, after.you), lurches, after)
}

// Whether this camel stepped up to you from two tiles away, and then just these lurches happened.
pub spec fn is_offer(before: Court, camel: Int, lurches: [Lurch], after: Court) -> Bool {
  seat = before.camels.get(camel) else return false
  landing = after.camels.get(camel) else return false
  distance(seat, before.you) == 2
    and distance(seat, landing) == 1
    and distance(landing, before.you) == 1
    and is_vacant(before, landing)
    and is_true_record(camel_on(before, camel, landing), lurches, after)
}

spec fn is_walk_of(steps: Int, before: Court, lurches: [Lurch], after: Court) -> Bool {
  decreases max(steps, 0)

  if steps <= 0 { return after == before and lurches.is_empty() }
  any between: Court {
    any earlier in 0..=lurches.size {
      is_walk_of(steps - 1, before, lurches[..earlier], between)
        and is_step(between, lurches[earlier..], after)
    }
  }
}

// Whether some steps lead from one court to the other, and these are all of their lurches.
pub spec fn is_walk(before: Court, lurches: [Lurch], after: Court) -> Bool {
  any steps: Steps {
    steps.count >= 0 and is_walk_of(steps.count, before, lurches, after)
  }
}

pub proof fn walk_goes_on(a: Court, first: [Lurch], b: Court, second: [Lurch], c: Court) {
  require is_walk(a, first, b), is_step(b, second, c)
  claim is_walk(a, first + second, c)

  prove (first + second)[..first.size] == first and (first + second)[first.size..] == second
  prove every steps: Steps {
    if steps.count >= 0 and is_walk_of(steps.count, a, first, b) {
      is_walk_of(Steps { count: steps.count + 1 }.count, a, first + second, c)
    }
  }
}
