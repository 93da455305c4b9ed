// What it means for a list of lurches to be the truth. Only claims use this.
part of court

// Whether that's what is on the tile.
spec fn is_at(court: Court, obstacle: Obstacle, tile: Tile) -> Bool {
  match obstacle {
    :wall => not court.walls.enclose(tile)
    :you => tile == court.you
    :camel(camel) => court.camels.get(camel) == tile
    :queue(queue) => 0 <= queue < court.queues.size and is_under(tile, court.queues[queue])
  }
}

// Whether this lurch is all that happened: its queue rolled just that far, from where it says and
// through nothing, and stopped right behind what it says.
spec fn is_true_lurch(before: Court, lurch: Lurch, after: Court) -> Bool {
  was = before.queues.get(lurch.queue) else return false
  now = after.queues.get(lurch.queue) else return false
  after.walls == before.walls
    and after.you == before.you
    and after.camels == before.camels
    and after.queues == before.queues.with_item_at(lurch.queue, now)
    and has_only_advanced(was, now)
    and lurch.from == was.head
    and lurch.tiles == distance(was.head, now.head)
    and lurch.tiles >= 1
    and fits(before, Queue { ..now, length: lurch.tiles })  // the tiles that it rolled onto
    and is_at(after, lurch.stopped_by, now.ahead())
}

// Whether these lurches, in this order, are all that happened between two courts.
pub spec fn is_chronicle(before: Court, lurches: [Lurch], after: Court) -> Bool {
  last = lurches.last() else return after == before
  any between: Court {
    is_chronicle(before, lurches[..lurches.size - 1], between)
      and is_true_lurch(between, last, after)
  }
}

proof fn chronicles_join(a: Court, first: [Lurch], b: Court, second: [Lurch], c: Court) {
  require is_chronicle(a, first, b), is_chronicle(b, second, c)
  claim is_chronicle(a, first + second, c)

  if second.last() is some(last) {
    rest = second[..second.size - 1]
    prove (first + second)[..first.size + rest.size] == first + rest
    prove every between: Court {
      if is_chronicle(b, rest, between) and is_true_lurch(between, last, c) {
        is_chronicle(a, first + second, c)
      }
    } by {
      chronicles_join(a, first, b, rest, between)
    }
  }
}

// The court once you've stepped onto a vacant tile, before any traffic has rolled.
pub spec fn you_on(court: Court, tile: Tile) -> Court {
  if is_vacant(court, tile) { Court { ..court, you: tile } } else { court }
}

// The same, for a camel's step.
pub spec fn camel_on(court: Court, camel: Int, tile: Tile) -> Court {
  if not (0 <= camel < court.camels.size and is_vacant(court, tile)) { return court }
  Court { ..court, camels: court.camels.with_item_at(camel, tile) }
}
