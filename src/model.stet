// Exactly what a step or an offer does to a court, a tile at a time. Only claims use this.
part of court

// How many tiles lie between a queue and the wall that it faces.
spec fn room_ahead(walls: Walls, queue: Queue) -> Int {
  max(0, match queue.heading {
    :north => queue.head.y
    :east => walls.width - 1 - queue.head.x
    :south => walls.height - 1 - queue.head.y
    :west => queue.head.x
  })
}

// Every roll uses some of this up, which is why traffic comes to rest.
pub spec fn slack(court: Court) -> Int {
  claim result >= 0

  court.queues.sum(queue => room_ahead(court.walls, queue))
}

spec fn is_loose(court: Court, number: Int) -> Bool {
  0 <= number < court.queues.size and is_vacant(court, court.queues[number].ahead())
}

spec fn rolled(court: Court, number: Int) -> Court {
  decreases slack(court)
  claim if is_loose(court, number) { slack(result) < slack(court) } else { result == court }
  claim result.you == court.you and result.walls == court.walls

  if not is_loose(court, number) { return court }
  queue = court.queues[number]
  queues = court.queues.with_item_at(number, Queue { ..queue, head: queue.ahead() })
  rolled(Court { ..court, queues }, number)
}

// The earliest queue that's free rolls as far as it can, and then the earliest again.
spec fn settled(court: Court) -> Court {
  decreases slack(court)
  claim if is_at_rest(court) { result == court } else { slack(result) < slack(court) }
  claim result.you == court.you and result.walls == court.walls

  first = court.queues.find_where(queue => is_vacant(court, queue.ahead())) else return court
  settled(rolled(court, first))
}

pub spec fn can_step(court: Court, tile: Tile) -> Bool {
  distance(court.you, tile) == 1 and is_vacant(court, tile)
}

pub spec fn after_step(court: Court, tile: Tile) -> Court { settled(you_on(court, tile)) }

// Whether `landing` is vacant, and has this camel on one side of it and you on the other.
pub spec fn can_offer(court: Court, camel: Int, landing: Tile) -> Bool {
  seat = court.camels.get(camel) else return false
  can_step(court, landing)
    and seat.x - landing.x == landing.x - court.you.x
    and seat.y - landing.y == landing.y - court.you.y
}

pub spec fn after_offer(court: Court, camel: Int, landing: Tile) -> Court {
  settled(rolled(camel_on(court, camel, landing), camel))
}
