// One court of the jam: where everyone is, and how camels and traffic move.
part lurches, model

import ./grid { Heading, Steps, Tile, distance }

pub type Vehicle = lorry | taxi | coach

// A straight line of vehicles, one to a tile, that runs back from its head.
pub data Queue { vehicle: Vehicle, head: Tile, heading: Heading, length: Int } where length >= 1

pub fn Queue.tail(self) -> Tile { @head.toward(@heading, 1 - @length) }

// The tile that the queue would roll onto next.
pub fn Queue.ahead(self) -> Tile {
  claim distance(@head, result) == 1 and has_only_advanced(self, Queue { ..self, head: result })

  @head.toward(@heading)
}

pub fn Queue.tiles(self) -> List<Tile> {
  List.filled_by(@length, back => @head.toward(@heading, -back))
}

pub fn Queue.covers(self, tile: Tile) -> Bool {
  claim result == is_under(tile, self)

  match @heading {
    :north => tile.x == @head.x and 0 <= tile.y - @head.y < @length
    :east => tile.y == @head.y and 0 <= @head.x - tile.x < @length
    :south => tile.x == @head.x and 0 <= @head.y - tile.y < @length
    :west => tile.y == @head.y and 0 <= tile.x - @head.x < @length
  }
}

// For claims, a queue is the rectangle between its head and its tail.
spec fn left(q: Queue) -> Int {
  q.head.x - if q.heading is :east { q.length - 1 } else { 0 }
}

spec fn right(q: Queue) -> Int {
  q.head.x + if q.heading is :west { q.length - 1 } else { 0 }
}

spec fn top(q: Queue) -> Int {
  q.head.y - if q.heading is :south { q.length - 1 } else { 0 }
}

spec fn bottom(q: Queue) -> Int {
  q.head.y + if q.heading is :north { q.length - 1 } else { 0 }
}

pub spec fn is_under(tile: Tile, q: Queue) -> Bool {
  left(q) <= tile.x <= right(q) and top(q) <= tile.y <= bottom(q)
}

spec fn are_apart(a: Queue, b: Queue) -> Bool {
  right(a) < left(b) or right(b) < left(a) or bottom(a) < top(b) or bottom(b) < top(a)
}

// Whether `after` is the whole of `before`, where it was or farther along its lane.
spec fn has_only_advanced(before: Queue, after: Queue) -> Bool {
  spec east = after.head.x - before.head.x
  spec south = after.head.y - before.head.y
  after.vehicle == before.vehicle
    and after.length == before.length
    and after.heading == before.heading
    and match before.heading {
      :north => east == 0 and south <= 0
      :east => south == 0 and east >= 0
      :south => east == 0 and south >= 0
      :west => south == 0 and east <= 0
    }
}

pub const max_side = 16  // so that a row of tiles fits in the bits of a u16

// The walls. You come in through the west one, and the gate is in the east one.
pub data Walls { width: Int, height: Int, entry_row: Int, gate_row: Int }
  where 1 <= width <= max_side
    and height <= max_side
    and 0 <= entry_row < height
    and 0 <= gate_row < height

pub fn Walls.enclose(self, tile: Tile) -> Bool { 0 <= tile.x < @width and 0 <= tile.y < @height }

spec fn is_enclosed(walls: Walls, q: Queue) -> Bool {
  0 <= left(q) and right(q) < walls.width and 0 <= top(q) and bottom(q) < walls.height
}

pub fn Walls.gate(self) -> Tile { Tile { x: @width, y: @gate_row } }

// The tile just inside the gate.
pub fn Walls.threshold(self) -> Tile { Tile { x: @width - 1, y: @gate_row } }

// No traffic passes a gate. In the last court, that's where Her Majesty reclines.
pub type Obstacle = wall | gate | you | camel(Int) | queue(Int)

// One queue's roll. Its head was at `from`.
pub data Lurch { queue: Int, from: Tile, tiles: Int, stopped_by: Obstacle }

// Camels and queues are known by their positions in these lists. Each camel starts out in front of
// the queue that has its number.
pub type Court {
  pub readonly walls: Walls,
  pub readonly you: Tile,
  pub readonly camels: List<Tile> = [],
  pub readonly queues: List<Queue> = [],
}
  // Nobody is run over or sat on.
  claim every queue in @queues { not is_under(@you, queue) }
  claim every queue in @queues {
    every camel in @camels { not is_under(camel, queue) }
  }
  claim every i, a in @queues {
    every j, b in @queues { i == j or are_apart(a, b) }
  }
  claim every i, a in @camels {
    every j, b in @camels { i == j or a != b }
  }
  claim every camel in @camels { camel != @you }
  // Nothing leaves the court.
  claim @walls.enclose(@you)
  claim every camel in @camels { @walls.enclose(camel) }
  claim every queue in @queues { is_enclosed(@walls, queue) }
  // Every camel has a queue.
  claim @camels.size <= @queues.size

pub fn Court.new(walls: Walls) -> Court { Court { walls, you: Tile { x: 0, y: walls.entry_row } } }

pub spec fn is_vacant(court: Court, tile: Tile) -> Bool {
  court.walls.enclose(tile)
    and tile != court.you
    and not court.camels.has(tile)
    and every queue in court.queues { not is_under(tile, queue) }
}

// Whether every queue has something right in front of it.
pub spec fn is_at_rest(court: Court) -> Bool {
  every queue in court.queues { not is_vacant(court, queue.ahead()) }
}

// Whether it would all stay at rest wherever you stood.
pub spec fn is_parked(court: Court) -> Bool {
  is_at_rest(court) and every queue in court.queues { queue.ahead() != court.you }
}

pub spec fn traffic_only_advanced(before: Court, after: Court) -> Bool {
  after.walls == before.walls
    and after.queues.size == before.queues.size
    and every i, queue in before.queues { has_only_advanced(queue, after.queues[i]) }
}

// Whether the tile is on the stretch of lane that a queue has been over, both ends included.
spec fn is_swept(tile: Tile, before: Queue, after: Queue) -> Bool {
  min(left(before), left(after)) <= tile.x <= max(right(before), right(after))
    and min(top(before), top(after)) <= tile.y <= max(bottom(before), bottom(after))
}

// Whether no queue has rolled onto this tile or past it.
pub spec fn is_spared(tile: Tile, before: Court, after: Court) -> Bool {
  after.queues.size == before.queues.size
    and every i, queue in before.queues { not is_swept(tile, queue, after.queues[i]) }
}

pub spec fn spares_camels(before: Court, after: Court) -> Bool {
  every camel in after.camels { is_spared(camel, before, after) }
}

pub fn Court.obstacle_at(self, tile: Tile) -> Obstacle? {
  claim (result is none) == is_vacant(self, tile)
  claim if result is some(obstacle) { is_at(self, obstacle, tile) }

  if not @walls.enclose(tile) {
    return if tile == @walls.gate() { :gate } else { :wall }
  }

  if tile == @you { return :you }
  if @camels.find(tile) is some(camel) { return :camel(camel) }
  if @queues.find_where(queue => queue.covers(tile)) is some(queue) { return :queue(queue) }
  none
}

pub fn Court.is_free(self, tile: Tile) -> Bool { @obstacle_at(tile) is none }

spec fn fits(court: Court, queue: Queue) -> Bool {
  is_enclosed(court.walls, queue)
    and not is_under(court.you, queue)
    and (every camel in court.camels { not is_under(camel, queue) })
    and every other in court.queues { are_apart(other, queue) }
}

fn Court.has_room_for(self, queue: Queue) -> Bool {
  claim if result { fits(self, queue) }

  if not @is_free(queue.head) { return false }
  for back in 1..queue.length {
    invariant fits(self, Queue { ..queue, length: back })

    if not @is_free(queue.head.toward(queue.heading, -back)) { return false }
  }

  true
}

// Adds a queue, and the camel that holds it up. Returns false if there's no room for them.
pub fn Court.add_queue(edit self, queue: Queue) -> Bool {
  claim if result {
    @queues == old @queues + [queue] and @camels == old @camels + [queue.ahead()]
  }

  claim if not result { self == old self }
  claim if is_at_rest(old self) { is_at_rest(self) }

  if not @is_free(queue.ahead()) or not @has_room_for(queue) { return false }
  @queues.push(queue)
  @camels.push(queue.ahead())
  true
}

// Rolls one queue as far as it can go. Returns none if it can't move.
fn Court.roll(edit self, queue: Int) -> Lurch? {
  claim @you == old @you and @camels == old @camels and traffic_only_advanced(old self, self)
  claim spares_camels(old self, self) and is_spared(@you, old self, self)
  claim self == rolled(old self, queue)
  claim match result {
    some(lurch) => is_true_lurch(old self, lurch, self)
    none => self == old self
  }

  from = @queues[queue].head
  var tiles = 0
  loop {
    invariant rolled(self, queue) == rolled(old self, queue)
    invariant tiles == distance(from, @queues[queue].head)
    decreases slack(self)

    ahead = @queues[queue].ahead()
    if @obstacle_at(ahead) is some(stopped_by) {
      return if tiles == 0 { none } else { Lurch { queue, from, tiles, stopped_by } }
    }

    @queues[queue].head = ahead
    tiles += 1
  }
}

// Lets the traffic roll, a queue at a time, until none of it can. One lurch may set off others.
fn Court.settle(edit self) -> List<Lurch> {
  claim @you == old @you and @camels == old @camels and traffic_only_advanced(old self, self)
  claim spares_camels(old self, self) and is_spared(@you, old self, self)
  claim is_at_rest(self) and is_true_record(old self, result, self)
  claim self == settled(old self)

  var lurches = List<Lurch>()
  while @queues.find_where(queue => @is_free(queue.ahead())) is some(loose) {
    invariant is_true_record(old self, lurches, self)
    invariant settled(self) == settled(old self)
    decreases slack(self)

    if @roll(loose) is some(lurch) { lurches.push(lurch) }
  }

  lurches
}

// Takes you one step, which frees any traffic that you were holding up. Fails with what's in the
// way.
pub fn Court.step(edit self, heading: Heading) -> List<Lurch> {
  claim succeeds == is_vacant(old self, (old @you).toward(heading))
  claim if fails { self == old self }
  claim if succeeds { @you == (old @you).toward(heading) and is_at_rest(self) }
  claim @camels == old @camels and traffic_only_advanced(old self, self)

  // No vehicle jumps over a camel, or over you.
  claim spares_camels(old self, self) and is_spared(@you, old self, self)

  // The lurches tell of every roll, and of nothing else.
  claim if succeeds { is_step(old self, result, self) }

  // Queues roll in their proper order, and not for ever.
  claim if succeeds { self == after_step(old self, @you) }
  claim terminates
  claim never panics

  next = @you.toward(heading)
  if @obstacle_at(next) is some(obstacle) { fail obstacle }
  @you = next
  @settle()
}

// The tile that a camel would step onto for a date. It's none unless you're two tiles away in a
// straight line, with nothing between.
pub fn Court.landing(self, camel: Int) -> Tile? {
  claim (result is not none)
    == (0 <= camel < @camels.size and any heading: Heading {
      @camels[camel].toward(heading, 2) == @you and is_vacant(self, @camels[camel].toward(heading))
    })

  seat = try @camels.get(camel)
  between = seat.toward(try seat.heading_to(@you, 2))
  if @is_free(between) { between } else { none }
}

pub type OutOfReach {}

// Tempts a camel one step toward you. Its own queue has right of way over any other that it frees.
pub fn Court.tempt(edit self, camel: Int) -> List<Lurch> {
  claim succeeds == ((old self).landing(camel) is not none)
  claim every tile: Tile {
    if can_offer(old self, camel, tile) { succeeds }
  }

  claim if fails { self == old self }
  claim if succeeds {
    distance((old @camels)[camel], @you) == 2
      and distance(@camels[camel], @you) == 1
      and distance(@camels[camel], (old @camels)[camel]) == 1
      and is_at_rest(self)
  }

  claim @camels.size == (old @camels).size
  claim every other, seat in old @camels { other == camel or @camels[other] == seat }
  claim @you == old @you and traffic_only_advanced(old self, self)

  // No vehicle jumps over a camel, or over you.
  claim spares_camels(old self, self) and is_spared(@you, old self, self)

  // The lurches tell of every roll, and of nothing else.
  claim if succeeds { is_offer(old self, camel, result, self) }

  // Queues roll in their proper order, and not for ever.
  claim if succeeds {
    can_offer(old self, camel, @camels[camel])
      and self == after_offer(old self, camel, @camels[camel])
  }

  claim terminates
  claim never panics

  landing = @landing(camel) else fail OutOfReach {}
  @camels[camel] = landing
  spec seated = self
  var lurches = List<Lurch>()
  if @roll(camel) is some(lurch) { lurches.push(lurch) }
  spec rolled = self
  later = @settle()
  prove is_true_record(seated, [], seated)
  proof records_join(seated, lurches, rolled, later, self)
  lurches + later
}

// Whether a queue is waiting for you to get out of its way.
pub fn Court.is_held_up_by_you(self) -> Bool { @queues.any(queue => queue.ahead() == @you) }

// The same court with you on another tile. This lets a search skip the steps of a walk.
pub fn Court.with_you_at(self, tile: Tile) -> Court {
  require tile == @you or @is_free(tile)

  Court { ..self, you: tile }
}

// What would become of the court if this camel weren't there to hold up any traffic.
pub fn Court.without_camel(self, camel: Int) -> Court {
  proved require 0 <= camel < @camels.size
  claim never panics

  var court = copy self
  _ = court.camels.remove(camel)
  _ = court.settle()
  court
}
