// Makes a court that's worth solving. It starts with an empty one, and keeps each random change
// that leaves the court solvable and no further from its brief.
import random { Rng }
import ./court { Court, Queue, Vehicle, Walls, is_at_rest, max_side, traffic_only_advanced }
import ./crossing { cross_empty_court, is_par }
import ./grid { Heading, Tile }
import ./solver { Plan, leads_out, solve }
import ./walking { Reach }

// What to aim for.
pub data Brief {
  width: Int,
  height: Int,
  par: Size,          // the fewest dates that get you through
  traffic: Int,       // how many tiles the vehicles cover
  needs_trick: Bool,  // whether its plan has to seat a camel where it halts another's traffic
}

spec fn Brief.is_sensible(self) -> Bool {
  1 <= @width <= max_side and 1 <= @height <= max_side and 0 <= @traffic <= max_side * max_side
}

pub const max_queues = 12
const min_queue_length = 3
const max_queue_length = 8

spec fn has_long_queues(court: Court) -> Bool {
  every queue in court.queues { queue.length >= min_queue_length }
}

// Whether each queue has its own camel seated right in front of it.
pub spec fn is_held_by_camels(court: Court) -> Bool {
  court.camels.size == court.queues.size
    and every number, queue in court.queues { court.camels[number] == queue.ahead() }
}

// Whether no sum about a queue's tiles could overflow. A nudge moves its head by up to three.
spec fn is_nearby(queue: Queue) -> Bool {
  -3 <= queue.head.x <= max_side + 2
    and -3 <= queue.head.y <= max_side + 2
    and queue.length <= max_side
}

// These bound the search. Changing them, like any change here, gives each seed a different jam.
const max_attempts = 500  // About one in twelve is good enough in the last court.
const patience = 400  // An attempt ends after this many changes in a row that don't improve it.
const tolerable_flaws = 6  // This is less than a missing date or a missing trick weighs.

// A court with the cheapest way through it. `flaws` is 0 if it meets the whole brief, and `prop` is
// a camel that keeps the way out open, by halting another's traffic.
pub type Draft { pub readonly court: Court, pub readonly plan: Plan, flaws: Int, prop: Int? }
  claim is_at_rest(@court) and is_par(@court, @plan.dates) and has_long_queues(@court)
  claim leads_out(@court, @plan.legs, @plan.dates) and @plan.end.walls == @court.walls
  claim is_held_by_camels(@court) and @court.queues.size <= max_queues
  claim if @prop is some(camel) { 0 <= camel < @court.queues.size }

// If no attempt is good enough, this returns the one that came closest.
pub fn build(brief: Brief, entry_row: Int, edit rng: Rng) -> Draft {
  proved require brief.is_sensible() and 0 <= entry_row < brief.height
  claim never panics
  claim result.plan.dates <= brief.par
  claim result.court.walls.width == brief.width and result.court.walls.height == brief.height
  claim result.court.you.x == 0

  var best = attempt(brief, entry_row, edit rng)
  for _ in 1..max_attempts {
    if best.flaws <= tolerable_flaws { break }
    draft = attempt(brief, entry_row, edit rng)
    if draft.flaws < best.flaws { best = draft }
  }

  best
}

fn attempt(brief: Brief, entry_row: Int, edit rng: Rng) -> Draft {
  proved require brief.is_sensible() and 0 <= entry_row < brief.height
  claim never panics

  gate_row = rng.below(brief.height)
  empty = Court.new(Walls { width: brief.width, height: brief.height, entry_row, gate_row })
  proof cross_empty_court(empty, brief.par)
  var draft = judge(empty, brief) else panic("an empty court can be crossed")
  var idle = 0
  while draft.flaws > 0 and idle < patience {
    idle += 1
    changed = judge(vary(draft, edit rng), brief) else continue
    if changed.flaws < draft.flaws { idle = 0 }
    if changed.flaws <= draft.flaws { draft = changed }
  }

  draft
}

// Weighs how far a court falls short of the brief. It's none if it can't be solved within par.
fn judge(court: Court, brief: Brief) -> Draft? {
  proved require is_at_rest(court) and has_long_queues(court) and brief.is_sensible()
  proved require is_held_by_camels(court) and court.queues.size <= max_queues
  claim never panics

  plan = try solve(court, brief.par)
  prop = find_prop(plan.end)
  has_trick = prop is some(camel) and plan.legs.has(:offer(camel))

  // The trick is rare, and hard to fit into a finished court, so little else counts until it's
  // there.
  flaws = if has_trick or not brief.needs_trick {
    shortfall(court, plan, brief)
  } else if prop is not none {
    1000
  } else {
    1010 - min(plan.dates, 3)
  }

  Draft { court, plan, flaws, prop }
}

// Besides its par and its traffic, a good court has several camels to tempt, and long lurches.
fn shortfall(court: Court, plan: Plan, brief: Brief) -> Int {
  proved require traffic_only_advanced(court, plan.end) and 0 <= plan.dates <= brief.par
  proved require brief.is_sensible()
  claim never panics

  traffic = court.queues.sum(queue => queue.length)
  camels_tempted = Set.of(plan.legs.filter(leg => leg is :offer(_))).size
  var tiles_rolled = 0
  for number, queue in court.queues {
    invariant 0 <= tiles_rolled <= 2 * max_side * number

    end = plan.end.queues[number].head
    tiles_rolled += (end.x - queue.head.x).abs() + (end.y - queue.head.y).abs()
  }

  10 * (brief.par - plan.dates)
    + 5 * max(brief.par - 1 - camels_tempted, 0)
    + max(brief.traffic - traffic, 0)
    + max(brief.par + 5 - tiles_rolled, 0)
}

// Finds a camel that's halting another's queue, and without which there'd be no way out.
fn find_prop(end: Court) -> Int? {
  claim never panics

  for number, queue in end.queues {
    camel = end.camels.find(queue.ahead()) else continue
    if camel != number and not Reach.of(end.without_camel(camel)).has(end.walls.threshold()) {
      return camel
    }
  }

  none
}

// Either nudges one queue, or takes away up to two and adds one or two.
fn vary(draft: Draft, edit rng: Rng) -> Court {
  claim never panics
  claim has_long_queues(result) and is_held_by_camels(result) and result.queues.size <= max_queues
  claim is_at_rest(result) and result.walls == draft.court.walls and result.you.x == 0

  var queues = copy draft.court.queues, to_add = 0
  if queues.size > 0 and rng.below(2) == 0 {
    // If a prop is nudged off its seat, the trick may be to tempt it back.
    nudged = if draft.prop is some(camel) and not draft.plan.legs.has(:offer(camel)) {
      camel
    } else {
      rng.below(queues.size)
    }

    queues[nudged] = nudge(queues[nudged], edit rng)
  } else {
    for _ in 0..min(rng.below(3), queues.size) { _ = queues.remove(rng.below(queues.size)) }
    to_add = min(rng.between(1, 2), max_queues - queues.size)
  }

  var court = Court.new(draft.court.walls)
  for queue in queues { _ = place(edit court, queue) }
  for _ in 0..30 {
    if to_add == 0 { break }
    if random_queue(court, edit rng) is some(queue) and place(edit court, queue) { to_add -= 1 }
  }

  court
}

fn random_heading(edit rng: Rng) -> Heading { Heading.all[rng.below(Heading.all.size)] }

// Moves a queue's camel by one tile, and lines the queue up behind it again.
fn nudge(queue: Queue, edit rng: Rng) -> Queue {
  proved require 0 <= queue.head.x < max_side and 0 <= queue.head.y < max_side
  proved require min_queue_length <= queue.length <= max_side
  claim never panics
  claim is_nearby(result) and result.length >= min_queue_length

  seat = queue.ahead().toward(random_heading(edit rng))
  heading = if rng.below(2) == 0 { random_heading(edit rng) } else { queue.heading }
  length = rng.between(min_queue_length, min(queue.length + 1, max_queue_length))
  Queue { ..queue, head: seat.toward(heading, -1), heading, length }
}

// A queue that mostly runs back until it meets something, as a wall would.
fn random_queue(court: Court, edit rng: Rng) -> Queue? {
  claim never panics
  claim if result is some(queue) { is_nearby(queue) and queue.length >= min_queue_length }

  seat = Tile { x: rng.below(court.walls.width), y: rng.below(court.walls.height) }
  heading = random_heading(edit rng)
  if not court.is_free(seat) or not court.walls.enclose(seat.toward(heading)) { return none }

  longest = rng.between(min_queue_length, max_queue_length)
  var length = 0
  while length < longest and court.is_free(seat.toward(heading, -1 - length)) { length += 1 }
  if length < min_queue_length { return none }

  vehicle = Vehicle.all[rng.below(Vehicle.all.size)]
  Queue { vehicle, head: seat.toward(heading, -1), heading, length }
}

// Adds a queue if there's room, unless it would run side by side with another. Queues that are
// kept apart make corridors.
fn place(edit court: Court, queue: Queue) -> Bool {
  proved require is_nearby(queue)
  claim never panics
  claim court.queues == if result { (old court).queues + [queue] } else { (old court).queues }

  not court.queues.any(other => are_abreast(queue, other)) and court.add_queue(queue)
}

fn are_abreast(a: Queue, b: Queue) -> Bool {
  proved require is_nearby(a) and is_nearby(b)
  claim never panics

  var touching = 0
  for back in 0..a.length {
    invariant 0 <= touching <= 4 * back

    tile = a.head.toward(a.heading, -back)
    touching += Heading.all.count(side => b.covers(tile.toward(side)))
  }

  touching > 2
}
