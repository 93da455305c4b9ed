// Finds the way through a court that takes the fewest dates.
import ./court { Court }
import ./grid { Heading, Tile }
import ./walking { Reach }

pub type Leg = walk(Tile) | offer(Int)

// A way to the threshold. `end` is the court after the last thing that moves any traffic.
pub data Plan { legs: List<Leg>, dates: Int, end: Court }

// A court that the search has come to from node `parent`, by walking to where you now stand, and
// then tempting the camel if there is one.
type Node { court: Court, parent: Int?, camel: Int? }

type Search { nodes: List<Node>, seen: Set<List<Int>> = Set() }

// Returns none if it can't be done with `max_dates`. The search is breadth-first by dates.
pub fn solve(start: Court, max_dates: Int) -> Plan? {
  claim if result is some(plan) { 0 <= plan.dates <= max_dates }

  var search = Search { nodes: [Node { court: start, parent: none, camel: none }] }
  var waiting: List<Int> = [0]
  for dates in 0..=max_dates {
    var after_an_offer = List<Int>()
    while waiting.pop() is some(index) {
      court = copy search.nodes[index].court
      reach = Reach.of(court)

      // Walking changes nothing unless you're holding up traffic, and then each step counts.
      is_holding = court.is_held_up_by_you()
      if not search.seen.add(
        fingerprint(court, if is_holding { court.you } else { reach.corner() })
      ) {
        continue
      }

      threshold = court.walls.threshold()
      if court.you == threshold or (not is_holding and reach.has(threshold)) {
        return Plan { legs: search.legs_to(index), dates, end: court }
      }

      if is_holding { search.add_steps(court, index, edit waiting) }
      if dates < max_dates { search.add_offers(court, index, reach, edit after_an_offer) }
    }

    waiting = after_an_offer
  }

  none
}

// Tells apart the courts of one search, in which only camels, queues' heads and you can move.
fn fingerprint(court: Court, you: Tile) -> List<Int> {
  width = court.walls.width
  var numbers = List<Int>()
  numbers.reserve(court.camels.size + court.queues.size + 1)
  for camel in court.camels { numbers.push(camel.y * width + camel.x) }
  for queue in court.queues { numbers.push(queue.head.y * width + queue.head.x) }
  numbers.push(you.y * width + you.x)
  numbers
}

fn Search.add(edit self, take node: Node, edit waiting: List<Int>) {
  waiting.push(@nodes.size)
  @nodes.push(node)
}

fn Search.add_steps(edit self, court: Court, parent: Int, edit waiting: List<Int>) {
  for heading in Heading.all {
    var next = copy court
    _ = next.step(heading) catch _ { continue }
    @add(Node { court: next, parent, camel: none }, edit waiting)
  }
}

fn Search.add_offers(edit self, court: Court, parent: Int, reach: Reach, edit waiting: List<Int>) {
  is_holding = court.is_held_up_by_you()
  for camel, seat in court.camels {
    for heading in Heading.all {
      stand = seat.toward(heading, 2)
      if not reach.has(stand) or not reach.has(seat.toward(heading)) { continue }
      if is_holding and stand != court.you { continue }
      var next = court.with_you_at(stand)
      _ = next.tempt(camel) catch _ { panic("the camel has room to step") }
      @add(Node { court: next, parent, camel }, edit waiting)
    }
  }
}

// The legs that lead to this node, and on from there to the threshold.
fn Search.legs_to(self, index: Int) -> List<Leg> {
  var legs = List<Leg>(), node = index
  end = @nodes[index].court
  if end.you != end.walls.threshold() { legs.push(:walk(end.walls.threshold())) }
  while @nodes[node].parent is some(parent) {
    you = @nodes[node].court.you
    if @nodes[node].camel is some(camel) { legs.push(:offer(camel)) }
    if you != @nodes[parent].court.you { legs.push(:walk(you)) }
    node = parent
  }

  legs.reversed()
}
