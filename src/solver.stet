// Finds the way through a court that takes the fewest dates.
part proofs/plans

import ./court {
  Court, after_offer, after_step, can_offer, can_step, is_at_rest, is_parked, you_on,
}
import ./crossing {
  can_cross, can_stroll, cross_by_offer, cross_by_staying, cross_by_step, cross_by_stroll,
}
import ./grid { Heading, Tile }
import ./ground { ground_of }
import ./walking { Reach }

pub type Leg = walk(Tile) | offer(Int)

// A way to the threshold. `end` is the court after the last thing that moves any traffic.
pub data Plan { legs: List<Leg>, dates: Int, end: Court }

// Whether these legs can be played, take just this many dates, and end as they reach the threshold.
pub spec fn leads_out(court: Court, legs: [Leg], dates: Int) -> Bool {
  decreases legs.size
  claim if result { dates >= 0 }

  if court.you == court.walls.threshold() { return legs.is_empty() and dates == 0 }
  match legs.first() {
    none => false
    some(:walk(tile)) => tile != court.you
      and (can_step(court, tile) or can_stroll(court, tile))
      and leads_out(after_step(court, tile), legs[1..], dates)
    some(:offer(camel)) => any landing: Tile {
      can_offer(court, camel, landing)
        and leads_out(after_offer(court, camel, landing), legs[1..], dates - 1)
    }
  }
}

// A court that the search has come to from node `parent`, by walking to where you now stand, and
// then tempting the camel if there is one. `dates` have been spent on the way from the start.
type Node { court: Court, parent: Int?, camel: Int?, dates: Int }

type Search { nodes: List<Node>, seen: Set<List<Int>> = Set() }
  claim every node in @nodes {
    is_at_rest(node.court) and node.court.walls == @nodes[0].court.walls
  }
  claim every index, node in @nodes {
    match node.parent {
      some(parent) => 0 <= parent < index and follows(@nodes[parent], node)
      none => index == 0 and node.dates == 0
    }
  }

// Returns none if it can't be done with `max_dates`. The search is breadth-first by dates.
pub fn solve(start: Court, max_dates: Int) -> Plan? {
  proved require is_at_rest(start)
  claim if result is some(plan) { 0 <= plan.dates <= max_dates }
  claim if result is some(plan) {
    leads_out(start, plan.legs, plan.dates) and plan.end.walls == start.walls
  }

  var search = Search { nodes: [Node { court: start, parent: none, camel: none, dates: 0 }] }
  var waiting: List<Int> = [0]
  for dates in 0..=max_dates {
    invariant search.nodes.size > 0 and search.nodes[0].court == start
    invariant all_cost(search.nodes, waiting, dates)

    var after_an_offer = List<Int>()
    while waiting.pop() is some(index) {
      invariant search.nodes.size > 0 and search.nodes[0].court == start
      invariant all_cost(search.nodes, waiting, dates)
      invariant all_cost(search.nodes, after_an_offer, dates + 1)

      court = copy search.nodes[index].court
      reach = Reach.of(court)

      // Walking changes nothing unless you're holding up traffic, and then each step counts.
      is_holding = court.is_held_up_by_you()
      if not search.seen.add(
        fingerprint(court, if is_holding { court.you } else { reach.corner() })
      ) {
        continue
      }

      threshold = court.walls.threshold()
      if court.you == threshold or (not is_holding and reach.has(threshold)) {
        return Plan { legs: search.legs_to(index), dates, end: court }
      }

      if is_holding { search.add_steps(court, index, edit waiting) }
      if dates < max_dates { search.add_offers(court, index, reach, edit after_an_offer) }
    }

    waiting = after_an_offer
  }

  none
}

// Tells apart the courts of one search, in which only camels, queues' heads and you can move.
fn fingerprint(court: Court, you: Tile) -> List<Int> {
  width = court.walls.width
  var numbers = List<Int>()
  numbers.reserve(court.camels.size + court.queues.size + 1)
  for camel in court.camels { numbers.push(camel.y * width + camel.x) }
  for queue in court.queues { numbers.push(queue.head.y * width + queue.head.x) }
  numbers.push(you.y * width + you.x)
  numbers
}

fn Search.add(edit self, take node: Node, edit waiting: List<Int>) {
  proved require node.parent is some(parent)
    and @nodes.get(parent) is some(from)
    and follows(from, node)
    and node.court.walls == from.court.walls
  proved require is_at_rest(node.court)

  waiting.push(@nodes.size)
  @nodes.push(node)
}

fn Search.add_steps(edit self, court: Court, parent: Int, edit waiting: List<Int>) {
  proved require is_unfinished(@nodes, parent, court)
  claim has_grown(old self, old waiting, self, waiting, (old @nodes)[parent].dates)

  dates = @nodes[parent].dates
  for heading in Heading.all {
    invariant has_grown(old self, old waiting, self, waiting, dates)

    var next = copy court
    _ = next.step(heading) catch _ { continue }
    @add(Node { court: next, parent, camel: none, dates }, edit waiting)
  }
}

fn Search.add_offers(edit self, court: Court, parent: Int, reach: Reach, edit waiting: List<Int>) {
  proved require is_unfinished(@nodes, parent, court)
  proved require every tile: Tile { reach.has(tile) == ground_of(court).joins(court.you, tile) }
  proved require not can_stroll(court, court.walls.threshold())
  claim has_grown(old self, old waiting, self, waiting, (old @nodes)[parent].dates + 1)

  dates = @nodes[parent].dates + 1
  is_holding = court.is_held_up_by_you()
  for camel, seat in court.camels {
    invariant has_grown(old self, old waiting, self, waiting, dates)

    for heading in Heading.all {
      invariant has_grown(old self, old waiting, self, waiting, dates)

      stand = seat.toward(heading, 2)
      if not reach.has(stand) or not reach.has(seat.toward(heading)) { continue }
      if is_holding and stand != court.you { continue }
      var next = court.with_you_at(stand)
      prove next == you_on(court, stand)
      _ = next.tempt(camel) catch _ { panic("the camel has room to step") }
      @add(Node { court: next, parent, camel, dates }, edit waiting)
    }
  }
}

// The legs that lead to this node, and on from there to the threshold.
fn Search.legs_to(self, index: Int) -> List<Leg> {
  proved require 0 <= index < @nodes.size and is_way_out(@nodes[index].court)
  claim leads_out(@nodes[0].court, result, @nodes[index].dates)

  var legs = List<Leg>(), node = index
  end = @nodes[index].court
  if end.you != end.walls.threshold() { legs.push(:walk(end.walls.threshold())) }
  proof last_leg(end, legs.reversed())
  while @nodes[node].parent is some(parent) {
    invariant 0 <= node < @nodes.size
    invariant leads_out(
      @nodes[node].court,
      legs.reversed(),
      @nodes[index].dates - @nodes[node].dates,
    )

    spec later = legs.reversed()
    you = @nodes[node].court.you
    if @nodes[node].camel is some(camel) { legs.push(:offer(camel)) }
    if you != @nodes[parent].court.you { legs.push(:walk(you)) }
    prove legs.reversed() == legs_between(@nodes[parent], @nodes[node]) + later
    proof plan_from_parent(@nodes[parent], @nodes[node], later, @nodes[index].dates)
    node = parent
  }

  legs.reversed()
}
