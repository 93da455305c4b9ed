// Finds the way through a court that takes the fewest dates.
part proofs/fewest, proofs/plans

import ./court {
  Court, Walls, after_offer, after_step, can_offer, can_step, is_at_rest, is_parked,
  traffic_only_advanced, you_on,
}
import ./crossing {
  can_cross, can_cross_within, can_stroll, can_walk, cross_by_offer, cross_by_staying,
  cross_by_step, cross_by_stroll, is_par,
}
import ./grid { Heading, Steps, Tile }
import ./ground { any_way_joins, ground_of, way_goes_on, ways_are_shared }
import ./walking { Reach }

pub type Leg = walk(Tile) | offer(Int)

// A way to the threshold. `end` is the court after the last thing that moves any traffic.
pub data Plan { legs: List<Leg>, dates: Int, end: Court }

// Whether these legs can be played, take just this many dates, and end as they reach the threshold.
pub spec fn leads_out(court: Court, legs: [Leg], dates: Int) -> Bool {
  decreases legs.size
  claim if result { dates >= 0 }
  claim if result and legs.last() is some(last) { last == Leg.walk(court.walls.threshold()) }

  if court.you == court.walls.threshold() { return legs.is_empty() and dates == 0 }
  match legs.first() {
    none => false
    some(:walk(tile)) =>
      can_walk(court, tile) and leads_out(after_step(court, tile), legs[1..], dates)
    some(:offer(camel)) => any landing: Tile {
      can_offer(court, camel, landing)
        and leads_out(after_offer(court, camel, landing), legs[1..], dates - 1)
    }
  }
}

// A court that the search has come to from node `parent`, by walking to where you now stand, and
// then tempting the camel if there is one. `dates` have been spent on the way from the start.
type Node { court: Court, parent: Int?, camel: Int?, dates: Int }

type Search { nodes: List<Node>, seen: Set<List<Int>> = Set() }
  claim every node in @nodes {
    is_at_rest(node.court) and is_variation(@nodes[0].court, node.court)
  }
  claim every index, node in @nodes {
    match node.parent {
      some(parent) => 0 <= parent < index and follows(@nodes[parent], node)
      none => index == 0 and node.dates == 0
    }
  }

// Returns none if it can't be done with `max_dates`. The search is breadth-first by dates.
pub fn solve(start: Court, max_dates: Int) -> Plan? {
  proved require is_at_rest(start)
  claim never panics
  claim if result is some(plan) { 0 <= plan.dates <= max_dates }
  claim if result is some(plan) {
    leads_out(start, plan.legs, plan.dates) and traffic_only_advanced(start, plan.end)
  }

  // It finds a way whenever there is one, and no way takes fewer dates.
  claim if result is some(plan) {
    is_par(start, plan.dates)
  } else {
    not can_cross(start, max_dates)
  }

  var search = Search { nodes: [Node { court: start, parent: none, camel: none, dates: 0 }] }
  var waiting: List<Int> = [0]
  for dates in 0..=max_dates {
    invariant all_cost(search.nodes, waiting, dates)
    invariant others_are_done(search.nodes, waiting, [], max_dates)
    invariant search.seen_are_done(start, dates, max_dates)
    invariant every fewer in 0..dates { not can_cross(start, fewer) }

    var after_an_offer = List<Int>()
    while waiting.pop() is some(index) {
      invariant search.nodes.size > 0 and search.nodes[0].court == start
      invariant all_cost(search.nodes, waiting, dates)
      invariant all_cost(search.nodes, after_an_offer, dates + 1)
      invariant others_are_done(search.nodes, waiting, after_an_offer, max_dates)
      invariant search.seen_are_done(start, dates, max_dates)

      if search.visit(index, max_dates, edit waiting, edit after_an_offer) {
        legs = search.legs_to(index)
        prove every pocket: Int {
          if pocket >= dates { can_cross(start, pocket) }
        } by {
          plan_crosses(start, legs, dates, pocket)
        }

        return Plan { legs, dates, end: search.nodes[index].court }
      }
    }

    proof pocket_is_too_small(search.nodes, start, dates, max_dates)
    proof all_stay_done(search.nodes, search.nodes, dates, dates + 1, max_dates)
    waiting = after_an_offer
  }

  none
}

// Returns true if you could walk out from this node. Otherwise it adds the nodes that follow from
// it, unless it has seen one like it before.
fn Search.visit(
  edit self,
  index: Int,
  max_dates: Int,
  edit waiting: List<Int>,
  edit after_an_offer: List<Int>,
) -> Bool {
  proved require 0 <= index < @nodes.size
  spec start = (old @nodes)[0].court
  spec node = (old @nodes)[index]
  proved require @seen_are_done(start, node.dates, max_dates)
  proved require all_cost(@nodes, waiting, node.dates)
    and all_cost(@nodes, after_an_offer, node.dates + 1)
  proved require others_are_done(@nodes, waiting + [index], after_an_offer, max_dates)
  claim never panics
  claim (old @nodes).is_prefix_of(@nodes)
  claim all_cost(@nodes, waiting, node.dates) and all_cost(@nodes, after_an_offer, node.dates + 1)
  claim if result { is_way_out(node.court) }
  claim result or @seen_are_done(start, node.dates, max_dates)
  claim result or others_are_done(@nodes, waiting, after_an_offer, max_dates)

  court = copy @nodes[index].court
  dates = @nodes[index].dates
  reach = Reach.of(court)

  // Walking changes nothing unless you're holding up traffic, and then each step counts.
  is_holding = court.is_held_up_by_you()
  prove is_holding == not is_parked(court)
  you = if is_holding { court.you } else { reach.corner() }
  numbers = fingerprint(court, you)
  spec typical = you_on(court, you)
  prove is_alike(court, typical) and stands_for(numbers, start, typical)
  proof done_alike(@nodes, court, typical, dates, max_dates)
  if not @seen.add(numbers) { return false }

  threshold = court.walls.threshold()
  if court.you == threshold or (not is_holding and reach.has(threshold)) { return true }

  if is_holding { @add_steps(court, index, edit waiting) }
  spec stepped = @nodes
  if dates < max_dates { @add_offers(court, index, reach, edit after_an_offer) }
  proof {
    prove every each in stepped { @nodes.has(each) }
    becomes_done(@nodes, index, court, dates, max_dates)
    all_stay_done(old @nodes, @nodes, dates, dates, max_dates)
    prove every other: Court {
      if stands_for(numbers, start, other) { other == typical }
    } by {
      fingerprints_differ(start, numbers, other, typical)
    }
  }

  false
}

// Tells apart the courts of one search, in which only camels, queues' heads and you can move.
fn fingerprint(court: Court, you: Tile) -> List<Int> {
  proved require court.walls.enclose(you)
  claim never panics
  claim is_fingerprint(result, court, you)

  width = court.walls.width
  var numbers = List<Int>()
  numbers.reserve(court.camels.size + court.queues.size + 1)
  for camel in court.camels { numbers.push(camel.y * width + camel.x) }
  for queue in court.queues { numbers.push(queue.head.y * width + queue.head.x) }
  numbers.push(you.y * width + you.x)
  numbers
}

fn Search.add(edit self, take node: Node, edit waiting: List<Int>) {
  proved require node.parent is some(parent)
    and @nodes.get(parent) is some(from)
    and follows(from, node)
    and is_variation(from.court, node.court)
  proved require is_at_rest(node.court)
  claim @nodes == old @nodes + [node] and waiting == old waiting + [(old @nodes).size]
  claim is_found(@nodes, node.court, node.dates)
  claim every court: Court {
    if is_found(old @nodes, court, node.dates) { is_found(@nodes, court, node.dates) }
  }

  waiting.push(@nodes.size)
  @nodes.push(node)
}

fn Search.add_steps(edit self, court: Court, parent: Int, edit waiting: List<Int>) {
  proved require is_unfinished(@nodes, parent, court)
  claim has_grown(old self, old waiting, self, waiting, (old @nodes)[parent].dates)
  claim steps_are_found(@nodes, court, (old @nodes)[parent].dates)

  dates = @nodes[parent].dates
  for tried, heading in Heading.all {
    invariant every i in 0..tried {
      spec tile = court.you.toward(Heading.all[i])
      if can_step(court, tile) { is_found(@nodes, after_step(court, tile), dates) }
    }

    var next = copy court
    _ = next.step(heading) catch _ { continue }
    @add(Node { court: next, parent, camel: none, dates }, edit waiting)
  }
}

fn Search.add_offers(edit self, court: Court, parent: Int, reach: Reach, edit waiting: List<Int>) {
  proved require is_unfinished(@nodes, parent, court)
  proved require every tile: Tile { reach.has(tile) == ground_of(court).joins(court.you, tile) }
  proved require not can_stroll(court, court.walls.threshold())
  proved require @nodes[parent].dates < Int.max_value()
  claim never panics
  claim has_grown(old self, old waiting, self, waiting, (old @nodes)[parent].dates + 1)
  claim every camel in 0..court.camels.size {
    offers_are_found(@nodes, court, camel, (old @nodes)[parent].dates + 1)
  }

  dates = @nodes[parent].dates + 1
  is_holding = court.is_held_up_by_you()
  for camel, seat in court.camels {
    invariant has_grown(old self, old waiting, self, waiting, dates)
    invariant every earlier in 0..camel { offers_are_found(@nodes, court, earlier, dates) }

    for tried, heading in Heading.all {
      invariant has_grown(old self, old waiting, self, waiting, dates)
      invariant every earlier in 0..camel { offers_are_found(@nodes, court, earlier, dates) }
      invariant every i in 0..tried {
        offer_is_found(@nodes, court, camel, seat.toward(Heading.all[i]), dates)
      }

      prove court.walls.enclose(seat)
      stand = seat.toward(heading, 2)
      spec landing = seat.toward(heading)
      prove every other: Court {
        if is_alike(court, other) and can_offer(other, camel, landing) {
          other == you_on(court, stand)
            and other.you == stand
            and reach.has(stand)
            and reach.has(landing)
        }
      } by {
        any_way_joins(ground_of(court), 0, court.you, court.you)
        way_goes_on(ground_of(court), court.you, other.you, landing)
      }

      if not reach.has(stand) or not reach.has(seat.toward(heading)) { continue }
      if is_holding and stand != court.you { continue }
      var next = court.with_you_at(stand)
      prove next == you_on(court, stand) and can_offer(next, camel, landing)
      _ = next.tempt(camel) catch _ { panic("the camel has room to step") }
      prove next.camels[camel] == landing
      @add(Node { court: next, parent, camel, dates }, edit waiting)
      prove is_found(@nodes, after_offer(you_on(court, stand), camel, landing), dates)
    }

    proof four_sides_are_all(@nodes, court, camel, dates)
  }
}

// The legs that lead to this node, and on from there to the threshold.
fn Search.legs_to(self, index: Int) -> List<Leg> {
  proved require 0 <= index < @nodes.size and is_way_out(@nodes[index].court)
  claim leads_out(@nodes[0].court, result, @nodes[index].dates)

  var legs = List<Leg>(), node = index
  end = @nodes[index].court
  if end.you != end.walls.threshold() { legs.push(:walk(end.walls.threshold())) }
  while @nodes[node].parent is some(parent) {
    invariant leads_out(
      @nodes[node].court,
      legs.reversed(),
      @nodes[index].dates - @nodes[node].dates,
    )

    spec later = legs.reversed()
    you = @nodes[node].court.you
    if @nodes[node].camel is some(camel) { legs.push(:offer(camel)) }
    if you != @nodes[parent].court.you { legs.push(:walk(you)) }
    proof plan_from_parent(@nodes[parent], @nodes[node], later, @nodes[index].dates)
    node = parent
  }

  legs.reversed()
}
