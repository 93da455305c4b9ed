// Why a plan works: each node really follows from its parent.
part of solver

spec fn follows(parent: Node, node: Node) -> Bool {
  opaque

  you = node.court.you
  if parent.court.you == parent.court.walls.threshold() { return false }
  camel = node.camel
    else return can_step(parent.court, you)
      and node.court == after_step(parent.court, you)
      and node.dates == parent.dates

  stood = you_on(parent.court, you)
  (you == parent.court.you or can_stroll(parent.court, you))
    and you != parent.court.walls.threshold()
    and node.dates == parent.dates + 1
    and any landing: Tile {
      can_offer(stood, camel, landing) and node.court == after_offer(stood, camel, landing)
    }
}

spec fn all_cost(nodes: [Node], indexes: [Int], dates: Int) -> Bool {
  every index in indexes { 0 <= index < nodes.size and nodes[index].dates == dates }
}

// Whether this is the node's court, and you aren't on its threshold.
spec fn is_unfinished(nodes: [Node], index: Int, court: Court) -> Bool {
  0 <= index < nodes.size and nodes[index].court == court and court.you != court.walls.threshold()
}

// Whether all that's new is some nodes that cost this many dates, each of which is waiting.
spec fn has_grown(
  before: Search,
  waited: [Int],
  after: Search,
  waiting: [Int],
  dates: Int,
) -> Bool {
  before.nodes.is_prefix_of(after.nodes)
    and identical(after.seen, before.seen)
    and (every index in before.nodes.size..after.nodes.size {
      after.nodes[index].dates == dates and waiting.has(index)
    })
    and (every index in waited { waiting.has(index) })
    and every index in waiting {
      waited.has(index) or before.nodes.size <= index < after.nodes.size
    }
}

spec fn is_way_out(court: Court) -> Bool {
  court.you == court.walls.threshold() or can_stroll(court, court.walls.threshold())
}

spec fn legs_between(parent: Node, node: Node) -> [Leg] {
  walk: [Leg] = if node.court.you == parent.court.you { [] } else { [:walk(node.court.you)] }
  if node.camel is some(camel) { walk + [Leg.offer(camel)] } else { walk }
}

proof fn plan_from_parent(parent: Node, node: Node, legs: [Leg], dates: Int) {
  require follows(parent, node), leads_out(node.court, legs, dates - node.dates)
  claim leads_out(parent.court, legs_between(parent, node) + legs, dates - parent.dates)

  you = node.court.you
  if node.camel is some(camel) {
    rest = [Leg.offer(camel)] + legs
    prove rest[1..] == legs
    prove leads_out(you_on(parent.court, you), rest, dates - parent.dates)
    if you != parent.court.you {
      prove after_step(parent.court, you) == you_on(parent.court, you)
      prove (legs_between(parent, node) + legs)[1..] == rest
    }
  } else {
    prove (legs_between(parent, node) + legs)[1..] == legs
  }
}

proof fn plan_crosses(court: Court, legs: [Leg], dates: Int, pocket: Int) {
  require leads_out(court, legs, dates), dates <= pocket
  decreases legs.size
  claim can_cross(court, pocket)

  cross_by_staying(court, pocket)
  if legs.first() is some(:walk(tile)) {
    plan_crosses(after_step(court, tile), legs[1..], dates, pocket)
    if can_step(court, tile) {
      cross_by_step(court, tile, pocket)
    } else {
      prove after_step(court, tile) == you_on(court, tile)
      cross_by_stroll(court, tile, pocket)
    }
  }

  if legs.first() is some(:offer(camel)) {
    prove every landing: Tile {
      if can_offer(court, camel, landing)
          and leads_out(after_offer(court, camel, landing), legs[1..], dates - 1) {
        can_cross(court, pocket)
      }
    } by {
      plan_crosses(after_offer(court, camel, landing), legs[1..], dates - 1, pocket - 1)
      cross_by_offer(court, camel, landing, pocket)
    }
  }
}
