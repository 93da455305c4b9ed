// Courts for the tests to play in, and ways through them.
import random
import ./court { Court, Queue, Walls }
import ./grid { Heading, Tile }
import ./journey { Journey, Move, Stage }

pub fn at(name: Str) -> Tile { Tile.from_name(name) else panic("not a tile") }

pub fn lorries(head: Str, heading: Heading, length: Int) -> Queue {
  Queue { vehicle: :lorry, head: at(head), heading, length }
}

// A court of 7 by 7, with you at a4 and the gate beside g4.
pub fn court_with(queues: [Queue]) -> Court {
  var court = Court.new(Walls { width: 7, height: 7, entry_row: 3, gate_row: 3 })
  for queue in queues { expect court.add_queue(queue) }
  court
}

// Takes the steps that these letters stand for, as in "nne".
pub fn stroll(edit court: Court, letters: Str) {
  for letter in letters.bytes {
    heading = Heading.all.first_where(each => each.name[0] == letter) else panic("not a heading")
    _ = court.step(heading)
  }
}

// A small court with queues dropped anywhere that they fit. It may have no way out.
pub fn scattered_court(seed: Int) -> Court {
  var rng = random.new(seed)
  var court =
    Court.new(Walls { width: 7, height: 5, entry_row: rng.below(5), gate_row: rng.below(5) })
  for _ in 0..25 {
    head = Tile { x: rng.below(7), y: rng.below(5) }
    _ = court.add_queue(Queue {
      vehicle: :taxi,
      head,
      heading: Heading.all[rng.below(4)],
      length: rng.between(2, 4),
    })
  }

  court
}

// A scattered court whose last camel has gone. If there was room to, you stand in its queue's way.
// Random play almost never leads to that, since it takes a chain of lurches.
pub fn court_in_the_road(seed: Int) -> Court {
  court = scattered_court(seed)
  queue = court.queues.last() else return court
  road = queue.head.toward(queue.heading, 2)
  court.with_you_at(if court.is_free(road) { road } else { court.you })
    .without_camel(court.camels.size - 1)
}

// You're at c5, holding up one queue, whose flank holds up another in row 2.
pub fn court_that_cuts_you_off() -> Court {
  seated = court_with([lorries("c3", :south, 3), lorries("e2", :west, 3)])
  seated.with_you_at(at("c5")).without_camel(1).without_camel(0)
}

// A step, a walk or an offer to a camel. Most are refused.
pub fn random_move(court: Court, edit rng: random.Rng) -> Move {
  match rng.below(4) {
    0 => :step(Heading.all[rng.below(4)])
    1 => :walk(Tile { x: rng.below(court.walls.width), y: rng.below(court.walls.height) })
    else => :offer(rng.below(court.camels.size + 1))
  }
}

// Two courts, each walled across by one queue. From a7, one date clears the way.
pub fn short_journey() -> Journey {
  stage = Stage { court: court_with([lorries("c6", :south, 6)]), par: 1 }
  Journey.new([stage, stage])
}

// These are for either court of the short journey, from its entrance.
pub const clear_the_way: List<Move> = [:walk(at("a7")), :offer(0)]
pub const through_a_court = clear_the_way + [Move.to_gate]
pub const waste_a_date = clear_the_way + [Move.walk(at("b5")), Move.offer(0)]
pub const wastefully_through_a_court = waste_a_date + [Move.to_gate]

// These are from its start.
pub const to_the_pump = through_a_court + through_a_court
pub const to_victory = to_the_pump + [Move.offer_to_majesty]
