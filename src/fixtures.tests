// Courts for the tests to play in.
import random
import ./court { Court, Queue, Walls }
import ./grid { Heading, Tile }
import ./journey { Journey, Stage }

pub fn at(name: Str) -> Tile { Tile.from_name(name) else panic("not a tile") }

pub fn lorries(head: Str, heading: Heading, length: Int) -> Queue {
  Queue { vehicle: :lorry, head: at(head), heading, length }
}

// A court of 7 by 7, with you at a4 and the gate beside g4.
pub fn court_with(queues: [Queue]) -> Court {
  var court = Court.new(Walls { width: 7, height: 7, entry_row: 3, gate_row: 3 })
  for queue in queues { expect court.add_queue(queue) }
  court
}

// Takes the steps that these letters stand for, as in "nne".
pub fn stroll(edit court: Court, letters: Str) {
  for letter in letters.bytes {
    heading = Heading.all.first_where(each => each.name[0] == letter) else panic("not a heading")
    _ = court.step(heading)
  }
}

// A small court with queues dropped anywhere that they fit. It may have no way out.
pub fn scattered_court(seed: Int) -> Court {
  var rng = random.new(seed)
  var court =
    Court.new(Walls { width: 7, height: 5, entry_row: rng.below(5), gate_row: rng.below(5) })
  for _ in 0..25 {
    head = Tile { x: rng.below(7), y: rng.below(5) }
    _ = court.add_queue(Queue {
      vehicle: :taxi,
      head,
      heading: Heading.all[rng.below(4)],
      length: rng.between(2, 4),
    })
  }

  court
}

// Two courts, each walled across by one queue. From a7, one date clears the way.
pub fn short_journey() -> Journey {
  stage = Stage { court: court_with([lorries("c6", :south, 6)]), par: 1 }
  Journey.new([stage, stage])
}
