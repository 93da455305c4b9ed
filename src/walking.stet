// Finding your way on foot.
import ./court { Court, Lurch, Walls }
import ./grid { Heading, Tile }

// A tile that's open but hasn't been reached, or the first step of a shortest way to one that has.
type Mark = blocked | open | here | begin(Heading)

// Everywhere that you could walk if the traffic stayed as it is.
pub type Reach { walls: Walls, marks: List<Mark> }

fn index_of(tile: Tile, walls: Walls) -> Int { tile.y * walls.width + tile.x }

pub fn Reach.of(court: Court) -> Reach {
  walls = court.walls
  var marks = List.filled(walls.width * walls.height, Mark.open)
  for camel in court.camels { marks[index_of(camel, walls)] = :blocked }
  for queue in court.queues {
    for back in 0..queue.length {
      marks[index_of(queue.head.toward(queue.heading, -back), walls)] = :blocked
    }
  }

  marks[index_of(court.you, walls)] = :here
  var found = List<Tile>(), done = 0
  found.reserve(marks.size)
  found.push(court.you)
  while done < found.size {
    tile = found[done]
    mark = marks[index_of(tile, walls)]
    for heading in Heading.all {
      next = tile.toward(heading)
      if not walls.enclose(next) or marks[index_of(next, walls)] is not :open { continue }
      marks[index_of(next, walls)] = if mark is :here { :begin(heading) } else { mark }
      found.push(next)
    }

    done += 1
  }

  Reach { walls, marks }
}

pub fn Reach.has(self, tile: Tile) -> Bool {
  @walls.enclose(tile) and @marks[index_of(tile, @walls)] is :here | :begin(_)
}

// The first of its tiles in reading order, which is the same wherever in it you stand.
pub fn Reach.corner(self) -> Tile {
  index = @marks.find_where(mark => mark is :here | :begin(_)) else panic("you stand somewhere")
  Tile { x: index % @walls.width, y: index / @walls.width }
}

// It's none if you're there already, or can't get there.
fn Reach.first_step_to(self, tile: Tile) -> Heading? {
  if @walls.enclose(tile) and @marks[index_of(tile, @walls)] is :begin(heading) {
    heading
  } else {
    none
  }
}

// Walks you toward a tile by a shortest way, for as long as there is one. Traffic that you were
// holding up may cut you off, so this looks again after each step.
pub fn walk_toward(edit court: Court, target: Tile) -> List<Lurch> {
  var lurches = List<Lurch>()
  while Reach.of(court).first_step_to(target) is some(heading) {
    lurches.append(court.step(heading) catch _ { panic("a way only crosses free tiles") })
  }

  lurches
}
