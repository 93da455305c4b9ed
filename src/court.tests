import ./fixtures { at, court_with, lorries, scattered_court, stroll }

test "a camel steps toward you, and its queue rolls to the wall" {
  var court = court_with([lorries("c3", :south, 3)])
  expect court.tempt(0) == [Lurch { queue: 0, from: at("c3"), tiles: 4, stopped_by: :wall }]
  expect court.camels == [at("b4")]
  expect court.queues[0].tiles() == [at("c7"), at("c6"), at("c5")]
}

test "a camel that's led along its lane still holds its queue" {
  var court = court_with([lorries("d4", :west, 3)])
  expect court.tempt(0) == [Lurch { queue: 0, from: at("d4"), tiles: 1, stopped_by: :camel(0) }]
}

test "a camel seated in another's lane halts that traffic" {
  var court = court_with([lorries("c3", :south, 3), lorries("d7", :west, 2)])
  expect court.tempt(0) == [Lurch { queue: 0, from: at("c3"), tiles: 3, stopped_by: :camel(1) }]
}

test "one lurch sets off another" {
  var court = court_with([lorries("c3", :south, 3), lorries("e2", :west, 2)])
  stroll(edit court, "seeen")
  expect court.tempt(1) == [Lurch { queue: 1, from: at("e2"), tiles: 1, stopped_by: :queue(0) }]
  stroll(edit court, "swwwn")
  expect court.tempt(0) == [
    Lurch { queue: 0, from: at("c3"), tiles: 4, stopped_by: :wall },
    Lurch { queue: 1, from: at("d2"), tiles: 3, stopped_by: :wall },
  ]
}

test "traffic stops short of you, and rolls on when you step aside" {
  var court = court_with([lorries("e4", :west, 3)])
  court.camels[0] = at("g7")  // The queue is loose, and rolls at your next step.
  expect court.step(:east) == [Lurch { queue: 0, from: at("e4"), tiles: 2, stopped_by: :you }]
  expect court.step(:north) == [Lurch { queue: 0, from: at("c4"), tiles: 2, stopped_by: :wall }]
}

test "at a crossing, the tempted camel's queue goes first, and otherwise the earliest letter" {
  var court = court_with([lorries("e4", :west, 3), lorries("c3", :south, 3)])
  court.camels[0] = at("g7")
  stroll(edit court, "ns")  // Now both queues are waiting for camel B.
  expect court.without_camel(1).queues.map(queue => queue.head) == [at("b4"), at("c3")]
  expect court.tempt(1) == [
    Lurch { queue: 1, from: at("c3"), tiles: 4, stopped_by: :wall },
    Lurch { queue: 0, from: at("d4"), tiles: 1, stopped_by: :camel(1) },
  ]
}

test "a camel won't come from too near, too far, or through traffic" {
  var court =
    court_with([lorries("c3", :south, 3), lorries("b3", :south, 1), lorries("e3", :south, 1)])
  expect court.tempt(each(0, 1, 2, 3, -1)) fails OutOfReach {}
}

test "a step fails with what's in the way" {
  var court = court_with([lorries("b4", :north, 1), lorries("a6", :north, 1)])
  expect court.step(:west) fails Obstacle.wall
  expect court.step(:east) fails Obstacle.queue(0)
  expect court.step(:south) fails Obstacle.camel(1)
}

test "a queue is only added where it and its camel have room" {
  var court = court_with([lorries("c3", :south, 3)])
  expect not court.add_queue(
    each(
      lorries("d2", :east, 3),
      lorries("d4", :west, 2),
      lorries("g1", :east, 2),
      lorries("e2", :south, 3),
      lorries("a5", :south, 2),
    )
  )
}

type Act = walk(Heading) | offer(u8)

// Replays each lurch a tile at a time on a plain set of the tiles that are taken.
test "no vehicle drives through anything on its way" (seed: Int, acts: List<Act>) {
  var court = scattered_court(seed)
  for act in acts {
    var bodies = court.queues.map(queue => queue.tiles())
    lurches = match act {
      :walk(heading) => court.step(heading) catch _ { continue }
      :offer(number) => court.tempt(Int(number) % 8) catch _ { continue }
    }

    var taken = Set.of(bodies.flat_map(body => copy body) + court.camels + [court.you])
    for lurch in lurches {
      edit body = bodies[lurch.queue]
      heading = court.queues[lurch.queue].heading
      expect lurch.from == body[0] and lurch.tiles >= 1
      for _ in 0..lurch.tiles {
        next = body[0].toward(heading)
        expect not taken.has(next)
        _ = taken.add(next)
        body.insert(0, next)
        _ = taken.swap_remove(body.pop() else panic("a queue has a tail"))
      }

      stop = body[0].toward(heading)
      expect taken.has(stop) or not court.walls.enclose(stop)
      expect match lurch.stopped_by {
        :wall => not court.walls.enclose(stop) and stop != court.walls.threshold().toward(:east)
        :gate => stop == court.walls.threshold().toward(:east)
        :you => stop == court.you
        :camel(camel) => stop == court.camels[camel]
        :queue(queue) => bodies[queue].has(stop)
      }
    }

    expect bodies == court.queues.map(queue => queue.tiles())
  }
}
