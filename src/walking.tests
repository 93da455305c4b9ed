import ./fixtures { at, court_with, lorries, scattered_court }

test "you walk around a queue" {
  var court = court_with([lorries("c5", :south, 5)])
  expect walk_toward(edit court, at("g1")).is_empty()
  expect court.you == at("g1")
}

test "you stay put if the tile is walled off, taken or outside" {
  var court = court_with([lorries("c6", :south, 6)])
  expect walk_toward(edit court, at(each("g1", "c3", "c7", "h4", "a0"))).is_empty()
  expect court.you == at("a4")
}

test "the reach is every tile that single steps lead to" (seed: Int) {
  court = scattered_court(seed)
  var visits: List<Court> = [court], done = 0
  while done < visits.size {
    for heading in Heading.all {
      var next = copy visits[done]
      _ = next.step(heading) catch _ { continue }
      visits.push_unique(next)
    }

    done += 1
  }

  reach = Reach.of(court)
  for x in -1..=7 {
    for y in -1..=5 {
      expect reach.has(Tile { x, y }) == visits.any(visit => visit.you == Tile { x, y })
    }
  }
}
