import ./fixtures { at, court_with, lorries, scattered_court }
import ./walking { walk_toward }

test "an open court takes no dates" {
  expect solve(court_with([]), 0)?.legs == [Leg.walk(at("g4"))]
}

test "a wall of traffic takes one" {
  court = court_with([lorries("c6", :south, 6)])
  expect solve(court, 0) is none
  expect solve(court, 5)?.legs == [Leg.walk(at("a7")), Leg.offer(0), Leg.walk(at("g4"))]
}

// Tries every single step and every offer, with none of the solver's shortcuts.
fn fewest_dates_slowly(start: Court, max_dates: Int) -> Int? {
  var waiting: List<Court> = [start], seen = Set<(Tile, List<Tile>, List<Tile>)>()
  for dates in 0..=max_dates {
    var later = List<Court>()
    while waiting.pop() is some(court) {
      if court.you == court.walls.threshold() { return dates }
      if not seen.add((court.you, court.camels, court.queues.map(queue => queue.head))) { continue }
      for heading in Heading.all {
        var next = copy court
        _ = next.step(heading) catch _ { continue }
        waiting.push(next)
      }

      for camel in 0..court.camels.size {
        var next = copy court
        _ = next.tempt(camel) catch _ { continue }
        later.push(next)
      }
    }

    waiting = later
  }

  none
}

test "the solver takes as few dates as a slow search, and its plan works" {
  var courts_by_dates = [0; 5]
  for seed in 0..3000 {
    var court = scattered_court(seed)
    found = solve(court, 4)
    expect found?.dates == fewest_dates_slowly(court, 4)
    plan = found else continue
    for leg in plan.legs {
      match leg {
        :walk(tile) => _ = walk_toward(edit court, tile)
        :offer(camel) => _ = court.tempt(camel)
      }
    }

    expect court.you == court.walls.threshold()
    expect plan.legs.count(leg => leg is :offer(_)) == plan.dates
    courts_by_dates[plan.dates] += 1
  }

  expect courts_by_dates.all(count => count > 0)
}
