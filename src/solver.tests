import ./fixtures { at, court_in_the_road, court_with, lorries, scattered_court }
import ./jam
import ./walking { walk_toward }

test "an open court takes no dates" {
  expect solve(court_with([]), 0)?.legs == [Leg.walk(at("g4"))]
}

test "a wall of traffic takes one" {
  court = court_with([lorries("c6", :south, 6)])
  expect solve(court, 0) is none
  expect solve(court, 5)?.legs == [Leg.walk(at("a7")), Leg.offer(0), Leg.walk(at("g4"))]
}

// Tries every single step and every offer, with none of the solver's shortcuts.
fn fewest_dates_slowly(start: Court, max_dates: Int) -> Int? {
  var waiting: List<Court> = [start], seen = Set<(Tile, List<Tile>, List<Tile>)>()
  for dates in 0..=max_dates {
    var later = List<Court>()
    while waiting.pop() is some(court) {
      if court.you == court.walls.threshold() { return dates }
      if not seen.add((court.you, court.camels, court.queues.map(queue => queue.head))) { continue }
      for heading in Heading.all {
        var next = copy court
        _ = next.step(heading) catch _ { continue }
        waiting.push(next)
      }

      for camel in 0..court.camels.size {
        var next = copy court
        _ = next.tempt(camel) catch _ { continue }
        later.push(next)
      }
    }

    waiting = later
  }

  none
}

// Returns the dates that the court takes, if that's 4 or fewer.
fn check_solver(start: Court) -> Int? {
  found = solve(start, 4)
  expect found?.dates == fewest_dates_slowly(start, 4)
  plan = try found
  var court = copy start
  for leg in plan.legs {
    match leg {
      :walk(tile) => _ = walk_toward(edit court, tile)
      :offer(camel) => _ = court.tempt(camel)
    }
  }

  expect court.you == court.walls.threshold()
  expect plan.legs.count(leg => leg is :offer(_)) == plan.dates
  plan.dates
}

test "the solver takes as few dates as a slow search, and its plan works" {
  var courts_by_dates = [0; 5]
  for seed in 0..3000 {
    if check_solver(scattered_court(seed)) is some(dates) { courts_by_dates[dates] += 1 }
  }

  expect courts_by_dates.all(count => count > 0)
}

test "that holds too if you start out holding up traffic" {
  var with_offers = 0
  for seed in 0..3000 {
    court = court_in_the_road(seed)
    if court.is_held_up_by_you() and check_solver(court) is some(1..=4) { with_offers += 1 }
  }

  expect with_offers > 0
}

test "the slow search saves no date in a real jam" {
  set_time_limit(120s)
  for stage in jam.generate(3).start.stages {
    expect fewest_dates_slowly(stage.court, stage.par) == stage.par
  }
}
