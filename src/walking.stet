// Finding your way on foot. Building a court does this about a million times, so it works on bits.
import ./court {
  Court, Lurch, is_at_rest, is_walk, max_side, spares_camels, traffic_only_advanced, walk_begins,
  walk_goes_on,
}
import ./grid { Heading, Tile }

// A set of tiles, with a number for each row and a bit for each column.
type Tiles { rows: [u16; max_side] = [0; max_side] }

fn Tiles.has(self, tile: Tile) -> Bool {
  0 <= tile.x < max_side and 0 <= tile.y < max_side and ((@rows[tile.y] >> tile.x) & 1) == 1
}

fn Tiles.flip(edit self, tile: Tile) { @rows[tile.y] ^= u16(1) << tile.x }

fn only(tile: Tile) -> Tiles {
  var tiles = Tiles {}
  tiles.flip(tile)
  tiles
}

// The tiles that no camel or vehicle is on.
fn open_tiles(court: Court) -> Tiles {
  var open = Tiles {}
  for y in 0..court.walls.height { open.rows[y] = u16((1 << court.walls.width) - 1) }
  for camel in court.camels { open.flip(camel) }
  for queue in court.queues {
    for back in 0..queue.length { open.flip(queue.head.toward(queue.heading, -back)) }
  }

  open
}

// These tiles, and the open ones that are a step from them.
fn Tiles.spread(self, open: Tiles) -> Tiles {
  var wider = Tiles {}
  for y, row in @rows { wider.rows[y] = row | (row <<% 1) | (row >> 1) }
  for y in 1..max_side { wider.rows[y] |= @rows[y - 1] }
  for y in 1..max_side { wider.rows[y - 1] |= @rows[y] }
  for y, row in open.rows { wider.rows[y] &= row }
  wider
}

// Everywhere that you could walk if the traffic stayed as it is.
pub type Reach { tiles: Tiles }

pub fn Reach.of(court: Court) -> Reach {
  open = open_tiles(court)
  var tiles = only(court.you)
  loop {
    wider = tiles.spread(open)
    if wider == tiles { return Reach { tiles } }
    tiles = wider
  }
}

pub fn Reach.has(self, tile: Tile) -> Bool { @tiles.has(tile) }

// The first of its tiles in reading order, which is the same wherever in it you stand.
pub fn Reach.corner(self) -> Tile {
  y = @tiles.rows.find_where(row => row != 0) else panic("you stand somewhere")
  Tile { x: @tiles.rows[y].trailing_zeros(), y }
}

// The first step of a shortest way. It's none if you're there already, or can't get there.
fn first_step(court: Court, target: Tile) -> Heading? {
  if target == court.you or not Reach.of(court).has(target) { return none }
  open = open_tiles(court)
  var near = only(target)
  loop {
    for heading in Heading.all {
      if near.has(court.you.toward(heading)) { return heading }
    }

    near = near.spread(open)
  }
}

// Walks you toward a tile by a shortest way, for as long as there is one. Traffic that you were
// holding up may cut you off, so this looks again after each step.
pub fn walk_toward(edit court: Court, target: Tile) -> List<Lurch> {
  claim is_walk(old court, result, court)
  claim court.camels == (old court).camels
  claim traffic_only_advanced(old court, court) and spares_camels(old court, court)
  claim if is_at_rest(old court) { is_at_rest(court) }

  var lurches = List<Lurch>()
  proof walk_begins(court)
  while first_step(court, target) is some(heading) {
    invariant is_walk(old court, lurches, court)

    spec before = court
    rolled = court.step(heading) catch _ { panic("a way only crosses free tiles") }
    proof walk_goes_on(old court, lurches, before, rolled, court)
    lurches.append(rolled)
  }

  lurches
}
