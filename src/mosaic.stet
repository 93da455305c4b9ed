// Draws a court, three characters to a tile. Everything can be told apart without colour.
import ./builder { max_queues }
import ./court { Court, Lurch, Queue, Vehicle }
import ./grid { Heading, Tile, column_letter }
import ./journey { Journey }
import ./titles

pub type Paint = plain | coloured

// Some characters, and their colours in a terminal's palette of 256.
data Patch { text: Text, ink: u8, ground: u8 }

fn Patch.painted(self, paint: Paint) -> Text {
  match paint {
    :plain => @text
    :coloured => "\u{1b}[1;38;5;{@ink};48;5;{@ground}m{@text}\u{1b}[0m"
  }
}

const white: u8 = 231
const black: u8 = 16
const gold: u8 = 220
const red: u8 = 160
const pale_sand: u8 = 230
const dark_sand: u8 = 223
const dust: u8 = 137

// A camel and its queue share a colour.
const liveries: [u8; max_queues] = [124, 26, 28, 91, 130, 30, 162, 58, 19, 52, 240, 61]

// Each court's wall alternates between two tiles.
const wall_tiles = [
  [Patch { text: "▚▚▚", ink: 45, ground: 17 }, Patch { text: "▞▞▞", ink: 195, ground: 17 }],
  [Patch { text: "▛▀▜", ink: 43, ground: 22 }, Patch { text: "▙▄▟", ink: 142, ground: 22 }],
  [Patch { text: "▒◆▒", ink: 220, ground: 52 }, Patch { text: "▒◇▒", ink: 209, ground: 52 }],
]

table arrow(heading: Heading, is_head: Bool) -> Str {
  :north | true  => "▲"
  :east  | true  => "►"
  :south | true  => "▼"
  :west  | true  => "◄"
  :north | false => "↑"
  :east  | false => "→"
  :south | false => "↓"
  :west  | false => "←"
}

fn bodywork(vehicle: Vehicle, mark: Str) -> Text {
  match vehicle {
    :lorry => "[{mark}]"
    :taxi => "({mark})"
    :coach => "♥{mark}♥"
  }
}

// The last vehicle in a queue carries its camel's letter.
fn vehicle_patch(queue: Queue, number: Int, tile: Tile) -> Patch {
  mark = if tile == queue.tail() {
    "{titles.camel_letter(number).lower_ascii()}"
  } else {
    "{arrow(queue.heading, tile == queue.head)}"
  }

  Patch { text: bodywork(queue.vehicle, mark), ink: white, ground: liveries[number] }
}

fn camel_patch(camel: Int) -> Patch {
  Patch { text: "∩{titles.camel_letter(camel)}∩", ink: liveries[camel], ground: gold }
}

fn wall_patch(journey: Journey, tile: Tile) -> Patch {
  wall_tiles[journey.stage][(tile.x + tile.y).floor_mod(2)]
}

fn gate_patch(journey: Journey) -> Patch {
  if journey.is_in_last_court() {
    Patch { text: "∩♛∩", ink: gold, ground: black }
  } else {
    Patch { text: " » ", ink: red, ground: pale_sand }
  }
}

// Whether a queue has just rolled off this tile.
fn has_tracks(court: Court, lurches: [Lurch], tile: Tile) -> Bool {
  lurches.any(lurch => {
    queue = court.queues[lurch.queue]
    Queue {
      ..queue,
      head: lurch.from.toward(queue.heading, lurch.tiles - queue.length),
      length: lurch.tiles,
    }.covers(tile)
  })
}

fn patch_at(journey: Journey, lurches: [Lurch], tile: Tile) -> Patch {
  court = journey.court
  match court.obstacle_at(tile) {
    some(:wall) => wall_patch(journey, tile)
    some(:gate) => gate_patch(journey)
    some(:you) => Patch { text: " @ ", ink: white, ground: black }
    some(:camel(camel)) => camel_patch(camel)
    some(:queue(number)) => vehicle_patch(court.queues[number], number, tile)
    none => Patch {
      text: if has_tracks(court, lurches, tile) { " ≈ " } else { " · " },
      ink: dust,
      ground: if (tile.x + tile.y) % 2 == 0 { pale_sand } else { dark_sand },
    }
  }
}

// What's east of the wall on one row. It's as wide on every row.
fn margin(journey: Journey, y: Int, paint: Paint) -> Text {
  if not journey.is_in_last_court() { return "  " }
  if y != journey.court.walls.gate_row { return "        " }
  Patch { text: " PUMP ", ink: white, ground: red }.painted(paint) + "  "
}

fn legend_line(journey: Journey, camel: Int, paint: Paint) -> Text {
  queue = journey.court.queues.get(camel) else return ""
  name = titles.camel_name(journey.stage, camel)
  "{camel_patch(camel).painted(paint)} {name}, {titles.plural(queue.vehicle)}"
}

// The lines of the map, with the camels listed beside it, and dust where these lurches passed.
pub fn draw(journey: Journey, lurches: [Lurch], paint: Paint) -> List<Text> {
  walls = journey.court.walls
  var letters = "     "
  for x in 0..walls.width { letters.add(" {column_letter(x)} ") }

  var lines: List<Text> = [letters + "   " + margin(journey, -1, paint)]
  for y in -1..=walls.height {
    var line = if 0 <= y < walls.height { "{y + 1} " } else { "  " }
    for x in -1..=walls.width {
      line.add(patch_at(journey, lurches, Tile { x, y }).painted(paint))
    }

    lines.push(line + margin(journey, y, paint))
  }

  // A crowded court's list runs on below the map.
  lines.grow_to(journey.court.camels.size, " ".repeat(lines[0].size))
  for camel, edit line in lines {
    line = "{(line + legend_line(journey, camel, paint)).trim_end()}"
  }

  lines
}
