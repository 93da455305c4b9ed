// Tiles and compass headings. Columns count from the west and rows from the north, both from 0.

pub type Heading = north | east | south | west

pub data Tile { x: Int, y: Int }

// The tile that's `steps` away along a heading, or against it if `steps` is negative.
pub fn Tile.toward(self, heading: Heading, steps: Int = 1) -> Tile {
  claim distance(self, result) == steps.abs() and (result.x == @x or result.y == @y)

  match heading {
    :north => Tile { x: @x, y: @y - steps }
    :east => Tile { x: @x + steps, y: @y }
    :south => Tile { x: @x, y: @y + steps }
    :west => Tile { x: @x - steps, y: @y }
  }
}

// The heading along which `other` lies exactly `steps` away, if there is one.
pub fn Tile.heading_to(self, other: Tile, steps: Int = 1) -> Heading? {
  for heading in Heading.all {
    if @toward(heading, steps) == other { return heading }
  }

  none
}

pub spec fn distance(a: Tile, b: Tile) -> Int { (a.x - b.x).abs() + (a.y - b.y).abs() }

// For claims about "some number of steps". Unlike an Int, it has no limit.
pub spec data Steps { count: Int }

pub fn column_letter(x: Int) -> Char { Char(u8(Int('a') + x)) }

// A tile's name on the map, such as c4.
pub fn Tile.name(self) -> Text { "{column_letter(@x)}{@y + 1}" }

pub fn Tile.from_name(name: Str) -> Tile? {
  letter = try name.bytes.first()
  if letter is not 'a'..='z' { return none }
  row = try name.bytes[1..].parse_digits(10)
  Tile { x: Int(letter) - Int('a'), y: (try Int.of(row)) - 1 }
}

expect Heading.all.map(heading => Tile { x: 2, y: 3 }.toward(heading).name())
  == ["c3", "d4", "c5", "b4"]

expect Tile.from_name("c4") == Tile { x: 2, y: 3 } and Tile { x: 2, y: 3 }.name() == "c4"
expect Tile.from_name(each("", "c", "4", "c-4", "c4x", "é4", "c99999999999999999999")) is none
