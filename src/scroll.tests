import random
import ./fixtures { at, court_in_the_road, court_that_cuts_you_off, random_move, short_journey }
import ./grid { Heading, Tile }
import ./journey { Move, Stage }

fn resume(contents: [u8]) -> History { read(contents).replay(short_journey()) }

const one_of_each: List<Deed> = [
  :move(:step(:north)),
  :restart,
  :move(:walk(at("a7"))),
  :move(:offer(0)),
  :move(:to_gate),
  :move(:walk(at("a7"))),
  :move(:offer(0)),
  :move(:to_gate),
  :move(:offer_to_majesty),
]

test "a scroll is the seed, and then a move to a line" {
  expect write(4, []) == "jam 4\n"
  expect write(-4, one_of_each)
    == "jam -4\nnorth\nrestart\na7\noffer A\ngate\na7\noffer A\ngate\noffer majesty\n"
}

test "every seed reads back" (seed: Int) { expect read(write(seed, [])).seed == seed }

test "every move that a court could allow reads back" {
  var moves: List<Move> = [:to_gate, :offer_to_majesty]
  for heading in Heading.all { moves.push(:step(heading)) }
  for x in 0..26 {
    moves.push(:offer(x))
    for y in 0..26 { moves.push(:walk(Tile { x, y })) }
  }

  deeds = moves.map(move => Deed.move(move)) + [Deed.restart]
  entries = read(write(1, deeds)).entries
  expect entries.size == deeds.size and entries.filter_map(entry => entry.deed) == deeds
}

test "reading allows either case, blank lines, CRLF and no final newline" {
  history = resume(
    "\r\nJAM 1\r\nNorth\n\nRESTART\r\n \t\nA7\nOFFER a\nGate\na7\noffer A\ngate\nOffer Majesty"
  )
  expect history.deeds == one_of_each and history.now.has_fuel
}

test "a scroll has to begin with its seed" {
  first = each("", "a7", "jam", "jam x", "ham 1", "jam 1 a7", "jam +1", "jam 9223372036854775808")
  expect read("{first}\n") fails BadLine { number: 1, flaw: :no_seed }
  expect read("") fails BadLine { number: 1, flaw: :no_seed }
  expect read("\n\na7\njam 1\n") fails BadLine { number: 3, flaw: :no_seed }
}

test "no other command or spelling is a move" {
  line = each(
    "undo",
    "hint",
    "look",
    "quit",
    "save",
    "jam 1",
    "n",
    "r",
    "pump",
    "offer",
    "o A",
    "offer Apricot",
    "offer her",
    "offer c7",
    "a7 offer A",
    "to a7",
    "a07",
    " a7",
    "a7,",
    "a7\rnorth",
  )
  expect resume("jam 1\n\n{line}\n") fails BadLine { number: 3, flaw: :not_a_move }
}

test "the first bad line is reported, whichever kind it is" {
  refused = each("west", "a4", "a0", "z99", "g4", "gate", "offer A", "offer Z", "offer majesty")
  expect resume(concat(["jam 1\n\n{refused}\n", [0xff]])) fails BadLine {
    number: 3,
    flaw: :refused_move,
  }

  expect resume(concat(["jam 1\n", [0xff], "\n{refused}"])) fails BadLine {
    number: 2,
    flaw: :not_a_move,
  }
}

test "nothing but a restart can follow the victory" {
  won = write(1, one_of_each)
  expect resume("{won}west") fails BadLine { number: 11, flaw: :refused_move }
  expect not resume("{won}restart").now.has_fuel
}

test "any bytes are either played or refused" (contents: List<u8>) {
  _ = resume(concat([each("", "jam 1\n"), contents])) catch BadLine(_) { return }
}

test "after any play, the game that's read back is the game that was written" {
  var cut_off = 0, gates = 0
  for seed in 0..600 {
    var rng = random.new(seed)
    first = if seed % 2 == 0 { court_that_cuts_you_off() } else { court_in_the_road(seed) }
    start = Journey.new([first, court_in_the_road(seed + 1)].map(court => Stage { court, par: 1 }))
    var history = History.new(start)
    for _ in 0..60 {
      match rng.below(20) {
        0 => history.restart()
        1 => _ = history.undo(rng.between(1, 3))
        2 => _ = history.make(:to_gate) catch _ {}
        else => {
          move = random_move(history.now.court, edit rng)
          _ = history.make(move) catch _ { continue }
          if move is :walk(tile) and history.now.court.you != tile { cut_off += 1 }
        }
      }
    }

    gates += history.now.stage
    expect read(write(seed, history.deeds)).replay(start) == history
  }

  expect cut_off > 0 and gates > 0
}
