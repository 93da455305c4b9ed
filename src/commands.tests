import ./fixtures { at }

fn moves(list: [Move]) -> List<Command> { list.map(move => Command.move(move)) }

test "steps and walks" {
  expect parse("nnE, south") == moves([:step(:north), :step(:north), :step(:east), :step(:south)])
  expect parse("go to e4 then the gate") == moves([:walk(at("e4")), :to_gate])
  expect parse(each("", " \t,")).is_empty()
}

test "an offer may name a camel, Her Majesty or nobody" {
  expect parse(each("offer A", "o a", "offer a date to a")) == moves([:offer(0)])
  expect parse("offer a date to Apricot") == [Command.offer(:to_name("apricot"))]
  expect parse("offer e e") == moves([:offer(4), :step(:east)])
  expect parse(each("offer majesty", "offer Her Majesty a date")) == moves([:offer_to_majesty])
  expect parse(each("offer", "offer a date")) == [Command.offer(:to_nearby)]
  expect parse("offer to c4") == [Command.offer(:to_seat_only(at("c4")))]
  expect parse("o c4") == [Command.offer(:to_seat_or_walk(at("c4")))]
}

test "the command that follows an offer isn't taken for a camel" {
  expect parse(each("offer then e", "offer, e"))
    == [Command.offer(:to_nearby)] + moves([:step(:east)])
}

test "two commands that are set apart mean just what they would on two lines" {
  samples = [
    "n", "e", "sw", "c4", "to c4", "g", "r", "l", "h", "?", "q", "u", "undo 2", "o", "offer a",
    "offer a date", "offer barley", "offer her", "date", "save", "save as tea", "save as a",
    "rename tea", "rename a", "rename to to",
  ]
  for first in samples {
    for second in samples {
      for joint in [", ", ";", " then ", " and ", " and then go ", " walk "] {
        line = "{first}{joint}{second}"
        expect (line, parse(line)) == (line, parse(first) + parse(second))
      }
    }
  }
}

test "undo may have a count" {
  expect parse("u undo 12 look") == [Command.undo(1), Command.undo(12), Command.look]
}

test "the word after save as is always the name" {
  word = each("Tea", "quit", "save", "as", "then", "date", "a", "c4", "nne")
  expect Name.of(word) is not none
  expect parse("save as {word} date quit") == [Command.save_as(Name.of(word)), Command.quit]
}

test "a date is padding, even right after a name" {
  word = each("tea", "a", "save", "rename")
  expect parse("a date save as {word} {each("a date", "to a date")}")
    == [Command.save_as(Name.of(word))]
}

test "a save may have no name, or a bad one" {
  expect parse("save quit") == [Command.save, Command.quit]
  expect parse(each("save as ../tea n", "save as, n"))
    == [Command.save_as(none), Command.move(:step(:north))]
  expect parse("save new") == [Command.save] + parse("n e w")
  expect parse("save tea") fails UnknownWord { word: "tea" }
}

test "the word after rename, rename to or rename as is the name" {
  word = each("Tea", "quit", "rename", "save", "the", "then", "date", "a", "c4", "nne")
  expect Name.of(word) is not none
  expect parse("{each("rename", "Rename To", "Rename As")} {word} date quit")
    == [Command.rename(Name.of(word)), Command.quit]
}

test "the names to and as need one of those words before them" {
  word = each("to", "as")
  expect parse("rename {each("to", "as")} {word}") == [Command.rename(Name.of(word))]
}

test "a name that could be read as commands never is, whichever way it's given" {
  // Every word of up to three letters that spell steps, commands or the words before a name.
  letters = ["", "a", "e", "g", "h", "l", "n", "o", "q", "r", "s", "t", "u", "w", "4"]
  for first in letters[1..] {
    for second in letters {
      for third in letters {
        word = "{first}{second}{third}"
        expect parse("save as {word} look") == [Command.save_as(Name.of(word)), Command.look]
        for start in ["rename as", "rename to"] {
          expect parse("{start} {word} look") == [Command.rename(Name.of(word)), Command.look]
        }
      }
    }
  }
}

test "a rename may have no name, or a bad one" {
  expect parse("{each("rename", "rename to", "rename as")}{each(",", ";", " ../tea")} n")
    == [Command.rename(none), Command.move(:step(:north))]
}

test "one unknown word spoils the line" {
  expect parse("n dance e") fails UnknownWord { word: "dance" }
}

test "any line is either read or refused" (line: Text) {
  _ = parse(line) catch UnknownWord(_) { return }
}

test "moves read back as they were spelled" {
  samples: List<Move> = [
    :step(:east),
    :walk(at("e4")),
    :to_gate,
    :offer(0),
    :offer(4),
    :offer(11),
    :offer_to_majesty,
  ]
  pair: List<Move> = [samples[each(0..7)], samples[each(0..7)]]
  expect parse(spell(pair)) == moves(pair)
}
