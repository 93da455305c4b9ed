// The text of a saved game, which the player knows as a chronicle. It holds only a seed and moves,
// which are played again by the rules, so no edit to it can make up a position.
import ./commands
import ./history { Deed, History, deeds_decide }
import ./journey { Journey }

// A line that isn't blank. It has no deed if it's some other kind of line.
data Entry { line_number: Int, deed: Deed? }

pub type Scroll { pub readonly seed: Int, entries: List<Entry> }

pub table Flaw | message: LogLine {
  no_seed      | "expected jam and a seed"
  not_a_move   | "that isn't a move"
  refused_move | "the rules refuse that move"
}

pub data BadLine { number: Int, flaw: Flaw }

fn seed_line(seed: Int) -> Text { "jam {seed}" }

fn spell(deed: Deed) -> Text {
  match deed {
    :move(move) => commands.spell([move])
    :restart => "restart"
  }
}

pub fn write(seed: Int, deeds: [Deed]) -> Text {
  var text = "{seed_line(seed)}\n"
  for deed in deeds { text.add("{spell(deed)}\n") }
  text
}

fn read_seed(line: Str) -> Int? {
  seed = try (try line.cut(' ').1).to_int()
  if line.equals_no_case_ascii(seed_line(seed)) { seed } else { none }
}

// Of all the ways to type a move, a scroll takes only the one that it's written in.
fn read_deed(line: Str) -> Deed? {
  typed = commands.parse(line) catch _ { return none }
  deed = match typed {
    [:move(move)] => Deed.move(move)
    [:restart] => Deed.restart
    else => return none
  }

  if line.equals_no_case_ascii(spell(deed)) { deed } else { none }
}

// This fails only for the seed's line. A later line that isn't a move is left for `replay` to
// report, since the rules may refuse an earlier one.
pub fn read(contents: [u8]) -> Scroll {
  text = contents.utf8_lossy()
  lines = text.lines()
  first = lines.find_where(line => not line.is_blank())
    else fail BadLine { number: 1, flaw: :no_seed }
  seed = read_seed(lines[first]) else fail BadLine { number: first + 1, flaw: :no_seed }

  var entries = List<Entry>()
  for index in first + 1..lines.size {
    line = lines[index]
    if not line.is_blank() {
      entries.push(Entry { line_number: index + 1, deed: read_deed(line) })
    }
  }

  Scroll { seed, entries }
}

spec fn Scroll.lists(self, deeds: [Deed]) -> Bool {
  @entries.size == deeds.size and every i, deed in deeds { @entries[i].deed == deed }
}

// Plays the moves from the start of their jam, or fails with the first BadLine.
pub fn Scroll.replay(self, start: Journey) -> History {
  proved require start.is_at_start()

  // Every line is played, in order, from the start.
  claim if succeeds { result.after(0) == start and @lists(result.deeds) }

  // If these are the moves of a game that was played, you get that very game back.
  claim every left: History {
    if left.after(0) == start and @lists(left.deeds) { succeeds and result == left }
  }

  var history = History.new(start)
  for done, entry in @entries {
    invariant history.after(0) == start and history.deeds.size == done
    invariant every left: History {
      if left.after(0) == start and @lists(left.deeds) { history.leads_to(left) }
    }

    number = entry.line_number
    deed = entry.deed else fail BadLine { number, flaw: :not_a_move }
    history.perform(deed) catch _ { fail BadLine { number, flaw: :refused_move } }
  }

  prove every left: History {
    if left.after(0) == start and @lists(left.deeds) { history == left }
  } by {
    deeds_decide(history, left)
  }

  history
}
