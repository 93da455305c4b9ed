// Reads a line of commands.
import ./grid { Heading, Tile }
import ./journey { Move }
import ./offers { Offer }
import ./scribes { Name }
import ./titles

pub type Command =
  | move(Move)
  | offer(Offer)
  | undo(Int)
  | restart
  | save
  | save_as(Name?)  // It's none if the name is missing or bad.
  | rename(Name?)   // Likewise.
  | look
  | hint
  | help
  | quit

pub data UnknownWord { word: Text }

const blanks = ascii_set(" \t")
const stops = ascii_set(",;")

// Words that may be put in to make a sentence, as in "offer a date to Apricot".
const padding = ["go", "walk", "to", "the", "then", "and", "date"]

table command_for(word: Str) -> Command? {
  "gate" or "pump" or "g" => :move(:to_gate)
  "restart" or "r"        => :restart
  "look" or "map" or "l"  => :look
  "hint" or "h"           => :hint
  "help" or "?"           => :help
  "quit" or "q"           => :quit
  else                    => none
}

pub fn parse(line: Str) -> List<Command> {
  var commands = List<Command>()
  for clause in line.lower_ascii().split_in(stops) { commands.append(parse_clause(clause)) }
  commands
}

fn parse_clause(clause: Str) -> List<Command> {
  var words = Deque<Text>()
  for word in clause.split_in(blanks) {
    if not word.is_empty() { words.push_back(word) }
  }

  var commands = List<Command>()
  while words.pop_front() is some(word) {
    if padding.has(word) or is_article(word, words.first()) { continue }
    if word is "offer" | "o" {
      commands.push(take_offer(edit words))
    } else if word == "save" {
      commands.push(take_save(edit words))
    } else if word == "rename" {
      commands.push(take_rename(edit words))
    } else if word is "undo" | "u" {
      count = words.first()?.to_int()
      if count is not none { _ = words.pop_front() }
      commands.push(:undo(count else 1))
    } else if command_for(word) is some(command) {
      commands.push(command)
    } else if Tile.from_name(word) is some(tile) {
      commands.push(:move(:walk(tile)))
    } else {
      headings = steps_in(word) else fail UnknownWord { word }
      for heading in headings { commands.push(:move(:step(heading))) }
    }
  }

  commands
}

// The "a" of "a date" isn't camel A.
fn is_article(word: Str?, next: Str?) -> Bool { word == "a" and next == "date" }

// Takes "as" and a name, if they follow "save".
fn take_save(edit words: Deque<Text>) -> Command {
  if words.first() != "as" { return :save }
  _ = words.pop_front()
  :save_as(take_name(edit words))
}

// Takes the name that follows "rename", "rename to" or "rename as".
fn take_rename(edit words: Deque<Text>) -> Command {
  if words.first() is some("to" | "as") { _ = words.pop_front() }
  :rename(take_name(edit words))
}

// Takes the next word, whatever it is, as a saved game's name.
fn take_name(edit words: Deque<Text>) -> Name? { Name.of(try words.pop_front()) }

// Takes the words after "offer" that say who gets the date, if there are any. It doesn't look past
// a word such as "then", which begins another command.
fn take_offer(edit words: Deque<Text>) -> Command {
  var follows_to = false
  while words.first() is some("the" | "date" | "to") or is_article(words.first(), words.get(1)) {
    follows_to = words.pop_front() == "to"
  }

  if words.first() is some(word) and offer_to_camel(word, follows_to) is some(offer) {
    _ = words.pop_front()
    return offer
  }

  var command = Command.offer(:to_nearby)
  while words.first() is some("her" | "majesty") {
    _ = words.pop_front()
    command = :move(:offer_to_majesty)
  }

  command
}

// Reads a camel's letter, name or seat. Without "to", a tile may turn out to be a walk.
fn offer_to_camel(word: Str, follows_to: Bool) -> Command? {
  if word.bytes is [letter] and letter is 'a'..='z' { return :move(:offer(Int(letter) - Int('a'))) }
  if titles.is_camel_name(word) { return :offer(:to_name(word)) }
  tile = try Tile.from_name(word)
  :offer(if follows_to { :to_seat_only(tile) } else { :to_seat_or_walk(tile) })
}

// Reads a heading such as "north", or a run of initials such as "nne".
fn steps_in(word: Str) -> List<Heading>? {
  if Heading.from_name(word) is some(heading) { return [heading] }
  var headings = List<Heading>()
  for letter in word.bytes {
    headings.push(try Heading.all.first_where(heading => heading.name[0] == letter))
  }

  headings
}

// What to type for these moves.
pub fn spell(moves: [Move]) -> Text {
  moves
    .map(move => match move {
      :step(heading) => "{heading.name}"
      :walk(tile) => tile.name()
      :to_gate => "gate"
      :offer(camel) => "offer {titles.camel_letter(camel)}"
      :offer_to_majesty => "offer majesty"
    })
    .join(" ")
}
