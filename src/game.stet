// Answers each line that the player types with lines to print.
import unicode
import unicode/wrapping
import ./chronicle { Chronicle, OldFile }
import ./commands { Command }
import ./court { Lurch }
import ./herald { Herald }
import ./hints
import ./history { History }
import ./journey { Journey, Move }
import ./mosaic { Paint }
import ./narrator
import ./offers { Offer }
import ./scribes { Name, Scribes }
import ./titles

const page_width = 79.0

pub type Game {
  pub readonly history: History,
  paint: Paint,
  herald: Herald,
  pub readonly chronicle: Chronicle,
  pub readonly has_quit: Bool = false,
}
  // No command changes the jam.
  claim every method { @history.now.stages == (old @history).now.stages }

// The answer to one line, so far. `dust` is the lurches to show on the map.
type Reply { lines: List<Text> = [], needs_map: Bool = false, dust: List<Lurch> = [] }

// The lines of a paragraph, after a blank one.
pub fn paragraph(text: Str) -> List<Text> {
  var lines: List<Text> = [""]
  lines + wrapping.at_spaces(text, page_width, words => F64(unicode.display_width(words)))
}

fn Reply.say(edit self, text: Str) {
  claim @lines == old @lines + paragraph(text)

  @lines.append(paragraph(text))
}

// Says why a command is refused, and returns false, which ends the line.
fn Reply.refuse(edit self, reason: Str) -> Bool {
  @say(reason)
  false
}

// Asks for the map without its dust, since the lurches so far are no longer this court's.
fn Reply.show_fresh_map(edit self) {
  @dust.clear()
  @needs_map = true
}

pub fn Game.new(start: Journey, seed: Int, paint: Paint) -> Game {
  proved require start.is_at_start()

  Game.resume(History.new(start), seed, paint, Scribes.new())
}

pub fn Game.resume(take history: History, seed: Int, paint: Paint, take scribes: Scribes) -> Game {
  chronicle = Chronicle.new(seed, scribes, history.deeds)
  Game { history, paint, herald: Herald.new(seed), chronicle }
}

// The court's name and map, and the state of your pocket.
pub fn Game.view(self, dust: [Lurch] = []) -> List<Text> {
  journey = @history.now
  paragraph(narrator.arrival(journey))
    + mosaic.draw(journey, dust, @paint)
    + paragraph(narrator.status(journey))
}

// Carries out a line's commands, up to the first that's refused, and keeps a named game's file up
// to date.
pub fn Game.respond(edit self, line: Str) -> List<Text> {
  // No move gets past the herald.
  claim never uses History.make except [Game.make]

  // The game only leaves once every command on the line has had its turn.
  claim if @has_quit and not old @has_quit {
    last commands.parse returned asked and Game.obey.calls.size == asked.size
  }

  // It leaves by way of the last try at a failed update, and whatever that says ends the reply.
  claim if @has_quit and not old @has_quit {
    last Game.leave returned words and result.ends_with(words)
  }

  // A line that doesn't quit makes no last try.
  claim @has_quit or Game.leave never called

  // No command after help is carried out.
  claim before Game.obey(_, _, _) { Game.obey(command: Command.help) never called }

  wanted = commands.parse(line) catch unknown {
    return paragraph(narrator.unknown_word(unknown.word))
  }

  if wanted.find(:quit) is some(at) and at < wanted.size - 1 {
    return paragraph(narrator.nothing_follows_quit)
  }

  var reply = Reply { needs_map: wanted.is_empty() }
  for done, command in wanted {
    invariant Game.obey.calls.size == done and @has_quit == old @has_quit

    if not @obey(command, edit reply) { break }
  }

  if @has_quit { return reply.lines }
  if reply.needs_map { reply.lines.append(@view(reply.dust)) }
  @chronicle.update(@history.deeds) catch unsaved { reply.say(narrator.not_saved(unsaved)) }
  reply.lines
}

// Ends the game, and closes its chronicle. It speaks only if the last try at an update fails.
pub fn Game.leave(edit self) -> List<Text> {
  claim @has_quit
  claim never uses files except [Chronicle.close]
  claim Chronicle.close.calls.size == 1
  claim before Chronicle.close(chronicle, deeds) {
    chronicle == old @chronicle and deeds == (old @history).deeds
  }

  claim result.is_empty() == Chronicle.close never failed _

  @has_quit = true
  @chronicle.close(@history.deeds) catch unsaved { return paragraph(narrator.not_saved(unsaved)) }
  []
}

// Hands a command on. This and the functions below return whether to go on with the line.
fn Game.obey(edit self, command: Command, edit reply: Reply) -> Bool {
  claim @has_quit == (old @has_quit or command is :quit)
  claim if command is :help | :quit { not result }

  // An offer that names a camel, by letter, name or seat, makes no move but to feed that camel.
  claim before History.make(_, made) {
    journey = (old @history).now
    match command {
      :move(move) => made == move
      :offer(:to_name(name)) =>
        made is :offer(camel) and titles.camel_called(journey.stage, name) == camel
      :offer(:to_seat_only(tile)) =>
        made is :offer(camel) and journey.court.camels.get(camel) == tile
      :offer(:to_seat_or_walk(tile)) if journey.court.camels.has(tile) =>
        made is :offer(camel) and journey.court.camels.get(camel) == tile
      else => true
    }
  }

  match command {
    :move(move) => @make(move, edit reply)
    :offer(offer) => @offer(offer, edit reply)
    :undo(count) => @undo(count, edit reply)
    :restart => @restart(edit reply)
    :save => @save(@chronicle.name_or_default(), :keep, edit reply)
    :save_as(name) => @save(name, :keep, edit reply)
    :rename(name) => @save(name, :remove, edit reply)
    :look => look(edit reply)
    :hint => @hint(edit reply)
    :help => help(edit reply)
    :quit => @quit(edit reply)
  }
}

fn Game.make(edit self, move: Move, edit reply: Reply) -> Bool {
  // The herald is given each of the move's lurches, once and in order, with the court that it
  // happened in, and all that he says goes into the reply.
  claim before Herald.proclaim(_, journey, lurch, _) {
    journey == (old @history).now
      and last History.make returned lurches
      and lurches.get(Herald.proclaim.calls.size) == lurch
  }

  claim History.make failed _
    or (last History.make returned lurches and Herald.proclaim.calls.size == lurches.size)
  claim before History.make(_, made) { made == move }
  claim History.make.calls.size <= 1
  claim after Herald.proclaim returned words { Reply.say(text: words) called }
  claim (old reply).lines.is_prefix_of(reply.lines)

  before = copy @history.now
  lurches = @history.make(move) catch refusal {
    return reply.refuse(narrator.explain(@history.now, refusal))
  }

  journey = @history.now
  if move is :offer(camel) {
    reply.say(@herald.announce_offer(before.stage, camel))
    if lurches.is_empty() { reply.say(narrator.nothing_rolled) }
  }

  for index, lurch in lurches { reply.say(@herald.proclaim(before, lurch, index == 0)) }

  reply.dust.append(lurches)

  if journey.stage != before.stage {
    reply.say(narrator.through_the_gate)
    reply.dust.clear()
  }

  if journey.has_fuel {
    for text in narrator.ending { reply.say(text) }
  }

  reply.needs_map = not journey.has_fuel

  is_cut_off = match move {
    :walk(tile) => journey.court.you != tile
    :to_gate => journey.stage == before.stage and not journey.is_beside_majesty()
    :step(_) | :offer(_) | :offer_to_majesty => false
  }

  if is_cut_off { reply.say(narrator.cut_off) }
  not is_cut_off
}

fn Game.offer(edit self, offer: Offer, edit reply: Reply) -> Bool {
  moves = offer.moves(@history.now) catch reason { return reply.refuse(narrator.no_taker(reason)) }
  for move in moves {
    if not @make(move, edit reply) { return false }
  }

  true
}

fn Game.undo(edit self, count: Int, edit reply: Reply) -> Bool {
  if not @history.undo(count) {
    return reply.refuse(narrator.not_undone(count, @history.past.size))
  }

  reply.say(narrator.undone(count))
  reply.show_fresh_map()
  true
}

fn Game.restart(edit self, edit reply: Reply) -> Bool {
  @history.restart()
  reply.say(narrator.restarted)
  reply.show_fresh_map()
  true
}

// Answers `save`, `save as` or `rename`.
fn Game.save(edit self, wanted: Name?, old_file: OldFile, edit reply: Reply) -> Bool {
  // The courts, your pocket and the moves to take back stay as they were.
  claim @history == old @history

  // A rename only touches files by `Scribes.rename`, and a plain save never calls that.
  claim never uses files except [Scribes.save, Scribes.rename]
  claim Scribes.rename.calls.size == if old_file is :remove { Scribes.save.calls.size } else { 0 }

  // A refusal removes nothing, and the game keeps its name.
  claim result or Scribes.remove never called
  claim @chronicle.name() == if result { wanted } else { (old @chronicle).name() }

  name = wanted else return reply.refuse(narrator.bad_name)
  if old_file is :remove and @chronicle.name() is none { return reply.refuse(narrator.no_name_yet) }
  left_behind = @chronicle.save(name, @history.deeds, old_file) catch unsaved {
    return reply.refuse(narrator.not_saved(unsaved))
  }

  reply.say(if old_file is :remove { narrator.renamed(name) } else { narrator.saved(name) })
  if left_behind is some(former) { reply.say(narrator.still_there(former)) }
  true
}

fn look(edit reply: Reply) -> Bool {
  reply.needs_map = true
  true
}

fn Game.hint(self, edit reply: Reply) -> Bool {
  reply.say(narrator.whisper(hints.advise(@history)))
  true
}

fn help(edit reply: Reply) -> Bool {
  for line in "\n{narrator.help}".lines() { reply.lines.push(line) }
  false
}

fn Game.quit(edit self, edit reply: Reply) -> Bool {
  reply.say(narrator.farewell)
  reply.lines.append(@leave())
  false
}
