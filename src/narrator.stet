// All of the game's plain speech: its opening and ending, its help, and its answer to each command.
import printf
import ./chronicle { Unsaved }
import ./commands
import ./court { Obstacle }
import ./grid { Heading }
import ./hints { Advice }
import ./journey { Journey, Refusal }
import ./offers { NoTaker }
import ./scribes { Name }
import ./titles
import ./walking { walk_toward }

pub const opening = [
  "You enter the greatest traffic jam in the desert on foot, with an empty fuel can and a pocket of dates. Three courts lie between you and the pump, where the eldest of all camels reclines and expects your last one.",
  "Every queue is held up by a seated camel. Stand two tiles from it, in a straight line, and offer a date. It will step toward you, and its queue will roll until something else stops it. That may well be another camel.",
  "Type a tile such as c4 to walk there, then offer. Other words are gate, undo, hint, save, help and quit.",
]

pub const help = """
  c4           walk to that tile           n s e w   take a step, or several: nne
  offer        hold out a date (o)         offer B   the same, to camel B
  gate         walk on to the next court   look      show the map again (l)
  undo         take back a move (u)        undo 5    take back five
  restart      start this court again      hint      ask the way (h)
  save as tea  name the game and save it   save      use its name, or jam-SEED
  rename mint  change the save's name      quit      leave (q)
  One line can hold several commands, as in: c4 offer gate
  After a save, each move is saved too. To come back, run with --resume tea.

   @  you        ∩B∩ camel B     [b][→][►] its queue, from tail to head
   »  the gate   ∩♛∩ Her Majesty  ≈  dust, where traffic has just rolled
  [→] a lorry    (→) a taxi      ♥→♥ a wedding coach

  A camel takes a date from two tiles away, in a row or a column, if the tile
  between is free. Her Majesty takes hers from the tile beside her. Traffic
  rolls whenever it can, and stops short of camels, traffic, walls and you.
  """

pub const ending = [
  "Her Majesty, Eldest of Camels, Mother of Standstills, First and Last Obstruction, opens one eye. She inspects your last date for some time. She has had better. She eats it, and moves her tail four inches, and there behind it is the nozzle.",
  "ALL THE HORNS OF THE DESERT SOUND AS ONE! HOOOONK! Pip-pip! Ta-ran-ta-RAAA!",
  "Your can is full. You turn to face the way you came, and feel in your empty pocket.",
  "THE END. You may quit, or undo, for even this can be taken back.",
]

pub fn arrival(journey: Journey) -> Text {
  "~ Court {journey.stage + 1} of {journey.stages.size}: {titles.court_name(journey.stage)} ~"
}

// Where you stand, and how your dates have to last.
pub fn status(journey: Journey) -> Text {
  if journey.has_fuel { return "You are at the pump, with a full can." }
  pocket = "You are at {journey.court.you.name()} with {journey.dates.with_noun("date", "dates")}"
  allowance = journey.allowance()
  if allowance < 0 { return "{pocket}, too few to satisfy Her Majesty. Try undo." }
  if journey.is_beside_majesty() { return "{pocket}. Her Majesty is waiting for your offer." }
  later = if journey.is_in_last_court() {
    ""
  } else {
    " {journey.dates - allowance - 1} for later,"
  }

  "{pocket}: {allowance} for this court,{later} 1 for Her Majesty."
}

fn describe(journey: Journey, obstacle: Obstacle) -> Text {
  match obstacle {
    :wall => "That's beyond the court. The wall is ancient, beautiful and solid."
    :gate if journey.is_in_last_court() =>
      "Her Majesty blocks the pump. She is expecting something."
    :gate => "That's the gate. Type gate to go through it."
    :you => "You are there already."
    :camel(camel) =>
      "{titles.camel_name(journey.stage, camel)} is sitting there. {where_to_stand(journey, camel)}"
    :queue(queue) =>
      "There's no squeezing between the {titles.plural(journey.court.queues[queue].vehicle)}."
  }
}

fn where_to_stand(journey: Journey, camel: Int) -> Text {
  seat = journey.court.camels[camel]
  var stands = List<Text>()
  for heading in Heading.all {
    // The walk is tried out, since it frees any traffic that you're holding up.
    stand = seat.toward(heading, 2)
    var court = copy journey.court
    _ = walk_toward(edit court, stand)
    if court.you == stand and court.landing(camel) is not none { stands.push(stand.name()) }
  }

  if stands.is_empty() { return "You can't yet get to a place to tempt it from." }
  "You could tempt it from {stands.join(" or ")}."
}

pub fn unknown_word(word: Str) -> Text {
  "Nobody here knows the word \"{printf.replace_control_chars(word.first_bytes(30))}\". Try help."
}

pub const nothing_follows_quit = "Nothing can follow quit. To keep the game, try save quit."

pub const farewell = "You take your leave. Behind you, someone tries the horn again."

pub const nothing_rolled = "No wheel turns. The chroniclers lay down their pens."

pub const through_the_gate = "You pass through the gate. The walls are closer here."

pub const cut_off = "The traffic has cut you off."

pub const restarted = "The court is as you found it, and so is your pocket."

pub fn undone(count: Int) -> Text {
  "By decree, {count.with_noun("move is", "moves are")} struck from the chronicles."
}

pub fn not_undone(count: Int, moves_made: Int) -> Text {
  if moves_made == 0 { return "There's nothing to take back." }
  if count < 1 { return "Time goes back by one move or more." }
  "You have made only {moves_made.with_noun("move", "moves")}."
}

const no_such_camel = "No such camel holds court here."

pub fn explain(journey: Journey, refusal: Refusal) -> Text {
  match refusal {
    :blocked(obstacle) => describe(journey, obstacle)
    :already_there => describe(journey, :you)
    :blocked_by_majesty => describe(journey, :gate)
    :no_way(tile) => "There's no way through to {tile.name()}."
    :out_of_reach(camel) if camel >= journey.court.camels.size => no_such_camel
    :out_of_reach(camel) => "{titles.camel_name(journey.stage, camel)} needs you two tiles away, with room to step. {where_to_stand(journey, camel)}"
    :far_from_majesty =>
      "Her Majesty does not come to you. Stand beside her, at the end of the last court."
    :no_dates if journey.is_beside_majesty() => "You hold out an empty hand. Her Majesty closes her eyes, and a dynasty seems to pass. Try undo."
    :no_dates => "There's only fluff in your pocket. Try undo."
    :journey_over => "Your can is already full. You may quit, or undo."
  }
}

pub fn no_taker(reason: NoTaker) -> Text {
  match reason {
    :no_such_camel => no_such_camel
    :none_in_reach => "No camel is two tiles from you, with a free tile between. Name one, as in offer A, to hear where to stand."
    :several_in_reach(camels) => "More than one neck is stretched toward you. Type {camels.map(camel => "offer {titles.camel_letter(camel)}").join(" or ")}."
  }
}

pub fn whisper(advice: Advice) -> Text {
  match advice {
    :play(moves) => "A tea seller murmurs: \"{commands.spell(moves)}\"."
    :undo(count) => "A tea seller counts your dates and sighs: \"undo {count}\"."
    :rest => "The tea seller has nothing more to teach you."
  }
}

pub fn taken_up(name: Name, moves: Int) -> Text {
  "The chronicle {name} is taken up after {moves.with_noun("move", "moves")}."
}

pub const bad_name = "A name is a letter, then up to 29 letters, digits or hyphens."

pub fn saved(name: Name) -> Text { "Saved. To come back, run with --resume {name}." }

pub const no_name_yet = "This game has no name yet. Try save as."

pub fn renamed(name: Name) -> Text { "Renamed. To come back, run with --resume {name}." }

pub fn still_there(name: Name) -> Text { "The chronicle {name} is still there." }

pub fn not_saved(unsaved: Unsaved) -> Text {
  name = unsaved.name
  match unsaved.reason {
    :another_chronicle => "Not saved: {name} holds another chronicle. Try save as, with a new name."
    :could_not_write => "Not saved: the scribes could not write {name}."
  }
}
