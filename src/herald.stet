// Proclaims each lurch like the fall of an empire.
import random { Rng }
import ./court { Lurch, Obstacle, Vehicle }
import ./journey { Journey }
import ./titles

const honours = [
  "Keeper of the Left Lane",
  "Scourge of Timetables",
  "Shadow of the Roundabout",
  "Twice Unmoved",
  "Defender of the Handbrake",
  "Light of the Lay-by",
  "Terror of the Morning Rush",
  "Warden of Both Humps",
  "Chewer of Road Maps",
  "Heir to the Hard Shoulder",
  "Eclipse of the Green Light",
  "Sovereign of All That Idles",
  "Who Has Never Indicated",
]

const manners = [
  "unfolds in four instalments, takes one step toward you, and sits down to the date",
  "considers the date, and then you, and advances one step for the sake of the date",
  "rises with a groan heard in three provinces, steps toward you, and subsides, chewing",
  "accepts your tribute, one step nearer, and is seated again before it is swallowed",
  "makes a royal progress of one step, and takes the date and part of your sleeve",
]

const cries = [
  "HEAR, O NATIONS!",
  "WEEP, YE CHRONICLERS!",
  "LET THE TABLETS RECORD IT!",
  "THUS ENDS AN AGE!",
  "TREMBLE, YE MAPMAKERS!",
  "O FORTUNE! O FIRST GEAR!",
  "LOOK ON THIS LANE, YE MIGHTY!",
]

// For a lurch that another has set off.
const later_cries = ["AND THE RUIN SPREADS!", "NOR FALLS IT ALONE!", "WOE UPON WOE!"]

const pasts = [
  "which had stood since breakfast",
  "on which the sun had never stopped beating",
  "where three generations were born in neutral",
  "thought eternal by its own poets",
  "whose borders no living driver had seen change",
  "cradle of philosophy and of warm sandwiches",
  "which had lately begun to mint its own coins",
]

const great_falls = ["thunders", "is swept", "goes roaring", "is hurled by destiny"]
const small_falls = ["totters", "shudders", "is dragged by history"]

table realm(vehicle: Vehicle) -> Str {
  :lorry => "Lorry Empire"
  :taxi  => "Taxi Dominion"
  :coach => "Wedding Coach Dynasty"
}

table epitaphs(vehicle: Vehicle) -> [Str; 4] {
  :lorry => ["Of its melons, only legends remain.", "A mudflap marks where the capital stood.", "Nine hundred crates of hens go into exile.", "Scholars will blame the gearbox."]
  :taxi  => ["Its meters are running still.", "Every driver says that he foresaw it.", "The fare will be disputed for centuries.", "Its beaded seat covers pass to lesser heirs."]
  :coach => ["The top tier of the cake is lost to history.", "Forty aunts tear their hats.", "The band plays on, in a minor key.", "Two great houses are united, in the aisle, by the brakes."]
}

table horns(vehicle: Vehicle) -> [Str; 3] {
  :lorry => ["HOOOONK!", "BWAAARP!", "PSSSHHH-BWOMP!"]
  :taxi  => ["Pip-pip!", "MEEP!", "Parp-parp-PAAARP!"]
  :coach => ["Ta-ran-ta-RAA!", "Tootle-oo-LOO!", "Dum-dum-da-DUM!"]
}

pub type Herald { rng: Rng, uses: Map<Text, Int> = Map() }

pub fn Herald.new(seed: Int) -> Herald { Herald { rng: random.new(seed) } }

// Picks among the phrases that have been heard least, so that none comes round again too soon.
fn Herald.one_of(edit self, phrases: [Str]) -> Text {
  var shuffled = phrases.map(phrase => "{phrase}")
  @rng.shuffle(edit shuffled)
  phrase = copy (shuffled.min_by(each => @uses.get(each) else 0) else panic("there are phrases"))
  @uses.increment(phrase)
  phrase
}

// A camel's honour never changes, though its manners do.
pub fn Herald.announce_offer(edit self, stage: Int, camel: Int) -> Text {
  honour = honours[(camel + 4 * stage) % honours.size]
  "{titles.camel_name(stage, camel)}, {honour}, {@one_of(manners)}."
}

fn realm_of(journey: Journey, queue: Int) -> Text {
  "{realm(journey.court.queues[queue].vehicle)} of {titles.camel_name(journey.stage, queue)}"
}

fn extent(journey: Journey, lurch: Lurch) -> Text {
  heading = journey.court.queues[lurch.queue].heading.name
  if lurch.tiles == 1 { "one whole length {heading}" } else { "{lurch.tiles} lengths {heading}" }
}

fn ending(journey: Journey, lurch: Lurch) -> Text {
  match lurch.stopped_by {
    :wall => "meets the wall at the end of the world"
    :gate if journey.is_in_last_court() => "dips its lamps before Her Majesty, who sleeps on"
    :gate => "is turned back at the gate, which no wheel has ever passed"
    :you => "halts a hand's breadth from your sandals"
    :camel(camel) if camel == lurch.queue => "finds its sovereign seated before it again"
    :camel(camel) =>
      "is humbled before {titles.camel_name(journey.stage, camel)}, who does not look up"
    :queue(queue) => "is checked at the frontier of the {realm_of(journey, queue)}"
  }
}

// A longer lurch gets a longer fanfare.
pub fn Herald.proclaim(edit self, journey: Journey, lurch: Lurch, is_first: Bool) -> Text {
  // Whichever phrases are drawn, it says which queue rolled, how far, and what stopped it.
  claim result.contains(realm_of(journey, lurch.queue))
  claim result.contains(extent(journey, lurch))
  claim result.contains(ending(journey, lurch))

  queue = journey.court.queues[lurch.queue]
  cry = if is_first { @one_of(cries) } else { @one_of(later_cries) }
  past = @one_of(pasts)
  fall = if lurch.tiles == 1 { @one_of(small_falls) } else { @one_of(great_falls) }

  var text = "{cry} The {realm_of(journey, lurch.queue)}, {past}, {fall} {extent(journey, lurch)},"
  text.add(" and {ending(journey, lurch)}")
  prove text.contains(ending(journey, lurch))
  text.add(". {@one_of(epitaphs(queue.vehicle))}")
  for _ in 0..lurch.tiles.ceil_div(2) { text.add(" {@one_of(horns(queue.vehicle))}") }
  text
}
