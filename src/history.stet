// Keeps the journey as it was before each move, so that any move can be taken back.
import ./court { Lurch }
import ./journey { Journey, Move, is_true_account }

pub type History { pub readonly now: Journey, pub readonly past: List<Journey> = [] }

pub fn History.new(take start: Journey) -> History { History { now: start } }

// Fails as `Journey.make` does.
pub fn History.make(edit self, move: Move) -> List<Lurch> {
  claim if succeeds { @past == old @past + [old @now] } else { self == old self }
  claim if succeeds { is_true_account(old @now, move, result, @now) }

  before = copy @now
  lurches = @now.make(move)
  @past.push(before)
  lurches
}

// Goes back to how this court was when you came into it. That can be taken back too.
pub fn History.restart(edit self) {
  claim @past == old @past + [old @now] and @now.stage == (old @now).stage

  arrival = copy (@past.first_where(journey => journey.stage == @now.stage) else @now)
  @past.push(replace(edit @now, arrival))
}

// Takes back the last `count` moves. Returns false, and does nothing, if there aren't that many.
pub fn History.undo(edit self, count: Int) -> Bool {
  claim result == (1 <= count <= (old @past).size)
  claim if result {
    @now == (old @past)[@past.size] and @past == (old @past)[..(old @past).size - count]
  }

  claim if not result { self == old self }

  if not (1 <= count <= @past.size) { return false }
  kept = @past.size - count
  @now = @past[kept]
  @past.truncate(kept)
  true
}

// This is here for its claim: after any move and an undo, all is just as it was.
pub fn any_move_can_be_taken_back(history: History, move: Move) -> Bool {
  claim result

  var after = copy history
  _ = after.make(move) catch _ { return after == history }
  after.undo(1) and after == history
}
