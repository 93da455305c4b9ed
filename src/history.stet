// Keeps the journey as it was before each move, so that any move can be taken back.
import ./court { Lurch }
import ./journey { Journey, Move, is_true_account }

// What counts as one move, for undo and in a saved game.
pub type Deed = move(Move) | restart

pub type History {
  pub readonly now: Journey,
  pub readonly past: List<Journey> = [],
  pub readonly deeds: List<Deed> = [],  // what you did in each of those journeys
}
  // Play leads from the start to here, by just these deeds.
  claim @deeds.size == @past.size
  claim every moves in 0..@deeds.size { @is_played(moves) }
  // It's all one jam, and you never go back to an earlier court, except by undo.
  claim every journey in @past {
    journey.stages == @now.stages and journey.stage <= @now.stage
  }
  claim every j, later in @past {
    every i in 0..j { @past[i].stage <= later.stage }
  }
  claim @after(0).is_at_start()
  // Each court was as it was built when you came into it.
  claim every moves in 0..=@past.size {
    if @is_arrival(moves) { @after(moves).has_just_arrived() }
  }

// The journey as it was after this many moves.
pub spec fn History.after(self, moves: Int) -> Journey { @past.get(moves) else @now }

// Whether you had just come into a court after this many moves.
spec fn History.is_arrival(self, moves: Int) -> Bool {
  moves == 0 or @after(moves - 1).stage != @after(moves).stage
}

// Whether the rules allow the deed that came after this many moves, and it led to the next journey.
spec fn History.is_played(self, moves: Int) -> Bool {
  match @deeds.get(moves) {
    some(:move(move)) => outcome(@after(moves), move) == @after(moves + 1)
    some(:restart) => any arrival in 0..=moves {
      @is_arrival(arrival)
        and @after(arrival).stage == @after(moves).stage
        and @after(arrival) == @after(moves + 1)
    }
    none => false
  }
}

// Whether the other game has the same start, and begins with all of this one's deeds.
pub spec fn History.leads_to(self, other: History) -> Bool {
  @after(0) == other.after(0) and @deeds.is_prefix_of(other.deeds)
}

// Where a move leads, or none if the rules refuse it.
spec fn outcome(before: Journey, move: Move) -> Journey? {
  var after = before
  _ = after.make(move) catch _ { return none }
  after
}

pub fn History.new(take start: Journey) -> History {
  proved require start.is_at_start()

  History { now: start }
}

// Fails as `Journey.make` does.
pub fn History.make(edit self, move: Move) -> List<Lurch> {
  claim if succeeds { @past == old @past + [old @now] } else { self == old self }
  claim if succeeds { @deeds == old @deeds + [Deed.move(move)] }
  claim if succeeds { is_true_account(old @now, move, result, @now) }

  // It only refuses what the journey does, so what's proved to be allowed there is allowed here.
  claim before Journey.make(journey, made) { journey == old @now and made == move }
  claim if fails { Journey.make failed _ }
  claim succeeds == (outcome(old @now, move) is not none)

  before = copy @now
  lurches = @now.make(move)
  @past.push(before)
  @deeds.push(:move(move))
  lurches
}

// Goes back to how this court was when you came into it. That can be taken back too.
pub fn History.restart(edit self) {
  claim @past == old @past + [old @now] and @now.stage == (old @now).stage
  claim @deeds == old @deeds + [Deed.restart]
  claim @now.has_just_arrived()

  // Everything is as you found it, including your pocket.
  claim any moves in 0..=(old @past).size {
    (old self).is_arrival(moves) and @now == (old self).after(moves)
  }

  // A saved game may have any number of moves before this court, and of restarts in it.
  earlier_moves = @past.partition_point(journey => journey.stage < @now.stage)
  arrival = copy (@past.get(earlier_moves) else @now)
  @past.push(replace(edit @now, arrival))
  @deeds.push(:restart)
}

// Does a deed of either kind, and fails as `make` does.
pub fn History.perform(edit self, deed: Deed) {
  claim if succeeds {
    @after(0) == (old self).after(0) and @deeds == old @deeds + [deed]
  }

  // What one game did next, another that has gone the same way can do too.
  claim every other: History {
    if (old self).leads_to(other) and other.deeds.get((old @deeds).size) == deed { succeeds }
  }

  prove every other: History {
    if @leads_to(other) and other.deeds.get(@deeds.size) == deed {
      @now == other.after(@deeds.size) and other.is_played(@deeds.size)
    }
  } by {
    agree_until(self, other, @deeds.size)
  }

  match deed {
    :move(move) => _ = @make(move)
    :restart => @restart()
  }
}

// Takes back the last `count` moves. Returns false, and does nothing, if there aren't that many.
pub fn History.undo(edit self, count: Int) -> Bool {
  claim result == (1 <= count <= (old @past).size)
  claim if result {
    @now == (old @past)[@past.size] and @past == (old @past)[..(old @past).size - count]
  }

  claim @deeds == (old @deeds)[..@past.size]
  claim if not result { self == old self }

  if not (1 <= count <= @past.size) { return false }
  kept = @past.size - count
  @now = @past[kept]
  @past.truncate(kept)
  @deeds.truncate(kept)
  true
}

// This is here for its claim: after any move and an undo, all is just as it was.
pub fn any_move_can_be_taken_back(history: History, move: Move) -> Bool {
  claim result

  var after = copy history
  _ = after.make(move) catch _ { return after == history }
  after.undo(1) and after == history
}

// The start and the deeds decide a whole game, so they're all that a save needs to hold.
pub proof fn deeds_decide(a: History, b: History) {
  require a.after(0) == b.after(0) and a.deeds == b.deeds
  claim a == b

  agree_until(a, b, a.deeds.size)
}

proof fn agree_until(a: History, b: History, moves: Int) {
  require a.after(0) == b.after(0) and 0 <= moves <= min(a.deeds.size, b.deeds.size)
  require every i in 0..moves { a.deeds[i] == b.deeds[i] }
  decreases moves
  claim every i in 0..=moves { a.after(i) == b.after(i) }

  if moves > 0 {
    agree_until(a, b, moves - 1)
    prove a.is_played(moves - 1) and b.is_played(moves - 1)
  }
}
