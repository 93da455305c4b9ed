// A game's chronicle, which is its saved form. This decides when the file is written: by `save`
// when the player asks, by `update` after each line, and by `close` on leaving. Its text is in
// scroll, and the scribes handle the file itself.
import ./history { Deed }
import ./scribes { Name, NotSaved, Scribes }
import ./scroll

// What becomes of the file of the game's old name. A rename is a save that removes it.
pub type OldFile = keep | remove

pub data Unsaved { name: Name, reason: NotSaved }

// The latest time that the file had to follow the moves, and how that went. A save that the player
// asked for only counts if it succeeded.
data Attempt { deeds: List<Deed>, has_failed: Bool = false }

pub type Chronicle { seed: Int, scribes: Scribes, latest: Attempt }

// If the scribes have opened a file, it holds these deeds.
pub fn Chronicle.new(seed: Int, take scribes: Scribes, take deeds: List<Deed>) -> Chronicle {
  Chronicle { seed, scribes, latest: Attempt { deeds } }
}

pub fn Chronicle.name(self) -> Name? { @scribes.name }

pub fn Chronicle.name_or_default(self) -> Name { @name() else Name.for_seed(@seed) }

// Writes the file and takes its name, or else fails with Unsaved. Every write comes through here.
// Returns the old name if its file was to be removed, and had to be left behind.
pub fn Chronicle.save(edit self, name: Name, deeds: [Deed], old_file: OldFile) -> Name? {
  text = scroll.write(@seed, deeds)
  var left_behind: Name? = none
  match old_file {
    :keep => @scribes.save(name, text)
    :remove => left_behind = @scribes.rename(name, text)
  } catch reason {
    fail Unsaved { name, reason }
  }

  @latest = Attempt { deeds }
  left_behind
}

// Writes a named game's file if its moves have changed, or else fails with Unsaved.
pub fn Chronicle.update(edit self, deeds: [Deed]) {
  if deeds != @latest.deeds { @catch_up(deeds) }
}

// Updates the file, and tries once more if that or an earlier update failed. It fails with Unsaved
// only if the last try does.
pub fn Chronicle.close(edit self, deeds: [Deed]) {
  // A failed update gets just one more try, whether it's an earlier one or this one.
  claim Scribes.save.calls.size
    == if (old self).name() is none {
      0
    } else if deeds == (old @latest).deeds {
      if (old @latest).has_failed { 1 } else { 0 }
    } else {
      if Scribes.save failed _ { 2 } else { 1 }
    }

  claim succeeds == (Scribes.save never called or last Scribes.save returned _)

  @update(deeds) catch _ {}
  if @latest.has_failed { @catch_up(deeds) }
}

fn Chronicle.catch_up(edit self, deeds: [Deed]) {
  name = @name() else return
  _ = @save(name, deeds, :keep) catch unsaved {
    @latest = Attempt { deeds, has_failed: true }
    fail unsaved
  }
}
