// Lets a property jump back between two plays of a repeat that have no gap.
import ./change { Change }
import ./track { never_collide }

// A jump needs two stops, and they can't be at the same time.
const lead = 100us

// Returns the changes of a play that another follows at once. Each that the next play would jump
// away from ends early, if it's long enough. If it isn't, its track refuses the jump.
pub fn make_room(changes: [Change], total: Duration) -> List<Change> {
  claim result.size == changes.size
  claim every i, original in changes {
    result[i].end <= original.end
      and identical(result[i], Change { ..original, end: result[i].end })
  }

  claim if never_collide(changes) {
    every i, original in changes {
      result[i].end.micros() == original.end.micros() - micros_cut(original, changes, total)
    }
  }

  openers = changes.filter(change => change.start == 0s)
  openings = Map.of(openers, change => ((change.element, change.property), change.from))
  changes.map(change => {
    jumps = change.end == total
      and openings.get((change.element, change.property)) is some(some(value))
      and value != change.to

    if jumps and change.end - change.start > lead {
      Change { ..change, end: change.end - lead }
    } else {
      change
    }
  })
}

// How early a change ends, if another play of its step follows at once.
pub spec fn micros_cut(change: Change, changes: [Change], total: Duration) -> Int {
  restarts = change.end == total and any first in changes {
    first.target() == change.target()
      and first.start == 0s
      and first.from is some(value)
      and value != change.to
  }

  if restarts and change.end.micros() - change.start.micros() > 100 { 100 } else { 0 }
}
