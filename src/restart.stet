// Lets a property jump back between two plays of a repeat that have no gap.
import ./change { Change }

// A jump needs two stops, and they can't be at the same time.
const lead = 100us

// Returns the changes of a play that another follows at once. Each that the next play would jump
// away from ends early, if it's long enough. If it isn't, its track refuses the jump.
pub fn make_room(changes: [Change], total: Duration) -> List<Change> {
  openers = changes.filter(change => change.start == 0s)
  openings = Map.of(openers, change => ((change.element, change.property), change.from))
  changes.map(change => {
    jumps = change.end == total
      and openings.get((change.element, change.property)) is some(some(value))
      and value != change.to

    if jumps and change.end - change.start > lead {
      Change { ..change, end: change.end - lead }
    } else {
      change
    }
  })
}
