// Turns a step's changes around in time.
import ./change { Change, Target }
import ./easing { mirror }
import ./problem { Problem }
import ./track { have_start_values, start_of }

// The changes to each property of each element, in the order that they start.
type Histories = Map<Target, List<Change>>

// Returns each change's mirror image. They keep their order in the list, which tracks are numbered
// by, so reversing twice gives the same style sheet.
pub fn mirror_all(changes: [Change], total: Duration) -> List<Change> fails Problem {
  proved require every change in changes { change.end <= total }

  claim succeeds == have_start_values(changes)
  claim succeeds or fails :no_start_value(_)
  claim if succeeds { are_mirrored(result, changes, total) }

  histories = histories_of(changes)

  // A change's previous one in its history is its previous one in the whole step.
  prove every change in changes {
    if start_value(change, histories) returns value { starts_from(value, change, changes) }
  }

  changes.map(change => Change {
    ..change,
    from: change.to,
    to: start_value(change, histories),
    easing: mirror(change.easing),
    start: total - change.end,
    end: total - change.start,
  })
}

fn histories_of(changes: [Change]) -> Histories {
  claim are_histories(result, changes)

  var histories = changes.group_by(change => (change.element, change.property))
  for _, edit history in histories { history.sort_by_int(change => change.start.micros()) }
  histories
}

fn start_value(change: Change, histories: Histories) -> Text fails Problem {
  proved require histories.has(change.target())

  if change.from is some(value) { return value }

  history = histories[(change.element, change.property)]
  earlier = history.partition_point(other => other.start < change.start)
  if earlier == 0 { fail :no_start_value(start_of(change)) }
  history[earlier - 1].to
}

// The claims above are written in these terms.

pub spec fn are_mirrored(mirrored: [Change], changes: [Change], total: Duration) -> Bool {
  mirrored.size == changes.size and every i, original in changes {
    mirrored[i].target() == original.target()
      and mirrored[i].start.micros() == total.micros() - original.end.micros()
      and mirrored[i].end.micros() == total.micros() - original.start.micros()
      and mirrored[i].from == original.to
      and starts_from(mirrored[i].to, original, changes)
      and identical(mirrored[i].easing, mirror(original.easing))
  }
}

// Whether a value is the one that a change gives, or else the one that its property's previous
// change in time ends with.
spec fn starts_from(value: Text, change: Change, changes: [Change]) -> Bool {
  if change.from is some(given) { return value == given }

  any previous in changes {
    precedes(previous, change)
      and previous.to == value
      and every other in changes { not precedes(other, change) or other.start <= previous.start }
  }
}

spec fn precedes(earlier: Change, later: Change) -> Bool {
  earlier.target() == later.target() and earlier.start < later.start
}

spec fn are_histories(histories: Histories, changes: [Change]) -> Bool {
  (every change in changes { histories.has(change.target()) })
    and every target, history in histories { is_history(history, target, changes) }
}

spec fn is_history(history: [Change], target: Target, changes: [Change]) -> Bool {
  (every j in 0..history.size {
    every i in 0..j { history[i].start <= history[j].start }
  })
    and (every kept in history {
      kept.target() == target and any change in changes { identical(kept, change) }
    })
    and every change in changes {
      change.target() != target or any kept in history { identical(kept, change) }
    }
}
