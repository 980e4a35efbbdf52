// Turns a step's changes around in time.
import ./change { Change }
import ./easing { mirror }
import ./problem { Problem }
import ./track { start_of }

// The changes to each property of each element, in the order that they start.
type Histories = Map<(Text, Text), List<Change>>

// Returns each change's mirror image. They keep their order in the list, which tracks are numbered
// by, so reversing twice gives the same style sheet.
pub fn mirror_all(changes: [Change], total: Duration) -> List<Change> fails Problem {
  proved require every change in changes { change.end <= total }

  histories = histories_of(changes)
  changes.map(change => Change {
    ..change,
    from: change.to,
    to: start_value(change, histories),
    easing: mirror(change.easing),
    start: total - change.end,
    end: total - change.start,
  })
}

fn histories_of(changes: [Change]) -> Histories {
  var histories = changes.group_by(change => (change.element, change.property))
  for _, edit history in histories { history.sort_by_int(change => change.start.micros()) }
  histories
}

fn start_value(change: Change, histories: Histories) -> Text fails Problem {
  if change.from is some(value) { return value }

  history = histories[(change.element, change.property)]
  earlier = history.partition_point(other => other.start < change.start)
  if earlier == 0 { fail :no_start_value(start_of(change)) }
  history[earlier - 1].to
}
