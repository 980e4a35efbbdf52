// Builds the stops of one property of one element.
import ./change { Change }
import ./easing { Easing }
import ./problem { Place, Problem }

// The easing leads from this stop to the next. Without one, the value holds until then.
pub data Stop { time: Duration, value: Text, easing: Easing? = none }

pub data Track { element: Text, property: Text, stops: List<Stop> }

// The changes may be in any order, and are all to the same property of the same element.
pub fn Track.new(take changes: List<Change>, total: Duration) -> Track fails Problem {
  require not changes.is_empty()
  proved require every change in changes { change.end <= total }

  claim (fails :overlap(_)) == not are_apart(old changes)
  claim if succeeds {
    any change in old changes { result.is_for(change) }
  }

  claim if succeeds { increase_from_zero_to(total, result.stops) }
  claim if succeeds {
    every change in old changes { has_segment_for(result.stops, change) }
  }

  claim if succeeds { only_move_during(old changes, result.stops) }
  claim if succeeds { wait_for_first_of(old changes, result.stops) }

  changes.sort_by_int(change => change.start.micros())
  refuse_overlaps(changes)
  Track {
    element: changes[0].element,
    property: changes[0].property,
    stops: stops_for(changes, total),
  }
}

fn refuse_overlaps(changes: [Change]) fails Problem {
  claim succeeds == are_in_turn(changes)
  claim succeeds or fails :overlap(_)

  for i in 1..changes.size {
    if changes[i].start < changes[i - 1].end { fail :overlap(start_of(changes[i])) }
  }
}

fn stops_for(changes: [Change], total: Duration) -> List<Stop> fails Problem {
  require not changes.is_empty()
  proved require are_in_turn(changes), every change in changes { change.end <= total }

  claim never (fails :overlap(_))
  claim if succeeds { increase_from_zero_to(total, result) }
  claim if succeeds {
    every change in changes { has_segment_for(result, change) }
  }

  claim if succeeds { only_move_during(changes, result) }
  claim if succeeds { wait_for(changes[0], result) }

  first_value = changes[0].from else fail :no_start_value(start_of(changes[0]))

  // `rest` is where the property last came to rest. It only becomes a stop of its own if the next
  // change doesn't start right there.
  var stops = List<Stop>(), rest = Stop { time: 0s, value: first_value }
  for change in changes {
    value = change.from else rest.value
    if rest.time < change.start {
      stops.push(rest)
    } else if value != rest.value {
      fail :two_values_at_once(start_of(change))
    }

    stops.push(Stop { time: change.start, value, easing: change.easing })
    rest = Stop { time: change.end, value: change.to }
  }

  stops.push(rest)
  if rest.time < total { stops.push(Stop { time: total, value: rest.value }) }
  stops
}

fn start_of(change: Change) -> Place {
  Place { element: change.element, property: change.property, time: change.start }
}

// The claims above are written in these terms.

spec fn are_apart(changes: [Change]) -> Bool {
  every j in 0..changes.size {
    every i in 0..j {
      changes[i].end <= changes[j].start or changes[j].end <= changes[i].start
    }
  }
}

spec fn are_in_turn(changes: [Change]) -> Bool {
  every j in 0..changes.size {
    every i in 0..j { changes[i].end <= changes[j].start }
  }
}

pub spec fn increase_from_zero_to(total: Duration, stops: [Stop]) -> Bool {
  stops.size > 0
    and stops[0].time == 0s
    and stops[stops.size - 1].time == total
    and every i in 1..stops.size { stops[i - 1].time < stops[i].time }
}

// Whether two stops have a change's times, values and easing.
spec fn is_segment_for(first: Stop, next: Stop, change: Change) -> Bool {
  first.time == change.start
    and next.time == change.end
    and (change.from is none or change.from == first.value)
    and next.value == change.to
    and identical(first.easing, some(change.easing))
}

spec fn has_segment_for(stops: [Stop], change: Change) -> Bool {
  any i in 1..stops.size { is_segment_for(stops[i - 1], stops[i], change) }
}

// Whether each stop leads either into a change, or into a hold. A hold can only end in a jump if a
// change starts there, and asked for that value.
spec fn only_move_during(changes: [Change], stops: [Stop]) -> Bool {
  every i in 1..stops.size {
    if stops[i - 1].easing is none {
      stops[i].value == stops[i - 1].value or any change in changes {
        change.start == stops[i].time and change.from == stops[i].value
      }
    } else {
      any change in changes { is_segment_for(stops[i - 1], stops[i], change) }
    }
  }
}

// Whether the value is the one that a change starts from, all the way until that change starts.
spec fn wait_for(change: Change, stops: [Stop]) -> Bool {
  every stop in stops { stop.time > change.start or change.from == stop.value }
}

spec fn wait_for_first_of(changes: [Change], stops: [Stop]) -> Bool {
  any first in changes {
    wait_for(first, stops) and every other in changes { first.start <= other.start }
  }
}

spec fn Track.is_for(self, change: Change) -> Bool {
  @element == change.element and @property == change.property
}

pub spec fn Track.plays(self, change: Change) -> Bool {
  @is_for(change) and has_segment_for(@stops, change)
}

pub spec fn Track.holds_between(self, changes: [Change]) -> Bool {
  only_move_during(changes.filter(change => @is_for(change)), @stops)
}

pub spec fn Track.waits_for_first_of(self, changes: [Change]) -> Bool {
  wait_for_first_of(changes.filter(change => @is_for(change)), @stops)
}

// Whether no property of an element has two tracks.
pub spec fn are_distinct(tracks: [Track]) -> Bool {
  every j, b in tracks {
    every a in tracks[..j] { a.element != b.element or a.property != b.property }
  }
}

// Whether there's no instant at which two changes drive the same property of an element.
pub spec fn never_collide(changes: [Change]) -> Bool {
  every j, b in changes {
    every a in changes[..j] {
      a.element != b.element
        or a.property != b.property
        or min(a.end, b.end) <= max(a.start, b.start)
    }
  }
}
