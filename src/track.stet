// Builds the stops of each property of each element.
import ./change { Change, Target }
import ./containment { is_one_word, stays_in_place }
import ./easing { Easing }
import ./problem { Place, Problem }

// The easing leads from this stop to the next. Without one, the value holds until then.
pub data Stop { time: Duration, value: Text, easing: Easing? = none }

pub data Track { element: Text, property: Text, stops: List<Stop> }

// Returns a track for each property of each element, in the order that they're first mentioned.
pub fn build(changes: [Change], total: Duration) -> List<Track> fails Problem {
  proved require every change in changes { change.end <= total }

  claim succeeds == are_playable(changes)
  claim if succeeds { are_distinct(result) }
  claim if succeeds {
    every change in changes {
      any track in result { track.target() == change.target() }
    }
  }

  claim if succeeds {
    every track in result { track.follows(changes_to(track.target(), changes), total) }
  }

  groups = changes.group_by(change => (change.element, change.property))
  prove every key, group in groups { identical(group, changes_to(key, changes)) }

  proof playable_by_groups(changes, groups)
  spec entries = groups.entry_list()

  var built = List<Track>()
  for _, group in groups {
    invariant built.size + _rest.size() == entries.size
    invariant every i, track in built {
      track.target() == entries[i].key and track.follows(entries[i].value, total)
    }

    invariant every entry in entries[..built.size] { are_playable(entry.value) }

    built.push(Track.new(group, total))
  }

  prove every i, entry in entries { built[i].target() == entry.key }

  built
}

// The changes may be in any order, and are all to the same property of the same element.
fn Track.new(take changes: List<Change>, total: Duration) -> Track fails Problem {
  require not changes.is_empty()
  proved require every change in changes { change.end <= total }
  proved require every change in changes { change.target() == changes[0].target() }

  claim succeeds == are_playable(old changes)
  claim (fails :overlap(_)) == not are_apart(old changes)
  claim if succeeds { result.follows(old changes, total) }

  changes.sort_by_int(change => change.start.micros())
  refuse_overlaps(changes)
  stops = stops_for(changes, total)

  // What `stops_for` claims of the sorted changes holds in the order that they were given, too.
  prove every change in old changes { has_segment_for(stops, change) }
  prove only_move_during(old changes, stops)
  prove wait_for_first_of(old changes, stops)

  Track { element: changes[0].element, property: changes[0].property, stops }
}

fn refuse_overlaps(changes: [Change]) fails Problem {
  claim succeeds == are_in_turn(changes)
  claim succeeds or fails :overlap(_)

  for i in 1..changes.size {
    if changes[i].start < changes[i - 1].end { fail :overlap(start_of(changes[i])) }
  }
}

fn stops_for(changes: [Change], total: Duration) -> List<Stop> fails Problem {
  require not changes.is_empty()
  proved require are_in_turn(changes), every change in changes { change.end <= total }

  claim succeeds
    == (changes[0].from is not none
      and every i in 1..changes.size { can_follow(changes[i - 1], changes[i]) })
  claim never (fails :overlap(_))
  claim if succeeds { increase_from_zero_to(total, result) }
  claim if succeeds {
    every change in changes { has_segment_for(result, change) }
  }

  claim if succeeds { only_move_during(changes, result) }
  claim if succeeds { wait_for(changes[0], result) }
  claim if succeeds and are_contained(changes) {
    every stop in result { stays_in_place(stop.value) }
  }

  first_value = changes[0].from else fail :no_start_value(start_of(changes[0]))

  // `rest` is where the property last came to rest. It only becomes a stop of its own if the next
  // change doesn't start right there.
  var stops = List<Stop>(), rest = Stop { time: 0s, value: first_value }
  for index, change in changes {
    // The stops so far increase from 0, and `rest` is between them and the changes still to come.
    invariant every i in 1..stops.size { stops[i - 1].time < stops[i].time }
    invariant if stops.last() is some(last) {
      stops[0].time == 0s and last.time < rest.time
    } else {
      rest.time == 0s
    }

    invariant rest.time == if index == 0 { 0s } else { changes[index - 1].end }

    value = change.from else rest.value
    if rest.time < change.start {
      stops.push(rest)
    } else if value != rest.value {
      fail :two_values_at_once(start_of(change))
    }

    stops.push(Stop { time: change.start, value, easing: change.easing })
    rest = Stop { time: change.end, value: change.to }
  }

  stops.push(rest)
  if rest.time < total { stops.push(Stop { time: total, value: rest.value }) }
  stops
}

pub fn start_of(change: Change) -> Place {
  Place { element: change.element, property: change.property, time: change.start }
}

// The claims above are written in these terms.

spec fn are_apart(changes: [Change]) -> Bool {
  every j in 0..changes.size {
    every i in 0..j {
      changes[i].end <= changes[j].start or changes[j].end <= changes[i].start
    }
  }
}

spec fn are_in_turn(changes: [Change]) -> Bool {
  every j in 0..changes.size {
    every i in 0..j { changes[i].end <= changes[j].start }
  }
}

pub spec fn increase_from_zero_to(total: Duration, stops: [Stop]) -> Bool {
  stops.size > 0
    and stops[0].time == 0s
    and stops[stops.size - 1].time == total
    and every i in 1..stops.size { stops[i - 1].time < stops[i].time }
}

// Whether two stops have a change's times, values and easing.
spec fn is_segment_for(first: Stop, next: Stop, change: Change) -> Bool {
  first.time == change.start
    and next.time == change.end
    and (change.from is none or change.from == first.value)
    and next.value == change.to
    and identical(first.easing, some(change.easing))
}

spec fn has_segment_for(stops: [Stop], change: Change) -> Bool {
  any i in 1..stops.size { is_segment_for(stops[i - 1], stops[i], change) }
}

// Whether each stop leads either into a change, or into a hold. A hold can only end in a jump if a
// change starts there, and asked for that value.
spec fn only_move_during(changes: [Change], stops: [Stop]) -> Bool {
  every i in 1..stops.size {
    if stops[i - 1].easing is none {
      stops[i].value == stops[i - 1].value or any change in changes {
        change.start == stops[i].time and change.from == stops[i].value
      }
    } else {
      any change in changes { is_segment_for(stops[i - 1], stops[i], change) }
    }
  }
}

// Whether the value is the one that a change starts from, all the way until that change starts.
spec fn wait_for(change: Change, stops: [Stop]) -> Bool {
  every stop in stops { stop.time > change.start or change.from == stop.value }
}

spec fn wait_for_first_of(changes: [Change], stops: [Stop]) -> Bool {
  any first in changes {
    wait_for(first, stops) and every other in changes { first.start <= other.start }
  }
}

spec fn are_contained(changes: [Change]) -> Bool {
  every change in changes { change.is_contained() }
}

pub spec fn Track.is_contained(self) -> Bool {
  stays_in_place(@element)
    and is_one_word(@property)
    and every stop in @stops { stays_in_place(stop.value) }
}

spec fn Track.target(self) -> Target { (@element, @property) }

pub spec fn Track.plays(self, change: Change) -> Bool {
  @target() == change.target() and has_segment_for(@stops, change)
}

pub spec fn Track.holds_between(self, changes: [Change]) -> Bool {
  only_move_during(changes_to(@target(), changes), @stops)
}

pub spec fn Track.waits_for_first_of(self, changes: [Change]) -> Bool {
  wait_for_first_of(changes_to(@target(), changes), @stops)
}

// Whether no property of an element has two tracks.
pub spec fn are_distinct(tracks: [Track]) -> Bool {
  every j, b in tracks {
    every a in tracks[..j] { a.target() != b.target() }
  }
}

// Whether there's no instant at which two changes drive the same property of an element.
pub spec fn never_collide(changes: [Change]) -> Bool {
  every j, b in changes {
    every a in changes[..j] {
      a.target() != b.target() or min(a.end, b.end) <= max(a.start, b.start)
    }
  }
}

// Whether each change either says what it starts from, or has an earlier one to continue from.
pub spec fn have_start_values(changes: [Change]) -> Bool {
  every change in changes {
    change.from is not none or any earlier in changes {
      earlier.target() == change.target() and earlier.start < change.start
    }
  }
}

// Whether no property has to have two values at one instant.
pub spec fn agree_where_they_touch(changes: [Change]) -> Bool {
  every a in changes {
    every b in changes { a.target() != b.target() or can_follow(a, b) }
  }
}

spec fn can_follow(first: Change, next: Change) -> Bool {
  first.end != next.start or next.from is none or next.from == first.to
}

pub spec fn are_playable(changes: [Change]) -> Bool {
  opaque

  never_collide(changes) and have_start_values(changes) and agree_where_they_touch(changes)
}

spec fn changes_to(target: Target, changes: [Change]) -> [Change] {
  changes.filter(change => change.target() == target)
}

// All that's claimed of a track, given the changes to its own property of its own element.
spec fn Track.follows(self, changes: [Change], total: Duration) -> Bool {
  opaque

  changes.size > 0
    and increase_from_zero_to(total, @stops)
    and only_move_during(changes, @stops)
    and wait_for_first_of(changes, @stops)
    and (@is_contained() or not are_contained(changes))
    and every change in changes { @plays(change) }
}

proof fn playable_by_groups(changes: [Change], groups: Map<Target, List<Change>>) {
  require every key, group in groups { identical(group, changes_to(key, changes)) }
  require every change in changes { groups.has(change.target()) }

  claim never_collide(changes) == every _, group in groups { never_collide(group) }
  claim have_start_values(changes) == every _, group in groups { have_start_values(group) }
  claim agree_where_they_touch(changes)
    == every _, group in groups { agree_where_they_touch(group) }
  claim are_playable(changes) == every _, group in groups { are_playable(group) }
}
