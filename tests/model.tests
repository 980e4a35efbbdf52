// A slow model of timelines, which says when a plan's changes happen, what flaws they have and what
// they show. It calls nothing of the package's.
import keyframes
import ./plans { Edit, Plan, elements }
import ./player { Motion, Segment }

// The pairs that clash, among the properties that a plan can have.
const clashes: List<(Text, Text)> = [
  ("margin", "margin-top"),
  ("all", "margin-top"),
  ("all", "margin"),
]

// Returns how CSS spells an easing's mirror image.
fn mirrored(timing_function: Str) -> Text {
  var pairs: List<(Text, Text)> = [
    ("linear", "linear"),
    ("ease-in-out", "ease-in-out"),
    ("ease-in", "ease-out"),
    ("ease", "cubic-bezier(0.75, 0, 0.75, 0.9)"),
  ]

  for n in 1..=9 {
    pairs.push(("steps({n})", "steps({n}, start)"))
    pairs.push(("cubic-bezier(0.{n}, -0.25, 1, 1.5)", "cubic-bezier(0, -0.5, 0.{10 - n}, 1.25)"))
  }

  for (first, second) in pairs {
    if timing_function == first { return second }
    if timing_function == second { return first }
  }

  panic("not a generated easing")
}

pub data Event { what: Edit, start: Duration, end: Duration }

// A step that has to be reversed has no value to start from at these places.
pub data Irreversible { places: List<keyframes.Place> }

// Lists a plan's changes, and returns when it ends.
pub fn schedule(plan: Plan, start: Duration, edit events: List<Event>) -> Duration
    fails Irreversible {
  var end = start
  match plan {
    :change(what) => {
      end += what.duration
      events.push(Event { what, start, end })
    }
    :pause(duration) => end += duration
    :sequence(steps) => for step in steps { end = schedule(step, end, edit events) }
    :parallel(steps) => for step in steps { end = max(end, schedule(step, start, edit events)) }
    :stagger(gap, steps) => for i, step in steps {
      end = max(end, schedule(step, start + gap * i, edit events))
    }
    :add(base, step, offset) => {
      end = schedule(base, start, edit events)
      end = max(end, schedule(step, start + offset, edit events))
    }
    :reverse(step) => {
      var forward = List<Event>()
      end += schedule(step, 0s, edit forward)
      places = flaws(forward).filter(found => found.0 == :no_start_value).map(found => found.1)
      if not places.is_empty() { fail Irreversible { places } }

      for event in forward {
        what = backward(event, forward)
        events.push(Event { what, start: end - event.end, end: end - event.start })
      }
    }
    :repeat(step, count, gap) => {
      var play = List<Event>()
      end = schedule(step, start, edit play)
      for _ in 1..count {
        var next = List<Event>()
        end = schedule(step, end + gap, edit next)
        events.append(play.map(event => ended_before(event, next)))
        play = next
      }

      events.append(play)
    }
    :back_and_forth(step, count, gap) => {
      end = schedule(step, start, edit events)
      for number in 2..=count {
        play = if number % 2 == 0 { Plan.reverse(step) } else { step }
        end = schedule(play, end + gap, edit events)
      }
    }
  }

  end
}

// Ends a change early if the next play restarts its property, and it's long enough.
fn ended_before(event: Event, next_play: [Event]) -> Event {
  peers = events_of(next_play, event.what.element, event.what.property)
  first = peers.min_by(peer => peer.start) else panic("the plays differ")
  restarts = first.start == event.end and first.what.from is some(from) and from != event.what.to
  if not restarts or event.end - event.start <= 100us { return event }

  Event { ..event, end: event.end - 100us }
}

fn backward(event: Event, events: [Event]) -> Edit {
  what = event.what
  earlier = events_of(events, what.element, what.property).filter(peer => peer.start < event.start)
  to: Text = what.from else earlier.max_by(peer => peer.start)?.what.to else panic("no value")
  Edit { ..what, from: what.to, to, timing_function: mirrored(what.timing_function) }
}

pub fn events_of(events: [Event], element: Str, property: Str) -> List<Event> {
  events.filter(event => event.what.element == element and event.what.property == property)
}

pub type Flaw = overlap | no_start_value | two_values_at_once

pub fn flaws(events: [Event]) -> List<(Flaw, keyframes.Place)> {
  var found = List<(Flaw, keyframes.Place)>()
  for Event { what, start, .. } in events {
    place = keyframes.Place { element: what.element, property: what.property, time: start }
    peers = events_of(events, what.element, what.property)
    if peers.count(peer => peer.start <= start < peer.end) > 1 { found.push((:overlap, place)) }

    if what.from is some(from) {
      if peers.any(peer => peer.end == start and peer.what.to != from) {
        found.push((:two_values_at_once, place))
      }
    } else if peers.all(peer => peer.start >= start) {
      found.push((:no_start_value, place))
    }
  }

  found
}

pub fn clashes_on(events: [Event], element: Str) -> List<(Text, Text)> {
  changed = events.filter(event => event.what.element == element).map(event => event.what.property)
  clashes.filter(((first, second)) => changed.has(first) and changed.has(second))
}

pub fn is_sound(events: [Event]) -> Bool {
  flaws(events).is_empty() and elements.all(element => clashes_on(events, element).is_empty())
}

// Returns what one property's changes have it doing just after a time.
pub fn expected_motions(events: [Event], time: Duration) -> List<Motion> {
  first = events.min_by(event => event.start) else return []
  ended = events.filter(event => event.end <= time)
  held: Text = ended.max_by(event => event.end)?.what.to else first.what.from else panic("no value")
  Event { what, start, end } =
    events.first_where(event => event.start <= time < event.end) else return [:still(held)]

  easing = what.timing_function
  [player.motion(Segment { start, end, from: what.from else held, to: what.to, easing })]
}
