// Plays the CSS of generated timelines, and compares it with a slow model of the spec.
import keyframes { Timeline }
import random
import ./player { Motion, Segment, Sheet }

const elements: List<Text> = ["#a", "#b", "#c"]
const properties: List<Text> = ["opacity", "--x"]

data Edit {
  element: Text,
  property: Text,
  from: Text?,
  to: Text,
  is_linear: Bool,
  duration: Duration,
}

type Plan =
  | change(Edit)
  | pause(Duration)
  | sequence(List<Plan>)
  | parallel(List<Plan>)
  | stagger(Duration, List<Plan>)

// Every time is a few ticks, and there are few names and values, so that changes often meet.
fn random_plan(edit rng: random.Rng, depth: Int, tick: Duration) -> Plan {
  if depth > 0 and rng.below(5) > 0 {
    var steps = List<Plan>()
    for _ in 0..rng.below(4) { steps.push(random_plan(edit rng, depth - 1, tick)) }
    return match rng.below(4) {
      0 => :parallel(steps)
      1 => :stagger(tick * rng.below(4), steps)
      else => :sequence(steps)
    }
  }

  if rng.below(4) == 0 { return :pause(tick * rng.below(3)) }

  :change(Edit {
    element: elements[rng.below(3)],
    property: properties[rng.below(2)],
    from: if rng.below(6) == 0 { none } else { "{rng.below(2)}" },
    to: "{rng.below(3)}",
    is_linear: rng.below(2) == 0,
    duration: tick * (1 + rng.below(3)),
  })
}

fn build(plan: Plan) -> Timeline {
  match plan {
    :change(e) => keyframes.change(
      e.element,
      e.property,
      e.from,
      e.to,
      e.duration,
      if e.is_linear { :linear } else { :ease_in },
    )
    :pause(duration) => keyframes.pause(duration)
    :sequence(steps) => keyframes.sequence(steps.map(step => build(step)))
    :parallel(steps) => keyframes.parallel(steps.map(step => build(step)))
    :stagger(gap, steps) => keyframes.stagger(gap, steps.map(step => build(step)))
  }
}

data Event { what: Edit, start: Duration, end: Duration }

// Lists a plan's changes, and returns when it ends.
fn schedule(plan: Plan, start: Duration, edit events: List<Event>) -> Duration {
  var end = start
  match plan {
    :change(what) => {
      end += what.duration
      events.push(Event { what, start, end })
    }
    :pause(duration) => end += duration
    :sequence(steps) => for step in steps { end = schedule(step, end, edit events) }
    :parallel(steps) => for step in steps { end = max(end, schedule(step, start, edit events)) }
    :stagger(gap, steps) => for i, step in steps {
      end = max(end, schedule(step, start + gap * i, edit events))
    }
  }

  end
}

fn events_of(events: [Event], element: Str, property: Str) -> List<Event> {
  events.filter(event => event.what.element == element and event.what.property == property)
}

type Flaw = overlap | no_start_value | two_values_at_once

fn flaws(events: [Event]) -> List<(Flaw, keyframes.Place)> {
  var found = List<(Flaw, keyframes.Place)>()
  for Event { what, start, .. } in events {
    place = keyframes.Place { element: what.element, property: what.property, time: start }
    peers = events_of(events, what.element, what.property)
    if peers.count(peer => peer.start <= start < peer.end) > 1 { found.push((:overlap, place)) }

    if what.from is some(from) {
      if peers.any(peer => peer.end == start and peer.what.to != from) {
        found.push((:two_values_at_once, place))
      }
    } else if peers.all(peer => peer.start >= start) {
      found.push((:no_start_value, place))
    }
  }

  found
}

// Returns what one property's changes have it doing just after a time.
fn expected_motions(events: [Event], time: Duration) -> List<Motion> {
  first = events.min_by(event => event.start) else return []
  ended = events.filter(event => event.end <= time)
  held: Text = ended.max_by(event => event.end)?.what.to else first.what.from else panic("no value")
  Event { what, start, end } =
    events.first_where(event => event.start <= time < event.end) else return [:still(held)]

  easing = if what.is_linear { "linear" } else { "ease-in" }
  [player.motion(Segment { start, end, from: what.from else held, to: what.to, easing })]
}

fn compare_with_model(plan: Plan, tick: Duration) {
  var events = List<Event>()
  total = schedule(plan, 0s, edit events)

  css = build(plan).css("x") catch problem {
    refusal: (Flaw, keyframes.Place) = match problem {
      :overlap(place) => (:overlap, place)
      :no_start_value(place) => (:no_start_value, place)
      :two_values_at_once(place) => (:two_values_at_once, place)
      else => fail problem
    }

    expect flaws(events).has(refusal)
    return
  }

  expect flaws(events).is_empty()
  sheet = Sheet.new(css)
  expect sheet.durations().all(duration => duration == total)
  for element in elements {
    for property in properties {
      own = events_of(events, element, property)
      for ticks in 0..total / tick {
        expect sheet.motions(element, property, tick * ticks) == expected_motions(own, tick * ticks)
      }
    }
  }
}

test "the CSS plays as the model says, or is refused for a flaw that the model sees" (seed: u32) {
  var rng = random.new(seed)
  for tick in [1us, 7us, 333ms, 1h + 1us] {
    for depth in 1..=4 { compare_with_model(random_plan(edit rng, depth, tick), tick) }
  }
}
