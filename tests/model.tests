// Plays the CSS of generated timelines, and compares it with a slow model of the spec.
import decimal
import keyframes { Easing, Repeat, Timeline }
import random
import ./player { Motion, Segment, Sheet, Timing }

const elements: List<Text> = ["#a", ".list > li:is(.b, .c)::after", `[title="}, {"]`]
const properties: List<Text> = ["margin-top", "--x", "--X", "margin", "all"]

const clashes: List<(Text, Text)> = [
  ("margin", "margin-top"),
  ("all", "margin-top"),
  ("all", "margin"),
]

const values: List<Text> = [
  "0",
  "0px",
  "-12.50%",
  "calc(1em +\n 2px) rgb(0, 0, 0)",
  `"Café; 50% { } \""`,
  `"café; 50% { } \""`,
  "url(data:image/png;base64,AA==)",
]

data Edit {
  element: Text,
  property: Text,
  from: Text?,
  to: Text,
  easing: Easing,
  timing_function: Text,
  duration: Duration,
}

type Plan =
  | change(Edit)
  | pause(Duration)
  | sequence(List<Plan>)
  | parallel(List<Plan>)
  | stagger(Duration, List<Plan>)
  | add(Plan, Plan, Duration)
  | reverse(Plan)
  | repeat(Plan, Int, Duration)
  | back_and_forth(Plan, Int, Duration)

// Every time is a few ticks, and there are few names and values, so that changes often meet.
fn random_plan(edit rng: random.Rng, depth: Int, tick: Duration) -> Plan {
  if depth > 0 and rng.below(5) > 0 {
    if rng.below(8) == 0 { return :reverse(random_plan(edit rng, depth - 1, tick)) }

    if rng.below(5) == 0 {
      step = random_plan(edit rng, depth - 1, tick)
      gap = if rng.below(3) == 0 { tick / 4 } else { 0s }
      count = 1 + rng.below(3)
      if rng.below(3) == 0 { return :back_and_forth(step, count, gap) }
      return :repeat(step, count, gap)
    }

    if rng.below(5) == 0 {
      base = random_plan(edit rng, depth - 1, tick)
      step = random_plan(edit rng, depth - 1, tick)
      return :add(base, step, tick * rng.below(8))
    }

    var steps = List<Plan>()
    count = if rng.below(12) == 0 { 0 } else { 1 + rng.below(3) }
    for _ in 0..count { steps.push(random_plan(edit rng, depth - 1, tick)) }
    return match rng.below(4) {
      0 => :parallel(steps)
      1 => :stagger(tick * rng.below(4), steps)
      else => :sequence(steps)
    }
  }

  if rng.below(4) == 0 { return :pause(tick * rng.below(3)) }

  (easing, timing_function) = random_easing(edit rng)
  what = Edit {
    element: elements[rng.below(3)],
    property: pick(edit rng, properties),
    from: if rng.below(6) == 0 { none } else { pick(edit rng, values) },
    to: pick(edit rng, values),
    easing,
    timing_function,
    duration: tick * (1 + rng.below(3)),
  }

  if rng.below(6) > 0 { return :change(what) }

  // Identical tracks would seldom come about by chance.
  :parallel([:change(what), :change(Edit { ..what, element: elements[rng.below(3)] })])
}

// Usually picks one of the first two.
fn pick(edit rng: random.Rng, choices: [Text]) -> Text {
  count = if rng.below(3) == 0 { choices.size } else { 2 }
  choices[rng.below(count)]
}

// Returns an easing, and how CSS spells it.
fn random_easing(edit rng: random.Rng) -> (Easing, Text) {
  n = 1 + rng.below(9)
  match rng.below(8) {
    0 => (:linear, "linear")
    1 => (:ease, "ease")
    2 => (:ease_in, "ease-in")
    3 => (:ease_out, "ease-out")
    4 => (:ease_in_out, "ease-in-out")
    5 => (:cubic_bezier(F64(n) / 10.0, -0.25, 1.0, 1.5), "cubic-bezier(0.{n}, -0.25, 1, 1.5)")
    6 => (:steps(n), "steps({n})")
    else => (:early_steps(n), "steps({n}, start)")
  }
}

// Returns how CSS spells an easing's mirror image.
fn mirrored(timing_function: Str) -> Text {
  var pairs: List<(Text, Text)> = [
    ("linear", "linear"),
    ("ease-in-out", "ease-in-out"),
    ("ease-in", "ease-out"),
    ("ease", "cubic-bezier(0.75, 0, 0.75, 0.9)"),
  ]

  for n in 1..=9 {
    pairs.push(("steps({n})", "steps({n}, start)"))
    pairs.push(("cubic-bezier(0.{n}, -0.25, 1, 1.5)", "cubic-bezier(0, -0.5, 0.{10 - n}, 1.25)"))
  }

  for (first, second) in pairs {
    if timing_function == first { return second }
    if timing_function == second { return first }
  }

  panic("not a generated easing")
}

fn build(plan: Plan) -> Timeline {
  match plan {
    :change(e) => keyframes.change(e.element, e.property, e.from, e.to, e.duration, e.easing)
    :pause(duration) => keyframes.pause(duration)
    :sequence(steps) => keyframes.sequence(steps.map(step => build(step)))
    :parallel(steps) => keyframes.parallel(steps.map(step => build(step)))
    :stagger(gap, steps) => keyframes.stagger(gap, steps.map(step => build(step)))
    :add(base, step, offset) => {
      var timeline = build(base)
      timeline.add(build(step), offset)
      timeline
    }
    :reverse(step) => keyframes.reverse(build(step))
    :repeat(step, count, gap) => keyframes.repeat(build(step), count, gap)
    :back_and_forth(step, count, gap) => keyframes.back_and_forth(build(step), count, gap)
  }
}

data Event { what: Edit, start: Duration, end: Duration }

// A step that has to be reversed has no value to start from at these places.
data Irreversible { places: List<keyframes.Place> }

// Lists a plan's changes, and returns when it ends.
fn schedule(plan: Plan, start: Duration, edit events: List<Event>) -> Duration fails Irreversible {
  var end = start
  match plan {
    :change(what) => {
      end += what.duration
      events.push(Event { what, start, end })
    }
    :pause(duration) => end += duration
    :sequence(steps) => for step in steps { end = schedule(step, end, edit events) }
    :parallel(steps) => for step in steps { end = max(end, schedule(step, start, edit events)) }
    :stagger(gap, steps) => for i, step in steps {
      end = max(end, schedule(step, start + gap * i, edit events))
    }
    :add(base, step, offset) => {
      end = schedule(base, start, edit events)
      end = max(end, schedule(step, start + offset, edit events))
    }
    :reverse(step) => {
      var forward = List<Event>()
      end += schedule(step, 0s, edit forward)
      places = flaws(forward).filter(found => found.0 == :no_start_value).map(found => found.1)
      if not places.is_empty() { fail Irreversible { places } }

      for event in forward {
        what = backward(event, forward)
        events.push(Event { what, start: end - event.end, end: end - event.start })
      }
    }
    :repeat(step, count, gap) => {
      var play = List<Event>()
      end = schedule(step, start, edit play)
      for _ in 1..count {
        var next = List<Event>()
        end = schedule(step, end + gap, edit next)
        events.append(play.map(event => ended_before(event, next)))
        play = next
      }

      events.append(play)
    }
    :back_and_forth(step, count, gap) => {
      end = schedule(step, start, edit events)
      for number in 2..=count {
        play = if number % 2 == 0 { Plan.reverse(step) } else { step }
        end = schedule(play, end + gap, edit events)
      }
    }
  }

  end
}

// Ends a change early if the next play restarts its property, and it's long enough.
fn ended_before(event: Event, next_play: [Event]) -> Event {
  peers = events_of(next_play, event.what.element, event.what.property)
  first = peers.min_by(peer => peer.start) else panic("the plays differ")
  restarts = first.start == event.end and first.what.from is some(from) and from != event.what.to
  if not restarts or event.end - event.start <= 100us { return event }

  Event { ..event, end: event.end - 100us }
}

fn backward(event: Event, events: [Event]) -> Edit {
  what = event.what
  earlier = events_of(events, what.element, what.property).filter(peer => peer.start < event.start)
  to: Text = what.from else earlier.max_by(peer => peer.start)?.what.to else panic("no value")
  Edit { ..what, from: what.to, to, timing_function: mirrored(what.timing_function) }
}

fn events_of(events: [Event], element: Str, property: Str) -> List<Event> {
  events.filter(event => event.what.element == element and event.what.property == property)
}

type Flaw = overlap | no_start_value | two_values_at_once

fn flaws(events: [Event]) -> List<(Flaw, keyframes.Place)> {
  var found = List<(Flaw, keyframes.Place)>()
  for Event { what, start, .. } in events {
    place = keyframes.Place { element: what.element, property: what.property, time: start }
    peers = events_of(events, what.element, what.property)
    if peers.count(peer => peer.start <= start < peer.end) > 1 { found.push((:overlap, place)) }

    if what.from is some(from) {
      if peers.any(peer => peer.end == start and peer.what.to != from) {
        found.push((:two_values_at_once, place))
      }
    } else if peers.all(peer => peer.start >= start) {
      found.push((:no_start_value, place))
    }
  }

  found
}

fn clashes_on(events: [Event], element: Str) -> List<(Text, Text)> {
  changed = events.filter(event => event.what.element == element).map(event => event.what.property)
  clashes.filter(((first, second)) => changed.has(first) and changed.has(second))
}

fn is_sound(events: [Event]) -> Bool {
  flaws(events).is_empty() and elements.all(element => clashes_on(events, element).is_empty())
}

// Returns what one property's changes have it doing just after a time.
fn expected_motions(events: [Event], time: Duration) -> List<Motion> {
  first = events.min_by(event => event.start) else return []
  ended = events.filter(event => event.end <= time)
  held: Text = ended.max_by(event => event.end)?.what.to else first.what.from else panic("no value")
  Event { what, start, end } =
    events.first_where(event => event.start <= time < event.end) else return [:still(held)]

  easing = what.timing_function
  [player.motion(Segment { start, end, from: what.from else held, to: what.to, easing })]
}

// Returns the CSS, or the message that it was refused with.
fn compare_with_model(plan: Plan, tick: Duration, repeat: Repeat) -> Text {
  var events = List<Event>()
  total = schedule(plan, 0s, edit events) catch irreversible {
    _ = build(plan) catch problem {
      expect problem is :no_start_value(place) and irreversible.places.has(place)
      return "can't reverse"
    }

    panic("a step with no start value was reversed")
  }

  css = build(plan).css("x", repeat) catch problem {
    if problem is :shorthand_clash(element, first, second) {
      expect clashes_on(events, element)
        .any(pair => pair == (first, second) or pair == (second, first))
      return "{problem}"
    }

    refusal: (Flaw, keyframes.Place) = match problem {
      :overlap(place) => (:overlap, place)
      :no_start_value(place) => (:no_start_value, place)
      :two_values_at_once(place) => (:two_values_at_once, place)
      else => fail problem
    }

    expect flaws(events).has(refusal)
    return "{problem}"
  }

  expect is_sound(events)

  sheet = Sheet.new(css)
  iterations: Text = if repeat is :times(count) { "{count}" } else { "infinite" }
  targets = Set.of(events.map(event => (event.what.element, event.what.property)))
  expect sheet.timings() == List.filled(targets.size, Timing { duration: total, iterations })
  for element in elements {
    for property in properties {
      own = events_of(events, element, property)

      // A repeat can put a change's ends between ticks.
      var times = own.flat_map(event => [event.start, event.end]).filter(time => time < total)
      for ticks in 0..total / tick { times.push(tick * ticks) }
      for time in times {
        expect sheet.motions(element, property, time) == expected_motions(own, time)
      }
    }
  }

  css
}

// A large random plan nearly always has a flaw, so this one only keeps the steps that add none.
fn sound_plan(edit rng: random.Rng, tries: Int, tick: Duration) -> Plan {
  var plan = Plan.pause(0s)
  for _ in 0..tries {
    step = random_plan(edit rng, 1, tick)
    larger = Plan.add(plan, step, tick * rng.below(16))
    var events = List<Event>()
    _ = schedule(larger, 0s, edit events) catch _ { continue }
    if is_sound(events) { plan = larger }
  }

  plan
}

fn compare_random_plans(seed: u32) -> List<Text> {
  var rng = random.new(seed), outcomes = List<Text>()
  for tick in [1us, 7us, 50us, 333ms, 1h + 1us, 1_000_000h + 1us] {
    for depth in 1..=4 {
      repeat: Repeat = if rng.below(4) == 0 { :forever } else { :times(1 + rng.below(3)) }
      outcomes.push(compare_with_model(random_plan(edit rng, depth, tick), tick, repeat))
      outcomes.push(compare_with_model(sound_plan(edit rng, 4 * depth, tick), tick, repeat))
    }
  }

  outcomes
}

test "the CSS plays as the model says, or is refused for a flaw that the model sees" (seed: u32) {
  _ = compare_random_plans(seed)
}

test "the generated plans reach every value, a jump, sharing and each refusal, and most of them play" {
  var outcomes = List<Text>()
  for seed in 0..50 { outcomes.append(compare_random_plans(u32(seed))) }

  expect outcomes.count(outcome => outcome.starts_with("@keyframes")) > outcomes.size / 2
  expect outcomes.any(outcome => outcome.count(" both") > outcome.count("@keyframes"))
  refusals: List<Text> = ["before another", "`from` value", "different value", "would hide"]
  for sign in values + refusals + ["step-end", "can't reverse", "(0.75, 0, 0.75, 0.9)"] {
    expect outcomes.any(outcome => outcome.contains(sign))
  }
}

// Works out a percentage by long division, and goes up if the next digit is 5 or more.
fn rounded(time: Duration, total: Duration, decimals: Int) -> Text {
  digits = i128(time.micros()) * 1000 * i128(10.pow(decimals)) / i128(total.micros())
  units = Int(digits / 10) + if digits % 10 >= 5 { 1 } else { 0 }
  "{decimal.text(units, decimals).without_trailing_zeros()}%"
}

fn is_on_time(percentage: Str, time: Duration, total: Duration) -> Bool {
  whole = i128(10.pow(18))
  share = decimal.read(percentage.trim_suffix("%"), 16) else panic("not a percentage")
  whole * (time - 8ms).micros() <= i128(share) * total.micros() <= whole * (time + 8ms).micros()
}

// Rewrites the percentages in a sheet that has stops at these times, and leaves the rest alone.
fn shortened(css: Str, times: [Duration], total: Duration, wanted: Int) -> Text {
  var most = 0
  while 100 * 10.pow(most) < total.micros() { most += 1 }

  var replacements = Map<Text, Text>()
  for decimals in reverse min(wanted, most)..=most {
    texts = times.map(time => rounded(time, total, decimals))
    for i, text in texts {
      is_alone = texts.count(other => other == text) == 1
      if is_alone and is_on_time(text, times[i], total) {
        replacements[rounded(times[i], total, most)] = text
      }
    }
  }

  lines = css.split('\n').map(line => {
    (start, rest) = line.cut_text("% \{")
    body = rest else return copy line
    long = start.strip_prefix("  ") else panic("not a keyframe")
    "  {replacements.get("{long}%") else panic("not a stop")} \{{body}"
  })

  lines.join("\n")
}

test "asking for decimals changes the percentages as the model says, and nothing else" (seed: u32) {
  var rng = random.new(seed)
  for tick in [1us, 7us, 333ms, 1h + 1us, 1_000_000h + 1us] {
    // A long pause crowds the stops together.
    wait = tick * rng.below(if rng.below(2) == 0 { 3 } else { 200 })
    plan = Plan.sequence([:pause(wait), sound_plan(edit rng, 8, tick)])
    var events = List<Event>()
    total = schedule(plan, 0s, edit events)
    if events.is_empty() { continue }

    times = Set.of(events.flat_map(event => [0s, event.start, event.end, total])).keys()
    repeat: Repeat = if rng.below(4) == 0 { :forever } else { :times(1 + rng.below(3)) }
    timeline = build(plan)
    css = timeline.css("x", repeat)
    for decimals in [0, 1, 2, 3 + rng.below(16)] {
      short = timeline.css("x", repeat, decimals)
      expect short == shortened(css, times, total, decimals)

      // Reading a sheet checks that its stops increase from 0% to 100%, and its definitions differ.
      _ = Sheet.new(short)
    }
  }
}
