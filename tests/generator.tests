// Draws random plans.
import keyframes { Easing, Repeat }
import random
import ./model { Event, is_sound, schedule }
import ./plans { Edit, Plan, elements, properties, values }

// Every time is a few ticks, and there are few names and values, so that changes often meet.
pub fn random_plan(edit rng: random.Rng, depth: Int, tick: Duration) -> Plan {
  if depth > 0 and rng.below(5) > 0 {
    if rng.below(8) == 0 { return :reverse(random_plan(edit rng, depth - 1, tick)) }

    if rng.below(5) == 0 {
      step = random_plan(edit rng, depth - 1, tick)
      gap = if rng.below(3) == 0 { tick / 4 } else { 0s }
      count = 1 + rng.below(3)
      if rng.below(3) == 0 { return :back_and_forth(step, count, gap) }
      return :repeat(step, count, gap)
    }

    if rng.below(5) == 0 {
      base = random_plan(edit rng, depth - 1, tick)
      step = random_plan(edit rng, depth - 1, tick)
      return :add(base, step, tick * rng.below(8))
    }

    var steps = List<Plan>()
    count = if rng.below(12) == 0 { 0 } else { 1 + rng.below(3) }
    for _ in 0..count { steps.push(random_plan(edit rng, depth - 1, tick)) }
    return match rng.below(4) {
      0 => :parallel(steps)
      1 => :stagger(tick * rng.below(4), steps)
      else => :sequence(steps)
    }
  }

  if rng.below(4) == 0 { return :pause(tick * rng.below(3)) }

  (easing, timing_function) = random_easing(edit rng)
  what = Edit {
    element: elements[rng.below(3)],
    property: pick(edit rng, properties),
    from: if rng.below(6) == 0 { none } else { pick(edit rng, values) },
    to: pick(edit rng, values),
    easing,
    timing_function,
    duration: tick * (1 + rng.below(3)),
  }

  if rng.below(6) > 0 { return :change(what) }

  // Identical tracks would seldom come about by chance.
  :parallel([:change(what), :change(Edit { ..what, element: elements[rng.below(3)] })])
}

// Usually picks one of the first two.
fn pick(edit rng: random.Rng, choices: [Text]) -> Text {
  count = if rng.below(3) == 0 { choices.size } else { 2 }
  choices[rng.below(count)]
}

// Returns an easing, and how CSS spells it.
fn random_easing(edit rng: random.Rng) -> (Easing, Text) {
  n = 1 + rng.below(9)
  match rng.below(8) {
    0 => (:linear, "linear")
    1 => (:ease, "ease")
    2 => (:ease_in, "ease-in")
    3 => (:ease_out, "ease-out")
    4 => (:ease_in_out, "ease-in-out")
    5 => (:cubic_bezier(F64(n) / 10.0, -0.25, 1.0, 1.5), "cubic-bezier(0.{n}, -0.25, 1, 1.5)")
    6 => (:steps(n), "steps({n})")
    else => (:early_steps(n), "steps({n}, start)")
  }
}

// A large random plan nearly always has a flaw, so this one only keeps the steps that add none.
pub fn sound_plan(edit rng: random.Rng, tries: Int, tick: Duration) -> Plan {
  var plan = Plan.pause(0s)
  for _ in 0..tries {
    step = random_plan(edit rng, 1, tick)
    larger = Plan.add(plan, step, tick * rng.below(16))
    var events = List<Event>()
    _ = schedule(larger, 0s, edit events) catch _ { continue }
    if is_sound(events) { plan = larger }
  }

  plan
}

pub fn random_repeat(edit rng: random.Rng) -> Repeat {
  if rng.below(4) == 0 { :forever } else { :times(1 + rng.below(3)) }
}
