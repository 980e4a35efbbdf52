// Plays the CSS of generated timelines, and compares it with the slow model.
import keyframes { Repeat }
import random
import ./generator { random_plan, random_repeat, sound_plan }
import ./model { Event, Flaw, clashes_on, events_of, expected_motions, flaws, is_sound, schedule }
import ./plans { Plan, build, elements, properties, values }
import ./player { Sheet, Timing }

// Returns the CSS, or the message that it was refused with.
fn compare_with_model(plan: Plan, tick: Duration, repeat: Repeat) -> Text {
  var events = List<Event>()
  total = schedule(plan, 0s, edit events) catch irreversible {
    _ = build(plan) catch problem {
      expect problem is :no_start_value(place) and irreversible.places.has(place)
      return "can't reverse"
    }

    panic("a step with no start value was reversed")
  }

  css = build(plan).css("x", repeat) catch problem {
    if problem is :shorthand_clash(element, first, second) {
      expect clashes_on(events, element)
        .any(pair => pair == (first, second) or pair == (second, first))
      return "{problem}"
    }

    refusal: (Flaw, keyframes.Place) = match problem {
      :overlap(place) => (:overlap, place)
      :no_start_value(place) => (:no_start_value, place)
      :two_values_at_once(place) => (:two_values_at_once, place)
      else => fail problem
    }

    expect flaws(events).has(refusal)
    return "{problem}"
  }

  expect is_sound(events)

  sheet = Sheet.new(css)
  iterations: Text = if repeat is :times(count) { "{count}" } else { "infinite" }
  targets = Set.of(events.map(event => (event.what.element, event.what.property)))
  expect sheet.timings() == List.filled(targets.size, Timing { duration: total, iterations })
  for element in elements {
    for property in properties {
      own = events_of(events, element, property)

      // A repeat can put a change's ends between ticks.
      var times = own.flat_map(event => [event.start, event.end]).filter(time => time < total)
      for ticks in 0..total / tick { times.push(tick * ticks) }
      for time in times {
        expect sheet.motions(element, property, time) == expected_motions(own, time)
      }
    }
  }

  css
}

fn compare_random_plans(seed: u32) -> List<Text> {
  var rng = random.new(seed), outcomes = List<Text>()
  for tick in [1us, 7us, 50us, 333ms, 1h + 1us, 1_000_000h + 1us] {
    for depth in 1..=4 {
      repeat = random_repeat(edit rng)
      outcomes.push(compare_with_model(random_plan(edit rng, depth, tick), tick, repeat))
      outcomes.push(compare_with_model(sound_plan(edit rng, 4 * depth, tick), tick, repeat))
    }
  }

  outcomes
}

test "the CSS plays as the model says, or is refused for a flaw that the model sees" (seed: u32) {
  _ = compare_random_plans(seed)
}

test "the generated plans reach every value, a jump, sharing and each refusal, and most of them play" {
  var outcomes = List<Text>()
  for seed in 0..50 { outcomes.append(compare_random_plans(u32(seed))) }

  expect outcomes.count(outcome => outcome.starts_with("@keyframes")) > outcomes.size / 2
  expect outcomes.any(outcome => outcome.count(" both") > outcome.count("@keyframes"))
  refusals: List<Text> = ["before another", "`from` value", "different value", "would hide"]
  for sign in values + refusals + ["step-end", "can't reverse", "(0.75, 0, 0.75, 0.9)"] {
    expect outcomes.any(outcome => outcome.contains(sign))
  }
}
