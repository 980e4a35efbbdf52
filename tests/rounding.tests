// Compares the shortened sheets of generated timelines with a slow model of percentages.
import decimal
import random
import ./generator { random_repeat, sound_plan }
import ./model { Event, schedule }
import ./plans { Plan, build }
import ./player { Sheet }

// Works out a percentage by long division, and goes up if the next digit is 5 or more.
fn rounded(time: Duration, total: Duration, decimals: Int) -> Text {
  digits = i128(time.micros()) * 1000 * i128(10.pow(decimals)) / i128(total.micros())
  units = Int(digits / 10) + if digits % 10 >= 5 { 1 } else { 0 }
  "{decimal.text(units, decimals).without_trailing_zeros()}%"
}

fn is_on_time(percentage: Str, time: Duration, total: Duration) -> Bool {
  whole = i128(10.pow(18))
  share = decimal.read(percentage.trim_suffix("%"), 16) else panic("not a percentage")
  whole * (time - 8ms).micros() <= i128(share) * total.micros() <= whole * (time + 8ms).micros()
}

// Rewrites the percentages in a sheet that has stops at these times, and leaves the rest alone.
fn shortened(css: Str, times: [Duration], total: Duration, wanted: Int) -> Text {
  var most = 0
  while 100 * 10.pow(most) < total.micros() { most += 1 }

  var replacements = Map<Text, Text>()
  for decimals in reverse min(wanted, most)..=most {
    texts = times.map(time => rounded(time, total, decimals))
    for i, text in texts {
      is_alone = texts.count(other => other == text) == 1
      if is_alone and is_on_time(text, times[i], total) {
        replacements[rounded(times[i], total, most)] = text
      }
    }
  }

  lines = css.split('\n').map(line => {
    (start, rest) = line.cut_text("% \{")
    body = rest else return copy line
    long = start.strip_prefix("  ") else panic("not a keyframe")
    "  {replacements.get("{long}%") else panic("not a stop")} \{{body}"
  })

  lines.join("\n")
}

test "asking for decimals changes the percentages as the model says, and nothing else" (seed: u32) {
  var rng = random.new(seed)
  for tick in [1us, 7us, 333ms, 1h + 1us, 1_000_000h + 1us] {
    // A long pause crowds the stops together.
    wait = tick * rng.below(if rng.below(2) == 0 { 3 } else { 200 })
    plan = Plan.sequence([:pause(wait), sound_plan(edit rng, 8, tick)])
    var events = List<Event>()
    total = schedule(plan, 0s, edit events)
    if events.is_empty() { continue }

    times = Set.of(events.flat_map(event => [0s, event.start, event.end, total])).keys()
    repeat = random_repeat(edit rng)
    timeline = build(plan)
    css = timeline.css("x", repeat)
    for decimals in [0, 1, 2, 3 + rng.below(16)] {
      short = timeline.css("x", repeat, decimals)
      expect short == shortened(css, times, total, decimals)

      // Reading a sheet checks that its stops increase from 0% to 100%, and its definitions differ.
      _ = Sheet.new(short)
    }
  }
}
