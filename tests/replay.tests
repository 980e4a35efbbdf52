// Reversing a step, repeating it, and playing it back and forth.
import keyframes {
  Easing, Place, Timeline, back_and_forth, change, parallel, pause, repeat, reverse, sequence,
  stagger,
}
import ./printed { stops }
import ./steps { fade, move, spin }

fn describe(timeline: Timeline) -> List<Text> {
  timeline.changes.map(placed => {
    values = "{placed.from else "none"} to {placed.to}"
    "{placed.element} {placed.start}-{placed.end} {values} {placed.easing.css()}"
  })
}

fn entrance() -> Timeline {
  cards = ["#a", "#b"]
  sequence([
    change("#title", "opacity", "0", "1", 400ms, :ease_out),
    stagger(100ms, cards.map(card => change(card, "translate", "-100vw", "0", 500ms))),
  ])
}

test "a reversed step leaves the way that it came in" {
  exit = reverse(entrance())
  expect exit.duration == 1s
  expect describe(exit) == [
    "#title 600ms-1s 1 to 0 ease-in",
    "#a 100ms-600ms 0 to -100vw cubic-bezier(0.75, 0, 0.75, 0.9)",
    "#b 0s-500ms 0 to -100vw cubic-bezier(0.75, 0, 0.75, 0.9)",
  ]

  expect stops(exit) == ["0% 1", "60% 1 ease-in", "100% 0"]
}

test "reversing twice gives the original's style sheet" {
  expect reverse(reverse(entrance())).css("x") == entrance().css("x")
}

test "a step's reverse can follow it at once" {
  expect sequence([entrance(), reverse(entrance())]).css("x").contains(" 2000ms both")
}

test "reversing keeps the pauses, and takes a missing start value from the previous change" {
  step =
    sequence([fade("0", "1", easing: :steps(4)), pause(100ms), fade(none, "0.5"), pause(200ms)])
  expect stops(reverse(step))
    == ["0% 0.5", "40% 0.5 linear", "60% 1", "80% 1 steps(4, start)", "100% 0"]
}

test "the previous change is the one before it in time, however they were listed" {
  var step = sequence([pause(200ms), fade(none, "3")])
  step.add(fade(none, "2"), offset: 100ms)
  step.add(fade("0", "1"), offset: 0s)
  expect stops(reverse(step)) == ["0% 3 linear", "33.3333% 2 linear", "66.6667% 1 linear", "100% 0"]
}

test "a reversed jump still comes after its pause" {
  step = sequence([
    change("#a", "left", "0px", "10px", 100ms, :linear),
    pause(200ms),
    change("#a", "left", "50px", "60px", 100ms, :linear),
  ])

  expect stops(reverse(step))
    == ["0% 60px linear", "25% 50px step-end", "75% 10px linear", "100% 0px"]
}

test "another element or property doesn't give a change its start value" {
  other = each(change("#b", "opacity", "0", "1", 1s), change("#a", "top", "0", "1", 1s))
  expect reverse(sequence([other, fade(none, "1")])) fails :no_start_value(Place {
    element: "#a",
    property: "opacity",
    time: 1s,
  })
}

test "a reversed pause is that pause" {
  backward = reverse(pause(1s))
  expect backward.duration == 1s and backward.changes.is_empty()
}

// Returns how far an easing has gone at a fraction of its time, by the definitions in CSS.
fn progress(easing: Easing, time: F64) -> F64 {
  match easing {
    :linear => time
    :ease => curve_at(time, 0.25, 0.1, 0.25, 1.0)
    :ease_in => curve_at(time, 0.42, 0.0, 1.0, 1.0)
    :ease_out => curve_at(time, 0.0, 0.0, 0.58, 1.0)
    :ease_in_out => curve_at(time, 0.42, 0.0, 0.58, 1.0)
    :cubic_bezier(x1, y1, x2, y2) => curve_at(time, x1, y1, x2, y2)
    :steps(count) => (time * F64(count)).floor() / F64(count)
    :early_steps(count) => ((time * F64(count)).floor() + 1.0) / F64(count)
  }
}

fn curve_at(time: F64, x1: F64, y1: F64, x2: F64, y2: F64) -> F64 {
  var low = 0.0, high = 1.0
  for _ in 0..50 {
    middle = (low + high) / 2.0
    if bezier(middle, x1, x2) < time { low = middle } else { high = middle }
  }

  bezier(low, y1, y2)
}

fn bezier(t: F64, first: F64, second: F64) -> F64 {
  3.0 * (1.0 - t) * t * ((1.0 - t) * first + t * second) + t * t * t
}

// Returns the number that a timeline's first track shows at a time, if it's changing then.
fn shown_at(timeline: Timeline, time: Duration) -> F64? {
  own = timeline.tracks()[0].stops
  index = try own.find_last_where(stop => stop.time <= time)
  (first, next) = (own[index], own[index + 1])
  (from, to) = (try first.value.to_float(), try next.value.to_float())
  fraction = F64((time - first.time).micros()) / F64((next.time - first.time).micros())
  from + (to - from) * progress(try first.easing, fraction)
}

test "during each change, a reversed step shows what the original does at the mirrored time" {
  easing: Easing = each(
    :linear,
    :ease,
    :ease_in,
    :ease_out,
    :ease_in_out,
    :cubic_bezier(0.75, 0.0, 0.75, 0.9),
    :cubic_bezier(1.0 / 3.0, 1.56, 0.64, -2.0 / 7.0),
    :steps(4),
    :early_steps(5),
  )

  step = sequence([
    fade("2", "7", easing: easing),
    pause(30ms),
    fade(none, "-1", easing: easing),
    pause(50ms),
  ])
  for placed in step.changes {
    for ms in 0..100 {
      time = placed.start + ms * 1ms + 500us  // No jump falls on one of these.
      original = shown_at(step, time) else panic("not changing")
      mirrored = shown_at(reverse(step), step.duration - time) else panic("not changing")
      expect (mirrored - original).abs() < 1e-7
    }
  }
}

test "reversing hides no flaw" {
  expect reverse(stagger(100ms - 1us, [fade("0", "1"), fade(none, "0")])).tracks() fails :overlap(_)
  expect reverse(sequence([fade("0", "1"), fade("0", "1")])).tracks() fails :two_values_at_once(_)
  expect reverse(parallel([fade("0", "1"), change("#a", "all", "unset", "revert", 1s)]))
    .tracks() fails :shorthand_clash("#a", _, _)
}

fn spin_and_fade() -> Timeline {
  parallel([spin(), change("#b", "opacity", "0", "1", 600ms, :linear)])
}

test "a change ends 0.1ms early if the next play restarts its property, and no other does" {
  twice = repeat(spin_and_fade(), 2)
  expect twice.duration == 2s
  expect stops(twice, "x-1")
    == ["0% 0deg linear", "49.995% 360deg step-end", "50% 0deg linear", "100% 360deg"]
  expect stops(twice, "x-2") == ["0% 0 linear", "30% 1 step-end", "50% 0 linear", "80% 1", "100% 1"]
}

test "a gap comes between plays, and leaves each of them whole" {
  twice = repeat(spin_and_fade(), 2, gap: 500ms)
  expect twice.duration == 2500ms
  expect stops(twice) == ["0% 0deg linear", "40% 360deg step-end", "60% 0deg linear", "100% 360deg"]
  expect repeat(spin(), 2, gap: 1us).changes[0].end == 1s
}

test "a jump that isn't between two plays is still refused" {
  timeline = each(
    sequence([spin_and_fade(), spin_and_fade()]),
    sequence([repeat(spin(), 2), spin()]),
    sequence([spin(), repeat(spin(), 2)]),
    repeat(sequence([spin(), spin()]), 2),
  )

  expect timeline.css("x") fails :two_values_at_once(_)
}

test "a change of 0.1ms or less can't make room for a restart" {
  expect repeat(spin(each(1us, 100us)), 2).css("x") fails :two_values_at_once(_)
  expect repeat(spin(101us), 2).tracks()[0].stops.map(stop => stop.time) == [0s, 1us, 101us, 202us]
}

fn dip() -> Timeline { sequence([fade(none, "0.5"), fade("0.5", "1")]) }

test "a change with no start value continues from the play before" {
  expect stops(sequence([fade("0", "1"), repeat(dip(), 2)]))
    == ["0% 0 linear", "20% 1 linear", "40% 0.5 linear", "60% 1 linear", "80% 0.5 linear", "100% 1"]
  expect reverse(dip()) fails :no_start_value(_)
}

test "a property that ends where it started doesn't restart" {
  step = sequence([fade("0", "1"), fade(none, "0")])
  expect repeat(step, 2) == sequence([step, step])
}

test "one play is the step itself, whatever the gap" {
  expect repeat(spin_and_fade(), 1, gap: each(0s, 1s, Int.max_value() * 1us)) == spin_and_fade()
}

test "a repeat of a repeat restarts between all of its plays" {
  expect repeat(repeat(spin(), 2), 3) == repeat(spin(), 6)
}

test "a reversed repeat holds before each of its jumps" {
  expect stops(reverse(repeat(spin(), 2)))
    == ["0% 360deg linear", "50% 0deg step-end", "50.005% 360deg linear", "100% 0deg"]
}

test "a restart and a reverse follow a property through its different spellings" {
  step = sequence([move("ul>li", "top", "0", "1px"), move("ul > li", "TOP", none, "2px")])
  twice = repeat(step, 2)
  expect twice.css("x").count("@keyframes") == 1
  expect stops(twice) == [
    "0% 0 linear",
    "25% 1px linear",
    "49.9975% 2px step-end",
    "50% 0 linear",
    "75% 1px linear",
    "100% 2px",
  ]

  expect stops(reverse(step)) == ["0% 2px linear", "50% 1px linear", "100% 0"]
}

test "ending early hides no overlap" {
  var step = spin()
  step.add(spin(50us), offset: 1s - 100us)
  expect repeat(step, each(1, 2, 3)).tracks() fails :overlap(_)
}

test "a repeat is refused for its count, then its gap, then its length, then its changes" {
  expect repeat(spin(), each(0, -1, Int.min_value()), gap: -1ms) fails :count_not_positive(_)
  expect repeat(spin(), each(1, Int.max_value()), gap: -1us) fails :negative_wait(_)
  expect repeat(spin(), Int.max_value()) fails :too_long
  expect repeat(spin(), 2, gap: Int.max_value() * 1us) fails :too_long
  expect repeat(spin(), each(1_000_001, 10.pow(12))) fails :too_many_changes
  expect repeat(spin_and_fade(), 500_001) fails :too_many_changes
}

fn refusal(count: Int) -> Text {
  _ = repeat(spin(), count) catch problem { return "{problem}" }
  "accepted"
}

expect refusal(-2) == "a step has to play at least 1 time, and not -2"
expect refusal(1_000_001) == "a step's plays can't have more than 1,000,000 changes in all"

test "a million plays don't drift" {
  timeline = repeat(spin(), 1_000_000)
  expect timeline.duration == 1_000_000s
  expect timeline.changes[999_999].start == 999_999s
}

test "a step with no changes repeats at once" {
  expect repeat(pause(1us), 10.pow(18)).duration == 10.pow(18) * 1us
  expect repeat(pause(1us), 10.pow(18) + 1) fails :too_long
  expect repeat(pause(0s), 10.pow(18) + 1, gap: 1us).duration == 10.pow(18) * 1us
  expect repeat(pause(0s), Int.max_value()).duration == 0s
}

fn scale(element: Str, from: Str, to: Str, easing: Easing) -> Timeline {
  change(element, "scale", from, to, 200ms, easing)
}

test "back and forth alternates, and shares a definition with the same plays written by hand" {
  overshoot = Easing.cubic_bezier(0.34, 1.56, 0.64, 1.0)
  pulse = back_and_forth(scale("#a", "1", "1.2", overshoot), 3, gap: 100ms)
  expect pulse.duration == 800ms
  expect describe(pulse) == [
    "#a 0s-200ms 1 to 1.2 cubic-bezier(0.34, 1.56, 0.64, 1)",
    "#a 300ms-500ms 1.2 to 1 cubic-bezier(0.36, 0, 0.66, -0.56)",
    "#a 600ms-800ms 1 to 1.2 cubic-bezier(0.34, 1.56, 0.64, 1)",
  ]

  grow = scale("#b", "1", "1.2", overshoot)
  shrink = scale("#b", "1.2", "1", :cubic_bezier(0.36, 0.0, 0.66, -0.56))
  by_hand = sequence([grow, pause(100ms), shrink, pause(100ms), grow])
  expect parallel([pulse, by_hand]).css("x").count("@keyframes") == 1
}

test "back and forth shortens nothing, and its forward plays are the step's own" {
  step =
    sequence([fade("0", "1", easing: :cubic_bezier(1.0 / 3.0, 0.0, 1.0, 1.0)), fade(none, "2")])
  expect back_and_forth(step, 4) == sequence([step, reverse(step), step, reverse(step)])
  expect back_and_forth(step, 4).css("x") succeeds
}

test "only one play back and forth needs no start value" {
  expect back_and_forth(dip(), 1, gap: each(0s, 1s)) == dip()
  expect back_and_forth(dip(), each(2, 3)) fails :no_start_value(_)
}

test "back and forth has the limits of a repeat, and they come before reversing" {
  expect back_and_forth(dip(), 0, gap: -1ms) fails :count_not_positive(0)
  expect back_and_forth(dip(), each(1, Int.max_value()), gap: -1us) fails :negative_wait(_)
  expect back_and_forth(dip(), Int.max_value()) fails :too_long
  expect back_and_forth(dip(), each(500_001, 10.pow(12))) fails :too_many_changes
  expect back_and_forth(pause(1us), 10.pow(18)).duration == 10.pow(18) * 1us
  expect back_and_forth(pause(1us), 10.pow(18) + 1) fails :too_long
  expect back_and_forth(pause(0s), Int.max_value()).duration == 0s
}
