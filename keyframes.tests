import ./tests/steps { move }

fn fade_in(element: Str, duration: Duration) -> Timeline {
  change(element, "opacity", from: "0", to: "1", duration)
}

fn Timeline.times(self) -> List<Text> {
  @changes.map(placed => "{placed.element} {placed.start.ms()}-{placed.end.ms()}")
}

test "a sequence runs its steps one after another" {
  timeline = sequence([fade_in("a", 1s), pause(500ms), fade_in("b", 2s), pause(1s)])
  expect timeline.times() == ["a 0-1000", "b 1500-3500"]
  expect timeline.duration == 4500ms
}

test "what follows a parallel group waits for its longest step" {
  timeline = sequence([parallel([fade_in("a", 3s), fade_in("b", 1s)]), fade_in("i", 1s)])
  expect timeline.times() == ["a 0-3000", "b 0-1000", "i 3000-4000"]
}

test "a stagger lasts until every step has ended, even if the last ends sooner" {
  timeline = stagger(100ms, [fade_in("a", 1s), fade_in("b", 2s), fade_in("i", 1s)])
  expect timeline.times() == ["a 0-1000", "b 100-2100", "i 200-1200"]
  expect timeline.duration == 2100ms
}

test "a step can be added before the end" {
  var timeline = fade_in("a", 1s)
  timeline.add(fade_in("b", 1s), offset: timeline.duration - 200ms)
  expect timeline.times() == ["a 0-1000", "b 800-1800"]
}

test "a timeline can be added to itself" {
  var timeline = fade_in("a", 1s)
  timeline.add(timeline, offset: 2s)
  expect timeline.times() == ["a 0-1000", "a 2000-3000"]
}

test "an empty group takes no time" {
  expect sequence([]).duration == 0s
  expect parallel([]).duration == 0s
  expect stagger(1s, []).duration == 0s
}

test "time can't stand still in a change, or run backward" {
  expect fade_in("a", 0s) fails :duration_not_positive(_)
  expect fade_in("a", -1s) fails :duration_not_positive(_)
  expect pause(-1us) fails :negative_wait(_)
  expect stagger(-1us, []) fails :negative_wait(_)

  var timeline = pause(1s)
  expect timeline.add(pause(1s), offset: -1us) fails :negative_wait(_)
}

test "a timeline that's too long is refused, and not clamped" {
  expect sequence([pause(longest_total - 1us), pause(1us)]).duration == longest_total
  expect sequence([pause(longest_total), pause(1us)]) fails :too_long
  expect stagger(longest_total, [pause(0s), pause(0s), pause(0s)]) fails :too_long
  expect fade_in("a", longest_total + 1us) fails :too_long
  expect pause(longest_total + 1us) fails :too_long
}

test "a pause that's out of range says why" {
  expect pause(-1ms) fails e
    and "{e}" == "a pause, a gap or an offset can't be negative, as -1ms is"
  expect pause((10.pow(18) + 1) * 1us) fails e
    and "{e}" == "a timeline can't be longer than 1000000000000s"
}

fn slide(from: Str?, to: Str, easing: Easing = :ease) -> Timeline {
  change("a", "left", from, to, 1s, easing)
}

test "a value is held before, between and after its changes" {
  timeline =
    sequence([pause(1s), slide("0", "1em", :ease_in), pause(1s), slide(none, "2em"), pause(1s)])
  expect timeline.tracks()[0].stops == [
    Stop { time: 0s, value: "0" },
    Stop { time: 1s, value: "0", easing: :ease_in },
    Stop { time: 2s, value: "1em" },
    Stop { time: 3s, value: "1em", easing: :ease },
    Stop { time: 4s, value: "2em" },
    Stop { time: 5s, value: "2em" },
  ]
}

test "changes that touch share a stop, which has the later one's easing" {
  timeline = sequence([slide("0", "1em", :ease_in), slide("1em", "2em", :ease_out)])
  expect timeline.tracks()[0].stops == [
    Stop { time: 0s, value: "0", easing: :ease_in },
    Stop { time: 1s, value: "1em", easing: :ease_out },
    Stop { time: 2s, value: "2em" },
  ]
}

test "a change continues from the one before it in time, however they were listed" {
  backward = parallel([sequence([pause(1s), slide(none, "2em")]), slide("0", "1em")])
  expect backward.tracks() == sequence([slide("0", "1em"), slide("1em", "2em")]).tracks()
}

test "changes to one property can't overlap, even by a microsecond" {
  gap = each(0s, 1us, 1s - 1us)
  timeline = stagger(gap, [slide("0", "1em"), slide("0", "1em")])
  expect timeline.tracks() fails :overlap(Place { element: "a", property: "left", .. })
}

test "other properties and other elements can change at the same time" {
  timeline = parallel([fade_in("a", 1s), slide("0", "1em"), fade_in("b", 1s)])
  expect timeline.tracks().map(track => "{track.element} {track.property}")
    == ["a opacity", "a left", "b opacity"]
}

test "a value can jump after a pause, but not as another change ends" {
  expect sequence([slide("0", "1em"), slide("0", "1em")]).tracks() fails :two_values_at_once(_)

  timeline = sequence([slide("0", "1em"), pause(1us), slide("0", "1em")])
  expect timeline.tracks()[0].stops.map(stop => stop.value) == ["0", "1em", "0", "1em"]
}

test "a problem says which change was refused" {
  expect sequence([pause(1500ms), slide(none, "1em")]).tracks() fails e
    and "{e}" == "left of a at 1.5s: a property's first change needs a `from` value"
}

test "an overlap's message is the one in the README" {
  expect stagger(200ms, [fade_in("#title", 1s), fade_in("#title", 1s)]).css("x") fails e
    and "{e}" == "opacity of #title at 200ms: a change starts before another has ended"
}

test "the overlap that's reported is in the first track that's mentioned, and not the earliest" {
  later = [1s, 1500ms].map(start => sequence([pause(start), move("#b")]))
  expect parallel(later + [move("#a"), move("#a")]).css("x") fails e
    and "{e}" == "top of #b at 1.5s: a change starts before another has ended"
}

test "a change is refused for its duration, then its selector, its property and each value" {
  expect change("a,b", "zIndex", "0;", `1}`, 0s, :linear) fails e
    and "{e}" == "a change has to take some time, and not 0s"
  expect move("a,b", "zIndex", "0;", `1}`) fails e and "{e}" == "`a,b` isn't a single CSS selector"
  expect move("#a", "zIndex", "0;", `1}`) fails e
    and "{e}" == "`zIndex` isn't a property that keyframes can change"
  expect move("#a", "top", "0;", `1}`) fails e
    and "{e}" == "`0;` isn't a value that a keyframe can hold"
  expect move("#a", "top", "0", `1}`) fails e
    and "{e}" == "`1}` isn't a value that a keyframe can hold"
}

test "each piece of a change is checked" {
  expect fade_in("a, b", 1s) fails :bad_selector("a, b")
  expect change("a", "Animation-Name", "x", "y", 1s) fails :bad_property("animation-name")
  expect slide("0;", "1em") fails :bad_value("0;")
  expect slide("0", " ") fails :bad_value("")
}

test "case and spaces around a name don't hide an overlap" {
  timeline = parallel([fade_in("a", 1s), change(" a ", " OPACITY", "0", "1", 1s)])
  expect timeline.tracks() fails :overlap(_)
}

test "custom properties that differ in case are different properties" {
  timeline = parallel([change("a", "--x", "0", "1", 1s), change("a", "--X", "0", "1", 1s)])
  expect timeline.tracks().map(track => track.property) == ["--x", "--X"]
}

test "elements share the tracks that they have in common" {
  timeline = parallel([fade_in("a", 1s), fade_in("b", 1s), slide("0", "1em", :linear), pause(3s)])
  expect timeline.css("intro").lines() == [
    `@keyframes intro-1 {`,
    `  0% { opacity: 0; animation-timing-function: ease; }`,
    `  33.33333% { opacity: 1; }`,
    `  100% { opacity: 1; }`,
    `}`,
    "",
    `@keyframes intro-2 {`,
    `  0% { left: 0; animation-timing-function: linear; }`,
    `  33.33333% { left: 1em; }`,
    `  100% { left: 1em; }`,
    `}`,
    "",
    `a {`,
    `  animation: intro-1 3000ms both, intro-2 3000ms both;`,
    `}`,
    "",
    `b {`,
    `  animation: intro-1 3000ms both;`,
    `}`,
  ]
}

test "tracks that differ in any one way aren't shared" {
  other = each(
    change("b", "top", "0", "1em", 1s),
    change("b", "left", "1px", "1em", 1s),
    change("b", "left", "0", "2em", 1s),
    change("b", "left", "0", "1em", 1s - 1us),
    change("b", "left", "0", "1em", 1s, :linear),
  )

  expect parallel([slide("0", "1em"), other]).css("x").count("@keyframes") == 2
}

test "a value doesn't drift toward the start of its next change" {
  css = sequence([slide("0", "1em"), pause(2s), slide("5em", "6em")]).css("x")
  expect css.contains(`25% { left: 1em; animation-timing-function: step-end; }`)
}

test "the duration is exact, and the whole timeline can repeat" {
  expect fade_in("a", 1us).css("x").contains("animation: x-1 0.001ms both;")
  expect fade_in("a", 1500us).css("x", repeat: :times(3)).contains("animation: x-1 1.5ms 3 both;")
  expect fade_in("a", 1s)
    .css("x", repeat: :forever)
    .contains("animation: x-1 1000ms infinite both;")
}

test "a timeline with no changes needs no CSS" { expect pause(each(0s, 1s)).css("x") == "" }

test "an animation's name is an identifier" {
  expect fade_in("a", 1s).css(each("", "1st", "my intro", "x;")) fails :bad_name(_)
}

test "an animation's name is neither trimmed nor put in lower case" {
  expect move().css("Intro").starts_with("@keyframes Intro-1 ")
  expect each(move(), pause(1s)).css(" x") fails :bad_name(" x")
}
