fn fade_in(element: Str, duration: Duration) -> Timeline {
  change(element, "opacity", from: "0", to: "1", duration)
}

fn Timeline.times(self) -> List<Text> {
  @changes.map(placed => "{placed.element} {placed.start.ms()}-{placed.end.ms()}")
}

test "a sequence runs its steps one after another" {
  timeline = sequence([fade_in("a", 1s), pause(500ms), fade_in("b", 2s), pause(1s)])
  expect timeline.times() == ["a 0-1000", "b 1500-3500"]
  expect timeline.duration == 4500ms
}

test "what follows a parallel group waits for its longest step" {
  timeline = sequence([parallel([fade_in("a", 3s), fade_in("b", 1s)]), fade_in("i", 1s)])
  expect timeline.times() == ["a 0-3000", "b 0-1000", "i 3000-4000"]
}

test "a stagger lasts until every step has ended, even if the last ends sooner" {
  timeline = stagger(100ms, [fade_in("a", 1s), fade_in("b", 2s), fade_in("i", 1s)])
  expect timeline.times() == ["a 0-1000", "b 100-2100", "i 200-1200"]
  expect timeline.duration == 2100ms
}

test "a step can be added before the end" {
  var timeline = fade_in("a", 1s)
  timeline.add(fade_in("b", 1s), offset: timeline.duration - 200ms)
  expect timeline.times() == ["a 0-1000", "b 800-1800"]
}

test "an empty group takes no time" {
  expect sequence([]).duration == 0s
  expect parallel([]).duration == 0s
  expect stagger(1s, []).duration == 0s
}

test "time can't stand still in a change, or run backward" {
  expect fade_in("a", 0s) fails :duration_not_positive(_)
  expect fade_in("a", -1s) fails :duration_not_positive(_)
  expect pause(-1us) fails :negative_wait(_)
  expect stagger(-1us, []) fails :negative_wait(_)
}

test "a timeline that's too long is refused, and not clamped" {
  expect sequence([pause(longest_total - 1us), pause(1us)]).duration == longest_total
  expect sequence([pause(longest_total), pause(1us)]) fails :too_long
  expect stagger(longest_total, [pause(0s), pause(0s), pause(0s)]) fails :too_long
  expect fade_in("a", longest_total + 1us) fails :too_long
}
