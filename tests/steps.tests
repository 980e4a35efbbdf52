// Short steps for the tests to compose. All of them are linear, unless they're told otherwise.
import keyframes { Easing, Timeline, change }

pub fn fade(
  from: Str?,
  to: Str,
  duration: Duration = 100ms,
  element: Str = "#a",
  easing: Easing = :linear,
) -> Timeline {
  change(element, "opacity", from, to, duration, easing)
}

pub fn spin(duration: Duration = 1s) -> Timeline {
  change("#a", "rotate", "0deg", "360deg", duration, :linear)
}

// A test only has to give the pieces that it's about.
pub fn move(
  element: Str = "#a",
  property: Str = "top",
  from: Str? = "0",
  to: Str = "1px",
) -> Timeline {
  change(element, property, from, to, 1s, :linear)
}
