// The timing functions of CSS.

// A browser drops a curve whose x is outside this range, and silently uses another easing.
pub type CurveX = F64 where 0.0 <= it <= 1.0
pub type CurveY = F64 where it.is_finite()
pub type StepCount = Int where it >= 1

pub type Easing =
  | linear
  | ease
  | ease_in
  | ease_out
  | ease_in_out
  | cubic_bezier(CurveX, CurveY, CurveX, CurveY)
  | steps(StepCount)        // The value jumps at the end of each step.
  | early_steps(StepCount)  // The value jumps at the start of each step.

pub fn Easing.css(self) -> Text {
  match self {
    :linear => "linear"
    :ease => "ease"
    :ease_in => "ease-in"
    :ease_out => "ease-out"
    :ease_in_out => "ease-in-out"
    :cubic_bezier(x1, y1, x2, y2) => "cubic-bezier({x1}, {y1}, {x2}, {y2})"
    :steps(count) => "steps({count})"
    :early_steps(count) => "steps({count}, start)"
  }
}

// Ease has no mirror image with a name.
const mirrored_ease: Easing = :cubic_bezier(0.75, 0.0, 0.75, 0.9)

// Returns the easing that retraces this one backward.
pub fn mirror(easing: Easing) -> Easing {
  if easing == mirrored_ease { return :ease }

  match easing {
    :linear => :linear
    :ease => mirrored_ease
    :ease_in => :ease_out
    :ease_out => :ease_in
    :ease_in_out => :ease_in_out
    :cubic_bezier(x1, y1, x2, y2) => :cubic_bezier(flip_x(x2), flip_y(y2), flip_x(x1), flip_y(y1))
    :steps(count) => :early_steps(count)
    :early_steps(count) => :steps(count)
  }
}

fn flip_x(x: CurveX) -> CurveX {
  CurveX.of(flip_y(x)) else panic("rounding keeps a number from 0 to 1 in that range")
}

fn flip_y(y: CurveY) -> CurveY {
  CurveY.of((1.0 - y).round_to(9)) else panic("rounding keeps a number finite")
}
