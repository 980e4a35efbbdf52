expect Easing.linear.css() == "linear"
expect Easing.ease.css() == "ease"
expect Easing.ease_in.css() == "ease-in"
expect Easing.ease_out.css() == "ease-out"
expect Easing.ease_in_out.css() == "ease-in-out"
expect Easing.cubic_bezier(0.34, 1.56, 1.0, -0.5).css() == "cubic-bezier(0.34, 1.56, 1, -0.5)"
expect Easing.steps(4).css() == "steps(4)"
expect Easing.early_steps(1).css() == "steps(1, start)"

test "a curve's numbers read back exactly" (x1: CurveX, y1: CurveY, x2: CurveX, y2: CurveY) {
  css = Easing.cubic_bezier(x1, y1, x2, y2).css()
  numbers = css.trim_prefix("cubic-bezier(").trim_suffix(")").split(',')
  expect numbers.filter_map(number => number.trim().to_float()) == [x1, y1, x2, y2]
}

test "these easings are each other's mirror images" {
  pairs: List<(Easing, Easing)> = [
    (:linear, :linear),
    (:ease_in_out, :ease_in_out),
    (:ease_in, :ease_out),
    (:steps(4), :early_steps(4)),
    (:ease, :cubic_bezier(0.75, 0.0, 0.75, 0.9)),
    (:cubic_bezier(0.34, 1.56, 0.64, 1.0), :cubic_bezier(0.36, 0.0, 0.66, -0.56)),
  ]

  for (first, second) in pairs {
    expect mirror(first).css() == second.css()
    expect mirror(second).css() == first.css()
  }
}

test "a mirrored curve is rounded to nine decimals, and has no negative zero" {
  curve = Easing.cubic_bezier(0.1234567894, 1.0000000001, 0.1234567896, 0.0000000004)
  expect mirror(curve).css() == "cubic-bezier(0.87654321, 1, 0.876543211, 0)"
}

test "a y that's too large for decimals only changes its sign" {
  y = each(1e23, 1e300, F64.max_value())
  expect mirror(:cubic_bezier(0.0, y, 1.0, -y)) == :cubic_bezier(0.0, y, 1.0, -y)
}

test "any curve can be mirrored" (x1: CurveX, y1: CurveY, x2: CurveX, y2: CurveY) {
  curve = Easing.cubic_bezier(x1, y1, x2, y2)
  if curve == mirrored_ease { return }

  :cubic_bezier(a, b, c, d) = mirror(curve) else panic("not a curve")
  for (flipped, original) in [(a, x2), (b, y2), (c, x1), (d, y1)] {
    expect (flipped - (1.0 - original)).abs() <= 1e-9
  }
}

test "a curve with nine decimals is the same when it's mirrored twice" (a: u32, b: i32) {
  (x, y) = (F64(a % 1_000_000_001) / 1e9, F64(b) / 1e9)
  curve = Easing.cubic_bezier(x, y, 0.5, y)
  expect mirror(mirror(curve)).css() == curve.css()
}
