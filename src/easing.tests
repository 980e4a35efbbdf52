expect Easing.linear.css() == "linear"
expect Easing.ease.css() == "ease"
expect Easing.ease_in.css() == "ease-in"
expect Easing.ease_out.css() == "ease-out"
expect Easing.ease_in_out.css() == "ease-in-out"
expect Easing.cubic_bezier(0.34, 1.56, 1.0, -0.5).css() == "cubic-bezier(0.34, 1.56, 1, -0.5)"
expect Easing.steps(4).css() == "steps(4)"
expect Easing.early_steps(1).css() == "steps(1, start)"

test "a curve's numbers read back exactly" (x1: CurveX, y1: CurveY, x2: CurveX, y2: CurveY) {
  css = Easing.cubic_bezier(x1, y1, x2, y2).css()
  numbers = css.trim_prefix("cubic-bezier(").trim_suffix(")").split(',')
  expect numbers.filter_map(number => number.trim().to_float()) == [x1, y1, x2, y2]
}
