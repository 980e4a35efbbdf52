// The README's way to check a computed count or curve.
import keyframes { CurveX, CurveY, Easing, PlayCount, StepCount, change }

type BadSetting = no_letters | no_plays | bad_curve

fn typewriter(letters: Int, plays: Int) -> Text {
  steps = StepCount.of(letters) else fail BadSetting.no_letters
  times = PlayCount.of(plays) else fail BadSetting.no_plays
  change("#line", "width", "0", "{letters}ch", 2s, :steps(steps)).css("typing", :times(times))
}

fn overshoot(x: F64, y: F64) -> Easing {
  x1 = CurveX.of(x) else fail BadSetting.bad_curve
  y1 = CurveY.of(y) else fail BadSetting.bad_curve
  :cubic_bezier(x1, y1, 0.64, 1.0)
}

test "a computed count can be checked, so that it doesn't panic" {
  expect typewriter(0, 1) fails :no_letters
  expect typewriter(1, 0) fails :no_plays
  expect typewriter(5, 2).contains(each("steps(5)", "2000ms 2 both"))
}

test "a computed curve can be checked, so that it doesn't panic" {
  expect overshoot(each(-0.1, 1.1, 0.0 / 0.0), 1.5) fails :bad_curve
  expect overshoot(0.5, F64.infinity()) fails :bad_curve
  expect overshoot(0.5, 1.5) == :cubic_bezier(0.5, 1.5, 0.64, 1.0)
}
