// Takes the most changes that a repeat allows through each of the three calls, and into CSS.
import keyframes { Timeline, back_and_forth, change, parallel, repeat, reverse, sequence }

data WrongSheet { label: Text, stops: Int }

fn check(label: Str, timeline: Timeline, expected_stops: Int, decimals: Int? = none) {
  stops = timeline.css("x", decimals: decimals).count("% \{")
  if timeline.changes.size != 1_000_000 or stops != expected_stops {
    fail WrongSheet { label, stops }
  }

  Console.print("{label}: {stops} stops")
}

fn main() {
  spin = change("#a", "rotate", "0deg", "360deg", 1s, :cubic_bezier(0.34, 1.56, 0.64, 1.0))
  check("repeat", repeat(spin, 1_000_000), 2_000_000)
  check("back and forth", back_and_forth(spin, 1_000_000), 1_000_001)

  // Nearly all of these stops need more decimals than were asked for.
  check("shortened", repeat(spin, 1_000_000), 2_000_000, decimals: 0)

  // All but one of these changes have to look up their start values.
  onward = repeat(change("#a", "rotate", none, "0deg", 1s), 999_999)
  check("reverse", reverse(sequence([spin, onward])), 1_000_001)

  // Each element restarts, and they all share one definition.
  spins = List.filled_by(500_000, i => change("#e{i}", "rotate", "0deg", "360deg", 1s))
  check("many elements", reverse(repeat(parallel(spins), 2)), 4)
}
