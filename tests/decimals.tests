// Asking for fewer decimals in a sheet's percentages.
import keyframes { Problem, Timeline, change, parallel, pause, repeat, sequence, stagger }
import ./printed { element_rules, percentages }
import ./steps { fade, spin }

fn fade_and_wait(duration: Duration, wait: Duration) -> Timeline {
  sequence([fade("0", "1", duration), pause(wait)])
}

fn thirds() -> Timeline {
  sequence([fade("0", "1", 100ms), fade("1", "0.5", 100ms), fade("0.5", "1", 100ms)])
}

test "percentages have the decimals that were asked for" {
  expect percentages(thirds().css("x", decimals: 2)) == ["0% 33.33% 66.67% 100%"]
  expect percentages(thirds().css("x", decimals: 0)) == ["0% 33% 67% 100%"]
}

test "asking for decimals only shortens" {
  expect percentages(thirds().css("x")) == ["0% 33.3333% 66.6667% 100%"]
  expect thirds().css("x", decimals: each(4, 5, 10.pow(18), Int.max_value())) == thirds().css("x")
}

test "a half goes up, and trailing zeros are dropped" {
  expect percentages(fade_and_wait(100ms, 700ms).css("x", decimals: 2)) == ["0% 12.5% 100%"]
  expect percentages(fade_and_wait(100ms, 700ms).css("x", decimals: 0)) == ["0% 13% 100%"]
  expect percentages(fade_and_wait(201ms, 19_799ms).css("x", decimals: 2)) == ["0% 1.01% 100%"]
  expect percentages(fade_and_wait(201ms, 19_799ms).css("x", decimals: 1)) == ["0% 1% 100%"]
}

test "a stop's exact share is rounded just once, and its value isn't rounded" {
  timeline = sequence([change("#a", "width", "0%", "33.3333%", 200ms, :linear), pause(315ms)])
  expect timeline.css("x").contains(`  38.835% { width: 33.3333%; }`)
  expect timeline.css("x", decimals: 2) == timeline.css("x").replace("38.835%", "38.83%")
}

test "a shortened sheet still shares definitions, and can repeat" {
  cards = ["#a", "#b"]
  slides = cards.map(card => change(card, "translate", "-100vw", "0", 500ms, :linear))
  css = sequence([fade("0", "1", 400ms, "#title"), parallel(slides)])
    .css("x", :forever, decimals: 1)
  expect percentages(css) == ["0% 44.4% 100%", "0% 44.4% 100%"]
  expect element_rules(css) == [
    "#title x-1 900ms infinite both",
    "#a x-2 900ms infinite both",
    "#b x-2 900ms infinite both",
  ]
}

test "a shortened sheet still holds its values between plays" {
  css = repeat(spin(), 3, gap: 300ms).css("x", decimals: 1)
  expect percentages(css) == ["0% 27.8% 36.1% 63.9% 72.2% 100%"]
  expect css.contains(`27.8% { rotate: 360deg; animation-timing-function: step-end; }`)
  expect css.contains(`63.9% { rotate: 360deg; animation-timing-function: step-end; }`)
}

test "negative decimals are refused after a bad name, and before a problem in the timeline" {
  timeline = each(thirds(), pause(1s), parallel([spin(), spin()]))
  decimals = each(-1, Int.min_value())
  expect timeline.css("x", decimals: decimals) fails :negative_decimals(given) and given == decimals
  expect timeline.css("two words", decimals: decimals) fails :bad_name("two words")
}

expect "{Problem.negative_decimals(-1)}"
  == "a percentage has to have 0 decimals or more, and not -1"

expect pause(1s).css("x", decimals: 0) == ""
expect parallel([spin(), spin()]).css("x", decimals: 0) fails :overlap(_)

test "a restart's stops get the decimals that keep them apart, and the others stay short" {
  timeline = sequence([repeat(spin(), 2), pause(9s)])
  expect percentages(timeline.css("x", decimals: 2)) == ["0% 9.09% 9.091% 18.18% 100%"]
  expect percentages(timeline.css("x", decimals: 0)) == ["0% 9.09% 9.091% 18.2% 100%"]
}

test "no stop is rounded onto either end" {
  expect percentages(fade_and_wait(1ms, 2999ms).css("x", decimals: 0)) == ["0% 0.03% 100%"]
  expect percentages(fade_and_wait(2999ms, 1ms).css("x", decimals: 0)) == ["0% 99.97% 100%"]

  longest = fade_and_wait((10.pow(18) - 1) * 1us, 1us)
  expect percentages(longest.css("x", decimals: 0)) == ["0% 99.9999999999999999% 100%"]
}

test "close times in different tracks stay apart, so the tracks don't come to be shared" {
  timeline = parallel([fade("0", "1", 1000ms), fade("0", "1", 1003ms, "#b"), pause(3s)])
  expect percentages(timeline.css("x", decimals: 0)) == ["0% 33.3% 100%", "0% 33.4% 100%"]
}

test "a time that needs more decimals in one track has them in all" {
  timeline = parallel([repeat(spin(), 2), fade("0", "1", 1s), pause(11s)])
  expect percentages(timeline.css("x", decimals: 1))
    == ["0% 9.09% 9.091% 18.2% 100%", "0% 9.091% 100%"]
}

test "stops that round apart stay short, even if one more decimal would merge them" {
  timeline = sequence([fade("0", "1", 124_900us), fade("1", "0", 200us), pause(874_900us)])
  expect percentages(timeline.css("x", decimals: 0)) == ["0% 12% 13% 100%"]
  expect percentages(timeline.css("x", decimals: 1)) == ["0% 12.49% 12.51% 100%"]
}

test "a stop has to be apart from the others and near its time at the same decimals" {
  timeline = sequence([fade("0", "1", 1249ms), fade("1", "0", 2ms), pause(8749ms)])
  expect percentages(timeline.css("x", decimals: each(0, 1))) == ["0% 12.49% 12.51% 100%"]
}

test "few decimals don't freeze a spin" {
  expect percentages(repeat(spin(), 8).css("x", decimals: 0)) == [
    "0% 12.499% 12.5% 24.999% 25% 37.499% 37.5% 49.999% 50% "
      + "62.499% 62.5% 74.999% 75% 87.499% 87.5% 100%",
  ]
}

test "few decimals keep a stagger even" {
  moves = List.filled_by(5, i => change("#e{i}", "top", "0", "1px", 300ms, :linear))
  timeline = sequence([stagger(150ms, moves), pause(10_100ms)])
  expect percentages(timeline.css("x", decimals: 0)) == [
    "0% 2.7% 100%",
    "0% 1.4% 4.1% 100%",
    "0% 2.7% 5.5% 100%",
    "0% 4.1% 6.8% 100%",
    "0% 5.5% 8.2% 100%",
  ]

  expect percentages(timeline.css("x", decimals: 2)) == [
    "0% 2.73% 100%",
    "0% 1.36% 4.09% 100%",
    "0% 2.73% 5.45% 100%",
    "0% 4.09% 6.82% 100%",
    "0% 5.45% 8.18% 100%",
  ]
}

test "a stop can move 8 ms either way, and no more" {
  for (duration, middle) in [
    (1008ms, "10%"),
    (1008ms + 1us, "10.1%"),
    (992ms, "10%"),
    (992ms - 1us, "9.9%"),
  ] {
    css = fade_and_wait(duration, 10s - duration).css("x", decimals: 0)
    expect percentages(css) == ["0% {middle} 100%"]
  }
}
