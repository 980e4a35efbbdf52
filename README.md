# keyframes

A Stet package that compiles sequential, parallel and staggered animations into CSS keyframes. You
describe steps, and it works out the times, the held values and the percentages.

Add it to your project with `stet add PATH/TO/keyframes design/keyframes`.

```stet
import design/keyframes { change, sequence, stagger }

fn main() {
  cards = ["#first", "#second"]
  intro = sequence([
    change("#title", "opacity", from: "0", to: "1", 400ms),
    stagger(100ms, cards.map(card => change(card, "translate", "-100vw", "0", 500ms, :ease_out))),
  ])

  Console.print(intro.css("intro"))
}
```

That prints three `@keyframes` rules, and a rule for each element. These are the first card's:

```css
@keyframes intro-2 {
  0% { translate: -100vw; }
  40% { translate: -100vw; animation-timing-function: ease-out; }
  90% { translate: 0; }
  100% { translate: 0; }
}

#first {
  animation: intro-2 1000ms both;
}
```

For a page to open in a browser, run `stet run demo/main.stet > demo.html`.

## Calls

| Call | What it does |
|-|-|
| `change(element, property, from, to, duration, easing = :ease)` | Changes a property of the element that a CSS selector names. With `from: none`, it continues from the property's last change. |
| `pause(duration)` | Lets time pass. |
| `sequence(steps)` | Starts each step when the one before it ends. |
| `parallel(steps)` | Starts all the steps at once. |
| `stagger(gap, steps)` | Starts each step one gap after the one before it starts. |
| `reverse(step)` | Plays a step backward. |
| `repeat(step, count, gap = 0s)` | Plays a step `count` times, each one gap after the one before it ends. |
| `back_and_forth(step, count, gap = 0s)` | The same, but every second play is reversed, so a count of 2 is there and back. |
| `timeline.add(step, offset)` | Adds a step at any time, such as `timeline.duration - 200ms`. |
| `timeline.css(name, repeat = :times(1), decimals = none)` | Returns the style sheet. `repeat` can also be `:forever`, and `decimals` shortens the percentages. |
| `timeline.tracks()` | Returns each property's stops as data. |

The first eight return a `Timeline`, which can be a step in another. An easing is `:linear`, `:ease`,
`:ease_in`, `:ease_out`, `:ease_in_out`, `:cubic_bezier(x1, y1, x2, y2)`, `:steps(n)` or
`:early_steps(n)`. A change with `:early_steps(1)` sets its value at once.

## Selectors, properties and values

Selectors that differ only in their spacing, such as `ul>li` and `ul > li`, are one element. Outside
brackets, strings and escapes, a run of white space becomes one space, and `>`, `+` and `~` get one
between them and their neighbors. Sheets, tracks and messages about a timeline use that spelling. The
one space that may end a hex escape belongs to the escape, so `#\31 a` is the id `1a`. Any other
difference makes two elements, as with `DIV` and `div`, or `:is(a>b)` and `:is(a > b)`.

A property's case is ignored, but it's refused if it has a capital directly after a small letter, as
`backgroundColor` does, or any character beyond ASCII. None of that applies to a custom property,
such as `--myColor`.

A selector or a value can have escapes, in hex or not, as `.grid-cols-\[1fr\2c 2fr\]` does. Outside a
string, one that stands for an ASCII letter is refused, since it could disguise `url(`. So is a
backslash at the very end, or in a URL without quotes.

## Reversing and repeating

```stet
import design/keyframes { back_and_forth, change, repeat, reverse, sequence }

fn main() {
  enter = change("#logo", "opacity", from: "0", to: "1", 400ms, :ease_out)
  spin = change("#logo", "rotate", from: "0deg", to: "360deg", 1s, :linear)
  grow = change("#logo", "scale", from: "1", to: "1.2", 200ms)

  show = sequence([
    enter,
    repeat(spin, 2),                      // Spin twice.
    back_and_forth(grow, 6, gap: 100ms),  // Pulse three times.
    reverse(enter),                       // Leave the way you came in.
  ])

  Console.print(show.css("logo"))
}
```

**`reverse`** lasts as long as its step, pauses included. Each change keeps its length, swaps its
values, and starts as long after the start as it ended before the end.
- `:ease_in` swaps with `:ease_out`, `:steps` with `:early_steps`, and `:ease` with the curve
  (0.75, 0, 0.75, 0.9). Any other curve becomes (1−x2, 1−y2, 1−x1, 1−y1), rounded to nine decimals.
  `:linear` and `:ease_in_out` stay.
- A change with `from: none` takes that value from the property's previous change in time, which has
  to be within the step.
- Values hold between changes as always, so a jump after a pause still comes after the pause.

**`repeat`** puts no gap after the last play, so one play is the step itself. A change with
`from: none` continues from the play before.
- A property *restarts* if its last change in one play ends just as its first in the next starts,
  from a different value, as `spin` does. The earlier change then **ends 0.1 ms early**, and its
  value holds until the jump. Nothing else is shortened or moved, and the final play is whole.
- If that change lasts 0.1 ms or less, the jump is refused, as any other is.

**`back_and_forth`** starts forward, and shortens nothing. With two plays or more, it's refused
whenever `reverse` is.

The result of `repeat` or `back_and_forth` can have **at most 1,000,000 changes**. They're refused at
once for the first that applies of a count below 1, a negative gap, a result that's too long, and too
many changes. A step with no changes returns at once, whatever the count.

## Shorter percentages

By default, percentages have enough decimals to tell every microsecond apart. You can ask for fewer,
with any `repeat`. For three changes of 100 ms each:

| Call | Stops |
|-|-|
| `timeline.css("intro")` | 0%, 33.3333%, 66.6667%, 100% |
| `timeline.css("intro", decimals: 2)` | 0%, 33.33%, 66.67%, 100% |
| `timeline.css("intro", :forever, decimals: 0)` | 0%, 33%, 67%, 100% |

- Each stop's exact share of the duration is rounded to the nearest. A half goes up, and trailing
  zeros are dropped. Nothing else in the sheet changes.
- It only shortens, so asking for as many decimals as the default, or more, gives the default sheet.
- **A stop gets more decimals if it would move by more than 8 ms, or round to the same number as a
  stop at another time,** anywhere in the sheet. It gets the fewest at which it does neither, and the
  other stops stay short. So with 0 decimals, two 1-second spins and a 9-second pause have stops at
  0%, 9.09%, 9.091%, 18.2% and 100%. The first spin ends 0.1 ms before the second starts, and 18%
  would end the second 20 ms early.
- Stops at the same time get the same percentage throughout the sheet.

## What's refused

A call fails with a `Problem`, which prints as a message such as
`opacity of #title at 200ms: a change starts before another has ended`.

| Problem | When |
|-|-|
| `:overlap` | Two changes to the same property of an element overlap. They may touch. |
| `:two_values_at_once` | A change starts just as another ends, but from a different value. Write `from: none`, or put `pause(1ms)` between them if you want the jump. A restart in a `repeat` needs neither. |
| `:no_start_value` | A property's first change has `from: none`, in the whole timeline or in a step that's reversed. |
| `:shorthand_clash` | An element has changes to two properties that set the same thing, such as `margin` and `margin-top`, `-webkit-mask` and `mask-position`, `gap` and `grid-gap`, or `all` and `opacity`. |
| `:bad_name`, `:bad_selector`, `:bad_property`, `:bad_value` | Some text would break the style sheet, or isn't allowed in a keyframe. |
| `:duration_not_positive`, `:negative_wait`, `:too_long` | A time is out of range. |
| `:count_not_positive`, `:too_many_changes` | `repeat` or `back_and_forth` has a count below 1, or would have more than 1,000,000 changes. |
| `:negative_decimals` | `css` is asked for fewer than 0 decimals. |

## What it can't check

- Each timeline on a page needs its own name, and an element can only play one timeline at a time.
- Always use the same selector for an element. If two match it, a browser plays only one's tracks.
- A malformed selector, such as `#1` or `a >`, isn't noticed. A browser ignores that element's rule.
- It can't tell `/*` in a URL from a comment, so such a URL needs quotes, as in `url("a/*/b.png")`.
- It doesn't know whether a property exists or takes your values. Its table of shorthands and older
  names may lack some.
- It accepts two properties that are only the same on some pages, such as `margin-inline-start` and
  `margin-left`, and a property beside its prefixed form. One of them may hide the other.
- It accepts some prefixed properties beside a standard one that sets the same thing under another
  name, such as `-webkit-margin-start` with `margin-inline`, `-webkit-border-start-color` with
  `border-color`, and `-webkit-transform-origin-x` with `transform-origin`.
- A browser may round percentages, and so merge stops that are under a ten-millionth of the timeline
  apart.
- The text is for a CSS file or HTML's `<style>`. A value can have markup in it, so escape the text
  before you put it in an SVG's `<style>`.

## What's proved

No index, sum or range check inside the package can fail. That leaves one `panic` each in
src/percent.stet and src/syntax.stet and two in src/easing.stet, the arguments under "What's checked
at run time", and running out of memory.

The rules below hold for every call that returns, with two limits:
- An element is a selector as it's printed. So an overlap between `DIV` and `div` isn't found.
- Times are exact in a timeline and its tracks, but a sheet rounds them to percentages. With few
  `decimals`, each stop can move by up to 8 ms, so a restart's 0.1 ms hold can grow to about 16 ms.

**Composing**
- A sequence, a parallel group, a stagger or an `add` has each of its steps' changes once, at the
  right time, and no others. It lasts until all its steps have ended.
- These calls are refused only for a negative gap or offset, or a result that's too long. `parallel`
  never is.

**Reversing and repeating**
- A reversed step lasts as long as the step. It has each of its changes once, at the mirrored time and
  with its values swapped, and no others. Mirroring the easings is only tested.
- In a step that's reversed, `from: none` stands for the value that the property's previous change
  ends with. `reverse` is refused exactly when that previous change is missing.
- `tracks` accepts a reversed step exactly when it accepts the step.
- If a step has no overlap, its plays never drift: each starts one step's length and one gap after the
  one before it starts. The result has each play's changes once and no others, and lasts until the
  last play ends.
- In a repeat of such a step, only a change that makes room for a restart ends early, by exactly
  0.1 ms. The final play is whole.
- A back and forth alternates between the whole step and its whole reverse.
- `repeat` and `back_and_forth` are refused exactly when the count, the gap, the length or the number
  of changes is out of range, or a back and forth needs a reverse that's refused.
- If a step has an overlap, a clash or two values at once, `tracks` refuses every repeat and every
  back and forth of it.

**Tracks**
- `tracks` is refused exactly when two changes overlap, a property has no value to start from or
  needs two at once, or two properties clash. Which properties clash is only tested.
- Each property that's changed on an element has one track, and there are no other tracks.
- The times of a track's stops strictly increase, from 0 to the timeline's duration.
- Each change becomes two neighboring stops in its track, with its times, values and easing.
- Between changes, a value holds still. It only jumps when a change starts, to that change's `from`.
- Until its first change, a property has the value that this change starts from.

**The text that `css` returns**
- `css` is refused exactly when `tracks` is, when the name fails its check, or when `decimals` is
  negative.
- Each track has a definition (a `@keyframes` rule) with one keyframe for each stop. A keyframe has
  its stop's value, and the easing of the change that starts there. A hold that ends in a jump has
  `step-end`.
- A printed percentage is its stop's exact share of the duration, rounded with a half going up.
- It's rounded to the decimals that you asked for, or the fewest more that both tell it from the
  stops at other times and keep it within 8 ms. It never has more than the default.
- No stop is printed more than 8 ms from its time.
- Percentages run from exactly 0% to exactly 100%. Throughout the sheet, a later time gets a larger
  one, and stops at the same time get equal ones.
- With the default decimals, a percentage is nearer to its stop's time than to any other microsecond.
- Identical tracks share one definition. Tracks that differ in their property, a time, a value or a
  printed easing never do. No definition is unused, and no two have the same name.
- Each element has one rule, which lists each of its own tracks once and no others. All of them have
  the timeline's exact duration, and the `repeat` that was asked for.

**Names and values**
- No selector or value in that text can end its declaration or its rule, contain `</style`, or leave
  a bracket, a string, a URL, an escape or a comment open. The animation's name and the properties
  have only letters, digits, `-`, `_` and characters beyond ASCII.
- That's proved of each piece by itself, against the description of a browser's tokenizer in
  src/containment.stet. That the whole sheet then parses as it should is only tested.

## What's only tested

No test uses a real browser.

- **That the text plays as it should.** The proof stops at the format in src/printer.stet, and
  doesn't cover how an easing is spelled. The tests parse the CSS of generated timelines, play it,
  and compare it with a separate model. Those use every call, every kind of easing and `repeat`.
- **That asking for decimals leaves every byte but the percentages alone,** and that trailing zeros
  are dropped. Shortened sheets are compared with default ones whose percentages the model rewrote.
- **Mirrored easings,** by examples and generated curves, and by working out what a step and its
  reverse show at mirrored times.
- **That a repeat or a back and forth has tracks when it should,** against the same model. A script
  takes a million changes through each of the three calls.
- **That hostile text leaves the rest of the sheet alone.** Generated names and values have to be
  refused, or else be found in their places by a separate CSS parser. That also covers the refusal
  of a list of selectors.
- **That every spacing of a selector is printed in one way, and means what it did.** Generated
  selectors are spaced at random, and that parser has to find the same tokens before and after.
- **Which spellings of a property are accepted,** with every capitalization of some names, and
  generated characters beyond ASCII.
- **Which properties clash.** Every pair of a box's sides and corners is compared with a model of the
  writing modes. Other properties are tried against their namesakes, under their older names and
  with mixed vendors' prefixes. The lists of names were written by hand.
- **Which problem a refusal reports,** and the place that it names.
- **By examples alone:** that real names and values are accepted, that the `animation` properties are
  refused, what `all` sets, and the order of tracks, definitions and rules.

## What's checked at run time

The numbers in an easing and in `:times(n)`. One that's out of range, such as a curve's x outside 0
to 1 or a count below 1, is a panic.

So check a computed number first, with `StepCount.of`, `PlayCount.of`, `CurveX.of` or `CurveY.of`. Each
returns none if the number is out of range, which for a curve's y means that it isn't finite.

```stet
import design/keyframes { CurveX, CurveY, Easing, PlayCount, StepCount, change }

type BadSetting = no_letters | no_plays | bad_curve

fn typewriter(letters: Int, plays: Int) -> Text {
  steps = StepCount.of(letters) else fail BadSetting.no_letters
  times = PlayCount.of(plays) else fail BadSetting.no_plays
  change("#line", "width", "0", "{letters}ch", 2s, :steps(steps)).css("typing", :times(times))
}

fn overshoot(x: F64, y: F64) -> Easing {
  x1 = CurveX.of(x) else fail BadSetting.bad_curve
  y1 = CurveY.of(y) else fail BadSetting.bad_curve
  :cubic_bezier(x1, y1, 0.64, 1.0)
}
```
