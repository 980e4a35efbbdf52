# keyframes

This Stet package turns the steps of an animation into CSS keyframes. You say "fade in the title,
and then slide in each card", and it works out the times, the percentages and the values that hold
in between. If two changes would fight over a property, it refuses them and tells you where.

## Your first style sheet

Run these commands in this package's folder. They create a program beside it, and add the package.

```sh
package=$PWD
stet new ../intro tool empty
cd ../intro
stet add "$package" design/keyframes
```

Replace the new program's src/main.stet with this.

```stet
import design/keyframes { change, sequence, stagger }

fn main() {
  cards = ["#first", "#second"]
  intro = sequence([
    change("#title", "opacity", from: "0", to: "1", 400ms),
    stagger(100ms, cards.map(card => change(card, "translate", "-100vw", "0", 500ms, :ease_out))),
  ])

  Console.print(intro.css("intro"))
}
```

Then run it.

```sh
stet run src/main.stet > intro.css
```

The file intro.css now has a `@keyframes` rule for each of the three changes, and a rule for each
element. These two are the first card's.

```css
@keyframes intro-2 {
  0% { translate: -100vw; }
  40% { translate: -100vw; animation-timing-function: ease-out; }
  90% { translate: 0; }
  100% { translate: 0; }
}

#first {
  animation: intro-2 1000ms both;
}
```

To watch an animation, run `stet run demo/main.stet > demo.html` in this package's folder, and open
that page in a browser.

## Composing steps

Every step is a `Timeline`, and any timeline can be a step in a larger one. The package gives each
property of each element a *track*, which is a list of *stops* that each have a time and a value.

| Call | What it does |
|-|-|
| `change(element, property, from, to, duration, easing = :ease)` | Changes a property of the element that a CSS selector names. With `from: none`, it continues from the property's last change. |
| `pause(duration)` | Lets time pass. |
| `sequence(steps)` | Starts each step when the one before it ends. |
| `parallel(steps)` | Starts all the steps at once. |
| `stagger(gap, steps)` | Starts each step one gap after the one before it starts. |
| `reverse(step)` | Plays a step backward. |
| `repeat(step, count, gap = 0s)` | Plays a step `count` times, each one gap after the one before it ends. |
| `back_and_forth(step, count, gap = 0s)` | The same, but every second play is reversed, so a count of 2 is there and back. |
| `timeline.add(step, offset)` | Adds a step at any time, such as `timeline.duration - 200ms`. |
| `timeline.css(name, repeat = :times(1), decimals = none)` | Returns the style sheet. `repeat` can also be `:forever`, and `decimals` shortens the percentages. |
| `timeline.tracks()` | Returns each property's stops as data. |

An easing is `:linear`, `:ease`, `:ease_in`, `:ease_out`, `:ease_in_out`,
`:cubic_bezier(x1, y1, x2, y2)`, `:steps(n)` or `:early_steps(n)`. A change with `:early_steps(1)`
sets its value at once.

This program repeats and reverses its steps.

```stet
import design/keyframes { back_and_forth, change, repeat, reverse, sequence }

fn main() {
  enter = change("#logo", "opacity", from: "0", to: "1", 400ms, :ease_out)
  spin = change("#logo", "rotate", from: "0deg", to: "360deg", 1s, :linear)
  grow = change("#logo", "scale", from: "1", to: "1.2", 200ms)

  show = sequence([
    enter,
    repeat(spin, 2),                      // Spin twice.
    back_and_forth(grow, 6, gap: 100ms),  // Pulse three times.
    reverse(enter),                       // Leave the way you came in.
  ])

  Console.print(show.css("logo"))
}
```

## What's proved

The compiler proves these rules for every call that returns.

- **Each change happens when you said.** A sequence, a parallel group, a stagger or an `add` has each
  of its steps' changes once, at the right time, and no others. It lasts until all its steps have ended.
- **A reversed step mirrors the original's times and values.** It lasts as long, and has tracks
  exactly when the original does.
- **Plays never drift.** If a step has no overlap, each play starts one step's length and one gap
  after the one before it starts. A back and forth alternates between the step and its reverse. Only
  a [restart](#reversing-and-repeating) shortens a change, and the final play is whole.
- **Two changes to the same property of an element never overlap** in a track or a sheet, where an
  element is a selector as it's printed. Repeating a step can't hide an overlap, a clash between
  properties or two values at once.
- **Each change keeps its times, values and easing,** as two neighboring stops in its property's one
  track. Each stop becomes one keyframe.
- **A value holds still between its changes.** It only jumps when a change starts, to that change's
  `from`. Until its first change, a property has the value that this change starts from.
- **Percentages strictly increase from 0% to 100%.** Throughout a sheet, a later time gets a larger
  percentage, and stops at the same time get equal ones.
- **No stop is printed more than 8 ms from its time,** and each is
  [rounded as described below](#percentages). By default, a percentage is closer to its stop's time
  than to any other microsecond.
- **Identical tracks share one `@keyframes` rule.** Tracks that differ in their property, a time, a
  value or a printed easing never do. No such rule is unused, and no two have the same name.
- **Each element plays just its own tracks,** with the timeline's exact duration and the `repeat`
  that you asked for.
- **Your text stays in its place.** No name, selector, property or value can end its declaration or
  its rule, contain `</style`, or leave a bracket, a string, a URL, an escape or a comment open.
  That's proved of each piece by itself, against the model of a browser in src/containment.stet.
- **A call fails only for a reason under [Refusals](#refusals).** Which properties clash, and which
  harmless text passes the checks, are only tested.

It's also proved that no index, sum or range check inside the package can fail. A call can still
panic if it runs out of memory or you pass a [computed number](#computed-counts-and-curves) that's
out of range. The few `panic` calls in src/ aren't proved to be unreachable.

## What's only tested

No test uses a real browser.

- The tests parse and play the sheets of generated timelines, and compare them with a slow model.
  That covers how easings are spelled and mirrored, and that repeated steps play when they should.
- A second model checks that `decimals` changes nothing but the percentages, and that trailing zeros
  are dropped.
- A separate CSS parser checks that a whole sheet survives hostile text, and that a respaced selector
  means what it did.
- Examples and generated text check which selectors, properties, values and escapes are accepted, and
  how they're spelled in the sheet.
- Clashes are tried against a model of the writing modes, and lists of names that were written by hand.
- Tests alone check which problem a refusal reports, the place that it names, and the order of tracks
  and rules.

To check it all yourself, run `stet prove --thorough` and then `stet test --thorough --scripts`.

## Fine points

[NOTES.md](NOTES.md) has the rules that are finer still.

### Refusals

A call fails with a `Problem`, which prints as a message such as
`opacity of #title at 200ms: a change starts before another has ended`.

| Problem | When |
|-|-|
| `:overlap` | Two changes to the same property of an element overlap. They may touch. |
| `:two_values_at_once` | A change starts just as another ends, but from a different value. Write `from: none`, or put `pause(1ms)` between them if you want the jump. A restart in a `repeat` needs neither. |
| `:no_start_value` | A property's first change has `from: none`, in the whole timeline or in a step that's reversed. |
| `:shorthand_clash` | An element has changes to two properties that set the same thing, such as `margin` and `margin-top`, `-webkit-mask` and `mask-position`, `gap` and `grid-gap`, or `all` and `opacity`. |
| `:bad_name`, `:bad_selector`, `:bad_property`, `:bad_value` | Some text would break the style sheet, or isn't allowed in a keyframe. |
| `:duration_not_positive`, `:negative_wait`, `:too_long` | A time is out of range. |
| `:count_not_positive`, `:too_many_changes` | `repeat` or `back_and_forth` has a count below 1, or would have more than 1,000,000 changes. |
| `:negative_decimals` | `css` is asked for fewer than 0 decimals. |

### Reversing and repeating

`reverse` keeps a step's pauses. Each change swaps its values, and starts as long after the start as
it ended before the end. A jump that came after a pause still comes after it. A change with
`from: none` takes that value from the property's previous change in time.

Reversing swaps `:ease_in` with `:ease_out`, `:steps` with `:early_steps`, and `:ease` with the curve
(0.75, 0, 0.75, 0.9). Any other curve becomes (1−x2, 1−y2, 1−x1, 1−y1), rounded to nine decimals.
`:linear` and `:ease_in_out` stay as they are.

`repeat` puts no gap after the last play, so one play is the step itself. A change with `from: none`
continues from the play before. A property *restarts* if its last change in one play ends just as
its first in the next starts from a different value, as `spin` does above. The earlier change then
ends 0.1 ms early, and its value holds until the jump. If that change lasts 0.1 ms or less, the jump
is refused.

`back_and_forth` starts forward, and shortens nothing. With two plays or more, it's refused whenever
`reverse` is.

### Percentages

A percentage is its stop's exact share of the duration, rounded once. A half goes up, and trailing
zeros are dropped. By default, it's rounded to the fewest decimals that tell all the timeline's
microseconds apart, so three changes of 100 ms have stops at 0%, 33.3333%, 66.6667% and 100%. With
`css("intro", decimals: 0)`, they're at 0%, 33%, 67% and 100%. Asking for more decimals than the
default changes nothing.

A stop gets more decimals than you asked for if it would move by more than 8 ms, or round to the same
number as a stop at another time, anywhere in the sheet. It gets the fewest at which it does neither,
and the other stops stay short. That limit is for each stop, so a restart's 0.1 ms hold can grow to
about 16 ms.

### Selectors, properties and values

Selectors that differ only in their spacing, such as `ul>li` and `ul > li`, are one element. Outside
brackets, strings and escapes, a run of white space becomes one space, and `>`, `+` and `~` get one
between them and their neighbors. Sheets, tracks and messages about a timeline use that spelling. The
one space that may end a hex escape belongs to the escape, so `#\31 a` is the id `1a`. Any other
difference makes two elements, as with `DIV` and `div`, or `:is(a>b)` and `:is(a > b)`.

A property's case is ignored, but it's refused if it has a capital directly after a small letter, as
`backgroundColor` does, or any character beyond ASCII. None of that applies to a custom property,
such as `--myColor`.

A selector or a value can have escapes, in hex or not, as `.grid-cols-\[1fr\2c 2fr\]` does. Outside a
string, one that stands for an ASCII letter is refused, since it could disguise `url(`. So is a
backslash at the very end, or in a URL without quotes.

### Computed counts and curves

A number that's out of range in an easing or in `:times(n)` is a panic. A count has to be at least 1,
a curve's x has to be from 0 to 1, and its y has to be finite. So check a computed number first, with
`StepCount.of`, `PlayCount.of`, `CurveX.of` or `CurveY.of`, which return none if it's out of range.

```stet
import design/keyframes { CurveX, CurveY, Easing, PlayCount, StepCount, change }

type BadSetting = no_letters | no_plays | bad_curve

fn typewriter(letters: Int, plays: Int) -> Text {
  steps = StepCount.of(letters) else fail BadSetting.no_letters
  times = PlayCount.of(plays) else fail BadSetting.no_plays
  change("#line", "width", "0", "{letters}ch", 2s, :steps(steps)).css("typing", :times(times))
}

fn overshoot(x: F64, y: F64) -> Easing {
  x1 = CurveX.of(x) else fail BadSetting.bad_curve
  y1 = CurveY.of(y) else fail BadSetting.bad_curve
  :cubic_bezier(x1, y1, 0.64, 1.0)
}
```

### What the package can't check

- Each timeline on a page needs its own name, and an element can only play one timeline at a time.
- Always use the same selector for an element. If two match it, a browser plays only one's tracks.
- A malformed selector, such as `#1` or `a >`, isn't noticed. A browser ignores that element's rule.
- It can't tell `/*` in a URL from a comment, so such a URL needs quotes, as in `url("a/*/b.png")`.
- It doesn't know whether a property exists or takes your values. Its table of shorthands and older
  names may lack some.
- It accepts two properties that are only the same on some pages, such as `margin-inline-start` and
  `margin-left`, and a property beside its prefixed form. One of them may hide the other.
- It accepts some prefixed properties beside a standard one that sets the same thing under another
  name, such as `-webkit-margin-start` with `margin-inline`, `-webkit-border-start-color` with
  `border-color`, and `-webkit-transform-origin-x` with `transform-origin`.
- A browser may round percentages, and so merge stops that are under a ten-millionth of the timeline
  apart.
- The text is for a CSS file or HTML's `<style>`. A value can have markup in it, so escape the text
  before you put it in an SVG's `<style>`.
