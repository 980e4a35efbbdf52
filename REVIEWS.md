# Reviews

## 2027-01-08, at 4f2669d: no bug found

### What was tried
Everything went through a separate program that added the package with `stet add`. No browser was at
hand, so what's said of browsers below is worked out from the CSS.

- About 60,000 random timelines, with every composing call nested, many ties, times from 1 µs to the
  limit and `decimals` from 0 to the largest Int, against a model written for this review. The 25,040
  sheets matched byte for byte, and the rest were empty or refused as the model said.
- The edges: the largest and smallest counts, gaps and offsets, a timeline added to itself, changes
  of about 0.1 ms at a restart, and curves with huge, tiny and negative-zero numbers.
- Odd names, selectors and values (escapes, commas, quotes, URLs, line breaks and markup), and 29
  pairs of related properties.
- Size: a million changes took under 3 s, with or without `decimals`. So did 200,000 elements,
  properties, distinct definitions or shuffled `add`s. Time grew in step with size, except that
  `whole = sequence([whole, step])` in a loop copies it all each time (1.5 s for 8,000 steps).
- The README's two programs, and the demo.

### Gaps for the owner to decide
Each follows the ticket or the notes, but could hurt a user, and comes with no warning.

1. **Few decimals can stretch a restart's 0.1 ms into a visible freeze.** Repeat a 1 s spin 8 times,
   and ask for `decimals: 0`. The first restart's stops, at 12.49875% and 12.5%, round apart to 12% and
   13%. So the spin stands still for 80 ms there, and at 37%, 62% and 87%, while the other three
   restarts stay at 0.08 ms (24.999% and 25%). Should stops that close get more decimals too?
2. **Two selectors for one element hide an overlap, or a whole track.** Overlapping changes to `top` of
   `ul>li` and `ul > li`, or of `DIV` and `div`, are accepted. So are a fade of `.card` and then a slide
   of `#first`. Each selector gets its own `animation`, so if `#first` is a card, it never fades.
   Should selectors that differ only in spacing count as one?
3. **Some properties that set the same thing are accepted together,** so one hides the other.
   - Missing from the table: `text-align` with `text-align-last`, `background` with
     `background-blend-mode`, `columns` with `column-wrap` and `line-clamp` with `max-lines`. These
     are parts by CSS's drafts, and browsers differ.
   - With a prefix: `transform` with `-webkit-transform`, and also a shorthand with a part when only
     one is prefixed, as in `-webkit-mask` with `mask-position`, or `margin` with
     `-webkit-margin-start`. The notes only name the first kind.
   - On horizontal pages: `width` with `inline-size`, and `margin-inline` with `margin-left`.
4. **Restarts can merge in a long timeline,** in a browser that keeps offsets as 32-bit floats. With a
   1 s spin repeated 1,800 times, 60 pairs of stops are equal as such floats, and with 3,600, 1,019 are.
   With 1,000, none is.
5. **A value can carry markup.** `"</svg><script>alert(1)</script>"` is accepted as a `content`, and
   printed as it is. That's safe in a CSS file or HTML's `<style>`, but not in an SVG's.

## 2027-01-08, a second review, at 22ff685: one small bug

### What was tried
This looked where the review above didn't, again through a separate program. There was still no
browser, so what's said of browsers is worked out from the CSS.

- The package built for JavaScript and Wasm. For 20,000 random timelines, with times beyond 2^53 µs,
  extreme curves and names beyond ASCII, both gave the native build's sheets, tracks and messages.
- Five ways to write the same thing twice, on each of those timelines, such as a repeat of a repeat
  against one repeat, and a back and forth against a step and its reverse. The tracks always agreed.
- Valid text that has to be accepted: 30,000 generated selectors, and every digit and ASCII punctuation
  mark as a short and a six-digit hex escape. Also 30,000 lists of selectors, which were all refused.
- Seven ways for a caller to edit or forge a timeline without the checks. None compiles.
- Awkward sizes, in all three builds: long selectors that differ in the middle, tracks that differ
  only at the end, 200,000 changes that start together, a million nested brackets, and 100 KB values
  repeated 1,000 times. The slowest run took 5 s, for a million restarts in JavaScript.
- The times in messages, from 1 µs to near the limit.

### Bug
1. **A valid selector or value is refused if it escapes punctuation in hex.**
   - Input: `change` with the selector `.grid-cols-\[1fr\2c 2fr\]`, taking `top` from `0` to `1px` in
     1 s. `\2c ` is a comma, as generated style sheets can spell one in a class's name.
   - Right answer: it's accepted, as the same class is when it's spelled `.grid-cols-\[1fr\,2fr\]`.
     It's one selector, and can't break the sheet, which is README.md's reason for a refusal. NOTES.md
     allows an escape for "a digit or punctuation", and doesn't limit how it's spelled.
   - What it did: it failed with `:bad_selector`, and said that this "isn't a single CSS selector".
   - So do `.w-1\2f 2` and `#a\2e b`, and the value `A\26 B` fails with `:bad_value`. Of ASCII's 32
     punctuation marks, only `:;<=>?` are accepted in hex. Every six-digit escape of a mark or a digit is
     refused, such as `#\000031`. The other way around, `.\3b1` and `.\é` are accepted, though they
     escape letters, which NOTES.md rules out. That does no harm.

### More gaps for the owner to decide
An owner could fairly have wanted each of these. The five above still stand.

6. **Few decimals make a stagger uneven, and change how long changes last,** even with no restart.
   Stagger five 300 ms changes by 150 ms, pause until 11 s, and ask for `decimals: 0`. They start at
   0, 110, 330, 440 and 550 ms, and the third lasts 220 ms where the others last 330. A 10 ms flash at
   1,040 ms lasts 110 ms. Should there be a limit on how far a stop can move?
7. **A change that a browser will ignore is accepted with no warning.** Examples are the selectors `#1`
   and `a >`, the value `url(my pic.png)`, and the property `backgroundColor`, which is printed as
   `backgroundcolor`. A pasted no-break space after `opacity` or `#a` is kept too, and can't be seen.
   Should the malformed ones be refused?
8. **A count of 0 can end the caller's program.** `:steps(n)` and `:times(n)` panic if n turns out to be
   0, as it would for a typewriter effect on an empty text. So does a curve with an x of 1.1. But
   `repeat(step, 0)` fails with a `Problem`. Should these fail that way too?
9. **More shorthands are missing from the table,** so overlapping changes are accepted:
   `-webkit-mask-box-image` with its `-slice`, `-webkit-transform-origin` with its `-x`,
   `-webkit-border-before` or `-moz-border-start` with its `-color`, and from CSS's drafts, `rule` with
   `column-rule` and `row-rule` with its `-color`.
10. **A URL with `/*` needs quotes.** `url(a/*/b.png)` is refused, though a browser sees no comment
    there, and the notes' list of what needs quotes leaves it out.
