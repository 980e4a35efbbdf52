# Reviews

## 2027-01-08, at 4f2669d: no bug found

### What was tried
Everything went through a separate program that added the package with `stet add`. No browser was at
hand, so what's said of browsers below is worked out from the CSS.

- About 60,000 random timelines, with every composing call nested, many ties, times from 1 µs to the
  limit and `decimals` from 0 to the largest Int, against a model written for this review. The 25,040
  sheets matched byte for byte, and the rest were empty or refused as the model said.
- The edges: the largest and smallest counts, gaps and offsets, a timeline added to itself, changes
  of about 0.1 ms at a restart, and curves with huge, tiny and negative-zero numbers.
- Odd names, selectors and values (escapes, commas, quotes, URLs, line breaks and markup), and 29
  pairs of related properties.
- Size: a million changes took under 3 s, with or without `decimals`. So did 200,000 elements,
  properties, distinct definitions or shuffled `add`s. Time grew in step with size, except that
  `whole = sequence([whole, step])` in a loop copies it all each time (1.5 s for 8,000 steps).
- The README's two programs, and the demo.

### Gaps for the owner to decide
Each follows the ticket or the notes, but could hurt a user, and comes with no warning.

1. **Few decimals can stretch a restart's 0.1 ms into a visible freeze.** Repeat a 1 s spin 8 times,
   and ask for `decimals: 0`. The first restart's stops, at 12.49875% and 12.5%, round apart to 12% and
   13%. So the spin stands still for 80 ms there, and at 37%, 62% and 87%, while the other three
   restarts stay at 0.08 ms (24.999% and 25%). Should stops that close get more decimals too?
2. **Two selectors for one element hide an overlap, or a whole track.** Overlapping changes to `top` of
   `ul>li` and `ul > li`, or of `DIV` and `div`, are accepted. So are a fade of `.card` and then a slide
   of `#first`. Each selector gets its own `animation`, so if `#first` is a card, it never fades.
   Should selectors that differ only in spacing count as one?
3. **Some properties that set the same thing are accepted together,** so one hides the other.
   - Missing from the table: `text-align` with `text-align-last`, `background` with
     `background-blend-mode`, `columns` with `column-wrap` and `line-clamp` with `max-lines`. These
     are parts by CSS's drafts, and browsers differ.
   - With a prefix: `transform` with `-webkit-transform`, and also a shorthand with a part when only
     one is prefixed, as in `-webkit-mask` with `mask-position`, or `margin` with
     `-webkit-margin-start`. The notes only name the first kind.
   - On horizontal pages: `width` with `inline-size`, and `margin-inline` with `margin-left`.
4. **Restarts can merge in a long timeline,** in a browser that keeps offsets as 32-bit floats. With a
   1 s spin repeated 1,800 times, 60 pairs of stops are equal as such floats, and with 3,600, 1,019 are.
   With 1,000, none is.
5. **A value can carry markup.** `"</svg><script>alert(1)</script>"` is accepted as a `content`, and
   printed as it is. That's safe in a CSS file or HTML's `<style>`, but not in an SVG's.
