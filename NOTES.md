# Notes

## Rules that must always hold
1. Each change happens when I said: after the step before it in a sequence, with the others in a parallel group, and one gap later than the last in a stagger. Only a restart between two plays of a repeat ends a change early.
2. Two changes to the same property of an element never overlap.
3. Stops strictly increase from 0% to 100%, and different times never get the same percentage.
4. A value holds still between its changes.
5. Each change keeps its own easing, which is mirrored when it's reversed.
6. Elements with identical tracks share one definition, and all of them share one duration.
7. No name or value that I pass in can break the rest of the style sheet.
8. During each change, a reversed step shows what the original shows at the mirrored time, but for the rounding of curves and the instants of jumps.
9. Plays never drift: each starts exactly one step's length and one gap after the one before it starts.
10. A step that has an overlap, a clash or two values at once is still refused after it's reversed, repeated or played back and forth, at the latest when its tracks or style sheet are asked for.
11. Asking for decimals changes nothing in a sheet's text but the percentages of its stops.
12. Stops at the same time get the same percentage throughout a sheet.
13. A well-formed selector as it's printed matches exactly the elements that mine does.
14. No stop is printed more than 8 ms from its time.

## Other rules
- The white space that ends a hex escape is kept as it's written, and CR LF counts as one there. An escape that has none gets one before a combinator's, so `#\31>a` and `#\31 > a` are both printed with two spaces before the `>`.
- A selector that's refused is quoted with my own spacing.
- A change that starts just as another ends, but from a different value, is refused, unless it's a restart. With any pause between the two, the old value holds, and jumps when the second change starts.
- Before its first change, a property shows the value that this change starts from, so that change has to give one.
- Two properties that are only the same in some writing modes, such as `inline-size` and `width`, are accepted together.
- A property is accepted beside its prefixed form, such as `transform` and `-webkit-transform`, even if their changes differ.
- Percentages only have to differ as they're printed, and not once a browser has rounded them.
- Times are whole microseconds. A change takes at least one, and a timeline at most 10^18.
- A pause at the end of a timeline counts toward its duration, and the last values stay once it has ended.
- A timeline with no changes gives an empty style sheet.
- A percentage is its stop's exact share of the duration, rounded once. A half goes up, and trailing zeros are dropped.
- By default, percentages are rounded to the fewest decimals that tell all the timeline's microseconds apart. Asking for that many or more gives the same sheet.
- If fewer are asked for, a stop has a number to itself at some decimals if no stop at another time, anywhere in the sheet, would round to that number at those decimals, however many that other stop is printed with. The first and last stops are always 0% and 100%.
- A negative number of decimals is refused, even for a timeline with no changes. A bad name is reported before it, and a problem in the timeline after it.
- A definition is one `@keyframes` rule for one property. They're numbered in the order that they're first needed, and each element has a rule of its own that lists them.
- Spaces around a selector, a property or a value are dropped. Values are compared as text, so `0` isn't `0px`.
- A property that's refused for its capitals or a character beyond ASCII is quoted with my own capitals. One that's only refused for something else, as `Animation-Name` is, is quoted as it would be printed.
- A selector or a value can't have a comment, a brace outside a string, `</style`, or a `;`, `!` or `@` outside all brackets and strings. A selector can't be a list.
- The spaces around a text are dropped before its escapes are read. So one that ends with a backslash and a space is refused, and has to end with `\20` instead.
- A URL needs quotes if it has a bracket, a brace, a quote, a backslash or `/*`.
- `animation` and the `animation-` properties can't be changed, with or without `-webkit-`, `-moz-`, `-ms-` or `-o-`.
- A shorthand and one of its parts are refused on one element even if they change at different times, since every track spans the whole timeline.
- A shorthand's parts include what it only resets, as `border` does `border-image`. Those of `all` are every property but `direction`, `unicode-bidi`, its own prefixed forms and the custom ones. A prefixed `all` also spares the prefixed forms of those two.
- A shorthand for every side also clashes with the logical sides, as `margin` does with `margin-inline-start`.
- A property clashes with its older name, as `gap` does with `grid-gap`.
- Two properties that clash without vendors' prefixes also clash when either or both have any prefix. That's any name between two hyphens, such as `-epub-`.
- `-webkit-mask-box-image`, `-webkit-text-stroke` and `-webkit-transform-origin` clash with their `-webkit-` parts. With any prefixes, so do `border-before`, `border-after`, `border-start` and `border-end` with theirs.
- `margin`, `padding` and `border` clash with their prefixed `-before`, `-after`, `-start` and `-end` sides, and with those sides' parts.
- The limits of a repeat or a back and forth apply to a single play too, and come before a refusal to reverse. No other call limits the number of changes.
- When a step is reversed, a property's previous change is one that starts earlier. So a change with no start value that only has another starting with it is refused as having no start value, and not as an overlap.
- Only the exact curve (0.75, 0, 0.75, 0.9) is mirrored as ease. So ease written as the curve (0.25, 0.1, 0.25, 1) is printed as `ease` after it's reversed twice.
