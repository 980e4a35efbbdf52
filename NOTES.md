# Notes

## Rules that must always hold
1. Each change happens when I said: after the step before it in a sequence, with the others in a parallel group, and one gap later than the last in a stagger. Each play starts exactly one step's length and one gap after the one before it starts. Only a restart between two plays of a repeat ends a change early.
2. Two changes to the same property of an element never overlap.
3. Stops strictly increase from 0% to 100%. Throughout a sheet, two stops get the same percentage just if they're at the same time, and none is printed more than 8 ms from its time. Asking for decimals changes nothing in a sheet but those percentages.
4. A value holds still between its changes.
5. Each change keeps its own easing, which is mirrored when it's reversed.
6. Elements with identical tracks share one definition, and all of them share one duration.
7. No name or value that I pass in can break the rest of the style sheet.
8. During each change, a reversed step shows what the original shows at the mirrored time, but for the rounding of curves and the instants of jumps.
9. A step that has an overlap, a clash or two values at once is still refused after it's reversed, repeated or played back and forth, at the latest when its tracks or style sheet are asked for.
10. A well-formed selector as it's printed matches exactly the elements that mine does.

## Other rules

### Timelines and sheets
- Times are whole microseconds. A change takes at least one, and a timeline at most 10^18.
- A pause at the end of a timeline counts toward its duration, and the last values stay once it has ended.
- A timeline with no changes gives an empty style sheet. It's repeated or played back and forth at once, whatever the count.
- The limits of a repeat or a back and forth apply to a single play too. No other call limits the number of changes.
- When a step is reversed, a property's previous change is one that starts earlier. So a change with no start value that only has another starting with it is refused as having no start value, and not as an overlap.
- Only the exact curve (0.75, 0, 0.75, 0.9) is mirrored as ease. So ease written as the curve (0.25, 0.1, 0.25, 1) is printed as `ease` after it's reversed twice.
- A definition is one `@keyframes` rule for one property. They're numbered in the order that they're first needed, and each element has a rule of its own that lists them. A hold that ends in a jump has `step-end`.
- To see whether a stop has a percentage to itself at some decimals, every other stop is rounded to those same decimals, however many it's printed with.

### Text
- An animation's name is neither trimmed nor put in lower case.
- Spaces around a selector, a property or a value are dropped before its escapes are read. So one that ends with a backslash and a space is refused, and has to end with `\20` instead.
- Values are compared as text, so `0` isn't `0px`.
- A selector or a value can't have a comment, a brace outside a string, or a `;`, `!` or `@` outside all brackets and strings. A selector can't be a list. A URL needs quotes if it has a bracket, a brace or a quote.
- The white space that ends a hex escape is kept as it's written, and CR LF counts as one there. An escape that has none gets one before a combinator's, so `#\31>a` and `#\31 > a` are both printed with two spaces before the `>`.
- A malformed selector is respaced like any other, which can make it valid, as when `.-->a` becomes `.-- > a`.
- `animation` and the `animation-` properties can't be changed, with or without `-webkit-`, `-moz-`, `-ms-` or `-o-`. With any other prefix, they can.

### Clashes
- A shorthand clashes with its parts even if they change at different times, since every track spans the whole timeline. Its parts include what it only resets, as `border` does `border-image`. Those of a shorthand for every side include the logical sides, such as `margin-inline-start`.
- The parts of `all` are every property but `direction`, `unicode-bidi`, its own prefixed forms and the custom ones. A prefixed `all` also spares the prefixed forms of those two.
- Two properties that clash without vendors' prefixes also clash when either or both have any prefix, which is any name between two hyphens, such as `-epub-`.
- Some parts only count with a prefix. `margin`, `padding` and `border` clash with their prefixed `-before`, `-after`, `-start` and `-end` sides and those sides' parts, and each such side of `border` clashes with its own prefixed parts. `-webkit-mask-box-image`, `-webkit-text-stroke` and `-webkit-transform-origin` clash with their `-webkit-` parts.

### Which problem is reported
- `change` checks its duration, then its selector, its property, its `from` and its `to`.
- A refused selector is quoted with my own spacing. A property that's refused for its capitals or a character beyond ASCII is quoted with my own capitals, and any other, such as `Animation-Name`, as it would be printed.
- Before they build anything, `repeat` and `back_and_forth` check the count, then the gap, the length and the number of changes. A refusal to reverse comes after those.
- `css` checks its name and then its decimals, even for a timeline with no changes. Then it checks each track in the order that it was first mentioned, and looks for clashes last. A clash with `all` is only reported if there's no other.
