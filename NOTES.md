# Notes

## Open questions about the spec
None.

## Rules that must always hold
1. Each change happens when I said: after the step before it in a sequence, with the others in a parallel group, and one gap later than the last in a stagger. Only a restart between two plays of a repeat ends a change early.
2. Two changes to the same property of an element never overlap.
3. Stops strictly increase from 0% to 100%, and different times never get the same percentage.
4. A value holds still between its changes.
5. Each change keeps its own easing, which is mirrored when it's reversed.
6. Elements with identical tracks share one definition, and all of them share one duration.
7. No name or value that I pass in can break the rest of the style sheet.
8. During each change, a reversed step shows what the original shows at the mirrored time, but for the rounding of curves and the instants of jumps.
9. Plays never drift: each starts exactly one step's length and one gap after the one before it starts.
10. A step that has an overlap, a clash or two values at once is still refused after it's reversed, repeated or played back and forth, at the latest when its tracks or style sheet are asked for.

## Other rules
- An element is named by a CSS selector. Selectors that are spelled differently count as different elements, even `ul>li` and `ul > li`.
- A change that starts just as another ends, but from a different value, is refused, unless it's a restart. With any pause between the two, the old value holds, and jumps when the second change starts.
- Before its first change, a property shows the value that this change starts from, so that change has to give one.
- Two properties that are only the same in some writing modes, such as `inline-size` and `width`, are accepted together.
- A property is accepted beside its prefixed form, such as `transform` and `-webkit-transform`, even if their changes differ.
- Percentages only have to differ as they're printed, and not once a browser has rounded them.
- Times are whole microseconds. A change takes at least one, and a timeline at most 10^18.
- A pause at the end of a timeline counts toward its duration, and the last values stay once it has ended.
- A timeline with no changes gives an empty style sheet.
- Percentages are rounded to the fewest decimals that tell all the timeline's microseconds apart, and trailing zeros are dropped.
- A definition is one `@keyframes` rule for one property. They're numbered in the order that they're first needed, and each element has a rule of its own that lists them.
- Spaces around a selector, a property or a value are dropped. A property's case is ignored, unless it's a custom one. Values are compared as text, so `0` isn't `0px`.
- A selector or a value can't have a comment, a brace outside a string, `</style`, a `;`, `!` or `@` outside all brackets and strings, or an escape outside a string for anything but a digit or punctuation. A selector can't be a list.
- A URL needs quotes if it has a bracket, a brace, a quote or a backslash.
- `animation` and the `animation-` properties can't be changed, with or without a vendor's prefix.
- A shorthand and one of its parts are refused on one element even if they change at different times, since every track spans the whole timeline.
- A shorthand's parts include what it only resets, as `border` does `border-image`. Those of `all` are every property but `direction`, `unicode-bidi` and the custom ones.
- A shorthand for every side also clashes with the logical sides, as `margin` does with `margin-inline-start`.
- A property clashes with its older name, as `gap` does with `grid-gap`.
- Two properties with the same vendor's prefix clash as they would without it.
- A reversed step lasts as long as the step, pauses included. Each change keeps its length, swaps its values, and starts as long after the start as it ended before the end. Values hold between changes as always, so a jump after a pause still comes after the pause.
- Reversing keeps linear and ease-in-out, and swaps ease-in with ease-out, steps with early steps, and ease with the curve (0.75, 0, 0.75, 0.9). Any other curve (x1, y1, x2, y2) becomes (1−x2, 1−y2, 1−x1, 1−y1), rounded to nine decimals.
- To be reversed, a change with no start value takes it from the property's previous change in time within the step. If there's none, reversing is refused as having no start value.
- Each play of a repeat starts one gap after the one before ends. No gap follows the last, and one play is the step itself. A change with no start value continues from the play before.
- A property restarts if its last change in one play of a repeat ends just as its first in the next starts, from a different value. The earlier change then ends 0.1 ms early and holds until the jump. If it lasts 0.1 ms or less, the jump is refused. Nothing else is shortened or moved.
- Back and forth plays forward first and then alternates, and shortens nothing. With two plays or more, it's refused whenever reversing the step is.
- Repeat and back and forth are refused at once for the first that applies of a count below 1, a negative gap, a result that's too long, and a result with more than 1,000,000 changes. A step with no changes returns at once, whatever the count.
