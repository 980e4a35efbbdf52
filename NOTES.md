# Notes

## Open questions about the spec
- **What names an element?** Here it's a CSS selector, such as `.card:nth-child(2)`. The package can't see the page, so selectors that are spelled differently count as different elements, even `ul>li` and `ul > li`. An overlap between those isn't refused, and a browser plays only one's tracks. The alternative is to accept only ids.
- **What if a change starts just as another ends, but from a different value?** That needs two stops at one time, and stops must strictly increase. It's refused, rather than moving a time that the user chose. With any pause between the two, the old value holds, and jumps when the second change starts.
- **What does a property show before its first change?** The value that this change starts from, so a card that fades in late is hidden until then. A property's first change therefore has to give that value.
- **Is `inline-size` the same property as `width`?** That depends on the page's writing mode, as it does for `margin-inline-start` and `margin-left`. Such pairs are accepted, so one may hide the other. Refusing them would also refuse pairs that most pages keep apart, such as `margin-inline` and `margin-top`.
- **Is `-webkit-transform` the same property as `transform`?** The pair is accepted, since people change both for the sake of older browsers. If their changes differ, one hides the other. The alternative is to refuse the pair unless their tracks are identical.
- **Must percentages stay apart once a browser has read them?** Here they only have to differ as they're printed. As 32-bit floats, stops 1us apart can merge in a timeline of 17s, and stops 1ms apart in one of five hours. The alternative is to refuse stops that are so close.

## Rules that must always hold
1. Each change happens when I said: after the step before it in a sequence, with the others in a parallel group, and one gap later than the last in a stagger.
2. Two changes to the same property of an element never overlap.
3. Stops strictly increase from 0% to 100%, and different times never get the same percentage.
4. A value holds still between its changes.
5. Each change keeps its own easing.
6. Elements with identical tracks share one definition, and all of them share one duration.
7. No name or value that I pass in can break the rest of the style sheet.

## Other rules
- Times are whole microseconds. A change takes at least one, and a timeline at most 10^18.
- A pause at the end of a timeline counts toward its duration, and the last values stay once it has ended.
- A timeline with no changes gives an empty style sheet.
- Percentages are rounded to the fewest decimals that tell all the timeline's microseconds apart, and trailing zeros are dropped.
- A definition is one `@keyframes` rule for one property. They're numbered in the order that they're first needed, and each element has a rule of its own that lists them.
- Spaces around a selector, a property or a value are dropped. A property's case is ignored, unless it's a custom one. Values are compared as text, so `0` isn't `0px`.
- A selector or a value can't have a comment, a brace outside a string, `</style`, a `;`, `!` or `@` outside all brackets and strings, or an escape outside a string for anything but a digit or punctuation. A selector can't be a list.
- A URL needs quotes if it has a bracket, a brace, a quote or a backslash.
- `animation` and the `animation-` properties can't be changed, with or without a vendor's prefix.
- A shorthand and one of its parts are refused on one element even if they change at different times, since every track spans the whole timeline.
- A shorthand's parts include what it only resets, as `border` does `border-image`. Those of `all` are every property but `direction`, `unicode-bidi` and the custom ones.
- A shorthand for every side also clashes with the logical sides, as `margin` does with `margin-inline-start`.
- A property clashes with its older name, as `gap` does with `grid-gap`.
- Two properties with the same vendor's prefix clash as they would without it.
