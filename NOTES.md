# Notes

## Open questions about the spec
- **What names an element?** Here it's a CSS selector, such as `.card:nth-child(2)`. The package can't see the page, so selectors that are spelled differently count as different elements.
- **What if a change starts just as another ends, but from a different value?** That needs two stops at one time, and stops must strictly increase. It's refused, rather than moving a time that the user chose. With any pause between the two, the old value holds, and jumps when the second change starts.
- **What does a property show before its first change?** The value that this change starts from, so a card that fades in late is hidden until then. A property's first change therefore has to give that value.

## Rules that must always hold
1. Each change happens when I said: after the step before it in a sequence, with the others in a parallel group, and one gap later than the last in a stagger.
2. Two changes to the same property of an element never overlap.
3. Stops strictly increase from 0% to 100%, and different times never get the same percentage.
4. A value holds still between its changes.
5. Each change keeps its own easing.
6. Elements with identical tracks share one definition, and all of them share one duration.
7. No name or value that I pass in can break the rest of the style sheet.
