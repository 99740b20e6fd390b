# Notes

## Open questions about the spec
- **What if the shop hasn't timed a change?** The program doesn't guess. It proposes no doubling that needs that change, and says why. A `* > *` time covers every change that has no time of its own.
- **What if pins break the rule against clashes?** The pins win, since the spec says that they're kept, and the clash is shown as a conflict. The program never adds a clash of its own.
- **Which roles are left out when not all can be cast?** Those with the fewest words between them, since they're the easiest to cut.

## Rules that must always hold
1. Unless I pinned both, no actor is given two roles that are onstage together.
2. Unless I pinned both ends of it, no actor is given a change that's shorter than the shop allows.
3. My pins are kept, and every conflict among them is shown.
4. Struck lines take no time.
5. Every role that has no actor is listed.
6. When a cut makes a change too tight, I'm told at once, even if recasting gets round it.
7. My work isn't lost, and what I save is what I get back.
