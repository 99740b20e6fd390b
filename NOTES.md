# Notes

## Open questions about the spec
- **What if the shop hasn't timed a change?** The program doesn't guess. It proposes no doubling that needs that change, and says why. A `* > *` time covers every change that has no time of its own.
- **What if pins break the rule against clashes?** The pins win, since the spec says that they're kept, and the clash is shown as a conflict. The program never adds a clash of its own.
- **Which roles are left out when not all can be cast?** Those with the fewest words between them, since they're the easiest to cut.

## Rules that must always hold
1. Unless I pinned both, no actor is given two roles that are onstage together.
2. Unless I pinned both ends of it, no actor is given a change that's shorter than the shop allows.
3. My pins are kept, and every conflict among them is shown.
4. Struck lines take no time.
5. Every role that has no actor is listed.
6. When a cut makes a change too tight, I'm told at once, even if recasting gets round it.
7. My work isn't lost, and what I save is what I get back.

## Other rules
- A change uses the shop's time for that pair of outfits. Failing that it's the longer of `FROM > *` and `* > TO`, and failing that `* > *`. Staying in one outfit takes no time, even for another role. Nothing checks that two actors don't need one outfit at once.
- A change that takes exactly the time offstage is allowed. It's called quick if it has under 30 seconds to spare.
- The program proposes roles for one actor only if each two of their appearances would work with nothing in between. Pinned roles are judged just by the changes that the actor really makes.
- A role that hasn't time for its own change of outfit is left uncast, unless it's pinned.
- After an edit, the program casts as much as it can, counting a role as its words and one more. Among such castings, it moves the fewest roles.
- On a large play the search stops early, to keep the screen quick, and says so. A later edit, an undo or reopening the file may then find a fuller casting, and lists the moves.
- A heading doesn't clear the stage, and a role with no exit stays on. Someone who speaks with no entrance is taken to enter there, with a warning. `ALL:` and `BOTH:` aren't roles.
- A role whose entrances and words are all struck needs no actor, and is listed as cut. Its pin is kept, as is a pin for a name that isn't in the script.
- Cutting a speech leaves the directions inside it. Cutting a scene strikes everything up to the next heading. Either one restores all of its lines if they're all struck already.
- The pace is 150 words a minute unless it's set, and may be from 1 to 1,000.
- A file with a bad setting isn't opened. That includes a role that's pinned to two actors, and a change with two different times. A bad line of script is only warned of.
- Saving puts the settings at the top, and ends lines with LF. It asks first if someone else has changed the file. Exporting replaces the last export.
- After Ctrl-C or a signal, unsaved work is left in `PLAY.N.unsaved` in the working folder, or printed if that fails. It opens like any play.
