# Notes

## Open questions about the spec
- **Which is her next appearance, if two of an actor's pinned roles enter on one line?** It's the role that the script names first. The change into the other isn't listed or judged, and the meeting is shown as a conflict.

## Rules that must always hold
1. Unless I pinned both, no actor is given two roles that are onstage together.
2. Unless I pinned both ends of it, no actor makes a change that's untimed or shorter than the shop allows.
3. My pins are kept, even if they clash, and every conflict among them is shown.
4. Struck lines take no time.
5. Every role that has no actor is listed.
6. When a cut makes a change too tight, I'm told at once, even if recasting gets round it.
7. My work isn't lost, and what I save is what I get back.
8. No role is left uncast over a change that its actor wouldn't make, or if some actor could simply add it to her roles.
9. A cut in a play of nineteen parts and seven actors shows at once.

## Other rules
- A change uses the shop's time for that pair of outfits. Failing that it's the longer of `FROM > *` and `* > TO`, and failing that `* > *`. Staying in one outfit takes no time, even for another role. Nothing checks that two actors don't need one outfit at once.
- A change that takes exactly the time offstage is allowed. It's called quick if it has under 30 seconds to spare.
- The program doesn't guess a time that the shop hasn't given. It never proposes that change, and says why.
- Proposed and pinned roles are judged alike, by the changes that the actor really makes, from each appearance to her next, across all her roles. So two roles, or two outfits of one role, may work only with another role in between.
- When a role between two others is cut, moved or uncast, the change that this exposes is judged. If both of its ends are pinned, it's a conflict, and is in the news. The program doesn't recast just to avoid that.
- After an edit, a quick change or a conflict is in the news unless that actor already had it, at the same place in the script and with the same times.
- Undo and redo bring back the casting with the lines. So redoing a cut lists the roles that move, but doesn't repeat the tight change that moved them.
- The program casts as much as it can, counting a role as its words and one more, so the fewest words are left out. Among such castings, it moves the fewest roles. So a standing casting that works is kept, on opening and after an edit, unless more can be cast.
- A reason for an uncast role, or against a pin, is a meeting or a change that the actor would have if she added the role to hers. A meeting comes first. A role's own change is given once, for the whole company, only if every actor would have it.
- "Can share an actor with" judges the two roles alone, by all the changes that one actor would make in them, and takes no account of pins.
- The search may stop early, to keep the screen quick, and then says that a fuller casting, or one with fewer moves, may exist. A later edit, an undo or reopening the file may find a fuller one, and lists the moves.
- A heading doesn't clear the stage, and a role with no exit stays on. Someone who speaks with no entrance is taken to enter there, with a warning. `ALL:` and `BOTH:` aren't roles.
- A role whose entrances and words are all struck needs no actor, and is listed as cut. Its pin is kept, as is a pin for a name that isn't in the script.
- Cutting a speech leaves the directions inside it. Cutting a scene strikes everything up to the next heading. Either one restores all of its lines if they're all struck already.
- The pace is 150 words a minute unless it's set, and may be from 1 to 1,000.
- A file with a bad setting isn't opened. That includes a role that's pinned to two actors, and a change with two different times. A bad line of script is only warned of.
- Saving puts the settings at the top, and ends lines with LF. It asks first if someone else has changed the file. Exporting replaces the last export.
- After Ctrl-C or a signal, unsaved work is left in `PLAY.N.unsaved` in the working folder, or printed if that fails. It opens like any play.
