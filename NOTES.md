# Notes

## Open questions about the spec
- **Which is her next appearance, if two of an actor's pinned roles enter on one line?** It's the role that the script names first. The change into the other isn't listed or judged, and the meeting is shown as a conflict. The alternative is to judge both, which would leave more roles uncast until the pins are mended.
- **What if the shop changes the file while she has it open?** The plan and the export go by the times that she opened, and saving makes her choose between the shop's version and hers. The alternative is to take in the shop's new times and keep her cuts.
- **Should recasting avoid a conflict between pins?** Pressing `r`, or a move after a cut, can take away the role that came between two pins. The conflict is shown. The alternative is to prefer fewer conflicts to fewer moves.
- **Is an outfit one garment?** Two actors may wear one outfit at once, or pass it on with no time, and nothing is said. That suits a uniform. The alternative is to warn of it.

## Rules that must always hold
1. Unless I pinned both, no actor is given two roles that are onstage together.
2. Unless I pinned both ends of it, no actor makes a change that's untimed or shorter than the shop allows.
3. My pins are kept, even if they clash, and every conflict among them is shown.
4. Struck lines take no time.
5. Every role that has no actor is listed.
6. When a cut makes a change too tight, I'm told at once, even if recasting gets round it.
7. My work isn't lost, and what I save is what I get back.
8. No role is left uncast over a change that its actor wouldn't make, or if some actor could simply add it to her roles.
9. A cut in a play of nineteen parts and seven actors shows at once.

## Other rules
- A change uses the shop's time for that pair of outfits. Failing that it's the longer of `FROM > *` and `* > TO`, and failing that `* > *`. Staying in one outfit takes no time, even for another role.
- A change that takes exactly the time offstage is allowed. It's called quick if it has under 30 seconds to spare.
- The program doesn't guess a time that the shop hasn't given. It never proposes that change, and says why.
- Proposed and pinned roles are judged alike, by the changes that the actor really makes, from each appearance to her next, across all her roles. So two roles, or two outfits of one role, may work only with another role in between.
- When a role between two others is cut, moved or uncast, the change that this exposes is judged. If both of its ends are pinned, it's a conflict, and is in the news. The program doesn't recast just to avoid that.
- After an edit, an undo or a redo, the news has each conflict that the casting on the screen would now have, and each quick change and conflict of the new casting. One is left out if that actor already had it, at the same place in the script and with the same times.
- Undo and redo bring back the casting with the lines.
- The program casts as much as it can, counting a role as its words and one more, so the fewest words are left out. Among such castings, it moves the fewest roles. So a standing casting that works is kept, on opening and after an edit, unless more can be cast.
- A reason for an uncast role, or against a pin, is a meeting or a change that the actor would have if she added the role to hers. A meeting comes first. A role's own change is given once, for the whole company, only if every actor would have it.
- "Can share an actor with" judges the two roles alone, by all the changes that one actor would make in them, and takes no account of pins.
- The search may stop early, to keep the screen quick, and then says that a fuller casting, or one with fewer moves, may exist. A later edit, an undo or reopening the file may find a fuller one, and lists the moves.
- A heading doesn't clear the stage, and a role with no exit stays on. Someone who speaks with no entrance is taken to enter there, with a warning. `ALL:` and `BOTH:` aren't roles. `[Exit]` goes by the last speaker even if her speech is struck.
- A line that looks like an entrance, an exit or a speaker's name, but isn't in the program's form, is warned of and not guessed at. So are `[Enter all]` and `[Enter the KING]`, which make a new role. An entrance can still go unnoticed if it doesn't say "enter", or has neither brackets nor a name in capitals.
- A role whose entrances and words are all struck needs no actor, and is listed as cut. Its pin is kept, as is a pin for a name that isn't in the script.
- Cutting a speech leaves the directions inside it. Cutting a scene strikes everything up to the next heading. Either one restores all of its lines if they're all struck already. A struck line stays struck when it's edited, even into several.
- The pace is 150 words a minute unless it's set, and may be from 1 to 1,000.
- A file with a bad setting isn't opened. That includes a role that's pinned to two actors, a change with two different times, and two different paces or titles. A bad line of script is only warned of.
- Saving puts the settings at the top, and ends lines with LF. It asks first if someone else has changed the file, and only Ctrl-O overwrites that. Exporting replaces the last export.
- If opening a play casts or moves a role, that's unsaved work.
- After Ctrl-C or a signal, unsaved work is left in `PLAY.N.unsaved` in the working folder, or printed if that fails. It opens like any play.
