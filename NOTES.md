# Notes

## Open questions about the spec
There are none.

## Rules that must always hold
1. No actor is given two roles that are onstage together, unless I pinned both, or a change that's untimed or shorter than the shop allows, unless I pinned both ends of it. No limit excuses either.
2. My pins are always kept, even if they clash or break a limit, and every such conflict is shown. The program itself never proposes a role against a limit.
3. Struck lines take no time.
4. Every role that has no actor is listed. None is left uncast over a change that its actor wouldn't make, or if some actor could simply add it to her roles, within the limits and the shop's times.
5. When a cut, or a time that's taken in, makes a change too tight, I'm told at once, even if recasting gets round it.
6. A cut in a play of nineteen parts and seven actors shows at once.
7. Work isn't lost, and what I save is what I get back. Unless I press Ctrl-O, saving loses neither my cuts nor a time that the shop wrote, whatever I've undone or redone. Quitting loses none of my script, pins or limits, unless I discard them.
8. No export goes by a time that the shop had already replaced in the file.
9. Renaming a role alters no spoken word, strikes or restores no line, and moves nobody's entrance or exit. One undo takes back all of it, and a rename that's refused changes nothing.
10. No cut or rename takes away the warning on a misread speaker's name.
11. Every outfit that the shop has timed is worn in the script, struck lines included, or is listed to check.

## Other rules
These are the ones that neither SPEC.md nor README.md gives.

### The script
- A heading doesn't clear the stage, and a role with no exit stays on. Someone who speaks with no entrance is taken to enter there, with a warning. `ALL:` and `BOTH:` aren't roles.
- Cutting a speech leaves the directions inside it. Cutting a scene strikes everything up to the next heading. Either one restores all of its lines if they're all struck already. A struck line stays struck when it's edited, even into several.
- A role whose entrances and words are all struck needs no actor, and is listed as cut. Its pin is kept, as is a pin for a name that isn't in the script.
- The pace is 150 words a minute unless it's set, and may be from 1 to 1,000.

### What's listed to check
- A line that looks like an entrance or an exit but isn't in the program's form is listed, and so are `[Enter all]` and `[Enter the KING]`, which make a new role. No struck line is listed, unless it has a misread speaker.
- A struck line counts as writing a role's name in capitals. An outfit's name may be in any case, and doesn't count.
- A heading or a line of capitals seems to have an entrance if it says "enter" and names a role in capitals, wherever in the script that role is. A speaker's name and her words are judged apart, so `KING: ENTER!` isn't listed.
- A line has a misread speaker if it isn't read as a new speech, but begins with an earlier role's name in capitals, or has it in any case before a colon, even if the line can't be read or has another doubt. `FOOL (ASIDE):` counts too, unless a role of that name has an entrance. A name that's only spoken there doesn't count.
- An outfit counts as worn if someone is onstage in it, either as the script is cut or with every line restored.

### Changes
- A change uses the shop's time for that pair of outfits. Failing that it's the longer of `FROM > *` and `* > TO`, and failing that `* > *`. If there's none of those, the program doesn't guess, and says why it can't propose the change. Staying in one outfit takes no time, even for another role.
- A change that takes exactly the time offstage is allowed.
- Proposed and pinned roles are judged alike, by the changes that the actor really makes, from each appearance to her next, across all her roles. So two roles, or two outfits of one role, may work only with another role in between. When that role is cut, moved or uncast, the change that this exposes is judged. The program doesn't recast just to avoid a conflict between pins.
- If two of an actor's pinned roles enter on one line, her next appearance is the role that the script names first. The change into the other isn't listed or judged, and the meeting is a conflict.

### Casting
- Within the limits, the program casts as much as it can, counting a role as its words and one more. Among such castings, it moves the fewest roles. So a casting that works and keeps the limits is kept, on opening and after an edit, unless more can be cast. Undo and redo bring back the casting with the lines.
- If the search stops early, it says that a fuller casting, or one with fewer moves, may exist. A later edit, an undo or reopening the file may find a fuller one, and lists the moves.
- An actor's reason for an uncast role, or against a pin, is the first of these that she'd have if she added the role to hers: she isn't on its shortlist; it's doubled with a role that another actor has; it's kept apart from one of hers; a meeting; a change. A role's own change is given once, for the whole company, only if every actor would have it and no limit is anyone's reason.
- "Can share an actor with" judges the two roles alone, by all the changes that one actor would make in them, and takes no account of pins or doubles. It leaves out a role that's kept apart from this one, or whose shortlist has nobody in common with this one's.

### Limits
- A proposed role keeps its limits against pinned roles too. An uncast role still links a chain. A role that's cut breaks no limit even if it's pinned, so no limit is given as a reason against pinning it.
- A chain has a conflict for each two of its roles that are pinned to different actors. A broken limit isn't marked in the script's margin or listed on the Changes screen.
- Adding or removing a limit is an edit like any other, and recasting afresh keeps the limits. Taking the last actor off a shortlist opens the role to all.
- Removing an actor takes her off each shortlist. The refusal names the roles for which she's the only one, even those that are cut or aren't in the script.
- A repeated limit counts once, and a pair is the same either way round, so it's saved in alphabetical order.

### The news
- After an edit, an undo, a redo or taking times in, the news has each conflict that the casting on the screen would now have, and each quick change and conflict of the new casting. One is left out if that actor already had it, at the same place in the script and with the same times, even under a name that has since changed.
- A limit that the pins break is in the news on opening, and after any edit, undo or redo before which those roles and actors didn't break it.
- The news says how many times were taken in, and after the conflicts it names each pair that the shop and I disagreed on, with both versions. If none was taken in, the news is unchanged.

### Renaming
- A cut role can be renamed, and a name that isn't in the script can't. A line that can't be read is left alone, and an aside in the middle of a speaker's name comes after the new one. The role's own outfit is renamed even where another role wears it.
- A new name is kept in capitals, and has to be read as one role's in every place where a name can stand, so `MR.` and `TOM AND` are refused. Another outfit's name is refused whatever the role wears. The role's present name changes nothing. Of several lines with a misread speaker, the refusal gives the first.
- A rename, or undoing or redoing one, doesn't recast.
- A time that's taken in follows an outfit through undoing and redoing my renames too. A name means the outfit that had it when the play was opened or last saved, if that's still in the script, or else the one that has it now, or else one that has had it. If the shop has just timed one change under two names, the longer counts, and removing one of the two leaves the other. A time between two names of one outfit is taken as it's written.

### The file
- A file with a bad setting isn't opened. That includes a role that's pinned to two actors, a change with two different times, two different paces or titles, an unknown actor on a shortlist, and a role that's paired with itself. A bad line of script is only warned of.
- A line of the file ends with LF, CRLF or a lone CR. Saving ends lines with LF, and puts the settings at the top. Exporting replaces the last export.
- A time is taken in if it has been added, altered or removed in the file since the program last took times in, opened the file or wrote it. The save or export then goes by the casting that those times give. Each ordered pair of outfits is judged by itself: `*` counts as an outfit, and `<>` as two pairs. A time that only I changed stays as I have it, and one that we changed alike still counts as taken in. If save-and-quit takes any in, the program saves and stays open, even if it had to ask first.
- Taking times in isn't a step to undo, and doesn't clear what I can redo. An edit of mine that the file overruled is still a step, which leaves that time alone. A time that I edit after it was taken in can be undone as usual.
- The order and spacing of the settings aren't a change to the file, and nor are the order within a limit's pair, or blank lines before or after the whole script.
- If the file can't be read, or has a bad setting, nothing is taken in. Exporting is refused with the reason and any line, and the last export stays. Saving asks first, or fails if it can't open the file. If the file is missing, nothing is taken in and both go ahead.
- Work is called unsaved just when the file, as it was last read or written, lacks it. So if opening a play or taking times in casts or moves a role, that's unsaved work, but the shop's times by themselves aren't. It's also unsaved once an export finds other changes in the file, even if I've made no edit, and once a save, an export or quitting finds that the file has gone or can't be read. A time that I've changed is unsaved unless the file has the same, even if the shop has changed it too. A new play that's empty and has never been saved has no unsaved work, whatever has become of its file.
- A `PLAY.N.unsaved` file opens like any play. If it can't be written, the work is printed.
