# Notes

## Open questions about the spec
- **Should a rename also be refused while a heading or a line of capitals has the role's entrance?** It isn't, since the ticket refuses one only for a misread speaker. But `FLOURISH. ENTER FOOL.` is listed because FOOL is a role, so renaming FOOL takes that warning away. README.md warns of it.

## Rules that must always hold
1. Unless I pinned both, no actor is given two roles that are onstage together.
2. Unless I pinned both ends of it, no actor makes a change that's untimed or shorter than the shop allows.
3. My pins are kept, even if they clash, and every conflict among them is shown.
4. Struck lines take no time.
5. Every role that has no actor is listed.
6. When a cut makes a change too tight, I'm told at once, even if recasting gets round it.
7. My work isn't lost, and what I save is what I get back.
8. No role is left uncast over a change that its actor wouldn't make, or if some actor could simply add it to her roles, within the limits and the shop's times.
9. A cut in a play of nineteen parts and seven actors shows at once.
10. No export goes by a time that the shop had already replaced in the file.
11. Unless I press Ctrl-O, saving loses neither my cuts nor a time that the shop wrote, whatever I've undone or redone.
12. When a time that's taken in makes a change too tight, I'm told at once, and my pins are kept.
13. The program never proposes a role against a limit. Only my pins can break one, and each that they break is shown.
14. A limit never excuses two roles being onstage together, or a change that's untimed or too tight.
15. Renaming a role alters no spoken word, strikes or restores no line, and moves nobody's entrance or exit.
16. One undo takes back all of a rename, and one that's refused changes nothing.
17. Quitting loses none of my script, pins or limits, unless I discard them.
18. No cut or rename takes away the warning on a misread speaker's name.
19. Every outfit that the shop has timed is worn in the script, struck lines included, or is listed to check.

## Other rules
- A change uses the shop's time for that pair of outfits. Failing that it's the longer of `FROM > *` and `* > TO`, and failing that `* > *`. Staying in one outfit takes no time, even for another role.
- A change that takes exactly the time offstage is allowed. It's called quick if it has under 30 seconds to spare.
- The program doesn't guess a time that the shop hasn't given. It never proposes that change, and says why.
- Proposed and pinned roles are judged alike, by the changes that the actor really makes, from each appearance to her next, across all her roles. So two roles, or two outfits of one role, may work only with another role in between.
- When a role between two others is cut, moved or uncast, the change that this exposes is judged. If both of its ends are pinned, it's a conflict, and is in the news. The program doesn't recast just to avoid a conflict between pins.
- If two of an actor's pinned roles enter on one line, her next appearance is the role that the script names first. The change into the other isn't listed or judged, and the meeting is a conflict.
- An outfit counts as worn if someone is onstage in it, either as the script is cut or with every line restored. So a role's own isn't if the role always has another, and the shop's time for it is listed, and isn't used for the other.
- An outfit is a kind of dress, and not one garment. Two actors may wear it at once, or one just after the other.
- After an edit, an undo, a redo or taking times in, the news has each conflict that the casting on the screen would now have, and each quick change and conflict of the new casting. One is left out if that actor already had it, at the same place in the script and with the same times.
- Undo and redo bring back the casting with the lines.
- Within the limits, the program casts as much as it can, counting a role as its words and one more, so the fewest words are left out. Among such castings, it moves the fewest roles. So a standing casting that works and keeps the limits is kept, on opening and after an edit, unless more can be cast.
- An actor's reason for an uncast role, or against a pin, is the first of these that she'd have if she added the role to hers: she isn't on its shortlist; it's doubled with a role that another actor has; it's kept apart from one of hers; a meeting; a change. A role's own change is given once, for the whole company, only if every actor would have it and no limit is anyone's reason.
- "Can share an actor with" judges the two roles alone, by all the changes that one actor would make in them, and takes no account of pins or doubles. It leaves out a role that's kept apart from this one, or whose shortlist has nobody in common with this one's.
- A role with a shortlist goes only to someone on it, no actor has two roles that are kept apart, and no two roles of a chain of doubles go to different actors. A proposed role keeps its limits against pinned roles too. Limits that can't all be met are accepted, and leave roles uncast.
- A limit is kept while its role is cut or isn't in the script. Such a role breaks no limit, even if it's pinned, so no limit is given as a reason against pinning it. It still links a chain, as an uncast role does. A name that isn't in the script is listed to check.
- If pinned roles alone break a limit, that's a conflict. A chain has one for each two of its roles that are pinned to different actors. It's in the news on opening, and after any edit, undo or redo before which those roles and actors didn't have it. It isn't marked in the script's margin or listed on the Changes screen.
- Adding or removing a limit is an edit like any other, and recasting afresh keeps the limits. A new actor is on no shortlist. Taking the last actor off a shortlist opens the role to all.
- Removing an actor takes her off each shortlist. It's refused, naming the roles, if she's the only one on any, even for a role that's cut or isn't in the script.
- A repeated limit counts once, and a pair is the same either way round, so it's saved in alphabetical order. The export lists the limits after the casting plan, if there are any.
- Renaming changes a role's name wherever the script reads it as a speaker, in an entrance or in an exit, struck lines included. A line that can't be read is left alone, and an aside in the middle of a speaker's name comes after the new one. The role keeps its actor, its pin and its limits, and its own outfit is renamed with it, in the shop's times and after `as`, even where another role wears it. A cut role can be renamed, and a name that isn't in the script can't.
- A new name is kept in capitals. It's refused if another row of the Roles screen has it, or if it wouldn't be read as one role's name in every place where a name can stand, so `MR.` and `TOM AND` are refused. It's refused if an exit already names it, since that would become this role's exit. It's refused if the script or the shop has an outfit of that name, whatever the role wears. The role's present name changes nothing.
- A rename, or undoing or redoing one, doesn't recast, and the news doesn't repeat a conflict or a quick change just for its new name.
- Until I close the play, a time that's taken in follows an outfit through my renames, and through undoing and redoing them. A name means the outfit that had it when the play was opened or last saved, if that's still in the script, or else the one that has it now, or else one that has had it. If the shop has just timed one change under two names, the longer counts, and removing one of the two leaves the other. A time between two names of one outfit is taken as it's written.
- The search may stop early, to keep the screen quick, and then says that a fuller casting, or one with fewer moves, may exist. A later edit, an undo or reopening the file may find a fuller one, and lists the moves.
- A heading doesn't clear the stage, and a role with no exit stays on. Someone who speaks with no entrance is taken to enter there, with a warning. `ALL:` and `BOTH:` aren't roles. `[Exit]` goes by the last speaker even if her speech is struck.
- A line that looks like an entrance, an exit or a speaker's name, but isn't in the program's form, is warned of and not guessed at. So are `[Enter all]` and `[Enter the KING]`, which make a new role. README.md says what can still go unnoticed.
- An unstruck entrance is listed to check if it has a role's name that no speaker, entrance or exit, struck or not, writes wholly in capitals. An outfit's name may be in any case, and doesn't count as writing a role's.
- An unstruck heading or line of capitals is listed if it says "enter" and names a role in capitals, wherever in the script that role is. A speaker's name and her words are judged apart, so `KING: ENTER!` isn't listed.
- A line with a misread speaker's name stays listed when it's struck, and no other struck line is listed. That's one which isn't read as a new speech, but begins with an earlier role's name in capitals, or has it in any case before a colon, even if the line can't be read or has another doubt. `FOOL (ASIDE):` counts too, unless a role of that name has an entrance. Renaming a role is refused while such a line has it as a speaker, giving the first. A name that's only spoken there doesn't count.
- A role whose entrances and words are all struck needs no actor, and is listed as cut. Its pin is kept, as is a pin for a name that isn't in the script.
- Cutting a speech leaves the directions inside it. Cutting a scene strikes everything up to the next heading. Either one restores all of its lines if they're all struck already. A struck line stays struck when it's edited, even into several.
- The pace is 150 words a minute unless it's set, and may be from 1 to 1,000.
- A file with a bad setting isn't opened. That includes a role that's pinned to two actors, a change with two different times, two different paces or titles, an unknown actor on a shortlist, and a role that's paired with itself. A bad line of script is only warned of.
- A line of the file ends with LF, CRLF or a lone CR. Saving ends lines with LF, and puts the settings at the top. Exporting replaces the last export.
- Saving and exporting first take in each time that has been added, altered or removed in the file since the program last read or wrote it, and then go by those times and the casting that they give. Each ordered pair of outfits is judged by itself: `*` counts as an outfit, and `<>` as two pairs. A time that only I changed stays as I have it. If we both changed a pair and disagree, the file wins. If we changed it alike, it still counts as taken in.
- The news says how many times were taken in, and after the conflicts it names each pair that we disagreed on, with both versions. If none was taken in, the news is unchanged. If save-and-quit takes any in, the program saves and stays open, even if it had to ask first.
- Taking times in isn't a step to undo, and doesn't clear what I can redo. Neither undo nor redo brings back a time that the shop has since replaced or removed, or drops one that it added. An edit of mine that the file overruled is still a step, which leaves that time alone. A time that I edit after it was taken in can be undone as usual.
- If the script, a limit or another setting has changed in the file, only its times are taken in. Saving asks first, and only Ctrl-O overwrites the other changes. Exporting goes ahead, and says that the file has them. The order and spacing of the settings aren't a change, and nor are the order within a limit's pair, or blank lines before or after the whole script.
- If the file can't be read, or has a bad setting, nothing is taken in. Exporting is refused with the reason and any line, and the last export stays. Saving asks first, or fails if it can't open the file. If the file is missing, nothing is taken in and both go ahead.
- Work is called unsaved just when the file, as it was last read or written, lacks it. So if opening a play or taking times in casts or moves a role, that's unsaved work, but the shop's times by themselves aren't. It's also unsaved once an export finds other changes in the file, even if I've made no edit, and once a save, an export or quitting finds that the file has gone or can't be read. A new play that's empty and has never been saved has no unsaved work, whatever has become of its file.
- `q`, Ctrl-C and a signal read the file again, take nothing in, and leave it alone. My work is unsaved if the file differs from my play in more than the shop's own changes to times. So a time that I've changed is unsaved unless the file has the same, even if the shop has changed it too.
- After Ctrl-C or a signal, unsaved work is left in `PLAY.N.unsaved` in the working folder, or printed if that fails. It opens like any play.
