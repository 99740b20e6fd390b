# Reviews

## 2027-01-09, after "Let me rename a role"
I read the code, and drove the built program in a terminal. I tried renames with odd spaces, accents and asides, and renames across cuts, undos and the shop's edits. I tried entrances as editions print them, pasted text, a linked, emptied or half-written file, a hang-up, and 32 runs of 150 random steps at three screen sizes. None panicked. At 20,000 lines, 150 parts and 22,000 times, a cut took about 35 ms, and taking in a time after 200 cuts and a rename took 3 s.

### Bugs, worst first
**1. An entrance with a few more words goes unnoticed, and one actor gets two roles that are onstage together.** Open this and export:

    @pace 60
    @actor Ann
    @actor Ben
    @change * > *: 0:20
    @pin KING: Ann
    @cast FOOL: Ann

    [Enter FOOL]
    FOOL: Good morrow.
    [Exit]
    [Pause 1:00]
    [Enter KING, followed by FOOL]
    KING: Carry my crown, fool.
    [Exeunt]

- Right: line 5 is listed to check, as `[Enter KING and the FOOL]` is. NOTES.md says that an entrance in another form is warned of, unless it doesn't say "enter", or has neither brackets nor a name in capitals. This has all three.
- Seen: Ann has FOOL and KING, and Ben has a role called FOLLOWED BY FOOL. There's no conflict, and nothing to check. `[Enter KING and FOOL (asleep)]` does the same, and `[Enter KING, with FOOL]` and `[Enter KING, then FOOL]` get no warning either. A warning would come only if FOOL then spoke, or left by name.

**2. A role can take another outfit's name while the entrance in its own is struck, and restoring that loses the change.** Open this, rename SNOUT to `wall`, and restore lines 1 and 2:

    @pace 60
    @actor Ann
    @change * > WALL: 2:00

    ~[Enter SNOUT]
    ~[Exit SNOUT]
    [Pause 0:10]
    [Enter SNOUT as WALL]
    SNOUT: I am a wall.
    [Exit]

- Right: the name is refused, as it is when none or all of the role is struck, or else the change is still judged. Restoring without the rename gives "1:50 short (off 0:10, needs 2:00)", and leaves the role uncast. NOTES.md refuses such a name so that two outfits don't become one, against rule 2.
- Seen: the rename is accepted, and line 1 becomes `[Enter WALL]`. Once it's restored, Ann has the role, and the export has no change, no conflict and nothing to check.

**3. A rename silences the warning on a line that it leaves misread.** Open this, and rename FOOL to `Zany`:

    @pace 60
    @actor Ann
    @actor Ben
    @change * > *: 0:20
    @pin FOOL: Ben

    [Enter KING and FOOL]
    KING: Stay here.
    Fool: I go.
    [Exit]
    [Pause 1:00]
    [Enter MAID]
    MAID: Good night, my king.
    [Exeunt]

- Right: line 3 is still listed to check, as it was before, or at least the news points it out. NOTES.md says that a speaker's name in another form is warned of, and this one still makes `[Exit]` take KING off in place of the fool.
- Seen: the warning goes, and the news has only the rename. The export has nothing to check, and Ann has KING and MAID, who are meant to be on together.

### For the owner to decide
These follow NOTES.md, but could hurt.
- **Should a file that's empty or cut short count as the shop removing its times?** It does, and undo can't bring them back, whereas a missing file takes none away. With the sample open, I emptied the file and pressed `w`. All ten times were dropped before the question was asked, and Ctrl-O saved the play with none. If I pressed `e` instead, the last export was replaced, and once the file was whole again, eleven roles had other actors and my unsaved `* > *: 0:18` was gone. A file that ended at `@change * > *: 0` was exported with every change needing 0:00. Each time, the news counted the times, and I was told that the file had changed.
- **Should I be told when the shop's time is taken for another name than the one that it wrote?** I renamed KING to DUKE and FOOL to KING, and exported without saving. The export listed Ben's KING → MAID, so the shop added `@change KING > MAID: 5:00`. That was taken in as DUKE > MAID, with only "Took in 1 time from the file". The next export still gave Ben's change 0:20, with 0:40 to spare, and saving rewrote the shop's line.

### Noticed
`[Pause 45s]` can't be read, though `45s` can in a shop's time. It's warned of.

## 2027-01-09, a second look
I looked where the review above didn't, in the built program: cuts of misread lines, outfits across cuts, quitting after the file has changed, two editors on one file, odd file names, pastes of up to 3 MB, and every screen at 80 by 24. None panicked. On 400 random plays of 6 to 9 parts, with pins, limits and patchy times, the casting left out as little and moved as few roles as the best of all castings, by a model of my own. With five kinds of shop's times, from none at all to a random half of the pairs, a cut, an undo, a pin or an export took under 0.1 s at up to 30,000 lines and 150 parts. I didn't try the three bugs above again.

### Bugs, worst first
**1. After it has found the file gone or spoiled, the program quits without asking, and my work is lost.** Open a copy of the sample, and press `X` and `w`. Then do either of these:

- Delete the file, and press `e` and `q`.
- Replace it with the uncut sample and the line `@change * > MOON: soon`, as a shop would that had it open already and made a slip. Press `e`, which is refused, and `w`, which says that someone else has changed the file. Press Escape, to leave their work alone, and `q`.

The answer is the same for both:

- Right: the work is called unsaved, and `q` asks, as it does if that line says `0:16`. NOTES.md has rule 7, and says that work is unsaved when the file, as it was last read, lacks it.
- Seen: it's never called unsaved, and `q` quits at once with no `.unsaved` file. In the first case no copy of the play is left, and in the second the cut is gone.

**2. A shop's time for a role that never wears its own outfit is ignored, with nothing to check.** Open this and export:

    @pace 60
    @actor Ann
    @change * > *: 0:20
    @change KING > GHOST: 5:00

    [Enter KING]
    KING: Good night.
    [Exit]
    [Pause 1:00]
    [Enter GHOST as SHEET]
    GHOST: Boo.
    [Exit]

- Right: "The shop has a time for GHOST, which nobody in the script wears", as is said if it writes GOST. Nobody does wear it, and it's an easy slip, since the export calls the change "KING → GHOST as SHEET".
- Seen: Ann has both, and the export says that the change needs 0:20, with 0:40 to spare. The Shop screen has the 5:00 without "(not worn)", and Problems says that every change is in time.

**3. Cutting a misread speech silences its warning, while it still takes the wrong role off.** Open this, and press `x` on line 3, or `s` on line 2:

    @pace 60
    @actor Ann
    @actor Ben
    @change * > *: 0:20
    @pin FOOL: Ben

    [Enter KING and FOOL]
    KING: Stay here.
    FOOL (aside): I go.
    [Exit]
    [Pause 1:00]
    [Enter MAID]
    MAID: Good night, my king.
    [Exeunt]

- Right: it's still listed to check. NOTES.md says that `[Exit]` goes by the last speaker even if her speech is struck, and that a speaker's name in another form is warned of. With `FOOL: I go.` struck, the fool leaves and Ben has MAID.
- Seen: the warning goes, and Ann has KING and MAID, who are meant to be on together. This is the harm of bug 3 above, with no rename.

**4. An entrance that's all in capitals, or in a heading, gets no warning.** Open this and export:

    @pace 60
    @actor Ann
    @actor Ben
    @change * > *: 0:20
    @pin KING: Ann
    @cast FOOL: Ann

    [Enter FOOL]
    FOOL: Good morrow.
    [Exit]
    [Pause 1:00]
    [Enter KING]
    KING: Who is there?
    FLOURISH. ENTER FOOL.
    KING: Carry my crown, fool.
    [Exeunt]

- Right: line 7 is listed to check, as `Flourish. Enter FOOL.` is. It says "enter" and has a name in capitals, so NOTES.md doesn't let it go unnoticed.
- Seen: Ann has FOOL and KING, and there's nothing to check. `(THE FOOL ENTERS)` and `# Scene 2. Enter FOOL` do the same.

### For the owner to decide
These follow NOTES.md and README.md, but could hurt.
- **Should the shop's saving an older copy take back what I've saved since?** In the sample, I set `OBERON > THESEUS: 5:00` and saved. The shop then saved the copy that it had open, with one new time. My next export went by 0:50 again, the news was "Took in 2 times" and a quick change, and undo and redo couldn't bring 5:00 back. If I had saved cuts instead and then just quit, they were lost with no question, since quitting doesn't look at the file.
- **Should I be told when a cut changes what a role wears later?** GHOST entered `as SHEET` in its first scene, and plainly in its second. KING → SHEET was 1:00 short, so KING was uncast. Once I cut the first scene, the ghost wore an outfit called GHOST, which got the 0:20 of `* > *`. The news was just "KING goes to Ann".
- **Should `[Enter SNOUT and SNUG as FAIRY]` dress both, or warn?** It dresses only SNUG, so SNOUT's change, which would be 1:30 short, is never judged. The help's `[Enter A, B as OUTFIT]` can be read either way.
- **Should a direction in round brackets be warned of?** `(He bows to the door, and at once there is a knock on it.)` is timed as the last speaker's words. It turned no time offstage into 0:14, which passed a change of 0:10, with nothing to check.
- **Should restoring a scene keep the cuts that it had before?** I struck one line, cut its scene, saved, reopened and restored the scene. The line came back too, and nothing remembers that it was cut.

### Noticed
- A vertical tab or U+2028, which word processors use for a soft line break, is drawn as a new row but doesn't end the line. So `FOOL: I go.` after one looks like a speech of its own, and is read as the last speaker's, with no warning.
- A role whose only line is `GHOST: [groans]` is listed as cut, though nothing is struck.
