# Reviews

## 2027-01-09, after "Let me rename a role"
I read the code, and drove the built program in a terminal. I tried renames with odd spaces, accents and asides, and renames across cuts, undos and the shop's edits. I tried entrances as editions print them, pasted text, a linked, emptied or half-written file, a hang-up, and 32 runs of 150 random steps at three screen sizes. None panicked. At 20,000 lines, 150 parts and 22,000 times, a cut took about 35 ms, and taking in a time after 200 cuts and a rename took 3 s.

### Bugs, worst first
**1. An entrance with a few more words goes unnoticed, and one actor gets two roles that are onstage together.** Open this and export:

    @pace 60
    @actor Ann
    @actor Ben
    @change * > *: 0:20
    @pin KING: Ann
    @cast FOOL: Ann

    [Enter FOOL]
    FOOL: Good morrow.
    [Exit]
    [Pause 1:00]
    [Enter KING, followed by FOOL]
    KING: Carry my crown, fool.
    [Exeunt]

- Right: line 5 is listed to check, as `[Enter KING and the FOOL]` is. NOTES.md says that an entrance in another form is warned of, unless it doesn't say "enter", or has neither brackets nor a name in capitals. This has all three.
- Seen: Ann has FOOL and KING, and Ben has a role called FOLLOWED BY FOOL. There's no conflict, and nothing to check. `[Enter KING and FOOL (asleep)]` does the same, and `[Enter KING, with FOOL]` and `[Enter KING, then FOOL]` get no warning either. A warning would come only if FOOL then spoke, or left by name.

**2. A role can take another outfit's name while the entrance in its own is struck, and restoring that loses the change.** Open this, rename SNOUT to `wall`, and restore lines 1 and 2:

    @pace 60
    @actor Ann
    @change * > WALL: 2:00

    ~[Enter SNOUT]
    ~[Exit SNOUT]
    [Pause 0:10]
    [Enter SNOUT as WALL]
    SNOUT: I am a wall.
    [Exit]

- Right: the name is refused, as it is when none or all of the role is struck, or else the change is still judged. Restoring without the rename gives "1:50 short (off 0:10, needs 2:00)", and leaves the role uncast. NOTES.md refuses such a name so that two outfits don't become one, against rule 2.
- Seen: the rename is accepted, and line 1 becomes `[Enter WALL]`. Once it's restored, Ann has the role, and the export has no change, no conflict and nothing to check.

**3. A rename silences the warning on a line that it leaves misread.** Open this, and rename FOOL to `Zany`:

    @pace 60
    @actor Ann
    @actor Ben
    @change * > *: 0:20
    @pin FOOL: Ben

    [Enter KING and FOOL]
    KING: Stay here.
    Fool: I go.
    [Exit]
    [Pause 1:00]
    [Enter MAID]
    MAID: Good night, my king.
    [Exeunt]

- Right: line 3 is still listed to check, as it was before, or at least the news points it out. NOTES.md says that a speaker's name in another form is warned of, and this one still makes `[Exit]` take KING off in place of the fool.
- Seen: the warning goes, and the news has only the rename. The export has nothing to check, and Ann has KING and MAID, who are meant to be on together.

### For the owner to decide
These follow NOTES.md, but could hurt.
- **Should a file that's empty or cut short count as the shop removing its times?** It does, and undo can't bring them back, whereas a missing file takes none away. With the sample open, I emptied the file and pressed `w`. All ten times were dropped before the question was asked, and Ctrl-O saved the play with none. If I pressed `e` instead, the last export was replaced, and once the file was whole again, eleven roles had other actors and my unsaved `* > *: 0:18` was gone. A file that ended at `@change * > *: 0` was exported with every change needing 0:00. Each time, the news counted the times, and I was told that the file had changed.
- **Should I be told when the shop's time is taken for another name than the one that it wrote?** I renamed KING to DUKE and FOOL to KING, and exported without saving. The export listed Ben's KING → MAID, so the shop added `@change KING > MAID: 5:00`. That was taken in as DUKE > MAID, with only "Took in 1 time from the file". The next export still gave Ben's change 0:20, with 0:40 to spare, and saving rewrote the shop's line.

### Noticed
`[Pause 45s]` can't be read, though `45s` can in a shop's time. It's warned of.
