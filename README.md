# Cutting for a Small Cast

A full-screen play editor that shows which roles one actor can share as lines are cut. It times each actor's stretches offstage from the words spoken, sets them against the costume shop's times, proposes a casting, and exports that with a quick-change list.

    stet build
    cp plays/dream.play tmp/
    tmp/main tmp/dream.play

That's an abridged *Midsummer Night's Dream*, with nineteen parts for seven actors. Press `/`, type `my cue`, press Enter, and then press `s` to cut Bottom's speech. Bram is now 0:40 short for his change from Oberon to Theseus. `u` takes the cut back.

`e` exports to `dream.play.plan.txt` in the working folder, or to the file that `--export FILE` names. To start a new play, name a file that doesn't exist.

## Keys
| Screen | Keys |
|-|-|
| Any | `1` to `6` choose a screen, `u` undo, `U` redo, `w` save, `e` export, `q` quit, `?` help |
| 1 Script | `x` strike or restore a line, `s` a speech, `X` a scene. Enter edits, `o` and `O` add below and above, `d` deletes. `[` and `]` go by scenes, `/` and `n` find, `P` sets the pace |
| 2 Roles | Shows which roles can share an actor. Enter pins, `d` unpins, `r` renames. `s` shortlists an actor, `a` keeps apart, `b` doubles, `x` removes a limit |
| 3 Actors | `a` add, `d` remove, `r` recast all but the pins |
| 4 Changes | Enter goes to the line, `t` sets the shop's time |
| 5 Shop | `a` add a time, Enter edit, `d` remove |
| 6 Problems | Every uncast role and why, every conflict, and anything that looks misread |

The foot of every screen has what the last edit did, the uncast roles and the conflicts.

Two pinned roles may work only because their actor plays a third in between. Recasting can take that role away and leave a conflict, but pinning it keeps it there.

## Renaming a role
`r` on the Roles screen asks for the selected role's new name, in any case. The name changes wherever the script has it as a speaker, in an entrance or in an exit, struck lines included. Spoken words, headings, other directions, descriptions and longer names are left alone. The role keeps its actor, its pin and its limits, and one `u` takes it all back.

- The role's own outfit is renamed with it, in the shop's times and after `as`, so each change needs the time that it did. Until you close the play, the shop can time it under either name. After that, the old name is only listed to check.
- A name is refused, with the reason, if another row has it or the script wouldn't read it as one role's. So is one that an exit already has, or another outfit in the script or the shop.
- While a line has the role's name as a misread speaker, as in `Fool: I go.`, the rename is refused and gives that line, so that you can correct it first.

## Limits
A pin settles a role. A limit only narrows the choice, so the program still casts as much as it can, moves as little as it can, and never lets a tight change stand.

| Key on the Roles screen | In the file | What it means |
|-|-|-|
| `s` | `@shortlist BOTTOM: Dev`, a line for each actor | The role goes only to someone on its shortlist. A role without one is open to all |
| `a` | `@apart EGEUS, PUCK` | No actor has both |
| `b` | `@double HIPPOLYTA, TITANIA` | The two never go to different actors, though either may be uncast. Doubles that share a role form a chain, and the same goes for all of it |

Each key offers a list to choose from, and `x` lists the role's limits to remove one. A `+` marks the roles that have any, and the selected one's are under the table. The export lists them after the casting plan.

- Limits that can't all be met leave roles uncast, and Problems gives each actor's reason.
- A pin is kept even against a limit. If pinned roles alone break one, that's a conflict.
- A role that's cut, or isn't in the script, keeps its limits and breaks none, though it still links a chain. A name that isn't in the script is listed to check, and comes last on the Roles screen.
- A new actor is on no shortlist. You can't remove an actor who is the only one on a shortlist.

## The play's file
It's plain text, so the shop can add its times in any editor. It need only time the changes that the actors make, which the export lists.

It can do that while you have the play open. Saving and exporting first take in the times that have changed in the file, and the news says what they do to the casting. If you both changed one, the file wins and you're told. Undo and redo leave the shop's times in place. Nothing else is taken in, so if the script, a limit or another setting has changed, exporting says so and saving asks first.

Quitting goes by the file as it is then, and takes nothing in. If it has gone, can't be read, or differs from your play in more than the shop's own changes to times, your work is unsaved. Then `q` asks, and Ctrl-C or a signal leaves it in `PLAY.N.unsaved` in the working folder.

    @title The Tower
    @pace 150
    @actor Ann
    @actor Ben
    @change * > *: 0:30
    @change KING <> SHEET: 1:00
    @pin KING: Ann

    # Scene 1
    [Enter KING and FOOL; yawning]
    KING: Good night,
      and bar the door.
    [Exit]
    ~FOOL: This line is struck.
    [Pause 1:00; the fool sings]
    [Enter GHOST as SHEET]
    [Exeunt]

- `@pace` is in words a minute. `@change` takes `>` for one way, `<>` for both, and `*` for any outfit. Saving adds a `@cast` line for each role that the program has proposed.
- A speaker's name is in capitals, before a colon. A role wears an outfit of its own name until an entrance gives it another with `as`.
- An outfit is a kind of dress. Garments aren't counted, so nothing is said if two actors wear one outfit at once.
- Each entrance and exit has a line to itself. `[Exit]` is the last speaker, `[Exeunt]` is everyone, and there are also `[Exit A and B]` and `[Exeunt all but A]`.
- `[Pause 1:00]` times a song, a scene change or the interval. Nothing else in square brackets takes any time.

## What to watch for
The program doesn't guess at a line in another form. It lists these to check:
- An entrance with a name that no speaker, entrance or exit writes wholly in capitals, as in `[Enter KING, followed by FOOL]`.
- A heading or a speech that seems to have an entrance in it, as in `# Scene 2. Enter FOOL` or `FLOURISH. ENTER FOOL.`
- A speaker's name in another form, as in `FOOL (aside): I go.` It stays listed when it's struck, since the next `[Exit]` would still take the wrong role off.
- An outfit that the shop has timed but nobody wears, even in struck lines. If GHOST only enters `as SHEET`, the shop has to time SHEET.

These can still go unnoticed, and give one actor two roles that are on together:
- An entrance that doesn't say "enter", as in `[FOOL comes in]`, or that has neither square brackets nor a name in capitals, as in `Then enter the fool`.
- Extra words that are all in capitals, as in `[Enter KING, WITH FOOL]`, or a misspelled name in capitals. Each makes a new role, so look down the Roles screen.
- Someone who's named only after a semicolon or after `as`, as in `[Enter KING; with FOOL]` or `[Enter KING as BEGGAR with FOOL]`.
- An entrance in a heading or a line of capitals whose name isn't a role's, as it no longer is once you rename that role. An exit there may be missed too.
- A misread speaker whose name no earlier line has as a role's, or that has neither capitals nor a colon, as in `Fool. I go.`

And these may not be what you expect:
- The times in an older, emptied or cut-short file count as the shop's changes. Saving or exporting takes them in, even over times that you had saved, and undo doesn't bring yours back. Quitting doesn't ask about them.
- A name that has passed to another role means its old outfit until you save. So after renaming KING to DUKE and FOOL to KING, save before the shop times KING.
- Cutting an entrance with `as` can change what the role wears later, since it keeps the last outfit that an unstruck entrance gave it.
- `as` dresses only the name before it. For both, write `[Enter SNOUT as FAIRY and SNUG as FAIRY]`.
- A direction in round brackets is timed as speech, so it can make a change look easier than it is. Put it in square ones.
- Restoring a scene restores its earlier cuts too.

## What's proved
The proofs start from the script as the program has read it, and end at the plan and the news that the screens are given. So a misread line can make the plan wrong, and not every such line gets a warning.

**The stage and the times**
- The plan's roles are the names in the script, each once. A role is onstage at just the lines where its unstruck entrances, words and exits put it, in the outfit that it was last given. Its words are those of its unstruck lines.
- The time between two lines is that of the unstruck lines between them, rounded down, so struck lines give none.
- A change into another outfit gets the shop's time for that pair, or else the longer of `FROM > *` and `* > TO`, or else `* > *`. It's untimed only if the shop has none of those.
- An outfit that the shop has timed is among the plan's unworn ones just if nobody is onstage in it, either as the script is cut or with every line restored. Showing those as things to check is only tested.

**The casting**
- No actor has two roles that are onstage together, or a change from one appearance to her next that's shorter than the shop's time or has none, unless both ends of it are pinned.
- No proposed role goes to an actor who isn't on its shortlist. Unless both are pinned, two roles that are kept apart don't share an actor, and two of a chain don't have different ones. Roles that are cut don't count.
- A role is left uncast only if each actor, on adding it to her roles, would really have such a meeting or change, or would break a limit.
- The plan's list of uncast roles has exactly the roles that are in the play and have no actor.
- Every pinned role has its pinned actor, and cutting, recasting or removing an actor never alters a pin.
- A standing casting that works and keeps the limits is kept, unless the new one leaves out less. The search isn't proved to do that, so its answer is checked on every call, and set aside if it doesn't.
- The plan's list of changes has exactly the changes of outfit and the meetings that the actors have, each once, with the clock's time and the shop's. The meetings, and the changes that are too tight or untimed, are its conflicts.
- The plan's other conflicts are exactly the limits that the casting breaks, and the pins alone break each of those.

**Editing**
- The plan always goes by the present script, pace, shop's times, company, limits and pins, and its casting is the one that a save is given.
- After an edit, an undo, a redo or taking times in, the news has each new conflict, and has conflicts first. That includes one that recasting has got round. On opening, every conflict is new.
- A conflict counts as old only if that actor already had it with the same times, at the same line or as many lines away as the edit added or removed. A broken limit counts as old if the same roles and actors already broke one, though matching those up is only tested.
- Removing an actor takes her off each shortlist, drops no other limit, and opens no role to anyone who was left off its shortlist.
- A cut alters no line's text, and an edit that's refused changes nothing. Undoing an edit brings back the lines, pins, limits, company, pace and shop's times that it started from, apart from times that have been taken in since.
- A rename is one step to undo, and one that's refused changes nothing. It strikes or restores no line, and the role keeps its pin and its limits. None of the shop's times is lost, but that they follow the role's outfit to its new name is only tested.
- After a rename, each role has as many words at each line, and comes and goes at the same lines. That's checked on every rename, which is refused if a line differs.
- Taking times in gives each pair of outfits the file's time, or none, if that has changed in the file, and leaves every other pair as you had it. The same goes for each version that undo or redo can reach. It adds or drops no version, and alters no line, pin or limit. If no time has changed, neither does the play or the news.
- After a rename, the file may time one pair under two names. If either has just been written, the pair gets one of the file's times, and no shorter than what was just written. Which outfit a name means, and that removing one of the two times leaves the other, are only tested.

**Files**
- An export is written only after the play's file has been read and its times taken in, or it's found to be missing.
- A save keeps your lines, pins, limits, company and pace, along with the times that it has taken in from the file that it replaces. Putting them into the file's text is only tested, and so is remembering what was saved, to compare the file with next time.
- Unless you overwrite, a save replaces a file only if it reads as a play, and is the same as yours or has changed only in its times. Telling whether anything else has changed is only tested.
- `q` quits without asking only if the file has just been read and has your script, pins, limits, company and pace, or the play is new and empty. Reading it then takes nothing in. Comparing the two plays is only tested. So is asking about your own unsaved times, not asking needlessly, and that Ctrl-C and signals go by the same check.
- A save quits only once the play's file has been written. The export isn't written if its file is found to be the play's or to have its path, and keeping unsaved work replaces no file.

## What's only tested
- Reading the file, with any line ends, what each line means, and counting its words. Random plays are rehearsed by a separate model, which checks every change and its times.
- The warnings for an entrance or a speaker's name in another form. They go by its look, and are tested on a list of such forms, and on random words and spellings around a name. Random cuts and renames have to leave a misread speaker listed.
- That the search finds the fullest casting with the fewest moves. It's compared with rehearsing every casting of small plays, with and without limits. If it stops early to keep the screen quick, that's listed to check, and many shortlists make that likelier.
- Which limit, meeting or change is given as the reason against an actor, and which roles are said to share one.
- Adding and removing a limit, reading one from the file, when removing an actor is refused, and listing the names that aren't in the script.
- That a rename gives the role the name that you typed, and leaves the rest of each line as it was written, spoken words included. Also which names are refused, that nobody moves, and that no change gets another time. Random plays are compared with the same play written with the new name.
- The wording of the news, that it has nothing stale, and its notices of quick changes. Those are compared with the rehearsal after random cuts, undos, redos and recasting. Its notices of moves have examples.
- Which lines a speech or a scene covers, that a struck line stays struck when it's edited, the other warnings, and a run of several undos.
- What the screens and the export show.
- That a saved play reads back the same, that work is called unsaved just when the file lacks it, and saving through disk faults, signals and someone else's edits. Quitting is tried at each step of random sessions in which the file is deleted, spoiled, retimed or replaced.
- The count of times taken in, the notices of those that you disagreed on, staying open after save-and-quit, and whole sessions with the shop. Random runs of edits, renames, undos, redos, saves, exports and changes to the file are compared with a separate model. A write by another program in the very instant of a save can still be lost.
- Speed. A cut takes under 10 ms in a play of 2,500 lines and 19 parts, with or without limits, where a test fails at 100 ms. It takes about 75 ms in one of 20,000 lines and 150 parts, even with 2,000 limits, and a rename there takes about 0.3 s.
