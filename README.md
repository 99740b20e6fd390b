# Cutting for a Small Cast

This is a full-screen play editor for a director who has fewer actors than parts. It estimates how long each actor is offstage from the words that are spoken, sets that against the costume shop's time for each change of outfit, and proposes which roles can share an actor. When you cut a speech, it shows at once any change that has become too tight. When you're done, it exports a casting plan and a quick-change list.

## Try it
The sample is an abridged *Midsummer Night's Dream*, with nineteen parts for seven actors. Build the program, and open a copy of the sample:

    stet build
    cp plays/dream.play tmp/
    cd tmp
    ./main dream.play

1. Press `/`, type `my cue` and press Enter, to find Bottom's speech.
2. Press `s` to cut it. The foot of the screen says that Bram is now 0:40 short for his change from Oberon to Theseus. Ada would be as short, so the program has moved some roles to spare her. It can't do that for Bram, since the sample *pins* both of his roles, which means that the director has settled them.
3. Press `e` to export the plan.
4. Press `q` to quit, and then `n` to discard the cut.

Now read the export:

    cat dream.play.plan.txt

It begins like this, and goes on to list each change with its scene, its line and its times:

    A Midsummer Night's Dream, abridged
    Runs about 9:05, at 140 words a minute.

    CASTING PLAN (* is pinned)
      Ada   HIPPOLYTA, HELENA, QUINCE
      Bram  THESEUS*, OBERON*
      Cleo  LYSANDER, BOTTOM
      Dev   EGEUS, STARVELING, PUCK
      Esme  PHILOSTRATE, SNOUT, TITANIA
      Finn  HERMIA, SNUG, FAIRY
      Gita  DEMETRIUS, FLUTE, COBWEB

    UNCAST ROLES
      None.

    CONFLICTS AMONG THE PINS
      Bram: OBERON → THESEUS: 0:40 short (off 0:10, needs 0:50) at line 159

The export goes to `PLAY.plan.txt` in the working folder, or to the file that `--export FILE` names. To start a new play, name a file that doesn't exist.

## What a play looks like
A play is a plain text file. The lines that begin with `@` are its settings, and the rest are its script.

    @title The Tower
    @pace 150
    @actor Ann
    @actor Ben
    @change * > *: 0:30
    @change KING <> SHEET: 1:00
    @pin KING: Ann

    # Scene 1
    [Enter KING and FOOL; yawning]
    KING: Good night,
      and bar the door.
    [Exit]
    ~FOOL: This line is struck.
    [Pause 1:00; the fool sings]
    [Enter GHOST as SHEET]
    [Exeunt]

- `@pace` is in words a minute. `@change` gives the shop's time for a change of outfit, and takes `>` for one way, `<>` for both, and `*` for any outfit. `@pin` settles who plays a role, and saving adds a `@cast` line for each role that the program has proposed.
- `#` begins a scene. `~` marks a line as *struck*, which means that it's cut from the performance but kept in the file.
- A speaker's name is in capitals, before a colon. A role wears an outfit of its own name until an entrance gives it another with `as`.
- An outfit is a kind of dress. Garments aren't counted, so nothing is said if two actors wear one outfit at once.
- Each entrance and exit has a line to itself. `[Exit]` is the last speaker, even if her speech is struck, `[Exeunt]` is everyone, and there are also `[Exit A and B]` and `[Exeunt all but A]`.
- `[Pause 1:00]` times a song, a scene change or the interval. Nothing else in square brackets takes any time.

## Screens and keys
| Screen | Keys |
|-|-|
| Any | `1` to `6` choose a screen. `u` undoes, `U` redoes, `w` saves, `e` exports, `q` quits and `?` shows the help. |
| 1 Script | `x` strikes or restores a line, `s` a speech and `X` a scene. Enter edits a line, `o` and `O` add one below and above, and `d` deletes one. `[` and `]` move by scenes, `/` and `n` find, and `P` sets the pace. |
| 2 Roles | This shows which roles can share an actor. Enter pins a role, `d` unpins it and `r` renames it. `s`, `a` and `b` add a limit on who plays it, and `x` removes one. |
| 3 Actors | `a` adds an actor, `d` removes one, and `r` recasts all but the pins. |
| 4 Changes | Enter goes to a change's line, and `t` sets the shop's time for it. |
| 5 Shop | `a` adds a time, Enter edits one, and `d` removes one. |
| 6 Problems | This lists every uncast role and why, every conflict, anything that looks misread, and all of the news. |

The foot of every screen has the uncast roles, the conflicts, the start of the news, and the first thing that's *listed to check* because it may be a slip.
- A *conflict* is something that your pins ask for and that can't be done: one actor in two roles that are onstage together, a change that's too tight or that the shop hasn't timed, or a broken limit.
- The *news* is what your last edit did: which changes it made quick or impossible, and which roles moved to another actor or lost theirs. A change is *quick* if it has under 30 seconds to spare.

Two pinned roles may work only because their actor plays a third in between. Recasting can take that role away and leave a conflict, but pinning it keeps it there.

## Limits
A pin settles a role. A limit only narrows the choice, so the program still casts as much as it can, moves as little as it can, and never lets a tight change stand.

| Key on the Roles screen | In the file | What it means |
|-|-|-|
| `s` | `@shortlist BOTTOM: Dev`, a line for each actor | The role goes only to someone on its shortlist. A role without one is open to all. |
| `a` | `@apart EGEUS, PUCK` | No actor has both. |
| `b` | `@double HIPPOLYTA, TITANIA` | The two never go to different actors, though either may be uncast. Doubles that share a role form a chain, and the same goes for all of it. |

Each key offers a list to choose from, and `x` lists the role's limits to remove one. A `+` marks the roles that have any, and the selected one's are under the table. The export lists them after the casting plan.

- Limits that can't all be met leave roles uncast, and Problems gives each actor's reason.
- A pin is kept even against a limit. If pinned roles alone break one, that's a conflict.
- A role that's cut, or isn't in the script, keeps its limits and breaks none, though it still links a chain. A name that isn't in the script is listed to check, and comes last on the Roles screen.
- A new actor is on no shortlist. You can't remove an actor who is the only one on a shortlist.

## Renaming a role
`r` on the Roles screen asks for the selected role's new name, in any case. The name changes wherever the script has it as a speaker, in an entrance or in an exit, struck lines included. Spoken words, headings, other directions, descriptions and longer names are left alone. The role keeps its actor, its pin and its limits, and one `u` takes it all back.

- The role's own outfit is renamed with it, in the shop's times and after `as`, so each change needs the time that it did. Until you close the play, the shop can time it under either name. After that, the old name is only listed to check.
- A name is refused, with the reason, if another row has it or the script wouldn't read it as one role's. So is one that an exit already has, or another outfit in the script or the shop.
- While a line has the role's name as a misread speaker, as in `Fool: I go.`, the rename is refused and gives that line, so that you can correct it first.

## Saving, and sharing the file with the shop
The shop can add its times to the play's file in any editor, even while you have the play open. It need only time the changes that the actors make, which the export lists.

Saving and exporting first *take in* the times that have changed in the file, and the news says what they do to the casting. If you both changed one, the file wins and you're told. Undo and redo leave the shop's times in place.

Nothing else is taken in. If the script, a limit or another setting has changed in the file, exporting goes ahead and says so, and saving asks first. Press Ctrl-O then to overwrite those changes, or Escape to leave the file as it is.

Quitting reads the file again, but takes nothing in and leaves it alone. If it has gone, can't be read, or differs from your play in more than the shop's own changes to times, your work is unsaved. Then `q` asks whether to save it, and Ctrl-C or a signal leaves it in `PLAY.N.unsaved` in the working folder.

## What to watch for
The program doesn't guess at a line in another form. It lists these to check:
- An entrance with a name that no speaker, entrance or exit writes wholly in capitals, as in `[Enter KING, followed by FOOL]`.
- A heading or a speech that seems to have an entrance in it, as in `# Scene 2. Enter FOOL` or `FLOURISH. ENTER FOOL.`
- A speaker's name in another form, as in `FOOL (aside): I go.` It stays listed when it's struck, since the next `[Exit]` would still take the wrong role off.
- An outfit that the shop has timed but nobody wears, even in struck lines. If GHOST only enters `as SHEET`, the shop has to time SHEET.

These can still go unnoticed, and give one actor two roles that are on together:
- An entrance that doesn't say "enter", as in `[FOOL comes in]`, or that has neither square brackets nor a name in capitals, as in `Then enter the fool`.
- Extra words that are all in capitals, as in `[Enter KING, WITH FOOL]`, or a misspelled name in capitals. Each makes a new role, so look down the Roles screen.
- Someone who's named only after a semicolon or after `as`, as in `[Enter KING; with FOOL]` or `[Enter KING as BEGGAR with FOOL]`.
- An entrance in a heading or a line of capitals whose name isn't a role's, as it no longer is once you rename that role. Such a line doesn't stop the rename. An exit there may be missed too.
- A misread speaker whose name no earlier line has as a role's, or that has neither capitals nor a colon, as in `Fool. I go.`

And these may not be what you expect:
- The times in an older, emptied or cut-short file count as the shop's changes. Saving or exporting takes them in, even over times that you had saved, and undo doesn't bring yours back. Quitting doesn't ask about them.
- A name that has passed to another role means its old outfit until you save. So after renaming KING to DUKE and FOOL to KING, save before the shop times KING.
- Cutting an entrance with `as` can change what the role wears later, since it keeps the last outfit that an unstruck entrance gave it.
- `as` dresses only the name before it. For both, write `[Enter SNOUT as FAIRY and SNUG as FAIRY]`.
- A direction in round brackets is timed as speech, so it can make a change look easier than it is. Put it in square ones.
- Restoring a scene restores its earlier cuts too.

## What's proved
The proofs start from the script as the program has read it, and end at the plan and the news that the screens are given. So a misread line can make the plan wrong, and not every such line gets a warning. These are the main things that are proved:

- **Times.** Each role is onstage at just the lines, and in just the outfits, that the unstruck lines give it. Struck lines take no time. A change gets the shop's most specific time for it, and none is guessed.
- **Casting.** Every pin is kept. Unless your pins ask for it, no actor has two roles that are onstage together or a change that's too tight or untimed, and no limit is broken. The plan has exactly the changes and conflicts of its casting.
- **Uncast roles.** The plan lists every role that's in the play and has no actor. A role is left uncast only if no actor could add it to hers.
- **Editing.** The plan always goes by the play as it now is. After an edit, an undo, a redo or taking times in, the news has each new case of an actor in two roles at once or in a change that she can't make, even if recasting has got round it. A cut alters no line's text, and a refused edit changes nothing. Undoing an edit brings back the work that it started from, apart from times that have been taken in since.
- **Renaming.** A rename is one step to undo, strikes or restores no line, and keeps the role's pin and limits.
- **The shop's times.** A time that has changed in the file is taken in, in every version that undo or redo can reach, and your other times, lines, pins and limits stay. An export is written only after that, or once the file is found to be missing, and not if its file is found to be the play's.
- **Your work.** Unless you overwrite, a save replaces a file only if it's the same as yours or has changed only in its times. `q` quits without asking only if the file has your script, pins, limits, company and pace, or the play is new and empty. Comparing two plays, and remembering what was last saved, are only tested.

Two more rules are checked each time the program needs them. A casting that still works is kept unless the new one leaves out less, and a rename is refused if it would change any role's entrances, exits or count of words.

## What's only tested
- Reading the script is tested, and so are the warnings about lines in another form. A separate model rehearses random plays, and checks every change and its times.
- The search for the fullest casting with the fewest moves is compared with trying every casting of small plays. If it stops early to keep the screen quick, that's listed to check, and many shortlists make that likelier.
- Writing a play's text, reading it back and knowing when work is unsaved are tested through disk faults, signals and random sessions with the shop. A write by another program in the very instant of a save can still be lost.
- Renames are compared with writing the same play with the new name. That a shop's time follows a renamed outfit is only tested too.
- Tests also cover what the screens and the export show, the reasons that they give, the rest of the news, which lines a speech or a scene covers, a run of several undos, and adding and removing limits.
- Speed is measured. A cut takes under 10 ms in a play of 2,500 lines and 19 parts, and a test fails at 100 ms. In a play of 20,000 lines and 150 parts, a cut takes under 0.1 s and a rename under 0.5 s.
