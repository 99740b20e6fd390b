#!/usr/bin/env python3
"""Cuts the sample play in the built program, as README.md describes."""
import pathlib
import shutil

from terminal import Terminal

shutil.copy(pathlib.Path(__file__).parent.parent / "plays/dream.play", "dream.play")
editor = Terminal("dream.play")
editor.press("", "Uncast: none")
editor.press("]]]]]" + "\x1b[B" * 3 + "s", "0:40 short")
editor.press("e", "Exported to")
assert editor.finish("qy") == 0
assert "OBERON → THESEUS: 0:40 short" in pathlib.Path("dream.play.plan.txt").read_text()
saved = pathlib.Path("dream.play").read_text()
assert "~BOTTOM: When my cue comes" in saved and "@pin OBERON: Bram" in saved

# If it's killed with work unsaved, the play is untouched and the work is beside it.
editor = Terminal("dream.play")
editor.press("", "Conflicts (1)")
editor.press("X", "unsaved")
editor.program.terminate()
assert editor.finish() == -15
assert pathlib.Path("dream.play").read_text() == saved
assert "~THESEUS: Now, fair Hippolyta" in pathlib.Path("dream.play.1.unsaved").read_text()

# The shop adds a time while the play is open, and save-and-quit stays open to tell of it.
shutil.copy(pathlib.Path(__file__).parent.parent / "plays/dream.play", "dream.play")
editor = Terminal("dream.play")
editor.press("", "Uncast: none")
editor.press("x", "unsaved")
with open("dream.play", "a") as play:
    play.write("\n@change OBERON > *: 0:05\n@change THESEUS > OBERON: 99:00\n")
editor.press("qy", "Took in 2 times")
editor.press("e", "Exported to")
assert editor.finish("q") == 0
assert "needs 99:00" in pathlib.Path("dream.play.plan.txt").read_text()
saved = pathlib.Path("dream.play").read_text()
assert "~# 1.1 Athens" in saved and "@change THESEUS > OBERON: 99:00" in saved

# The shop saves its older copy over her cut, so quitting asks, and Ctrl-C keeps the cut.
older = "@change * > MOON: 0:16\n" + saved.replace("~", "")
editor = Terminal("dream.play")
editor.press("", "Uncast")
editor.press("Xw", "Saved")
pathlib.Path("dream.play").write_text(older)
editor.press("q", "Save your changes?")
assert editor.finish("\x03") == 130
assert pathlib.Path("dream.play").read_text() == older
assert "~THESEUS: Now, fair Hippolyta" in pathlib.Path("dream.play.2.unsaved").read_text()
