#!/usr/bin/env python3
"""Cuts the sample play in the built program, as README.md describes."""
import pathlib
import shutil

from terminal import Terminal

shutil.copy(pathlib.Path(__file__).parent.parent / "plays/dream.play", "dream.play")
editor = Terminal("dream.play")
editor.press("", "Uncast: none")
editor.press("]]]]]" + "\x1b[B" * 3 + "s", "0:40 short")
editor.press("e", "Exported to")
assert editor.finish("qy") == 0
assert "OBERON → THESEUS: 0:40 short" in pathlib.Path("dream.play.plan.txt").read_text()
saved = pathlib.Path("dream.play").read_text()
assert "~BOTTOM: When my cue comes" in saved and "@pin OBERON: Bram" in saved

# If it's killed with work unsaved, the play is untouched and the work is beside it.
editor = Terminal("dream.play")
editor.press("", "Conflicts (1)")
editor.press("X", "unsaved")
editor.program.terminate()
assert editor.finish() == -15
assert pathlib.Path("dream.play").read_text() == saved
assert "~THESEUS: Now, fair Hippolyta" in pathlib.Path("dream.play.1.unsaved").read_text()
