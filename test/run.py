#!/usr/bin/env python3
"""Cuts the sample play in the built program, as README.md describes."""
import pathlib
import shutil

from terminal import Terminal

shutil.copy(pathlib.Path(__file__).parent.parent / "plays/dream.play", "dream.play")
editor = Terminal("dream.play")
editor.press("", "Uncast: none")
editor.press("]]]]]" + "\x1b[B" * 3 + "s", "0:40 short")
assert editor.finish("q") == 0
