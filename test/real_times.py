#!/usr/bin/env python3
"""The sample's plan stands once the shop has timed just the changes that it lists."""
import pathlib
import shutil

from shop import time_only_listed_changes
from terminal import Terminal


def save_and_export(editor):
    editor.press("w", "Saved")
    editor.press("e", "Exported to")
    assert editor.finish("q") == 0
    return pathlib.Path("dream.play.plan.txt").read_text()


shutil.copy(pathlib.Path(__file__).parent.parent / "plays/dream.play", "dream.play")
editor = Terminal("dream.play")
editor.press("", "Uncast: none")
first = save_and_export(editor)

time_only_listed_changes("dream.play")
editor = Terminal("dream.play")
editor.press("", "Uncast: none")
editor.press("6", "Every role is cast")  # A move or a conflict would be listed here.
assert save_and_export(editor) == first
