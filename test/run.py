#!/usr/bin/env python3
"""Edits the sample play in the built program. Each function below is one scenario."""
import pathlib
import textwrap

from terminal import Terminal

PROJECT = pathlib.Path(__file__).parent.parent
SAMPLE = (PROJECT / "plays/dream.play").read_text()
PLAY = pathlib.Path("dream.play")
EXPORT = pathlib.Path("dream.play.plan.txt")


def readme_example():
    """README.md's example runs as shown, and the export begins as it says."""
    PLAY.write_text(SAMPLE)
    editor = Terminal(PLAY)
    editor.press("", "Uncast: none")
    editor.press("/my cue\rs", "Bram: OBERON → THESEUS: 0:40 short")
    editor.press("e", "Exported to")
    assert editor.finish("qn") == 0 and PLAY.read_text() == SAMPLE
    shown = (PROJECT / "README.md").read_text().split("its times:\n\n")[1].split("\nThe export")[0]
    assert "CASTING PLAN" in shown and EXPORT.read_text().startswith(textwrap.dedent(shown))


def cut_export_and_save():
    """A cut that's too tight is shown, exported and saved."""
    PLAY.write_text(SAMPLE)
    editor = Terminal(PLAY)
    editor.press("", "Uncast: none")
    editor.press("]]]]]" + "\x1b[B" * 3 + "s", "0:40 short")
    editor.press("e", "Exported to")
    assert editor.finish("qy") == 0
    assert "OBERON → THESEUS: 0:40 short" in EXPORT.read_text()
    saved = PLAY.read_text()
    assert "~BOTTOM: When my cue comes" in saved and "@pin OBERON: Bram" in saved
    return saved


def killed_with_work_unsaved(with_conflict):
    """If it's killed with work unsaved, the play is untouched and the work is beside it."""
    PLAY.write_text(with_conflict)
    editor = Terminal(PLAY)
    editor.press("", "Conflicts (1)")
    editor.press("X", "unsaved")
    editor.program.terminate()
    assert editor.finish() == -15
    assert PLAY.read_text() == with_conflict
    assert "~THESEUS: Now, fair Hippolyta" in pathlib.Path("dream.play.1.unsaved").read_text()


def shop_adds_times_meanwhile():
    """The shop adds times while the play is open, and save-and-quit stays open to tell of them."""
    PLAY.write_text(SAMPLE)
    editor = Terminal(PLAY)
    editor.press("", "Uncast: none")
    editor.press("x", "unsaved")
    with PLAY.open("a") as play:
        play.write("\n@change OBERON > *: 0:05\n@change THESEUS > OBERON: 99:00\n")
    editor.press("qy", "Took in 2 times")
    editor.press("e", "Exported to")
    assert editor.finish("q") == 0
    assert "needs 99:00" in EXPORT.read_text()
    saved = PLAY.read_text()
    assert "~# 1.1 Athens" in saved and "@change THESEUS > OBERON: 99:00" in saved
    return saved


def shop_saves_an_older_copy(with_cut):
    """The shop saves its older copy over her cut, so quitting asks, and Ctrl-C keeps the cut."""
    PLAY.write_text(with_cut)
    older = "@change * > MOON: 0:16\n" + with_cut.replace("~", "")
    editor = Terminal(PLAY)
    editor.press("", "Uncast")
    editor.press("Xw", "Saved")
    PLAY.write_text(older)
    editor.press("q", "Save your changes?")
    assert editor.finish("\x03") == 130
    assert PLAY.read_text() == older
    # The run that was killed has taken the first name.
    assert "~THESEUS: Now, fair Hippolyta" in pathlib.Path("dream.play.2.unsaved").read_text()


readme_example()
with_conflict = cut_export_and_save()
killed_with_work_unsaved(with_conflict)
with_cut = shop_adds_times_meanwhile()
shop_saves_an_older_copy(with_cut)
