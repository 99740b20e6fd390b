#!/usr/bin/env python3
"""Works on a play that's several times as large as any of Shakespeare's, and prints the times.

main() lists the scenarios. One that isn't given a play goes on from the file that the last one left.
"""
import contextlib
import pathlib
import random
import re
import sys
import time

from shop import time_only_listed_changes
from terminal import Terminal

SCENES, ROLE_COUNT, ACTOR_COUNT = map(int, sys.argv[1:] or [200, 150, 20])
CUTS = 10
CUT_SCENES = "]X" * CUTS
ROLES = [f"ROLE {n}" for n in range(ROLE_COUNT)]
ACTORS = [f"Actor {n}" for n in range(ACTOR_COUNT)]
EVERY_PAIR = [f"@change {off} > {on}: 0:59\n" for off in ROLES for on in ROLES if off != on]
PLAY = pathlib.Path("large.play")
EXPORT = pathlib.Path("large.play.plan.txt")


def random_play(rng):
    """Returns the lines of a play in which the roles with the lowest numbers are on the most."""
    lines = [f"@actor {actor}" for actor in ACTORS] + ["@change * > *: 1:00", ""]
    for scene in range(SCENES):
        present = sorted(set(rng.choices(ROLES, [1 / (n + 2) for n in range(ROLE_COUNT)], k=10)))
        lines += [f"# Scene {scene}", f"[Enter {', '.join(present)}]"]
        for _ in range(25):
            lines.append(f"{rng.choice(present)}: To be or not to be,")
            lines += ["  that is the question, is it not?"] * 3
        lines.append("[Exeunt]")
    return lines


def open_play(expected="Uncast"):
    editor = Terminal(PLAY)
    editor.press("", expected)
    return editor


@contextlib.contextmanager
def timed(label, repeats=1):
    start = time.monotonic()
    yield
    print(f"{label}: {(time.monotonic() - start) / repeats * 1000:.0f} ms")


def as_the_lead(text):
    return re.sub(r"\bROLE 0\b", "THE LEAD", text)


def cut_save_and_export(lines):
    """After some cuts, the export has each role in the casting plan, the uncast list or the cut list."""
    PLAY.write_text("\n".join(lines))
    editor = open_play()
    with timed(f"a cut in {len(lines)} lines", CUTS):
        editor.press(CUT_SCENES + "w", "Saved")
    editor.press("234566e", "Exported")
    assert editor.finish("q") == 0
    assert PLAY.read_text().count("~# Scene") == CUTS

    listed = EXPORT.read_text()
    casting = listed[: listed.index("CONFLICTS")] + listed[listed.index("ROLES THAT ARE CUT") :]
    named = {name.strip() for row in casting.splitlines() for name in row.split("  ")[-1].split(",")}
    assert {role for role in ROLES if any(role in line[7:-1].split(", ") for line in lines)} <= named
    print("search cut short:", "cut short" in listed)


def cut_with_only_real_changes_timed():
    """With only its real changes timed, most doublings depend on a role in between."""
    time_only_listed_changes(PLAY)
    editor = open_play()
    with timed("a cut with only real changes timed", CUTS):
        editor.press("]" * CUTS + CUT_SCENES + "w", "Saved")
    editor.press("2\r", "Pin ")
    editor.press("\r34566e", "Exported")
    assert editor.finish("qy") == 0
    assert PLAY.read_text().count("~# Scene") == 2 * CUTS


def take_in_every_pair():
    """The shop times every pair of roles while the play is open, and those outlast all her undos."""
    editor = open_play()
    editor.press(CUT_SCENES + "w", "Saved")
    kept = [line for line in PLAY.read_text().splitlines(True) if not line.startswith("@change")]
    PLAY.write_text("".join(EVERY_PAIR + kept))
    with timed(f"{len(EVERY_PAIR)} times taken in and exported"):
        editor.press("e", "Took in")
    editor.press("u" * CUTS + "w", "Saved")
    assert editor.finish("q") == 0
    saved = PLAY.read_text()
    assert {line for line in saved.splitlines(True) if line.startswith("@change")} == set(EVERY_PAIR)
    assert saved.count("~# Scene") == 2 * CUTS


def cut_with_many_limits(lines, rng):
    """Every role has a shortlist, a third are in chains of five, and many pairs are kept apart."""
    shortlists = {role: rng.sample(ACTORS, ACTOR_COUNT // 2) for role in ROLES}
    chains = [ROLES[n : n + 5] for n in range(ROLE_COUNT * 2 // 3, ROLE_COUNT, 5)]
    apart = {tuple(sorted(rng.sample(ROLES, 2))) for _ in range(ROLE_COUNT * 3)}
    limits = [f"@shortlist {role}: {actor}" for role in ROLES for actor in shortlists[role]]
    limits += [f"@double {role}, {other}" for chain in chains for role, other in zip(chain, chain[1:])]
    limits += [f"@apart {role}, {other}" for role, other in sorted(apart)]
    PLAY.write_text("\n".join(limits + lines))
    editor = open_play()
    with timed(f"a cut with {len(limits)} limits", CUTS):
        editor.press(CUT_SCENES + "w", "Saved")
    editor.press("2x\r", "Removed a limit")
    editor.press("u34566e", "Exported")
    editor.press("w", "Saved")
    assert editor.finish("q") == 0

    saved = PLAY.read_text().splitlines()
    assert sum(line.startswith(("@shortlist", "@double", "@apart")) for line in saved) == len(limits)
    cast = dict(line[6:].split(": ") for line in saved if line.startswith("@cast "))
    cut = EXPORT.read_text().split("ROLES THAT ARE CUT")[1].split("\n\n")[0]
    cast = {role: actor for role, actor in cast.items() if f"  {role}" not in cut.splitlines()}
    assert len(set(cast.values())) == ACTOR_COUNT
    assert all(actor in shortlists[role] for role, actor in cast.items())
    assert all(len({cast[role] for role in chain if role in cast}) <= 1 for chain in chains)
    assert not any(role in cast and cast[role] == cast.get(other) for role, other in apart)


def rename_and_undo():
    """The busiest role is renamed, which is all that changes in the file. Returns the open editor."""
    editor = open_play()
    editor.press("w", "Saved")
    before = PLAY.read_text()
    with timed("a rename"):
        editor.press("2rthe lead\r", "Renamed ROLE 0 to THE LEAD")
    editor.press("w", "Saved")
    renamed = re.sub(r"(@apart|@double) THE LEAD, (.*)", r"\1 \2, THE LEAD", as_the_lead(before))
    assert PLAY.read_text() == renamed
    editor.press("u", "Undone")
    editor.press("w", "Saved")
    assert PLAY.read_text() == before
    return editor


def take_in_under_the_old_name(editor):
    """The rename is redone, and times under the old name reach the role, before an undo and after."""
    editor.press("U1" + CUT_SCENES, "Restored")
    PLAY.write_text("".join(EVERY_PAIR) + PLAY.read_text())
    with timed(f"{len(EVERY_PAIR)} times taken in after a rename"):
        editor.press("w", "Saved")
    saved = PLAY.read_text()
    assert "ROLE 0" not in saved
    assert {as_the_lead(pair) for pair in EVERY_PAIR} <= set(saved.splitlines(True))
    editor.press("u" * (CUTS + 1), "Undone: Renamed")
    editor.press("w", "Saved")
    assert editor.finish("q") == 0
    saved = PLAY.read_text()
    assert "THE LEAD" not in saved and set(EVERY_PAIR) <= set(saved.splitlines(True))


def cut_with_lines_to_check(lines):
    """Every scene has lines to check, and nobody wears a timed outfit. Returns the open editor."""
    misread = ["[Enter ROLE 1, followed by ROLE 2]", "HARK! ENTER ROLE 3.", "Role 1 (aside): I go."]
    doubted = [each for line in lines for each in (misread + [line] if line == "[Exeunt]" else [line])]
    PLAY.write_text("\n".join(["@change * > SHEET: 5:00"] + doubted))
    editor = open_play("To check")
    with timed("a cut with lines to check", CUTS):
        editor.press(CUT_SCENES + "w", "Saved")
    editor.press("e", "Exported")
    listed = EXPORT.read_text()
    assert listed.count("this continues the last speech") == SCENES and "SHEET, which nobody" in listed
    assert listed.count("FOLLOWED BY ROLE 2 is taken") == listed.count("timed as speech") == SCENES - CUTS
    return editor


def quit_past_new_times(editor):
    """Quitting reads the file again, in which the shop has since timed every pair, and leaves it."""
    retimed = "".join(EVERY_PAIR) + PLAY.read_text()
    PLAY.write_text(retimed)
    with timed(f"quitting, past {len(EVERY_PAIR)} new times"):
        assert editor.finish("q") == 0
    assert PLAY.read_text() == retimed


def main():
    rng = random.Random(1)
    lines = random_play(rng)
    cut_save_and_export(lines)
    cut_with_only_real_changes_timed()
    take_in_every_pair()
    cut_with_many_limits(lines, rng)
    editor = rename_and_undo()
    take_in_under_the_old_name(editor)
    editor = cut_with_lines_to_check(lines)
    quit_past_new_times(editor)


main()
