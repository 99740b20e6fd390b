#!/usr/bin/env python3
"""Cuts, saves and exports a play that's several times as large as any of Shakespeare's."""
import pathlib
import random
import re
import sys
import time

from shop import time_only_listed_changes
from terminal import Terminal

SCENES, ROLES, ACTORS = map(int, sys.argv[1:] or [200, 150, 20])
CUTS = 10

rng = random.Random(1)
roles = [f"ROLE {n}" for n in range(ROLES)]
lines = [f"@actor Actor {n}" for n in range(ACTORS)] + ["@change * > *: 1:00", ""]
for scene in range(SCENES):
    present = list(set(rng.choices(roles, [1 / (n + 2) for n in range(ROLES)], k=10)))
    present.sort()
    lines += [f"# Scene {scene}", f"[Enter {', '.join(present)}]"]
    for _ in range(25):
        lines += [f"{rng.choice(present)}: To be or not to be,"] + ["  that is the question, is it not?"] * 3
    lines.append("[Exeunt]")
pathlib.Path("large.play").write_text("\n".join(lines))

editor = Terminal("large.play")
editor.press("", "Uncast")
start = time.monotonic()
editor.press("]X" * CUTS + "w", "Saved")
print(f"{len(lines)} lines: {(time.monotonic() - start) / CUTS * 1000:.0f} ms a cut")
editor.press("234566e", "Exported")
assert editor.finish("q") == 0
assert pathlib.Path("large.play").read_text().count("~# Scene") == CUTS

# Each role is in the casting plan, the uncast list or the cut list.
listed = pathlib.Path("large.play.plan.txt").read_text()
casting = listed[: listed.index("CONFLICTS")] + listed[listed.index("ROLES THAT ARE CUT") :]
named = {name.strip() for row in casting.splitlines() for name in row.split("  ")[-1].split(",")}
assert {role for role in roles if any(role in line[7:-1].split(", ") for line in lines)} <= named
print("search cut short:", "cut short" in listed)

# With only its real changes timed, most doublings depend on a role in between.
time_only_listed_changes("large.play")
editor = Terminal("large.play")
editor.press("", "Uncast")
start = time.monotonic()
editor.press("]" * CUTS + "]X" * CUTS + "w", "Saved")
print(f"only real changes timed: {(time.monotonic() - start) / CUTS * 1000:.0f} ms a cut")
editor.press("2\r", "Pin ")
editor.press("\r34566e", "Exported")
assert editor.finish("qy") == 0
assert pathlib.Path("large.play").read_text().count("~# Scene") == 2 * CUTS

# The shop times every pair of roles while the play is open, and those outlast all her undos.
editor = Terminal("large.play")
editor.press("", "Uncast")
editor.press("]X" * CUTS + "w", "Saved")
pairs = [f"@change {off} > {on}: 0:59\n" for off in roles for on in roles if off != on]
kept = [line for line in pathlib.Path("large.play").read_text().splitlines(True) if line[:7] != "@change"]
pathlib.Path("large.play").write_text("".join(pairs + kept))
start = time.monotonic()
editor.press("e", "Took in")
print(f"{len(pairs)} times taken in and exported: {(time.monotonic() - start) * 1000:.0f} ms")
editor.press("u" * CUTS + "w", "Saved")
assert editor.finish("q") == 0
saved = pathlib.Path("large.play").read_text()
assert {line for line in saved.splitlines(True) if line[:7] == "@change"} == set(pairs)
assert saved.count("~# Scene") == 2 * CUTS

# Every role has a shortlist, a third are in chains of five, and many pairs are kept apart.
shortlists = {role: rng.sample([f"Actor {n}" for n in range(ACTORS)], ACTORS // 2) for role in roles}
chains = [roles[n : n + 5] for n in range(ROLES * 2 // 3, ROLES, 5)]
apart = {tuple(sorted(rng.sample(roles, 2))) for _ in range(ROLES * 3)}
limits = [f"@shortlist {role}: {actor}" for role in roles for actor in shortlists[role]]
limits += [f"@double {role}, {other}" for chain in chains for role, other in zip(chain, chain[1:])]
limits += [f"@apart {role}, {other}" for role, other in sorted(apart)]
pathlib.Path("large.play").write_text("\n".join(limits + lines))
editor = Terminal("large.play")
editor.press("", "Uncast")
start = time.monotonic()
editor.press("]X" * CUTS + "w", "Saved")
print(f"{len(limits)} limits: {(time.monotonic() - start) / CUTS * 1000:.0f} ms a cut")
editor.press("2x\r", "Removed a limit")
editor.press("u34566e", "Exported")
editor.press("w", "Saved")
assert editor.finish("q") == 0
saved = pathlib.Path("large.play").read_text().splitlines()
assert sum(line.startswith(("@shortlist", "@double", "@apart")) for line in saved) == len(limits)
cast = dict(line[6:].split(": ") for line in saved if line.startswith("@cast "))
cut = pathlib.Path("large.play.plan.txt").read_text().split("ROLES THAT ARE CUT")[1].split("\n\n")[0]
cast = {role: actor for role, actor in cast.items() if f"  {role}" not in cut.splitlines()}
assert len(set(cast.values())) == ACTORS and all(actor in shortlists[role] for role, actor in cast.items())
assert all(len({cast[role] for role in chain if role in cast}) <= 1 for chain in chains)
assert not any(role in cast and cast[role] == cast.get(other) for role, other in apart)

# The busiest role is renamed, which is all that changes in the file.
editor = Terminal("large.play")
editor.press("", "Uncast")
editor.press("w", "Saved")
before = pathlib.Path("large.play").read_text()
start = time.monotonic()
editor.press("2rthe lead\r", "Renamed ROLE 0 to THE LEAD")
print(f"renamed: {(time.monotonic() - start) * 1000:.0f} ms")
editor.press("w", "Saved")
renamed = re.sub(r"\bROLE 0\b", "THE LEAD", before)
renamed = re.sub(r"(@apart|@double) THE LEAD, (.*)", r"\1 \2, THE LEAD", renamed)
assert pathlib.Path("large.play").read_text() == renamed
editor.press("u", "Undone")
editor.press("w", "Saved")
assert pathlib.Path("large.play").read_text() == before

# The shop times all its changes under the old name, and those reach it, before an undo and after.
editor.press("U1" + "]X" * CUTS, "Restored")
pathlib.Path("large.play").write_text("".join(pairs) + before)
start = time.monotonic()
editor.press("w", "Saved")
print(f"{len(pairs)} times taken in after a rename: {(time.monotonic() - start) * 1000:.0f} ms")
saved = pathlib.Path("large.play").read_text()
assert "ROLE 0" not in saved
assert {re.sub(r"\bROLE 0\b", "THE LEAD", pair) for pair in pairs} <= set(saved.splitlines(True))
editor.press("u" * (CUTS + 1), "Undone: Renamed")
editor.press("w", "Saved")
assert editor.finish("q") == 0
saved = pathlib.Path("large.play").read_text()
assert "THE LEAD" not in saved and set(pairs) <= set(saved.splitlines(True))

# Every scene has lines to check, and the shop has timed an outfit that nobody wears.
misread = ["[Enter ROLE 1, followed by ROLE 2]", "HARK! ENTER ROLE 3.", "Role 1 (aside): I go."]
doubted = [each for line in lines for each in (misread + [line] if line == "[Exeunt]" else [line])]
pathlib.Path("large.play").write_text("\n".join(["@change * > SHEET: 5:00"] + doubted))
editor = Terminal("large.play")
editor.press("", "To check")
start = time.monotonic()
editor.press("]X" * CUTS + "w", "Saved")
print(f"with lines to check: {(time.monotonic() - start) / CUTS * 1000:.0f} ms a cut")
editor.press("e", "Exported")
listed = pathlib.Path("large.play.plan.txt").read_text()
assert listed.count("this continues the last speech") == SCENES and "SHEET, which nobody" in listed
assert listed.count("FOLLOWED BY ROLE 2 is taken") == listed.count("timed as speech") == SCENES - CUTS

# Quitting reads the file again, in which the shop has since timed every pair.
timed = "".join(pairs) + pathlib.Path("large.play").read_text()
pathlib.Path("large.play").write_text(timed)
start = time.monotonic()
assert editor.finish("q") == 0
print(f"quit, past {len(pairs)} new times: {(time.monotonic() - start) * 1000:.0f} ms")
assert pathlib.Path("large.play").read_text() == timed
