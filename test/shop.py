"""Does what a costume shop would with an export."""
import pathlib
import re


def time_only_listed_changes(play):
    """Replaces the play's times with one for each change in its export, at the time under Needs."""
    listed = pathlib.Path(f"{play}.plan.txt").read_text()
    times = set()
    for row in listed[listed.index("QUICK CHANGES") :].splitlines():
        if "→" in row:
            change, _, needs, _ = re.split(r"  +", row)[-4:]
            off, on = (turn.split(" as ")[-1] for turn in change.split(" → "))
            times.add(f"@change {off} > {on}: {needs}")
    path = pathlib.Path(play)
    kept = [line for line in path.read_text().splitlines() if not line.startswith("@change")]
    path.write_text("\n".join(sorted(times) + kept))
