#!/usr/bin/env python3
"""A cut shows at once in a full-length play of nineteen parts and seven actors."""
import pathlib
import resource

from terminal import Terminal

CUTS = 40
AT_ONCE = 0.1  # seconds

sample = (pathlib.Path(__file__).parent.parent / "plays/dream.play").read_text().splitlines()
settings = [line for line in sample if line.startswith("@")]
script = [line for line in sample if not line.startswith("@")]
pathlib.Path("long.play").write_text("\n".join(settings + script * 12))

editor = Terminal("long.play")
editor.press("", "Uncast")
editor.press("]X" * CUTS + "w", "Saved")
assert editor.finish("q") == 0
assert pathlib.Path("long.play").read_text().count("~#") == CUTS

# This goes by the processor's time, which a busy machine or a slow disk doesn't add to.
used = resource.getrusage(resource.RUSAGE_CHILDREN)
each = (used.ru_utime + used.ru_stime) / CUTS
print(f"{each * 1000:.0f} ms a cut")
assert each < AT_ONCE
