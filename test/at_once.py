#!/usr/bin/env python3
"""A cut shows at once in a full-length play of nineteen parts and seven actors, with limits too."""
import pathlib
import resource

from terminal import Terminal

CUTS = 40
AT_ONCE = 0.1  # seconds

# These can't all be met, so the search has to choose what to leave out.
LIMITS = """
@shortlist BOTTOM: Dev
@shortlist BOTTOM: Finn
@shortlist HELENA: Cleo
@shortlist HELENA: Esme
@shortlist HERMIA: Cleo
@shortlist HERMIA: Esme
@shortlist LYSANDER: Esme
@shortlist TITANIA: Ada
@shortlist TITANIA: Gita
@shortlist PUCK: Gita
@double HIPPOLYTA, TITANIA
@double SNUG, SNOUT
@double SNOUT, FAIRY
@apart EGEUS, PUCK
""".strip().splitlines()

sample = (pathlib.Path(__file__).parent.parent / "plays/dream.play").read_text().splitlines()
settings = [line for line in sample if line.startswith("@")]
script = [line for line in sample if not line.startswith("@")]
spent = 0
for limits in [], LIMITS:
    pathlib.Path("long.play").write_text("\n".join(settings + limits + script * 12))

    editor = Terminal("long.play")
    editor.press("", "Uncast")
    editor.press("]X" * CUTS + "w", "Saved")
    assert editor.finish("q") == 0
    assert pathlib.Path("long.play").read_text().count("~#") == CUTS

    # This goes by the processor's time, which a busy machine or a slow disk doesn't add to.
    used = resource.getrusage(resource.RUSAGE_CHILDREN)
    each = (used.ru_utime + used.ru_stime - spent) / CUTS
    spent = used.ru_utime + used.ru_stime
    print(f"{len(limits)} limits: {each * 1000:.0f} ms a cut")
    assert each < AT_ONCE
