#!/usr/bin/env python3
"""Runs the built program, $PROGRAM, on made-up shows of 40 drawings and 81 circuits, and checks that
everything gets its essential light in about a minute. The argument is how many shows to try."""
import random
import sys
import time
from pathlib import Path

sys.path.insert(0, str(Path(__file__).resolve().parent.parent / "test"))
from drawing_show import random_bays, show
from program import solve

SEEDS = range(int(sys.argv[1]) if len(sys.argv) > 1 else 2)
MAX_SECONDS = 70


def essential_show(rng, label_essential_lux=50):
    gallery = show(random_bays(rng, 40), width=33)
    for work in gallery["works"]:
        work["essential_lux"] = 25
    for label in gallery["labels"]:
        label.update(max_lux=150, essential_lux=label_essential_lux)
    gallery["walkways"][0]["essential_lux"] = 15
    return gallery


def solve_in_time(gallery):
    """Returns each work and label with the light that it gets."""
    start = time.monotonic()
    report = solve(gallery)
    seconds = time.monotonic() - start
    print(f"{seconds:.0f} s", flush=True)
    assert report.exit_code in (0, 1) and seconds < MAX_SECONDS, report

    things = gallery["works"] + gallery["labels"]
    reached = [lux.total for lux in [*report.works.values(), *report.labels.values()]]
    peaks = [lux.total for lux in [*report.work_peaks.values(), *report.label_peaks.values()]]
    for thing, lux, peak in zip(things, reached, peaks, strict=True):
        assert thing["essential_lux"] <= lux <= peak <= thing["max_lux"], (thing, lux, peak)
    assert report.walkways["aisle"].total >= 30, report
    return list(zip(things, reached))


for seed in SEEDS:
    rng = random.Random(seed)
    gallery = essential_show(rng)

    # The first answer's light can all be had at once, though by hardly any other levels.
    for thing, lux in solve_in_time(gallery):
        thing["essential_lux"] = lux
        thing["min_lux"] = max(lux, thing["min_lux"] + 5)
        thing["priority"] = rng.choice(["high", "normal", "low"])
    solve_in_time(gallery)

# Here a few labels can't have their essential light, and the search for one more is cut short. That
# mustn't leave the drawings dark, or the other labels underlit.
for seed in 1, 2:
    report = solve(essential_show(random.Random(seed), label_essential_lux=75))
    assert report.exit_code == 4 and len(report.underlit) <= 25, report
    assert report.verdict.count("below its essential") <= 7, report
