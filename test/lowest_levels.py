#!/usr/bin/env python3
"""Runs the built program on a show of 16 drawings and 33 circuits that would use levels from 1 to
9%, and checks what it chooses once the lamps have lowest levels."""
import random

from drawing_show import random_bays, show
from program import solve


def low_show():
    return show(random_bays(random.Random(1), 16, first_x=0.8), width=14)


def solve_steadily(gallery):
    report = solve(gallery)
    assert not report.is_cut_short, report
    for spotlight in gallery["spotlights"]:
        level = report.dimmers[spotlight["circuit"]].level
        assert not 0 < level < spotlight.get("lowest_level", 0), report
    peaks = [peak.total for peak in report.work_peaks.values()]
    assert max(peaks) <= 50 and report.walkways["aisle"].total >= 30, report
    return report


report = solve_steadily(low_show())
assert any(0 < dimmer.level < 10 for dimmer in report.dimmers.values()), report

rng = random.Random(1)
for choices in [10], [0, 5, 10, 20, 30]:
    gallery = low_show()
    for spotlight in gallery["spotlights"]:
        spotlight["lowest_level"] = rng.choice(choices)
    report = solve_steadily(gallery)

    # That light can all be had at once, so asking for just that has to leave nothing underlit.
    reached = [*report.works.values(), *report.labels.values()]
    for thing, lux in zip(gallery["works"] + gallery["labels"], reached, strict=True):
        thing["min_lux"] = min(thing["min_lux"], lux.total)
    assert solve_steadily(gallery).exit_code == 0
