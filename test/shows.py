#!/usr/bin/env python3
"""Runs the built program on two shows of 20 drawings and 41 circuits, in which some labels are too
near their drawings, and checks how much light those labels get."""
from drawing_show import Bay, set_minimums, show
from program import solve

NAMES = [f"{wall}{number}" for wall in "NS" for number in range(1, 11)]


def underlit(label_offsets_cm, minimums):
    """Returns the lux of the underlit labels and of the underlit works, by name."""
    bays = []
    for name, offset in zip(NAMES, label_offsets_cm):
        x = round(1.6 * int(name[1:]) - 0.6, 2)
        bays.append(Bay(name, name[0] == "N", x, round(x + offset / 100, 2)))
    gallery = show(bays, width=17)
    set_minimums(gallery, minimums)

    report = solve(gallery)
    peaks = [peak.total for peak in report.work_peaks.values()]
    assert len(peaks) == len(NAMES) and max(peaks) <= 50, report
    assert not report.underlit_of("walkway") and not report.is_cut_short, report
    return report.underlit_of("label"), report.underlit_of("work")


first = [61, 69, 74, 54, 68, 66, 65, 48, 46, 57, 67, 53, 60, 55, 70, 73, 57, 75, 47, 69]
labels, works = underlit(first, {})
assert len(labels) <= 3 and len(works) <= 3, (labels, works)
assert labels["N8"] >= 45, labels

reachable = {("label", "N8"): 60, ("label", "N9"): 54.8, ("label", "S9"): 26.8,
             ("work", "N4"): 11.2, ("work", "S2"): 11.0, ("work", "S4"): 11.1}
assert underlit(first, reachable) == ({}, {})

second = [59, 65, 65, 49, 45, 56, 53, 69, 66, 63, 62, 65, 49, 58, 50, 72, 47, 70, 47, 66]
crowded = ["N4", "N5", "S3", "S5", "S7"]
labels, works = underlit(second, {})
assert len(labels) <= 6 and len(works) <= 2, (labels, works)
assert all(labels[name] >= 45 for name in crowded), labels

reachable = {("label", "S9"): 27.0, ("work", "N6"): 10.2, ("work", "N7"): 10.7}
reachable.update({("label", name): 55 for name in crowded})
assert underlit(second, reachable) == ({}, {})
