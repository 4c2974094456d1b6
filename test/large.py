#!/usr/bin/env python3
"""Runs the built program on a wing with 40 works, 40 labels and 47 circuits, and checks the report."""
from program import solve

WORKS, WIDTH, DEPTH = 40, 40, 12


def wing():
    reflectance = {"floor": 0.3, "ceiling": 0.8, "walls": 0.65}
    room = {"width": WIDTH, "depth": DEPTH, "height": 4, "reflectance": reflectance}
    partitions = [
        {"name": f"p{x}", "from": [x, 2.5], "to": [x + 1, 5], "height": 2.8, "reflectance": 0.6}
        for x in range(4, WIDTH, 4)
    ]
    spotlights = [
        {"circuit": f"aisle{x // 6}", "at": [x, 7, 3.9], "aim": [x, 7, 0], "lumens": 2000, "beam": 70}
        for x in range(1, WIDTH, 2)
    ]
    works, labels = [], []
    for number in range(WORKS):
        x = number // 2 * 2 + 0.8
        y, lamp_y, facing = (0, 1.5, "north") if number % 2 else (DEPTH, DEPTH - 1.5, "south")
        label_at = [x + 0.5 + number % 7 * 0.05, y, 1.3]
        works.append({"name": f"work{number}", "at": [x, y, 1.5], "facing": facing,
                      "size": [0.7, 0.6], "max_lux": 50 if number % 3 else 200})
        labels.append({"name": f"label{number}", "at": label_at, "facing": facing,
                       "size": [0.15, 0.1], "min_lux": 100})
        spotlights.append({"circuit": f"spot{number}", "at": [label_at[0], lamp_y, 3.8],
                           "aim": label_at, "lumens": 300, "beam": 12})
    aisle = {"name": "main", "from": [0.5, 7], "to": [WIDTH - 0.5, 7], "width": 2, "min_lux": 60}
    return {"room": room, "partitions": partitions, "spotlights": spotlights, "works": works,
            "labels": labels, "walkways": [aisle]}


report = solve(wing())
assert report.exit_code == 1, report

tables = report.dimmers, report.work_peaks, report.works, report.labels, report.label_peaks, report.walkways
assert [len(table) for table in tables] == [47, WORKS, 0, WORKS, 0, 1], report
assert all(0 <= dimmer.level <= 100 for dimmer in report.dimmers.values())
assert all(peak.total <= peak.threshold for peak in report.work_peaks.values())
for table in report.work_peaks, report.labels, report.walkways:
    assert all(abs(lux.direct + lux.reflected - lux.total) < 0.01 for lux in table.values())

too_dim = [(kind, name) for kind, table in (("label", report.labels), ("walkway", report.walkways))
           for name, lux in table.items() if lux.total < lux.threshold]
assert list(report.underlit) == too_dim and not report.is_cut_short and not report.warns, report
assert 0 < len(too_dim) < WORKS / 2 and ("walkway", "main") not in too_dim, too_dim
