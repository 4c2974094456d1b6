#!/usr/bin/env python3
"""Runs the built program on a show of 12 drawings that's lit from behind a false wall, with a circuit
for each label. Different patches misjudge it differently, but the reports have to agree."""
from program import solve


def show():
    spotlights = [
        {"circuit": "cove", "at": [x + 0.5, 0.05, 3.2], "aim": [x + 0.5, 0.05, 4], "lumens": 8700,
         "beam": 100}
        for x in range(20)
    ]
    works, labels = [], []
    for number in range(12):
        name, x = f"n{number}", 1 + number * 1.6
        label_at = [x + 0.75, 12, 1.3]
        works.append({"name": name, "at": [x, 12, 1.5], "facing": "south", "size": [0.5, 0.4],
                      "max_lux": 50})
        labels.append({"name": name, "at": label_at, "facing": "south", "size": [0.15, 0.1],
                       "min_lux": 100})
        spotlights.append({"circuit": name, "at": [label_at[0], 10.6, 3.9], "aim": label_at,
                           "lumens": 150, "beam": 10})
    reflectance = {"floor": 0.4, "ceiling": 0.8, "walls": 0.8}
    wall = {"name": "false wall", "from": [0, 0.1], "to": [20, 0.1], "reflectance": 0.8, "height": 3.7}
    aisle = {"name": "aisle", "from": [2, 9], "to": [18, 9], "width": 1.5, "min_lux": 30}
    return {"room": {"width": 20, "depth": 12, "height": 4, "reflectance": reflectance},
            "partitions": [wall], "spotlights": spotlights, "works": works, "labels": labels,
            "walkways": [aisle]}


def cove_level(patches):
    report = solve(show(), patches)
    assert report.exit_code == 0 and not report.warns, report
    return report.dimmers["cove"].level


usual, finer = cove_level(3000), cove_level(4500)
assert abs(usual - finer) <= 0.05 * usual, (usual, finer)
