#!/usr/bin/env python3
"""Runs the built program on a wing with 40 works, 40 labels and 47 circuits, and checks the report."""
import json
import os
import subprocess

WORKS, WIDTH, DEPTH = 40, 40, 12


def wing():
    reflectance = {"floor": 0.3, "ceiling": 0.8, "walls": 0.65}
    room = {"width": WIDTH, "depth": DEPTH, "height": 4, "reflectance": reflectance}
    partitions = [
        {"name": f"p{x}", "from": [x, 2.5], "to": [x + 1, 5], "height": 2.8, "reflectance": 0.6}
        for x in range(4, WIDTH, 4)
    ]
    spotlights = [
        {"circuit": f"aisle{x // 6}", "at": [x, 7, 3.9], "aim": [x, 7, 0], "lumens": 2000, "beam": 70}
        for x in range(1, WIDTH, 2)
    ]
    works, labels = [], []
    for number in range(WORKS):
        x = number // 2 * 2 + 0.8
        y, lamp_y, facing = (0, 1.5, "north") if number % 2 else (DEPTH, DEPTH - 1.5, "south")
        label_at = [x + 0.5 + number % 7 * 0.05, y, 1.3]
        works.append({"name": f"work{number}", "at": [x, y, 1.5], "facing": facing,
                      "size": [0.7, 0.6], "max_lux": 50 if number % 3 else 200})
        labels.append({"name": f"label{number}", "at": label_at, "facing": facing,
                       "size": [0.15, 0.1], "min_lux": 100})
        spotlights.append({"circuit": f"spot{number}", "at": [label_at[0], lamp_y, 3.8],
                           "aim": label_at, "lumens": 300, "beam": 12})
    aisle = {"name": "main", "from": [0.5, 7], "to": [WIDTH - 0.5, 7], "width": 2, "min_lux": 60}
    return {"room": room, "partitions": partitions, "spotlights": spotlights, "works": works,
            "labels": labels, "walkways": [aisle]}


run = subprocess.run([os.environ["PROGRAM"], "-"], input=json.dumps(wing()), text=True,
                     capture_output=True)
assert run.returncode == 1 and run.stderr == "", run

*tables, verdict = run.stdout.split("\n\n")
dimmers, works, labels, walkways = ([row.split() for row in table.splitlines()[2:]] for table in tables)
assert (len(dimmers), len(works), len(labels), len(walkways)) == (47, WORKS, WORKS, 1)
assert all(0 <= int(row[2].removesuffix("%")) <= 100 for row in dimmers)
assert all(float(row[3]) <= float(row[4]) for row in works)
assert all(abs(float(row[1]) + float(row[2]) - float(row[3])) < 0.01 for row in works + labels + walkways)

too_dim = [row[0] for row in labels + walkways if float(row[3]) < float(row[4])]
assert [line.split('"')[1] for line in verdict.splitlines()[1:]] == too_dim, verdict
assert 0 < len(too_dim) < WORKS / 2 and "main" not in too_dim, too_dim
