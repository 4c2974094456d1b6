#!/usr/bin/env python3
"""Runs the built program on two shows of 20 drawings and 41 circuits, in which some labels are too
near their drawings, and checks how much light those labels get."""
import json
import os
import re
import subprocess

NAMES = [f"{wall}{number}" for wall in "NS" for number in range(1, 11)]


def show(label_offsets_cm, minimums):
    spotlights, works, labels = [], [], []
    for name, offset in zip(NAMES, label_offsets_cm):
        y, lamp_y, facing = (7, 5.6, "south") if name[0] == "N" else (0, 1.4, "north")
        x = round(1.6 * int(name[1:]) - 0.6, 2)
        work_at, label_at = [x, y, 1.5], [round(x + offset / 100, 2), y, 1.3]
        works.append({"name": name, "at": work_at, "facing": facing, "size": [0.5, 0.4],
                      "max_lux": 50, "min_lux": minimums.get(f"work {name}", 30)})
        labels.append({"name": name, "at": label_at, "facing": facing, "size": [0.15, 0.1],
                       "min_lux": minimums.get(f"label {name}", 100)})
        spotlights.append({"circuit": f"work {name}", "at": [x, lamp_y, 3.5], "aim": work_at,
                           "lumens": 300, "beam": 24})
        spotlights.append({"circuit": f"label {name}", "at": [label_at[0], lamp_y, 3.5],
                           "aim": label_at, "lumens": 150, "beam": 10})
    spotlights += [
        {"circuit": "aisle", "at": [x, 3.5, 3.5], "aim": [x, 3.5, 0], "lumens": 1200, "beam": 60}
        for x in range(1, 17, 2)
    ]
    reflectance = {"floor": 0.2, "ceiling": 0.8, "walls": 0.6}
    room = {"width": 17, "depth": 7, "height": 3.6, "reflectance": reflectance}
    aisle = {"name": "aisle", "from": [1, 3.5], "to": [16, 3.5], "width": 1.5, "min_lux": 30}
    return {"room": room, "spotlights": spotlights, "works": works, "labels": labels,
            "walkways": [aisle]}


def underlit(gallery):
    """Returns the lux of the underlit labels and of the underlit works, by name."""
    run = subprocess.run([os.environ["PROGRAM"], "-"], input=json.dumps(gallery), text=True,
                         capture_output=True)
    assert run.stderr == "", run
    _, work_table, *_, verdict = run.stdout.split("\n\n")
    totals = [float(row.split()[3]) for row in work_table.splitlines()[2:]]
    assert len(totals) == len(NAMES) and max(totals) <= 50, work_table
    assert "walkway" not in verdict and "cut short" not in verdict, verdict

    labels, works = (
        {name: float(lux) for name, lux in re.findall(kind + r' "(\w+)" gets (\S+)', verdict)}
        for kind in ("label", "work")
    )
    assert run.returncode == (1 if labels or works else 0), run
    return labels, works


first = [61, 69, 74, 54, 68, 66, 65, 48, 46, 57, 67, 53, 60, 55, 70, 73, 57, 75, 47, 69]
labels, works = underlit(show(first, {}))
assert len(labels) <= 3 and len(works) <= 3, (labels, works)
assert labels["N8"] >= 45, labels

reachable = {"label N8": 60, "label N9": 54.8, "label S9": 26.8,
             "work N4": 11.2, "work S2": 11.0, "work S4": 11.1}
assert underlit(show(first, reachable)) == ({}, {})

second = [59, 65, 65, 49, 45, 56, 53, 69, 66, 63, 62, 65, 49, 58, 50, 72, 47, 70, 47, 66]
crowded = ["N4", "N5", "S3", "S5", "S7"]
labels, works = underlit(show(second, {}))
assert len(labels) <= 6 and len(works) <= 2, (labels, works)
assert all(labels[name] >= 45 for name in crowded), labels

reachable = {"label S9": 27.0, "work N6": 10.2, "work N7": 10.7}
reachable.update({f"label {name}": 55 for name in crowded})
assert underlit(show(second, reachable)) == ({}, {})
