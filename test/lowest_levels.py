#!/usr/bin/env python3
"""Runs the built program on a show of 16 drawings and 33 circuits that would use levels from 1 to
9%, and checks what it chooses once the lamps have lowest levels."""
import json
import os
import random
import subprocess


def show(rng):
    spotlights, works, labels = [], [], []
    for number in range(16):
        name, x = f"n{number}", 0.8 + number // 2 * 1.6
        y, lamp_y, facing = (7, 5.6, "south") if number % 2 else (0, 1.4, "north")
        work_at, label_at = [x, y, 1.5], [x + rng.uniform(0.45, 0.8), y, 1.3]
        works.append({"name": name, "at": work_at, "facing": facing, "size": [0.5, 0.4],
                      "max_lux": 50, "min_lux": 30})
        labels.append({"name": name, "at": label_at, "facing": facing, "size": [0.15, 0.1],
                       "min_lux": 100})
        for kind, aim, lumens, beam in ("work", work_at, 300, 24), ("label", label_at, 150, 10):
            spotlights.append({"circuit": f"{kind}-{name}", "at": [aim[0], lamp_y, 3.5], "aim": aim,
                               "lumens": lumens, "beam": beam})
    spotlights += [
        {"circuit": "aisle", "at": [x, 3.5, 3.5], "aim": [x, 3.5, 0], "lumens": 1200, "beam": 60}
        for x in range(1, 14, 2)
    ]
    reflectance = {"floor": 0.2, "ceiling": 0.8, "walls": 0.6}
    room = {"width": 14, "depth": 7, "height": 3.6, "reflectance": reflectance}
    aisle = {"name": "aisle", "from": [1, 3.5], "to": [13, 3.5], "width": 1.5, "min_lux": 30}
    return {"room": room, "spotlights": spotlights, "works": works, "labels": labels,
            "walkways": [aisle]}


def solve(gallery):
    """Returns the exit code, each circuit's level, and the lux on each work and then each label."""
    run = subprocess.run([os.environ["PROGRAM"], "-"], input=json.dumps(gallery), text=True,
                         capture_output=True)
    assert run.stderr == "" and "cut short" not in run.stdout, run
    dimmers, peaks, works, labels, aisle = (
        [row.split() for row in table.splitlines()[2:]] for table in run.stdout.split("\n\n")[:-1]
    )
    levels = {row[0]: int(row[2].removesuffix("%")) for row in dimmers}
    for spotlight in gallery["spotlights"]:
        assert not 0 < levels[spotlight["circuit"]] < spotlight.get("lowest_level", 0), levels
    assert all(float(row[3]) <= 50 for row in peaks) and float(aisle[0][3]) >= 30, run
    return run.returncode, levels, [float(row[3]) for row in works + labels]


rng = random.Random(1)
_, levels, _ = solve(show(random.Random(1)))
assert any(0 < level < 10 for level in levels.values()), levels

for choices in [10], [0, 5, 10, 20, 30]:
    gallery = show(random.Random(1))
    for spotlight in gallery["spotlights"]:
        spotlight["lowest_level"] = rng.choice(choices)
    _, _, reached = solve(gallery)

    # That light can all be had at once, so asking for just that has to leave nothing underlit.
    for thing, lux in zip(gallery["works"] + gallery["labels"], reached, strict=True):
        thing["min_lux"] = min(thing["min_lux"], lux)
    assert solve(gallery)[0] == 0
