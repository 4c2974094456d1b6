#!/usr/bin/env python3
"""Runs the built program on made-up shows of 41 circuits, with real light. No best answer is known
for them, so each is asked in three ways, and the searches that say they finished have to agree."""
import json
import os
import random
import re
import subprocess
import sys

SEEDS = range(int(sys.argv[1]) if len(sys.argv) > 1 else 3)
KINDS = {"walkway": "walkways", "label": "labels", "work": "works"}


def show(rng):
    spotlights, works, labels = [], [], []
    for number in range(20):
        name, x = f"n{number}", 1 + number // 2 * 1.6
        y, lamp_y, facing = (7, 5.6, "south") if number % 2 else (0, 1.4, "north")
        work_at, label_at = [x, y, 1.5], [x + rng.uniform(0.45, 0.8), y, 1.3]
        works.append({"name": name, "at": work_at, "facing": facing, "size": [0.5, 0.4],
                      "max_lux": 50, "min_lux": 30})
        labels.append({"name": name, "at": label_at, "facing": facing, "size": [0.15, 0.1],
                       "min_lux": 100})
        for kind, aim, lumens, beam in ("work", work_at, 300, 24), ("label", label_at, 150, 10):
            spotlights.append({"circuit": f"{kind} {name}", "at": [aim[0], lamp_y, 3.5], "aim": aim,
                               "lumens": lumens, "beam": beam})
    spotlights += [
        {"circuit": "aisle", "at": [x, 3.5, 3.5], "aim": [x, 3.5, 0], "lumens": 1200, "beam": 60}
        for x in range(1, 17, 2)
    ]
    reflectance = {"floor": 0.2, "ceiling": 0.8, "walls": rng.uniform(0.4, 0.7)}
    room = {"width": 17, "depth": 7, "height": 3.6, "reflectance": reflectance}
    aisle = {"name": "aisle", "from": [1, 3.5], "to": [16, 3.5], "width": 1.5, "min_lux": 30}
    return {"room": room, "spotlights": spotlights, "works": works, "labels": labels,
            "walkways": [aisle]}


def solve(gallery):
    """Returns the lux of whatever is underlit, by kind and name, and the report."""
    run = subprocess.run([os.environ["PROGRAM"], "-", "--patches", "300"], text=True,
                         input=json.dumps(gallery), capture_output=True)
    found = re.findall(r'  (\w+) "(\w+)" gets (\S+)', run.stdout)
    assert run.stderr == "" and run.returncode == (1 if found else 0), run
    return {(kind, name): float(lux) for kind, name, lux in found}, run.stdout


def counts(underlit):
    return [sum(kind == each for each, _ in underlit) for kind in KINDS]


def shares(underlit):
    return sum(lux / (100 if kind == "label" else 30) for (kind, _), lux in underlit.items())


compared = 0
for seed in SEEDS:
    rng = random.Random(seed)
    gallery = show(rng)
    first, first_report = solve(gallery)

    # In another order, the search takes another path to an answer that has to be as good.
    for part in "spotlights", "works", "labels":
        rng.shuffle(gallery[part])
    second, second_report = solve(gallery)
    reports = first_report + second_report
    if "fewer underlit" not in reports:
        assert counts(first) == counts(second), (seed, first, second)
    if "cut short" not in reports and first.keys() == second.keys():
        # Each may be 0.21 lux from its best, and a reading also has stray light and is rounded.
        allowed = shares({key: 0.5 for key in first})
        assert abs(shares(first) - shares(second)) <= allowed, (seed, first, second)
        compared += 1

    # The second answer's levels show that the light which it reached can all be had at once.
    for kind, part in KINDS.items():
        for thing in gallery[part]:
            thing["min_lux"] = second.get((kind, thing["name"]), thing["min_lux"])
    third, third_report = solve(gallery)
    assert not third or "fewer underlit" in third_report, (seed, third)

# A search that always gave up would pass the rest.
assert compared > len(SEEDS) / 2, compared
