#!/usr/bin/env python3
"""Runs the built program, $PROGRAM, on made-up shows of 40 drawings and 81 circuits, and checks that
everything gets its essential light in about a minute. The argument is how many shows to try."""
import json
import os
import random
import subprocess
import sys
import time

SEEDS = range(int(sys.argv[1]) if len(sys.argv) > 1 else 2)
MAX_SECONDS = 70


def show(rng):
    spotlights, works, labels = [], [], []
    for number in range(40):
        name, x = f"n{number}", 1 + number // 2 * 1.6
        y, lamp_y, facing = (7, 5.6, "south") if number % 2 else (0, 1.4, "north")
        work_at, label_at = [x, y, 1.5], [x + rng.uniform(0.45, 0.8), y, 1.3]
        works.append({"name": name, "at": work_at, "facing": facing, "size": [0.5, 0.4],
                      "max_lux": 50, "min_lux": 30, "essential_lux": 25})
        labels.append({"name": name, "at": label_at, "facing": facing, "size": [0.15, 0.1],
                       "max_lux": 150, "min_lux": 100, "essential_lux": 50})
        for kind, aim, lumens, beam in ("work", work_at, 300, 24), ("label", label_at, 150, 10):
            spotlights.append({"circuit": f"{kind} {name}", "at": [aim[0], lamp_y, 3.5], "aim": aim,
                               "lumens": lumens, "beam": beam})
    spotlights += [
        {"circuit": "aisle", "at": [x, 3.5, 3.5], "aim": [x, 3.5, 0], "lumens": 1200, "beam": 60}
        for x in range(1, 33, 2)
    ]
    reflectance = {"floor": 0.2, "ceiling": 0.8, "walls": 0.6}
    room = {"width": 33, "depth": 7, "height": 3.6, "reflectance": reflectance}
    aisle = {"name": "aisle", "from": [1, 3.5], "to": [32, 3.5], "width": 1.5, "min_lux": 30,
             "essential_lux": 15}
    return {"room": room, "spotlights": spotlights, "works": works, "labels": labels,
            "walkways": [aisle]}


def run_program(gallery):
    return subprocess.run([os.environ["PROGRAM"], "-"], input=json.dumps(gallery), text=True,
                          capture_output=True)


def solve(gallery):
    """Returns each work and label with the light that it gets."""
    start = time.monotonic()
    run = run_program(gallery)
    seconds = time.monotonic() - start
    print(f"{seconds:.0f} s", flush=True)
    assert run.returncode in (0, 1) and run.stderr == "" and seconds < MAX_SECONDS, run

    _, *tables, _ = run.stdout.split("\n\n")
    work_peaks, works, labels, label_peaks, aisle = (
        [float(row.split()[3]) for row in table.splitlines()[2:]] for table in tables
    )
    things = gallery["works"] + gallery["labels"]
    for thing, lux, peak in zip(things, works + labels, work_peaks + label_peaks, strict=True):
        assert thing["essential_lux"] <= lux <= peak <= thing["max_lux"], (thing, lux, peak)
    assert aisle[0] >= 30, aisle
    return list(zip(things, works + labels))


for seed in SEEDS:
    rng = random.Random(seed)
    gallery = show(rng)

    # The first answer's light can all be had at once, though by hardly any other levels.
    for thing, lux in solve(gallery):
        thing["essential_lux"] = lux
        thing["min_lux"] = max(lux, thing["min_lux"] + 5)
        thing["priority"] = rng.choice(["high", "normal", "low"])
    solve(gallery)

# Here a few labels can't have their essential light, and the search for one more is cut short. That
# mustn't leave the drawings dark, or the other labels underlit.
for seed in 1, 2:
    gallery = show(random.Random(seed))
    for label in gallery["labels"]:
        label["essential_lux"] = 75
    run = run_program(gallery)
    underlit = [line for line in run.stdout.splitlines() if " gets " in line]
    assert run.returncode == 4 and len(underlit) <= 25, run
    assert sum("below its essential" in line for line in underlit) <= 7, underlit
