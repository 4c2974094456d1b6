#!/usr/bin/env python3
"""Runs the built program on a show of 16 drawings with weak aisle lamps, and checks that asking for
more light on the aisle never gives it less, and that the search finishes."""
import json
import os
import re
import subprocess


def show(aisle_lux):
    spotlights, works, labels = [], [], []
    for number in range(16):
        name, x = f"n{number}", 1 + number // 2 * 1.6
        y, lamp_y, facing = (7, 5.6, "south") if number % 2 else (0, 1.4, "north")
        work_at, label_at = [x, y, 1.5], [x + 0.45 + number * 7 % 16 * 0.02, y, 1.3]
        works.append({"name": name, "at": work_at, "facing": facing, "size": [0.5, 0.4],
                      "max_lux": 50, "min_lux": 30})
        labels.append({"name": name, "at": label_at, "facing": facing, "size": [0.15, 0.1],
                       "min_lux": 100})
        for kind, aim, lumens, beam in ("work", work_at, 300, 24), ("label", label_at, 150, 10):
            spotlights.append({"circuit": f"{kind} {name}", "at": [aim[0], lamp_y, 3.5], "aim": aim,
                               "lumens": lumens, "beam": beam})
    spotlights += [
        {"circuit": "aisle", "at": [x, 3.5, 3.5], "aim": [x, 3.5, 0], "lumens": 230, "beam": 90}
        for x in range(1, 14, 2)
    ]
    reflectance = {"floor": 0.2, "ceiling": 0.8, "walls": 0.6}
    room = {"width": 14, "depth": 7, "height": 3.6, "reflectance": reflectance}
    aisle = {"name": "aisle", "from": [1, 3.5], "to": [13, 3.5], "width": 1.5, "min_lux": aisle_lux}
    return {"room": room, "spotlights": spotlights, "works": works, "labels": labels,
            "walkways": [aisle]}


def solve(gallery):
    run = subprocess.run([os.environ["PROGRAM"], "-", "--patches", "300"], text=True,
                         input=json.dumps(gallery), capture_output=True)
    assert run.returncode in (0, 1) and run.stderr == "" and "cut short" not in run.stdout, run
    return run.stdout


def aisle(lux):
    """Returns the level of the aisle's circuit, and the aisle's light."""
    report = solve(show(lux))
    dimmer, walkway = (row.split() for row in re.findall(r"^aisle .*", report, re.MULTILINE))
    return dimmer[2], float(walkway[3])


_, reached = aisle(18)
assert reached >= 18, reached
for too_much in 30, 1000:
    level, lux = aisle(too_much)
    assert level == "100%" and reached <= lux < too_much, (too_much, level, lux)

# In six stretches with a circuit for each lamp, some can reach their minimums and some can't.
gallery = show(0)
lamps = [lamp for lamp in gallery["spotlights"] if lamp["circuit"] == "aisle"]
for number, lamp in enumerate(lamps):
    lamp["circuit"] = f"floor{number}"
gallery["walkways"] = [
    {"name": f"from{x}", "from": [x, 3.5], "to": [x + 2, 3.5], "width": 1.5, "min_lux": lux}
    for x, lux in zip(range(1, 13, 2), [36, 21, 37, 22, 33, 30])
]
report = solve(gallery)
assert re.findall(r'walkway "(\w+)" gets', report) == ["from1", "from5", "from9", "from11"], report
assert len(re.findall(r"^floor\d +1 +100%$", report, re.MULTILINE)) == len(lamps), report
