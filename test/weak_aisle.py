#!/usr/bin/env python3
"""Runs the built program on a show of 16 drawings with weak aisle lamps, and checks that asking for
more light on the aisle never gives it less, and that the search finishes."""
from drawing_show import facing_bays, show
from program import solve


def weak_show(aisle_lux):
    bays = facing_bays([0.45 + number * 7 % 16 * 0.02 for number in range(16)])
    return show(bays, width=14, aisle_lux=aisle_lux, aisle_lumens=230, aisle_beam=90)


def solve_fully(gallery):
    report = solve(gallery, patches=300)
    assert not report.is_cut_short, report
    return report


def aisle(lux):
    """Returns the level of the aisle's circuit, and the aisle's light."""
    report = solve_fully(weak_show(lux))
    return report.dimmers["aisle"].level, report.walkways["aisle"].total


_, reached = aisle(18)
assert reached >= 18, reached
for too_much in 30, 1000:
    level, lux = aisle(too_much)
    assert level == 100 and reached <= lux < too_much, (too_much, level, lux)

# In six stretches with a circuit for each lamp, some can reach their minimums and some can't.
gallery = weak_show(0)
lamps = [lamp for lamp in gallery["spotlights"] if lamp["circuit"] == "aisle"]
for number, lamp in enumerate(lamps):
    lamp["circuit"] = f"floor{number}"
gallery["walkways"] = [
    {"name": f"from{x}", "from": [x, 3.5], "to": [x + 2, 3.5], "width": 1.5, "min_lux": lux}
    for x, lux in zip(range(1, 13, 2), [36, 21, 37, 22, 33, 30])
]
report = solve_fully(gallery)
assert list(report.underlit_of("walkway")) == ["from1", "from5", "from9", "from11"], report
assert all(report.dimmers[lamp["circuit"]] == (1, 100) for lamp in lamps), report
