#!/usr/bin/env python3
"""Runs the built program on made-up shows of 41 circuits, with real light. No best answer is known
for them, so each is asked in three ways, and the searches that say they finished have to agree."""
import random
import sys

from drawing_show import random_bays, set_minimums, show
from program import solve

SEEDS = range(int(sys.argv[1]) if len(sys.argv) > 1 else 3)
PATCHES = 300


def counts(report):
    return [len(report.underlit_of(kind)) for kind in ("walkway", "label", "work")]


def shares(underlit):
    return sum(lux / (100 if kind == "label" else 30) for (kind, _), lux in underlit.items())


compared = 0
for seed in SEEDS:
    rng = random.Random(seed)
    gallery = show(random_bays(rng, 20), width=17, walls=rng.uniform(0.4, 0.7))
    first = solve(gallery, PATCHES)

    # In another order, the search takes another path to an answer that has to be as good.
    for part in "spotlights", "works", "labels":
        rng.shuffle(gallery[part])
    second = solve(gallery, PATCHES)
    if "fewer underlit" not in first.verdict + second.verdict:
        assert counts(first) == counts(second), (seed, first, second)
    is_cut_short = first.is_cut_short or second.is_cut_short
    if not is_cut_short and first.underlit.keys() == second.underlit.keys():
        # Each may be 0.21 lux from its best, and a reading also has stray light and is rounded.
        allowed = shares({key: 0.5 for key in first.underlit})
        assert abs(shares(first.underlit) - shares(second.underlit)) <= allowed, (seed, first, second)
        compared += 1

    # The second answer's levels show that the light which it reached can all be had at once.
    set_minimums(gallery, second.underlit)
    third = solve(gallery, PATCHES)
    assert not third.underlit or "fewer underlit" in third.verdict, (seed, third)

# A search that always gave up would pass the rest.
assert compared > len(SEEDS) / 2, compared
