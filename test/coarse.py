#!/usr/bin/env python3
"""Checks that more patches clear the warning about coarse ones, as README.md advises."""
from program import solve


def corner(from_corner, lumens, beam):
    """A drawing hangs near a corner, and its lamp spills onto the other wall."""
    at = [0.25 + from_corner, 5, 1.5]
    reflectance = {"floor": 0.2, "ceiling": 0.8, "walls": 0.8}
    return {
        "room": {"width": 6, "depth": 5, "height": 3.5, "reflectance": reflectance},
        "spotlights": [{"circuit": "a", "at": [1, 3.5, 3.4], "aim": at, "lumens": lumens, "beam": beam}],
        "works": [{"name": "Heron", "at": at, "facing": "south", "size": [0.5, 0.4], "max_lux": 50,
                   "min_lux": 30}],
    }


for room in [(0.02, 900, 10), (0, 900, 24), (0, 900, 10), (0, 2000, 36)]:
    assert solve(corner(*room), patches=3000).warns, room
    assert not solve(corner(*room), patches=6000).warns, room
