"""Describes a show of drawings along the two long walls of a room, with an aisle down its middle.
Each drawing has a label beside it, and each of the two has a lamp on a circuit of its own."""
from typing import NamedTuple

DEPTH = 7


class Bay(NamedTuple):
    """Where a drawing and its label hang. They share the name."""
    name: str
    is_north: bool
    x: float
    label_x: float


def facing_bays(label_offsets, first_x=1):
    """Returns a bay for each offset, in pairs that face each other and are 1.6 m apart."""
    bays = []
    for number, offset in enumerate(label_offsets):
        x = first_x + number // 2 * 1.6
        bays.append(Bay(f"n{number}", number % 2 == 1, x, x + offset))
    return bays


def random_bays(rng, count, first_x=1):
    """Some labels are too near their drawings for both to be lit."""
    return facing_bays([rng.uniform(0.45, 0.8) for _ in range(count)], first_x)


def show(bays, width, walls=0.6, aisle_lux=30, aisle_lumens=1200, aisle_beam=60):
    spotlights, works, labels = [], [], []
    for name, is_north, x, label_x in bays:
        y, lamp_y, facing = (DEPTH, 5.6, "south") if is_north else (0, 1.4, "north")
        work_at, label_at = [x, y, 1.5], [label_x, y, 1.3]
        works.append({"name": name, "at": work_at, "facing": facing, "size": [0.5, 0.4],
                      "max_lux": 50, "min_lux": 30})
        labels.append({"name": name, "at": label_at, "facing": facing, "size": [0.15, 0.1],
                       "min_lux": 100})
        for kind, aim, lumens, beam in ("work", work_at, 300, 24), ("label", label_at, 150, 10):
            spotlights.append({"circuit": f"{kind} {name}", "at": [aim[0], lamp_y, 3.5], "aim": aim,
                               "lumens": lumens, "beam": beam})
    spotlights += [
        {"circuit": "aisle", "at": [x, 3.5, 3.5], "aim": [x, 3.5, 0], "lumens": aisle_lumens,
         "beam": aisle_beam}
        for x in range(1, width, 2)
    ]
    reflectance = {"floor": 0.2, "ceiling": 0.8, "walls": walls}
    room = {"width": width, "depth": DEPTH, "height": 3.6, "reflectance": reflectance}
    aisle = {"name": "aisle", "from": [1, 3.5], "to": [width - 1, 3.5], "width": 1.5,
             "min_lux": aisle_lux}
    return {"room": room, "spotlights": spotlights, "works": works, "labels": labels,
            "walkways": [aisle]}


def set_minimums(gallery, minimums):
    """Changes the minimums that are given, by kind and name."""
    for (kind, name), lux in minimums.items():
        [thing] = (each for each in gallery[f"{kind}s"] if each["name"] == name)
        thing["min_lux"] = lux
