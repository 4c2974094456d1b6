# Gallery Light Balance

`light-balance` sets the dimmers in a museum room, so that labels and walkways are readable and no work gets more light than its limit. You describe the room, its lamps and what they should light. The program chooses a whole percentage for each dimmer, and reports the direct and reflected light on every work, label and walkway. If it can't light everything safely, the limits win, and it lists what is underlit and why.

## Running it

Describe your room in a JSON file. This one, examples/alcove.json, has a drawing that may get 50 lux, a label that needs 100 and an aisle that needs 20:

```json
{
  "room": {
    "width": 4, "depth": 3, "height": 3,
    "reflectance": {"floor": 0.2, "ceiling": 0.8, "walls": 0.6}
  },
  "spotlights": [
    {"circuit": "label", "at": [2.6, 1.8, 2.9], "aim": [2.6, 3, 1.3], "lumens": 150, "beam": 15},
    {"circuit": "floor", "at": [2, 1.2, 2.9], "aim": [2, 1.2, 0], "lumens": 900, "beam": 60}
  ],
  "works": [
    {"name": "Heron", "at": [2, 3, 1.5], "facing": "south", "size": [0.5, 0.4], "max_lux": 50}
  ],
  "labels": [
    {"name": "1", "at": [2.6, 3, 1.3], "facing": "south", "size": [0.15, 0.1], "min_lux": 100}
  ],
  "walkways": [
    {"name": "aisle", "from": [0.5, 1.2], "to": [3.5, 1.2], "width": 1, "min_lux": 20}
  ]
}
```

Lengths are in meters, from the southwest corner of the floor: x runs east, y north and z up. Lamps that name the same circuit share a dimmer.

Build the program, and give it the file:

    stet build -o tmp/light-balance
    tmp/light-balance examples/alcove.json

```text
Dimmers
Circuit  Lamps  Level
label        1    35%
floor        1    41%

Works, in lux at the brightest point
Work   Direct  Reflected  Total  Limit
Heron    34.9        5.7   40.6   50.0

Labels, in lux at the dimmest point
Label  Direct  Reflected  Total  Minimum
1        95.1        5.6  100.7    100.0

Walkways, in lux at the dimmest point
Walkway  Direct  Reflected  Total  Minimum
aisle      14.6        5.5   20.1     20.0

Every work is within its limit, and nothing is underlit.
```

Set the dimmers to those levels, unless the report ends with [a warning](#if-the-report-warns). In examples/gallery.json one label is too near a drawing, so that report ends with:

```text
Every work is within its limit. Underlit:
  label "3" gets 39.0 of 100.0 lux: held back by the limit on "Heron"
```

The program takes every surface to be matte, and knows nothing of daylight, glass, furniture or visitors. Check a fragile work with a light meter.

## What's proved and what's tested

The program calculates the light at many measuring points on each work, label and walkway. These things are **proved** of that light:

- **Limits hold.** At the levels in the report, no measuring point of a work or a label is over its limit, whatever is essential or high in priority.
- **No lamp is set to flicker.** Every circuit gets a level, which is either 0% or from the highest `lowest_level` of its lamps up to 100%.
- **The underlit list is right.** Something is on it exactly when one of its measuring points is below its minimum. It's marked as below its essential light exactly when one is below that, and then it's always on the list.
- **Totals don't flatter.** One that's beside a limit is never less than the light at any measuring point, and one that's beside a minimum is never more. Rounding never moves a total across its limit or its minimum, and its direct and reflected parts add up to it.
- **No single step would help.** Turning one of an underlit thing's [main circuits](#how-the-levels-are-chosen) up by one percent, or from off to its lowest level, would break a limit or leave the thing's printed total as it is. Larger changes might still help it.
- **Switching off needless circuits,** which is done last, never takes away a minimum or essential light.
- **The reason that's given for something underlit is true,** though it may not be the only one. If the lamps are blamed, no levels would bring it to its minimum. If limits are blamed, the lamps are strong enough, and some way of turning them up raises its total and breaks just those limits. If no reason is given, some safe levels would bring it to its minimum.

The proofs say nothing of a run that crashes. These things are **only tested**:

- **The light is right,** as closely as [the figures below](#accuracy) say, and none passes through a partition. It's compared with hand calculations, with the balance of energy, and with photons that separate code traces.
- **No other levels are better** by [the order of the steps](#how-the-levels-are-chosen), unless the report says that the search was cut short. The tests try every level in rooms of two or three circuits. With 25 to 41 circuits, they only compare with levels that are known to be safe and with small changes to the answer. Using the fewest lumens is only tested where everything can be lit.
- **No circuit is on for nothing,** and a search that's cut short keeps what its earlier steps gained.
- **The description is read and checked correctly,** so that the limits and minimums in the proofs are yours, the right points are measured, and no circuit's lowest level is higher than its lamps need.
- **The report is printed correctly,** with its warning and its exit code, and doesn't blame a limit that isn't in the way.

`stet prove --thorough` checks the proofs, and `stet test --thorough --scripts` runs the tests. slow/essential_show.py tries shows of 81 circuits, and is run by hand with the built program's path in `PROGRAM`.

## The description

| Part | Fields | Optional fields |
|-|-|-|
| `room` | `width` (x), `depth` (y), `height`, and `reflectance` with `floor`, `ceiling` and `walls` | `north_wall`, `south_wall`, `east_wall` and `west_wall`, in `reflectance` |
| `partitions` | `name`, `from` and `to` (x, y) at any angle, `reflectance` | `height`, or it reaches the ceiling |
| `spotlights` | `circuit`, `at` and `aim` (x, y, z), `lumens` at 100%, `beam` (the full angle at half intensity, in degrees) | `lowest_level` |
| `works` | `name`, `at` (its center), `facing` (`north`, `south`, `east` or `west`), `size` (width, height), `max_lux` | `min_lux`, `essential_lux`, `priority`, `reflectance` |
| `labels` | `name`, `at`, `facing`, `size`, `min_lux` | `max_lux`, `essential_lux`, `priority`, `reflectance` |
| `walkways` | `name`, `from` and `to` (its center line), `width`, `min_lux` | `essential_lux` |

`room`, `spotlights` and `works` are required, and an unknown or repeated field is refused. A reflectance is from 0 to 0.99, and a lux value has at most one decimal place.

- `max_lux` is the limit for the brightest point. A label's is as firm as a work's.
- `min_lux` is the minimum for a work's center, or for the dimmest point of a label or a walkway. It can't be above `max_lux`.
- `essential_lux` is the least light that you can put up with. It's judged as `min_lux` is, and can't be above it.
- `priority` is `"high"`, `"normal"` (the default) or `"low"`. A work needs a `min_lux` to have a priority or essential light. examples/priorities.json uses both.
- `lowest_level` is the lowest percentage at which a lamp burns steadily, and is a whole number from 0 (the default) to 100. A circuit is either off, or at least at the highest of its lamps' lowest levels, so 100 describes a plain switch. If that's too much for a work, the circuit stays off, and a weaker lamp is the cure.

A few things are easy to get wrong:

- A work or a label has to be within 10 cm of a wall or a partition. One whose center is exactly 10 cm away may be refused, so describe it nearer.
- A walkway takes no `priority` or `max_lux`. Its refusal may give just a line and a column.
- Two circuit names that differ only by case or white space, such as `"drawings"` and `"Drawings "`, are refused.
- A partition is refused if it stands in front of a work or a label and comes within 1 mm of its face, more than 1 mm inside its edges.

## How the levels are chosen

Only levels that the circuits can take are considered. Each of these steps comes before all that follow it.

1. No point of a work or a label is over its limit.
2. As many walkways as possible get their essential light.
3. As many walkways as possible reach their minimums, and then the others are brought as near as their main circuits allow.
4. As many labels and works as possible get their essential light, in six groups: high labels first, then high works, normal labels, normal works, low labels and low works. One of an earlier group outweighs any number of later ones.
5. As many reach their minimums, by the same six groups.
6. The other labels and works are brought as near as their main circuits allow, whatever their priorities.
7. The fewest lumens are used. So a work with no `min_lux` isn't lit for its own sake, and a circuit is off if switching it off would lose nothing that these steps count. The one exception is a main circuit that still raises an underlit thing's printed total.

Steps 2 and 4 settle how many, and later steps choose which. Something whose essential light is out of reach takes part in later steps like anything else. Steps 3 and 6 each raise the sum of the shares that underlit things get of their minimums from their main circuits, to within about 0.2 lux each.

A circuit is one of a thing's **main circuits** if, at 100%, it would give one of the thing's points a quarter of the minimum, or a quarter of what that point's best circuit would, whichever is less. It then counts at all of the thing's points. A circuit that would break a limit by itself at its lowest level is nothing's best or main circuit.

A walkway whose minimum is out of reach can take all the light that the limits allow, and so can essential light that's only just in reach. If that leaves many things underlit, lower that `min_lux` or `essential_lux`.

The search is exact for a small room, but is cut short in a hard one, such as some with 40 circuits and most with a hundred. A work whose `min_lux` equals its `max_lux` can make even a small room hard. The report says so if that may have cost something light, but not if it may only have cost lumens.

## The command

    light-balance FILE [--patches N]

The file may be `-` for standard input. The program divides the room's surfaces into patches, and solves the light that bounces among them. `--patches` sets roughly how many, from 1 to 15,000, and is 3,000 by default.

| Exit code | Meaning |
|-|-|
| 0 | Everything is lit. |
| 1 | Something is underlit. The levels still keep the limits. |
| 2 | The input was refused. |
| 3 | The report couldn't be written. |
| 4 | Something is below its essential light. The levels still keep the limits. |

The examples take under a second, and a show of 40 drawings takes from a few seconds to about 100. 15,000 patches take up to a minute and 1.6 GB.

## Accuracy

Patches can misjudge light in a narrow space, such as behind a false wall. So the program checks its readings by following random rays, and corrects them if they're wrong. These figures come from tests, and aren't bounds.

- **If the report doesn't warn, a reading is within 5%** of its limit or minimum, or of itself if that's more, apart from rounding to a tenth of a lux. In an open room, it's usually within 2%.
- Between the measuring points for a limit, direct light is at most 1% and 0.05 lux above the reading. Reflected light there is only tested beside a tiny bright spot and behind a gap.
- Between those for a label's or a walkway's minimum, direct light is below the reading by at most 2% of it or of the minimum, whichever is more. Reflected light there isn't tested.
- **A shadow that's narrower than a walkway's grid, usually 25 cm, can be missed.**

## If the report warns

If the readings can't be relied on, the report ends with a warning that the patches are coarse. The exit code doesn't change. The warning comes in these cases:

- There are fewer than 3,000 patches, or the room is so large that a patch would span its height or its width.
- The bright spots near works and labels need more patches than can be added.
- The rays can't settle a reading, as when a strong lamp's light only gets out through a crack.

**Don't use those levels,** since a reading can be wrong by over a third. Run it again with `--patches 6000`, or with more for a vast room. If it still warns, a lamp is probably far stronger than it needs to be, and lights a corner beside a work or is nearly shut in. Describe a weaker lamp or a wider gap if you can fit one. Otherwise bring the dimmers up from 0 with a light meter on each work.
