# Gallery Light Balance

`light-balance` sets the dimmers in a museum room, so that labels and walkways are readable and no work gets more light than its limit. It divides the surfaces into patches, solves the light that bounces among them (radiosity) for each circuit, chooses a whole percentage for each dimmer, and reports the direct and reflected light on every work, label and walkway.

## Running it

    stet build -o tmp/light-balance
    tmp/light-balance examples/alcove.json

```text
Dimmers
Circuit  Lamps  Level
label        1    35%
floor        1    41%

Works, in lux at the brightest point
Work   Direct  Reflected  Total  Limit
Heron    34.9        5.7   40.6   50.0

Labels, in lux at the dimmest point
Label  Direct  Reflected  Total  Minimum
1        95.1        5.6  100.7    100.0

Walkways, in lux at the dimmest point
Walkway  Direct  Reflected  Total  Minimum
aisle      14.6        5.5   20.1     20.0

Every work is within its limit, and nothing is underlit.
```

In examples/gallery.json one label is too near a drawing, so that report ends with:

```text
Every work is within its limit. Underlit:
  label "3" gets 39.0 of 100.0 lux: held back by the limit on "Heron"
```

The file may be `-` for standard input. `--patches N` sets roughly how many patches are used, from 1 to 15,000, and is 3,000 by default. Up to 3,000 more are added around bright spots near works and labels, or more if you ask for more, to 20,000 in all. The exit code is 0 if everything is lit, 1 if something is underlit (the levels are still safe to use), 2 for bad input, 3 if the report couldn't be written, and 4 if something is below its essential light (the levels are safe then too).

Patches can misjudge light that bounces in a narrow space, such as behind a false wall. So the readings at the chosen levels are checked by following random rays, at a few points of every work, label and walkway. A reading has to be shown right to within 4% of its limit or minimum, or of itself if that's more. If one is wrong, the rays correct the reflected light and the levels are chosen again.

If the readings can't be relied on, the report ends with a warning that the patches are coarse. That happens:
- with fewer than 3,000 patches, or in a room so large that a patch would span its height or its width
- when the bright spots near works and labels need more patches than can be added
- when the rays can't settle a reading, as when a strong lamp's light only gets out through a crack

**Don't use those levels.** Run it again with `--patches 6000`, which leaves the most room for bright spots and lets the rays work twice as long, or with more for a vast room. If it still warns, a lamp is probably far stronger than it needs to be, and lights a corner beside a work or is nearly shut in. Describe a weaker lamp or a wider gap if you can fit one. Otherwise bring the dimmers up from 0 with a light meter on each work. The warning doesn't change the exit code.

The examples take under a second, and a wing with 40 works and 47 circuits takes a few. One with 200 wide beams and 30 partitions takes about 40. If a walkway falls short, the search can take twice as long. A show of 40 drawings and 81 circuits takes 10 to 45 seconds if everything can have its essential light, and up to about 100 if not. A room whose light has to be corrected usually takes 1 to 15 seconds, and up to about 40 with lamps deep in a gap of 3 cm. Its search runs at least twice. 15,000 patches take from 1 to 1.6 GB, and from 7 seconds to a minute.

## Describing a room

```json
{
  "room": {
    "width": 4, "depth": 3, "height": 3,
    "reflectance": {"floor": 0.2, "ceiling": 0.8, "walls": 0.6}
  },
  "spotlights": [
    {"circuit": "label", "at": [2.6, 1.8, 2.9], "aim": [2.6, 3, 1.3], "lumens": 150, "beam": 15},
    {"circuit": "floor", "at": [2, 1.2, 2.9], "aim": [2, 1.2, 0], "lumens": 900, "beam": 60}
  ],
  "works": [
    {"name": "Heron", "at": [2, 3, 1.5], "facing": "south", "size": [0.5, 0.4], "max_lux": 50}
  ],
  "labels": [
    {"name": "1", "at": [2.6, 3, 1.3], "facing": "south", "size": [0.15, 0.1], "min_lux": 100}
  ],
  "walkways": [
    {"name": "aisle", "from": [0.5, 1.2], "to": [3.5, 1.2], "width": 1, "min_lux": 20}
  ]
}
```

Lengths are in meters, from the southwest corner of the floor: x runs east, y north and z up. A reflectance is from 0 to 0.99, and a lux value has at most one decimal place. `room`, `spotlights` and `works` are required. An unknown or repeated field is refused.

Lamps share a circuit by giving exactly the same name. Two names that differ only by case or white space, such as `"drawings"` and `"Drawings "`, are refused. So is a partition that stands wholly or partly in front of a work or a label, and comes within 1 mm of its face, more than 1 mm inside its edges.

| Part | Fields | Optional fields |
|-|-|-|
| `room` | `width` (x), `depth` (y), `height`, and `reflectance` with `floor`, `ceiling` and `walls` | `north_wall`, `south_wall`, `east_wall` and `west_wall`, in `reflectance` |
| `partitions` | `name`, `from` and `to` (x, y) at any angle, `reflectance` | `height`, or it reaches the ceiling |
| `spotlights` | `circuit`, `at` and `aim` (x, y, z), `lumens` at 100%, `beam` (the full angle at half intensity, in degrees) | `lowest_level` |
| `works` | `name`, `at` (its center, on a wall or a partition), `facing` (`north`, `south`, `east` or `west`), `size` (width, height), `max_lux` | `min_lux` (wanted at its center), `essential_lux`, `priority`, `reflectance` |
| `labels` | `name`, `at`, `facing`, `size`, `min_lux` | `max_lux`, `essential_lux`, `priority`, `reflectance` |
| `walkways` | `name`, `from` and `to` (its center line), `width`, `min_lux` | `essential_lux` |

## Lamps that flicker

A spotlight's `lowest_level` is the lowest percentage at which it burns steadily:

```json
    {"circuit": "label", "at": [2.6, 1.8, 2.9], "aim": [2.6, 3, 1.3], "lumens": 150, "beam": 15,
     "lowest_level": 10}
```

- It's a whole number from 0 to 100. Left out, `null` or 0, the lamp can take any level.
- A circuit's lowest level is the highest of its lamps'. The circuit is either off, or at that level or above, so 100 describes a lamp on a plain switch.
- A label that needs 5% of that lamp gets 10%. But the circuit stays off if nothing needs it, or if another can do its job with fewer lumens.
- Limits still come first. If 10% is too much for a work, the circuit stays off, and its label may be left dark. A weaker lamp is then the cure.

## Saying what gives way

- `essential_lux` is the least light that you can put up with. It's judged as `min_lux` is, counting all light, and can't be above it.
- `priority` is `"high"`, `"normal"` (the default) or `"low"`. A work needs a `min_lux` to have a priority or essential light.
- A label's `max_lux` is as firm as a work's, and is measured in the same way. It can't be below the label's `min_lux`.

In examples/priorities.json, the label's lamp spills onto the drawing:

```json
  "works": [
    {"name": "Heron", "at": [2, 3, 1.5], "facing": "south", "size": [0.5, 0.4],
     "max_lux": 50, "min_lux": 30, "essential_lux": 25, "priority": "low"}
  ],
  "labels": [
    {"name": "1", "at": [2.57, 3, 1.3], "facing": "south", "size": [0.15, 0.1],
     "max_lux": 150, "min_lux": 100, "essential_lux": 70, "priority": "high"}
  ],
```

    tmp/light-balance examples/priorities.json

Giving the label its minimum would leave the drawing 17.0 lux. But essential light comes before a label's or a work's minimum, whatever their priorities, so the report ends with:

```text
Works that have a minimum, in lux at the center
Work   Direct  Reflected  Total  Minimum
Heron    24.7        5.9   30.6     30.0

Labels, in lux at the dimmest point
Label  Direct  Reflected  Total  Minimum
1        76.2        5.9   82.1    100.0  underlit

Labels that have a limit, in lux at the brightest point
Label  Direct  Reflected  Total  Limit
1        90.6        5.9   96.5  150.0

Walkways, in lux at the dimmest point
Walkway  Direct  Reflected  Total  Minimum
aisle      15.4        5.9   21.3     20.0

Every work is within its limit. Underlit:
  label "1" gets 82.1 of 100.0 lux: held back by the limit on "Heron"
```

If something is below its essential light, its line says so. Labels' limits are named after any works':

```text
  label "1" gets 21.7 of 100.0 lux, below its essential 70.0: held back by the limit on "Heron" and label "2"
```

## How the levels are chosen

Only levels that the circuits can take are considered, here and in the rest of this page. Each of these comes before all that follow it.

1. No point of a work or a label is over its limit.
2. As many walkways as possible get their essential light.
3. As many walkways as possible reach their minimums, and then the others are brought as near as their main circuits allow.
4. As many labels and works as possible get their essential light, in six groups: high labels first, then high works, normal labels, normal works, low labels and low works. One of an earlier group outweighs any number of later ones.
5. As many reach their minimums, by the same six groups.
6. The other labels and works are brought as near as their main circuits allow, whatever their priorities.
7. The fewest lumens are used. So a work with no `min_lux` isn't lit for its own sake, and a circuit is off if switching it off would lose nothing that these steps count. The one exception is a main circuit that still raises an underlit thing's printed total.

Steps 2 and 4 settle how many, and later steps choose which. Something whose essential light is out of reach takes part in later steps like anything else. Essential light that's only just in reach can take stray light from the whole room, at the cost of many things in later groups. Lowering that `essential_lux` gives their light back.

A circuit that would break a limit by itself at its lowest level is nothing's best or main circuit. Any other is one of a thing's main circuits if, at 100%, it would give one of the thing's points a quarter of the minimum, or a quarter of what that point's best circuit would, whichever is less. All of a thing's main circuits count at all of its points.

Steps 3 and 6 each raise the sum of the shares that their underlit things get of their minimums from those circuits, to within about 0.2 lux each. So a walkway whose minimum is out of reach can take all the light that the limits allow, and leave many labels underlit. Lowering its `min_lux` gives that light back.

The search is exact for a small room, but is cut short in a hard one, such as some with 40 circuits and most with a hundred. A work whose `min_lux` equals its `max_lux` can make even a small room hard. If that may have left something below its essential light, underlit, or dimmer than step 3 or 6 would, the report says so. If it may only have cost some lumens, it doesn't. A search that's cut short never gives up what an earlier step gained.

## What's proved and what's tested

**Proved:**
- **Limits hold.** At the levels in the report, no measuring point of a work or a label is over its limit, whatever is essential or high in priority.
- **No lamp is set to flicker.** Every circuit gets a level, which is either 0% or from the highest `lowest_level` of its lamps up to 100%.
- **No single step would help.** Turning one of an underlit thing's main circuits up a step would either break a limit or leave its printed total as it is, even if the search was cut short. A step is one percent, or from off to the circuit's lowest level. The thing may still be far dimmer than it could be: this says nothing of its weaker circuits, of several steps, or of turning something else down.
- **Switching off needless circuits does no harm.** That last step never takes away a minimum or essential light. That it finds them all is only tested.
- **The underlit list is right.** A label, a walkway or a work is on it exactly when one of its measuring points is below its minimum. It's marked as below its essential light exactly when one is below that, and then it's always on the list.
- **Totals don't flatter.** One that's beside a limit is never less than the light at any measuring point, and one that's beside a minimum is never more. Rounding never moves a total across its limit or its minimum, and its direct and reflected parts add up to it.
- **The reason that's given for something underlit is true,** though it may not be the only one.
  - If the lamps are blamed, no levels at all would bring it to its minimum.
  - If limits are blamed, the lamps are strong enough, and some way of turning them up raises its total and breaks just those limits. Other levels might still give it more light safely.
  - If no reason is given, some safe levels would bring it to its minimum.

These proofs start from the light that was calculated for each measuring point, after any correction by rays, and from the limits and minimums that the search is given. That those match your description is only tested, and so is printing the results. The proofs say nothing of a run that crashes.

**Only tested:**
- The light itself. The patches are compared with hand calculations, with traced photons (to 2%) and with the balance of energy (to 2%), and the rays with those photons (to 2%). The photons are traced by separate code. No light passes through a partition.
- **With no warning in the report, a reading is within 5%** of its limit or minimum, or of itself if that's more, apart from rounding to a tenth of a lux. It isn't a bound, since the rays are random and only try some points. The tests have lamps behind false walls, works close behind gaps in pale partitions, and readings that are made wrong on purpose. In a one-time comparison with photons of 124 made-up rooms, with false walls, gaps, light traps and partitions that nearly reach the ceiling, 5 warned, and the worst reading in the rest was 3.0% off. Of 20 walkways that were lit only by a nearby bright spot, the worst was 2.4% off.
- **The 2% is for open rooms,** where the tests put beams of 1 to 12 degrees beside a work, in a hall of 30 by 15 m. In a one-time comparison of about 180 such rooms, up to 100 by 60 m, the patches alone gave the worst work 2.4% of its limit less than it got. With `--patches 100` it was 11%. A report that warns may be far worse behind a false wall: readings there have been wrong by over a third.
- The light between a work's measuring points. With gaps of 2 to 60 mm between partitions, and with overlapping beams of 1 to 12 degrees, direct light was never more than 1% and 0.05 lux above the reading, at generated levels. The overlapping beams are tried on partitions as well as walls. Reflected light between points is compared with photons for one tiny spot beside a work, and for spots that it sees through a gap.
- The light between a label's or a walkway's measuring points. At generated levels, direct light was never below the reading by more than 2% of it or of the minimum, whichever is more. That includes thin shadows on labels. **A shadow that's narrower than a walkway's grid, usually 25 cm, can be missed.** Reflected light isn't checked between these points.
- With no essential light or priorities, that no other levels light more things without dimming an underlit walkway, or light them all with fewer lumens, by trying every level in rooms of two circuits. The number that are lit is also checked where levels miss a limit or a minimum by a millionth of a lux.
- **That walkways come first even when they fall short.** With no essential light or priorities, no levels light more walkways or bring the others nearer. Of the levels that are as good for the walkways, none light more labels or works, and none that light the same ones bring the rest nearer. That's unless the report says that the search was cut short, and it's checked by trying every level in rooms of three circuits.
- **The order of essential light and priorities.** No levels do better by steps 2 to 6, unless the report says that the search was cut short. That's checked by trying every level in rooms of three circuits, and in rooms of two where essential light is missed by a millionth of a lux.
- **That the best of the levels that the circuits can take are chosen.** The checks in rooms of three circuits run both with lowest levels and without, and one more checks that no levels light everything with fewer lumens. Generated shows of 25 to 41 circuits have them too, as does one of 33 with real light.
- **That no circuit is on for nothing,** even after a search that's cut short. That's checked by switching each one off, in generated rooms of three circuits, and in ones of 24 to 40 where everything can be lit.
- That everything gets its essential light if it all can, or the report says that the search was cut short, and that such a search keeps the counts that earlier steps reached. Those shows are generated, with 25 to 41 circuits. slow/essential_show.py, which is run by hand, checks that it all does in about a minute with 81 circuits and real light.
- With 25 to 41 circuits, that a search which isn't said to be cut short lights as many things, and brings the rest as near, as levels that are known to be safe and as small changes to its own. Those shows are generated, some with an aisle that falls short. Five with real light are also solved again with the minimums that are known to be reachable, and three of them in another order. Another has aisle lamps that are too weak. No test tries every level with so many circuits.
- That a work or a label which isn't in the way isn't blamed too, beyond what's proved above. That has a few examples.
- Reading and checking the description, including look-alike circuits and partitions that touch a face, that a circuit's lowest level is no higher than its lamps need, which points are measured, that a work's center is among those that its limit protects, that a label's limit is measured as a work's is, the warning, the exit code and the report's text. The printed figures, the underlit list and its marks for essential light are compared with a plain sum, on generated light.

The calculation takes every surface to be matte, and knows nothing of daylight, glass, furniture or visitors. Check a fragile work with a light meter.
