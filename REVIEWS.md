# Reviews

## 2027-01-08, of 1e42fe1

### What was tried
- **Levels:** 3,000 made-up rooms of 3 to 8 circuits, with lowest levels, priorities and essential light, against a separate search of every level. None did better by README.md's steps 1 to 6. In 24, other levels gave as much light with fewer lumens, mostly by under 10%. Of 12,000 such rooms, none crashed or was cut short, and one left a circuit on at 2% that changed nothing.
- **Light:** 350 made-up rooms with slanting partitions, against a separate photon tracer. No work got over 1.8% of its limit more than was reported. No light got into any of 40 walled-off rooms.
- **Size:** 37 shows of up to 40 drawings and about 100 circuits, with lowest levels from 0 to 100. The slowest took 17 s.
- **Input and output:** odd numbers for `lowest_level` and `max_lux`, empty and `null` lists, repeated fields, odd and look-alike names, a file that's cut short, doubled or linked, a report piped back in, and a full disk. Nothing was wrong.

### Bug 1: a walkway is left dark for a label, though both could have had light
```json
{"room": {"width": 8, "depth": 3, "height": 3, "reflectance": {"floor": 0.2, "ceiling": 0.8, "walls": 0.6}},
 "spotlights": [
  {"circuit": "west", "at": [2, 1.5, 2.9], "aim": [2, 1.5, 0], "lumens": 4000, "beam": 100, "lowest_level": 50},
  {"circuit": "east", "at": [6, 1.5, 2.9], "aim": [6, 1.5, 0], "lumens": 4000, "beam": 100, "lowest_level": 50},
  {"circuit": "label", "at": [3.5, 1.8, 2.9], "aim": [3.5, 3, 1.3], "lumens": 100, "beam": 15}],
 "works": [{"name": "Heron", "at": [4, 3, 1.5], "facing": "south", "size": [0.5, 0.4], "max_lux": 50}],
 "labels": [{"name": "1", "at": [3.5, 3, 1.3], "facing": "south", "size": [0.15, 0.1], "min_lux": 50}],
 "walkways": [{"name": "aisle", "from": [1, 1.5], "to": [7, 1.5], "width": 1, "min_lux": 20}]}
```

**The program** sets west 0%, east 0% and label 29%, and says `walkway "aisle" gets 0.1 of 20.0 lux: held back by the limit on "Heron"`. It doesn't say that the search was cut short.

**The right answer** is as good as west 61% with the others off. The aisle then gets 13.8 lux, the label 55.9 and Heron 49.6. The program prints just that if the label's lamp is taken out of the description, so owning one more lamp puts the aisle in the dark. Walkways come before labels, and rule 12 in NOTES.md says that no label is lit at the cost of light that an underlit walkway could safely have had from its main circuits. West is one of the aisle's.

NOTES.md also says that each point counts only its own main circuits, which could be read as allowing this, but no owner would want it. It isn't the open question there, since either aisle circuit can be switched on, though not both. It happens too with lamps on plain switches (2,000 lumens, `lowest_level` 100), and with `lowest_level` 20 if Heron's limit and the label's minimum are 20.

### Bug 2: a work behind a gap goes over its limit by more than README.md allows, with no warning
```json
{"room": {"width": 4, "depth": 4, "height": 3, "reflectance": {"floor": 0.8, "ceiling": 0.8, "walls": 0.8}},
 "partitions": [
  {"name": "a", "from": [0, 3.95], "to": [2, 3.95], "reflectance": 0.85},
  {"name": "b", "from": [2.04, 3.95], "to": [4, 3.95], "reflectance": 0.85}],
 "spotlights": [{"circuit": "a", "at": [2.5, 1, 2.5], "aim": [2.02, 0, 1.5], "lumens": 15000, "beam": 10}],
 "works": [{"name": "w", "at": [2, 4, 1.5], "facing": "south", "size": [0.1, 0.05], "max_lux": 50, "min_lux": 50}]}
```

**The program** sets 9%, reports 45.4 lux, and says that every work is within its limit.

**The right answer** is 8%. At 9%, 60 million traced photons give the work 51.2 lux at x = 2.02, which is 11.6% of its limit more than is reported. README.md says "about 5%", and rule 1 in NOTES.md holds the program to that unless it warns. With `--patches 6000` the program itself chooses 8% and reads 45.1, which would be 50.7 at 9%.

With the partitions at y = 3.9, it reports 49.3 and the photons give 53.1. If those are black, the two agree (47.0 and 46.9). Few real works hang like this.

### Bug 3: a lamp that nothing needs is left on
Take bug 1's room. Move Heron to `[6, 3, 1.5]`, give the label's lamp 15 lumens and a `lowest_level` of 100, and make the minimums 25 for the label and 30 for the aisle.

**The program** sets west 100%, east 0% and label 100%. The label gets 117.6 of 25 lux.

**The right answer** has the label's lamp off, since west alone gives the label 91.7. README.md says that a circuit stays off if nothing needs it. The lamp adds 0.09 lux to the underlit aisle, but it isn't one of the aisle's main circuits, and NOTES.md says that others aren't turned up to make something a little less underlit.

### Known gaps, for the owner to decide
- **A flood that can't be switched on can leave a label at 0 lux, when it could have 90 of 100.** This is the open question in NOTES.md, which speaks of "a little less underlit". In examples/alcove.json, take out the walkway and the floor lamp, and give the label's lamp 52 lumens: the label gets 90.1 lux, and Heron 29.4. Now add `{"circuit": "flood", "at": [2.3, 1.2, 2.9], "aim": [2.3, 3, 1.4], "lumens": 6000, "beam": 60, "lowest_level": 10}`. Both circuits stay off, and Heron's limit is blamed, though Heron gets no light at all.
- **A thin shadow on a walkway is missed.** In examples/alcove.json, take out the label and its lamp, and add a partition from `[3.1, 1.05]` to `[3.1, 1.15]`, 0.5 m high. The aisle reads 20.2 of 20 lux, and the exit code is 0. The floor behind that post gets 4.6.
- **A walkway that's lit only by a bright spot can read too low.** In a hall of 30 by 15 m, one read 20.7 lux where photons gave 27.4. That's 24% low, a little past the worst in README.md.
- **Large shows are cut short.** Three of four shows of 40 drawings with lowest levels were, after 6 to 17 s, and said so. There's no way to ask for a longer search.

## 2027-01-08, a second review, of 4f052ac
The code is the same as in the review above, whose bugs are still open. This one looked elsewhere.

### What was tried
- **Light that reaches a work only indirectly,** against a separate photon tracer: about 260 booths, niches, screens and light traps, and over 1,000 rooms with lamps behind a false wall, through a doorway or over the top of a partition. The false walls gave bug 1.
- **Round-number layouts,** with lamps on the floor, walls and ceiling or in line with a partition, and works flush with corners. None of 360 such rooms crashed, and in each the labels and walkways read within 6% and 0.3 lux of its mirror image's.
- **Size:** tapestries of 5 by 3.5 m, a walkway that covers a floor of 20 by 15 m, step lights, slatted screens and a nearly white room. Eight tapestries with 56 circuits and an underlit aisle took 110 s, and the rest 30 s or less.
- **Edges:** no lamps, a black room, a limit of 0, a label whose limit is its minimum, the ends of `--patches`, and files with a byte order mark or Windows line ends. Only bug 2 turned up.

### Bug 1: with lamps behind a false wall, a work gets 58% more than its limit, with no warning
```json
{"room": {"width": 12, "depth": 20, "height": 5, "reflectance": {"floor": 0.2, "ceiling": 0.8, "walls": 0.8}},
 "partitions": [{"name": "false wall", "from": [0, 0.2], "to": [12, 0.2], "height": 4, "reflectance": 0.8}],
 "spotlights": [
  {"circuit": "cove", "at": [2, 0.1, 3.95], "aim": [2, 0.2, 3.95], "lumens": 12000, "beam": 30},
  {"circuit": "cove", "at": [6, 0.1, 3.95], "aim": [6, 0.2, 3.95], "lumens": 12000, "beam": 30},
  {"circuit": "cove", "at": [10, 0.1, 3.95], "aim": [10, 0.2, 3.95], "lumens": 12000, "beam": 30}],
 "works": [{"name": "Heron", "at": [6, 20, 1.5], "facing": "south", "size": [0.4, 0.3], "max_lux": 10, "min_lux": 9}]}
```

**The program** sets 84%, reports 9.1 of 10 lux, says that every work is within its limit, and exits with 0.

**The right answer** is at most 53%, or a warning that the patches are coarse. At 84%, 20 million traced photons give Heron 15.8 lux. The program's own finer runs come near that: with `--patches 6000` it reads 9.2 at 59%, and with 15,000 it reads 9.2 at 58%. Without the partition, it and the photons agree (7.7 and 7.7). Rule 1 in NOTES.md holds it to README.md's figures unless it warns, and the worst of those is about 5% of the limit. Unlike bug 2 of the first review, this work hangs on an open wall, 20 m from the partition.

That layout came from a search for the worst, but it isn't a lone case:
- With 15 such lamps, at x = 0.4, 1.2 and so on, a limit of 50 and a minimum of 45, it reports 45.6 lux and the photons give 79.7.
- With the false wall at y = 0.5, and the three lamps at y = 0.25 and aimed at it, it reports 9.2 and they give 10.7.
- Of 400 random rooms with lamps 10 to 50 cm below the top of a false wall, which stood 10 to 40 cm from the real one, 31 works got over 5% of their limits more than was reported, and the worst 15%. None of the 400 had a warning.

**It errs the other way too, so a dim label isn't listed,** against rule 3. Take a room of 20 by 12 by 4 m, with a floor of 0.4 and the rest 0.8, and a partition of 0.8 from `[0, 0.1]` to `[20, 0.1]`, 3.7 m high. Put 20 lamps on one circuit at `[0.5, 0.05, 3.2]`, `[1.5, 0.05, 3.2]` and so on, aimed straight up, with 8,700 lumens and a beam of 100. A label of 0.15 by 0.1 m at `[10, 12, 1.5]`, facing south, needs 50 lux. The program sets 47%, reports 50.2 lux and says that nothing is underlit. The photons give 32.8, so it needs about 72%. Even `--patches 15000` reports 50.7 where they give 41.8.

### Bug 2 (minor): a work that's 10 cm from its wall is refused on some walls and not on others
In examples/alcove.json, move Heron to `[2, 2.9, 1.5]`.

**The program** exits with 2, and says `work "Heron" isn't on a wall or a partition that faces south`.

**The right answer** is to hang it on the north wall, since NOTES.md says "within 10 cm". Its mirror image, `[2, 0.1, 1.5]` facing north, is accepted. Likewise `[3.9, 1.5, 1.5]` facing west is refused, and `[0.1, 1.5, 1.5]` facing east is accepted.

### Known gaps, for the owner to decide
- **A label's own lamp can be left off for a strong neighbor, even with no `lowest_level`.** The first review saw this with a flood that can't be switched on, but settling that open question wouldn't cure it. In examples/alcove.json, take out the walkway and the floor lamp, and give the label's lamp 52 lumens: the label gets 90.1 of 100 lux, and Heron 29.4. Now add `{"circuit": "flood", "at": [2, 1.8, 2.9], "aim": [2, 3, 1.5], "lumens": 6000, "beam": 40}`. The label's lamp goes off, the flood is at 1%, and the label gets 8.3 lux, "held back by the limit on "Heron"". That follows README.md's rule on main circuits.
- **Light that comes over the top of a tall partition is less exact than README.md's figures.** In booths whose sides stop 30 cm below the ceiling, a work's center read up to 11% too high. Behind a partition across the whole room, 10 to 50 cm below the ceiling, a work got up to 12% of its limit more than was reported, though only with lamps of over 100,000 lumens on the other side. Neither had a warning.
