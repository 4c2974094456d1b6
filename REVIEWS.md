# Reviews

## 2027-01-08, of 1e42fe1

### What was tried
- **Levels:** 3,000 made-up rooms of 3 to 8 circuits, with lowest levels, priorities and essential light, against a separate search of every level. None did better by README.md's steps 1 to 6. In 24, other levels gave as much light with fewer lumens, mostly by under 10%. Of 12,000 such rooms, none crashed or was cut short, and one left a circuit on at 2% that changed nothing.
- **Light:** 350 made-up rooms with slanting partitions, against a separate photon tracer. No work got over 1.8% of its limit more than was reported. No light got into any of 40 walled-off rooms.
- **Size:** 37 shows of up to 40 drawings and about 100 circuits, with lowest levels from 0 to 100. The slowest took 17 s.
- **Input and output:** odd numbers for `lowest_level` and `max_lux`, empty and `null` lists, repeated fields, odd and look-alike names, a file that's cut short, doubled or linked, a report piped back in, and a full disk. Nothing was wrong.

### Bug 1: a walkway is left dark for a label, though both could have had light
```json
{"room": {"width": 8, "depth": 3, "height": 3, "reflectance": {"floor": 0.2, "ceiling": 0.8, "walls": 0.6}},
 "spotlights": [
  {"circuit": "west", "at": [2, 1.5, 2.9], "aim": [2, 1.5, 0], "lumens": 4000, "beam": 100, "lowest_level": 50},
  {"circuit": "east", "at": [6, 1.5, 2.9], "aim": [6, 1.5, 0], "lumens": 4000, "beam": 100, "lowest_level": 50},
  {"circuit": "label", "at": [3.5, 1.8, 2.9], "aim": [3.5, 3, 1.3], "lumens": 100, "beam": 15}],
 "works": [{"name": "Heron", "at": [4, 3, 1.5], "facing": "south", "size": [0.5, 0.4], "max_lux": 50}],
 "labels": [{"name": "1", "at": [3.5, 3, 1.3], "facing": "south", "size": [0.15, 0.1], "min_lux": 50}],
 "walkways": [{"name": "aisle", "from": [1, 1.5], "to": [7, 1.5], "width": 1, "min_lux": 20}]}
```

**The program** sets west 0%, east 0% and label 29%, and says `walkway "aisle" gets 0.1 of 20.0 lux: held back by the limit on "Heron"`. It doesn't say that the search was cut short.

**The right answer** is as good as west 61% with the others off. The aisle then gets 13.8 lux, the label 55.9 and Heron 49.6. The program prints just that if the label's lamp is taken out of the description, so owning one more lamp puts the aisle in the dark. Walkways come before labels, and rule 12 in NOTES.md says that no label is lit at the cost of light that an underlit walkway could safely have had from its main circuits. West is one of the aisle's.

NOTES.md also says that each point counts only its own main circuits, which could be read as allowing this, but no owner would want it. It isn't the open question there, since either aisle circuit can be switched on, though not both. It happens too with lamps on plain switches (2,000 lumens, `lowest_level` 100), and with `lowest_level` 20 if Heron's limit and the label's minimum are 20.

### Bug 2: a work behind a gap goes over its limit by more than README.md allows, with no warning
```json
{"room": {"width": 4, "depth": 4, "height": 3, "reflectance": {"floor": 0.8, "ceiling": 0.8, "walls": 0.8}},
 "partitions": [
  {"name": "a", "from": [0, 3.95], "to": [2, 3.95], "reflectance": 0.85},
  {"name": "b", "from": [2.04, 3.95], "to": [4, 3.95], "reflectance": 0.85}],
 "spotlights": [{"circuit": "a", "at": [2.5, 1, 2.5], "aim": [2.02, 0, 1.5], "lumens": 15000, "beam": 10}],
 "works": [{"name": "w", "at": [2, 4, 1.5], "facing": "south", "size": [0.1, 0.05], "max_lux": 50, "min_lux": 50}]}
```

**The program** sets 9%, reports 45.4 lux, and says that every work is within its limit.

**The right answer** is 8%. At 9%, 60 million traced photons give the work 51.2 lux at x = 2.02, which is 11.6% of its limit more than is reported. README.md says "about 5%", and rule 1 in NOTES.md holds the program to that unless it warns. With `--patches 6000` the program itself chooses 8% and reads 45.1, which would be 50.7 at 9%.

With the partitions at y = 3.9, it reports 49.3 and the photons give 53.1. If those are black, the two agree (47.0 and 46.9). Few real works hang like this.

### Bug 3: a lamp that nothing needs is left on
Take bug 1's room. Move Heron to `[6, 3, 1.5]`, give the label's lamp 15 lumens and a `lowest_level` of 100, and make the minimums 25 for the label and 30 for the aisle.

**The program** sets west 100%, east 0% and label 100%. The label gets 117.6 of 25 lux.

**The right answer** has the label's lamp off, since west alone gives the label 91.7. README.md says that a circuit stays off if nothing needs it. The lamp adds 0.09 lux to the underlit aisle, but it isn't one of the aisle's main circuits, and NOTES.md says that others aren't turned up to make something a little less underlit.

### Known gaps, for the owner to decide
- **A flood that can't be switched on can leave a label at 0 lux, when it could have 90 of 100.** This is the open question in NOTES.md, which speaks of "a little less underlit". In examples/alcove.json, take out the walkway and the floor lamp, and give the label's lamp 52 lumens: the label gets 90.1 lux, and Heron 29.4. Now add `{"circuit": "flood", "at": [2.3, 1.2, 2.9], "aim": [2.3, 3, 1.4], "lumens": 6000, "beam": 60, "lowest_level": 10}`. Both circuits stay off, and Heron's limit is blamed, though Heron gets no light at all.
- **A thin shadow on a walkway is missed.** In examples/alcove.json, take out the label and its lamp, and add a partition from `[3.1, 1.05]` to `[3.1, 1.15]`, 0.5 m high. The aisle reads 20.2 of 20 lux, and the exit code is 0. The floor behind that post gets 4.6.
- **A walkway that's lit only by a bright spot can read too low.** In a hall of 30 by 15 m, one read 20.7 lux where photons gave 27.4. That's 24% low, a little past the worst in README.md.
- **Large shows are cut short.** Three of four shows of 40 drawings with lowest levels were, after 6 to 17 s, and said so. There's no way to ask for a longer search.
