# Notes

## Rules that must always hold
Here "levels" are only those that the circuits can take, and a thing's "reading" is its printed total.

1. **Limits.** In the calculation, no work or label gets more light than its limit at the whole percentages that are printed, whatever is essential or high in priority.
2. **Levels.** Every circuit gets one level, which is a whole percentage from 0 to 100, and all of its lamps share it. It's never above 0 and below the `lowest_level` of any of those lamps. Two circuit names that differ only by case or white space never get separate levels.
3. **Accuracy.** Unless the report warns that the patches are coarse, a work's or a label's brightest light, and the dimmest light of anything with a minimum, are found as closely as README.md says. So no work or label really gets over 5% more than its limit, and no label that's called lit really gets over 5% less than its minimum. Something that's brighter than its minimum is held to 5% of its reading.
4. **Light** is neither made nor lost, and it doesn't pass through a partition.
5. **The order.** Unless the report says that the search was cut short, the levels follow README.md's steps, to the closeness that it gives. A search that's cut short never gives up what an earlier step gained. So when the search finishes:
   - No label or work is lit at the cost of light that an underlit walkway could safely have had from its main circuits.
   - No label or work is below its essential light if some safe levels that serve the walkways as well would give them all theirs.
   - No label or walkway is too dim if some safe levels would light them all, unless it gives way to a work's essential light or higher priority.
   - Underlit things are as near their minimums as those steps say.
6. **Spare light.** Nothing is left underlit at levels where one step up on one of its main circuits would raise its reading and keep every work and label within its limit, however large the room. A step is one percent, or from off to the circuit's lowest level.
7. **Needless light.** No circuit is left on if switching it off would lose nothing that README.md's steps count, unless rule 6 would turn it on again.
8. **The underlit list** has everything that reads below its minimum, and nothing else. Exactly those below their essential light are marked so.
9. **The reason** that's given for something underlit is true: either no levels would light it, or it would read higher if just the named works and labels had no limits.
10. **The figures** don't flatter: light that's shown beside a limit is never rounded down, light that's shown beside a minimum is never rounded up, and direct and reflected light add up to the total.
11. **A description** with a mistake in it is refused with the reason, and never guessed at.

## Other rules
- A limit gets no margin for error in the calculation, so staff who want one should give a lower limit.
- Up to 3,000 patches are added around bright spots near works and labels, or more if more are asked for, to 20,000 in all. `--patches 6000` leaves the most room for them, and the rays may work longer in proportion to that number.
- Rays check a few points of every work, label and walkway, and have to show that its reading is right to within 4% of its limit or minimum, or of itself if that's more. If they find one wrong, they correct the reflected light on everything in the room, and the levels are chosen again. They aren't used when the patches already bring the warning, or for a minimum of 0. They're random, but the same on every run.
- A dimmer's light is in proportion to its level. The levels have to be converted for a real dimmer that follows a curve.
- A circuit with no `lowest_level` is judged at 1%, so it's nothing's main circuit if that much would break a limit.
- Works and labels are measured at points at most 5 cm apart, and walkways at floor level at most 25 cm apart, edges included. A grid has about 10,000 points at most, so the gaps are wider on a work or a label of over 25 square meters, or a walkway of over 625. All three are measured more finely in narrow beams, and works and labels on both sides of a shadow's edge. A work, or a label that has a limit, is also measured at its center, as near as it gets to each lamp's hot spot, and more finely beside bright spots and where it sees one past a partition. A strip of light or shadow that's under 2 micrometers wide is ignored.
- What one percent of a circuit gives a point is rounded up to a millionth of a lux, and all later sums are exact. So a work or a label whose limit is 0 turns off every circuit that reaches it at all.
- Circuits other than a thing's main ones are turned up to give it its minimum or its essential light, but not to make it a little less underlit.
- "Held back by" names the works and labels that go over their limits as the circuits that give a thing the most light are turned up, a step at a time, once it reads higher. That includes a circuit that can't be on. One across the room is named if it's so near its limit that stray light puts it over. Others may be in the way after those. Works are named before labels.
- A circuit isn't kept on for an underlit thing if it adds under 0.01 lux and doesn't change the reading.
- Light that the search leaves to spare goes to underlit walkways first, and then by README.md's six groups, each in the description's order.
- If several sets of walkways are equally large, the one is lit that leaves the others nearest their minimums. Labels only choose among ways that are as good for the walkways.
- A walkway that no lamp can help costs the labels nothing. That includes one that would read 0.0 lux with every dimmer at 100%.
- If several equally large sets of labels or works could reach their minimums, any one may be lit, but the same description always gets the same report.
- A lamp is a point, whose intensity falls off as a power of the cosine. It has 1 to 1,000,000 lumens and a beam of 1 to 170 degrees. It may be on the ceiling or a wall, where any of its beam that points out of the room is lost, but not within 1 mm of a partition.
- A partition stands on the floor and has no thickness. Partitions may meet and cross, but one can't lie along a wall or another partition. A walkway may run across one.
- A work or a label is laid flat on the nearest surface that faces its way, to within 45 degrees, and has to fit on it. With no `reflectance`, it reflects as that surface does. Where two that have one overlap, the first counts, with works before labels.
- A partition that meets the edge of a work or a label, and runs across its face at under 45 degrees, touches that face and is refused.
- A partition that pokes through a work or a label from behind, by 1 mm or less, is accepted.
- An `essential_lux`, a `priority`, a `lowest_level` or a label's `max_lux` that's `null` counts as left out.
- `lumens` and `lowest_level` are written without a point or an exponent, so `10.0` is refused.
- Names can't be blank, and have to differ within each list, though only case or a space may tell them apart. Circuits are reported as they're typed, in the order in which they first appear.
- When circuits' names are checked for look-alikes, zero-width spaces are white space too, ß is ss, the Turkish ı and İ are i, and an accented letter is the same whether it's typed as one character or two. Accents count, so "étude" and "etude" are separate circuits.
- Lengths are from 0.01 to 1,000 m, and lux values from 0 to 1,000,000. A description is refused if one circuit could put over 100 million lux on something, or if it would take over 20,000 patches.
