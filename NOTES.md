# Notes

## Open questions
- **Which gives way when a walkway and a label compete for the same work's allowance?** The spec only says that the work wins. Walkways come first here, since people can trip, and then labels.
- **Is a limit for a work's brightest point or its average?** It's for the brightest point, since that's where paper fades. In the same way, a label or a walkway is judged at its dimmest point.
- **Does a dimmer at 50% give half the light?** It's taken to. Many real dimmers follow a curve, and their levels would have to be converted.

## Rules that must always hold
1. No work gets more light than its limit, at the whole percentages that are printed.
2. Every circuit gets one level, which is a whole percentage from 0 to 100, and all of its lamps share it.
3. Every label or walkway that's too dim is listed, and none that's bright enough is.
4. No label or walkway is left too dim if some levels would light them all within the works' limits.
5. The figures don't flatter: a work's light is never rounded down, a label's or a walkway's is never rounded up, and direct and reflected light add up to the total.
6. Light is neither made nor lost, and it doesn't pass through a partition.
7. A description with a mistake in it is refused with the reason, and never guessed at.
