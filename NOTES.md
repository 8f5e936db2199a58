# Notes

## Rules that must always hold
1. The chosen pulls cover every conduit section exactly once.
2. A recommended setup stays under both the tension limit and the sideways crushing limit, at every friction supplied. With several conductors, the tension limit is the bundle's, and the crushing limit is each conductor's.
3. Each pull has one tension at its feed, which is held throughout. A cable that the back tension holds is never braked, and any other is held back with a multiple of the step, which is 0.1 without `brake-step`. With the very figure that's printed, rule 2 holds, the readings are those shown, and the cable doesn't run away at any friction supplied, wherever its head is in the pull.
4. Equipment goes only where access is allowed.
5. Every tension matches the plain version within the tolerance that README.md states. A route is ordinary where README.md's formula comes to less than 0.1%, and there the tolerance is 0.1%.
6. No setup that passes is cheaper than the recommended one, and "no setup passes" is said only when none does.
7. A mistake in the job file is refused with its line, and is never guessed at.
8. Whatever the boxes, no setup is recommended where the conduit is too full or the conductors can jam.

## Other rules
### Choosing a setup
- A tension that reaches a limit, or comes within a millionth of it, doesn't pass. No other safety factor is added, so any margin of safety belongs in the limits that are entered.
- Between setups that cost the same, fewer boxes win. Next is the one that comes least near a limit, whatever causes the tension. Last is the direction in which the job was written, which the other has to beat by a billionth of a limit.
- When no setup passes and the wires fit, the output says for each direction which end lacks access, or else which is the first section that no allowed boxes get the cable's head through. For that, a pull is braked as if it ended with that section.

### Tensions
- A brake is rounded up from its unrounded figure, so 400.03 becomes 450 in steps of 50. The step can change the direction or a tie, as well as the boxes. It may be more than a limit, and then no braked pull passes. Where a feed counts as holding the cable though it's short by under a billionth, the sheet shows that feed.
- A cable is never pushed, so its tension is never below zero. The full tension with which it hangs counts toward the highest and against both limits, even where the feed is that billionth short.
- A winch reading is the tension on the cable's head as it arrives. The rope's own weight and friction are left out, and so is the cable's stiffness.
- A bend that's level at both ends is level throughout. One of 180 degrees from straight down to straight up is a sag, and from straight up to straight down a crest.

### Reading a job
- A change of slope needs a bend, and the bend's angle has to be able to join the two slopes.
- Lengths, weights, limits and prices go up to 1,000,000,000. A weight, a limit or a radius is at least 0.001. That binds only what's entered, and a bundle's weight, limits and frictions may come to more. Angles have up to three decimals, and prices two.
- Frictions are listed in rising order, and a repeated one counts once.
- A back tension that isn't under the tension limit is refused with its line. With `conductors` that's the bundle's limit, so it may be more than one conductor's `max-tension`.
- Fill and jamming are only checked in a job that has `conductors`. A job that has a mistake is refused even if its conduit is too full. If a ground isn't thinner and `conductors` lacks its `conduit` too, the earlier of the two lines is refused.
- A line ends with LF or CR LF. A comment that holds any other line break is refused, since it would hide what looks like the next line.
- A job file that's written over while it's being read is refused as busy, if its size or its time shows that. One that's replaced is read as it was when it was opened.
