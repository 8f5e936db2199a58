# Notes

## Open questions
- Which routes are "ordinary", and so keep the old tolerance? With a feed that's close enough to the edge, even a few bends can miss any percentage. So README.md promises 0.1% wherever its formula comes to less, and the tests hold random routes of up to five bends to the old percentages, with no formula.

## Rules that must always hold
1. The chosen pulls cover every conduit section exactly once.
2. With the brake set to the very figure that's printed, a recommended setup stays under both the tension limit and the sideways crushing limit, the cable doesn't run away, and the readings are those shown, at every friction supplied. With several conductors, the tension limit is the bundle's, and the crushing limit is each conductor's.
3. Equipment goes only where access is allowed.
4. Every tension matches the plain version within the tolerance that README.md states. On ordinary routes, that's no more than 0.1% at frictions of up to 1, and 0.2% up to 1.7.
5. No setup that passes is cheaper than the recommended one, and "no setup passes" is said only when none does.
6. A mistake in the job file is refused with its line, and is never guessed at.
7. Whatever the boxes, no setup is recommended where the conduit is too full or the conductors can jam.
8. Every figure that the sheet says to hold the cable back with is a multiple of the step, which is 0.1 without `brake-step`.
9. A cable that the back tension holds is never braked.

## Other rules
- A setup costs the sum of the foreman's prices for its reel, winches and boxes. It has to pass at every friction supplied, and all of its pulls go in one direction.
- Each pull has one tension at its feed, which is held throughout, at every friction. It has to keep the cable from running away at every friction supplied, wherever its head is in that pull. Where it's more than the back tension, the sheet says to hold the cable back with it.
- A brake is rounded up to a multiple of the step, from its unrounded figure, so 400.03 becomes 450 in steps of 50. The step has no say in whether a pull is braked. The pull has to pass with that multiple, so the step can change the boxes, the direction, a tie, or whether any setup passes. A step may be more than a limit, and then no braked pull passes.
- Where a feed counts as holding the cable though it's short by under a billionth, the sheet shows that feed. The full tension with which the cable hangs still counts toward the highest, and against the limits.
- Between setups that cost the same, fewer boxes win. Next is the one that comes least near a limit, whatever causes the tension. Last is the direction in which the job was written, which the other has to beat by a billionth of a limit.
- A tension that reaches a limit, or comes within a millionth of it, doesn't pass. No other safety factor is added, and nothing for the tolerance, so any margin of safety belongs in the limits that are entered.
- The scouts' error bound, on which "cheapest" rests, may stay tested rather than proved.
- A pull that the search passes and the sheet's check refuses doesn't pass, and the search goes on without it. Only rounding, at sizes far beyond any real job's, is known to cause that.
- A cable is never pushed, so its tension is never below zero, and the tension with which it hangs counts against both limits.
- A winch reading is the tension on the cable's head as it arrives. The rope's own weight and friction are left out, and so is the cable's stiffness. Fill and jamming are only checked in a job that has `conductors`.
- With `conductors`, a back tension that isn't under the bundle's tension limit is refused with its line. It may be more than one conductor's `max-tension`.
- If a ground isn't thinner and `conductors` lacks its `conduit` too, the earlier of the two lines is refused. A job that has a mistake is refused even if its conduit is too full.
- A bend is worked out just as finely at every friction.
- A bend that's level at both ends is level throughout.
- A bend of 180 degrees from straight down to straight up is a sag, and from straight up to straight down a crest.
- A change of slope needs a bend, and the bend's angle has to be able to join the two slopes.
- Lengths, weights, limits and prices go up to 1,000,000,000. A weight, a limit or a radius is at least 0.001. That binds only what's entered, and a bundle's weight, limits and frictions may come to more. Angles have up to three decimals, and prices two.
- A line ends with LF or CR LF. A comment that holds any other line break is refused, since it would hide what looks like the next line.
- A job file that's written over while it's being read is refused as busy, if its size or its time shows that. One that's replaced is read as it was when it was opened.
- Frictions are listed in rising order, and a repeated one counts once.
- When no setup passes, the output says for each direction that the conduit is too full, or else in which bend the conductors can first jam, or else which end lacks access, or which is the first section that no allowed boxes get the cable's head through. For that, a pull is braked as if it ended with that section.
