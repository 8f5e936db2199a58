# Notes

## Open questions
- **Can the crew brake just as hard as the cable needs?** Each friction is checked with only its own braking. But the crew doesn't know the friction, and may set the brake to the figure on the sheet. In README.md's example, 316.9 N held throughout at friction 0.5 takes the last bend of pull 1 to 139% of the crushing limit, where the sheet says 72.8%. The sheet only warns against it. The alternative is to pass a pull only if it's safe at the highest friction with the most braking, which would add boxes.
- **Should braking count when costs tie?** It doesn't. In a shaft, a box that leaves the cable hanging at 99.8% of its limit can be chosen over one of the same price that leaves it at 75%.
- **What tolerance is meant?** The spec gives none, and README.md says what's met. Limits are judged by the model to a millionth, with nothing added for its error, so any margin of safety has to be in the limits that are entered.
- **Should `Box #3` be refused as a name, as `MH#3` is?** `place Box #3 box 450 winch 120` is read as a place called Box with no equipment, since it can't be told from prices that were commented out.
- **May one setup pull in both directions?** The spec gives a setup "one direction", so all of its pulls go the same way, and the cable stays in one piece. Feeding from a middle box toward both ends isn't tried, though it could be cheaper.
- **What is "cheapest"?** The spec names no costs. The foreman prices each reel, winch and box at each place, and a setup costs their sum.
- **Which friction is the "worst"?** Usually the highest, but a cable that runs away downhill needs the most braking at the lowest. So a setup has to pass at every value supplied.

## Rules that must always hold
1. The chosen pulls cover every conduit section exactly once.
2. A recommended setup stays under both the tension limit and the sideways crushing limit, at every friction supplied.
3. Equipment goes only where access is allowed.
4. Tensions match the plain version within tolerance.
5. No passing setup is cheaper than the recommended one, and "no setup passes" is said only when none does.
6. A mistake in the job file is refused with its line, and is never guessed at.

## Other rules
- Between setups that cost the same, fewer boxes win. Next is the one whose pulling comes least near a limit, leaving out tension that only comes from braking. Last is the direction in which the job was written, which the other has to beat by a billionth of a limit.
- A tension that reaches a limit, or comes within a millionth of it, doesn't pass. No other safety factor is added.
- A pull that the search passes and the sheet's check refuses doesn't pass, and the search goes on without it. Only rounding, at sizes far beyond any real job's, is known to cause that.
- A cable is never pushed. Where it would run away downhill, it's taken to be braked at the feed just enough to stay taut, and the tension with which it hangs counts against both limits. The sheet gives the braking.
- A winch reading is the tension on the cable's head as it arrives. The rope's own weight and friction are left out, and so are the cable's stiffness and jamming.
- A bend that's level at both ends is level throughout, and a bend of 180 degrees turns sideways.
- A change of slope needs a bend, and the bend's angle has to be able to join the two slopes.
- Lengths, weights, limits and prices go up to 1,000,000,000. A weight, a limit or a radius is at least 0.001. Angles have up to three decimals, and prices two.
- A line ends with LF or CR LF. A comment that holds any other line break is refused, since it would hide what looks like the next line.
- A job file that's written over while it's being read is refused as busy, if its size or its time shows that. One that's replaced is read as it was when it was opened.
- Frictions are listed in rising order, and a repeated one counts once.
- When no setup passes, the output says for each direction which end lacks access, or which is the first section that no allowed boxes get the cable through.
