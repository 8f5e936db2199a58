# Notes

## Open questions
- **May one setup pull in both directions?** The spec gives a setup "one direction", so all of its pulls go the same way, and the cable stays in one piece. Feeding from a middle box toward both ends isn't tried, though it could be cheaper.
- **What is "cheapest"?** The spec names no costs. The foreman prices each reel, winch and box at each place, and a setup costs their sum.
- **Which friction is the "worst"?** Usually the highest, but a cable that runs away downhill needs the most braking at the lowest. So a setup has to pass at every value supplied.

## Rules that must always hold
1. The chosen pulls cover every conduit section exactly once.
2. A recommended setup stays under both the tension limit and the sideways crushing limit, at every friction supplied.
3. Equipment goes only where access is allowed.
4. Tensions match the plain version within tolerance.
5. No passing setup is cheaper than the recommended one, and "no setup passes" is said only when none does.
6. A mistake in the job file is refused with its line, and is never guessed at.
