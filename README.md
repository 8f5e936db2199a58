# Which End to Pull From

Every bend multiplies the tension that a cable has built up, so the wrong end can ruin it. Give this command a conduit, a cable and the places where equipment may stand. It prints a work sheet with the cheapest passing direction and access boxes, the winch readings to expect, and the most stressed bend.

    stet build -o tmp/whichend
    tmp/whichend examples/plant-room.job

With no file, it reads standard input. It exits with 0 for a work sheet, 1 if no setup passes, 2 for bad input and 3 if the sheet couldn't be written.

That job is

    # A feeder from the basement switchroom to a plant room on the roof.
    units metric
    weight 3.2          # kg/m
    max-tension 4000    # N
    max-sidewall 4400   # N/m
    back-tension 150    # N
    friction 0.2 0.35 0.5

    place Switchroom reel 80 winch 150
    run 40
    bend 90 radius 0.9
    run 25
    place Car-park box 450 winch 120
    run 20
    bend 45 radius 0.9
    run 8
    place Riser-foot box 300 winch 200
    run 1
    bend 90 radius 0.6
    run 24 slope 90
    bend 90 radius 0.6
    run 2
    place Riser-top box 380 winch 260
    run 12
    bend 90 radius 0.9
    run 6
    place Plant-room reel 600 winch 260   # the reel needs a crane

and its sheet is

    Feed the cable in at Switchroom, and pull it toward Plant-room.
    143.4 m, 3 pulls, 2 boxes, cost 1,480.00

    Equipment
      reel   Switchroom   80.00
      winch  Riser-foot  200.00
      box    Riser-foot  300.00
      winch  Riser-top   260.00
      box    Riser-top   380.00
      winch  Plant-room  260.00

    Pull 1: Switchroom to Riser-foot, 95.1 m
      friction  at feed  winch reading   highest  of limit
      0.2       150.0 N       1023.6 N  1023.6 N     25.6%
      0.35      150.0 N       2083.4 N  2083.4 N     52.1%
      0.5       150.0 N       3697.8 N  3697.8 N     92.4%

    Pull 2: Riser-foot to Riser-top, 28.9 m
      friction  at feed  winch reading   highest  of limit
      0.2       150.0 N       1386.6 N  1386.6 N     34.7%
      0.35      150.0 N       1869.4 N  1869.4 N     46.7%
      0.5       150.0 N       2545.9 N  2545.9 N     63.6%

    Pull 3: Riser-top to Plant-room, 19.4 m
      friction  at feed  winch reading  highest  of limit
      0.2       150.0 N        346.7 N  346.7 N      8.7%
      0.35      150.0 N        555.0 N  555.0 N     13.9%
      0.5       150.0 N        837.1 N  837.1 N     20.9%

    Most stressed bend
      the 90° bend on line 21, 121.1 m from Switchroom
      4190.9 N/m at friction 0.5, 95.2% of the crushing limit

    Each way
      Switchroom to Plant-room: 2 boxes, cost 1,480.00
      Plant-room to Switchroom: 2 boxes, cost 1,890.00

## Braking
A cable that goes downhill may run away, and has to be held back at the feed. The crew sets the brake before the pull, and doesn't know the friction. So each pull has one tension at its feed. That's the back tension, if it holds the cable at every friction supplied, and otherwise the least whole number of tenths that does. The pull has to pass with that very figure at every friction. A feed that's short by less than a billionth of itself counts as holding the cable, so one that's exactly enough always does. In examples/roof.job, the route is

    place Roof reel 200
    run 3
    bend 90 radius 0.9
    run 20 slope -90
    bend 90 radius 0.9
    run 15
    place Hall box 300 winch 100
    run 30
    bend 90 radius 0.9
    run 11
    place Switchroom winch 150

and its sheet has

    Pull 1: Roof to Switchroom, 83.2 m
      friction  at feed  winch reading   highest  of limit
      0.2       371.0 N        357.0 N   508.7 N     12.7%
      0.35      371.0 N       1236.2 N  1236.2 N     30.9%
      0.5       371.0 N       3119.7 N  3119.7 N     78.0%
      The cable can run away. Hold it back at Roof with 371.0 N throughout.
      Brake no harder, since every bend multiplies that too.

The lowest friction sets the brake, and the highest multiplies it most. So a narrower range of frictions, where it's known, can save boxes. With `friction 0.35 0.5`, the first example goes down from the plant room with one box, and costs 1,250.00.

### A dial that goes in steps
With `brake-step`, a pull that needs braking has its figure rounded up to a multiple of that step, and not just to a tenth. examples/dial.job is the same job with

    brake-step 50

and its sheet has

    Pull 1: Roof to Switchroom, 83.2 m
      friction  at feed  winch reading   highest  of limit
      0.2       400.0 N        421.3 N   548.4 N     13.7%
      0.35      400.0 N       1387.0 N  1387.0 N     34.7%
      0.5       400.0 N       3425.7 N  3425.7 N     85.6%
      The cable can run away. Hold it back at Roof with 400.0 N throughout.
      Brake no harder, since every bend multiplies that too.

The multiple is the whole tension at the feed, and isn't added to the back tension. The readings and the most stressed bend follow from it, and the pull has to pass with it, so a coarse step can cost a box or leave no setup that passes. A pull that the back tension holds isn't braked, and enters with the back tension, whether or not that's a multiple.

## Several conductors
Conductors that are pulled together wedge against the wall, share the load unevenly, and can jam. With a `conductors` line, `weight`, `max-tension` and `max-sidewall` describe one conductor. The bundle weighs as much as all of them and the ground, and the back tension, the brake and the readings are the bundle's. examples/conductors.job starts with

    units us
    conductors 3 diameter 0.949
    ground weight 0.2 diameter 0.378
    conduit 3.068
    weight 1.66
    max-tension 4000
    max-sidewall 500

and its sheet has this before "Equipment":

    Cable
      3 conductors and a ground, cradled
      ratio 3.23, fill 30.3%, weight correction 1.267
      tension limit 8000.0 lbf

Here x is diameter / (conduit − diameter).

| Conductors | Lay | Weight correction c | Crushing share | Load bearers |
|-|-|-|-|-|
| 1 | single | 1 | 1 | 1 |
| 2 | paired | 1/√(1−x²) | c/2 | 2 |
| 3 | cradled | 1+4x²/3 | (3c−2)/3 | 2 |
| 3 twisted | triangular | 1/√(1−x²) | c/2 | 3 |
| 4 | diamond | 1+2x² | c/2 | 3 |

- Every friction is multiplied by c, in runs and bends, and for the brake too. The sheet shows frictions as they were entered.
- A bend crushes a conductor with the crushing share times the tension, divided by its radius. "Most stressed bend" shows that.
- The tension limit is `max-tension` times the load bearers, or `max-pull` if that's lower. It holds everywhere, and "of limit" refers to it.
- Fill is the wires' cross-section as a share of the conduit's. At most 53% is allowed for one wire, 31% for two and 40% for more, counting the ground.
- The ratio is the conduit's diameter divided by a conductor's. From 2.8 to 3.2 inclusive, three untwisted conductors can jam in any bend, with or without a ground.

Fill and ratio are compared exactly. Fill is shown rounded up to a tenth, and the ratio to the nearest hundredth, halves up. If the conduit is too full, or else the conductors can jam, no setup passes, whatever the boxes. Both lines of "Each way" then say so, and for a jam each names the first bend in its direction:

    A to B: the conduit is 31.1% full, and 31% is allowed
    A to B: at ratio 3.20, the conductors can jam in the 90° bend on line 10

## The job file
| Line | Meaning |
|-|-|
| `units metric` or `units us` | m, kg/m, N and N/m, or ft, lb/ft, lbf and lbf/ft |
| `weight W` | The cable's weight for each unit of length |
| `max-tension T` | The pulling limit |
| `max-sidewall P` | The sideways crushing limit, on the tension in a bend divided by its radius |
| `back-tension T` | The drag with which the cable enters each pull. It's 0 if left out |
| `brake-step S` | The step of the brake's dial, in N or lbf, from 0.1 to 1,000,000,000, with up to one decimal. It's 0.1 if left out |
| `friction F...` | One or more values, from 0.001 to 2. A setup has to pass at all of them |
| `conductors N diameter D [twisted]` | 1 to 4 alike, each D across. Only three may be twisted. It needs `conduit`, and the next three need it |
| `conduit D` | The inside diameter, throughout. Diameters are in mm or inches, from 0.001 to 1,000, with up to three decimals |
| `ground weight W diameter D` | One thinner wire, which adds only weight and fill |
| `max-pull T` | What the grip, rope and winch can bear |
| `run LENGTH [slope DEGREES]` | A straight run, from -90 (straight down) to 90 (straight up). It's level if no slope is given |
| `bend DEGREES radius R` | A bend of up to 180 degrees. The runs on each side give its slopes, so put `run 0` between two bends. **A bend of 180 degrees always turns sideways.** Enter one that climbs or falls as two bends, as shown below |
| `place NAME [reel PRICE] [winch PRICE] [box PRICE]` | A place with a one-word name. Equipment is allowed only if it has a price here, which may be 0 |

Write the route in order, from a place at one end to a place at the other. The reel goes at an end. A pull can stop at a place in between only if that has both `box` and `winch`, and the cable is then fed in again there.

The slopes can't settle which way a U-turn goes, so `bend 180` is taken to turn sideways, with its center level with its ends. Between level runs, it's level throughout. A U-turn up to the floor above is two bends:

    run 2
    bend 90 radius 2
    run 0 slope 90
    bend 90 radius 2
    run 2

For one that falls, write `slope -90`. It matters: at 5 kg/m, friction 0.3 and a back tension of 50 N, this pull takes 532.6 N, and with `bend 180 radius 2` the sheet says 284.1 N.

`#` starts a comment, so a name such as `MH#3` is refused. So is `Box #3`: a place with no prices is refused if its comment has a digit from 0 to 9 straight after the `#`. `Box # 3` is still a place called Box with a comment.

## Tolerance
Every tension is within **0.1% of its pull's highest tension, or 0.00002 × w × R × e^(f × A) if that's more**, before it's rounded to a tenth. That's measured against the plain version, which follows the smooth equation for a bend.

- w is the cable's weight for each unit of length, as a force.
- R is the sum of the radii of the pull's bends that aren't level.
- f is the highest friction, after any weight correction.
- A is the sum of the angles of all the pull's bends, in radians.

On an ordinary route the 0.1% is the larger, and so is the whole tolerance. With up to 360° of bends, that's so at frictions of up to 0.5 if the highest tension is at least half of w × R, and at frictions of up to 1 if it's at least 11 times w × R.

The formula is for a cable that has next to no tension, is only just held, or all but lifts off in a sag. Then the bends multiply a small error while the tension stays low, and the error can be on the low side. It's a worst case, and is very loose after many bends. Down a stairwell of 16 that's only just held, it allows the whole tension, and the sheet is 0.06% low.

For a braked pull, the tolerance is for what it takes to hold the cable, and for the tensions that follow from the printed brake. If what it takes is within the tolerance of a multiple of the step, or of the back tension, the brake may be on the other side of that from the plain version's. Nothing is added to a tension for the tolerance.

## How it works
SIMD lanes march along the route, each with one direction, latest box and friction. Setups with the same latest box fare alike from there on, so the search keeps only the best of them, and finds the cheapest of all sets of boxes without listing them.

| Step | Modules in src/ | How |
|-|-|-|
| Read | `piece`, `tidy`, `job_file`, `comments`, `names` | Each core scans a piece of the file into the columns of a `route`. Settings and mistakes are read a line at a time. |
| Bundle | `wires`, `conductors` | Several conductors become one cable, with the bundle's weight, limits and corrected frictions. If they don't fit, there's no search. |
| Search | `reach`, `relay`, `lanes`, `brake`, `dial`, `search` | Lanes in single precision find how far each pull can reach, with a bound on their error. Close calls are marched again exactly. Tension grows with friction, so only the lowest and the highest are marched. A pull whose cable can run away is then followed by itself, back to find its brake and forward with that. |
| Check | `sheet`, `sweep`, `progress`, `turns`, `crossing`, `room` | The winner is worked out again at every friction, 16 side by side, before anything is printed. What holds the cable back is followed only where a bound can't show that it's harmless. If that sets any brakes, a second sweep has them on. |
| Print | `report`, `table`, `figures` | One core prints pages while the others write the next. |

`src/forces.stet` has the physics, and `src/profile.stet` follows one pull in the simplest way. `physics`, `wedging`, `clearance` and `floor` are never built. They define the claims' tensions, rules for several conductors, margin and "cheapest", and src/proofs/ has the lemmas.

These times are on four cores with AVX-512, with the sheet written to a file. `python3 bench/feeder.py SECTIONS` prints such a feeder.

| Job | Time | Memory |
|-|-|-|
| The first example | 1.5 ms | 2.5 MB |
| A feeder of 400 sections, at 16 frictions | 4 ms | 2.6 MB |
| One of 400,000 sections | 0.7 s, or 2.7 s on one core | 18 MB |

Nearly all of that goes to bends that aren't level, which are followed in slices of an eighth of a degree.

If a pull can pass some 240 runs, or a great many are ties or close calls, the search marches every setup exactly. That takes about 0.2 s for 700,000 level sections that repeat, and 4 s if every pull needs its brake. The worst case is quadratic: 100,000 places that one pull can pass take about 10 s. With a sloping bend at each, and a friction so low that a pull passes thousands of them, they take minutes. A braked pull has to be followed afresh for each place where it might end, so one that can pass 1,000 places takes 40 ms, 10,000 take 3 to 10 s, and 50,000 take minutes. Bends that aren't level add to that: a stairwell of 20,000 quarter turns, with a place at each, takes 14 s.

## What's proved, and what's only tested
The proofs start from the job as it's stored once it has been read, and stop before the sheet is printed. Their tensions are those of "the model", which is the formulas in `src/physics.stet`. So most of the reading, the printing, and how near the model comes to a real cable are only tested. The proofs take every rounding in the arithmetic into account. They're about runs that finish, and don't rule out a panic.

**Proved of every recommended setup** (`Sheet.is_sound`, `plan.make`, `sheet.feed_is_the_least_that_holds`, `sheet.brake_is_as_printed`, `sheet.held_cable_is_not_braked`)
- Its pulls cover every section exactly once, and all go in the sheet's direction.
- Each pull has one tension at its feed, which keeps the cable from running away at every friction supplied, or is short of that by at most a billionth. It's the back tension if that's enough, and then the pull isn't braked. Otherwise it's the least multiple of the step that is, and so a whole number of tenths.
- With that tension held throughout, the pull stays under the tension limit in every section and under the crushing limit in every bend, at every friction supplied. It also does so with only the braking that each friction needs. Every run checks this, and the check is proved to refuse only a pull that breaks it.
- Before they're rounded, the readings at the feed, at the winch and at the highest point are exactly the model's, and none reaches the tension limit.
- Each pull has a reel or a box at its feed and a winch at its other end, at places that allow them. The cost is the sum of their prices.

**Proved of several conductors** (`plan.make`, `Job.is_as_entered`, `sheet.conductors_are_spared`)
- There's no sheet where the conduit is too full, or has a bend in which the conductors can jam. No other job is turned down for its fill or its ratio.
- The bundle's weight, limits and frictions follow the rules under "Several conductors", and all that's proved here of a cable holds of the bundle.
- So at every friction supplied, each pull keeps the bundle under its tension limit, and each conductor under its crushing limit.
- Fill and ratio are rounded as those rules say.

**Proved of the search** (`plan.make`). Here a setup passes if its wires fit, its equipment is allowed, and its pulls are safe as above, with a margin of a millionth. The margin is judged by the search's own formulas, in `src/clearance.stet`. That they turn down no pull that's further than that from its limits is only tested.
- On a route of under 2,000 runs, "No setup passes" is said only if none does. A place straight after a bend counts as one more run.
- **That the recommended setup is the cheapest is only partly proved,** on any route, and so is "No setup passes" on a longer one. The search starts with a quick estimate of how far a pull can reach from each place, which the code calls the scouts. Both rules are proved if that estimate is never too short, and starts no pull where none is allowed. That's only tested, and no run checks it.

**Proved of reading.** A section or a price comes back from the route as it was stored, and storing more never changes it. Storing a place, bend or run from a single line adds no other length or equipment. Most lines are read in larger pieces, and joining those keeps all of their sections and prices, in order.

**Checked on every run.** The search's setup has its boxes in order, uses only allowed equipment and costs what the search says, or the program stops without a sheet. If the sheet finds one of its pulls over a limit, the search goes on without that pull. Rounding can cause that at absurd sizes. In tests it never does at real ones, even two millionths from a limit. Under "Each way", the direction that wasn't chosen is the search's word alone, and isn't checked.

**Only tested**
- The tolerance. It's tested at frictions of up to 3.5, which no job exceeds, on random routes, on feeds that only just hold the cable, and on cables that all but lift off in a sag. A search for the worst pull found none that uses half of it. The model also matches handbook formulas.
- That ordinary routes do without the tolerance's formula. Random routes of realistic sizes, with up to five bends of any angle, match the plain version to 0.1% at frictions of up to 1, and to 0.2% up to 1.7. So do the stairwell and the two drops into a U-turn in src/profile.tests, and at frictions of up to 1, stairwells of up to 20 bends whose feed has the weight of 2 mm of cable to spare.
- That the search's margin is a millionth. Pulls pass two millionths under a limit, and not half a millionth under it.
- How ties in cost are broken, and which section is named when nothing gets through. The tests compare the search with trying every set of boxes, and with a plain search at every friction.
- That the stored job is the one in the file: its numbers, units and settings, every line of its route, and each place between the right sections. So is refusing the file's mistakes.
- Rounding the readings, finding the most stressed bend, and laying the sheet out, which includes its lines about the brake and the cable, and that a multiple of the step is printed as just that. So is which reason "Each way" gives for wires that don't fit, and the bend that it names.
