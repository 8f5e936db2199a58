# Which End to Pull From

This command helps a foreman plan how to pull an electrical cable through a conduit. Every bend multiplies the tension that the cable has built up, so pulling from the wrong end can ruin it.

You describe the conduit, the cable and the places where equipment may stand. The command works out which end to feed the cable from, and where to add access boxes so that it can be pulled in stages. It prints a work sheet with the cheapest setup that keeps the cable under its limits, the winch readings to expect, and the most stressed bend.

## Running it
From the project's folder, build the command and give it a job file:

    stet build -o tmp/whichend
    tmp/whichend examples/plant-room.job

That job file is

    # A feeder from the basement switchroom to a plant room on the roof.
    units metric
    weight 3.2          # kg/m
    max-tension 4000    # N
    max-sidewall 4400   # N/m
    back-tension 150    # N
    friction 0.2 0.35 0.5

    place Switchroom reel 80 winch 150
    run 40
    bend 90 radius 0.9
    run 25
    place Car-park box 450 winch 120
    run 20
    bend 45 radius 0.9
    run 8
    place Riser-foot box 300 winch 200
    run 1
    bend 90 radius 0.6
    run 24 slope 90
    bend 90 radius 0.6
    run 2
    place Riser-top box 380 winch 260
    run 12
    bend 90 radius 0.9
    run 6
    place Plant-room reel 600 winch 260   # the reel needs a crane

and the command prints

    Feed the cable in at Switchroom, and pull it toward Plant-room.
    143.4 m, 3 pulls, 2 boxes, cost 1,480.00

    Equipment
      reel   Switchroom   80.00
      winch  Riser-foot  200.00
      box    Riser-foot  300.00
      winch  Riser-top   260.00
      box    Riser-top   380.00
      winch  Plant-room  260.00

    Pull 1: Switchroom to Riser-foot, 95.1 m
      friction  at feed  winch reading   highest  of limit
      0.2       150.0 N       1023.6 N  1023.6 N     25.6%
      0.35      150.0 N       2083.4 N  2083.4 N     52.1%
      0.5       150.0 N       3697.8 N  3697.8 N     92.4%

    Pull 2: Riser-foot to Riser-top, 28.9 m
      friction  at feed  winch reading   highest  of limit
      0.2       150.0 N       1386.6 N  1386.6 N     34.7%
      0.35      150.0 N       1869.4 N  1869.4 N     46.7%
      0.5       150.0 N       2545.9 N  2545.9 N     63.6%

    Pull 3: Riser-top to Plant-room, 19.4 m
      friction  at feed  winch reading  highest  of limit
      0.2       150.0 N        346.7 N  346.7 N      8.7%
      0.35      150.0 N        555.0 N  555.0 N     13.9%
      0.5       150.0 N        837.1 N  837.1 N     20.9%

    Most stressed bend
      the 90° bend on line 21, 121.1 m from Switchroom
      4190.9 N/m at friction 0.5, 95.2% of the crushing limit

    Each way
      Switchroom to Plant-room: 2 boxes, cost 1,480.00
      Plant-room to Switchroom: 2 boxes, cost 1,890.00

The sheet says to put the reel in the switchroom, and to pull the cable in three stages, with a box at each end of the riser. Nobody knows the friction exactly, so each pull has a row for every value that the job lists. A row gives the tension where the cable goes in, what the winch reads as the cable arrives, and the highest tension on the way, which is also shown as a share of the tension limit. "Each way" compares the two directions.

If you name no file, the command reads the job from standard input. It exits with 0 after a work sheet, with 1 if no setup passes, with 2 if the job has a mistake or can't be read, and with 3 if the sheet couldn't be written.

## The job file
A job file has one setting, or one part of the route, on each line. These are the settings, which may come in any order:

| Line | Meaning |
|-|-|
| `units metric` or `units us` | Metric jobs use m, kg/m, N and N/m. US jobs use ft, lb/ft, lbf and lbf/ft. |
| `weight W` | The cable weighs W for each unit of length. |
| `max-tension T` | The cable's tension has to stay under T. |
| `max-sidewall P` | The tension in a bend, divided by its radius, has to stay under P. This is the crushing limit. |
| `friction F...` | A setup has to pass at each of these values, which are from 0.001 to 2. |
| `back-tension T` | The cable enters each pull with this drag. It's 0 if the line is left out. |
| `brake-step S` | The brake's dial goes in steps of S, in N or lbf. That's from 0.1 to 1,000,000,000, with up to one decimal, and is 0.1 if the line is left out. |

The first five are required. A job with several conductors has [a few more](#several-conductors).

The other lines describe the route. Write them in order, from a place at one end to a place at the other.

| Line | Meaning |
|-|-|
| `place NAME [reel PRICE] [winch PRICE] [box PRICE]` | A place has a one-word name. Equipment is allowed there only if it has a price, which may be 0. |
| `run LENGTH [slope DEGREES]` | A run is straight. Its slope is from -90 (straight down) to 90 (straight up), and it's level if none is given. |
| `bend DEGREES radius R` | A bend turns by up to 180 degrees. The runs on each side give its slopes, so put `run 0` between two bends. |

The reel goes at an end. A pull can stop at a place in between only if that has both `box` and `winch`, and the cable is then fed in again there. All of a setup's pulls go in one direction, and it costs the sum of the prices of its reel, winches and boxes.

`#` starts a comment, so a name such as `MH#3` is refused. So is `Box #3`, because a place with no prices is refused if its comment has a digit from 0 to 9 straight after the `#`. But `Box # 3` is a place called Box with a comment, and any prices after the `#` are part of that comment.

### U-turns
**A bend of 180 degrees always turns sideways. Enter one that climbs or falls as two bends.**

The slopes can't settle which way a U-turn goes, so `bend 180` is taken to turn sideways, with its center level with its ends. Between level runs, it's level throughout. A U-turn up to the floor above is two bends:

    run 2
    bend 90 radius 2
    run 0 slope 90
    bend 90 radius 2
    run 2

For one that falls, write `slope -90`. It matters: at 5 kg/m, friction 0.3 and a back tension of 50 N, this pull takes 532.6 N, and with `bend 180 radius 2` the sheet says 284.1 N.

## Braking
A cable that goes downhill may run away, and has to be held back at the feed. The crew sets the brake before the pull, and doesn't know the friction. So each pull has one tension at its feed, and has to pass with that very figure at every friction.

If the back tension holds the cable at every friction supplied, the pull isn't braked. Otherwise the brake is the least whole number of tenths that does. A feed that's short by less than a billionth of itself counts as holding the cable, so one that's exactly enough always does.

In examples/roof.job, the route is

    place Roof reel 200
    run 3
    bend 90 radius 0.9
    run 20 slope -90
    bend 90 radius 0.9
    run 15
    place Hall box 300 winch 100
    run 30
    bend 90 radius 0.9
    run 11
    place Switchroom winch 150

and its sheet has

    Pull 1: Roof to Switchroom, 83.2 m
      friction  at feed  winch reading   highest  of limit
      0.2       371.0 N        357.0 N   508.7 N     12.7%
      0.35      371.0 N       1236.2 N  1236.2 N     30.9%
      0.5       371.0 N       3119.7 N  3119.7 N     78.0%
      The cable can run away. Hold it back at Roof with 371.0 N throughout.
      Brake no harder, since every bend multiplies that too.

The lowest friction sets the brake, and the highest multiplies it most. So a narrower range of frictions, where it's known, can save boxes. With `friction 0.35 0.5`, the first example goes down from the plant room with one box, and costs 1,250.00.

### A dial that goes in steps
With `brake-step`, a pull that needs braking has its figure rounded up to a multiple of that step, and not just to a tenth. examples/dial.job is the same job with

    brake-step 50

and its sheet has

    Pull 1: Roof to Switchroom, 83.2 m
      friction  at feed  winch reading   highest  of limit
      0.2       400.0 N        421.3 N   548.4 N     13.7%
      0.35      400.0 N       1387.0 N  1387.0 N     34.7%
      0.5       400.0 N       3425.7 N  3425.7 N     85.6%
      The cable can run away. Hold it back at Roof with 400.0 N throughout.
      Brake no harder, since every bend multiplies that too.

The multiple is the whole tension at the feed, and isn't added to the back tension. The readings and the most stressed bend follow from it, and the pull has to pass with it, so a coarse step can cost a box or leave no setup that passes. A pull that the back tension holds isn't braked, and enters with the back tension, whether or not that's a multiple.

## Several conductors
Conductors that are pulled together wedge against the wall, share the load unevenly, and can jam. With a `conductors` line, `weight`, `max-tension` and `max-sidewall` describe one conductor. The bundle weighs as much as all of them and the ground, and the back tension, the brake and the readings are the bundle's.

| Line | Meaning |
|-|-|
| `conductors N diameter D [twisted]` | There are 1 to 4 conductors, which are alike and D across. Only three may be twisted. |
| `conduit D` | The conduit's inside diameter is D throughout. |
| `ground weight W diameter D` | There's also one thinner wire, which adds only weight and fill. |
| `max-pull T` | The grip, rope and winch can bear T. |

`conductors` needs `conduit`, and the other three lines need `conductors`. Diameters are in mm or inches, from 0.001 to 1,000, with up to three decimals.

examples/conductors.job starts with

    units us
    conductors 3 diameter 0.949
    ground weight 0.2 diameter 0.378
    conduit 3.068
    weight 1.66
    max-tension 4000
    max-sidewall 500

and its sheet has this before "Equipment":

    Cable
      3 conductors and a ground, cradled
      ratio 3.23, fill 30.3%, weight correction 1.267
      tension limit 8000.0 lbf

How the conductors lie depends on how many there are. In this table, x is diameter / (conduit − diameter).

| Conductors | Lay | Weight correction c | Crushing share | Load bearers |
|-|-|-|-|-|
| 1 | single | 1 | 1 | 1 |
| 2 | paired | 1/√(1−x²) | c/2 | 2 |
| 3 | cradled | 1+4x²/3 | (3c−2)/3 | 2 |
| 3 twisted | triangular | 1/√(1−x²) | c/2 | 3 |
| 4 | diamond | 1+2x² | c/2 | 3 |

- Every friction is multiplied by c, in runs and bends, and for the brake too. The sheet shows frictions as they were entered.
- A bend crushes a conductor with the crushing share times the tension, divided by its radius. "Most stressed bend" shows that.
- The tension limit is `max-tension` times the load bearers, or `max-pull` if that's lower. It holds everywhere, and "of limit" refers to it.
- Fill is the wires' cross-section as a share of the conduit's. At most 53% is allowed for one wire, 31% for two and 40% for more, counting the ground.
- The ratio is the conduit's diameter divided by a conductor's. From 2.8 to 3.2 inclusive, three untwisted conductors can jam in any bend, with or without a ground.

Fill and ratio are compared exactly. Fill is shown rounded up to a tenth, and the ratio to the nearest hundredth, halves up. If the conduit is too full, or else the conductors can jam, no setup passes, whatever the boxes. Both lines of "Each way" then say so, and for a jam each names the first bend in its direction:

    A to B: the conduit is 31.1% full, and 31% is allowed
    A to B: at ratio 3.20, the conductors can jam in the 90° bend on line 10

## Tolerance
Every tension is within **0.1% of its pull's highest tension, or 0.00002 × w × R × e^(f × A) if that's more**, before it's rounded to a tenth. That's measured against the plain version, a slow, separate calculation in src/plain.tests that follows the smooth equation for a bend.

- w is the cable's weight for each unit of length, as a force.
- R is the sum of the radii of the pull's bends that aren't level.
- f is the highest friction, after any weight correction.
- A is the sum of the angles of all the pull's bends, in radians.

A route is ordinary where that formula comes to less than 0.1%, and there the 0.1% is the whole tolerance. With up to 360° of bends, that's so at frictions of up to 0.5 if the highest tension is at least half of w × R, and at frictions of up to 1 if it's at least 11 times w × R.

The formula is for a cable that has next to no tension, is only just held, or all but lifts off in a sag. Then the bends multiply a small error while the tension stays low, and the error can be on the low side. It's a worst case, and is very loose after many bends. Down a stairwell of 16 that's only just held, it allows the whole tension, and the sheet is 0.06% low.

For a braked pull, the tolerance is for what it takes to hold the cable, and for the tensions that follow from the printed brake. If what it takes is within the tolerance of a multiple of the step, or of the back tension, the brake may be on the other side of that from the plain version's. Nothing is added to a tension for the tolerance.

## What's proved, and what's only tested
What's proved holds for every job, and the compiler checks that. What's only tested has been tried on many jobs, and could still be wrong on another. The proofs cover the calculation, from the job as it's been read to the sheet's figures before they're rounded. They go by the program's formulas for tension, so they don't show how a real cable will behave. Nor do they rule out that the command stops with an error and gives no answer.

**This is proved of every recommended setup:**
- Its pulls cover every section of the conduit exactly once, and all go the way that the sheet says.
- At every friction supplied, the cable stays under the tension limit in every section, and under the crushing limit in every bend. Every run checks this before it prints a sheet.
- Each pull has one tension at its feed, which keeps the cable from running away at every friction supplied, to within a billionth. A cable that the back tension holds isn't braked. Any other gets the lightest setting on the dial that holds it, and the pull stays under its limits with that very setting.
- The readings are exactly what the formulas give, before they're rounded.
- The reel, the winches and the boxes stand only where they're allowed, and the cost is the sum of their prices.
- Several conductors follow the rules given above for them. The bundle stays under its tension limit, and each conductor under its crushing limit. There's no sheet if the conduit is too full or the conductors can jam, and no other job is turned down for its fill or its ratio.

**This is only partly proved:**
- **That the recommended setup is the cheapest.** The search starts with a quick estimate of how far a pull can reach from each place. The setup is proved to be the cheapest if that estimate is never too short, and starts no pull where none is allowed. That much is only tested.
- **That "No setup passes" is right.** It's proved on a route of under 2,000 runs, where a place straight after a bend counts as one more run. On a longer route, it rests on the same estimate.

For both of those, a pull only passes if it's under its limits by the search's margin. That this margin is a millionth is only tested.

**This is only tested:**
- The tensions are within the tolerance, and match handbook formulas.
- The job file is read as it was written, and its mistakes are refused.
- A tie in cost goes to the right setup, and the right obstacle is named when nothing gets through.
- The sheet rounds and prints its figures correctly, including the brake, and names the right bend as the most stressed.
- Under "Each way", the cost of the direction that wasn't chosen is right. The chosen one is worked out a second time before it's printed, but the other isn't.

## For programmers
NOTES.md has the rules that the program has to keep. To check a change, run `stet prove --thorough` and then `stet test --thorough --scripts`. A module's tests are beside it, and those of the whole command are in src/main.tests and src/command/.

### How it works
SIMD lanes march along the route, each with one direction, latest box and friction. Setups with the same latest box fare alike from there on, so the search keeps only the best of them, and finds the cheapest of all sets of boxes without listing them.

| Step | Modules in src/ | How |
|-|-|-|
| Read | `piece`, `tidy`, `job_file`, `words`, `comments`, `route_draft`, `settings`, `names` | Each core scans a piece of the file into the columns of a `route`. Settings and mistakes are read a line at a time. |
| Bundle | `wires`, `conductors` | Several conductors become one cable, with the bundle's weight, limits and corrected frictions. If they don't fit, there's no search. |
| Search | `reach`, `scout_table`, `relay`, `lanes`, `brake`, `dial`, `search` | Lanes in single precision, called the scouts, find how far each pull can reach, with a bound on their error. Close calls are marched again exactly. Tension grows with friction, so only the lowest and the highest are marched. A pull whose cable can run away is then followed by itself, back to find its brake and forward with that. |
| Check | `sheet`, `sweep`, `progress`, `turns`, `crossing`, `room` | The winner is worked out again at every friction, 16 side by side, before anything is printed. What holds the cable back is followed only where a bound can't show that it's harmless. If that sets any brakes, a second sweep has them on. |
| Print | `report`, `readings`, `table`, `figures` | One core prints pages while the others write the next. |

`src/forces.stet` has the physics, and `src/profile.stet` follows one pull in the simplest way. `physics`, `wedging`, `clearance` and `floor` are never built. They define the claims' tensions, rules for several conductors, margin and "cheapest", and src/proofs/ has the lemmas.

### Speed
These times are on four cores with AVX-512, with the sheet written to a file. `python3 bench/feeder.py SECTIONS` prints such a feeder.

| Job | Time | Memory |
|-|-|-|
| The first example | 1.5 ms | 2.5 MB |
| A feeder of 400 sections, at 16 frictions | 4 ms | 2.6 MB |
| One of 400,000 sections | 0.7 s, or 2.7 s on one core | 18 MB |

Nearly all of that goes to bends that aren't level, which are followed in slices of an eighth of a degree.

If a pull can pass some 240 runs, or a great many are ties or close calls, the search marches every setup exactly. That takes about 0.2 s for 700,000 level sections that repeat, and 4 s if every pull needs its brake. The worst case is quadratic: 100,000 places that one pull can pass take about 10 s. With a sloping bend at each, and a friction so low that a pull passes thousands of them, they take minutes. A braked pull has to be followed afresh for each place where it might end, so one that can pass 1,000 places takes 40 ms, 10,000 take 3 to 10 s, and 50,000 take minutes. Bends that aren't level add to that: a stairwell of 20,000 quarter turns, with a place at each, takes 14 s.

### The claims
The claims' tensions are those of "the model", which is the formulas in `src/physics.stet`. The proofs take every rounding in the arithmetic into account. They're about runs that finish, and don't rule out a panic.

| What's proved | Where it's claimed |
|-|-|
| A sheet's pulls, equipment, cost, brakes and readings are right, and its pulls are safe. They're also safe with only the braking that each friction needs. | `Sheet.is_sound`, `plan.make` |
| The sheet's check, which every run makes, refuses only a setup that breaks those rules. | `sheet.approve` |
| A brake is the least multiple that holds the cable, and a whole number of tenths. The billionth is proved for back tensions from 1e-9 up. | `sheet.feed_is_the_least_that_holds`, `sheet.brake_is_as_printed`, `sheet.held_cable_is_not_braked` |
| A bundle's weight, limits and frictions follow the rules, and spare each conductor. Fill and ratio are rounded as described. | `Job.is_as_entered`, `sheet.conductors_are_spared`, `Wires.fill`, `Wires.ratio` |
| No setup that passes is cheaper, if the scouts are right. The margin is judged by the search's own formulas, in `src/clearance.stet`. No run checks the scouts. | `plan.make` |
| A section or a price comes back from the route as it was stored, and storing more never changes it. Storing a single line adds no other length or equipment, and joining scanned pieces keeps all of their sections and prices, in order. | `src/route.stet`, `src/route_draft.stet`, `src/job_file.stet` |

Every run also checks that the search's setup has its boxes in order, uses only allowed equipment and costs what the search says, or it stops without a sheet. If the sheet finds one of the pulls over a limit, that pull doesn't pass, and the search goes on without it. Rounding can cause that at absurd sizes. In tests it never does at real ones, even two millionths from a limit.

### The tests
- The tolerance is tested at frictions of up to 3.5, which no job exceeds, on random routes, on feeds that only just hold the cable, and on cables that all but lift off in a sag. A search for the worst pull found none that uses half of it.
- Random routes of realistic sizes, with up to five bends of any angle, are also held to fixed percentages: 0.1% at frictions of up to 1, and 0.2% up to 1.7. So are the stairwell and the two drops into a U-turn in src/profile.tests, and at frictions of up to 1, stairwells of up to 20 bends whose feed has the weight of 2 mm of cable to spare.
- The search is compared with trying every set of boxes, and with a slow search at every friction. Pulls pass two millionths under a limit, and not half a millionth under it.
