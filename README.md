# Which End to Pull From

Every bend multiplies the tension that a cable has built up, so the wrong end can ruin it. Give this command a conduit, a cable and the places where equipment may stand. It prints a work sheet with the cheapest passing direction and access boxes, the winch readings to expect, and the most stressed bend.

    stet build -o tmp/whichend
    tmp/whichend examples/plant-room.job

With no file, it reads standard input. It exits with 0 for a work sheet, 1 if no setup passes, 2 for bad input and 3 if the sheet couldn't be written.

That job is

    # A feeder from the basement switchroom to a plant room on the roof.
    units metric
    weight 3.2          # kg/m
    max-tension 4000    # N
    max-sidewall 4400   # N/m
    back-tension 150    # N
    friction 0.2 0.35 0.5

    place Switchroom reel 80 winch 150
    run 40
    bend 90 radius 0.9
    run 25
    place Car-park box 450 winch 120
    run 20
    bend 45 radius 0.9
    run 8
    place Riser-foot box 300 winch 200
    run 1
    bend 90 radius 0.6
    run 24 slope 90
    bend 90 radius 0.6
    run 2
    place Riser-top box 380 winch 260
    run 12
    bend 90 radius 0.9
    run 6
    place Plant-room reel 600 winch 260   # the reel needs a crane

and its sheet is

    Feed the cable in at Plant-room, and pull it toward Switchroom.
    143.4 m, 2 pulls, 1 box, cost 1,250.00

    Equipment
      reel   Plant-room  600.00
      winch  Riser-foot  200.00
      box    Riser-foot  300.00
      winch  Switchroom  150.00

    Pull 1: Plant-room to Riser-foot, 48.3 m
      friction  at feed  winch reading   highest  of limit
      0.2       316.9 N          6.6 N   768.8 N     19.2%
      0.35      150.0 N        235.3 N   902.9 N     22.6%
      0.5       150.0 N       1937.6 N  1937.6 N     48.4%
      The cable can run away. Holding it at Plant-room may take 316.9 N.
      Brake no harder than it needs, since every bend multiplies that too.

    Pull 2: Riser-foot to Switchroom, 95.1 m
      friction  at feed  winch reading   highest  of limit
      0.2       150.0 N        959.1 N   959.1 N     24.0%
      0.35      150.0 N       1839.5 N  1839.5 N     46.0%
      0.5       150.0 N       3072.8 N  3072.8 N     76.8%

    Most stressed bend
      the 90° bend on line 19, 46.4 m from Plant-room
      3203.2 N/m at friction 0.5, 72.8% of the crushing limit

    Each way
      Switchroom to Plant-room: 2 boxes, cost 1,480.00
      Plant-room to Switchroom: 1 box, cost 1,250.00

## The job file
| Line | Meaning |
|-|-|
| `units metric` or `units us` | m, kg/m, N and N/m, or ft, lb/ft, lbf and lbf/ft |
| `weight W` | The cable's weight for each unit of length |
| `max-tension T` | The pulling limit |
| `max-sidewall P` | The sideways crushing limit, on the tension in a bend divided by its radius |
| `back-tension T` | The drag with which the cable enters each pull. It's 0 if left out |
| `friction F...` | One or more values, from 0.001 to 2. A setup has to pass at all of them |
| `run LENGTH [slope DEGREES]` | A straight run, from -90 (straight down) to 90 (straight up). It's level if no slope is given |
| `bend DEGREES radius R` | A bend of up to 180 degrees. The runs on each side give its slopes, so put `run 0` between two bends |
| `place NAME [reel PRICE] [winch PRICE] [box PRICE]` | A place with a one-word name. Equipment is allowed only if it has a price here, which may be 0 |

Write the route in order, from a place at one end to a place at the other. The reel goes at an end. A pull can stop at a place in between only if that has both `box` and `winch`, and the cable is then fed in again there. `#` starts a comment.

## How it works
SIMD lanes march along the route, each with one direction, latest box and friction. Setups with the same latest box fare alike from there on, so the search keeps only the best of them, and finds the cheapest of all sets of boxes without listing them.

| Step | Modules in src/ | How |
|-|-|-|
| Read | `piece`, `tidy`, `job_file`, `names` | Each core scans a piece of the file into the columns of a `route`. Settings and mistakes are read a line at a time. |
| Search | `reach`, `relay`, `lanes`, `search` | Lanes in single precision find how far each pull can reach, with a bound on their error. Close calls are marched again exactly. Tension grows with friction, so only the lowest and the highest are marched. |
| Check | `sheet`, `sweep`, `rounded` | The winner is worked out again at every friction, 16 side by side, before anything is printed. |
| Print | `report`, `table`, `figures` | One core prints pages while the others write the next. |

`src/forces.stet` has the physics, and `src/profile.stet` follows one pull in the simplest way.

These times are on four cores with AVX-512, with the sheet written to a file. `python3 bench/feeder.py SECTIONS` prints such a feeder.

| Job | Time | Memory |
|-|-|-|
| The example | 0.6 ms | 2.4 MB |
| A feeder of 400 sections, at 16 frictions | 0.8 ms | 2.6 MB |
| One of 400,000 sections | 27 ms, or 70 ms on one core | 17 MB |

If a pull can pass some 240 runs, or a great many are ties or close calls, the search marches every setup exactly. That takes about 0.6 s for 700,000 sections that repeat. The worst case is quadratic: 100,000 places that one pull can pass take about 2 s.

## What's proved, and what's only tested
- **Proved:** a work sheet's pulls cover every section exactly once.
- **Checked on every run, and proved not to be skipped:** each pull has a reel or a box at its feed and a winch at its other end, only where the stored route allows them and at its prices.
- **Checked on every run, by code that's only tested:** each pull's calculated tensions are under both limits in every section, at every friction supplied. If either check ever refused the search's choice, the program would stop without a sheet.
- **Only tested:** that those tensions are right. The vector code's match `src/profile.stet`'s bit for bit. On generated routes of realistic sizes, those match a separate plain version to 0.1% of the pull's highest tension. They also match handbook formulas.
- **Only tested:** that the setup is the cheapest, and that one is found if any passes. The tests compare this with trying every set of boxes, and with a plain search at every friction. The error bound of the single-precision lanes is only tested too.
- **Only tested:** reading the job file and storing its route, finding the most stressed bend, and printing the sheet.
