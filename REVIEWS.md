# Reviews

## 2027-01-09, of ebe337e
One bug was found, on an unusual route at a high friction.

### What was tried
- Some 177,000 random jobs of up to 5,000 runs, against a separate search and sheet with the model's formulas. They had brakes, steps, bundles, up to 35 frictions and many ties, and 71,000 had a limit set a hair from a pull's tension. Every cost, tie, reading, bend and named obstacle agreed.
- 38,000 jobs at the ends of every range. None panicked or hung, and every brake was on its dial.
- 25,000 garbled routes, which the scanners and the line reader read alike, and 144,000 names outside ASCII.
- Pipes, a slow pipe, a link, CR LF, the same job twice, a sheet as input, a job cut at every byte, and a file that's replaced, cut or written over while it's read. The feeder of 400,000 sections took 0.23 s.
- The model against the smooth equation for a bend. 344,000 random pulls at frictions of up to 1 were all within README.md's tolerance. A search for the worst pull found the bug.

### Bug: tensions miss their tolerance, on the low side, so a pull that's over its limit is recommended
README.md gives 0.2% of the pull's highest tension at frictions of up to 1.7, and 0.1% up to 1. SPEC.md and rule 4 of NOTES.md require that. The plain version's figures here are from `plain.tensions` in src/plain.tests.

    units metric
    weight 10
    max-tension 2400
    max-sidewall 9000
    back-tension 84
    friction 1.7
    place A reel 1
    run 0 slope -45
    bend 90 radius 3
    run 0 slope -45
    bend 45 radius 3
    run 10.4 slope -90
    bend 180 radius 2
    run 1 slope 90
    place B winch 1

- **Right answer:** "No setup passes". The plain version has 2494.1 N at the winch, which is 103.9% of the limit. A finer integration, written for this review, gives 2519.7 N.
- **The program** recommends the pull, with 2290.8 N and 95.4%, and exits with 0. That's 8% low, or 40 times the tolerance.

It also happens at friction 1:

    units metric
    weight 10
    max-tension 966
    max-sidewall 9000
    back-tension 282
    friction 1
    place A reel 1
    run 1 slope -60
    bend 15 radius 3
    run 10 slope -45
    bend 45 radius 3
    run 2 slope -90
    bend 180 radius 0.6
    run 0 slope 90
    bend 60 radius 0.6
    run 0 slope 30
    place B winch 1

- **Right answer:** "No setup passes". The plain version has 968.9 N. Even with its allowance for downhill bends, README.md allows only about 1 N less.
- **The program** recommends the pull, with 963.2 N and 99.7%. That's 0.6% low.

Neither cable is slack or braked anywhere. At friction 0.5, the worst that was found with the model's formulas was 0.18% low, and took seven bends.

### Gaps for the owner to decide
README.md or NOTES.md allows each of these. The first three can harm a cable.
1. **A U-turn that climbs is taken as level, with no warning.** Take 5 kg/m, a back tension of 50 N, friction 0.3, and `run 2`, `bend 180 radius 2`, `run 2`. The sheet says 284.1 N. If that bend goes up to the floor above, it has to be entered as two of 90° with `run 0 slope 90` between them, and then the sheet says 532.6 N. Only NOTES.md says that such a bend turns sideways. Should README.md or the sheet say so?
2. **Above friction 1.7, the sheet doesn't say that it may be well too low.** Take `units us`, `weight 500`, `conductors 2 diameter 447`, `conduit 1000`, `ground weight 0.001 diameter 0.001`, `back-tension 543`, `friction 2`, and a `bend 180 radius 1` from slope -90 to 90. The sheet says 44220.8 lbf, and the finer integration gives 51363.7.
3. **The brake that's printed isn't quite the one that's checked.** examples/roof.job shows 3119.4 N at friction 0.5, and the printed 371.0 N gives 3119.7 N. With a step, the dial's figure can be one too few: `units us`, `weight 10`, `friction 0.13`, `brake-step 0.1`, `run 1.1 slope -9`, `bend 9 radius 400`, `run 2.4` gets 1.8 lbf, and needs 1.87. Both errors are tiny.
4. **A back tension that's exactly enough can be braked a whole step more.** Take `units us`, `weight 1.1`, `back-tension 110`, `max-tension 140`, `brake-step 50` and `run 100 slope -90`. The cable weighs just 110 lbf, yet no setup passes. With `weight 1.2` and `back-tension 120`, the pull passes with no brake.
5. **A name such as `MH #A3` still loses its equipment, with no warning.** Give that name to Riser-foot in examples/plant-room.job, and the sheet goes the other way and costs 1,960.00, not 1,480.00.
6. **A file that's cut short in its last price gets a sheet.** examples/roof.job cut at `winch 1` costs 201.00, not 350.00. A cut anywhere earlier gets no sheet.
