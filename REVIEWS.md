# Reviews

## 2027-01-09, of ebe337e
One bug was found, on an unusual route at a high friction.

### What was tried
- Some 177,000 random jobs of up to 5,000 runs, against a separate search and sheet with the model's formulas. They had brakes, steps, bundles, up to 35 frictions and many ties, and 71,000 had a limit set a hair from a pull's tension. Every cost, tie, reading, bend and named obstacle agreed.
- 38,000 jobs at the ends of every range. None panicked or hung, and every brake was on its dial.
- 25,000 garbled routes, which the scanners and the line reader read alike, and 144,000 names outside ASCII.
- Pipes, a slow pipe, a link, CR LF, the same job twice, a sheet as input, a job cut at every byte, and a file that's replaced, cut or written over while it's read. The feeder of 400,000 sections took 0.23 s.
- The model against the smooth equation for a bend. 344,000 random pulls at frictions of up to 1 were all within README.md's tolerance. A search for the worst pull found the bug.

### Bug: tensions miss their tolerance, on the low side, so a pull that's over its limit is recommended
README.md gives 0.2% of the pull's highest tension at frictions of up to 1.7, and 0.1% up to 1. SPEC.md and rule 4 of NOTES.md require that. The plain version's figures here are from `plain.tensions` in src/plain.tests.

    units metric
    weight 10
    max-tension 2400
    max-sidewall 9000
    back-tension 84
    friction 1.7
    place A reel 1
    run 0 slope -45
    bend 90 radius 3
    run 0 slope -45
    bend 45 radius 3
    run 10.4 slope -90
    bend 180 radius 2
    run 1 slope 90
    place B winch 1

- **Right answer:** "No setup passes". The plain version has 2494.1 N at the winch, which is 103.9% of the limit. A finer integration, written for this review, gives 2519.7 N.
- **The program** recommends the pull, with 2290.8 N and 95.4%, and exits with 0. That's 8% low, or 40 times the tolerance.

It also happens at friction 1:

    units metric
    weight 10
    max-tension 966
    max-sidewall 9000
    back-tension 282
    friction 1
    place A reel 1
    run 1 slope -60
    bend 15 radius 3
    run 10 slope -45
    bend 45 radius 3
    run 2 slope -90
    bend 180 radius 0.6
    run 0 slope 90
    bend 60 radius 0.6
    run 0 slope 30
    place B winch 1

- **Right answer:** "No setup passes". The plain version has 968.9 N. Even with its allowance for downhill bends, README.md allows only about 1 N less.
- **The program** recommends the pull, with 963.2 N and 99.7%. That's 0.6% low.

Neither cable is slack or braked anywhere. At friction 0.5, the worst that was found with the model's formulas was 0.18% low, and took seven bends.

### Gaps for the owner to decide
README.md or NOTES.md allows each of these. The first three can harm a cable.
1. **A U-turn that climbs is taken as level, with no warning.** Take 5 kg/m, a back tension of 50 N, friction 0.3, and `run 2`, `bend 180 radius 2`, `run 2`. The sheet says 284.1 N. If that bend goes up to the floor above, it has to be entered as two of 90° with `run 0 slope 90` between them, and then the sheet says 532.6 N. Only NOTES.md says that such a bend turns sideways. Should README.md or the sheet say so?
2. **Above friction 1.7, the sheet doesn't say that it may be well too low.** Take `units us`, `weight 500`, `conductors 2 diameter 447`, `conduit 1000`, `ground weight 0.001 diameter 0.001`, `back-tension 543`, `friction 2`, and a `bend 180 radius 1` from slope -90 to 90. The sheet says 44220.8 lbf, and the finer integration gives 51363.7.
3. **The brake that's printed isn't quite the one that's checked.** examples/roof.job shows 3119.4 N at friction 0.5, and the printed 371.0 N gives 3119.7 N. With a step, the dial's figure can be one too few: `units us`, `weight 10`, `friction 0.13`, `brake-step 0.1`, `run 1.1 slope -9`, `bend 9 radius 400`, `run 2.4` gets 1.8 lbf, and needs 1.87. Both errors are tiny.
4. **A back tension that's exactly enough can be braked a whole step more.** Take `units us`, `weight 1.1`, `back-tension 110`, `max-tension 140`, `brake-step 50` and `run 100 slope -90`. The cable weighs just 110 lbf, yet no setup passes. With `weight 1.2` and `back-tension 120`, the pull passes with no brake.
5. **A name such as `MH #A3` still loses its equipment, with no warning.** Give that name to Riser-foot in examples/plant-room.job, and the sheet goes the other way and costs 1,960.00, not 1,480.00.
6. **A file that's cut short in its last price gets a sheet.** examples/roof.job cut at `winch 1` costs 201.00, not 350.00. A cut anywhere earlier gets no sheet.

## 2027-01-09, second review, of eb05913
Two bugs were found, both in a conduit that winds down a stairwell, at one ordinary friction. Each is a far worse case of something that the first review saw.

### What was tried
- Stairwells of 4 to 20 bends, against a finer integration, fed with the brake as it's printed. That found both bugs.
- 722 random routes of up to 40,000 runs, with brakes, steps, bundles and ties. Each got the same answer when the exact search was forced, when it was written from the other end, and with comments, CR LF, pipes and 1 to 16 cores. On every sheet the pulls joined up, the prices and lengths added up, and the bend's line was right.
- A search for the worst case of the scouts' error bound, on a copy of their formulas, in 145 million tries. On the side that could lose the cheapest setup, it used at most 70% of the bound. On the other it passed the bound by 3 parts in 10 million of the tension, which their margin covers.
- 16 jobs without AVX-512, under valgrind, which gave the same bytes.
- Input from a terminal, a socket, a non-blocking pipe, a file that's partly read, and UTF-16. Output that's closed, cut off, stopped and resumed, or added to the job. 29 spellings of a number, such as `22,5`, `1,000` and `1e1`. None was misread.
- Surveyed hillsides of 20,000 small bends with long braked pulls, which took under 2 s.

### Bug 1: the brake that's printed takes the cable to twice its limit, where the sheet says 1.8%
This prints the job, which is 66 m of conduit that goes four times round a stairwell:

    printf 'units metric\nweight 3.2\nmax-tension 4000\nmax-sidewall 4400\nfriction 0.5\n'
    printf 'place A reel 1\nrun 3 slope -40\n'
    for n in $(seq 16); do printf 'bend 90 radius 0.6\nrun 3 slope -40\n'; done
    printf 'place B winch 1\n'

- **Right answer:** no sheet that tells the crew to hold 73.6 N. With that at the feed, the plain version reaches 9045.6 N, which is 226% of the tension limit and 343% of the crushing limit. Rule 2 of NOTES.md says that a setup stays under both "with the brake set as the sheet says".
- **The program** exits with 0 and says "Hold it back at A with 73.6 N throughout", with a winch reading of 0.0 N and a highest of 73.6 N, or 1.8%. Add `back-tension 73.6` or `brake-step 0.1`, and it says "No setup passes" itself.

With 12 bends, the sheet is at 73.6 N and the cable reaches about 460 N. With 20, it's about 208,000 N.

README.md and NOTES.md do say that a pull needn't pass at the printed tenth, and the first review's gap 3 calls that error tiny. It's listed as a bug here because nothing on the sheet warns of it, and the sheet is over a hundred times too low. In 48 such stairwells with a range of frictions, the printed brake changed the highest tension by at most 0.33%.

### Bug 2: tensions miss their tolerance by 3% at friction 0.5, so a pull that's over its limit is recommended
The first review found at most 0.18% at this friction. A fix for its U-turn should be tried on this too.

    printf 'units metric\nweight 3.2\nmax-tension 2700\nmax-sidewall 4400\n'
    printf 'back-tension 69.1\nfriction 0.5\nplace A reel 1\nrun 3 slope -35\n'
    for n in $(seq 16); do printf 'bend 90 radius 1\nrun 3 slope -35\n'; done
    printf 'place B winch 1\n'

- **Right answer:** "No setup passes". The plain version's highest is 2767.7 N, or 102.5% of the limit, and the finer integration gives 2783.0 N. README.md's tolerance is 0.1%. The cable isn't braked and never has less than 53 N, so the exception for next to no tension doesn't apply.
- **The program** recommends the pull, with 2682.5 N and 99.4%. That's 3.1% low.

With 12 bends it's 2.0% low (184.0 N for 187.7 N). With 20 bends, `friction 0.35` and `back-tension 126.1`, it's 1.3% low (1139.6 N for 1154.1 N). It takes a feed that only just holds the cable, which is what `brake-step 0.1` chooses.

### Gaps for the owner to decide
The first review's gaps still stand, and no new one was found. If bug 1 is taken as allowed, then it's the gap most likely to harm a cable, and rule 2 of NOTES.md needs its exception.
