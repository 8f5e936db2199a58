#!/bin/sh
# Runs $PROGRAM on routes that are far longer than any real one, whose answers are known.
set -eu

# Prints a job with this limit and this many stretches, which have a place between each two.
job() {
  awk -v limit="$1" -v count="$2" -v stretch="$3" 'BEGIN {
    print "units us\nweight 2\nfriction 0.2 0.35 0.5"
    print "max-tension " limit "\nmax-sidewall " limit "\nplace A reel 0 winch 0"
    for (n = 1; n < count; n++) print stretch "\nplace P" n " box 1 winch 0"
    print stretch "\nplace B reel 0 winch 0"
  }'
}

expect_summary() {
  summary=$(sed -n 2p sheet)
  case $summary in
    *"$1") ;;
    *) echo "expected a summary that ends with '$1', but got: $summary"; exit 1 ;;
  esac
}

# Each stretch adds 10 lbf, so a pull can take 10,000 of them. That keeps 10,000 setups in the lanes.
job 100005 50000 'run 10' > level
timeout 120 "$PROGRAM" level > sheet
expect_summary '5 pulls, 4 boxes, cost 4.00'

# Going up, one step takes 174 lbf and two take 1,011. Going down with the brake set, one takes 114,
# two take 667 and three over 3,400.
step='run 20\nbend 90 radius 2\nrun 10 slope 90\nbend 90 radius 2\nrun 20'
job 500 20000 "$step" > steps
timeout 120 "$PROGRAM" steps > sheet
expect_summary '20,000 pulls, 19,999 boxes, cost 19,999.00'
grep -qF 'Feed the cable in at B' sheet

job 700 20000 "$step" > steps
timeout 120 "$PROGRAM" steps > sheet
expect_summary '10,000 pulls, 9,999 boxes, cost 9,999.00'
grep -qF 'A to B: 19,999 boxes' sheet

# Lowering the cable with its brake set, each stretch adds 5.64 lbf, so a pull can take 1,000 of them.
job 5641 4000 'run 10 slope -20' > hillside
timeout 120 "$PROGRAM" hillside > sheet
expect_summary '4 pulls, 3 boxes, cost 3.00'
[ "$(grep -c 'with 3081.7 lbf throughout' sheet)" = 4 ] || { echo 'expected four braked pulls'; exit 1; }

# Eight of those stretches take 24.7 lbf to hold. Nine would need 50 in steps of 25, which comes to 73.
{ job 60 400000 'run 10 slope -20'; echo 'brake-step 25'; } > dial
timeout 120 "$PROGRAM" dial > sheet
expect_summary '50,000 pulls, 49,999 boxes, cost 49,999.00'
[ "$(grep -c 'with 25.0 lbf throughout' sheet)" = 50000 ] || { echo 'expected 25 lbf in every pull'; exit 1; }

# Three cradled conductors with a ratio of 4 have a weight correction of 31/27, so each stretch adds
# 34.44 lbf. Two of them bear 3,450 lbf, so a pull can take 100 stretches.
bundle() { job 1725 200000 "$1"; printf 'conductors 3 diameter 1\nconduit %s\n' "$2"; }
bundle 'run 10' 4 > bundle
timeout 120 "$PROGRAM" bundle > sheet
expect_summary '2,000 pulls, 1,999 boxes, cost 1,999.00'
grep -qF 'tension limit 3450.0 lbf' sheet

# Each stretch takes four lines, and its bend is the second of them.
bundle 'run 10\nbend 5 radius 9\nrun 1' 3 > jam
code=0
timeout 120 "$PROGRAM" jam > sheet || code=$?
[ "$code" = 1 ] || { echo "expected exit code 1 for a jam, but got $code"; exit 1; }
grep -q 'A to B: at ratio 3.00, .* on line 8$' sheet
grep -q 'B to A: at ratio 3.00, .* on line 800004$' sheet
