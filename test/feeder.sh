#!/bin/sh
# Runs $PROGRAM on a feeder of 400,000 sections at 16 frictions, which takes every path that uses
# several cores. The checksum is that of a sheet whose costs each way were checked by trying every
# pull with a separate program.
set -eu

awk '
function below(n) { seed = seed * 16807 % 2147483647; return seed % n }
function size(x) { return x < 0 ? -x : x }
BEGIN {
  seed = 1
  split("11.25 22.5 30 45 90", angles, " ")
  printf "units metric\nweight 3.2\nmax-tension 20000\nmax-sidewall 7300\nback-tension 150\nfriction"
  for (n = 0; n < 16; n++) printf " 0.%d", 150 + 25 * n
  print "\nplace Start reel 100 winch 150\nrun 5"
  for (n = 1; n <= 200000; n++) {
    do {
      kind = below(20)
      slope = kind == 0 ? 90 - 180 * below(2) : kind < 6 ? below(31) - 15 : 0
      angle = angles[1 + below(5)] + 0
    } while (size(slope - entry) > angle || angle > 180 - size(slope + entry))
    box = 200 + below(700)
    printf "place P%d box %d winch %d\n", n, box, 100 + below(300)
    printf "bend %s radius %.2f\n", angle, (60 + below(241)) / 100
    printf "run %.1f%s\n", (20 + below(381)) / 10, slope ? " slope " slope : ""
    entry = slope
  }
  print "place End reel 120 winch 150"
}' > job

expect_sheet() {
  sum=$(cksum < sheet)
  [ "$sum" = '2710274942 34694963' ] || { echo "$1: the sheet has changed: $sum"; exit 1; }
}

timeout 120 "$PROGRAM" job > sheet
expect_sheet 'from a file'

cat job | timeout 120 "$PROGRAM" | cat > sheet
expect_sheet 'through pipes'

STET_CORES=1 timeout 120 "$PROGRAM" job > sheet
expect_sheet 'on one core'
