// Which setup the command recommends, how its sheet reads, and what it says if none passes.
import server/scenarios
import ../main { expect_no_setup, expect_on_sheet, expect_sheet, small_job }

with scenarios

test "prints a sheet that can be worked out by hand" {
  expected = """
    Feed the cable in at A, and pull it toward C.
    140.0 ft, 2 pulls, 1 box, cost 1,010.50

    Equipment
      reel   A      1.50
      winch  B      4.00
      box    B  1,000.00
      winch  C      5.00

    Pull 1: A to B, 60.0 ft
      friction  at feed  winch reading   highest  of limit
      0.25      0.0 lbf       30.0 lbf  30.0 lbf     30.0%
      0.5       0.0 lbf       60.0 lbf  60.0 lbf     60.0%

    Pull 2: B to C, 80.0 ft
      friction  at feed  winch reading   highest  of limit
      0.25      0.0 lbf       40.0 lbf  40.0 lbf     40.0%
      0.5       0.0 lbf       80.0 lbf  80.0 lbf     80.0%

    Most stressed bend
      none: there are no bends

    Each way
      A to C: 1 box, cost 1,010.50
      C to A: the reel can't stand at C

    """

  route = "place A reel 1.5;run 60;place B box 1000 winch 4;run 80;place C winch 5"
  expect_sheet(small_job(route), expected)
}

test "of two boxes in a shaft, the one that leaves less cable hanging is chosen" {
  input = """
    units us
    weight 4
    max-tension 401
    max-sidewall 500
    friction 0.2 0.5
    place Top reel 50
    run 50 slope -90
    place Upper box 200 winch 100
    run 25 slope -90
    place Lower box 200 winch 100
    run 75 slope -90
    place Foot winch 100

    """

  expected = """
    Feed the cable in at Top, and pull it toward Foot.
    150.0 ft, 2 pulls, 1 box, cost 450.00

    Equipment
      reel   Top     50.00
      winch  Lower  100.00
      box    Lower  200.00
      winch  Foot   100.00

    Pull 1: Top to Lower, 75.0 ft
      friction    at feed  winch reading    highest  of limit
      0.2       300.0 lbf        0.0 lbf  300.0 lbf     74.8%
      0.5       300.0 lbf        0.0 lbf  300.0 lbf     74.8%
      The cable can run away. Hold it back at Top with 300.0 lbf throughout.
      Brake no harder, since every bend multiplies that too.

    Pull 2: Lower to Foot, 75.0 ft
      friction    at feed  winch reading    highest  of limit
      0.2       300.0 lbf        0.0 lbf  300.0 lbf     74.8%
      0.5       300.0 lbf        0.0 lbf  300.0 lbf     74.8%
      The cable can run away. Hold it back at Lower with 300.0 lbf throughout.
      Brake no harder, since every bend multiplies that too.

    Most stressed bend
      none: there are no bends

    Each way
      Top to Foot: 1 box, cost 450.00
      Foot to Top: the reel can't stand at Foot

    """

  expect_sheet(input, expected)
}

test "a bend is placed by its distance from the feed" {
  route = "run 10;bend 22.5 radius 2;run 30"
  (lines, distance) = each(
    ("place A reel 0;{route};place B winch 0", "10.0 ft from A"),
    ("place A winch 0;{route};place B reel 0", "30.0 ft from B"),
  )

  expect_on_sheet(small_job(lines), "the 22.5° bend on line 8, {distance}\n")
}

test "when no setup passes, the command says what's in the way and exits with 1" {
  expect_no_setup(
    small_job("place A reel 0;run 80;bend 90 radius 1;run 1;place B reel 0 winch 0"),
    "A to B: no allowed boxes get the cable through the 90° bend on line 8",
    "B to A: the winch can't stand at A",
  )
}

test "at the same cost, the cable is fed in at the end that's nearer the bend" {
  input = """
    units us
    weight 2
    max-tension 300
    max-sidewall 300
    friction 0.2 0.5
    place Near reel 10 winch 5
    run 100
    bend 90 radius 2
    run 7
    place Far reel 10 winch 5

    """

  expected = """
    Feed the cable in at Far, and pull it toward Near.
    110.1 ft, 1 pull, 0 boxes, cost 15.00

    Equipment
      reel   Far   10.00
      winch  Near   5.00

    Pull 1: Far to Near, 110.1 ft
      friction  at feed  winch reading    highest  of limit
      0.2       0.0 lbf       44.5 lbf   44.5 lbf     14.8%
      0.5       0.0 lbf      116.3 lbf  116.3 lbf     38.8%

    Most stressed bend
      the 90° bend on line 8, 7.0 ft from Far
      8.1 lbf/ft at friction 0.5, 2.7% of the crushing limit

    Each way
      Near to Far: 0 boxes, cost 15.00
      Far to Near: 0 boxes, cost 15.00

    """

  expect_sheet(input, expected)
}

test "two cheap boxes beat one dear one, and a box is no use without a winch" {
  input = """
    units us
    weight 2
    max-tension 100
    max-sidewall 100
    friction 0.5
    place A reel 10 winch 5
    run 40
    place B box 10 winch 10
    run 50
    place C box 45 winch 0
    run 15
    place Sealed box 1
    run 25
    place D box 10 winch 10
    run 50
    place E reel 10 winch 5

    """

  expected = """
    Feed the cable in at A, and pull it toward E.
    180.0 ft, 3 pulls, 2 boxes, cost 55.00

    Equipment
      reel   A  10.00
      winch  B  10.00
      box    B  10.00
      winch  D  10.00
      box    D  10.00
      winch  E   5.00

    Pull 1: A to B, 40.0 ft
      friction  at feed  winch reading   highest  of limit
      0.5       0.0 lbf       40.0 lbf  40.0 lbf     40.0%

    Pull 2: B to D, 90.0 ft
      friction  at feed  winch reading   highest  of limit
      0.5       0.0 lbf       90.0 lbf  90.0 lbf     90.0%

    Pull 3: D to E, 50.0 ft
      friction  at feed  winch reading   highest  of limit
      0.5       0.0 lbf       50.0 lbf  50.0 lbf     50.0%

    Most stressed bend
      none: there are no bends

    Each way
      A to E: 2 boxes, cost 55.00
      E to A: 2 boxes, cost 55.00

    """

  expect_sheet(input, expected)
}

test "the bend that's named may be a later one, and its angle may have decimals" {
  input = """
    units us
    weight 2
    max-tension 300
    max-sidewall 300
    friction 0.2 0.5
    place A reel 10
    run 20
    bend 45 radius 3
    run 150
    bend 22.5 radius 0.5
    run 5
    place B reel 10 winch 5

    """

  expect_no_setup(
    input,
    "A to B: no allowed boxes get the cable through the 22.5° bend on line 10",
    "B to A: the winch can't stand at A",
  )
}
