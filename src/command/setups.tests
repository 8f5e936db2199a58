// Which setup the command recommends, how its sheet reads, and what it says if none passes.
import server/scenarios
import ../main { expect_no_setup, expect_on_sheet, expect_sheet, small_job }

with scenarios

test "prints a sheet that can be worked out by hand" {
  expected = """
    Feed the cable in at A, and pull it toward C.
    140.0 ft, 2 pulls, 1 box, cost 1,010.50

    Equipment
      reel   A      1.50
      winch  B      4.00
      box    B  1,000.00
      winch  C      5.00

    Pull 1: A to B, 60.0 ft
      friction  at feed  winch reading   highest  of limit
      0.25      0.0 lbf       30.0 lbf  30.0 lbf     30.0%
      0.5       0.0 lbf       60.0 lbf  60.0 lbf     60.0%

    Pull 2: B to C, 80.0 ft
      friction  at feed  winch reading   highest  of limit
      0.25      0.0 lbf       40.0 lbf  40.0 lbf     40.0%
      0.5       0.0 lbf       80.0 lbf  80.0 lbf     80.0%

    Most stressed bend
      none: there are no bends

    Each way
      A to C: 1 box, cost 1,010.50
      C to A: the reel can't stand at C

    """

  route = "place A reel 1.5;run 60;place B box 1000 winch 4;run 80;place C winch 5"
  expect_sheet(small_job(route), expected)
}

test "of two boxes in a shaft, the one that leaves less cable hanging is chosen" {
  input = """
    units us
    weight 4
    max-tension 401
    max-sidewall 500
    friction 0.2 0.5
    place Top reel 50
    run 50 slope -90
    place Upper box 200 winch 100
    run 25 slope -90
    place Lower box 200 winch 100
    run 75 slope -90
    place Foot winch 100

    """

  expected = """
    Feed the cable in at Top, and pull it toward Foot.
    150.0 ft, 2 pulls, 1 box, cost 450.00

    Equipment
      reel   Top     50.00
      winch  Lower  100.00
      box    Lower  200.00
      winch  Foot   100.00

    Pull 1: Top to Lower, 75.0 ft
      friction    at feed  winch reading    highest  of limit
      0.2       300.0 lbf        0.0 lbf  300.0 lbf     74.8%
      0.5       300.0 lbf        0.0 lbf  300.0 lbf     74.8%
      The cable can run away. Hold it back at Top with 300.0 lbf throughout.
      Brake no harder, since every bend multiplies that too.

    Pull 2: Lower to Foot, 75.0 ft
      friction    at feed  winch reading    highest  of limit
      0.2       300.0 lbf        0.0 lbf  300.0 lbf     74.8%
      0.5       300.0 lbf        0.0 lbf  300.0 lbf     74.8%
      The cable can run away. Hold it back at Lower with 300.0 lbf throughout.
      Brake no harder, since every bend multiplies that too.

    Most stressed bend
      none: there are no bends

    Each way
      Top to Foot: 1 box, cost 450.00
      Foot to Top: the reel can't stand at Foot

    """

  expect_sheet(input, expected)
}

test "a bend is placed by its distance from the feed" {
  route = "run 10;bend 22.5 radius 2;run 30"
  (lines, distance) = each(
    ("place A reel 0;{route};place B winch 0", "10.0 ft from A"),
    ("place A winch 0;{route};place B reel 0", "30.0 ft from B"),
  )

  expect_on_sheet(small_job(lines), "the 22.5° bend on line 8, {distance}\n")
}

test "when no setup passes, the command says what's in the way and exits with 1" {
  expect_no_setup(
    small_job("place A reel 0;run 80;bend 90 radius 1;run 1;place B reel 0 winch 0"),
    "A to B: no allowed boxes get the cable through the 90° bend on line 8",
    "B to A: the winch can't stand at A",
  )
}
