// When the command says to hold the cable back, and with how much.
import server/scenarios
import ../main { expect_no_setup, expect_sheet }
import ../samples { Hillside }

with scenarios

test "the brake for the lowest friction is held at the highest too" {
  expected = """
    Feed the cable in at Top, and pull it toward Foot.
    100.0 ft, 1 pull, 0 boxes, cost 15.00

    Equipment
      reel   Top   10.00
      winch  Foot   5.00

    Pull 1: Top to Foot, 100.0 ft
      friction   at feed  winch reading   highest  of limit
      0.2       30.9 lbf        0.1 lbf  30.9 lbf     51.5%
      0.5       30.9 lbf       56.5 lbf  56.5 lbf     94.1%
      The cable can run away. Hold it back at Top with 30.9 lbf throughout.
      Brake no harder, since every bend multiplies that too.

    Most stressed bend
      none: there are no bends

    Each way
      Top to Foot: 0 boxes, cost 15.00
      Foot to Top: the reel can't stand at Foot

    """

  expect_sheet(Hillside { max_tension: 60.0, back_tension: 10 }.file(), expected)
}

test "no setup passes if the brake for the lowest friction is too much at the highest" {
  expect_no_setup(
    Hillside { max_tension: 50.0, back_tension: 10 }.file(),
    "Top to Foot: no allowed boxes get the cable through the run on line 8",
    "Foot to Top: the reel can't stand at Foot",
  )
}

test "a back tension that holds the cable needs no brake" {
  expected = """
    Feed the cable in at Top, and pull it toward Foot.
    100.0 ft, 1 pull, 0 boxes, cost 15.00

    Equipment
      reel   Top   10.00
      winch  Foot   5.00

    Pull 1: Top to Foot, 100.0 ft
      friction   at feed  winch reading   highest  of limit
      0.2       40.0 lbf        9.2 lbf  40.0 lbf     40.0%
      0.5       40.0 lbf       65.6 lbf  65.6 lbf     65.6%

    Most stressed bend
      none: there are no bends

    Each way
      Top to Foot: 0 boxes, cost 15.00
      Foot to Top: the reel can't stand at Foot

    """

  expect_sheet(Hillside { max_tension: 100.0, back_tension: 40 }.file(), expected)
}

test "a back tension that holds the cable stays as it is, though it's no multiple" {
  input = """
    units us
    weight 2
    max-tension 1000
    max-sidewall 500
    back-tension 35
    brake-step 25
    friction 0.2 0.5
    place Top reel 50
    run 100 slope -20
    place Foot winch 100

    """

  expected = """
    Feed the cable in at Top, and pull it toward Foot.
    100.0 ft, 1 pull, 0 boxes, cost 150.00

    Equipment
      reel   Top    50.00
      winch  Foot  100.00

    Pull 1: Top to Foot, 100.0 ft
      friction   at feed  winch reading   highest  of limit
      0.2       35.0 lbf        4.2 lbf  35.0 lbf      3.5%
      0.5       35.0 lbf       60.6 lbf  60.6 lbf      6.1%

    Most stressed bend
      none: there are no bends

    Each way
      Top to Foot: 0 boxes, cost 150.00
      Foot to Top: the reel can't stand at Foot

    """

  expect_sheet(input, expected)
}

test "a back tension that's exactly enough needs no brake" {
  input = """
    units us
    weight 1.1
    back-tension 110
    max-tension 140
    max-sidewall 400
    friction 0.3
    brake-step 50
    place A reel 1
    run 100 slope -90
    place B winch 1

    """

  expected = """
    Feed the cable in at A, and pull it toward B.
    100.0 ft, 1 pull, 0 boxes, cost 2.00

    Equipment
      reel   A  1.00
      winch  B  1.00

    Pull 1: A to B, 100.0 ft
      friction    at feed  winch reading    highest  of limit
      0.3       110.0 lbf        0.0 lbf  110.0 lbf     78.6%

    Most stressed bend
      none: there are no bends

    Each way
      A to B: 0 boxes, cost 2.00
      B to A: the reel can't stand at B

    """

  expect_sheet(input, expected)
}

test "a multiple that's exactly enough holds a drop, but not a thousandth of a foot more" {
  input = """
    units us
    weight 1.1
    back-tension 55
    max-tension 115
    max-sidewall 400
    friction 0.2 0.5
    place Roof reel 10
    run 50 slope -90
    place Ninth box 30 winch 5
    run 100 slope -90
    place Third box 30 winch 5
    run 50.001 slope -90
    place Cellar winch 5

    """

  expected = """
    Feed the cable in at Roof, and pull it toward Cellar.
    200.0 ft, 3 pulls, 2 boxes, cost 85.00

    Equipment
      reel   Roof    10.00
      winch  Ninth    5.00
      box    Ninth   30.00
      winch  Third    5.00
      box    Third   30.00
      winch  Cellar   5.00

    Pull 1: Roof to Ninth, 50.0 ft
      friction   at feed  winch reading   highest  of limit
      0.2       55.0 lbf        0.0 lbf  55.0 lbf     47.8%
      0.5       55.0 lbf        0.0 lbf  55.0 lbf     47.8%

    Pull 2: Ninth to Third, 100.0 ft
      friction    at feed  winch reading    highest  of limit
      0.2       110.0 lbf        0.0 lbf  110.0 lbf     95.7%
      0.5       110.0 lbf        0.0 lbf  110.0 lbf     95.7%
      The cable can run away. Hold it back at Ninth with 110.0 lbf throughout.
      Brake no harder, since every bend multiplies that too.

    Pull 3: Third to Cellar, 50.0 ft
      friction   at feed  winch reading   highest  of limit
      0.2       55.1 lbf        0.1 lbf  55.1 lbf     47.9%
      0.5       55.1 lbf        0.1 lbf  55.1 lbf     47.9%
      The cable can run away. Hold it back at Third with 55.1 lbf throughout.
      Brake no harder, since every bend multiplies that too.

    Most stressed bend
      none: there are no bends

    Each way
      Roof to Cellar: 2 boxes, cost 85.00
      Cellar to Roof: the reel can't stand at Cellar

    """

  expect_sheet(input, expected)
}

test "with one friction, the readings and the bend follow from the rounded brake" {
  input = """
    units us
    weight 2
    max-tension 1000
    max-sidewall 500
    back-tension 12
    brake-step 25
    friction 0.2
    place Top reel 50
    run 100 slope -20
    bend 20 radius 2
    run 140
    place Foot winch 100

    """

  expected = """
    Feed the cable in at Top, and pull it toward Foot.
    240.7 ft, 1 pull, 0 boxes, cost 150.00

    Equipment
      reel   Top    50.00
      winch  Foot  100.00

    Pull 1: Top to Foot, 240.7 ft
      friction   at feed  winch reading   highest  of limit
      0.2       50.0 lbf       76.0 lbf  76.0 lbf      7.6%
      The cable can run away. Hold it back at Top with 50.0 lbf throughout.
      Brake no harder, since every bend multiplies that too.

    Most stressed bend
      the 20° bend on line 10, 100.0 ft from Top
      10.0 lbf/ft at friction 0.2, 2.0% of the crushing limit

    Each way
      Top to Foot: 0 boxes, cost 150.00
      Foot to Top: the reel can't stand at Foot

    """

  expect_sheet(input, expected)
}

test "a pull that needs the brake gets a multiple, and the next just the back tension" {
  input = """
    units metric
    weight 2.5
    max-tension 3500
    max-sidewall 4400
    back-tension 70
    brake-step 100
    friction 0.2 0.4
    place Roof reel 200
    run 12 slope -90
    bend 90 radius 1
    run 40
    place Hall box 300 winch 100
    run 151
    bend 90 radius 1
    run 10
    place Panel winch 150

    """

  expected = """
    Feed the cable in at Roof, and pull it toward Panel.
    216.1 m, 2 pulls, 1 box, cost 750.00

    Equipment
      reel   Roof   200.00
      winch  Hall   100.00
      box    Hall   300.00
      winch  Panel  150.00

    Pull 1: Roof to Hall, 53.6 m
      friction  at feed  winch reading  highest  of limit
      0.2       400.0 N        305.4 N  400.0 N     11.4%
      0.4       400.0 N        541.1 N  541.1 N     15.5%
      The cable can run away. Hold it back at Roof with 400.0 N throughout.
      Brake no harder, since every bend multiplies that too.

    Pull 2: Hall to Panel, 162.6 m
      friction  at feed  winch reading   highest  of limit
      0.2        70.0 N       1158.7 N  1158.7 N     33.1%
      0.4        70.0 N       3005.1 N  3005.1 N     85.9%

    Most stressed bend
      the 90° bend on line 14, 204.6 m from Roof
      2907.0 N/m at friction 0.4, 66.1% of the crushing limit

    Each way
      Roof to Panel: 1 box, cost 750.00
      Panel to Roof: the reel can't stand at Panel

    """

  expect_sheet(input, expected)
}

test "each pull has its own brake, which is the same at all of 17 frictions" {
  input = """
    units us
    weight 2
    max-tension 70
    max-sidewall 500
    back-tension 10
    brake-step 5
    friction 0.5 0.2 0.35 0.2 0.22 0.24 0.26 0.28 0.3 0.32 0.34 0.36 0.38 0.4 0.42 0.44 0.46 0.48
    place Foot winch 5
    run 50 slope 20
    place Mid box 30 winch 5
    run 100 slope 20
    place Top reel 10

    """

  expected = """
    Feed the cable in at Top, and pull it toward Foot.
    150.0 ft, 2 pulls, 1 box, cost 50.00

    Equipment
      reel   Top   10.00
      winch  Mid    5.00
      box    Mid   30.00
      winch  Foot   5.00

    Pull 1: Top to Mid, 100.0 ft
      friction   at feed  winch reading   highest  of limit
      0.2       35.0 lbf        4.2 lbf  35.0 lbf     50.0%
      0.22      35.0 lbf        7.9 lbf  35.0 lbf     50.0%
      0.24      35.0 lbf       11.7 lbf  35.0 lbf     50.0%
      0.26      35.0 lbf       15.5 lbf  35.0 lbf     50.0%
      0.28      35.0 lbf       19.2 lbf  35.0 lbf     50.0%
      0.3       35.0 lbf       23.0 lbf  35.0 lbf     50.0%
      0.32      35.0 lbf       26.7 lbf  35.0 lbf     50.0%
      0.34      35.0 lbf       30.5 lbf  35.0 lbf     50.0%
      0.35      35.0 lbf       32.4 lbf  35.0 lbf     50.0%
      0.36      35.0 lbf       34.3 lbf  35.0 lbf     50.0%
      0.38      35.0 lbf       38.0 lbf  38.0 lbf     54.3%
      0.4       35.0 lbf       41.8 lbf  41.8 lbf     59.7%
      0.42      35.0 lbf       45.5 lbf  45.5 lbf     65.0%
      0.44      35.0 lbf       49.3 lbf  49.3 lbf     70.4%
      0.46      35.0 lbf       53.0 lbf  53.0 lbf     75.8%
      0.48      35.0 lbf       56.8 lbf  56.8 lbf     81.2%
      0.5       35.0 lbf       60.6 lbf  60.6 lbf     86.5%
      The cable can run away. Hold it back at Top with 35.0 lbf throughout.
      Brake no harder, since every bend multiplies that too.

    Pull 2: Mid to Foot, 50.0 ft
      friction   at feed  winch reading   highest  of limit
      0.2       20.0 lbf        4.6 lbf  20.0 lbf     28.6%
      0.22      20.0 lbf        6.5 lbf  20.0 lbf     28.6%
      0.24      20.0 lbf        8.4 lbf  20.0 lbf     28.6%
      0.26      20.0 lbf       10.2 lbf  20.0 lbf     28.6%
      0.28      20.0 lbf       12.1 lbf  20.0 lbf     28.6%
      0.3       20.0 lbf       14.0 lbf  20.0 lbf     28.6%
      0.32      20.0 lbf       15.9 lbf  20.0 lbf     28.6%
      0.34      20.0 lbf       17.7 lbf  20.0 lbf     28.6%
      0.35      20.0 lbf       18.7 lbf  20.0 lbf     28.6%
      0.36      20.0 lbf       19.6 lbf  20.0 lbf     28.6%
      0.38      20.0 lbf       21.5 lbf  21.5 lbf     30.7%
      0.4       20.0 lbf       23.4 lbf  23.4 lbf     33.4%
      0.42      20.0 lbf       25.3 lbf  25.3 lbf     36.1%
      0.44      20.0 lbf       27.1 lbf  27.1 lbf     38.8%
      0.46      20.0 lbf       29.0 lbf  29.0 lbf     41.5%
      0.48      20.0 lbf       30.9 lbf  30.9 lbf     44.1%
      0.5       20.0 lbf       32.8 lbf  32.8 lbf     46.8%
      The cable can run away. Hold it back at Mid with 20.0 lbf throughout.
      Brake no harder, since every bend multiplies that too.

    Most stressed bend
      none: there are no bends

    Each way
      Foot to Top: the reel can't stand at Foot
      Top to Foot: 1 box, cost 50.00

    """

  expect_sheet(input, expected)
}
