// How the command refuses a job that has a mistake, and what isn't one.
import server/scenarios
import ../main { expect_mistake, expect_sheet, small_job }

with scenarios

test "bad input exits with 2, and prints no sheet" {
  expect_mistake(small_job("rnu 5"), "line 6: a line can't start with 'rnu'")
  expect_mistake("", "the job has no 'units' line")
}

test "a place called Box #3 is refused with its line" {
  input = """
    units us
    weight 2
    max-tension 900
    max-sidewall 500
    friction 0.2 0.5
    place A reel 10
    run 200
    place Box #3 box 450 winch 120
    run 800
    place B winch 5

    """

  expect_mistake(input, "line 8: a name can't have '#', which starts a comment")
}

test "a comment that can't be part of a name is just a comment" {
  input = """
    units us
    weight 2
    max-tension 900
    max-sidewall 500
    friction 0.2 0.5
    place A reel 10
    run 150 #2 duct
    place Old #box 1 winch 1
    run 25
    place Sealed # 2 is welded shut
    run 25
    place MH3 box 450 winch 120 #3 on the drawing
    run 800
    place B winch 5

    """

  expected = """
    Feed the cable in at A, and pull it toward B.
    1000.0 ft, 2 pulls, 1 box, cost 585.00

    Equipment
      reel   A     10.00
      winch  MH3  120.00
      box    MH3  450.00
      winch  B      5.00

    Pull 1: A to MH3, 200.0 ft
      friction  at feed  winch reading    highest  of limit
      0.2       0.0 lbf       80.0 lbf   80.0 lbf      8.9%
      0.5       0.0 lbf      200.0 lbf  200.0 lbf     22.2%

    Pull 2: MH3 to B, 800.0 ft
      friction  at feed  winch reading    highest  of limit
      0.2       0.0 lbf      320.0 lbf  320.0 lbf     35.6%
      0.5       0.0 lbf      800.0 lbf  800.0 lbf     88.9%

    Most stressed bend
      none: there are no bends

    Each way
      A to B: 1 box, cost 585.00
      B to A: the reel can't stand at B

    """

  expect_sheet(input, expected)
}

test "a ground that isn't thinner is refused with its line" {
  input = """
    units us
    ground weight 0.85 diameter 0.711
    conductors 2 diameter 0.711
    conduit 2.067
    weight 0.85
    max-tension 2000
    max-sidewall 500
    friction 0.35
    place A reel 10
    run 50
    place B winch 5

    """

  expect_mistake(input, "line 2: the ground has to be thinner than the conductors")
}

test "a step that the dial can't have, or a second one, is refused with its line" {
  range = "line 6: expected a step from 0.1 to 1,000,000,000, with up to 1 decimal"
  (lines, message) = each(
    ("brake-step 0", "{range}, not '0'"),
    ("brake-step 0.25", "{range}, not '0.25'"),
    ("brake-step 25\nbrake-step 25", "line 7: 'brake-step' was already given"),
  )

  input = "units us\nweight 2\nmax-tension 1000\nmax-sidewall 500\nfriction 0.2\n{lines}\n"
    + "place Top reel 50\nrun 100 slope -20\nplace Foot winch 100\n"
  expect_mistake(input, message)
}

test "a repeated name is refused before a later line's mistake" {
  input = """
    units us
    weight 2
    max-tension 300
    max-sidewall 300
    friction 0.2 0.5
    place A reel 10
    run 20
    place MH box 1 winch 1
    run 20
    place MH box 1 winch 1
    rnu 20
    place B winch 5

    """

  expect_mistake(input, "line 10: line 8 already has a place called MH")
}

test "a back tension that's too high is refused before a missing friction" {
  input = """
    units us
    weight 2
    max-tension 300
    max-sidewall 300
    back-tension 600
    place A reel 10
    run 20
    place B winch 5

    """

  expect_mistake(input, "line 5: back-tension has to be less than max-tension")
}

test "with conductors, a missing friction is refused before a back tension that's too high" {
  input = """
    units us
    weight 2
    max-tension 300
    max-sidewall 300
    back-tension 600
    conductors 2 diameter 1
    conduit 4
    place A reel 10
    run 20
    place B winch 5

    """

  expect_mistake(input, "the job has no 'friction' line")
}
