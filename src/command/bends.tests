// Routes whose bends multiply the least error: stairwells and U-turns.
import server/scenarios
import ../main { expect_no_setup, expect_on_sheet, expect_sheet }

with scenarios

// Returns the lines of this many quarter turns down a stairwell, each with the flight after it.
fn flights(count: Size, radius: F64, slope: Int) -> Text {
  "bend 90 radius {radius}\nrun 3 slope {slope}\n".repeat(count)
}

// The job goes from A to B, and has no reel at B.
fn expect_stopped_by_bend(input: Str, angle: Int, line: Int) {
  expect_no_setup(
    input,
    "A to B: no allowed boxes get the cable through the {angle}° bend on line {line}",
    "B to A: the reel can't stand at B",
  )
}

// It takes a little under 73.6 N to hold the cable, and 73.6 N comes to some 9,060.
test "no setup passes down a stairwell that multiplies the brake's last tenth" {
  input = "units metric\nweight 3.2\nmax-tension 4000\nmax-sidewall 4400\nfriction 0.5\n"
    + "place A reel 1\nrun 3 slope -40\n{flights(16, 0.6, -40)}place B winch 1\n"
  expect_stopped_by_bend(input, angle: 90, line: 36)
}

test "a shorter stairwell needs a box, so that the brake's last tenth isn't multiplied as much" {
  input = "units metric\nweight 1.2\nmax-tension 400\nmax-sidewall 4400\nfriction 0.5\n"
    + "place Top reel 200\nrun 3 slope -40\n{flights(1, 0.5, -40)}{flights(5, 0.6, -40)}"
    + "place Landing box 300 winch 100\n{flights(6, 0.6, -40)}place Foot winch 150\n"
  expected = """
    Feed the cable in at Top, and pull it toward Foot.
    50.2 m, 2 pulls, 1 box, cost 750.00

    Equipment
      reel   Top      200.00
      winch  Landing  100.00
      box    Landing  300.00
      winch  Foot     150.00

    Pull 1: Top to Landing, 26.5 m
      friction  at feed  winch reading  highest  of limit
      0.5        26.5 N          5.0 N   27.3 N      6.8%
      The cable can run away. Hold it back at Top with 26.5 N throughout.
      Brake no harder, since every bend multiplies that too.

    Pull 2: Landing to Foot, 23.7 m
      friction  at feed  winch reading  highest  of limit
      0.5        18.3 N          6.0 N   27.3 N      6.8%
      The cable can run away. Hold it back at Landing with 18.3 N throughout.
      Brake no harder, since every bend multiplies that too.

    Most stressed bend
      the 90° bend on line 8, 3.0 m from Top
      54.6 N/m at friction 0.5, 1.2% of the crushing limit

    Each way
      Top to Foot: 1 box, cost 750.00
      Foot to Top: the reel can't stand at Foot

    """

  expect_sheet(input, expected)
}

test "a stairwell that's only just held doesn't pass at 103% of its limit" {
  input = "units metric\nweight 3.2\nmax-tension 2700\nmax-sidewall 4400\nback-tension 69.1\n"
    + "friction 0.5\nplace A reel 1\nrun 3 slope -35\n{flights(16, 1.0, -35)}place B winch 1\n"
  expect_stopped_by_bend(input, angle: 90, line: 39)
}

test "a drop into a U-turn at friction 1.7 doesn't pass at 105% of its limit" {
  input = """
    units metric
    weight 10
    max-tension 2400
    max-sidewall 9000
    back-tension 84
    friction 1.7
    place A reel 1
    run 0 slope -45
    bend 90 radius 3
    run 0 slope -45
    bend 45 radius 3
    run 10.4 slope -90
    bend 180 radius 2
    run 1 slope 90
    place B winch 1

    """

  expect_stopped_by_bend(input, angle: 180, line: 13)
}

test "a drop into a tight U-turn at friction 1 doesn't pass at 100.3% of its limit" {
  input = """
    units metric
    weight 10
    max-tension 966
    max-sidewall 9000
    back-tension 282
    friction 1
    place A reel 1
    run 1 slope -60
    bend 15 radius 3
    run 10 slope -45
    bend 45 radius 3
    run 2 slope -90
    bend 180 radius 0.6
    run 0 slope 90
    bend 60 radius 0.6
    run 0 slope 30
    place B winch 1

    """

  expect_stopped_by_bend(input, angle: 60, line: 15)
}

test "a U-turn turns sideways, and one that climbs is entered as two bends" {
  input = """
    units metric
    weight 5
    max-tension 600
    max-sidewall 4400
    back-tension 50
    friction 0.3
    place Lower reel 10
    run 2
    bend 90 radius 2
    run 0 slope 90
    bend 90 radius 2
    run 2
    place Upper winch 5

    """

  expected = """
    Feed the cable in at Lower, and pull it toward Upper.
    10.3 m, 1 pull, 0 boxes, cost 15.00

    Equipment
      reel   Lower  10.00
      winch  Upper   5.00

    Pull 1: Lower to Upper, 10.3 m
      friction  at feed  winch reading  highest  of limit
      0.3        50.0 N        532.6 N  532.6 N     88.8%

    Most stressed bend
      the 90° bend on line 11, 5.1 m from Lower
      251.6 N/m at friction 0.3, 5.7% of the crushing limit

    Each way
      Lower to Upper: 0 boxes, cost 15.00
      Upper to Lower: the reel can't stand at Upper

    """

  expect_sheet(input, expected)

  sideways = input.replace("bend 90 radius 2\nrun 0 slope 90\nbend 90", "bend 180")
  expect_on_sheet(sideways, "50.0 N        284.1 N  284.1 N")
}
