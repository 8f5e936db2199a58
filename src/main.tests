// These tests run the real main on a simulated machine.
import random
import sim
import server/scenarios { CommandResult, run_command, start_command, write_file }
import ./samples

const plant_room_job: [u8] = embed "../examples/plant-room.job"
const plant_room_sheet: [u8] = embed "../examples/plant-room.sheet"
const roof_job: [u8] = embed "../examples/roof.job"
const roof_sheet: [u8] = embed "../examples/roof.sheet"
const dial_job: [u8] = embed "../examples/dial.job"
const dial_sheet: [u8] = embed "../examples/dial.sheet"
const conductors_job: [u8] = embed "../examples/conductors.job"
const conductors_sheet: [u8] = embed "../examples/conductors.sheet"

with scenarios

fn with_tool(scene: fn()) { scenarios.run(main, autostart: false, scene) }

// Gives the tool this job on its standard input, and checks all that it prints and how it exits.
fn expect_result(input: Str, expected: CommandResult) {
  with_tool(() => { expect run_command("", input: input) == expected })
}

fn expect_sheet(input: Str, sheet: Str) { expect_result(input, CommandResult { stdout: sheet }) }

fn expect_on_sheet(input: Str, part: Str) {
  with_tool(() => { expect run_command("", input: input).stdout.contains(part) })
}

// Takes the two lines under "Each way".
fn expect_no_setup(input: Str, forward: Str, backward: Str) {
  stdout = "No setup passes. Don't pull this cable.\n\nEach way\n  {forward}\n  {backward}\n"
  expect_result(input, CommandResult { exit_code: 1, stdout })
}

fn expect_mistake(input: Str, message: Str) {
  expect_result(input, CommandResult { exit_code: 2, stderr: "whichend: {message}\n" })
}

// The route's lines have `;` between them, and start on line 6. Each foot of level run adds 1 lbf
// at the higher friction.
fn small_job(route: Str) -> Text {
  "units us;weight 2;max-tension 100;max-sidewall 100;friction 0.25 0.5;{route}".replace(";", "\n")
}

// The job is read both from a file and from standard input.
fn expect_example(job: [u8], sheet: [u8]) {
  with_tool(() => {
    write_file("job", job)
    expect each(run_command("job"), run_command("", input: job.utf8_lossy()))
      == CommandResult { stdout: sheet.utf8_lossy() }
  })
}

test "the example that goes up to a plant room gets its sheet" {
  expect_example(plant_room_job, plant_room_sheet)
}

test "the example with a braked pull gets its sheet" { expect_example(roof_job, roof_sheet) }

test "the example whose brake goes in steps of 50 gets its sheet" {
  expect_example(dial_job, dial_sheet)
}

test "the example with several conductors gets its sheet" {
  expect_example(conductors_job, conductors_sheet)
}

test "prints a sheet that can be worked out by hand" {
  expected = """
    Feed the cable in at A, and pull it toward C.
    140.0 ft, 2 pulls, 1 box, cost 1,010.50

    Equipment
      reel   A      1.50
      winch  B      4.00
      box    B  1,000.00
      winch  C      5.00

    Pull 1: A to B, 60.0 ft
      friction  at feed  winch reading   highest  of limit
      0.25      0.0 lbf       30.0 lbf  30.0 lbf     30.0%
      0.5       0.0 lbf       60.0 lbf  60.0 lbf     60.0%

    Pull 2: B to C, 80.0 ft
      friction  at feed  winch reading   highest  of limit
      0.25      0.0 lbf       40.0 lbf  40.0 lbf     40.0%
      0.5       0.0 lbf       80.0 lbf  80.0 lbf     80.0%

    Most stressed bend
      none: there are no bends

    Each way
      A to C: 1 box, cost 1,010.50
      C to A: the reel can't stand at C

    """

  route = "place A reel 1.5;run 60;place B box 1000 winch 4;run 80;place C winch 5"
  expect_sheet(small_job(route), expected)
}

// Returns a job for the cable on a slope, which takes 30.8 lbf to hold at the lower friction.
fn hillside(max_tension: Int, back_tension: Int) -> Text {
  "units us\nweight 2\nmax-tension {max_tension}\nmax-sidewall 500\nback-tension {back_tension}\n"
    + "friction 0.2 0.5\nplace Top reel 10\nrun 100 slope -20\nplace Foot winch 5\n"
}

test "the brake for the lowest friction is held at the highest too" {
  expected = """
    Feed the cable in at Top, and pull it toward Foot.
    100.0 ft, 1 pull, 0 boxes, cost 15.00

    Equipment
      reel   Top   10.00
      winch  Foot   5.00

    Pull 1: Top to Foot, 100.0 ft
      friction   at feed  winch reading   highest  of limit
      0.2       30.9 lbf        0.1 lbf  30.9 lbf     51.5%
      0.5       30.9 lbf       56.5 lbf  56.5 lbf     94.1%
      The cable can run away. Hold it back at Top with 30.9 lbf throughout.
      Brake no harder, since every bend multiplies that too.

    Most stressed bend
      none: there are no bends

    Each way
      Top to Foot: 0 boxes, cost 15.00
      Foot to Top: the reel can't stand at Foot

    """

  expect_sheet(hillside(60, 10), expected)
}

test "no setup passes if that's too much" {
  expect_no_setup(
    hillside(50, 10),
    "Top to Foot: no allowed boxes get the cable through the run on line 8",
    "Foot to Top: the reel can't stand at Foot",
  )
}

test "a back tension that holds the cable needs no brake" {
  expected = """
    Feed the cable in at Top, and pull it toward Foot.
    100.0 ft, 1 pull, 0 boxes, cost 15.00

    Equipment
      reel   Top   10.00
      winch  Foot   5.00

    Pull 1: Top to Foot, 100.0 ft
      friction   at feed  winch reading   highest  of limit
      0.2       40.0 lbf        9.2 lbf  40.0 lbf     40.0%
      0.5       40.0 lbf       65.6 lbf  65.6 lbf     65.6%

    Most stressed bend
      none: there are no bends

    Each way
      Top to Foot: 0 boxes, cost 15.00
      Foot to Top: the reel can't stand at Foot

    """

  expect_sheet(hillside(100, 40), expected)
}

test "of two boxes in a shaft, the one that leaves less cable hanging is chosen" {
  input = """
    units us
    weight 4
    max-tension 401
    max-sidewall 500
    friction 0.2 0.5
    place Top reel 50
    run 50 slope -90
    place Upper box 200 winch 100
    run 25 slope -90
    place Lower box 200 winch 100
    run 75 slope -90
    place Foot winch 100

    """

  expected = """
    Feed the cable in at Top, and pull it toward Foot.
    150.0 ft, 2 pulls, 1 box, cost 450.00

    Equipment
      reel   Top     50.00
      winch  Lower  100.00
      box    Lower  200.00
      winch  Foot   100.00

    Pull 1: Top to Lower, 75.0 ft
      friction    at feed  winch reading    highest  of limit
      0.2       300.0 lbf        0.0 lbf  300.0 lbf     74.8%
      0.5       300.0 lbf        0.0 lbf  300.0 lbf     74.8%
      The cable can run away. Hold it back at Top with 300.0 lbf throughout.
      Brake no harder, since every bend multiplies that too.

    Pull 2: Lower to Foot, 75.0 ft
      friction    at feed  winch reading    highest  of limit
      0.2       300.0 lbf        0.0 lbf  300.0 lbf     74.8%
      0.5       300.0 lbf        0.0 lbf  300.0 lbf     74.8%
      The cable can run away. Hold it back at Lower with 300.0 lbf throughout.
      Brake no harder, since every bend multiplies that too.

    Most stressed bend
      none: there are no bends

    Each way
      Top to Foot: 1 box, cost 450.00
      Foot to Top: the reel can't stand at Foot

    """

  expect_sheet(input, expected)
}

test "a place called Box #3 is refused with its line" {
  input = """
    units us
    weight 2
    max-tension 900
    max-sidewall 500
    friction 0.2 0.5
    place A reel 10
    run 200
    place Box #3 box 450 winch 120
    run 800
    place B winch 5

    """

  expect_mistake(input, "line 8: a name can't have '#', which starts a comment")
}

test "other comments are still comments" {
  input = """
    units us
    weight 2
    max-tension 900
    max-sidewall 500
    friction 0.2 0.5
    place A reel 10
    run 150 #2 duct
    place Old #box 1 winch 1
    run 25
    place Sealed # 2 is welded shut
    run 25
    place MH3 box 450 winch 120 #3 on the drawing
    run 800
    place B winch 5

    """

  expected = """
    Feed the cable in at A, and pull it toward B.
    1000.0 ft, 2 pulls, 1 box, cost 585.00

    Equipment
      reel   A     10.00
      winch  MH3  120.00
      box    MH3  450.00
      winch  B      5.00

    Pull 1: A to MH3, 200.0 ft
      friction  at feed  winch reading    highest  of limit
      0.2       0.0 lbf       80.0 lbf   80.0 lbf      8.9%
      0.5       0.0 lbf      200.0 lbf  200.0 lbf     22.2%

    Pull 2: MH3 to B, 800.0 ft
      friction  at feed  winch reading    highest  of limit
      0.2       0.0 lbf      320.0 lbf  320.0 lbf     35.6%
      0.5       0.0 lbf      800.0 lbf  800.0 lbf     88.9%

    Most stressed bend
      none: there are no bends

    Each way
      A to B: 1 box, cost 585.00
      B to A: the reel can't stand at B

    """

  expect_sheet(input, expected)
}

test "conductors that can jam aren't pulled, and each way names its first bend" {
  input = """
    units us
    conductors 3 diameter 0.7
    conduit 2.24
    weight 0.85
    max-tension 2000
    max-sidewall 500
    friction 0.2 0.35
    place Switchgear reel 80 winch 150
    run 90
    bend 90 radius 3
    run 60
    place Corridor box 450 winch 120
    run 40
    bend 45 radius 3
    run 35
    bend 90 radius 2
    run 20
    place Panel winch 200

    """

  expect_no_setup(
    input,
    "Switchgear to Panel: at ratio 3.20, the conductors can jam in the 90° bend on line 10",
    "Panel to Switchgear: at ratio 3.20, the conductors can jam in the 90° bend on line 16",
  )
}

test "twisted ones are, and max-pull lowers their limit" {
  input = """
    units us
    conductors 3 diameter 0.7 twisted
    conduit 2.24
    weight 0.85
    max-tension 2000
    max-sidewall 500
    friction 0.2 0.35
    max-pull 1000
    place Switchgear reel 80 winch 150
    run 92
    bend 90 radius 3
    run 60
    place Corridor box 450 winch 120
    run 40
    bend 45 radius 3
    run 35
    bend 90 radius 2
    run 20
    place Panel winch 200

    """

  expected = """
    Feed the cable in at Switchgear, and pull it toward Panel.
    257.2 ft, 1 pull, 0 boxes, cost 280.00

    Cable
      3 conductors, triangular
      ratio 3.20, fill 29.3%, weight correction 1.123
      tension limit 1000.0 lbf

    Equipment
      reel   Switchgear   80.00
      winch  Panel       200.00

    Pull 1: Switchgear to Panel, 257.2 ft
      friction  at feed  winch reading    highest  of limit
      0.2       0.0 lbf      264.8 lbf  264.8 lbf     26.5%
      0.35      0.0 lbf      769.9 lbf  769.9 lbf     77.0%

    Most stressed bend
      the 90° bend on line 17, 234.1 ft from Switchgear
      210.5 lbf/ft at friction 0.35, 42.1% of the crushing limit

    Each way
      Switchgear to Panel: 0 boxes, cost 280.00
      Panel to Switchgear: the reel can't stand at Panel

    """

  expect_sheet(input, expected)
}

test "a bundle's brake and crushing are worked out with its weight correction" {
  input = """
    units metric
    weight 2.4
    max-tension 9500
    max-sidewall 7300
    friction 0.2 0.35
    conductors 4 diameter 24
    ground weight 0.95 diameter 16
    conduit 80
    place Roof reel 200 winch 260
    run 3
    bend 90 radius 1
    run 20.5 slope -90
    bend 90 radius 1
    run 15
    place Hall box 300 winch 100
    run 30
    bend 90 radius 1
    run 13
    place Switchroom reel 900 winch 150

    """

  expected = """
    Feed the cable in at Roof, and pull it toward Switchroom.
    86.2 m, 1 pull, 0 boxes, cost 350.00

    Cable
      4 conductors and a ground, diamond
      ratio 3.33, fill 40.0%, weight correction 1.367
      tension limit 28500.0 N

    Equipment
      reel   Roof        200.00
      winch  Switchroom  150.00

    Pull 1: Roof to Switchroom, 86.2 m
      friction   at feed  winch reading   highest  of limit
      0.2       1402.5 N       2331.9 N  2331.9 N      8.2%
      0.35      1402.5 N       9867.5 N  9867.5 N     34.6%
      The cable can run away. Hold it back at Roof with 1402.5 N throughout.
      Brake no harder, since every bend multiplies that too.

    Most stressed bend
      the 90° bend on line 17, 71.6 m from Roof
      6306.1 N/m at friction 0.35, 86.4% of the crushing limit

    Each way
      Roof to Switchroom: 0 boxes, cost 350.00
      Switchroom to Roof: 1 box, cost 1,560.00

    """

  expect_sheet(input, expected)
}

test "a conduit that's a little too full for two wires passes nothing" {
  input = """
    units metric
    conductors 2 diameter 19.69
    conduit 50
    weight 1.5
    max-tension 10000
    max-sidewall 4400
    friction 0.3
    place A reel 10
    run 20
    bend 90 radius 0.6
    run 10
    place B winch 5

    """

  expect_no_setup(
    input,
    "A to B: the conduit is 31.1% full, and 31% is allowed",
    "B to A: the conduit is 31.1% full, and 31% is allowed",
  )
}

test "a ground makes that three wires, which may fill more" {
  input = """
    units metric
    conductors 2 diameter 19.69
    conduit 50
    weight 1.5
    max-tension 10000
    max-sidewall 4400
    friction 0.3
    place A reel 10
    run 23
    bend 90 radius 0.7
    run 10
    place B winch 5
    ground weight 0.3 diameter 9

    """

  expected = """
    Feed the cable in at A, and pull it toward B.
    34.1 m, 1 pull, 0 boxes, cost 15.00

    Cable
      2 conductors and a ground, paired
      ratio 2.54, fill 34.3%, weight correction 1.315
      tension limit 20000.0 N

    Equipment
      reel   A  10.00
      winch  B   5.00

    Pull 1: A to B, 34.1 m
      friction  at feed  winch reading  highest  of limit
      0.3         0.0 N        674.2 N  674.2 N      3.4%

    Most stressed bend
      the 90° bend on line 10, 23.0 m from A
      513.4 N/m at friction 0.3, 11.7% of the crushing limit

    Each way
      A to B: 0 boxes, cost 15.00
      B to A: the reel can't stand at B

    """

  expect_sheet(input, expected)
}

test "with no bends nothing jams, and a friction of 2 is corrected like any other" {
  input = """
    units us
    conductors 3 diameter 1
    conduit 3
    weight 1.5
    max-tension 1000
    max-sidewall 500
    friction 0.5 2
    place A reel 10 winch 5
    run 100
    place Mid box 300 winch 40
    run 80
    place B reel 20 winch 5

    """

  expected = """
    Feed the cable in at A, and pull it toward B.
    180.0 ft, 2 pulls, 1 box, cost 355.00

    Cable
      3 conductors, cradled
      ratio 3.00, fill 33.4%, weight correction 1.333
      tension limit 2000.0 lbf

    Equipment
      reel   A     10.00
      winch  Mid   40.00
      box    Mid  300.00
      winch  B      5.00

    Pull 1: A to Mid, 100.0 ft
      friction  at feed  winch reading     highest  of limit
      0.5       0.0 lbf      300.0 lbf   300.0 lbf     15.0%
      2         0.0 lbf     1200.0 lbf  1200.0 lbf     60.0%

    Pull 2: Mid to B, 80.0 ft
      friction  at feed  winch reading    highest  of limit
      0.5       0.0 lbf      240.0 lbf  240.0 lbf     12.0%
      2         0.0 lbf      960.0 lbf  960.0 lbf     48.0%

    Most stressed bend
      none: there are no bends

    Each way
      A to B: 1 box, cost 355.00
      B to A: 1 box, cost 365.00

    """

  expect_sheet(input, expected)
}

test "a ground that isn't thinner is refused with its line" {
  input = """
    units us
    ground weight 0.85 diameter 0.711
    conductors 2 diameter 0.711
    conduit 2.067
    weight 0.85
    max-tension 2000
    max-sidewall 500
    friction 0.35
    place A reel 10
    run 50
    place B winch 5

    """

  expect_mistake(input, "line 2: the ground has to be thinner than the conductors")
}

test "with one friction, the readings and the bend follow from the rounded brake" {
  input = """
    units us
    weight 2
    max-tension 1000
    max-sidewall 500
    back-tension 12
    brake-step 25
    friction 0.2
    place Top reel 50
    run 100 slope -20
    bend 20 radius 2
    run 140
    place Foot winch 100

    """

  expected = """
    Feed the cable in at Top, and pull it toward Foot.
    240.7 ft, 1 pull, 0 boxes, cost 150.00

    Equipment
      reel   Top    50.00
      winch  Foot  100.00

    Pull 1: Top to Foot, 240.7 ft
      friction   at feed  winch reading   highest  of limit
      0.2       50.0 lbf       76.0 lbf  76.0 lbf      7.6%
      The cable can run away. Hold it back at Top with 50.0 lbf throughout.
      Brake no harder, since every bend multiplies that too.

    Most stressed bend
      the 20° bend on line 10, 100.0 ft from Top
      10.0 lbf/ft at friction 0.2, 2.0% of the crushing limit

    Each way
      Top to Foot: 0 boxes, cost 150.00
      Foot to Top: the reel can't stand at Foot

    """

  expect_sheet(input, expected)
}

test "a back tension that holds the cable stays as it is, though it's no multiple" {
  input = """
    units us
    weight 2
    max-tension 1000
    max-sidewall 500
    back-tension 35
    brake-step 25
    friction 0.2 0.5
    place Top reel 50
    run 100 slope -20
    place Foot winch 100

    """

  expected = """
    Feed the cable in at Top, and pull it toward Foot.
    100.0 ft, 1 pull, 0 boxes, cost 150.00

    Equipment
      reel   Top    50.00
      winch  Foot  100.00

    Pull 1: Top to Foot, 100.0 ft
      friction   at feed  winch reading   highest  of limit
      0.2       35.0 lbf        4.2 lbf  35.0 lbf      3.5%
      0.5       35.0 lbf       60.6 lbf  60.6 lbf      6.1%

    Most stressed bend
      none: there are no bends

    Each way
      Top to Foot: 0 boxes, cost 150.00
      Foot to Top: the reel can't stand at Foot

    """

  expect_sheet(input, expected)
}

test "a bundle's brake is rounded up too, by a step that comes last" {
  input = """
    units us
    conductors 3 diameter 0.711
    conduit 2.469
    weight 0.85
    max-tension 2000
    max-sidewall 500
    back-tension 20
    friction 0.2 0.35
    place Base winch 200
    run 30
    bend 90 radius 2
    run 61 slope 90
    bend 90 radius 2
    run 10
    place Roof reel 300
    brake-step 2.5

    """

  expected = """
    Feed the cable in at Roof, and pull it toward Base.
    107.3 ft, 1 pull, 0 boxes, cost 500.00

    Cable
      3 conductors, cradled
      ratio 3.47, fill 24.9%, weight correction 1.218
      tension limit 4000.0 lbf

    Equipment
      reel   Roof  300.00
      winch  Base  200.00

    Pull 1: Roof to Base, 107.3 ft
      friction    at feed  winch reading    highest  of limit
      0.2       107.5 lbf       21.4 lbf  162.4 lbf      4.1%
      0.35      107.5 lbf      163.5 lbf  228.0 lbf      5.7%
      The cable can run away. Hold it back at Roof with 107.5 lbf throughout.
      Brake no harder, since every bend multiplies that too.

    Most stressed bend
      the 90° bend on line 13, 10.0 ft from Roof
      62.9 lbf/ft at friction 0.35, 12.6% of the crushing limit

    Each way
      Base to Roof: the reel can't stand at Base
      Roof to Base: 0 boxes, cost 500.00

    """

  expect_sheet(input, expected)
}

test "a pull that needs the brake gets a multiple, and the next just the back tension" {
  input = """
    units metric
    weight 2.5
    max-tension 3500
    max-sidewall 4400
    back-tension 70
    brake-step 100
    friction 0.2 0.4
    place Roof reel 200
    run 12 slope -90
    bend 90 radius 1
    run 40
    place Hall box 300 winch 100
    run 151
    bend 90 radius 1
    run 10
    place Panel winch 150

    """

  expected = """
    Feed the cable in at Roof, and pull it toward Panel.
    216.1 m, 2 pulls, 1 box, cost 750.00

    Equipment
      reel   Roof   200.00
      winch  Hall   100.00
      box    Hall   300.00
      winch  Panel  150.00

    Pull 1: Roof to Hall, 53.6 m
      friction  at feed  winch reading  highest  of limit
      0.2       400.0 N        305.4 N  400.0 N     11.4%
      0.4       400.0 N        541.1 N  541.1 N     15.5%
      The cable can run away. Hold it back at Roof with 400.0 N throughout.
      Brake no harder, since every bend multiplies that too.

    Pull 2: Hall to Panel, 162.6 m
      friction  at feed  winch reading   highest  of limit
      0.2        70.0 N       1158.7 N  1158.7 N     33.1%
      0.4        70.0 N       3005.1 N  3005.1 N     85.9%

    Most stressed bend
      the 90° bend on line 14, 204.6 m from Roof
      2907.0 N/m at friction 0.4, 66.1% of the crushing limit

    Each way
      Roof to Panel: 1 box, cost 750.00
      Panel to Roof: the reel can't stand at Panel

    """

  expect_sheet(input, expected)
}

test "a step that the dial can't have, or a second one, is refused with its line" {
  range = "line 6: expected a step from 0.1 to 1,000,000,000, with up to 1 decimal"
  (lines, message) = each(
    ("brake-step 0", "{range}, not '0'"),
    ("brake-step 0.25", "{range}, not '0.25'"),
    ("brake-step 25\nbrake-step 25", "line 7: 'brake-step' was already given"),
  )

  input = "units us\nweight 2\nmax-tension 1000\nmax-sidewall 500\nfriction 0.2\n{lines}\n"
    + "place Top reel 50\nrun 100 slope -20\nplace Foot winch 100\n"
  expect_mistake(input, message)
}

// Returns the lines of this many quarter turns down a stairwell, each with the flight after it.
fn flights(count: Size, radius: F64, slope: Int) -> Text {
  "bend 90 radius {radius}\nrun 3 slope {slope}\n".repeat(count)
}

// The job goes from A to B, and has no reel at B.
fn expect_stopped_by_bend(input: Str, angle: Int, line: Int) {
  expect_no_setup(
    input,
    "A to B: no allowed boxes get the cable through the {angle}° bend on line {line}",
    "B to A: the reel can't stand at B",
  )
}

// It takes a little under 73.6 N to hold the cable, and 73.6 N comes to some 9,060.
test "no setup passes down a stairwell that multiplies the brake's last tenth" {
  input = "units metric\nweight 3.2\nmax-tension 4000\nmax-sidewall 4400\nfriction 0.5\n"
    + "place A reel 1\nrun 3 slope -40\n{flights(16, 0.6, -40)}place B winch 1\n"
  expect_stopped_by_bend(input, angle: 90, line: 36)
}

test "a shorter stairwell needs its box for that" {
  input = "units metric\nweight 1.2\nmax-tension 400\nmax-sidewall 4400\nfriction 0.5\n"
    + "place Top reel 200\nrun 3 slope -40\n{flights(1, 0.5, -40)}{flights(5, 0.6, -40)}"
    + "place Landing box 300 winch 100\n{flights(6, 0.6, -40)}place Foot winch 150\n"
  expected = """
    Feed the cable in at Top, and pull it toward Foot.
    50.2 m, 2 pulls, 1 box, cost 750.00

    Equipment
      reel   Top      200.00
      winch  Landing  100.00
      box    Landing  300.00
      winch  Foot     150.00

    Pull 1: Top to Landing, 26.5 m
      friction  at feed  winch reading  highest  of limit
      0.5        26.5 N          5.0 N   27.3 N      6.8%
      The cable can run away. Hold it back at Top with 26.5 N throughout.
      Brake no harder, since every bend multiplies that too.

    Pull 2: Landing to Foot, 23.7 m
      friction  at feed  winch reading  highest  of limit
      0.5        18.3 N          6.0 N   27.3 N      6.8%
      The cable can run away. Hold it back at Landing with 18.3 N throughout.
      Brake no harder, since every bend multiplies that too.

    Most stressed bend
      the 90° bend on line 8, 3.0 m from Top
      54.6 N/m at friction 0.5, 1.2% of the crushing limit

    Each way
      Top to Foot: 1 box, cost 750.00
      Foot to Top: the reel can't stand at Foot

    """

  expect_sheet(input, expected)
}

test "a stairwell that's only just held doesn't pass at 103% of its limit" {
  input = "units metric\nweight 3.2\nmax-tension 2700\nmax-sidewall 4400\nback-tension 69.1\n"
    + "friction 0.5\nplace A reel 1\nrun 3 slope -35\n{flights(16, 1.0, -35)}place B winch 1\n"
  expect_stopped_by_bend(input, angle: 90, line: 39)
}

test "nor does a drop into a U-turn at 105%" {
  input = """
    units metric
    weight 10
    max-tension 2400
    max-sidewall 9000
    back-tension 84
    friction 1.7
    place A reel 1
    run 0 slope -45
    bend 90 radius 3
    run 0 slope -45
    bend 45 radius 3
    run 10.4 slope -90
    bend 180 radius 2
    run 1 slope 90
    place B winch 1

    """

  expect_stopped_by_bend(input, angle: 180, line: 13)
}

test "nor another at 100.3%" {
  input = """
    units metric
    weight 10
    max-tension 966
    max-sidewall 9000
    back-tension 282
    friction 1
    place A reel 1
    run 1 slope -60
    bend 15 radius 3
    run 10 slope -45
    bend 45 radius 3
    run 2 slope -90
    bend 180 radius 0.6
    run 0 slope 90
    bend 60 radius 0.6
    run 0 slope 30
    place B winch 1

    """

  expect_stopped_by_bend(input, angle: 60, line: 15)
}

test "a U-turn turns sideways, and one that climbs is entered as two bends" {
  input = """
    units metric
    weight 5
    max-tension 600
    max-sidewall 4400
    back-tension 50
    friction 0.3
    place Lower reel 10
    run 2
    bend 90 radius 2
    run 0 slope 90
    bend 90 radius 2
    run 2
    place Upper winch 5

    """

  expected = """
    Feed the cable in at Lower, and pull it toward Upper.
    10.3 m, 1 pull, 0 boxes, cost 15.00

    Equipment
      reel   Lower  10.00
      winch  Upper   5.00

    Pull 1: Lower to Upper, 10.3 m
      friction  at feed  winch reading  highest  of limit
      0.3        50.0 N        532.6 N  532.6 N     88.8%

    Most stressed bend
      the 90° bend on line 11, 5.1 m from Lower
      251.6 N/m at friction 0.3, 5.7% of the crushing limit

    Each way
      Lower to Upper: 0 boxes, cost 15.00
      Upper to Lower: the reel can't stand at Upper

    """

  expect_sheet(input, expected)

  sideways = input.replace("bend 90 radius 2\nrun 0 slope 90\nbend 90", "bend 180")
  expect_on_sheet(sideways, "50.0 N        284.1 N  284.1 N")
}

test "a back tension that's exactly enough needs no brake" {
  input = """
    units us
    weight 1.1
    back-tension 110
    max-tension 140
    max-sidewall 400
    friction 0.3
    brake-step 50
    place A reel 1
    run 100 slope -90
    place B winch 1

    """

  expected = """
    Feed the cable in at A, and pull it toward B.
    100.0 ft, 1 pull, 0 boxes, cost 2.00

    Equipment
      reel   A  1.00
      winch  B  1.00

    Pull 1: A to B, 100.0 ft
      friction    at feed  winch reading    highest  of limit
      0.3       110.0 lbf        0.0 lbf  110.0 lbf     78.6%

    Most stressed bend
      none: there are no bends

    Each way
      A to B: 0 boxes, cost 2.00
      B to A: the reel can't stand at B

    """

  expect_sheet(input, expected)
}

test "a multiple can be exactly enough too, but not for a thousandth of a foot more" {
  input = """
    units us
    weight 1.1
    back-tension 55
    max-tension 115
    max-sidewall 400
    friction 0.2 0.5
    place Roof reel 10
    run 50 slope -90
    place Ninth box 30 winch 5
    run 100 slope -90
    place Third box 30 winch 5
    run 50.001 slope -90
    place Cellar winch 5

    """

  expected = """
    Feed the cable in at Roof, and pull it toward Cellar.
    200.0 ft, 3 pulls, 2 boxes, cost 85.00

    Equipment
      reel   Roof    10.00
      winch  Ninth    5.00
      box    Ninth   30.00
      winch  Third    5.00
      box    Third   30.00
      winch  Cellar   5.00

    Pull 1: Roof to Ninth, 50.0 ft
      friction   at feed  winch reading   highest  of limit
      0.2       55.0 lbf        0.0 lbf  55.0 lbf     47.8%
      0.5       55.0 lbf        0.0 lbf  55.0 lbf     47.8%

    Pull 2: Ninth to Third, 100.0 ft
      friction    at feed  winch reading    highest  of limit
      0.2       110.0 lbf        0.0 lbf  110.0 lbf     95.7%
      0.5       110.0 lbf        0.0 lbf  110.0 lbf     95.7%
      The cable can run away. Hold it back at Ninth with 110.0 lbf throughout.
      Brake no harder, since every bend multiplies that too.

    Pull 3: Third to Cellar, 50.0 ft
      friction   at feed  winch reading   highest  of limit
      0.2       55.1 lbf        0.1 lbf  55.1 lbf     47.9%
      0.5       55.1 lbf        0.1 lbf  55.1 lbf     47.9%
      The cable can run away. Hold it back at Third with 55.1 lbf throughout.
      Brake no harder, since every bend multiplies that too.

    Most stressed bend
      none: there are no bends

    Each way
      Roof to Cellar: 2 boxes, cost 85.00
      Cellar to Roof: the reel can't stand at Cellar

    """

  expect_sheet(input, expected)
}

test "a bend is placed by its distance from the feed" {
  route = "run 10;bend 22.5 radius 2;run 30"
  (lines, distance) = each(
    ("place A reel 0;{route};place B winch 0", "10.0 ft from A"),
    ("place A winch 0;{route};place B reel 0", "30.0 ft from B"),
  )

  expect_on_sheet(small_job(lines), "the 22.5° bend on line 8, {distance}\n")
}

test "when nothing passes, it says what's in the way and exits with 1" {
  expect_no_setup(
    small_job("place A reel 0;run 80;bend 90 radius 1;run 1;place B reel 0 winch 0"),
    "A to B: no allowed boxes get the cable through the 90° bend on line 8",
    "B to A: the winch can't stand at A",
  )
}

test "bad input exits with 2, and prints no sheet" {
  expect_mistake(small_job("rnu 5"), "line 6: a line can't start with 'rnu'")
  expect_mistake("", "the job has no 'units' line")
}

test "a file that isn't there exits with 2" {
  with_tool(() => {
    expect run_command("x")
      == CommandResult { exit_code: 2, stderr: "whichend: \"x\": no such file or folder\n" }
  })
}

test "a file of several pieces gives the sheet that standard input does" {
  set_time_limit(120s)
  var rng = random.new(1)
  padding = "# {"-".repeat(3000)}\n"
  long = "units us;{samples.feeder(edit rng, 100, 700)}"
    .replace(";place", ";{padding}place")
    .replace(";", "\n")
  with_tool(() => {
    write_file("long", long)
    expect long.size > 2 * piece_size and run_command("long").stdout.contains("Most stressed bend")
    expect run_command("long") == run_command("", input: long)
  })
}

// Returns a job that has a comment of this size between its weight and its run.
fn padded_job(weight: Str, padding: Size, length: Str) -> Text {
  "units us\nweight {weight}\nmax-tension 100\nmax-sidewall 100\nfriction 0.5\nplace A reel 0\n"
    + "#{"-".repeat(padding)}\nrun {length}\nplace B winch 150\n"
}

test "a long job that's replaced as it's opened isn't cut to the old one's size" {
  set_time_limit(120s)
  with_tool(() => {
    write_file("long", padded_job("2", piece_size, "9"))
    (result, _) = sim.pause_at_file_operation(
      each(1..=6),
      1m,
      () => run_command("long"),
      _ => io.save("long", padded_job("2", piece_size, "9.5")),
    )

    expect result.stdout.contains("cost 150.00")
  })
}

test "a sheet is for one whole version of the file, however that changes" {
  set_time_limit(120s)
  (padding, length) = (each(1, piece_size), each("7", "7.5", "7.25"))
  (before, after) = (padded_job("2", padding, "9.5"), padded_job("3", padding, length))
  (is_in_place, operation) = (each(false, true), each(1..=10))
  with_tool(() => {
    sheets = [run_command("", input: before), run_command("", input: after)]
    write_file("job", before)
    (result, change) = sim.pause_at_file_operation(
      operation,
      1m,
      () => run_command("job"),
      _ => {
        if is_in_place {
          file = io.open_to_write("job")
          file.resize(after.size)
          file.write_at(0, after)
        } else {
          io.save("job", after)
        }
      },
    )

    if operation == 10 { expect change is none }  // So no operation was left out.

    // A file that's replaced is still there for those who have it open.
    refusal = CommandResult { exit_code: 2, stderr: "whichend: \"job\": it's busy\n" }
    expect sheets.has(result) or (is_in_place and result == refusal)
  })
}

test "a reader that goes away ends the tool with 141" {
  with_tool(() => {
    write_file("job", small_job("place A reel 0;run 1;place B winch 0"))
    process = start_command("job")
    process.close_output()
    expect process.wait_for_exit(1m) == 141
  })
}
