// Jobs in which several conductors are pulled together.
import server/scenarios
import ../main { expect_no_setup, expect_sheet }

with scenarios

test "conductors that can jam aren't pulled, and each way names its first bend" {
  input = """
    units us
    conductors 3 diameter 0.7
    conduit 2.24
    weight 0.85
    max-tension 2000
    max-sidewall 500
    friction 0.2 0.35
    place Switchgear reel 80 winch 150
    run 90
    bend 90 radius 3
    run 60
    place Corridor box 450 winch 120
    run 40
    bend 45 radius 3
    run 35
    bend 90 radius 2
    run 20
    place Panel winch 200

    """

  expect_no_setup(
    input,
    "Switchgear to Panel: at ratio 3.20, the conductors can jam in the 90° bend on line 10",
    "Panel to Switchgear: at ratio 3.20, the conductors can jam in the 90° bend on line 16",
  )
}

test "twisted conductors don't jam, and max-pull lowers their limit" {
  input = """
    units us
    conductors 3 diameter 0.7 twisted
    conduit 2.24
    weight 0.85
    max-tension 2000
    max-sidewall 500
    friction 0.2 0.35
    max-pull 1000
    place Switchgear reel 80 winch 150
    run 92
    bend 90 radius 3
    run 60
    place Corridor box 450 winch 120
    run 40
    bend 45 radius 3
    run 35
    bend 90 radius 2
    run 20
    place Panel winch 200

    """

  expected = """
    Feed the cable in at Switchgear, and pull it toward Panel.
    257.2 ft, 1 pull, 0 boxes, cost 280.00

    Cable
      3 conductors, triangular
      ratio 3.20, fill 29.3%, weight correction 1.123
      tension limit 1000.0 lbf

    Equipment
      reel   Switchgear   80.00
      winch  Panel       200.00

    Pull 1: Switchgear to Panel, 257.2 ft
      friction  at feed  winch reading    highest  of limit
      0.2       0.0 lbf      264.8 lbf  264.8 lbf     26.5%
      0.35      0.0 lbf      769.9 lbf  769.9 lbf     77.0%

    Most stressed bend
      the 90° bend on line 17, 234.1 ft from Switchgear
      210.5 lbf/ft at friction 0.35, 42.1% of the crushing limit

    Each way
      Switchgear to Panel: 0 boxes, cost 280.00
      Panel to Switchgear: the reel can't stand at Panel

    """

  expect_sheet(input, expected)
}

test "with no bends nothing jams, and a friction of 2 is corrected like any other" {
  input = """
    units us
    conductors 3 diameter 1
    conduit 3
    weight 1.5
    max-tension 1000
    max-sidewall 500
    friction 0.5 2
    place A reel 10 winch 5
    run 100
    place Mid box 300 winch 40
    run 80
    place B reel 20 winch 5

    """

  expected = """
    Feed the cable in at A, and pull it toward B.
    180.0 ft, 2 pulls, 1 box, cost 355.00

    Cable
      3 conductors, cradled
      ratio 3.00, fill 33.4%, weight correction 1.333
      tension limit 2000.0 lbf

    Equipment
      reel   A     10.00
      winch  Mid   40.00
      box    Mid  300.00
      winch  B      5.00

    Pull 1: A to Mid, 100.0 ft
      friction  at feed  winch reading     highest  of limit
      0.5       0.0 lbf      300.0 lbf   300.0 lbf     15.0%
      2         0.0 lbf     1200.0 lbf  1200.0 lbf     60.0%

    Pull 2: Mid to B, 80.0 ft
      friction  at feed  winch reading    highest  of limit
      0.5       0.0 lbf      240.0 lbf  240.0 lbf     12.0%
      2         0.0 lbf      960.0 lbf  960.0 lbf     48.0%

    Most stressed bend
      none: there are no bends

    Each way
      A to B: 1 box, cost 355.00
      B to A: 1 box, cost 365.00

    """

  expect_sheet(input, expected)
}

test "a conduit that's a little too full for two wires passes nothing" {
  input = """
    units metric
    conductors 2 diameter 19.69
    conduit 50
    weight 1.5
    max-tension 10000
    max-sidewall 4400
    friction 0.3
    place A reel 10
    run 20
    bend 90 radius 0.6
    run 10
    place B winch 5

    """

  expect_no_setup(
    input,
    "A to B: the conduit is 31.1% full, and 31% is allowed",
    "B to A: the conduit is 31.1% full, and 31% is allowed",
  )
}

test "two conductors and a ground are three wires, which may fill more of the conduit" {
  input = """
    units metric
    conductors 2 diameter 19.69
    conduit 50
    weight 1.5
    max-tension 10000
    max-sidewall 4400
    friction 0.3
    place A reel 10
    run 23
    bend 90 radius 0.7
    run 10
    place B winch 5
    ground weight 0.3 diameter 9

    """

  expected = """
    Feed the cable in at A, and pull it toward B.
    34.1 m, 1 pull, 0 boxes, cost 15.00

    Cable
      2 conductors and a ground, paired
      ratio 2.54, fill 34.3%, weight correction 1.315
      tension limit 20000.0 N

    Equipment
      reel   A  10.00
      winch  B   5.00

    Pull 1: A to B, 34.1 m
      friction  at feed  winch reading  highest  of limit
      0.3         0.0 N        674.2 N  674.2 N      3.4%

    Most stressed bend
      the 90° bend on line 10, 23.0 m from A
      513.4 N/m at friction 0.3, 11.7% of the crushing limit

    Each way
      A to B: 0 boxes, cost 15.00
      B to A: the reel can't stand at B

    """

  expect_sheet(input, expected)
}

test "a bundle's brake and crushing are worked out with its weight correction" {
  input = """
    units metric
    weight 2.4
    max-tension 9500
    max-sidewall 7300
    friction 0.2 0.35
    conductors 4 diameter 24
    ground weight 0.95 diameter 16
    conduit 80
    place Roof reel 200 winch 260
    run 3
    bend 90 radius 1
    run 20.5 slope -90
    bend 90 radius 1
    run 15
    place Hall box 300 winch 100
    run 30
    bend 90 radius 1
    run 13
    place Switchroom reel 900 winch 150

    """

  expected = """
    Feed the cable in at Roof, and pull it toward Switchroom.
    86.2 m, 1 pull, 0 boxes, cost 350.00

    Cable
      4 conductors and a ground, diamond
      ratio 3.33, fill 40.0%, weight correction 1.367
      tension limit 28500.0 N

    Equipment
      reel   Roof        200.00
      winch  Switchroom  150.00

    Pull 1: Roof to Switchroom, 86.2 m
      friction   at feed  winch reading   highest  of limit
      0.2       1402.5 N       2331.9 N  2331.9 N      8.2%
      0.35      1402.5 N       9867.5 N  9867.5 N     34.6%
      The cable can run away. Hold it back at Roof with 1402.5 N throughout.
      Brake no harder, since every bend multiplies that too.

    Most stressed bend
      the 90° bend on line 17, 71.6 m from Roof
      6306.1 N/m at friction 0.35, 86.4% of the crushing limit

    Each way
      Roof to Switchroom: 0 boxes, cost 350.00
      Switchroom to Roof: 1 box, cost 1,560.00

    """

  expect_sheet(input, expected)
}

test "a bundle's brake is rounded up to its step, which may come last in the file" {
  input = """
    units us
    conductors 3 diameter 0.711
    conduit 2.469
    weight 0.85
    max-tension 2000
    max-sidewall 500
    back-tension 20
    friction 0.2 0.35
    place Base winch 200
    run 30
    bend 90 radius 2
    run 61 slope 90
    bend 90 radius 2
    run 10
    place Roof reel 300
    brake-step 2.5

    """

  expected = """
    Feed the cable in at Roof, and pull it toward Base.
    107.3 ft, 1 pull, 0 boxes, cost 500.00

    Cable
      3 conductors, cradled
      ratio 3.47, fill 24.9%, weight correction 1.218
      tension limit 4000.0 lbf

    Equipment
      reel   Roof  300.00
      winch  Base  200.00

    Pull 1: Roof to Base, 107.3 ft
      friction    at feed  winch reading    highest  of limit
      0.2       107.5 lbf       21.4 lbf  162.4 lbf      4.1%
      0.35      107.5 lbf      163.5 lbf  228.0 lbf      5.7%
      The cable can run away. Hold it back at Roof with 107.5 lbf throughout.
      Brake no harder, since every bend multiplies that too.

    Most stressed bend
      the 90° bend on line 13, 10.0 ft from Roof
      62.9 lbf/ft at friction 0.35, 12.6% of the crushing limit

    Each way
      Base to Roof: the reel can't stand at Base
      Roof to Base: 0 boxes, cost 500.00

    """

  expect_sheet(input, expected)
}
