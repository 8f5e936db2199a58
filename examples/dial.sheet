Feed the cable in at Roof, and pull it toward Switchroom.
83.2 m, 1 pull, 0 boxes, cost 350.00

Equipment
  reel   Roof        200.00
  winch  Switchroom  150.00

Pull 1: Roof to Switchroom, 83.2 m
  friction  at feed  winch reading   highest  of limit
  0.2       400.0 N        421.3 N   548.4 N     13.7%
  0.35      400.0 N       1387.0 N  1387.0 N     34.7%
  0.5       400.0 N       3425.7 N  3425.7 N     85.6%
  The cable can run away. Hold it back at Roof with 400.0 N throughout.
  Brake no harder, since every bend multiplies that too.

Most stressed bend
  the 90° bend on line 17, 70.8 m from Roof
  3656.5 N/m at friction 0.5, 83.1% of the crushing limit

Each way
  Roof to Switchroom: 0 boxes, cost 350.00
  Switchroom to Roof: the reel can't stand at Switchroom
