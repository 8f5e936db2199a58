Feed the cable in at Roof, and pull it toward Switchroom.
83.2 m, 1 pull, 0 boxes, cost 350.00

Equipment
  reel   Roof        200.00
  winch  Switchroom  150.00

Pull 1: Roof to Switchroom, 83.2 m
  friction  at feed  winch reading   highest  of limit
  0.2       371.0 N        357.0 N   508.7 N     12.7%
  0.35      371.0 N       1236.2 N  1236.2 N     30.9%
  0.5       371.0 N       3119.7 N  3119.7 N     78.0%
  The cable can run away. Hold it back at Roof with 371.0 N throughout.
  Brake no harder, since every bend multiplies that too.

Most stressed bend
  the 90° bend on line 16, 70.8 m from Roof
  3316.5 N/m at friction 0.5, 75.4% of the crushing limit

Each way
  Roof to Switchroom: 0 boxes, cost 350.00
  Switchroom to Roof: the reel can't stand at Switchroom
