Feed the cable in at Plant-room, and pull it toward Switchroom.
143.4 m, 2 pulls, 1 box, cost 1,250.00

Equipment
  reel   Plant-room  600.00
  winch  Riser-foot  200.00
  box    Riser-foot  300.00
  winch  Switchroom  150.00

Pull 1: Plant-room to Riser-foot, 48.3 m
  friction  at feed  winch reading   highest  of limit
  0.2       316.9 N          6.6 N   768.8 N     19.2%
  0.35      150.0 N        235.3 N   902.9 N     22.6%
  0.5       150.0 N       1937.6 N  1937.6 N     48.4%
  The cable can run away. Holding it at Plant-room may take 316.9 N.
  Brake no harder than it needs, since every bend multiplies that too.

Pull 2: Riser-foot to Switchroom, 95.1 m
  friction  at feed  winch reading   highest  of limit
  0.2       150.0 N        959.1 N   959.1 N     24.0%
  0.35      150.0 N       1839.5 N  1839.5 N     46.0%
  0.5       150.0 N       3072.8 N  3072.8 N     76.8%

Most stressed bend
  the 90° bend on line 19, 46.4 m from Plant-room
  3203.2 N/m at friction 0.5, 72.8% of the crushing limit

Each way
  Switchroom to Plant-room: 2 boxes, cost 1,480.00
  Plant-room to Switchroom: 1 box, cost 1,250.00
