Feed the cable in at Switchroom, and pull it toward Plant-room.
143.4 m, 3 pulls, 2 boxes, cost 1,480.00

Equipment
  reel   Switchroom   80.00
  winch  Riser-foot  200.00
  box    Riser-foot  300.00
  winch  Riser-top   260.00
  box    Riser-top   380.00
  winch  Plant-room  260.00

Pull 1: Switchroom to Riser-foot, 95.1 m
  friction  at feed  winch reading   highest  of limit
  0.2       150.0 N       1023.6 N  1023.6 N     25.6%
  0.35      150.0 N       2083.4 N  2083.4 N     52.1%
  0.5       150.0 N       3697.8 N  3697.8 N     92.4%

Pull 2: Riser-foot to Riser-top, 28.9 m
  friction  at feed  winch reading   highest  of limit
  0.2       150.0 N       1386.6 N  1386.6 N     34.7%
  0.35      150.0 N       1869.4 N  1869.4 N     46.7%
  0.5       150.0 N       2545.9 N  2545.9 N     63.6%

Pull 3: Riser-top to Plant-room, 19.4 m
  friction  at feed  winch reading  highest  of limit
  0.2       150.0 N        346.7 N  346.7 N      8.7%
  0.35      150.0 N        555.0 N  555.0 N     13.9%
  0.5       150.0 N        837.1 N  837.1 N     20.9%

Most stressed bend
  the 90° bend on line 21, 121.1 m from Switchroom
  4190.9 N/m at friction 0.5, 95.2% of the crushing limit

Each way
  Switchroom to Plant-room: 2 boxes, cost 1,480.00
  Plant-room to Switchroom: 2 boxes, cost 1,890.00
