Feed the cable in at Switchgear, and pull it toward Panel.
260.2 ft, 2 pulls, 1 box, cost 850.00

Cable
  3 conductors and a ground, cradled
  ratio 3.23, fill 30.3%, weight correction 1.267
  tension limit 8000.0 lbf

Equipment
  reel   Switchgear   80.00
  winch  Corridor    120.00
  box    Corridor    450.00
  winch  Panel       200.00

Pull 1: Switchgear to Corridor, 155.7 ft
  friction   at feed  winch reading    highest  of limit
  0.2       25.0 lbf      294.3 lbf  294.3 lbf      3.7%
  0.35      25.0 lbf      608.2 lbf  608.2 lbf      7.6%

Pull 2: Corridor to Panel, 104.5 ft
  friction   at feed  winch reading    highest  of limit
  0.2       25.0 lbf      245.7 lbf  245.7 lbf      3.1%
  0.35      25.0 lbf      566.9 lbf  566.9 lbf      7.1%

Most stressed bend
  the 90° bend on line 18, 237.1 ft from Switchgear
  156.5 lbf/ft at friction 0.35, 31.3% of the crushing limit

Each way
  Switchgear to Panel: 1 box, cost 850.00
  Panel to Switchgear: the reel can't stand at Panel
