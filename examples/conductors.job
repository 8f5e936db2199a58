units us
conductors 3 diameter 0.949
ground weight 0.2 diameter 0.378
conduit 3.068
weight 1.66
max-tension 4000
max-sidewall 500
back-tension 25
friction 0.2 0.35
place Switchgear reel 80 winch 150
run 91
bend 90 radius 3
run 60
place Corridor box 450 winch 120
run 44
bend 45 radius 3
run 35
bend 90 radius 2
run 20
place Panel winch 200
