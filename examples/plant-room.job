# A feeder from the basement switchroom to a plant room on the roof.
units metric
weight 3.2          # kg/m
max-tension 4000    # N
max-sidewall 4400   # N/m
back-tension 150    # N
friction 0.2 0.35 0.5

place Switchroom reel 80 winch 150
run 40
bend 90 radius 0.9
run 25
place Car-park box 450 winch 120
run 20
bend 45 radius 0.9
run 8
place Riser-foot box 300 winch 200
run 1
bend 90 radius 0.6
run 24 slope 90
bend 90 radius 0.6
run 2
place Riser-top box 380 winch 260
run 12
bend 90 radius 0.9
run 6
place Plant-room reel 600 winch 260   # the reel needs a crane
