# A feeder that's lowered from the roof to a switchroom.
units metric
weight 2.5
max-tension 4000
max-sidewall 4400
back-tension 100
brake-step 50
friction 0.2 0.35 0.5
place Roof reel 200
run 3
bend 90 radius 0.9
run 20 slope -90
bend 90 radius 0.9
run 15
place Hall box 300 winch 100
run 30
bend 90 radius 0.9
run 11
place Switchroom winch 150
