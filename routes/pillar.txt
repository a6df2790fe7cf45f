# A practice pillar, with a long gap after the first screw. Heights are in meters.
top 18

screw 3
screw 6.5 right 0.3
screw 9 left 0.2
screw 13.5 right 0.4
screw 16.5

ledge 10

climber 80    # kilograms
belayer 70    # kilograms
stretch 32    # percent: the dynamic elongation on the rope's label
slack 0.5     # meters
friction 0.2  # between the rope and a carabiner
