top 2.00
$ falls route.txt --screws --pull top
As described
============
2 m with 0 screws and 0 ledges, climber 75 kg, belayer 75 kg
Rope stretch 32%, slack 0.5 m, friction 0.2

Height                              Fall length      Top screw     Climber  Lift
   (m)        Worst ending          (m)              peak (kN)        (kN)   (m)
  2.00  |  XX strikes the ground    2.0 ##########   0.0               0.0   0.0
  1.75  |  XX strikes the ground    1.8 #########    0.0               0.0   0.0
  1.50  |  XX strikes the ground    1.5 ########     0.0               0.0   0.0
  1.25  |  XX strikes the ground    1.3 #######      0.0               0.0   0.0
  1.00  |  XX strikes the ground    1.0 #####        0.0               0.0   0.0
  0.75  |  XX strikes the ground    0.8 ####         0.0               0.0   0.0
  0.50  |  XX strikes the ground    0.5 ###          0.0               0.0   0.0
  0.25  |  XX strikes the ground    0.3 ##           0.0               0.0   0.0
ground ===

Falls that strike something, by the height of the climber's feet:
  0.01 to 2.00 m: the ground, at up to 6.3 m/s

With the top screw pulling out
==============================
2 m with 0 screws and 0 ledges, climber 75 kg, belayer 75 kg
Rope stretch 32%, slack 0.5 m, friction 0.2

Height                              Fall length      Top screw     Climber  Lift
   (m)        Worst ending          (m)              peak (kN)        (kN)   (m)
  2.00  |  XX strikes the ground    2.0 ##########   0.0               0.0   0.0
  1.75  |  XX strikes the ground    1.8 #########    0.0               0.0   0.0
  1.50  |  XX strikes the ground    1.5 ########     0.0               0.0   0.0
  1.25  |  XX strikes the ground    1.3 #######      0.0               0.0   0.0
  1.00  |  XX strikes the ground    1.0 #####        0.0               0.0   0.0
  0.75  |  XX strikes the ground    0.8 ####         0.0               0.0   0.0
  0.50  |  XX strikes the ground    0.5 ###          0.0               0.0   0.0
  0.25  |  XX strikes the ground    0.3 ##           0.0               0.0   0.0
ground ===

Falls that strike something, by the height of the climber's feet:
  0.01 to 2.00 m: the ground, at up to 6.3 m/s

Falls that strike only because a screw pulls out:
  none in this model

If one screw pulls out
======================
  no screws

Summary
=======
As described
  A fall strikes something from 2 m of the 2 m.
  Longest fall 2.0 m. Peaks: 0.0 kN on a screw, 0.0 kN on the climber.
  Strikes reach 6.3 m/s. The peaks leave out their impact.
With the top screw pulling out
  A fall strikes something from 2 m of the 2 m.
  Longest fall 2.0 m. Peaks: 0.0 kN on a screw, 0.0 kN on the climber.
  Strikes reach 6.3 m/s. The peaks leave out their impact.

Each row has the worst of the falls from every centimeter since the row below.
o is a screw, clipped once the feet are 1 m below it. = is a ledge. Lift is how
far the belayer is pulled up. Forces are the rope's, and leave out any impact.
x is a screw that pulls out, at once and without slowing the fall.

This classroom model knows nothing about the ice. Any screw can pull out, real
falls can be longer, and any fall can injure. Don't use it to judge a placement.
