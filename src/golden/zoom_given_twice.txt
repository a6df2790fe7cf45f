top 9.00
screw 1.00
screw 3.50
screw 6.00
ledge 7.00
climber 95
belayer 50
$ falls route.txt --zoom 2 --zoom 4
As described
============
9 m with 3 screws and 1 ledge, climber 95 kg, belayer 50 kg
Rope stretch 32%, slack 0.5 m, friction 0.2
Zoomed in on the first 4 m

Height                              Fall length      Top screw     Climber  Lift
   (m)        Worst ending          (m)              peak (kN)        (kN)   (m)
  4.00  |  XX strikes the ground    4.0 ##########   7.8 ########      5.1   0.0
  3.75  |  XX strikes the ground    3.8 ##########  10.6 ##########    6.9   0.0
  3.50  o  !  misses by under 1 m   3.4 #########   10.5 ##########    6.9   0.0
  3.25  |  !  misses by under 1 m   2.8 ########     9.8 ##########    6.4   0.0
  3.00  |  !  misses by under 1 m   2.2 ######       8.9 #########     5.8   0.0
  2.75  |     ends on the rope      1.6 ####         7.8 ########      5.1   0.0
  2.50  |  XX strikes the ground    2.5 #######      6.2 ######        4.1   0.0
  2.25  |  XX strikes the ground    2.3 ######       0.0               0.0   0.0
  2.00  |  XX strikes the ground    2.0 #####        0.0               0.0   0.0
  1.75  |  XX strikes the ground    1.8 #####        0.0               0.0   0.0
  1.50  |  XX strikes the ground    1.5 ####         0.0               0.0   0.0
  1.25  |  XX strikes the ground    1.3 ####         0.0               0.0   0.0
  1.00  o  XX strikes the ground    1.0 ###          0.0               0.0   0.0
  0.75  |  XX strikes the ground    0.8 ##           0.0               0.0   0.0
  0.50  |  XX strikes the ground    0.5 ##           0.0               0.0   0.0
  0.25  |  XX strikes the ground    0.3 #            0.0               0.0   0.0
ground ===

Falls that strike something, by the height of the climber's feet:
  0.01 to 2.49 m: the ground, at up to 7.0 m/s
  3.55 to 4.99 m: the ground, at up to 9.9 m/s
  7.01 to 9.00 m: the ledge at 7 m, at up to 6.3 m/s

Summary
=======
As described
  A fall strikes something from 2.95 m of the first 4 m.
  Longest fall 4.0 m. Peaks: 10.6 kN on a screw, 6.9 kN on the climber.
  Strikes reach 7.8 m/s. The peaks leave out their impact.

Each row has the worst of the falls from every centimeter since the row below.
o is a screw, clipped once the feet are 1 m below it. = is a ledge. Lift is how
far the belayer is pulled up. Forces are the rope's, and leave out any impact.

This classroom model knows nothing about the ice. Any screw can pull out, real
falls can be longer, and any fall can injure. Don't use it to judge a placement.
