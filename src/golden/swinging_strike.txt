top 5
screw 2
screw 5 right 2
$ falls route.txt
As described
============
5 m with 2 screws and 0 ledges, climber 75 kg, belayer 75 kg
Rope stretch 32%, slack 0.5 m, friction 0.2

Height                              Fall length      Top screw     Climber  Lift
   (m)        Worst ending          (m)              peak (kN)        (kN)   (m)
  5.00  o  XX strikes the ground    5.0 ##########   6.2 ##########    3.9  *1.0
  4.75  |  !  misses by under 1 m   4.6 ##########   5.8 ##########    3.6  *1.0
  4.50  |  !  misses by under 1 m   4.1 #########    5.4 #########     3.4  *1.0
  4.25  |  !  misses by under 1 m   3.8 ########     5.0 #########     3.2  *1.0
  4.00  |  XX strikes the ground    4.0 ########     4.7 ########      3.0  *1.0
  3.75  |  XX strikes the ground    3.8 ########     0.0               0.0   0.0
  3.50  |  XX strikes the ground    3.5 #######      0.0               0.0   0.0
  3.25  |  XX strikes the ground    3.3 #######      0.0               0.0   0.0
  3.00  |  XX strikes the ground    3.0 ######       0.0               0.0   0.0
  2.75  |  XX strikes the ground    2.8 ######       0.0               0.0   0.0
  2.50  |  XX strikes the ground    2.5 #####        0.0               0.0   0.0
  2.25  |  XX strikes the ground    2.3 #####        0.0               0.0   0.0
  2.00  o  XX strikes the ground    2.0 ####         0.0               0.0   0.0
  1.75  |  XX strikes the ground    1.8 ####         0.0               0.0   0.0
  1.50  |  XX strikes the ground    1.5 ###          4.1 #######       2.7   0.0
  1.25  |  XX strikes the ground    1.3 ###          6.1 ##########    3.9   0.3
  1.00  |  XX strikes the ground    1.0 ##           5.3 #########     3.5   0.2
  0.75  |  XX strikes the ground    0.8 ##           0.0               0.0   0.0
  0.50  |  XX strikes the ground    0.5 #            0.0               0.0   0.0
  0.25  |  XX strikes the ground    0.3 #            0.0               0.0   0.0
ground ===

Falls that strike something, by the height of the climber's feet:
  0.01 to 0.99 m: the ground, at up to 4.4 m/s
  1.09 to 3.99 m: the ground, at up to 8.9 m/s
  5.00 to 5.00 m: the ground, at up to 5.3 m/s

Summary
=======
As described
  A fall strikes something from 3.91 m of the 5 m.
  Longest fall 5.0 m. Peaks: 6.2 kN on a screw, 3.9 kN on the climber.
  Strikes reach 8.9 m/s. The peaks leave out their impact.
  Some falls pull the belayer into the first screw.

Each row has the worst of the falls from every centimeter since the row below.
o is a screw, clipped once the feet are 1 m below it. = is a ledge. Lift is how
far the belayer is pulled up. Forces are the rope's, and leave out any impact.
* by a lift means that the belayer is pulled into the first screw.

This classroom model knows nothing about the ice. Any screw can pull out, real
falls can be longer, and any fall can injure. Don't use it to judge a placement.
