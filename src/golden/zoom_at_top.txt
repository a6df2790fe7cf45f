top 5.00
screw 2.50
screw 4.00
climber 80
$ falls route.txt --zoom 5
As described
============
5 m with 2 screws and 0 ledges, climber 80 kg, belayer 75 kg
Rope stretch 32%, slack 0.5 m, friction 0.2

Height                              Fall length      Top screw     Climber  Lift
   (m)        Worst ending          (m)              peak (kN)        (kN)   (m)
  5.00  |  XX strikes the ground    5.0 ##########   6.6 ########      4.3   0.0
  4.75  |  XX strikes the ground    4.8 ##########   8.6 ##########    5.6   0.1
  4.50  |  XX strikes the ground    4.5 #########    8.7 ##########    5.7   1.2
  4.25  |  XX strikes the ground    4.3 #########    8.4 ##########    5.5   1.3
  4.00  o  !  misses by under 1 m   3.9 ########     8.0 ##########    5.2   1.2
  3.75  |  !  misses by under 1 m   3.2 #######      7.5 #########     4.9   1.0
  3.50  |     ends on the rope      2.5 #####        6.8 ########      4.5   0.7
  3.25  |     ends on the rope      1.7 ####         6.0 #######       3.9   0.5
  3.00  |  XX strikes the ground    3.0 ######       4.9 ######        3.2   0.3
  2.75  |  XX strikes the ground    2.8 ######       0.0               0.0   0.0
  2.50  o  XX strikes the ground    2.5 #####        3.2 ####          2.1   0.0
  2.25  |  XX strikes the ground    2.3 #####        6.8 ########      4.5   0.0
  2.00  |  XX strikes the ground    2.0 ####         7.3 #########     4.7   0.6
  1.75  |  !  misses by under 1 m   1.7 ####         6.6 ########      4.3   0.5
  1.50  |  XX strikes the ground    1.5 ###          5.3 #######       3.4   0.3
  1.25  |  XX strikes the ground    1.3 ###          0.0               0.0   0.0
  1.00  |  XX strikes the ground    1.0 ##           0.0               0.0   0.0
  0.75  |  XX strikes the ground    0.8 ##           0.0               0.0   0.0
  0.50  |  XX strikes the ground    0.5 #            0.0               0.0   0.0
  0.25  |  XX strikes the ground    0.3 #            0.0               0.0   0.0
ground ===

Falls that strike something, by the height of the climber's feet:
  0.01 to 1.49 m: the ground, at up to 5.4 m/s
  1.79 to 2.99 m: the ground, at up to 7.7 m/s
  4.04 to 5.00 m: the ground, at up to 9.0 m/s

Summary
=======
As described
  A fall strikes something from 3.67 m of the 5 m.
  Longest fall 5.0 m. Peaks: 8.7 kN on a screw, 5.7 kN on the climber.
  Strikes reach 9.0 m/s. The peaks leave out their impact.

Each row has the worst of the falls from every centimeter since the row below.
o is a screw, clipped once the feet are 1 m below it. = is a ledge. Lift is how
far the belayer is pulled up. Forces are the rope's, and leave out any impact.

This classroom model knows nothing about the ice. Any screw can pull out, real
falls can be longer, and any fall can injure. Don't use it to judge a placement.
