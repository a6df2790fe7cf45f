top 8
screw 4
$ falls route.txt --pull 4 --svg chart.svg
As described
============
8 m with 1 screw and 0 ledges, climber 75 kg, belayer 75 kg
Rope stretch 32%, slack 0.5 m, friction 0.2

Height                              Fall length      Top screw     Climber  Lift
   (m)        Worst ending          (m)              peak (kN)        (kN)   (m)
  8.00  |  XX strikes the ground    8.0 ##########   0.0               0.0   0.0
  7.75  |  XX strikes the ground    7.8 ##########   0.0               0.0   0.0
  7.50  |  XX strikes the ground    7.5 ##########   0.0               0.0   0.0
  7.25  |  XX strikes the ground    7.3 ##########   0.0               0.0   0.0
  7.00  |  XX strikes the ground    7.0 #########    0.0               0.0   0.0
  6.75  |  XX strikes the ground    6.8 #########    0.0               0.0   0.0
  6.50  |  XX strikes the ground    6.5 #########    0.0               0.0   0.0
  6.25  |  XX strikes the ground    6.3 ########     0.0               0.0   0.0
  6.00  |  XX strikes the ground    6.0 ########     0.0               0.0   0.0
  5.75  |  XX strikes the ground    5.8 ########     0.0               0.0   0.0
  5.50  |  XX strikes the ground    5.5 #######      2.0 ###           1.3   0.0
  5.25  |  XX strikes the ground    5.3 #######      4.2 #####         2.8   0.0
  5.00  |  XX strikes the ground    5.0 #######      6.6 ########      4.3   0.0
  4.75  |  XX strikes the ground    4.8 ######       8.5 ##########    5.5   0.1
  4.50  |  XX strikes the ground    4.5 ######       8.5 ##########    5.6   1.2
  4.25  |  XX strikes the ground    4.3 ######       8.2 ##########    5.3   1.1
  4.00  o  !  misses by under 1 m   3.8 #####        7.8 ##########    5.1   1.0
  3.75  |  !  misses by under 1 m   3.0 ####         7.3 #########     4.7   0.8
  3.50  |     ends on the rope      2.3 ###          6.7 ########      4.3   0.6
  3.25  |     ends on the rope      1.6 ##           5.9 #######       3.8   0.5
  3.00  |  XX strikes the ground    3.0 ####         4.7 ######        3.1   0.3
  2.75  |  XX strikes the ground    2.8 ####         0.0               0.0   0.0
  2.50  |  XX strikes the ground    2.5 ####         0.0               0.0   0.0
  2.25  |  XX strikes the ground    2.3 ###          0.0               0.0   0.0
  2.00  |  XX strikes the ground    2.0 ###          0.0               0.0   0.0
  1.75  |  XX strikes the ground    1.8 ###          0.0               0.0   0.0
  1.50  |  XX strikes the ground    1.5 ##           0.0               0.0   0.0
  1.25  |  XX strikes the ground    1.3 ##           0.0               0.0   0.0
  1.00  |  XX strikes the ground    1.0 ##           0.0               0.0   0.0
  0.75  |  XX strikes the ground    0.8 #            0.0               0.0   0.0
  0.50  |  XX strikes the ground    0.5 #            0.0               0.0   0.0
  0.25  |  XX strikes the ground    0.3 #            0.0               0.0   0.0
ground ===

Falls that strike something, by the height of the climber's feet:
  0.01 to 2.99 m: the ground, at up to 7.7 m/s
  4.14 to 8.00 m: the ground, at up to 12.5 m/s

With the screw at 4 m pulling out
=================================
8 m with 1 screw and 0 ledges, climber 75 kg, belayer 75 kg
Rope stretch 32%, slack 0.5 m, friction 0.2

Height                              Fall length      Top screw     Climber  Lift
   (m)        Worst ending          (m)              peak (kN)        (kN)   (m)
  8.00  |  XX strikes the ground    8.0 ##########   0.0               0.0   0.0
  7.75  |  XX strikes the ground    7.8 ##########   0.0               0.0   0.0
  7.50  |  XX strikes the ground    7.5 ##########   0.0               0.0   0.0
  7.25  |  XX strikes the ground    7.3 ##########   0.0               0.0   0.0
  7.00  |  XX strikes the ground    7.0 #########    0.0               0.0   0.0
  6.75  |  XX strikes the ground    6.8 #########    0.0               0.0   0.0
  6.50  |  XX strikes the ground    6.5 #########    0.0               0.0   0.0
  6.25  |  XX strikes the ground    6.3 ########     0.0               0.0   0.0
  6.00  |  XX strikes the ground    6.0 ########     0.0               0.0   0.0
  5.75  |  XX strikes the ground    5.8 ########     0.0               0.0   0.0
  5.50  |  XX strikes the ground    5.5 #######      0.0               0.0   0.0
  5.25  |  XX strikes the ground    5.3 #######      0.0               0.0   0.0
  5.00  |  XX strikes the ground    5.0 #######      0.0               0.0   0.0
  4.75  |  XX strikes the ground    4.8 ######       0.0               0.0   0.0
  4.50  |  XX strikes the ground    4.5 ######       0.0               0.0   0.0
  4.25  |  XX strikes the ground    4.3 ######       0.0               0.0   0.0
  4.00  x  XX strikes the ground    4.0 #####        0.0               0.0   0.0
  3.75  |  XX strikes the ground    3.8 #####        0.0               0.0   0.0
  3.50  |  XX strikes the ground    3.5 #####        0.0               0.0   0.0
  3.25  |  XX strikes the ground    3.3 #####        0.0               0.0   0.0
  3.00  |  XX strikes the ground    3.0 ####         0.0               0.0   0.0
  2.75  |  XX strikes the ground    2.8 ####         0.0               0.0   0.0
  2.50  |  XX strikes the ground    2.5 ####         0.0               0.0   0.0
  2.25  |  XX strikes the ground    2.3 ###          0.0               0.0   0.0
  2.00  |  XX strikes the ground    2.0 ###          0.0               0.0   0.0
  1.75  |  XX strikes the ground    1.8 ###          0.0               0.0   0.0
  1.50  |  XX strikes the ground    1.5 ##           0.0               0.0   0.0
  1.25  |  XX strikes the ground    1.3 ##           0.0               0.0   0.0
  1.00  |  XX strikes the ground    1.0 ##           0.0               0.0   0.0
  0.75  |  XX strikes the ground    0.8 #            0.0               0.0   0.0
  0.50  |  XX strikes the ground    0.5 #            0.0               0.0   0.0
  0.25  |  XX strikes the ground    0.3 #            0.0               0.0   0.0
ground ===

Falls that strike something, by the height of the climber's feet:
  0.01 to 8.00 m: the ground, at up to 12.5 m/s

Falls that strike only because a screw pulls out:
  3.00 to 4.13 m: the ground, at up to 9.0 m/s

Summary
=======
As described
  A fall strikes something from 6.86 m of the 8 m.
  Longest fall 8.0 m. Peaks: 8.5 kN on a screw, 5.6 kN on the climber.
  Strikes reach 12.5 m/s. The peaks leave out their impact.
With the screw at 4 m pulling out
  A fall strikes something from 8 m of the 8 m.
  Longest fall 8.0 m. Peaks: 0.0 kN on a screw, 0.0 kN on the climber.
  Strikes reach 12.5 m/s. The peaks leave out their impact.

Each row has the worst of the falls from every centimeter since the row below.
o is a screw, clipped once the feet are 1 m below it. = is a ledge. Lift is how
far the belayer is pulled up. Forces are the rope's, and leave out any impact.
x is a screw that pulls out, at once and without slowing the fall.

This classroom model knows nothing about the ice. Any screw can pull out, real
falls can be longer, and any fall can injure. Don't use it to judge a placement.
