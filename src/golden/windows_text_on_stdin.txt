# Lesson 2
screw 4.5 left 0.4  # under the bulge

ledge 3.5
friction 0.3
belayer 80
climber 62.5
screw 2.5
top 7$ falls - --stretch 40 --slack 0.25 --stretch 10
As described
============
7 m with 2 screws and 1 ledge, climber 62.5 kg, belayer 80 kg
Rope stretch 32%, slack 0.5 m, friction 0.3

Height                              Fall length      Top screw     Climber  Lift
   (m)        Worst ending          (m)              peak (kN)        (kN)   (m)
  7.00  |  X  strikes a ledge       3.5 ##########   0.0               0.0   0.0
  6.75  |  X  strikes a ledge       3.3 ##########   0.0               0.0   0.0
  6.50  |  X  strikes a ledge       3.0 #########    0.0               0.0   0.0
  6.25  |  X  strikes a ledge       2.8 ########     0.0               0.0   0.0
  6.00  |  X  strikes a ledge       2.5 ########     0.0               0.0   0.0
  5.75  |  X  strikes a ledge       2.3 #######      0.0               0.0   0.0
  5.50  |  X  strikes a ledge       2.0 ######       0.0               0.0   0.0
  5.25  |  X  strikes a ledge       1.8 #####        0.0               0.0   0.0
  5.00  |  X  strikes a ledge       1.5 #####        0.0               0.0   0.0
  4.75  |  X  strikes a ledge       1.3 ####         0.0               0.0   0.0
  4.50  o  X  strikes a ledge       1.0 ###          0.0               0.0   0.0
  4.25  |  X  strikes a ledge       0.8 ###          0.0               0.0   0.0
  4.00  |  X  strikes a ledge       0.5 ##           0.0               0.0   0.0
  3.75  |  X  strikes a ledge       0.3 #            0.0               0.0   0.0
  3.50 =|= XX strikes the ground    3.5 ##########   4.7 ###           3.3   0.1
  3.25  |  XX strikes the ground    3.3 ##########   0.0               0.0   0.0
  3.00  |  XX strikes the ground    3.0 #########    0.0               0.0   0.0
  2.75  |  XX strikes the ground    2.8 ########     0.0               0.0   0.0
  2.50  o  XX strikes the ground    2.5 ########     3.3 ##            2.4   0.0
  2.25  |  XX strikes the ground    2.3 #######      6.8 ####          4.9   0.2
  2.00  |  !  misses by under 1 m   2.0 ######       6.7 ####          4.8   0.2
  1.75  |  !  misses by under 1 m   1.4 ####         5.9 ###           4.3   0.1
  1.50  |  XX strikes the ground    1.5 #####        4.7 ###           3.4   0.1
  1.25  |  XX strikes the ground    1.3 ####         0.0               0.0   0.0
  1.00  |  XX strikes the ground    1.0 ###          0.0               0.0   0.0
  0.75  |  XX strikes the ground    0.8 ###          0.0               0.0   0.0
  0.50  |  XX strikes the ground    0.5 ##           0.0               0.0   0.0
  0.25  |  XX strikes the ground    0.3 #            0.0               0.0   0.0
ground ===

Falls that strike something, by the height of the climber's feet:
  0.01 to 1.49 m: the ground, at up to 5.4 m/s
  2.02 to 3.49 m: the ground, at up to 8.3 m/s
  3.51 to 7.00 m: the ledge at 3.5 m, at up to 8.3 m/s

With 0.25 m of slack
====================
7 m with 2 screws and 1 ledge, climber 62.5 kg, belayer 80 kg
Rope stretch 32%, slack 0.25 m, friction 0.3

Height                              Fall length      Top screw     Climber  Lift
   (m)        Worst ending          (m)              peak (kN)        (kN)   (m)
  7.00  |  X  strikes a ledge       3.5 ##########   0.0               0.0   0.0
  6.75  |  X  strikes a ledge       3.3 ##########   0.0               0.0   0.0
  6.50  |  X  strikes a ledge       3.0 #########    0.0               0.0   0.0
  6.25  |  X  strikes a ledge       2.8 ########     0.0               0.0   0.0
  6.00  |  X  strikes a ledge       2.5 ########     0.0               0.0   0.0
  5.75  |  X  strikes a ledge       2.3 #######      0.0               0.0   0.0
  5.50  |  X  strikes a ledge       2.0 ######       0.0               0.0   0.0
  5.25  |  X  strikes a ledge       1.8 #####        0.0               0.0   0.0
  5.00  |  X  strikes a ledge       1.5 #####        0.0               0.0   0.0
  4.75  |  X  strikes a ledge       1.3 ####         0.0               0.0   0.0
  4.50  o  X  strikes a ledge       1.0 ###          0.0               0.0   0.0
  4.25  |  X  strikes a ledge       0.8 ###          0.0               0.0   0.0
  4.00  |  X  strikes a ledge       0.5 ##           0.0               0.0   0.0
  3.75  |  X  strikes a ledge       0.3 #            0.0               0.0   0.0
  3.50 =|= XX strikes the ground    3.5 ##########   4.0 ###           2.8   0.0
  3.25  |  XX strikes the ground    3.3 ##########   0.0               0.0   0.0
  3.00  |  XX strikes the ground    3.0 #########    0.0               0.0   0.0
  2.75  |  XX strikes the ground    2.8 ########     3.3 ##            2.4   0.0
  2.50  o  XX strikes the ground    2.5 ########     7.0 ####          5.1   0.0
  2.25  |  XX strikes the ground    2.3 #######      7.1 ####          5.1   0.2
  2.00  |  !  misses by under 1 m   1.7 #####        6.5 ####          4.6   0.1
  1.75  |  !  misses by under 1 m   1.1 ####         5.5 ###           4.0   0.1
  1.50  |  XX strikes the ground    1.5 #####        3.8 ##            2.8   0.0
  1.25  |  XX strikes the ground    1.3 ####         0.0               0.0   0.0
  1.00  |  XX strikes the ground    1.0 ###          0.0               0.0   0.0
  0.75  |  XX strikes the ground    0.8 ###          0.0               0.0   0.0
  0.50  |  XX strikes the ground    0.5 ##           0.0               0.0   0.0
  0.25  |  XX strikes the ground    0.3 #            0.0               0.0   0.0
ground ===

Falls that strike something, by the height of the climber's feet:
  0.01 to 1.49 m: the ground, at up to 5.4 m/s
  2.25 to 3.49 m: the ground, at up to 8.3 m/s
  3.51 to 7.00 m: the ledge at 3.5 m, at up to 8.3 m/s

With 40% rope stretch
=====================
7 m with 2 screws and 1 ledge, climber 62.5 kg, belayer 80 kg
Rope stretch 40%, slack 0.5 m, friction 0.3

Height                              Fall length      Top screw     Climber  Lift
   (m)        Worst ending          (m)              peak (kN)        (kN)   (m)
  7.00  |  X  strikes a ledge       3.5 ##########   0.0               0.0   0.0
  6.75  |  X  strikes a ledge       3.3 ##########   0.0               0.0   0.0
  6.50  |  X  strikes a ledge       3.0 #########    0.0               0.0   0.0
  6.25  |  X  strikes a ledge       2.8 ########     0.0               0.0   0.0
  6.00  |  X  strikes a ledge       2.5 ########     0.0               0.0   0.0
  5.75  |  X  strikes a ledge       2.3 #######      0.0               0.0   0.0
  5.50  |  X  strikes a ledge       2.0 ######       0.0               0.0   0.0
  5.25  |  X  strikes a ledge       1.8 #####        0.0               0.0   0.0
  5.00  |  X  strikes a ledge       1.5 #####        0.0               0.0   0.0
  4.75  |  X  strikes a ledge       1.3 ####         0.0               0.0   0.0
  4.50  o  X  strikes a ledge       1.0 ###          0.0               0.0   0.0
  4.25  |  X  strikes a ledge       0.8 ###          0.0               0.0   0.0
  4.00  |  X  strikes a ledge       0.5 ##           0.0               0.0   0.0
  3.75  |  X  strikes a ledge       0.3 #            0.0               0.0   0.0
  3.50 =|= XX strikes the ground    3.5 ##########   4.1 ###           2.9   0.1
  3.25  |  XX strikes the ground    3.3 ##########   0.0               0.0   0.0
  3.00  |  XX strikes the ground    3.0 #########    0.0               0.0   0.0
  2.75  |  XX strikes the ground    2.8 ########     0.0               0.0   0.0
  2.50  o  XX strikes the ground    2.5 ########     2.2 ##            1.6   0.0
  2.25  |  XX strikes the ground    2.3 #######      4.8 ###           3.5   0.0
  2.00  |  XX strikes the ground    2.0 ######       5.5 ###           4.0   0.1
  1.75  |  !  misses by under 1 m   1.5 #####        5.1 ###           3.6   0.1
  1.50  |  XX strikes the ground    1.5 #####        4.1 ###           2.9   0.0
  1.25  |  XX strikes the ground    1.3 ####         0.0               0.0   0.0
  1.00  |  XX strikes the ground    1.0 ###          0.0               0.0   0.0
  0.75  |  XX strikes the ground    0.8 ###          0.0               0.0   0.0
  0.50  |  XX strikes the ground    0.5 ##           0.0               0.0   0.0
  0.25  |  XX strikes the ground    0.3 #            0.0               0.0   0.0
ground ===

Falls that strike something, by the height of the climber's feet:
  0.01 to 1.49 m: the ground, at up to 5.4 m/s
  1.93 to 3.49 m: the ground, at up to 8.3 m/s
  3.51 to 7.00 m: the ledge at 3.5 m, at up to 8.3 m/s

With 10% rope stretch
=====================
7 m with 2 screws and 1 ledge, climber 62.5 kg, belayer 80 kg
Rope stretch 10%, slack 0.5 m, friction 0.3

Height                              Fall length      Top screw     Climber  Lift
   (m)        Worst ending          (m)              peak (kN)        (kN)   (m)
  7.00  |  X  strikes a ledge       3.5 ##########   0.0               0.0   0.0
  6.75  |  X  strikes a ledge       3.3 ##########   0.0               0.0   0.0
  6.50  |  X  strikes a ledge       3.0 #########    0.0               0.0   0.0
  6.25  |  X  strikes a ledge       2.8 ########     0.0               0.0   0.0
  6.00  |  X  strikes a ledge       2.5 ########     0.0               0.0   0.0
  5.75  |  X  strikes a ledge       2.3 #######      0.0               0.0   0.0
  5.50  |  X  strikes a ledge       2.0 ######       0.0               0.0   0.0
  5.25  |  X  strikes a ledge       1.8 #####        0.0               0.0   0.0
  5.00  |  X  strikes a ledge       1.5 #####        0.0               0.0   0.0
  4.75  |  X  strikes a ledge       1.3 ####         0.0               0.0   0.0
  4.50  o  X  strikes a ledge       1.0 ###          0.0               0.0   0.0
  4.25  |  X  strikes a ledge       0.8 ###          0.0               0.0   0.0
  4.00  |  X  strikes a ledge       0.5 ##           0.0               0.0   0.0
  3.75  |  X  strikes a ledge       0.3 #            0.0               0.0   0.0
  3.50 =|= XX strikes the ground    3.5 ##########  11.3 ######        8.0   0.1
  3.25  |  XX strikes the ground    3.3 ##########   0.0               0.0   0.0
  3.00  |  XX strikes the ground    3.0 #########    0.0               0.0   0.0
  2.75  |  XX strikes the ground    2.8 ########     0.0               0.0   0.0
  2.50  o  XX strikes the ground    2.5 ########    19.9 ##########   14.3   0.3
  2.25  |  !  misses by under 1 m   2.2 #######     19.5 ##########   14.0   0.3
  2.00  |  !  misses by under 1 m   1.6 #####       17.7 #########    12.7   0.2
  1.75  |  !  misses by under 1 m   1.1 ####        15.3 ########     11.0   0.1
  1.50  |  XX strikes the ground    1.5 #####       11.7 ######        8.4   0.1
  1.25  |  XX strikes the ground    1.3 ####         0.0               0.0   0.0
  1.00  |  XX strikes the ground    1.0 ###          0.0               0.0   0.0
  0.75  |  XX strikes the ground    0.8 ###          0.0               0.0   0.0
  0.50  |  XX strikes the ground    0.5 ##           0.0               0.0   0.0
  0.25  |  XX strikes the ground    0.3 #            0.0               0.0   0.0
ground ===

Falls that strike something, by the height of the climber's feet:
  0.01 to 1.49 m: the ground, at up to 5.4 m/s
  2.29 to 3.49 m: the ground, at up to 8.3 m/s
  3.51 to 7.00 m: the ledge at 3.5 m, at up to 8.3 m/s

Summary
=======
As described
  A fall strikes something from 6.47 m of the 7 m.
  Longest fall 3.5 m. Peaks: 6.8 kN on a screw, 4.9 kN on the climber.
  Strikes reach 8.3 m/s. The peaks leave out their impact.
With 0.25 m of slack
  A fall strikes something from 6.24 m of the 7 m.
  Longest fall 3.5 m. Peaks: 7.1 kN on a screw, 5.1 kN on the climber.
  Strikes reach 8.3 m/s. The peaks leave out their impact.
With 40% rope stretch
  A fall strikes something from 6.56 m of the 7 m.
  Longest fall 3.5 m. Peaks: 5.5 kN on a screw, 4.0 kN on the climber.
  Strikes reach 8.3 m/s. The peaks leave out their impact.
With 10% rope stretch
  A fall strikes something from 6.2 m of the 7 m.
  Longest fall 3.5 m. Peaks: 19.9 kN on a screw, 14.3 kN on the climber.
  Strikes reach 8.3 m/s. The peaks leave out their impact.

Each row has the worst of the falls from every centimeter since the row below.
o is a screw, clipped once the feet are 1 m below it. = is a ledge. Lift is how
far the belayer is pulled up. Forces are the rope's, and leave out any impact.

This classroom model knows nothing about the ice. Any screw can pull out, real
falls can be longer, and any fall can injure. Don't use it to judge a placement.
