top 6.00
ledge 2.00
ledge 2.01
$ falls route.txt --spacing 2.5 --spacing 7 --svg chart.svg
As described
============
6 m with 0 screws and 2 ledges, climber 75 kg, belayer 75 kg
Rope stretch 32%, slack 0.5 m, friction 0.2

Height                              Fall length      Top screw     Climber  Lift
   (m)        Worst ending          (m)              peak (kN)        (kN)   (m)
  6.00  |  X  strikes a ledge       4.0 ##########   0.0               0.0   0.0
  5.75  |  X  strikes a ledge       3.7 ##########   0.0               0.0   0.0
  5.50  |  X  strikes a ledge       3.5 #########    0.0               0.0   0.0
  5.25  |  X  strikes a ledge       3.2 #########    0.0               0.0   0.0
  5.00  |  X  strikes a ledge       3.0 ########     0.0               0.0   0.0
  4.75  |  X  strikes a ledge       2.7 #######      0.0               0.0   0.0
  4.50  |  X  strikes a ledge       2.5 #######      0.0               0.0   0.0
  4.25  |  X  strikes a ledge       2.2 ######       0.0               0.0   0.0
  4.00  |  X  strikes a ledge       2.0 #####        0.0               0.0   0.0
  3.75  |  X  strikes a ledge       1.7 #####        0.0               0.0   0.0
  3.50  |  X  strikes a ledge       1.5 ####         0.0               0.0   0.0
  3.25  |  X  strikes a ledge       1.2 ####         0.0               0.0   0.0
  3.00  |  X  strikes a ledge       1.0 ###          0.0               0.0   0.0
  2.75  |  X  strikes a ledge       0.7 ##           0.0               0.0   0.0
  2.50  |  X  strikes a ledge       0.5 ##           0.0               0.0   0.0
  2.25 =|= X  strikes a ledge       0.2 #            0.0               0.0   0.0
  2.00 =|= XX strikes the ground    2.0 ######       0.0               0.0   0.0
  1.75  |  XX strikes the ground    1.8 #####        0.0               0.0   0.0
  1.50  |  XX strikes the ground    1.5 ####         0.0               0.0   0.0
  1.25  |  XX strikes the ground    1.3 ####         0.0               0.0   0.0
  1.00  |  XX strikes the ground    1.0 ###          0.0               0.0   0.0
  0.75  |  XX strikes the ground    0.8 ##           0.0               0.0   0.0
  0.50  |  XX strikes the ground    0.5 ##           0.0               0.0   0.0
  0.25  |  XX strikes the ground    0.3 #            0.0               0.0   0.0
ground ===

Falls that strike something, by the height of the climber's feet:
  0.01 to 2.00 m: the ground, at up to 6.3 m/s
  2.01 to 2.01 m: the ledge at 2 m, at up to 0.4 m/s
  2.02 to 6.00 m: the ledge at 2.01 m, at up to 8.9 m/s

With a screw every 2.5 m
========================
6 m with 2 screws and 2 ledges, climber 75 kg, belayer 75 kg
Rope stretch 32%, slack 0.5 m, friction 0.2

Height                              Fall length      Top screw     Climber  Lift
   (m)        Worst ending          (m)              peak (kN)        (kN)   (m)
  6.00  |  X  strikes a ledge       4.0 ##########   0.0               0.0   0.0
  5.75  |  X  strikes a ledge       3.7 ##########   0.0               0.0   0.0
  5.50  |  X  strikes a ledge       3.5 #########    2.1 ###           1.3   0.0
  5.25  |  X  strikes a ledge       3.2 #########    4.5 #######       2.9   0.0
  5.00  o  X  strikes a ledge       3.0 ########     6.8 ##########    4.4   0.1
  4.75  |  X  strikes a ledge       2.7 #######      6.9 ##########    4.5   0.8
  4.50  |  !  misses by under 1 m   2.3 ######       6.4 #########     4.1   0.6
  4.25  |  !  misses by under 1 m   1.6 #####        5.6 ########      3.6   0.5
  4.00  |  X  strikes a ledge       2.0 #####        4.5 #######       2.9   0.3
  3.75  |  X  strikes a ledge       1.7 #####        0.0               0.0   0.0
  3.50  |  X  strikes a ledge       1.5 ####         0.0               0.0   0.0
  3.25  |  X  strikes a ledge       1.2 ####         0.0               0.0   0.0
  3.00  |  X  strikes a ledge       1.0 ###          0.0               0.0   0.0
  2.75  |  X  strikes a ledge       0.7 ##           0.0               0.0   0.0
  2.50  o  X  strikes a ledge       0.5 ##           0.0               0.0   0.0
  2.25 =|= X  strikes a ledge       0.2 #            0.0               0.0   0.0
  2.00 =|= XX strikes the ground    2.0 ######       7.1 ##########    4.6   0.6
  1.75  |  !  misses by under 1 m   1.6 ####         6.4 #########     4.2   0.4
  1.50  |  XX strikes the ground    1.5 ####         5.1 ########      3.3   0.2
  1.25  |  XX strikes the ground    1.3 ####         0.0               0.0   0.0
  1.00  |  XX strikes the ground    1.0 ###          0.0               0.0   0.0
  0.75  |  XX strikes the ground    0.8 ##           0.0               0.0   0.0
  0.50  |  XX strikes the ground    0.5 ##           0.0               0.0   0.0
  0.25  |  XX strikes the ground    0.3 #            0.0               0.0   0.0
ground ===

Falls that strike something, by the height of the climber's feet:
  0.01 to 1.49 m: the ground, at up to 5.4 m/s
  1.84 to 2.00 m: the ground, at up to 2.8 m/s
  2.01 to 2.01 m: the ledge at 2 m, at up to 0.4 m/s
  2.02 to 3.99 m: the ledge at 2.01 m, at up to 6.2 m/s
  4.58 to 6.00 m: the ledge at 2.01 m, at up to 8.9 m/s

With a screw every 7 m
======================
6 m with 0 screws and 2 ledges, climber 75 kg, belayer 75 kg
Rope stretch 32%, slack 0.5 m, friction 0.2

Height                              Fall length      Top screw     Climber  Lift
   (m)        Worst ending          (m)              peak (kN)        (kN)   (m)
  6.00  |  X  strikes a ledge       4.0 ##########   0.0               0.0   0.0
  5.75  |  X  strikes a ledge       3.7 ##########   0.0               0.0   0.0
  5.50  |  X  strikes a ledge       3.5 #########    0.0               0.0   0.0
  5.25  |  X  strikes a ledge       3.2 #########    0.0               0.0   0.0
  5.00  |  X  strikes a ledge       3.0 ########     0.0               0.0   0.0
  4.75  |  X  strikes a ledge       2.7 #######      0.0               0.0   0.0
  4.50  |  X  strikes a ledge       2.5 #######      0.0               0.0   0.0
  4.25  |  X  strikes a ledge       2.2 ######       0.0               0.0   0.0
  4.00  |  X  strikes a ledge       2.0 #####        0.0               0.0   0.0
  3.75  |  X  strikes a ledge       1.7 #####        0.0               0.0   0.0
  3.50  |  X  strikes a ledge       1.5 ####         0.0               0.0   0.0
  3.25  |  X  strikes a ledge       1.2 ####         0.0               0.0   0.0
  3.00  |  X  strikes a ledge       1.0 ###          0.0               0.0   0.0
  2.75  |  X  strikes a ledge       0.7 ##           0.0               0.0   0.0
  2.50  |  X  strikes a ledge       0.5 ##           0.0               0.0   0.0
  2.25 =|= X  strikes a ledge       0.2 #            0.0               0.0   0.0
  2.00 =|= XX strikes the ground    2.0 ######       0.0               0.0   0.0
  1.75  |  XX strikes the ground    1.8 #####        0.0               0.0   0.0
  1.50  |  XX strikes the ground    1.5 ####         0.0               0.0   0.0
  1.25  |  XX strikes the ground    1.3 ####         0.0               0.0   0.0
  1.00  |  XX strikes the ground    1.0 ###          0.0               0.0   0.0
  0.75  |  XX strikes the ground    0.8 ##           0.0               0.0   0.0
  0.50  |  XX strikes the ground    0.5 ##           0.0               0.0   0.0
  0.25  |  XX strikes the ground    0.3 #            0.0               0.0   0.0
ground ===

Falls that strike something, by the height of the climber's feet:
  0.01 to 2.00 m: the ground, at up to 6.3 m/s
  2.01 to 2.01 m: the ledge at 2 m, at up to 0.4 m/s
  2.02 to 6.00 m: the ledge at 2.01 m, at up to 8.9 m/s

Summary
=======
As described
  A fall strikes something from 6 m of the 6 m.
  Longest fall 4.0 m. Peaks: 0.0 kN on a screw, 0.0 kN on the climber.
  Strikes reach 8.9 m/s. The peaks leave out their impact.
With a screw every 2.5 m
  A fall strikes something from 5.08 m of the 6 m.
  Longest fall 4.0 m. Peaks: 7.1 kN on a screw, 4.6 kN on the climber.
  Strikes reach 8.9 m/s. The peaks leave out their impact.
With a screw every 7 m
  A fall strikes something from 6 m of the 6 m.
  Longest fall 4.0 m. Peaks: 0.0 kN on a screw, 0.0 kN on the climber.
  Strikes reach 8.9 m/s. The peaks leave out their impact.

Each row has the worst of the falls from every centimeter since the row below.
o is a screw, clipped once the feet are 1 m below it. = is a ledge. Lift is how
far the belayer is pulled up. Forces are the rope's, and leave out any impact.

This classroom model knows nothing about the ice. Any screw can pull out, real
falls can be longer, and any fall can injure. Don't use it to judge a placement.
