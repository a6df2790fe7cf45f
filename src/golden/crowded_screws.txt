top 12.00
screw 1.00
screw 1.01
screw 3.00
screw 5.00
screw 7.00
screw 9.00
screw 10.60
screw 10.90
slack 0
$ falls route.txt --pull 10.6 --pull 1,1.01,3,5 --screws
As described
============
12 m with 8 screws and 0 ledges, climber 75 kg, belayer 75 kg
Rope stretch 32%, slack 0 m, friction 0.2

Height                              Fall length      Top screw     Climber  Lift
   (m)        Worst ending          (m)              peak (kN)        (kN)   (m)
 12.00  |     ends on the rope      5.7 ##########   8.4 #########     5.5   0.0
 11.50  |     ends on the rope      4.5 ########     7.7 ########      5.0   0.0
 11.00  o     ends on the rope      3.3 ######       6.8 #######       4.4   0.0
 10.50  |     ends on the rope      2.0 ####         5.5 ######        3.6   0.0
 10.00  |     ends on the rope      4.4 ########     8.1 #########     5.3   0.0
  9.50  |     ends on the rope      4.2 #######      8.0 ########      5.2   0.0
  9.00  o     ends on the rope      3.0 #####        6.9 #######       4.5   0.0
  8.50  |     ends on the rope      1.7 ###          5.5 ######        3.6   0.0
  8.00  |     ends on the rope      5.3 #########    9.3 ##########    6.1   0.0
  7.50  |     ends on the rope      4.1 #######      8.5 #########     5.6   0.0
  7.00  o     ends on the rope      2.9 #####        7.4 ########      4.9   0.0
  6.50  |     ends on the rope      1.6 ###          5.9 ######        3.8   0.0
  6.00  |  !  misses by under 1 m   5.1 #########   10.0 ##########    6.5   0.0
  5.50  |     ends on the rope      4.0 #######      9.2 ##########    6.0   0.0
  5.00  o     ends on the rope      2.8 #####        8.1 #########     5.3   0.0
  4.50  |     ends on the rope      1.5 ###          6.4 #######       4.2   0.0
  4.00  |  XX strikes the ground    4.0 #######      5.8 ######        3.8   0.0
  3.50  |  XX strikes the ground    3.5 ######       9.7 ##########    6.3   0.0
  3.00  o  !  misses by under 1 m   2.7 #####        9.1 ##########    5.9   0.0
  2.50  |     ends on the rope      1.5 ###          7.2 ########      4.7   0.0
  2.00  |  XX strikes the ground    2.0 ####         2.3 ###           1.5   0.0
  1.50  o  XX strikes the ground    1.5 ###          0.0               0.0   0.0
  1.00  o  XX strikes the ground    1.0 ##           0.0               0.0   0.0
  0.50  |  XX strikes the ground    0.5 #            0.3 #             0.2   0.0
ground ===

Falls that strike something, by the height of the climber's feet:
  0.01 to 1.99 m: the ground, at up to 6.2 m/s
  3.25 to 3.99 m: the ground, at up to 8.9 m/s

With the screw at 10.6 m pulling out
====================================
12 m with 8 screws and 0 ledges, climber 75 kg, belayer 75 kg
Rope stretch 32%, slack 0 m, friction 0.2

Height                              Fall length      Top screw     Climber  Lift
   (m)        Worst ending          (m)              peak (kN)        (kN)   (m)
 12.00  |     ends on the rope      5.7 ##########   8.4 #########     5.5   0.0
 11.50  |     ends on the rope      4.5 ########     7.7 ########      5.0   0.0
 11.00  x     ends on the rope      3.3 ######       6.8 #######       4.4   0.0
 10.50  |     ends on the rope      2.0 ####         5.5 ######        3.6   0.0
 10.00  |     ends on the rope      5.1 #########    8.6 #########     5.6   0.0
  9.50  |     ends on the rope      4.2 #######      8.0 ########      5.2   0.0
  9.00  o     ends on the rope      3.0 #####        6.9 #######       4.5   0.0
  8.50  |     ends on the rope      1.7 ###          5.5 ######        3.6   0.0
  8.00  |     ends on the rope      5.3 #########    9.3 ##########    6.1   0.0
  7.50  |     ends on the rope      4.1 #######      8.5 #########     5.6   0.0
  7.00  o     ends on the rope      2.9 #####        7.4 ########      4.9   0.0
  6.50  |     ends on the rope      1.6 ###          5.9 ######        3.8   0.0
  6.00  |  !  misses by under 1 m   5.1 #########   10.0 ##########    6.5   0.0
  5.50  |     ends on the rope      4.0 #######      9.2 ##########    6.0   0.0
  5.00  o     ends on the rope      2.8 #####        8.1 #########     5.3   0.0
  4.50  |     ends on the rope      1.5 ###          6.4 #######       4.2   0.0
  4.00  |  XX strikes the ground    4.0 #######      5.8 ######        3.8   0.0
  3.50  |  XX strikes the ground    3.5 ######       9.7 ##########    6.3   0.0
  3.00  o  !  misses by under 1 m   2.7 #####        9.1 ##########    5.9   0.0
  2.50  |     ends on the rope      1.5 ###          7.2 ########      4.7   0.0
  2.00  |  XX strikes the ground    2.0 ####         2.3 ###           1.5   0.0
  1.50  o  XX strikes the ground    1.5 ###          0.0               0.0   0.0
  1.00  o  XX strikes the ground    1.0 ##           0.0               0.0   0.0
  0.50  |  XX strikes the ground    0.5 #            0.3 #             0.2   0.0
ground ===

Falls that strike something, by the height of the climber's feet:
  0.01 to 1.99 m: the ground, at up to 6.2 m/s
  3.25 to 3.99 m: the ground, at up to 8.9 m/s

Falls that strike only because a screw pulls out:
  none in this model

With the screws at 1, 1.01, 3 and 5 m pulling out
=================================================
12 m with 8 screws and 0 ledges, climber 75 kg, belayer 75 kg
Rope stretch 32%, slack 0 m, friction 0.2

Height                              Fall length      Top screw     Climber  Lift
   (m)        Worst ending          (m)              peak (kN)        (kN)   (m)
 12.00  |     ends on the rope      5.7 ##########   8.4 #########     5.5   0.0
 11.50  |     ends on the rope      4.5 ########     7.7 ########      5.0   0.0
 11.00  o     ends on the rope      3.3 ######       6.8 #######       4.4   0.0
 10.50  |     ends on the rope      2.0 ####         5.5 ######        3.6   0.0
 10.00  |     ends on the rope      4.4 ########     8.1 #########     5.3   0.0
  9.50  |     ends on the rope      4.2 #######      8.0 ########      5.2   0.0
  9.00  o     ends on the rope      3.0 #####        6.9 #######       4.5   0.0
  8.50  |     ends on the rope      1.7 ###          5.5 ######        3.6   0.0
  8.00  |     ends on the rope      5.3 #########    9.3 ##########    6.1   0.0
  7.50  |     ends on the rope      4.1 #######      8.5 #########     5.6   0.0
  7.00  o     ends on the rope      2.9 #####        7.4 ########      4.9   0.0
  6.50  |     ends on the rope      1.6 ###          5.9 ######        3.8   0.0
  6.00  |  XX strikes the ground    6.0 ##########   2.3 ###           1.5   0.0
  5.50  |  XX strikes the ground    5.5 ##########   0.0               0.0   0.0
  5.00  x  XX strikes the ground    5.0 #########    0.0               0.0   0.0
  4.50  |  XX strikes the ground    4.5 ########     0.0               0.0   0.0
  4.00  |  XX strikes the ground    4.0 #######      0.0               0.0   0.0
  3.50  |  XX strikes the ground    3.5 ######       0.0               0.0   0.0
  3.00  x  XX strikes the ground    3.0 ######       0.0               0.0   0.0
  2.50  |  XX strikes the ground    2.5 #####        0.0               0.0   0.0
  2.00  |  XX strikes the ground    2.0 ####         0.0               0.0   0.0
  1.50  x  XX strikes the ground    1.5 ###          0.0               0.0   0.0
  1.00  x  XX strikes the ground    1.0 ##           0.0               0.0   0.0
  0.50  |  XX strikes the ground    0.5 #            0.0               0.0   0.0
ground ===

Falls that strike something, by the height of the climber's feet:
  0.01 to 5.99 m: the ground, at up to 10.8 m/s

Falls that strike only because a screw pulls out:
  2.00 to 3.24 m: the ground, at up to 8.0 m/s
  4.00 to 5.99 m: the ground, at up to 10.8 m/s

If one screw pulls out
======================
  1 m: longest fall 0.0 m (was 0.0 m), new strikes on 0 m of the climb
  1.01 m: longest fall 2.0 m (was 2.0 m), new strikes on 0 m of the climb
  3 m: longest fall 4.0 m (was 4.0 m), new strikes on 1.25 m of the climb
  5 m: longest fall 6.0 m (was 5.1 m), new strikes on 2 m of the climb
  7 m: longest fall 8.0 m (was 5.3 m), new strikes on 1.38 m of the climb
  9 m: longest fall 9.0 m (was 4.4 m), new strikes on 0 m of the climb
  10.6 m: longest fall 5.1 m (was 1.2 m), new strikes on 0 m of the climb
  10.9 m: longest fall 6.4 m (was 5.7 m), new strikes on 0 m of the climb

Summary
=======
As described
  A fall strikes something from 2.74 m of the 12 m.
  Longest fall 5.7 m. Peaks: 10.0 kN on a screw, 6.5 kN on the climber.
  Strikes reach 8.9 m/s. The peaks leave out their impact.
With the screw at 10.6 m pulling out
  A fall strikes something from 2.74 m of the 12 m.
  Longest fall 5.7 m. Peaks: 10.0 kN on a screw, 6.5 kN on the climber.
  Strikes reach 8.9 m/s. The peaks leave out their impact.
With the screws at 1, 1.01, 3 and 5 m pulling out
  A fall strikes something from 5.99 m of the 12 m.
  Longest fall 6.0 m. Peaks: 9.3 kN on a screw, 6.1 kN on the climber.
  Strikes reach 10.8 m/s. The peaks leave out their impact.

Each row has the worst of the falls from every centimeter since the row below.
o is a screw, clipped once the feet are 1 m below it. = is a ledge. Lift is how
far the belayer is pulled up. Forces are the rope's, and leave out any impact.
x is a screw that pulls out, at once and without slowing the fall.

This classroom model knows nothing about the ice. Any screw can pull out, real
falls can be longer, and any fall can injure. Don't use it to judge a placement.
