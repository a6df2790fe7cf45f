top 16.00
screw 2.50
screw 4.00
screw 5.50
screw 7.00
screw 8.50
screw 10.00
screw 12.00
screw 14.50
$ falls route.txt --zoom 10 --pull 4,14.5 --screws
As described
============
16 m with 8 screws and 0 ledges, climber 75 kg, belayer 75 kg
Rope stretch 32%, slack 0.5 m, friction 0.2
Zoomed in on the first 10 m

Height                              Fall length      Top screw     Climber  Lift
   (m)        Worst ending          (m)              peak (kN)        (kN)   (m)
 10.00  o     ends on the rope      3.8 ########     6.3 ########      4.1   1.1
  9.75  |     ends on the rope      3.1 ######       5.9 #######       3.9   0.9
  9.50  |     ends on the rope      2.4 #####        5.4 #######       3.5   0.7
  9.25  |     ends on the rope      1.8 ####         4.8 ######        3.1   0.5
  9.00  |     ends on the rope      5.2 ##########   7.3 #########     4.8   1.4
  8.75  |     ends on the rope      4.5 #########    7.0 #########     4.6   1.2
  8.50  o     ends on the rope      3.8 ########     6.6 ########      4.3   1.1
  8.25  |     ends on the rope      3.1 ######       6.2 ########      4.0   0.9
  8.00  |     ends on the rope      2.4 #####        5.6 #######       3.7   0.7
  7.75  |     ends on the rope      1.7 ####         5.0 ######        3.2   0.5
  7.50  |     ends on the rope      5.2 ##########   7.6 #########     5.0   1.4
  7.25  |     ends on the rope      4.5 #########    7.3 #########     4.8   1.2
  7.00  o     ends on the rope      3.8 ########     6.9 #########     4.5   1.0
  6.75  |     ends on the rope      3.1 ######       6.4 ########      4.2   0.9
  6.50  |     ends on the rope      2.4 #####        5.9 #######       3.8   0.7
  6.25  |     ends on the rope      1.7 ####         5.2 #######       3.4   0.5
  6.00  |  !  misses by under 1 m   5.2 ##########   8.0 ##########    5.2   1.4
  5.75  |     ends on the rope      4.5 #########    7.7 ##########    5.0   1.2
  5.50  o     ends on the rope      3.8 ########     7.3 #########     4.8   1.0
  5.25  |     ends on the rope      3.1 ######       6.8 ########      4.4   0.8
  5.00  |     ends on the rope      2.3 #####        6.2 ########      4.1   0.7
  4.75  |     ends on the rope      1.6 ####         5.5 #######       3.6   0.5
  4.50  |  XX strikes the ground    4.5 #########    8.5 ##########    5.6   1.2
  4.25  |  XX strikes the ground    4.3 #########    8.2 ##########    5.3   1.1
  4.00  o  !  misses by under 1 m   3.8 ########     7.8 ##########    5.1   1.0
  3.75  |  !  misses by under 1 m   3.0 ######       7.3 #########     4.7   0.8
  3.50  |     ends on the rope      2.3 #####        6.7 ########      4.3   0.6
  3.25  |     ends on the rope      1.6 ####         5.9 #######       3.8   0.5
  3.00  |  XX strikes the ground    3.0 ######       4.7 ######        3.1   0.3
  2.75  |  XX strikes the ground    2.8 ######       0.0               0.0   0.0
  2.50  o  XX strikes the ground    2.5 #####        3.2 ####          2.1   0.0
  2.25  |  XX strikes the ground    2.3 #####        6.8 ########      4.4   0.0
  2.00  |  XX strikes the ground    2.0 ####         7.1 #########     4.6   0.6
  1.75  |  !  misses by under 1 m   1.6 ####         6.4 ########      4.2   0.4
  1.50  |  XX strikes the ground    1.5 ###          5.1 #######       3.3   0.2
  1.25  |  XX strikes the ground    1.3 ###          0.0               0.0   0.0
  1.00  |  XX strikes the ground    1.0 ##           0.0               0.0   0.0
  0.75  |  XX strikes the ground    0.8 ##           0.0               0.0   0.0
  0.50  |  XX strikes the ground    0.5 #            0.0               0.0   0.0
  0.25  |  XX strikes the ground    0.3 #            0.0               0.0   0.0
ground ===

Falls that strike something, by the height of the climber's feet:
  0.01 to 1.49 m: the ground, at up to 5.4 m/s
  1.84 to 2.99 m: the ground, at up to 7.7 m/s
  4.14 to 4.49 m: the ground, at up to 2.4 m/s

With the screws at 4 and 14.5 m pulling out
===========================================
16 m with 8 screws and 0 ledges, climber 75 kg, belayer 75 kg
Rope stretch 32%, slack 0.5 m, friction 0.2
Zoomed in on the first 10 m

Height                              Fall length      Top screw     Climber  Lift
   (m)        Worst ending          (m)              peak (kN)        (kN)   (m)
 10.00  o     ends on the rope      3.8 ########     6.3 ########      4.1   1.1
  9.75  |     ends on the rope      3.1 ######       5.9 #######       3.9   0.9
  9.50  |     ends on the rope      2.4 #####        5.4 #######       3.5   0.7
  9.25  |     ends on the rope      1.8 ####         4.8 ######        3.1   0.5
  9.00  |     ends on the rope      5.2 ##########   7.3 #########     4.8   1.4
  8.75  |     ends on the rope      4.5 #########    7.0 #########     4.6   1.2
  8.50  o     ends on the rope      3.8 ########     6.6 ########      4.3   1.1
  8.25  |     ends on the rope      3.1 ######       6.2 ########      4.0   0.9
  8.00  |     ends on the rope      2.4 #####        5.6 #######       3.7   0.7
  7.75  |     ends on the rope      1.7 ####         5.0 ######        3.2   0.5
  7.50  |     ends on the rope      5.2 ##########   7.6 #########     5.0   1.4
  7.25  |     ends on the rope      4.5 #########    7.3 #########     4.8   1.2
  7.00  o     ends on the rope      3.8 ########     6.9 #########     4.5   1.0
  6.75  |     ends on the rope      3.1 ######       6.4 ########      4.2   0.9
  6.50  |     ends on the rope      2.4 #####        5.9 #######       3.8   0.7
  6.25  |     ends on the rope      1.7 ####         5.2 #######       3.4   0.5
  6.00  |  !  misses by under 1 m   5.2 ##########   8.0 ##########    5.2   1.4
  5.75  |     ends on the rope      4.5 #########    7.7 ##########    5.0   1.2
  5.50  o     ends on the rope      3.8 ########     7.3 #########     4.8   1.0
  5.25  |     ends on the rope      3.1 ######       6.8 ########      4.4   0.8
  5.00  |     ends on the rope      2.3 #####        6.2 ########      4.1   0.7
  4.75  |     ends on the rope      1.6 ####         5.5 #######       3.6   0.5
  4.50  |  XX strikes the ground    4.5 #########    4.4 ######        2.9   0.3
  4.25  |  XX strikes the ground    4.3 #########    0.0               0.0   0.0
  4.00  x  XX strikes the ground    4.0 ########     0.0               0.0   0.0
  3.75  |  XX strikes the ground    3.8 ########     0.0               0.0   0.0
  3.50  |  XX strikes the ground    3.5 #######      0.0               0.0   0.0
  3.25  |  XX strikes the ground    3.3 #######      0.0               0.0   0.0
  3.00  |  XX strikes the ground    3.0 ######       0.0               0.0   0.0
  2.75  |  XX strikes the ground    2.8 ######       0.0               0.0   0.0
  2.50  o  XX strikes the ground    2.5 #####        3.2 ####          2.1   0.0
  2.25  |  XX strikes the ground    2.3 #####        6.8 ########      4.4   0.0
  2.00  |  XX strikes the ground    2.0 ####         7.1 #########     4.6   0.6
  1.75  |  !  misses by under 1 m   1.6 ####         6.4 ########      4.2   0.4
  1.50  |  XX strikes the ground    1.5 ###          5.1 #######       3.3   0.2
  1.25  |  XX strikes the ground    1.3 ###          0.0               0.0   0.0
  1.00  |  XX strikes the ground    1.0 ##           0.0               0.0   0.0
  0.75  |  XX strikes the ground    0.8 ##           0.0               0.0   0.0
  0.50  |  XX strikes the ground    0.5 #            0.0               0.0   0.0
  0.25  |  XX strikes the ground    0.3 #            0.0               0.0   0.0
ground ===

Falls that strike something, by the height of the climber's feet:
  0.01 to 1.49 m: the ground, at up to 5.4 m/s
  1.84 to 4.49 m: the ground, at up to 9.4 m/s

Falls that strike only because a screw pulls out:
  3.00 to 4.13 m: the ground, at up to 9.0 m/s

If one screw pulls out
======================
  2.5 m: longest fall 3.0 m (was 3.0 m), new strikes on 0.34 m of the climb
  4 m: longest fall 4.5 m (was 4.5 m), new strikes on 1.14 m of the climb
  5.5 m: longest fall 6.0 m (was 5.2 m), new strikes on 1.5 m of the climb
  7 m: longest fall 7.5 m (was 5.2 m), new strikes on 0.73 m of the climb
  8.5 m: longest fall 8.6 m (was 5.2 m), new strikes on 0 m of the climb
  10 m: longest fall 9.9 m (was 6.3 m), new strikes on 0 m of the climb
  12 m: longest fall 12.4 m (was 7.6 m), new strikes on 0 m of the climb
  14.5 m: longest fall 13.8 m (was 7.8 m), new strikes on 0 m of the climb

Summary
=======
As described
  A fall strikes something from 3.01 m of the first 10 m.
  Longest fall 5.2 m. Peaks: 8.5 kN on a screw, 5.6 kN on the climber.
  Strikes reach 7.7 m/s. The peaks leave out their impact.
With the screws at 4 and 14.5 m pulling out
  A fall strikes something from 4.15 m of the first 10 m.
  Longest fall 5.2 m. Peaks: 8.0 kN on a screw, 5.2 kN on the climber.
  Strikes reach 9.4 m/s. The peaks leave out their impact.

Each row has the worst of the falls from every centimeter since the row below.
o is a screw, clipped once the feet are 1 m below it. = is a ledge. Lift is how
far the belayer is pulled up. Forces are the rope's, and leave out any impact.
x is a screw that pulls out, at once and without slowing the fall.

This classroom model knows nothing about the ice. Any screw can pull out, real
falls can be longer, and any fall can injure. Don't use it to judge a placement.
