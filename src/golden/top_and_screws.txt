top 14.00
screw 2.50
screw 5.50 left 0.40
screw 7.50 right 0.50
screw 9.50
screw 11.00 left 0.30
screw 13.00 right 0.40
ledge 3.00
climber 80
belayer 85
$ falls route.txt --pull top --screws --slack 1
As described
============
14 m with 6 screws and 1 ledge, climber 80 kg, belayer 85 kg
Rope stretch 32%, slack 0.5 m, friction 0.2

Height                              Fall length      Top screw     Climber  Lift
   (m)        Worst ending          (m)              peak (kN)        (kN)   (m)
 14.00  |     ends on the rope      6.3 ######       8.2 #########     5.3   0.7
 13.50  |     ends on the rope      5.1 #####        7.6 ########      4.9   0.6
 13.00  o     ends on the rope      3.8 ####         6.8 #######       4.4   0.4
 12.50  |     ends on the rope      2.7 ###          5.9 ######        3.8   0.3
 12.00  |     ends on the rope      6.2 ######       8.4 #########     5.4   0.9
 11.50  |     ends on the rope      5.0 #####        7.8 ########      5.0   0.7
 11.00  o     ends on the rope      3.7 ####         7.0 ########      4.5   0.5
 10.50  |     ends on the rope      2.5 ###          6.0 #######       3.8   0.4
 10.00  |     ends on the rope      4.8 #####        8.0 #########     5.2   0.7
  9.50  o     ends on the rope      3.6 ####         7.3 ########      4.7   0.6
  9.00  |     ends on the rope      2.4 ###          6.2 #######       4.0   0.4
  8.50  |  X  strikes a ledge       5.5 #####        8.2 #########     5.2   1.2
  8.00  |  !  misses by under 1 m   4.9 #####        8.0 #########     5.1   1.1
  7.50  o  !  misses by under 1 m   3.7 ####         7.2 ########      4.6   0.8
  7.00  |     ends on the rope      2.6 ###          6.2 #######       3.9   0.6
  6.50  |  X  strikes a ledge       3.5 ####         5.0 ######        3.2   0.3
  6.00  |  X  strikes a ledge       3.0 ###          0.0               0.0   0.0
  5.50  o  X  strikes a ledge       2.5 ###          3.8 ####          2.5   0.0
  5.00  |  X  strikes a ledge       2.0 ##           5.6 ######        3.6   0.4
  4.50  |  X  strikes a ledge       1.5 ##           5.2 ######        3.4   0.3
  4.00  |  X  strikes a ledge       1.0 #            0.0               0.0   0.0
  3.50  |  X  strikes a ledge       0.5 #            0.0               0.0   0.0
  3.00 =|= XX strikes the ground    3.0 ###          0.0               0.0   0.0
  2.50  o  XX strikes the ground    2.5 ###          6.9 #######       4.5   0.0
  2.00  |  XX strikes the ground    2.0 ##           7.4 ########      4.9   0.5
  1.50  |  XX strikes the ground    1.5 ##           5.4 ######        3.5   0.2
  1.00  |  XX strikes the ground    1.0 #            0.0               0.0   0.0
  0.50  |  XX strikes the ground    0.5 #            0.0               0.0   0.0
ground ===

Falls that strike something, by the height of the climber's feet:
  0.01 to 1.49 m: the ground, at up to 5.4 m/s
  1.89 to 3.00 m: the ground, at up to 7.7 m/s
  3.01 to 4.49 m: the ledge at 3 m, at up to 5.4 m/s
  4.61 to 6.49 m: the ledge at 3 m, at up to 8.3 m/s
  8.07 to 8.49 m: the ledge at 3 m, at up to 7.6 m/s

With 1 m of slack
=================
14 m with 6 screws and 1 ledge, climber 80 kg, belayer 85 kg
Rope stretch 32%, slack 1 m, friction 0.2

Height                              Fall length      Top screw     Climber  Lift
   (m)        Worst ending          (m)              peak (kN)        (kN)   (m)
 14.00  |     ends on the rope      6.9 #######      8.4 #########     5.4   0.8
 13.50  |     ends on the rope      5.7 ######       7.9 ########      5.0   0.6
 13.00  o     ends on the rope      4.5 #####        7.2 ########      4.6   0.5
 12.50  |     ends on the rope      3.3 ####         6.4 #######       4.1   0.3
 12.00  |     ends on the rope      6.8 #######      8.5 #########     5.5   1.0
 11.50  |     ends on the rope      5.6 ######       8.0 #########     5.2   0.8
 11.00  o     ends on the rope      4.4 ####         7.3 ########      4.7   0.6
 10.50  |     ends on the rope      3.2 ###          6.5 #######       4.2   0.4
 10.00  |     ends on the rope      5.5 #####        8.3 #########     5.3   0.8
  9.50  o     ends on the rope      4.3 ####         7.6 ########      4.9   0.6
  9.00  |     ends on the rope      3.0 ###          6.7 #######       4.3   0.5
  8.50  |  X  strikes a ledge       5.5 #####        6.1 #######       3.9   0.2
  8.00  |  X  strikes a ledge       5.0 #####        7.8 ########      5.0   1.0
  7.50  o  !  misses by under 1 m   4.4 ####         7.6 ########      4.8   1.0
  7.00  |  !  misses by under 1 m   3.2 ###          6.7 #######       4.3   0.7
  6.50  |  X  strikes a ledge       3.5 ####         5.9 ######        3.7   0.5
  6.00  |  X  strikes a ledge       3.0 ###          0.0               0.0   0.0
  5.50  o  X  strikes a ledge       2.5 ###          0.0               0.0   0.0
  5.00  |  X  strikes a ledge       2.0 ##           1.4 ##            0.9   0.0
  4.50  |  X  strikes a ledge       1.5 ##           1.4 ##            0.9   0.0
  4.00  |  X  strikes a ledge       1.0 #            0.0               0.0   0.0
  3.50  |  X  strikes a ledge       0.5 #            0.0               0.0   0.0
  3.00 =|= XX strikes the ground    3.0 ###          0.0               0.0   0.0
  2.50  o  XX strikes the ground    2.5 ###          0.0               0.0   0.0
  2.00  |  XX strikes the ground    2.0 ##           6.6 #######       4.3   0.0
  1.50  |  XX strikes the ground    1.5 ##           6.5 #######       4.3   0.1
  1.00  |  XX strikes the ground    1.0 #            0.0               0.0   0.0
  0.50  |  XX strikes the ground    0.5 #            0.0               0.0   0.0
ground ===

Falls that strike something, by the height of the climber's feet:
  0.01 to 3.00 m: the ground, at up to 7.7 m/s
  3.01 to 6.49 m: the ledge at 3 m, at up to 8.3 m/s
  7.60 to 8.49 m: the ledge at 3 m, at up to 9.8 m/s

With the top screw pulling out
==============================
14 m with 6 screws and 1 ledge, climber 80 kg, belayer 85 kg
Rope stretch 32%, slack 0.5 m, friction 0.2

Height                              Fall length      Top screw     Climber  Lift
   (m)        Worst ending          (m)              peak (kN)        (kN)   (m)
 14.00  |  X  strikes a ledge      11.0 ##########  10.0 ##########    6.4  *1.5
 13.50  |  !  misses by under 1 m  10.0 ##########   9.7 ##########    6.2   1.5
 13.00  x     ends on the rope      8.8 #########    9.3 ##########    6.0   1.3
 12.50  |     ends on the rope      7.7 #######      8.9 #########     5.8   1.1
 12.00  |  X  strikes a ledge       9.0 #########    9.6 ##########    6.2   1.0
 11.50  |  X  strikes a ledge       8.5 ########     9.6 ##########    6.2   1.3
 11.00  x  !  misses by under 1 m   7.4 #######      9.2 ##########    5.9   1.1
 10.50  |     ends on the rope      6.2 ######       8.7 #########     5.6   1.0
 10.00  |  X  strikes a ledge       7.0 #######      8.2 #########     5.3   0.8
  9.50  x  X  strikes a ledge       6.5 ######       2.8 ###           1.8   0.0
  9.00  |  X  strikes a ledge       6.0 ######       6.2 #######       3.9   0.0
  8.50  |  X  strikes a ledge       5.5 #####        6.3 #######       4.0   0.0
  8.00  |  X  strikes a ledge       5.0 #####        0.0               0.0   0.0
  7.50  x  X  strikes a ledge       4.5 #####        0.0               0.0   0.0
  7.00  |  X  strikes a ledge       4.0 ####         0.0               0.0   0.0
  6.50  |  X  strikes a ledge       3.5 ####         0.0               0.0   0.0
  6.00  |  X  strikes a ledge       3.0 ###          0.0               0.0   0.0
  5.50  x  X  strikes a ledge       2.5 ###          0.0               0.0   0.0
  5.00  |  X  strikes a ledge       2.0 ##           0.0               0.0   0.0
  4.50  |  X  strikes a ledge       1.5 ##           0.0               0.0   0.0
  4.00  |  X  strikes a ledge       1.0 #            0.0               0.0   0.0
  3.50  |  X  strikes a ledge       0.5 #            0.0               0.0   0.0
  3.00 =|= XX strikes the ground    3.0 ###          0.0               0.0   0.0
  2.50  x  XX strikes the ground    2.5 ###          0.0               0.0   0.0
  2.00  |  XX strikes the ground    2.0 ##           0.0               0.0   0.0
  1.50  |  XX strikes the ground    1.5 ##           0.0               0.0   0.0
  1.00  |  XX strikes the ground    1.0 #            0.0               0.0   0.0
  0.50  |  XX strikes the ground    0.5 #            0.0               0.0   0.0
ground ===

Falls that strike something, by the height of the climber's feet:
  0.01 to 3.00 m: the ground, at up to 7.7 m/s
  3.01 to 9.99 m: the ledge at 3 m, at up to 11.7 m/s
  11.45 to 11.99 m: the ledge at 3 m, at up to 9.4 m/s
  13.87 to 14.00 m: the ledge at 3 m, at up to 4.4 m/s

Falls that strike only because a screw pulls out:
  1.50 to 1.88 m: the ground, at up to 6.1 m/s
  4.50 to 4.60 m: the ledge at 3 m, at up to 5.6 m/s
  6.50 to 8.06 m: the ledge at 3 m, at up to 10.0 m/s
  8.50 to 9.99 m: the ledge at 3 m, at up to 11.7 m/s
  11.45 to 11.99 m: the ledge at 3 m, at up to 9.4 m/s
  13.87 to 14.00 m: the ledge at 3 m, at up to 4.4 m/s

If one screw pulls out
======================
  2.5 m: longest fall 3.0 m (was 3.0 m), new strikes on 0.39 m of the climb
  5.5 m: longest fall 3.5 m (was 3.5 m), new strikes on 0.11 m of the climb
  7.5 m: longest fall 5.5 m (was 5.5 m), new strikes on 1.57 m of the climb
  9.5 m: longest fall 7.0 m (was 4.8 m), new strikes on 1.5 m of the climb
  11 m: longest fall 9.0 m (was 6.2 m), new strikes on 0.55 m of the climb
  13 m: longest fall 11.0 m (was 6.3 m), new strikes on 0.14 m of the climb

Summary
=======
As described
  A fall strikes something from 6.42 m of the 14 m.
  Longest fall 6.3 m. Peaks: 8.4 kN on a screw, 5.4 kN on the climber.
  Strikes reach 8.3 m/s. The peaks leave out their impact.
With 1 m of slack
  A fall strikes something from 7.39 m of the 14 m.
  Longest fall 6.9 m. Peaks: 8.5 kN on a screw, 5.5 kN on the climber.
  Strikes reach 9.8 m/s. The peaks leave out their impact.
With the top screw pulling out
  A fall strikes something from 10.68 m of the 14 m.
  Longest fall 11.0 m. Peaks: 10.0 kN on a screw, 6.4 kN on the climber.
  Strikes reach 11.7 m/s. The peaks leave out their impact.
  Some falls pull the belayer into the first screw.

Each row has the worst of the falls from every centimeter since the row below.
o is a screw, clipped once the feet are 1 m below it. = is a ledge. Lift is how
far the belayer is pulled up. Forces are the rope's, and leave out any impact.
x is a screw that pulls out, at once and without slowing the fall.
* by a lift means that the belayer is pulled into the first screw.

This classroom model knows nothing about the ice. Any screw can pull out, real
falls can be longer, and any fall can injure. Don't use it to judge a placement.
