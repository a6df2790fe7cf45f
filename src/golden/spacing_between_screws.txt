top 12
screw 3 left 0.6
screw 5 right 0.35
screw 9 right 1.2
$ falls route.txt --spacing 2
As described
============
12 m with 3 screws and 0 ledges, climber 75 kg, belayer 75 kg
Rope stretch 32%, slack 0.5 m, friction 0.2

Height                              Fall length      Top screw     Climber  Lift
   (m)        Worst ending          (m)              peak (kN)        (kN)   (m)
 12.00  |  !  misses by under 1 m  11.3 ##########   9.3 ##########    6.0  *2.0
 11.50  |     ends on the rope     10.1 #########    9.0 ##########    5.8  *2.0
 11.00  |     ends on the rope      8.9 ########     8.6 ##########    5.5  *2.0
 10.50  |     ends on the rope      7.9 #######      8.2 #########     5.2   1.9
 10.00  |     ends on the rope      6.6 ######       7.6 #########     4.9   1.6
  9.50  |     ends on the rope      5.4 #####        7.0 ########      4.5   1.3
  9.00  o     ends on the rope      4.3 ####         6.2 #######       4.0   1.0
  8.50  |     ends on the rope      3.2 ###          5.4 ######        3.5   0.7
  8.00  |  XX strikes the ground    8.0 ########     4.6 #####         3.0   0.5
  7.50  |  XX strikes the ground    7.5 #######      3.2 ####          2.1   0.0
  7.00  |  XX strikes the ground    7.0 #######      6.9 ########      4.4   0.0
  6.50  |  XX strikes the ground    6.5 ######       8.9 ##########    5.7   0.9
  6.00  |  XX strikes the ground    6.0 ######       8.7 ##########    5.6   1.6
  5.50  |  !  misses by under 1 m   5.2 #####        8.2 #########     5.2   1.4
  5.00  o     ends on the rope      3.8 ####         7.4 ########      4.7   1.0
  4.50  |     ends on the rope      2.4 ###          6.3 #######       4.0   0.7
  4.00  |  XX strikes the ground    4.0 ####         5.0 ######        3.2   0.4
  3.50  |  XX strikes the ground    3.5 ####         4.6 #####         3.1   0.0
  3.00  o  XX strikes the ground    3.0 ###          7.1 ########      4.7   0.7
  2.50  |  XX strikes the ground    2.5 ###          6.7 ########      4.4   0.7
  2.00  |  XX strikes the ground    2.0 ##           5.3 ######        3.5   0.4
  1.50  |  XX strikes the ground    1.5 ##           0.0               0.0   0.0
  1.00  |  XX strikes the ground    1.0 #            0.0               0.0   0.0
  0.50  |  XX strikes the ground    0.5 #            0.0               0.0   0.0
ground ===

Falls that strike something, by the height of the climber's feet:
  0.01 to 1.99 m: the ground, at up to 6.2 m/s
  2.38 to 3.99 m: the ground, at up to 8.9 m/s
  5.66 to 7.99 m: the ground, at up to 12.5 m/s

With a screw every 2 m
======================
12 m with 6 screws and 0 ledges, climber 75 kg, belayer 75 kg
Rope stretch 32%, slack 0.5 m, friction 0.2

Height                              Fall length      Top screw     Climber  Lift
   (m)        Worst ending          (m)              peak (kN)        (kN)   (m)
 12.00  o     ends on the rope      4.3 ####         5.9 #######       3.9   0.9
 11.50  |     ends on the rope      3.3 ###          5.1 ######        3.3   0.6
 11.00  |     ends on the rope      6.5 ######       7.4 ########      4.8  *1.0
 10.50  |     ends on the rope      5.3 #####        6.8 ########      4.4  *1.0
 10.00  o     ends on the rope      4.2 ####         6.1 #######       4.0  *1.0
  9.50  |     ends on the rope      3.2 ###          5.2 ######        3.4   0.7
  9.00  |     ends on the rope      6.3 ######       7.8 #########     5.0  *1.0
  8.50  |     ends on the rope      5.1 #####        7.2 ########      4.6  *1.0
  8.00  o     ends on the rope      4.0 ####         6.5 #######       4.1  *1.0
  7.50  |     ends on the rope      3.1 ###          5.5 ######        3.6   0.8
  7.00  |  !  misses by under 1 m   6.1 ######       8.4 ##########    5.4  *1.0
  6.50  |     ends on the rope      4.9 #####        7.8 #########     5.0  *1.0
  6.00  o     ends on the rope      3.8 ####         7.0 ########      4.5  *1.0
  5.50  |     ends on the rope      2.6 ###          6.0 #######       3.8   0.7
  5.00  |  XX strikes the ground    5.0 #####        8.5 ##########    5.5   0.5
  4.50  |  XX strikes the ground    4.5 ####         8.5 ##########    5.5  *1.0
  4.00  o  !  misses by under 1 m   3.8 ####         7.8 #########     5.0  *1.0
  3.50  |     ends on the rope      2.3 ###          6.6 ########      4.3   0.6
  3.00  |  XX strikes the ground    3.0 ###          5.0 ######        3.2   0.3
  2.50  |  XX strikes the ground    2.5 ###          0.0               0.0   0.0
  2.00  o  XX strikes the ground    2.0 ##           0.0               0.0   0.0
  1.50  |  XX strikes the ground    1.5 ##           1.0 ##            0.7   0.0
  1.00  |  XX strikes the ground    1.0 #            0.9 ##            0.6   0.0
  0.50  |  XX strikes the ground    0.5 #            0.0               0.0   0.0
ground ===

Falls that strike something, by the height of the climber's feet:
  0.01 to 2.99 m: the ground, at up to 7.7 m/s
  4.35 to 4.99 m: the ground, at up to 8.9 m/s

Summary
=======
As described
  A fall strikes something from 5.95 m of the 12 m.
  Longest fall 11.3 m. Peaks: 9.3 kN on a screw, 6.0 kN on the climber.
  Strikes reach 12.5 m/s. The peaks leave out their impact.
  Some falls pull the belayer into the first screw.
With a screw every 2 m
  A fall strikes something from 3.64 m of the 12 m.
  Longest fall 6.5 m. Peaks: 8.5 kN on a screw, 5.5 kN on the climber.
  Strikes reach 8.9 m/s. The peaks leave out their impact.
  Some falls pull the belayer into the first screw.

Each row has the worst of the falls from every centimeter since the row below.
o is a screw, clipped once the feet are 1 m below it. = is a ledge. Lift is how
far the belayer is pulled up. Forces are the rope's, and leave out any impact.
* by a lift means that the belayer is pulled into the first screw.

This classroom model knows nothing about the ice. Any screw can pull out, real
falls can be longer, and any fall can injure. Don't use it to judge a placement.
