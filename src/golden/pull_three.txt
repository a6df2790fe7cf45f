top 16.00
screw 2.50
screw 4.00 right 1.00
screw 6.00 left 0.50
screw 9.00 left 1.00
screw 10.50 right 1.50
screw 12.00 left 1.20
screw 15.00
climber 76
$ falls route.txt --pull 12,4,10.50
As described
============
16 m with 7 screws and 0 ledges, climber 76 kg, belayer 75 kg
Rope stretch 32%, slack 0.5 m, friction 0.2

Height                              Fall length      Top screw     Climber  Lift
   (m)        Worst ending          (m)              peak (kN)        (kN)   (m)
 16.00  |     ends on the rope      6.1 #####        8.7 #########     5.6   0.0
 15.50  |     ends on the rope      4.9 ####         8.0 #########     5.2   0.0
 15.00  o     ends on the rope      3.7 ###          7.1 ########      4.6   0.0
 14.50  |     ends on the rope      2.4 ##           6.0 #######       3.9   0.0
 14.00  |     ends on the rope      8.7 #######      8.9 ##########    5.9   0.2
 13.50  |     ends on the rope      7.6 ######       8.4 #########     5.6   0.1
 13.00  |     ends on the rope      6.4 #####        7.9 #########     5.2   0.1
 12.50  |     ends on the rope      5.3 ####         7.3 ########      4.8   0.1
 12.00  o     ends on the rope      4.2 ####         6.6 #######       4.3   0.0
 11.50  |     ends on the rope      3.2 ###          5.7 ######        3.7   0.0
 11.00  |     ends on the rope      5.4 ####         7.0 ########      4.5   0.5
 10.50  o     ends on the rope      4.4 ####         6.3 #######       4.0   0.4
 10.00  |     ends on the rope      3.5 ###          5.5 ######        3.5   0.3
  9.50  |     ends on the rope      5.0 ####         7.7 ########      4.9   0.6
  9.00  o     ends on the rope      3.9 ###          6.9 ########      4.4   0.4
  8.50  |     ends on the rope      2.9 ###          5.9 #######       3.8   0.3
  8.00  |  XX strikes the ground    8.0 ######       9.6 ##########    6.2   1.4
  7.50  |  !  misses by under 1 m   7.2 ######       9.3 ##########    6.0   1.3
  7.00  |     ends on the rope      6.0 #####        8.8 ##########    5.7   1.1
  6.50  |     ends on the rope      4.8 ####         8.2 #########     5.3   0.9
  6.00  o     ends on the rope      3.6 ###          7.4 ########      4.7   0.6
  5.50  |     ends on the rope      2.5 ##           6.3 #######       4.0   0.4
  5.00  |  XX strikes the ground    5.0 ####         7.1 ########      4.5   0.3
  4.50  |  XX strikes the ground    4.5 ####         7.9 #########     5.0   1.1
  4.00  o  XX strikes the ground    4.0 ###          7.3 ########      4.6   1.3
  3.50  |  !  misses by under 1 m   3.3 ###          6.3 #######       3.9   1.0
  3.00  |  XX strikes the ground    3.0 ###          5.2 ######        3.3   0.7
  2.50  o  XX strikes the ground    2.5 ##           6.8 ########      4.5   0.0
  2.00  |  XX strikes the ground    2.0 ##           7.1 ########      4.7   0.6
  1.50  |  XX strikes the ground    1.5 ##           5.2 ######        3.4   0.3
  1.00  |  XX strikes the ground    1.0 #            0.0               0.0   0.0
  0.50  |  XX strikes the ground    0.5 #            0.0               0.0   0.0
ground ===

Falls that strike something, by the height of the climber's feet:
  0.01 to 1.49 m: the ground, at up to 5.4 m/s
  1.83 to 2.99 m: the ground, at up to 7.7 m/s
  3.69 to 4.99 m: the ground, at up to 9.2 m/s
  7.75 to 7.99 m: the ground, at up to 6.3 m/s

With the screws at 4, 10.5 and 12 m pulling out
===============================================
16 m with 7 screws and 0 ledges, climber 76 kg, belayer 75 kg
Rope stretch 32%, slack 0.5 m, friction 0.2

Height                              Fall length      Top screw     Climber  Lift
   (m)        Worst ending          (m)              peak (kN)        (kN)   (m)
 16.00  |     ends on the rope      6.1 #####        8.7 #########     5.6   0.0
 15.50  |     ends on the rope      4.9 ####         8.0 #########     5.2   0.0
 15.00  o     ends on the rope      3.7 ###          7.1 ########      4.6   0.0
 14.50  |     ends on the rope      2.4 ##           6.0 #######       3.9   0.0
 14.00  |  XX strikes the ground   14.0 ##########   4.2 #####         2.7   0.0
 13.50  |  XX strikes the ground   13.5 ##########   0.0               0.0   0.0
 13.00  |  XX strikes the ground   13.0 ##########   0.0               0.0   0.0
 12.50  |  XX strikes the ground   12.5 #########    0.0               0.0   0.0
 12.00  x  XX strikes the ground   12.0 #########    0.9 #             0.6   0.0
 11.50  |  XX strikes the ground   11.5 #########    1.3 ##            0.9   0.0
 11.00  |  XX strikes the ground   11.0 ########     9.7 ##########    6.3   1.2
 10.50  x  !  misses by under 1 m   9.9 ########     9.4 ##########    6.1   1.1
 10.00  |  !  misses by under 1 m   9.1 #######      9.1 ##########    5.9   1.0
  9.50  |     ends on the rope      8.4 #######      8.8 ##########    5.7   0.9
  9.00  o     ends on the rope      3.9 ###          6.9 ########      4.4   0.4
  8.50  |     ends on the rope      2.9 ###          5.9 #######       3.8   0.3
  8.00  |  XX strikes the ground    8.0 ######       9.6 ##########    6.2   1.4
  7.50  |  !  misses by under 1 m   7.2 ######       9.3 ##########    6.0   1.3
  7.00  |     ends on the rope      6.0 #####        8.8 ##########    5.7   1.1
  6.50  |     ends on the rope      4.8 ####         8.2 #########     5.3   0.9
  6.00  o     ends on the rope      3.6 ###          7.4 ########      4.7   0.6
  5.50  |     ends on the rope      2.5 ##           6.3 #######       4.0   0.4
  5.00  |  XX strikes the ground    5.0 ####         5.1 ######        3.3   0.3
  4.50  |  XX strikes the ground    4.5 ####         0.0               0.0   0.0
  4.00  x  XX strikes the ground    4.0 ###          0.0               0.0   0.0
  3.50  |  XX strikes the ground    3.5 ###          0.0               0.0   0.0
  3.00  |  XX strikes the ground    3.0 ###          0.0               0.0   0.0
  2.50  o  XX strikes the ground    2.5 ##           6.8 ########      4.5   0.0
  2.00  |  XX strikes the ground    2.0 ##           7.1 ########      4.7   0.6
  1.50  |  XX strikes the ground    1.5 ##           5.2 ######        3.4   0.3
  1.00  |  XX strikes the ground    1.0 #            0.0               0.0   0.0
  0.50  |  XX strikes the ground    0.5 #            0.0               0.0   0.0
ground ===

Falls that strike something, by the height of the climber's feet:
  0.01 to 1.49 m: the ground, at up to 5.4 m/s
  1.83 to 4.99 m: the ground, at up to 9.9 m/s
  7.75 to 7.99 m: the ground, at up to 6.3 m/s
  11.00 to 13.99 m: the ground, at up to 16.6 m/s

Falls that strike only because a screw pulls out:
  3.00 to 3.68 m: the ground, at up to 8.5 m/s
  11.00 to 13.99 m: the ground, at up to 16.6 m/s

Summary
=======
As described
  A fall strikes something from 4.22 m of the 16 m.
  Longest fall 8.7 m. Peaks: 9.6 kN on a screw, 6.2 kN on the climber.
  Strikes reach 9.2 m/s. The peaks leave out their impact.
With the screws at 4, 10.5 and 12 m pulling out
  A fall strikes something from 7.91 m of the 16 m.
  Longest fall 14.0 m. Peaks: 9.7 kN on a screw, 6.3 kN on the climber.
  Strikes reach 16.6 m/s. The peaks leave out their impact.

Each row has the worst of the falls from every centimeter since the row below.
o is a screw, clipped once the feet are 1 m below it. = is a ledge. Lift is how
far the belayer is pulled up. Forces are the rope's, and leave out any impact.
x is a screw that pulls out, at once and without slowing the fall.

This classroom model knows nothing about the ice. Any screw can pull out, real
falls can be longer, and any fall can injure. Don't use it to judge a placement.
