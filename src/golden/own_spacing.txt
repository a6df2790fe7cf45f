top 15
screw 3 left 1
screw 6 right 1
screw 9 left 1
screw 12 right 1
screw 15 left 1
$ falls route.txt --spacing 3
As described
============
15 m with 5 screws and 0 ledges, climber 75 kg, belayer 75 kg
Rope stretch 32%, slack 0.5 m, friction 0.2

Height                              Fall length      Top screw     Climber  Lift
   (m)        Worst ending          (m)              peak (kN)        (kN)   (m)
 15.00  o     ends on the rope      4.2 #####        6.4 ########      4.1   0.1
 14.50  |     ends on the rope      3.1 ####         5.6 #######       3.5   0.0
 14.00  |     ends on the rope      8.7 ##########   8.8 ##########    5.6   0.8
 13.50  |     ends on the rope      7.5 #########    8.4 ##########    5.3   0.7
 13.00  |     ends on the rope      6.4 ########     7.9 #########     5.0   0.6
 12.50  |     ends on the rope      5.2 #######      7.2 #########     4.6   0.5
 12.00  o     ends on the rope      4.1 #####        6.5 ########      4.1   0.4
 11.50  |     ends on the rope      3.1 ####         5.6 #######       3.6   0.3
 11.00  |     ends on the rope      8.6 ##########   8.9 ##########    5.7   1.5
 10.50  |     ends on the rope      7.5 #########    8.4 ##########    5.4   1.3
 10.00  |     ends on the rope      6.3 ########     7.9 #########     5.0   1.1
  9.50  |     ends on the rope      5.1 ######       7.3 #########     4.6   0.9
  9.00  o     ends on the rope      4.0 #####        6.6 ########      4.2   0.7
  8.50  |     ends on the rope      3.0 ####         5.7 #######       3.6   0.5
  8.00  |  XX strikes the ground    8.0 ##########   8.8 ##########    5.6   1.0
  7.50  |  XX strikes the ground    7.5 #########    8.6 ##########    5.5  *2.0
  7.00  |  !  misses by under 1 m   6.9 ########     8.1 ##########    5.2  *2.0
  6.50  |  !  misses by under 1 m   5.7 #######      7.5 #########     4.7   1.7
  6.00  o     ends on the rope      4.4 ######       6.7 ########      4.2   1.3
  5.50  |     ends on the rope      3.2 ####         5.8 #######       3.6   0.9
  5.00  |  XX strikes the ground    5.0 ######       4.9 ######        3.1   0.6
  4.50  |  XX strikes the ground    4.5 ######       0.0               0.0   0.0
  4.00  |  XX strikes the ground    4.0 #####        0.0               0.0   0.0
  3.50  |  XX strikes the ground    3.5 #####        3.3 ####          2.2   0.0
  3.00  o  XX strikes the ground    3.0 ####         6.1 #######       4.0   0.0
  2.50  |  XX strikes the ground    2.5 ###          6.1 #######       4.1   0.4
  2.00  |  XX strikes the ground    2.0 ###          5.2 ######        3.4   0.4
  1.50  |  XX strikes the ground    1.5 ##           0.0               0.0   0.0
  1.00  |  XX strikes the ground    1.0 ##           0.0               0.0   0.0
  0.50  |  XX strikes the ground    0.5 #            0.0               0.0   0.0
ground ===

Falls that strike something, by the height of the climber's feet:
  0.01 to 4.99 m: the ground, at up to 9.9 m/s
  7.07 to 7.99 m: the ground, at up to 7.4 m/s

With a screw every 3 m
======================
15 m with 5 screws and 0 ledges, climber 75 kg, belayer 75 kg
Rope stretch 32%, slack 0.5 m, friction 0.2

Height                              Fall length      Top screw     Climber  Lift
   (m)        Worst ending          (m)              peak (kN)        (kN)   (m)
 15.00  o     ends on the rope      4.2 #####        6.4 ########      4.1   0.1
 14.50  |     ends on the rope      3.1 ####         5.6 #######       3.5   0.0
 14.00  |     ends on the rope      8.7 ##########   8.8 ##########    5.6   0.8
 13.50  |     ends on the rope      7.5 #########    8.4 ##########    5.3   0.7
 13.00  |     ends on the rope      6.4 ########     7.9 #########     5.0   0.6
 12.50  |     ends on the rope      5.2 #######      7.2 #########     4.6   0.5
 12.00  o     ends on the rope      4.1 #####        6.5 ########      4.1   0.4
 11.50  |     ends on the rope      3.1 ####         5.6 #######       3.6   0.3
 11.00  |     ends on the rope      8.6 ##########   8.9 ##########    5.7   1.5
 10.50  |     ends on the rope      7.5 #########    8.4 ##########    5.4   1.3
 10.00  |     ends on the rope      6.3 ########     7.9 #########     5.0   1.1
  9.50  |     ends on the rope      5.1 ######       7.3 #########     4.6   0.9
  9.00  o     ends on the rope      4.0 #####        6.6 ########      4.2   0.7
  8.50  |     ends on the rope      3.0 ####         5.7 #######       3.6   0.5
  8.00  |  XX strikes the ground    8.0 ##########   8.8 ##########    5.6   1.0
  7.50  |  XX strikes the ground    7.5 #########    8.6 ##########    5.5  *2.0
  7.00  |  !  misses by under 1 m   6.9 ########     8.1 ##########    5.2  *2.0
  6.50  |  !  misses by under 1 m   5.7 #######      7.5 #########     4.7   1.7
  6.00  o     ends on the rope      4.4 ######       6.7 ########      4.2   1.3
  5.50  |     ends on the rope      3.2 ####         5.8 #######       3.6   0.9
  5.00  |  XX strikes the ground    5.0 ######       4.9 ######        3.1   0.6
  4.50  |  XX strikes the ground    4.5 ######       0.0               0.0   0.0
  4.00  |  XX strikes the ground    4.0 #####        0.0               0.0   0.0
  3.50  |  XX strikes the ground    3.5 #####        3.3 ####          2.2   0.0
  3.00  o  XX strikes the ground    3.0 ####         6.1 #######       4.0   0.0
  2.50  |  XX strikes the ground    2.5 ###          6.1 #######       4.1   0.4
  2.00  |  XX strikes the ground    2.0 ###          5.2 ######        3.4   0.4
  1.50  |  XX strikes the ground    1.5 ##           0.0               0.0   0.0
  1.00  |  XX strikes the ground    1.0 ##           0.0               0.0   0.0
  0.50  |  XX strikes the ground    0.5 #            0.0               0.0   0.0
ground ===

Falls that strike something, by the height of the climber's feet:
  0.01 to 4.99 m: the ground, at up to 9.9 m/s
  7.07 to 7.99 m: the ground, at up to 7.4 m/s

Summary
=======
As described
  A fall strikes something from 5.92 m of the 15 m.
  Longest fall 8.7 m. Peaks: 8.9 kN on a screw, 5.7 kN on the climber.
  Strikes reach 9.9 m/s. The peaks leave out their impact.
  Some falls pull the belayer into the first screw.
With a screw every 3 m
  A fall strikes something from 5.92 m of the 15 m.
  Longest fall 8.7 m. Peaks: 8.9 kN on a screw, 5.7 kN on the climber.
  Strikes reach 9.9 m/s. The peaks leave out their impact.
  Some falls pull the belayer into the first screw.

Each row has the worst of the falls from every centimeter since the row below.
o is a screw, clipped once the feet are 1 m below it. = is a ledge. Lift is how
far the belayer is pulled up. Forces are the rope's, and leave out any impact.
* by a lift means that the belayer is pulled into the first screw.

This classroom model knows nothing about the ice. Any screw can pull out, real
falls can be longer, and any fall can injure. Don't use it to judge a placement.
