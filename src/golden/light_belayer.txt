top 12
screw 2.5
screw 4.5
screw 6
screw 8
screw 10
climber 90
belayer 55
$ falls route.txt
As described
============
12 m with 5 screws and 0 ledges, climber 90 kg, belayer 55 kg
Rope stretch 32%, slack 0.5 m, friction 0.2

Height                              Fall length      Top screw     Climber  Lift
   (m)        Worst ending          (m)              peak (kN)        (kN)   (m)
 12.00  |     ends on the rope      9.4 ##########   8.4 ##########    5.5  *1.5
 11.50  |     ends on the rope      8.2 #########    8.0 ##########    5.2  *1.5
 11.00  |     ends on the rope      6.9 ########     7.5 #########     4.9  *1.5
 10.50  |     ends on the rope      5.7 #######      7.0 #########     4.6  *1.5
 10.00  o     ends on the rope      4.5 #####        6.3 ########      4.1  *1.5
  9.50  |     ends on the rope      3.5 ####         5.4 #######       3.5  *1.5
  9.00  |     ends on the rope      6.8 ########     7.9 ##########    5.2  *1.5
  8.50  |     ends on the rope      5.6 ######       7.4 #########     4.8  *1.5
  8.00  o     ends on the rope      4.5 #####        6.7 ########      4.3  *1.5
  7.50  |     ends on the rope      3.5 ####         5.7 #######       3.7  *1.5
  7.00  |  !  misses by under 1 m   6.7 ########     8.4 ##########    5.5  *1.5
  6.50  |  !  misses by under 1 m   5.5 ######       7.9 ##########    5.1  *1.5
  6.00  o     ends on the rope      4.4 #####        7.1 #########     4.6  *1.5
  5.50  |     ends on the rope      3.5 ####         6.1 ########      4.0  *1.5
  5.00  |  XX strikes the ground    5.0 ######       8.3 ##########    5.4  *1.5
  4.50  o  !  misses by under 1 m   4.4 #####        7.5 #########     4.9  *1.5
  4.00  |  !  misses by under 1 m   3.5 ####         6.5 ########      4.2  *1.5
  3.50  |  XX strikes the ground    3.5 ####         4.6 ######        3.0  *1.5
  3.00  |  XX strikes the ground    3.0 ####         0.0               0.0   0.0
  2.50  o  XX strikes the ground    2.5 ###          6.6 ########      4.3   0.0
  2.00  |  XX strikes the ground    2.0 ###          7.0 #########     4.6   0.9
  1.50  |  XX strikes the ground    1.5 ##           5.1 #######       3.3   1.0
  1.00  |  XX strikes the ground    1.0 ##           0.0               0.0   0.0
  0.50  |  XX strikes the ground    0.5 #            0.0               0.0   0.0
ground ===

Falls that strike something, by the height of the climber's feet:
  0.01 to 3.49 m: the ground, at up to 8.3 m/s
  4.59 to 4.99 m: the ground, at up to 2.3 m/s

Summary
=======
As described
  A fall strikes something from 3.9 m of the 12 m.
  Longest fall 9.4 m. Peaks: 8.4 kN on a screw, 5.5 kN on the climber.
  Strikes reach 8.3 m/s. The peaks leave out their impact.
  Some falls pull the belayer into the first screw.

Each row has the worst of the falls from every centimeter since the row below.
o is a screw, clipped once the feet are 1 m below it. = is a ledge. Lift is how
far the belayer is pulled up. Forces are the rope's, and leave out any impact.
* by a lift means that the belayer is pulled into the first screw.

This classroom model knows nothing about the ice. Any screw can pull out, real
falls can be longer, and any fall can injure. Don't use it to judge a placement.
