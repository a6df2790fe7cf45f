top 18.00
screw 3.00
screw 6.50 right 0.30
screw 9.00 left 0.20
screw 13.50 right 0.40
screw 16.50
ledge 10.00
climber 80
belayer 70
$ falls route.txt --pull 6.5
As described
============
18 m with 5 screws and 1 ledge, climber 80 kg, belayer 70 kg
Rope stretch 32%, slack 0.5 m, friction 0.2

Height                              Fall length      Top screw     Climber  Lift
   (m)        Worst ending          (m)              peak (kN)        (kN)   (m)
 18.00  |  !  misses by under 1 m   7.8 ##########   7.6 #########     4.9  *2.0
 17.50  |  !  misses by under 1 m   6.5 #########    7.2 #########     4.6   1.7
 17.00  |     ends on the rope      5.3 #######      6.6 ########      4.3   1.4
 16.50  o     ends on the rope      4.0 #####        6.0 #######       3.9   1.0
 16.00  |     ends on the rope      2.7 ####         5.1 ######        3.3   0.7
 15.50  |  X  strikes a ledge       5.5 #######      3.8 #####         2.4   0.3
 15.00  |  X  strikes a ledge       5.0 #######      0.0               0.0   0.0
 14.50  |  X  strikes a ledge       4.5 ######       2.3 ###           1.5   0.0
 14.00  |  X  strikes a ledge       4.0 ######       4.8 ######        3.1   0.0
 13.50  o  X  strikes a ledge       3.5 #####        5.7 #######       3.7   0.9
 13.00  |  !  misses by under 1 m   2.7 ####         5.3 ######        3.4   0.8
 12.50  |  X  strikes a ledge       2.5 ####         4.3 #####         2.8   0.5
 12.00  |  X  strikes a ledge       2.0 ###          0.0               0.0   0.0
 11.50  |  X  strikes a ledge       1.5 ##           0.0               0.0   0.0
 11.00  |  X  strikes a ledge       1.0 ##           0.0               0.0   0.0
 10.50  |  X  strikes a ledge       0.5 #            0.0               0.0   0.0
 10.00 =|=    ends on the rope      6.9 #########    8.0 #########     5.2  *2.0
  9.50  |     ends on the rope      5.7 ########     7.4 #########     4.8   1.9
  9.00  o     ends on the rope      4.2 ######       6.7 ########      4.3   1.4
  8.50  |     ends on the rope      2.7 ####         5.7 #######       3.7   0.9
  8.00  |  !  misses by under 1 m   7.9 ##########   8.9 ##########    5.8  *2.0
  7.50  |  !  misses by under 1 m   6.9 #########    8.4 ##########    5.5  *2.0
  7.00  |     ends on the rope      5.8 ########     7.8 #########     5.1  *2.0
  6.50  o     ends on the rope      4.3 ######       7.1 ########      4.6   1.6
  6.00  |     ends on the rope      2.8 ####         6.0 #######       3.9   1.0
  5.50  |  XX strikes the ground    5.5 #######      4.8 ######        3.1   0.5
  5.00  |  XX strikes the ground    5.0 #######      0.0               0.0   0.0
  4.50  |  XX strikes the ground    4.5 ######       0.0               0.0   0.0
  4.00  |  XX strikes the ground    4.0 ######       0.0               0.0   0.0
  3.50  |  XX strikes the ground    3.5 #####        5.7 #######       3.7   0.0
  3.00  o  XX strikes the ground    3.0 ####         7.8 #########     5.1   0.9
  2.50  |  XX strikes the ground    2.5 ####         7.1 ########      4.6   0.9
  2.00  |  XX strikes the ground    2.0 ###          5.0 ######        3.3   0.3
  1.50  |  XX strikes the ground    1.5 ##           0.0               0.0   0.0
  1.00  |  XX strikes the ground    1.0 ##           0.0               0.0   0.0
  0.50  |  XX strikes the ground    0.5 #            0.0               0.0   0.0
ground ===

Falls that strike something, by the height of the climber's feet:
  0.01 to 1.99 m: the ground, at up to 6.2 m/s
  2.47 to 5.49 m: the ground, at up to 10.4 m/s
  10.01 to 12.49 m: the ledge at 10 m, at up to 7.0 m/s
  13.19 to 15.49 m: the ledge at 10 m, at up to 10.4 m/s

With the screw at 6.5 m pulling out
===================================
18 m with 5 screws and 1 ledge, climber 80 kg, belayer 70 kg
Rope stretch 32%, slack 0.5 m, friction 0.2

Height                              Fall length      Top screw     Climber  Lift
   (m)        Worst ending          (m)              peak (kN)        (kN)   (m)
 18.00  |  !  misses by under 1 m   7.8 ##########   7.6 #########     4.9  *2.0
 17.50  |  !  misses by under 1 m   6.5 #########    7.2 #########     4.6   1.7
 17.00  |     ends on the rope      5.3 #######      6.6 ########      4.3   1.4
 16.50  o     ends on the rope      4.0 #####        6.0 #######       3.9   1.0
 16.00  |     ends on the rope      2.7 ####         5.1 ######        3.3   0.7
 15.50  |  X  strikes a ledge       5.5 #######      3.8 #####         2.4   0.3
 15.00  |  X  strikes a ledge       5.0 #######      0.0               0.0   0.0
 14.50  |  X  strikes a ledge       4.5 ######       2.3 ###           1.5   0.0
 14.00  |  X  strikes a ledge       4.0 ######       4.8 ######        3.1   0.0
 13.50  o  X  strikes a ledge       3.5 #####        5.7 #######       3.7   0.9
 13.00  |  !  misses by under 1 m   2.7 ####         5.3 ######        3.4   0.8
 12.50  |  X  strikes a ledge       2.5 ####         4.3 #####         2.8   0.5
 12.00  |  X  strikes a ledge       2.0 ###          0.0               0.0   0.0
 11.50  |  X  strikes a ledge       1.5 ##           0.0               0.0   0.0
 11.00  |  X  strikes a ledge       1.0 ##           0.0               0.0   0.0
 10.50  |  X  strikes a ledge       0.5 #            0.0               0.0   0.0
 10.00 =|=    ends on the rope      6.9 #########    8.0 #########     5.2  *2.0
  9.50  |     ends on the rope      5.7 ########     7.4 #########     4.8   1.9
  9.00  o     ends on the rope      4.2 ######       6.7 ########      4.3   1.4
  8.50  |     ends on the rope      2.7 ####         5.7 #######       3.7   0.9
  8.00  |  XX strikes the ground    8.0 ##########   4.4 #####         2.9   0.5
  7.50  |  XX strikes the ground    7.5 ##########   0.0               0.0   0.0
  7.00  |  XX strikes the ground    7.0 #########    0.0               0.0   0.0
  6.50  x  XX strikes the ground    6.5 #########    0.0               0.0   0.0
  6.00  |  XX strikes the ground    6.0 ########     0.0               0.0   0.0
  5.50  |  XX strikes the ground    5.5 #######      0.0               0.0   0.0
  5.00  |  XX strikes the ground    5.0 #######      0.0               0.0   0.0
  4.50  |  XX strikes the ground    4.5 ######       0.0               0.0   0.0
  4.00  |  XX strikes the ground    4.0 ######       0.0               0.0   0.0
  3.50  |  XX strikes the ground    3.5 #####        5.7 #######       3.7   0.0
  3.00  o  XX strikes the ground    3.0 ####         7.8 #########     5.1   0.9
  2.50  |  XX strikes the ground    2.5 ####         7.1 ########      4.6   0.9
  2.00  |  XX strikes the ground    2.0 ###          5.0 ######        3.3   0.3
  1.50  |  XX strikes the ground    1.5 ##           0.0               0.0   0.0
  1.00  |  XX strikes the ground    1.0 ##           0.0               0.0   0.0
  0.50  |  XX strikes the ground    0.5 #            0.0               0.0   0.0
ground ===

Falls that strike something, by the height of the climber's feet:
  0.01 to 1.99 m: the ground, at up to 6.2 m/s
  2.47 to 7.99 m: the ground, at up to 12.5 m/s
  10.01 to 12.49 m: the ledge at 10 m, at up to 7.0 m/s
  13.19 to 15.49 m: the ledge at 10 m, at up to 10.4 m/s

Falls that strike only because a screw pulls out:
  5.50 to 7.99 m: the ground, at up to 12.5 m/s

Summary
=======
As described
  A fall strikes something from 9.82 m of the 18 m.
  Longest fall 7.9 m. Peaks: 8.9 kN on a screw, 5.8 kN on the climber.
  Strikes reach 10.4 m/s. The peaks leave out their impact.
  Some falls pull the belayer into the first screw.
With the screw at 6.5 m pulling out
  A fall strikes something from 12.32 m of the 18 m.
  Longest fall 8.0 m. Peaks: 8.0 kN on a screw, 5.2 kN on the climber.
  Strikes reach 12.5 m/s. The peaks leave out their impact.
  Some falls pull the belayer into the first screw.

Each row has the worst of the falls from every centimeter since the row below.
o is a screw, clipped once the feet are 1 m below it. = is a ledge. Lift is how
far the belayer is pulled up. Forces are the rope's, and leave out any impact.
x is a screw that pulls out, at once and without slowing the fall.
* by a lift means that the belayer is pulled into the first screw.

This classroom model knows nothing about the ice. Any screw can pull out, real
falls can be longer, and any fall can injure. Don't use it to judge a placement.
