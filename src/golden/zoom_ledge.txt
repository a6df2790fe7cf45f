top 15.00
screw 2.00
screw 3.50
screw 5.50
screw 6.50
screw 8.00
screw 9.50
screw 11.50
screw 14.00
ledge 3.00
climber 80
$ falls route.txt --zoom 9
As described
============
15 m with 8 screws and 1 ledge, climber 80 kg, belayer 75 kg
Rope stretch 32%, slack 0.5 m, friction 0.2
Zoomed in on the first 9 m

Height                              Fall length      Top screw     Climber  Lift
   (m)        Worst ending          (m)              peak (kN)        (kN)   (m)
  9.00  |     ends on the rope      2.5 ######       5.6 ########      3.7   0.8
  8.75  |     ends on the rope      1.8 ####         5.0 #######       3.2   0.6
  8.50  |  !  misses by under 1 m   4.9 ##########   7.6 ##########    5.0  *1.0
  8.25  |  !  misses by under 1 m   4.3 #########    7.3 ##########    4.7  *1.0
  8.00  o     ends on the rope      3.7 ########     6.9 ##########    4.5  *1.0
  7.75  |     ends on the rope      3.3 #######      6.4 #########     4.2   1.0
  7.50  |     ends on the rope      2.5 ######       5.9 ########      3.8   0.8
  7.25  |     ends on the rope      1.7 ####         5.2 #######       3.4   0.6
  7.00  |  X  strikes a ledge       4.0 #########    5.7 ########      3.7   0.3
  6.75  |  X  strikes a ledge       3.8 ########     7.2 ##########    4.7   0.1
  6.50  o  X  strikes a ledge       3.5 ########     7.2 ##########    4.7  *1.0
  6.25  |  X  strikes a ledge       3.3 #######      6.7 #########     4.4   1.0
  6.00  |  !  misses by under 1 m   2.5 ######       6.2 #########     4.0   0.8
  5.75  |     ends on the rope      1.7 ####         5.4 ########      3.5   0.6
  5.50  o  X  strikes a ledge       2.5 ######       4.4 ######        2.9   0.3
  5.25  |  X  strikes a ledge       2.3 #####        4.8 #######       3.1   0.0
  5.00  |  X  strikes a ledge       2.0 #####        6.0 ########      3.9   0.6
  4.75  |  !  misses by under 1 m   1.7 ####         5.6 ########      3.7   0.5
  4.50  |  X  strikes a ledge       1.5 ####         4.6 #######       3.0   0.3
  4.25  |  X  strikes a ledge       1.3 ###          0.0               0.0   0.0
  4.00  |  X  strikes a ledge       1.0 ###          0.0               0.0   0.0
  3.75  |  X  strikes a ledge       0.8 ##           0.0               0.0   0.0
  3.50  o  X  strikes a ledge       0.5 ##           0.0               0.0   0.0
  3.25  |  X  strikes a ledge       0.3 #            0.0               0.0   0.0
  3.00 =|= !  misses by under 1 m   2.5 #####        7.0 ##########    4.6   0.7
  2.75  |     ends on the rope      1.7 ####         6.2 #########     4.0   0.5
  2.50  |  XX strikes the ground    2.5 ######       5.0 #######       3.3   0.3
  2.25  |  XX strikes the ground    2.3 #####        0.0               0.0   0.0
  2.00  o  XX strikes the ground    2.0 #####        0.0               0.0   0.0
  1.75  |  XX strikes the ground    1.8 ####         0.0               0.0   0.0
  1.50  |  XX strikes the ground    1.5 ####         4.1 ######        2.7   0.0
  1.25  |  XX strikes the ground    1.3 ###          6.2 #########     4.0   0.4
  1.00  |  XX strikes the ground    1.0 ###          5.5 ########      3.6   0.3
  0.75  |  XX strikes the ground    0.8 ##           0.0               0.0   0.0
  0.50  |  XX strikes the ground    0.5 ##           0.0               0.0   0.0
  0.25  |  XX strikes the ground    0.3 #            0.0               0.0   0.0
ground ===

Falls that strike something, by the height of the climber's feet:
  0.01 to 0.99 m: the ground, at up to 4.4 m/s
  1.06 to 2.49 m: the ground, at up to 7.0 m/s
  3.01 to 4.49 m: the ledge at 3 m, at up to 5.4 m/s
  4.77 to 5.49 m: the ledge at 3 m, at up to 7.0 m/s
  6.25 to 6.99 m: the ledge at 3 m, at up to 7.9 m/s

Summary
=======
As described
  A fall strikes something from 5.4 m of the first 9 m.
  Longest fall 4.9 m. Peaks: 7.6 kN on a screw, 5.0 kN on the climber.
  Strikes reach 7.9 m/s. The peaks leave out their impact.
  Some falls pull the belayer into the first screw.

Each row has the worst of the falls from every centimeter since the row below.
o is a screw, clipped once the feet are 1 m below it. = is a ledge. Lift is how
far the belayer is pulled up. Forces are the rope's, and leave out any impact.
* by a lift means that the belayer is pulled into the first screw.

This classroom model knows nothing about the ice. Any screw can pull out, real
falls can be longer, and any fall can injure. Don't use it to judge a placement.
