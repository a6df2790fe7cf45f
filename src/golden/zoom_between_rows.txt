top 14.00
screw 3.00
screw 4.50 right 0.30
screw 6.80 left 0.20
screw 9.00
screw 12.00
climber 80
belayer 70
$ falls route.txt --zoom 6.1
As described
============
14 m with 5 screws and 0 ledges, climber 80 kg, belayer 70 kg
Rope stretch 32%, slack 0.5 m, friction 0.2
Zoomed in on the first 6.1 m

Height                              Fall length      Top screw     Climber  Lift
   (m)        Worst ending          (m)              peak (kN)        (kN)   (m)
  6.10  |     ends on the rope      1.9 ####         5.6 #######       3.6   0.6
  6.00  |  XX strikes the ground    5.8 ##########   5.7 #######       3.7   0.5
  5.75  |  XX strikes the ground    5.8 ##########   7.8 #########     5.0   0.0
  5.50  |  XX strikes the ground    5.5 ##########   8.9 ##########    5.7   0.2
  5.25  |  XX strikes the ground    5.3 ##########   8.8 ##########    5.7   1.4
  5.00  |  XX strikes the ground    5.0 #########    8.5 ##########    5.5   1.5
  4.75  |  XX strikes the ground    4.8 #########    8.1 ##########    5.2   1.8
  4.50  o  !  misses by under 1 m   4.3 ########     7.7 #########     4.9   1.6
  4.25  |  !  misses by under 1 m   3.5 #######      7.2 #########     4.6   1.3
  4.00  |     ends on the rope      2.7 #####        6.6 ########      4.2   1.0
  3.75  |     ends on the rope      2.0 ####         5.9 #######       3.8   0.7
  3.50  |  XX strikes the ground    3.5 #######      5.1 ######        3.3   0.5
  3.25  |  XX strikes the ground    3.3 ######       5.7 #######       3.7   0.0
  3.00  o  XX strikes the ground    3.0 ######       7.8 #########     5.1   0.2
  2.75  |  XX strikes the ground    2.8 #####        7.7 #########     5.0   0.9
  2.50  |  XX strikes the ground    2.5 #####        7.1 #########     4.6   0.9
  2.25  |  !  misses by under 1 m   1.8 ####         6.3 ########      4.1   0.6
  2.00  |  XX strikes the ground    2.0 ####         5.0 ######        3.3   0.3
  1.75  |  XX strikes the ground    1.8 ####         0.0               0.0   0.0
  1.50  |  XX strikes the ground    1.5 ###          0.0               0.0   0.0
  1.25  |  XX strikes the ground    1.3 ###          0.0               0.0   0.0
  1.00  |  XX strikes the ground    1.0 ##           0.0               0.0   0.0
  0.75  |  XX strikes the ground    0.8 ##           0.0               0.0   0.0
  0.50  |  XX strikes the ground    0.5 #            0.0               0.0   0.0
  0.25  |  XX strikes the ground    0.3 #            0.0               0.0   0.0
ground ===

Falls that strike something, by the height of the climber's feet:
  0.01 to 1.99 m: the ground, at up to 6.2 m/s
  2.47 to 3.49 m: the ground, at up to 8.3 m/s
  4.61 to 5.79 m: the ground, at up to 9.1 m/s

Summary
=======
As described
  A fall strikes something from 4.21 m of the first 6.1 m.
  Longest fall 5.8 m. Peaks: 8.9 kN on a screw, 5.7 kN on the climber.
  Strikes reach 9.1 m/s. The peaks leave out their impact.

Each row has the worst of the falls from every centimeter since the row below.
o is a screw, clipped once the feet are 1 m below it. = is a ledge. Lift is how
far the belayer is pulled up. Forces are the rope's, and leave out any impact.

This classroom model knows nothing about the ice. Any screw can pull out, real
falls can be longer, and any fall can injure. Don't use it to judge a placement.
