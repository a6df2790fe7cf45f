top 18
screw 3
screw 6.5 right 0.3
screw 9 left 0.2
screw 13.5 right 0.4
screw 16.5
ledge 10
climber 80
belayer 70
$ falls route.txt --zoom 5
As described
============
18 m with 5 screws and 1 ledge, climber 80 kg, belayer 70 kg
Rope stretch 32%, slack 0.5 m, friction 0.2
Zoomed in on the first 5 m

Height                              Fall length      Top screw     Climber  Lift
   (m)        Worst ending          (m)              peak (kN)        (kN)   (m)
  5.00  |  XX strikes the ground    5.0 ##########   0.0               0.0   0.0
  4.75  |  XX strikes the ground    4.8 ##########   0.0               0.0   0.0
  4.50  |  XX strikes the ground    4.5 #########    0.0               0.0   0.0
  4.25  |  XX strikes the ground    4.3 #########    0.0               0.0   0.0
  4.00  |  XX strikes the ground    4.0 ########     0.0               0.0   0.0
  3.75  |  XX strikes the ground    3.8 ########     0.0               0.0   0.0
  3.50  |  XX strikes the ground    3.5 #######      2.6 ####          1.7   0.0
  3.25  |  XX strikes the ground    3.3 #######      5.7 ########      3.7   0.0
  3.00  o  XX strikes the ground    3.0 ######       7.8 ##########    5.1   0.2
  2.75  |  XX strikes the ground    2.8 ######       7.7 ##########    5.0   0.9
  2.50  |  XX strikes the ground    2.5 #####        7.1 ##########    4.6   0.9
  2.25  |  !  misses by under 1 m   1.8 ####         6.3 #########     4.1   0.6
  2.00  |  XX strikes the ground    2.0 ####         5.0 #######       3.3   0.3
  1.75  |  XX strikes the ground    1.8 ####         0.0               0.0   0.0
  1.50  |  XX strikes the ground    1.5 ###          0.0               0.0   0.0
  1.25  |  XX strikes the ground    1.3 ###          0.0               0.0   0.0
  1.00  |  XX strikes the ground    1.0 ##           0.0               0.0   0.0
  0.75  |  XX strikes the ground    0.8 ##           0.0               0.0   0.0
  0.50  |  XX strikes the ground    0.5 #            0.0               0.0   0.0
  0.25  |  XX strikes the ground    0.3 #            0.0               0.0   0.0
ground ===

Falls that strike something, by the height of the climber's feet:
  0.01 to 1.99 m: the ground, at up to 6.2 m/s
  2.47 to 5.49 m: the ground, at up to 10.4 m/s
  10.01 to 12.49 m: the ledge at 10 m, at up to 7.0 m/s
  13.19 to 15.49 m: the ledge at 10 m, at up to 10.4 m/s

Summary
=======
As described
  A fall strikes something from 4.53 m of the first 5 m.
  Longest fall 5.0 m. Peaks: 7.8 kN on a screw, 5.1 kN on the climber.
  Strikes reach 9.9 m/s. The peaks leave out their impact.

Each row has the worst of the falls from every centimeter since the row below.
o is a screw, clipped once the feet are 1 m below it. = is a ledge. Lift is how
far the belayer is pulled up. Forces are the rope's, and leave out any impact.

This classroom model knows nothing about the ice. Any screw can pull out, real
falls can be longer, and any fall can injure. Don't use it to judge a placement.
