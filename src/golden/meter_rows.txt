top 41.00
screw 3.00
screw 6.00 right 0.30
screw 10.00
screw 16.00 left 0.30
screw 24.00
screw 33.00
ledge 20.00
climber 70
belayer 85
$ falls route.txt
As described
============
41 m with 6 screws and 1 ledge, climber 70 kg, belayer 85 kg
Rope stretch 32%, slack 0.5 m, friction 0.2

Height                              Fall length      Top screw     Climber  Lift
   (m)        Worst ending          (m)              peak (kN)        (kN)   (m)
 41.00  |  X  strikes a ledge      21.0 ##########   6.3 #######       4.1   0.0
 40.00  |  X  strikes a ledge      20.0 ##########   8.0 #########     5.2  *2.0
 38.00  |     ends on the rope     16.9 #########    7.6 ########      5.0  *2.0
 36.00  |     ends on the rope     12.0 ######       6.8 #######       4.4   1.9
 34.00  o     ends on the rope      7.0 ####         5.5 ######        3.6   1.2
 32.00  |  X  strikes a ledge      12.0 ######       3.0 ####          2.0   0.1
 30.00  |  X  strikes a ledge      10.0 #####        0.0               0.0   0.0
 28.00  |  X  strikes a ledge       8.0 ####         0.0               0.0   0.0
 26.00  |  X  strikes a ledge       6.0 ###          4.8 #####         3.1   0.0
 24.00  o  X  strikes a ledge       4.0 ##           4.9 #####         3.2   0.7
 22.00  |  X  strikes a ledge       2.0 #            0.0               0.0   0.0
 20.00 =|=    ends on the rope     13.6 #######      8.7 #########     5.6  *2.0
 18.00  |     ends on the rope      8.8 #####        7.6 ########      4.9   1.5
 16.00  o  XX strikes the ground   15.0 ########     9.9 ##########    6.4  *2.0
 14.00  |  !  misses by under 1 m  13.3 #######      9.6 ##########    6.2  *2.0
 12.00  |     ends on the rope      8.4 #####        8.5 #########     5.5   1.5
 10.00  o  XX strikes the ground    9.0 #####        8.9 ##########    5.8   0.6
  8.00  |  XX strikes the ground    8.0 ####         9.2 ##########    6.0   1.5
  6.00  o  XX strikes the ground    5.0 ###          7.1 ########      4.6   0.7
  4.00  o  XX strikes the ground    4.0 ##           7.8 ########      5.1   0.6
  2.00  |  XX strikes the ground    2.0 #            4.9 #####         3.2   0.2
ground ===

Falls that strike something, by the height of the climber's feet:
  0.01 to 1.99 m: the ground, at up to 6.2 m/s
  2.81 to 4.99 m: the ground, at up to 9.9 m/s
  7.76 to 8.99 m: the ground, at up to 12.8 m/s
  14.50 to 14.99 m: the ground, at up to 8.4 m/s
  20.01 to 22.99 m: the ledge at 20 m, at up to 7.7 m/s
  23.91 to 31.99 m: the ledge at 20 m, at up to 15.3 m/s
  38.76 to 41.00 m: the ledge at 20 m, at up to 17.6 m/s

Summary
=======
As described
  A fall strikes something from 19.25 m of the 41 m.
  Longest fall 21.0 m. Peaks: 9.9 kN on a screw, 6.4 kN on the climber.
  Strikes reach 17.6 m/s. The peaks leave out their impact.
  Some falls pull the belayer into the first screw.

Each row has the worst of the falls from every centimeter since the row below.
o is a screw, clipped once the feet are 1 m below it. = is a ledge. Lift is how
far the belayer is pulled up. Forces are the rope's, and leave out any impact.
* by a lift means that the belayer is pulled into the first screw.

This classroom model knows nothing about the ice. Any screw can pull out, real
falls can be longer, and any fall can injure. Don't use it to judge a placement.
