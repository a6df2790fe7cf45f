top 30.00
screw 3.00
screw 6.00
screw 9.00
screw 12.00
screw 15.00
screw 18.00
screw 21.00
screw 24.00
screw 27.00
climber 77
$ falls route.txt --screws
As described
============
30 m with 9 screws and 0 ledges, climber 77 kg, belayer 75 kg
Rope stretch 32%, slack 0.5 m, friction 0.2

Height                              Fall length      Top screw     Climber  Lift
   (m)        Worst ending          (m)              peak (kN)        (kN)   (m)
 30.00  |     ends on the rope     12.4 ##########   7.2 ########      4.7  *2.0
 29.00  |     ends on the rope      9.8 ########     6.6 ########      4.3  *2.0
 28.00  |     ends on the rope      7.1 ######       5.9 #######       3.8  *2.0
 27.00  o     ends on the rope      4.4 ####         4.9 ######        3.2   1.3
 26.00  |     ends on the rope      9.6 ########     6.8 ########      4.4  *2.0
 25.00  |     ends on the rope      7.0 ######       6.1 #######       4.0  *2.0
 24.00  o     ends on the rope      4.3 ####         5.1 ######        3.3   1.3
 23.00  |     ends on the rope      9.5 ########     7.1 ########      4.6  *2.0
 22.00  |     ends on the rope      6.9 ######       6.3 #######       4.1  *2.0
 21.00  o     ends on the rope      4.2 ####         5.2 ######        3.4   1.2
 20.00  |     ends on the rope      9.4 ########     7.4 ########      4.8  *2.0
 19.00  |     ends on the rope      6.9 ######       6.6 ########      4.3  *2.0
 18.00  o     ends on the rope      4.1 ####         5.5 ######        3.6   1.2
 17.00  |     ends on the rope      9.2 ########     7.7 #########     5.0  *2.0
 16.00  |     ends on the rope      6.9 ######       6.9 ########      4.5  *2.0
 15.00  o     ends on the rope      3.9 ####         5.8 #######       3.8   1.2
 14.00  |     ends on the rope      9.1 ########     8.2 #########     5.3  *2.0
 13.00  |     ends on the rope      6.9 ######       7.3 ########      4.8   2.0
 12.00  o     ends on the rope      3.9 ####         6.1 #######       4.0   1.2
 11.00  |     ends on the rope      8.9 ########     8.7 ##########    5.7  *2.0
 10.00  |     ends on the rope      6.8 ######       7.9 #########     5.1   1.9
  9.00  o     ends on the rope      3.9 ####         6.6 ########      4.3   1.1
  8.00  |  XX strikes the ground    8.0 #######      9.3 ##########    6.1  *2.0
  7.00  |  !  misses by under 1 m   6.7 ######       8.6 ##########    5.6   2.0
  6.00  o     ends on the rope      3.9 ####         7.2 ########      4.7   1.1
  5.00  |  XX strikes the ground    5.0 #####        4.4 #####         2.9   0.3
  4.00  |  XX strikes the ground    4.0 ####         5.7 #######       3.7   0.0
  3.00  o  XX strikes the ground    3.0 ###          7.8 #########     5.1   0.8
  2.00  |  XX strikes the ground    2.0 ##           5.0 ######        3.3   0.3
  1.00  |  XX strikes the ground    1.0 #            0.0               0.0   0.0
ground ===

Falls that strike something, by the height of the climber's feet:
  0.01 to 1.99 m: the ground, at up to 6.2 m/s
  2.58 to 4.99 m: the ground, at up to 9.9 m/s
  7.14 to 7.99 m: the ground, at up to 6.0 m/s

If one screw pulls out
======================
  3 m: longest fall 5.0 m (was 5.0 m), new strikes on 0.58 m of the climb
  6 m: longest fall 8.0 m (was 8.0 m), new strikes on 2.14 m of the climb
  9 m: longest fall 11.0 m (was 8.9 m), new strikes on 3 m of the climb
  12 m: longest fall 14.0 m (was 9.1 m), new strikes on 1.57 m of the climb
  15 m: longest fall 16.4 m (was 9.2 m), new strikes on 0 m of the climb
  18 m: longest fall 16.6 m (was 9.4 m), new strikes on 0 m of the climb
  21 m: longest fall 16.8 m (was 9.5 m), new strikes on 0 m of the climb
  24 m: longest fall 17.0 m (was 9.6 m), new strikes on 0 m of the climb
  27 m: longest fall 19.6 m (was 12.4 m), new strikes on 0 m of the climb

Summary
=======
As described
  A fall strikes something from 5.27 m of the 30 m.
  Longest fall 12.4 m. Peaks: 9.3 kN on a screw, 6.1 kN on the climber.
  Strikes reach 9.9 m/s. The peaks leave out their impact.
  Some falls pull the belayer into the first screw.

Each row has the worst of the falls from every centimeter since the row below.
o is a screw, clipped once the feet are 1 m below it. = is a ledge. Lift is how
far the belayer is pulled up. Forces are the rope's, and leave out any impact.
* by a lift means that the belayer is pulled into the first screw.

This classroom model knows nothing about the ice. Any screw can pull out, real
falls can be longer, and any fall can injure. Don't use it to judge a placement.
