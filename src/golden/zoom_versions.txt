top 22.00
screw 3.00
screw 5.00
screw 7.50
screw 10.50
screw 14.00
screw 18.00
climber 80
$ falls route.txt --slack 1.5 --zoom 10.50 --spacing 2
As described
============
22 m with 6 screws and 0 ledges, climber 80 kg, belayer 75 kg
Rope stretch 32%, slack 0.5 m, friction 0.2
Zoomed in on the first 10.5 m

Height                              Fall length      Top screw     Climber  Lift
   (m)        Worst ending          (m)              peak (kN)        (kN)   (m)
 10.50  o     ends on the rope      4.1 #####        6.4 #######       4.2   1.3
 10.00  |     ends on the rope      2.5 ###          5.5 ######        3.6   0.8
  9.50  |  !  misses by under 1 m   8.9 ##########   9.2 ##########    6.0  *2.0
  9.00  |     ends on the rope      7.8 #########    8.8 ##########    5.7  *2.0
  8.50  |     ends on the rope      6.9 ########     8.3 #########     5.4  *2.0
  8.00  |     ends on the rope      5.5 ######       7.7 #########     5.0   1.7
  7.50  o     ends on the rope      4.0 #####        7.0 ########      4.6   1.2
  7.00  |     ends on the rope      2.5 ###          6.0 #######       3.9   0.8
  6.50  |  XX strikes the ground    6.5 #######      9.2 ##########    6.0   0.8
  6.00  |  XX strikes the ground    6.0 #######      9.0 ##########    5.9   1.8
  5.50  |  !  misses by under 1 m   5.4 ######       8.4 ##########    5.5   1.7
  5.00  o     ends on the rope      4.0 #####        7.6 #########     5.0   1.2
  4.50  |     ends on the rope      2.5 ###          6.5 ########      4.3   0.7
  4.00  |  XX strikes the ground    4.0 #####        4.7 ######        3.0   0.3
  3.50  |  XX strikes the ground    3.5 ####         5.8 #######       3.8   0.0
  3.00  o  XX strikes the ground    3.0 ####         7.9 #########     5.2   0.8
  2.50  |  !  misses by under 1 m   2.4 ###          7.2 ########      4.7   0.7
  2.00  |  XX strikes the ground    2.0 ###          5.1 ######        3.3   0.3
  1.50  |  XX strikes the ground    1.5 ##           0.0               0.0   0.0
  1.00  |  XX strikes the ground    1.0 ##           0.0               0.0   0.0
  0.50  |  XX strikes the ground    0.5 #            0.0               0.0   0.0
ground ===

Falls that strike something, by the height of the climber's feet:
  0.01 to 1.99 m: the ground, at up to 6.2 m/s
  2.54 to 3.99 m: the ground, at up to 8.9 m/s
  5.54 to 6.49 m: the ground, at up to 8.2 m/s

With a screw every 2 m
======================
22 m with 11 screws and 0 ledges, climber 80 kg, belayer 75 kg
Rope stretch 32%, slack 0.5 m, friction 0.2
Zoomed in on the first 10.5 m

Height                              Fall length      Top screw     Climber  Lift
   (m)        Worst ending          (m)              peak (kN)        (kN)   (m)
 10.50  |     ends on the rope      5.1 ######       7.2 ########      4.7  *1.0
 10.00  o     ends on the rope      3.8 ####         6.5 ########      4.2  *1.0
  9.50  |     ends on the rope      2.5 ###          5.6 ######        3.6   0.8
  9.00  |     ends on the rope      6.2 #######      8.2 #########     5.3  *1.0
  8.50  |     ends on the rope      5.0 ######       7.6 #########     5.0  *1.0
  8.00  o     ends on the rope      3.7 ####         6.9 ########      4.5  *1.0
  7.50  |     ends on the rope      2.5 ###          5.9 #######       3.8   0.8
  7.00  |  !  misses by under 1 m   6.1 #######      8.7 ##########    5.7  *1.0
  6.50  |     ends on the rope      4.8 ######       8.1 #########     5.3  *1.0
  6.00  o     ends on the rope      3.7 ####         7.3 ########      4.8  *1.0
  5.50  |     ends on the rope      2.5 ###          6.3 #######       4.1   0.8
  5.00  |  XX strikes the ground    5.0 ######       8.6 ##########    5.6   0.3
  4.50  |  XX strikes the ground    4.5 #####        8.7 ##########    5.7  *1.0
  4.00  o  !  misses by under 1 m   3.7 ####         8.0 #########     5.2  *1.0
  3.50  |     ends on the rope      2.5 ###          6.8 ########      4.5   0.7
  3.00  |  XX strikes the ground    3.0 ####         4.9 ######        3.2   0.3
  2.50  |  XX strikes the ground    2.5 ###          0.0               0.0   0.0
  2.00  o  XX strikes the ground    2.0 ###          0.0               0.0   0.0
  1.50  |  XX strikes the ground    1.5 ##           6.2 #######       4.0   0.4
  1.00  |  XX strikes the ground    1.0 ##           5.5 ######        3.6   0.3
  0.50  |  XX strikes the ground    0.5 #            0.0               0.0   0.0
ground ===

Falls that strike something, by the height of the climber's feet:
  0.01 to 0.99 m: the ground, at up to 4.4 m/s
  1.06 to 2.99 m: the ground, at up to 7.7 m/s
  4.33 to 4.99 m: the ground, at up to 8.9 m/s

With 1.5 m of slack
===================
22 m with 6 screws and 0 ledges, climber 80 kg, belayer 75 kg
Rope stretch 32%, slack 1.5 m, friction 0.2
Zoomed in on the first 10.5 m

Height                              Fall length      Top screw     Climber  Lift
   (m)        Worst ending          (m)              peak (kN)        (kN)   (m)
 10.50  o     ends on the rope      5.6 ######       7.0 ########      4.6   1.7
 10.00  |     ends on the rope      4.1 #####        6.3 #######       4.1   1.3
  9.50  |  XX strikes the ground    9.5 ##########   9.3 ##########    6.0  *2.0
  9.00  |  XX strikes the ground    9.0 ##########   9.0 ##########    5.8  *2.0
  8.50  |  !  misses by under 1 m   7.8 #########    8.6 ##########    5.6  *2.0
  8.00  |     ends on the rope      6.9 ########     8.1 #########     5.3  *2.0
  7.50  o     ends on the rope      5.5 ######       7.5 #########     4.9   1.7
  7.00  |     ends on the rope      4.1 #####        6.8 ########      4.4   1.2
  6.50  |  XX strikes the ground    6.5 #######      5.8 #######       3.8   0.8
  6.00  |  XX strikes the ground    6.0 #######      7.0 ########      4.6   0.0
  5.50  |  XX strikes the ground    5.5 ######       8.4 ##########    5.5   1.4
  5.00  o  XX strikes the ground    5.0 ######       8.1 #########     5.3   1.5
  4.50  |  !  misses by under 1 m   4.0 #####        7.4 ########      4.8   1.2
  4.00  |  XX strikes the ground    4.0 #####        6.3 #######       4.1   0.8
  3.50  |  XX strikes the ground    3.5 ####         0.0               0.0   0.0
  3.00  o  XX strikes the ground    3.0 ####         0.0               0.0   0.0
  2.50  |  XX strikes the ground    2.5 ###          5.7 #######       3.7   0.0
  2.00  |  XX strikes the ground    2.0 ###          5.8 #######       3.8   0.0
  1.50  |  XX strikes the ground    1.5 ##           0.0               0.0   0.0
  1.00  |  XX strikes the ground    1.0 ##           0.0               0.0   0.0
  0.50  |  XX strikes the ground    0.5 #            0.0               0.0   0.0
ground ===

Falls that strike something, by the height of the climber's feet:
  0.01 to 3.99 m: the ground, at up to 8.9 m/s
  4.76 to 6.49 m: the ground, at up to 11.3 m/s
  9.00 to 9.49 m: the ground, at up to 4.6 m/s

Summary
=======
As described
  A fall strikes something from 4.41 m of the first 10.5 m.
  Longest fall 8.9 m. Peaks: 9.2 kN on a screw, 6.0 kN on the climber.
  Strikes reach 8.9 m/s. The peaks leave out their impact.
  Some falls pull the belayer into the first screw.
With a screw every 2 m
  A fall strikes something from 3.6 m of the first 10.5 m.
  Longest fall 6.2 m. Peaks: 8.7 kN on a screw, 5.7 kN on the climber.
  Strikes reach 8.9 m/s. The peaks leave out their impact.
  Some falls pull the belayer into the first screw.
With 1.5 m of slack
  A fall strikes something from 6.23 m of the first 10.5 m.
  Longest fall 9.5 m. Peaks: 9.3 kN on a screw, 6.0 kN on the climber.
  Strikes reach 11.3 m/s. The peaks leave out their impact.
  Some falls pull the belayer into the first screw.

Each row has the worst of the falls from every centimeter since the row below.
o is a screw, clipped once the feet are 1 m below it. = is a ledge. Lift is how
far the belayer is pulled up. Forces are the rope's, and leave out any impact.
* by a lift means that the belayer is pulled into the first screw.

This classroom model knows nothing about the ice. Any screw can pull out, real
falls can be longer, and any fall can injure. Don't use it to judge a placement.
