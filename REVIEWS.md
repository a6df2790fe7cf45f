# Reviews

## 2027-01-08, at 80b54db: no bug found

### What I tried
- 2,000 random routes from across every range, on 1 to 7 cores, with mixes of all the options and
  with zooms within 1 cm of a screw, a clip, a ledge or the top. Every row's ending and numbers, both
  lists, the summaries, the `--screws` lines, and the picture's count of bands and "Not shown" line
  matched a throwaway copy of the plain simulation in C and Python (7.2 million falls).
- Over a million single falls in that copy, most on long, soft ropes, in single and double precision.
  Lengths differed by at most 3 cm, on an 86 m fall.
- Odd numbers, comments and encodings, repeated facts, a file cut short, and the report piped back in.
  Wrong `--pull` and `--zoom` values. `--svg` to a link, a folder and standard output.
- 100 m with a screw at every centimeter, with 200 added charts and the picture, which took 2.6 s.
- Two rendered pictures with `--pull`: one zoomed, and one with long headings.

### Known gaps that could mislead, for the owner to decide
Each is deliberate or already in README.md or NOTES.md. In these routes, `;` stands for a new line.

1. **A missed strike gets no warning in the chart,** beyond "real falls can be longer". You've
   accepted both causes, but the first is larger than NOTES.md's "half a meter".
   - The rope sticks only at the top clip. Take `top 5; screw 2.5 left 1.5; screw 3 right 0.5;
     screw 3.5 left 0.5; screw 5 right 2; climber 120; belayer 90; stretch 40; slack 0; friction 0.1`.
     The row for 4.25 m says "misses by under 1 m", with a 3.8 m fall. The model in src/physics.tests
     falls 4.45 m from there, which is a ground strike. The worst of 30,000 falls on such zigzags was
     0.68 m, or 21%, too short (2.53 m against 3.21 m).
   - A fall ends after three quiet seconds. Take `top 12; screw 3.67 right 2; screw 4.68 left 2;
     screw 6.06 right 2; screw 6.79 left 2; screw 9.08 right 0.5; screw 12 left 2; ledge 6;
     climber 89; belayer 90; stretch 18; slack 0; friction 0`. It lists no strike from 11.00 to
     11.41 m. With twelve quiet seconds, my copy strikes the ledge from 11.00 to 11.38 m.
2. **A swinging strike can look gentle.** `top 5; screw 2; screw 5 right 2` lists
   `5.00 to 5.00 m: the ground, at up to 0.2 m/s`. In my copy, that climber is also moving sideways at
   5.3 m/s. NOTES.md says that the speed is only the downward one, but the charts and README.md don't.
3. **A fall from level with a ledge goes past it.** With `top 13; screw 3; screw 6; screw 8.5;
   screw 10.5; ledge 10`, the ledge's row says "ends on the rope", though 1 cm higher is a strike.
4. **The first screw can look as if it didn't matter.** `top 8; screw 2; screw 5; slack 1` with
   `--screws` says `2 m: longest fall 4.0 m (was 4.0 m), new strikes on 0 m of the climb`, because all
   those falls strike the ground already. README.md explains that, and the report doesn't.
5. **A zoomed list doesn't add up to its summary** (NOTES.md's open question). routes/pillar.txt with
   `--zoom 8` lists 9.82 m of strikes, up to 15.49 m, and its summary says 5.02 m of the first 8 m.
   The ticket asks for only the falls up to 8 m.
6. **`--svg` replaces a different route's file without asking.** `falls a.txt --svg b.txt` exits 0,
   and b.txt is lost. So is a.txt in `(cat a.txt; echo screw 4.5) | falls - --svg a.txt`.

## 2027-01-08, at 30389de: no bug found

### What I tried, where the review above didn't look
- **The time step.** 600 random routes against a throwaway copy of the model in double precision,
  with a step 16 times shorter. No end of a stretch of strikes moved by more than 1 cm. In about 1,200
  rows, lengths and lifts were within 1 cm and forces within 2%, beyond the rounding.
- **One change at a time,** on 2,400 routes. Swapping left and right never changed the text. More
  slack or `--pull top` never took a strike away, and no `--screws` line had a shorter fall than its
  "was". On a few routes, more stretch, a heavier climber, a lighter belayer or less friction took
  away up to 6 cm of strikes. On the one such route that I checked, my copy does the same.
- **The picture's coordinates,** in 2,106 charts from 600 routes, with mixes of the chart options.
  The curves and bands agree with the text, and the screws and the room to fall with the route. By the
  widths in DejaVu Sans, no two labels overlap and none runs off the side. I rendered no picture.
- **"Text and picture stay identical."** On those routes, they match the builds from before `--zoom`
  (388a296) and before `--pull` (d8f08b9), byte for byte. The 16 given cases pass too.
- **Files and the system.** Twelve runs saving one picture at once, a save that fails partway (the old
  file is kept), dangling and looping links, odd file names, closed streams, decimal commas, huge
  numbers and a route with two million comments. Under valgrind, which has no AVX-512, the sample's
  text and picture are the same.
- **Slow falls.** 2,000 routes of 100 m, with weights that nearly balance, each took under 0.2 s.

### More known gaps that could mislead, for the owner to decide
The six above still stand. Again, `;` stands for a new line.

7. **`--spacing` also moves every screw into the climber's line,** though README.md says that one
   thing is changed. Take `top 15; screw 3 left 1; screw 6 right 1; screw 9 left 1; screw 12 right 1;
   screw 15 left 1` with `--spacing 3`, which is the spacing that it already has. The two charts have
   the same lines under their titles, but the second has strikes from 5.17 m of the climb, and not
   5.92 m. A student would credit the spacing. A given case expects the screws in line, but neither
   the text, the help, README.md nor NOTES.md says so. Only the picture's wall shows it.
8. **A belayer who slams into the first screw gets no warning.** Take `top 12; screw 2.5; screw 4.5;
   screw 6; screw 8; screw 10; climber 90; belayer 55`. The rows from 9.50 to 12.00 m all say "ends on
   the rope", with a lift of 1.5 m. In my copy, the fall from 12 m pulls the belayer into that screw
   at 6.5 m/s, which is faster than the landing from a 2 m drop. NOTES.md says that only the climber's
   strikes are listed, but the charts don't say that, or why the lift stops growing.
9. **The worst version can have the gentlest forces in its summary.** `top 8; screw 4` with `--pull 4`
   says `Longest fall 8.0 m. Peaks: 0.0 kN on a screw, 0.0 kN on the climber.` That's an 8 m fall to
   the ground, and as described it's 5.6 kN. The text's legend says that forces leave out any impact.
   The picture has the same summary without that sentence, and only a plot's heading says "from the
   rope".
