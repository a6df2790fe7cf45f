# Notes

## Rules that must always hold
1. A slack rope never pulls.
2. Only a screw that's already clipped, and that doesn't pull out, can catch a fall.
3. Every list of strikes matches the plain simulation, including the lists of falls that strike only
   because a screw pulls out. Each screw's line agrees with pulling that screw alone.
4. Nobody falls through a ledge or the ground.
5. The chart never hides a strike, however short the stretch of the climb.
6. The report never calls a placement safe or claims that the ice will hold.
7. A fall keeps its ending, length, forces and lift under any `--zoom`, under a `--pull` that doesn't
   choose its highest clipped screw, and under a `--spacing` that gives the route's own screw heights.
8. Saving a picture never destroys a file that has something else in it.

## Other rules that a user would notice
- Lines may come in any order. A setting that's given twice is refused, and so are two screws or two
  ledges at one height, and any above the top.
- A line, and its comment, end at any of Unicode's line breaks, such as a lone carriage return.
- A climber whose feet are level with a ledge falls off it, and not onto it.
- Reaching a ledge or the ground is a strike at any speed, and ends the fall. Only the climber
  strikes: no ledge stops the belayer.
- A fall's three quiet seconds start again when the two people get 1 mm further between them, or
  0.05% of the stretch on the belayer's side if that's more.
- With no strike to show, a summary says `Strikes reach 0.0 m/s.` A screw with no falls of its own
  shows zeros in `--screws`.
- A lift's `*` goes by the exact lift, so `1.5` can be just short of `*1.5`. A first screw at 1 m gives
  no mark, and one at 1.01 m can give `*0.0`. A belayer who would get there only after the climber's
  strike isn't marked.
- No text from the route file appears in a chart, and nothing in the picture is green.
- The text fits in 80 columns, except that a screw's line can take 82 if its fall is a full 100 m.
- `--spacing` rounds a screw to the nearest centimeter aside, with halves away from the climber. At or
  beyond the lowest or highest described screw, it takes that screw's side and distance. If none is
  described, they're in the climber's line.
- `--pull` compares heights as numbers, so `9,9.00` gives one twice.
- A row that has several screws shows `x` if any of them is chosen.
- `--zoom` takes up to two decimals. If it's given twice, only the last is checked and used.
- A zoomed chart's rows are spaced as for a climb M high. A stretch of strikes that crosses M is
  listed whole, but its shading ends at M and has the top speed of the falls shown.
- `--svg` looks at a file just before it draws the picture, so it misses what another program puts
  there after that. A file that it can't read is left alone, unless it's empty.
- `--svg /dev/stdout` adds to that stream, even if it goes to a file with something in it. So do
  /dev/stderr, /dev/fd/1 and /dev/fd/2. Any other name for that file is refused.
