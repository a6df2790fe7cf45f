# Notes

## Open questions
- **Which figure is "rope stretch"?** A rope's label gives two. We take the dynamic elongation
  (about 30%), since it's measured in a fall, and not the static one (about 8%).
- **When is a screw clipped?** We say once the harness is level with it, since ice screws are placed
  at the hip. Pulling up rope to clip overhead can be shown as extra slack.
- **What shape is a route?** We take one vertical pitch, belayed from the ground, with ledges that
  span its whole width. Screws may be left or right of the climber's line.
- **How long is a fall watched?** We stop after three quiet seconds, which can miss a late strike.
  After a wide swing with almost no friction, the climber can get 0.6 m lower, and the force can be
  several times higher. A very long, soft rope's next bounce can lift the belayer meters further.
  Twelve quiet seconds would catch most of those, and make every run 2.5 times slower. No limit
  catches them all, since the model's swings hardly die down.
- **Should the rope stick at the lower clips?** Ours only sticks at the top one. That's right for the
  first catch, but on a sharp zigzag a rebound can be half a meter longer than we show, so a strike
  can be missed there too. The alternative is a spring between each two clips, which is much slower.

## Rules that must always hold
1. A slack rope never pulls.
2. Only screws already clipped can catch a fall.
3. The list of falls that strike a ledge or the ground matches a plain simulation.
4. Nobody falls through a ledge or the ground.
5. The chart never hides a strike, however short the stretch of the climb.
6. The report never calls a placement safe or claims that the ice will hold.

## Other rules that a user would notice
- A climber whose feet are level with a ledge falls off it, and not onto it.
- Reaching a ledge or the ground is a strike at any speed, and ends the fall. So a strike shows 0 kN
  if the rope never came taut. Its speed is the downward one, and leaves out any swing.
- Only the climber's strikes are listed. The belayer is stopped by the first screw, and by no ledge.
- A fall is over once three seconds pass with the climber no lower and the belayer no higher, by
  1 mm between them, or by 0.05% of the stretch on the belayer's side if that's more.
- Lines may come in any order. A setting that's given twice is refused, and so are two screws or two
  ledges at one height, and any above the top.
- A line, and its comment, end at any of Unicode's line breaks, such as a lone carriage return.
- No text from the route file appears in a chart, and nothing in the picture is green.
- `--svg` replaces an existing file, unless it holds just the route that was read.
