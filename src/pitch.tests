import random
import ./any_route

test "a fall is set up just as the plain way does it" (climb: Route, feet: Height) {
  prepared = Pitch.new(climb)

  // The heights at which something changes.
  edges = climb.screws.map(screw => route.Meters(screw.height - 1))
    + climb.ledges.map(ledge => route.Meters(ledge))
  for edge in edges + [feet] {
    for near in [edge - 0.01, edge, edge + 0.01] {
      height = Height.of(near) else continue
      expect prepared.setup(height) == Setup.new(climb, height)
      expect prepared.surface_below(height) == climb.surface_below(height)
    }
  }
}

test "a fall in which screws pull out is set up just as the plain way does it" (seed: u32) {
  var rng = random.new(seed)
  described = any_route.choose(edit rng, highest: 12)
  climb = any_route.pulling_out(edit rng, described)
  prepared = Pitch.new(climb)
  for centimeters in 1..=climb.top.units {
    feet = route.Meters.units(centimeters)
    expect prepared.setup(feet) == Setup.new(climb, feet)
  }
}
