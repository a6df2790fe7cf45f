test "a fall is set up just as the plain way does it" (climb: Route, feet: Height) {
  prepared = Pitch.new(climb)

  // The heights at which something changes.
  edges = climb.screws.map(screw => route.Meters(screw.height - 1))
    + climb.ledges.map(ledge => route.Meters(ledge))
  for edge in edges + [feet] {
    for near in [edge - 0.01, edge, edge + 0.01] {
      height = Height.of(near) else continue
      expect prepared.setup(height) == Setup.new(climb, height)
      expect prepared.surface_below(height) == climb.surface_below(height)
    }
  }
}
