// Routes from across every range that a route file allows. Generated values lean toward small
// numbers, and so seldom put a screw near the climber.
import random { Rng }
import ./route { Meters, PullOut, Route, Screw, Team }

// Each end of the range comes up one time in six.
pub fn between(edit rng: Rng, low: Meters, high: Meters) -> Meters {
  match rng.below(6) {
    0 => low
    1 => high
    else => low + Meters.units(rng.below((high - low).units + 1))
  }
}

fn amount(edit rng: Rng, low: Meters, high: Meters) -> route.Amount {
  route.Amount.units(between(edit rng, low, high).units)
}

// Returns up to `most` different heights, from the lowest up.
fn heights(edit rng: Rng, most: Size, low: Meters, high: Meters) -> List<Meters> {
  var chosen = List.filled_by(most, _ => between(edit rng, low, high)).sorted()
  chosen.dedup()
  chosen
}

// A dense zigzag of screws, where the strand that does the stretching can be a centimeter long.
pub fn crowded(edit rng: Rng) -> Route {
  first = between(edit rng, 1, 95)
  gap = between(edit rng, 0.01, 0.05)
  width = between(edit rng, 0.01, if rng.below(2) == 0 { 0.05 } else { 2 })
  screws = List.filled_by(1 + rng.below(100), i => Screw {
    height: first + gap * i,
    offset: if i % 2 == 0 { 0 } else { width },
  })

  Route { top: 100, screws, team: choose(edit rng, highest: 100).team }
}

pub fn choose(edit rng: Rng, highest: Meters) -> Route {
  top = between(edit rng, 1, if rng.below(2) == 0 { min(highest, 12) } else { highest })
  widths: List<Meters> = [0, 0.5, 2]
  width = widths[rng.below(3)]
  screws = heights(edit rng, 1 + rng.below(8), 1, top)
    .map(height => Screw { height, offset: between(edit rng, -width, width) })
  ledges = heights(edit rng, rng.below(3), 0.01, top).map(height => route.Height(height))
  team = Team {
    climber: amount(edit rng, 20, 200),
    belayer: amount(edit rng, 20, 200),
    stretch: amount(edit rng, 5, 50),
    slack: between(edit rng, 0, if rng.below(2) == 0 { 1 } else { 10 }),
    friction: amount(edit rng, 0, 0.5),
  }

  Route { top, screws, ledges, team }
}

// Returns the route with some of its screws chosen to pull out. They're often next to each other.
pub fn pulling_out(edit rng: Rng, climb: Route) -> Route {
  if rng.below(4) == 0 { return Route { ..climb, pull_out: :top } }

  nearby = climb.screws[rng.below(climb.screws.size)..].first_items(4 + rng.below(2))
  var chosen = nearby.map(screw => Meters(screw.height))
  count = 1 + rng.below(4)
  while chosen.size > count { _ = chosen.remove(rng.below(chosen.size)) }
  Route { ..climb, pull_out: PullOut.at(chosen) }
}

// Writes the route as a route file.
pub fn as_file(climb: Route) -> Text {
  route.Team { climber, belayer, stretch, slack, friction } = climb.team
  var text = "climber {climber}\nbelayer {belayer}\nstretch {stretch}\nslack {slack}\n"
  for screw in reverse climb.screws {
    side = if screw.offset < 0 { "left" } else { "right" }
    text.add("screw {screw.height} {side} {screw.offset.abs()}\n")
  }

  for ledge in reverse climb.ledges { text.add("ledge {ledge}\n") }
  text + "friction {friction}\ntop {climb.top}\n"
}
