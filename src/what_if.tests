import random
import ./any_route
import ./chart { Chart }
import ./report { Report }
import ./survey { Survey }

fn spaced(climb: Route, gap: Spacing) -> Route { Change.spacing(gap).apply(climb) }

const wall = spaced(Route { top: 12 }, 3)

fn chart_with(change: Change) -> Chart { Report.new(wall, [change]).charts[1] }

test "even spacing counts from the ground, and stops at the top" {
  expect spaced(Route { top: 7.5 }, 2.5).screws.map(screw => "{screw.height}")
    == ["2.50", "5.00", "7.50"]
  expect spaced(Route { top: 7.49 }, 2.5).screws.size == 2
  expect spaced(Route { top: 2 }, 2.5).screws.is_empty()
}

test "wider spacing, more slack and more stretch each put the ground in reach for longer" {
  (less, more): (Change, Change) =
    each((:spacing(2), :spacing(4)), (:slack(0), :slack(1.5)), (:stretch(10), :stretch(40)))
  expect chart_with(less).strike_length() < chart_with(more).strike_length()
}

test "a stiffer rope pulls harder on the climber and the screw" {
  stiff = chart_with(:stretch(10)).worst()
  soft = chart_with(:stretch(40)).worst()
  expect stiff.climber_force > soft.climber_force and stiff.screw_force > soft.screw_force
}

test "a zigzag has the same strikes with the spacing that it has already" {
  screws = List.filled_by(5, i => Screw {
    height: Meters(3) * (i + 1),
    offset: if i % 2 == 0 { -1 } else { 1 },
  })

  zigzag = Route { top: 15, screws }
  expect Report.new(zigzag, [:spacing(3)]).charts.all(shown => shown.strike_length() == 5.92)
}

test "asking for what a route has already gives the same falls" (seed: u32) {
  var rng = random.new(seed)
  drawn = any_route.choose(edit rng, highest: 8)
  gap: Spacing = any_route.between(edit rng, 1, drawn.top)
  var screws = spaced(drawn, gap).screws
  for edit screw in screws { screw.offset = any_route.between(edit rng, -2, 2) }
  rng.shuffle(edit screws)

  climb = Route { ..drawn, screws }
  falls = Survey.new(climb).falls()
  changes: List<Change> = [:spacing(gap), :slack(climb.team.slack), :stretch(climb.team.stretch)]
  for change in changes { expect Survey.new(change.apply(climb)).falls() == falls }
}

// Tries every centimeter aside, and takes the nearest to the line. Of two, it takes the outer one.
fn nearest_to_line(low: Screw, high: Screw, height: Meters) -> Meters {
  (across, up) = ((high.offset - low.offset).units, (high.height - low.height).units)
  List.filled_by(401, i => Meters.units(i - 200)).min_by(offset => {
    miss = (offset - low.offset).units * up - (height - low.height).units * across
    (miss.abs(), -offset.abs())
  }) else panic("there are choices")
}

test "each new screw is on the line through the described ones" (seed: u32) {
  var rng = random.new(seed), climb = any_route.choose(edit rng, highest: 30)
  rng.shuffle(edit climb.screws)
  for screw in spaced(climb, any_route.between(edit rng, 1, 3)).screws {
    below = climb.screws.filter(other => other.height <= screw.height).max()
    above = climb.screws.filter(other => other.height > screw.height).min()
    expect screw.offset == match (below, above) {
      (some(low), some(high)) => nearest_to_line(low, high, screw.height)
      (some(end), none) | (none, some(end)) => end.offset
      (none, none) => panic("a screw is described")
    }
  }
}

test "half a centimeter is rounded away from the climber, whichever way the line leans" {
  (low, high, middle): (route.Offset, route.Offset, route.Offset) =
    each((0, 0.01, 0.01), (0.01, 0, 0.01), (0.6, -0.35, 0.13), (-0.35, 0.6, 0.13), (-2, 2, 0))
  side = each(-1, 1)
  screws: List<Screw> = [
    Screw { height: 2, offset: low * side },
    Screw { height: 4, offset: high * side },
  ]
  expect spaced(Route { top: 5, screws }, 1).screws.map(screw => screw.offset * side)
    == [low, low, middle, high, high]
}

test "if no screw is described, the new ones are in the climber's line" {
  expect wall.screws.map(screw => screw.offset) == [0, 0, 0, 0]
}
