import random
import ./any_route
import ./plain
import ./route { Height, Route, Screw, Team }
import ./rope

fn fall_from(feet: Height, screws: [Screw], team: Team) -> Outcome {
  run([Setup.new(Route { top: feet, screws, team }, feet)])[0]
}

fn plain_outcomes(starts: [Setup]) -> List<Outcome> {
  starts.map(start => plain.fall(start) else panic("every real fall stays in range"))
}

test "each lane gives just what the plain simulation does, whatever is beside it" (
  screws: List<Screw>,
  ledges: List<Height>,
  falls: [(Team, Height); 5],
) {
  starts = falls.map(((team, feet)) => Setup.new(Route { top: 100, screws, ledges, team }, feet))
  outcomes = run(starts)
  expect outcomes == plain_outcomes(starts)

  // Nobody falls through a ledge or the ground, or reaches one without a strike.
  for lane, outcome in outcomes {
    expect outcome.length <= starts[lane].drop
    expect (outcome.length == starts[lane].drop) == (outcome.strike_speed is not none)
  }
}

test "a fall on a slack rope is the same as a fall with no screw clipped" {
  free = fall_from(5, [Screw { height: 6.01 }], Team { slack: 0 })
  expect free.strike_speed is some(speed) and F64(speed).is_near((2.0 * 9.81 * 5.0).sqrt(), 0.02)
  expect (free.climber_force, free.screw_force, free.belayer_lift) == (0.0, 0.0, 0.0)
  expect fall_from(5, [Screw { height: 5 }], Team { slack: 3.01 }) == free
}

// A screw at the belayer's harness keeps them from being lifted.
const fixed_belay: List<Screw> = [Screw { height: 1 }, Screw { height: 20 }]

test "with no friction and a fixed belay, the force is the textbook's" {
  stretch: route.StretchPercent = each(5, 32, 50)
  outcome = fall_from(22, fixed_belay, Team { climber: 80, stretch, slack: 0, friction: 0 })

  // It's a fall of 6 m on 22 m of rope, and each body gives like one more.
  weight = 80.0 * 9.81
  stiffness = rope.modulus(F64(stretch) / 100.0) / 24.0
  force = weight + (weight * weight + 2.0 * weight * stiffness * 6.0).sqrt()
  expect F64(outcome.climber_force).is_near(force, force / 1000.0)
  expect F64(outcome.screw_force).is_near(2.0 * force, force / 500.0)
  expect F64(outcome.length).is_near(6.0 + force / stiffness, 0.002)
}

test "a fall like the drop test stretches the rope as its label says" {
  // With the two bodies, this is 10 m of rope, and it falls 17.7 m before it's taut.
  start = Setup.new(
    Route {
      top: 8,
      screws: [Screw { height: 1 }],
      team: Team { climber: 80, slack: 0, friction: 0 },
    },
    8,
  )
  rigging = start.rigging else panic("a screw is clipped")
  outcome = run([
    Setup { ..start, drop: 50.0, rigging: setup.Rigging { ..rigging, start_y: 8.85, reach: 8.85 } },
  ])[0]
  expect outcome.length.is_near(17.7 + 3.2, 0.005)
}

const two_screws: List<Screw> = [Screw { height: 4 }, Screw { height: 20 }]

test "a lighter belayer is lifted further, for a longer and softer fall" {
  light = fall_from(22, two_screws, Team { belayer: 55 })
  heavy = fall_from(22, two_screws, Team { belayer: 100 })
  expect light.belayer_lift > heavy.belayer_lift > 0.0
  expect light.length > heavy.length and light.climber_force < heavy.climber_force
  expect fall_from(22, two_screws, Team { belayer: 20 }).belayer_lift == 3.0
}

test "friction makes a shorter and harder fall" {
  smooth = fall_from(22, two_screws, Team { friction: 0.1 })
  rough = fall_from(22, two_screws, Team { friction: 0.3 })
  expect rough.length < smooth.length and rough.climber_force > smooth.climber_force
}

test "a rope with no slack matches the plain simulation, though rounding may start it taut" {
  climb = Route { top: 9, screws: [Screw { height: 8, offset: 0.37 }], team: Team { slack: 0 } }
  starts = List.filled_by(100, i => Setup.new(climb, route.Meters.units(700 + i)))
  expect run(starts) == plain_outcomes(starts)
}

test "a harder jerk or a landing after the first catch isn't missed" {
  // This belayer is dragged slowly up to the first screw, unless the climber reaches the ledge
  // first.
  climb = Route {
    top: 22,
    screws: [Screw { height: 6 }, Screw { height: 20, offset: each(0, 0.5) }],
    ledges: each([], [14]),
    team: Team { climber: 110, belayer: 50, stretch: 10, slack: 0 },
  }

  starts = List.filled_by(100, i => Setup.new(climb, route.Meters.units(1900 + i)))
  expect run(starts) == plain_outcomes(starts)
}

test "falls that take over each other's lanes match the plain simulation, with or without a swing" (
  team: Team,
  first_screw: route.ScrewHeight,
  offset: route.Offset,
  is_plumb: Bool,
) {
  top_screw = Screw { height: 60, offset: if is_plumb { 0 } else { offset } }
  climb = Route {
    top: 100,
    screws: [Screw { height: first_screw }, top_screw],
    ledges: [45, 66],
    team,
  }

  starts = List.filled_by(200, i => Setup.new(climb, route.Meters.units(5900 + 4 * i)))
  expect run(starts) == plain_outcomes(starts)
}

test "falls from across every range stay within what the proofs cover, and match the plain simulation" (
  seed: u32,
) {
  var rng = random.new(seed)
  starts = List.filled_by(100, _ => {
    climb = any_route.choose(edit rng, highest: 100)
    Setup.new(climb, any_route.between(edit rng, 0.01, climb.top))
  })

  expect run(starts) == plain_outcomes(starts)
}

test "falls on the longest and the shortest rope, at the ends of every range, match the plain simulation" {
  zigzag = List.filled_by(9901, i => Screw {
    height: route.Meters.units(100 + i),
    offset: if i % 2 == 0 { -2 } else { 2 },
  })

  var starts = List<Setup>()
  for ends in 0..32 {
    team = Team {
      climber: if ends & 1 == 0 { 20 } else { 200 },
      belayer: if ends & 2 == 0 { 20 } else { 200 },
      stretch: if ends & 4 == 0 { 5 } else { 50 },
      slack: if ends & 8 == 0 { 0 } else { 10 },
      friction: if ends & 16 == 0 { 0 } else { 0.5 },
    }

    for screws in [zigzag, [Screw { height: 1 }], []] {
      climb = Route { top: 100, screws, team }
      starts += [Setup.new(climb, 0.01), Setup.new(climb, 100)]
    }
  }

  expect run(starts) == plain_outcomes(starts)
}

test "a fall on screws that are a centimeter apart matches the plain simulation" {
  screws = List.filled_by(20, i => Screw {
    height: route.Meters.units(100 + i),
    offset: if i % 2 == 0 { 0 } else { 0.01 },
  })

  starts = [Setup.new(Route { top: 2, screws, team: Team { stretch: 5, friction: 0.5 } }, 2)]
  expect run(starts) == plain_outcomes(starts)
}

test "falls on any crowded screws match the plain simulation" (seed: u32) {
  var rng = random.new(seed)
  starts = List.filled_by(50, _ => {
    climb = any_route.crowded(edit rng)
    last_clip = climb.screws[climb.screws.size - 1].height - 0.99
    highest = if rng.below(2) == 0 { last_clip + 1 } else { 100 }
    Setup.new(climb, any_route.between(edit rng, last_clip, highest))
  })

  expect run(starts) == plain_outcomes(starts)
}

test "falls in which screws pull out match the plain simulation" (seed: u32) {
  var rng = random.new(seed)
  starts = List.filled_by(50, i => {
    described = if i % 2 == 0 {
      any_route.crowded(edit rng)
    } else {
      any_route.choose(edit rng, highest: 100)
    }

    climb = any_route.pulling_out(edit rng, described)
    last = climb.screws.last_where(screw => climb.is_chosen(screw)) else panic("one is chosen")
    screws = climb.screws.filter(screw => screw.height <= last.height)
    feet = any_route.between(edit rng, last.height - 0.99, climb.top)
    Setup.new(Route { ..climb, screws }, feet)
  })

  expect run(starts) == plain_outcomes(starts)
}

test "the proofs cover a climber who's lowered for more than a quarter of an hour" {
  // Friction all but balances these two, so they coast.
  team = Team { climber: 24.22, belayer: 20.06, stretch: 5, slack: 0, friction: 0.06 }
  start = Setup.new(Route { top: 100, screws: [Screw { height: 100 }], team }, 99)
  expect plain.fall(start) is some(outcome) and outcome.length > 90.0
}
