fn rigging_at_top(screws: [Screw]) -> Rigging {
  Setup.new(Route { top: 12, screws }, 12).rigging else panic("a screw is clipped")
}

test "there's no rope to catch a fall from below the first screw" {
  start = Setup.new(Route { top: 12, screws: [Screw { height: 4 }], ledges: [1] }, 2.5)
  expect start.rigging is none
  expect start.drop == 1.5
}

test "the rope is taut once the climber is as far below the screw as they were above, plus slack" {
  rigging = rigging_at_top([Screw { height: 10 }, Screw { height: 4 }])
  expect rigging.anchor.height == 10
  expect (rigging.start_y, rigging.reach, rigging.max_lift) == (3.0, 3.5, 3.0)
  expect rigging.belayer_share == 1.0
}

test "a zigzag keeps tension from the belayer" {
  // The rope bends by 45 degrees at the first screw, and by 90 at the second.
  rigging =
    rigging_at_top([Screw { height: 4 }, Screw { height: 5, offset: 1 }, Screw { height: 6 }])
  expect F64(rigging.belayer_share).is_near((-0.2 * 0.75 * pi).exp(), 1e-6)
  expect rigging.down_x.is_near(0.7071, 1e-4) and rigging.down_y.is_near(-0.7071, 1e-4)
}

// The strands from 4 m up are 2.5 m, 5 m and 2.5 m long, and 2.5 m more reach a harness at 12.5 m.
const bends: List<Screw> = [
  Screw { height: 4 },
  Screw { height: 5.5, offset: 2 },
  Screw { height: 8.5, offset: -2 },
  Screw { height: 10 },
  Screw { height: 12.51 },
]

fn rigging_with(pull_out: route.PullOut?) -> Rigging? {
  Setup.new(
    Route { top: 13, screws: bends, team: route.Team { slack: 10 }, pull_out },
    11.5,
  ).rigging
}

test "chosen screws pull out down to an unchosen one, and their rope becomes slack" {
  (pull_out, height, reach): (route.PullOut, route.Meters, F32) = each(
    (:top, 8.5, 15.0),
    (:at([10]), 8.5, 15.0),
    (:at([4, 8.5, 10]), 5.5, 20.0),
    (:at([5.5, 8.5, 10]), 4, 22.5),
  )
  rigging = rigging_with(pull_out) else panic("a screw is left")
  expect rigging.anchor.height == height and rigging.reach == reach
  expect (rigging.start_x, rigging.start_y) == (F32(-rigging.anchor.offset), F32(12.5 - height))
}

test "chosen screws below the one that catches stay in, and bend the rope" {
  expect rigging_with(:at([4, 5.5, 8.5, 12.51])) == rigging_with(none)
  expect rigging_with(:at([4, 5.5, 10])) == rigging_with(:top)
}

test "when every clipped screw pulls out, the next one up doesn't take their place" {
  expect rigging_with(:at([4, 5.5, 8.5, 10])) is none
}
