fn rigging_at_top(screws: [Screw]) -> Rigging {
  Setup.new(Route { top: 12, screws }, 12).rigging else panic("a screw is clipped")
}

test "there's no rope to catch a fall from below the first screw" {
  start = Setup.new(Route { top: 12, screws: [Screw { height: 4 }], ledges: [1] }, 2.5)
  expect start.rigging is none
  expect start.drop == 1.5
}

test "the rope is taut once the climber is as far below the screw as they were above, plus slack" {
  rigging = rigging_at_top([Screw { height: 10 }, Screw { height: 4 }])
  expect rigging.anchor.height == 10
  expect (rigging.start_y, rigging.reach, rigging.max_lift) == (3.0, 3.5, 3.0)
  expect rigging.belayer_share == 1.0
}

test "a zigzag keeps tension from the belayer" {
  // The rope bends by 45 degrees at the first screw, and by 90 at the second.
  rigging =
    rigging_at_top([Screw { height: 4 }, Screw { height: 5, offset: 1 }, Screw { height: 6 }])
  expect F64(rigging.belayer_share).is_near((-0.2 * 0.75 * pi).exp(), 1e-6)
  expect rigging.down_x.is_near(0.7071, 1e-4) and rigging.down_y.is_near(-0.7071, 1e-4)
}
