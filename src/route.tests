test "a screw is clipped once the harness is level with it" {
  route = Route { top: 10, screws: [Screw { height: 5 }, Screw { height: 3 }] }
  expect route.clipped_screws(1.99).is_empty()
  expect route.clipped_screws(2) == [Screw { height: 3 }]
  expect route.clipped_screws(3.99) == [Screw { height: 3 }]
  expect route.clipped_screws(4) == [Screw { height: 3 }, Screw { height: 5 }]
}

test "a climber falls toward the nearest surface below their feet" {
  route = Route { top: 10, ledges: [7, 4, 4] }
  expect route.surface_below(0.01) == :ground
  expect route.surface_below(4) == :ground
  expect route.surface_below(4.01) == :ledge(4)
  expect route.surface_below(10) == :ledge(7)
}
