test "a screw is clipped once the harness is level with it" {
  route = Route { top: 10, screws: [Screw { height: 5 }, Screw { height: 3 }] }
  expect route.clipped_screws(1.99).is_empty()
  expect route.clipped_screws(2) == [Screw { height: 3 }]
  expect route.clipped_screws(3.99) == [Screw { height: 3 }]
  expect route.clipped_screws(4) == [Screw { height: 3 }, Screw { height: 5 }]
}

test "a climber falls toward the nearest surface below their feet" {
  route = Route { top: 10, ledges: [7, 4, 4] }
  expect route.surface_below(0.01) == :ground
  expect route.surface_below(4) == :ground
  expect route.surface_below(4.01) == :ledge(4)
  expect route.surface_below(10) == :ledge(7)
}

test "every length on a route converts to the nearest float" {
  for centimeters in 0..=10_100 {
    length = Meters.units(centimeters)
    expect (to_f32(length), to_f64(length)) == (F32(length), F64(length))
  }
}
