const sample = Rope.new(3000.0, 1000.0, grip: 1.5)

test "a rope that slides toward the climber is tighter on their side" {
  pull = sample.pull(1.0, if_stuck: 0.0)
  expect pull.climber_side.is_near(1000.0, 0.01)
  expect pull.belayer_side.is_near(1000.0 / 1.5, 0.01)
}

test "a rope that slides back is tighter on the belayer's side" {
  pull = sample.pull(1.0, if_stuck: 2.0)
  expect pull.belayer_side.is_near(pull.climber_side * 1.5, 0.01)
}

test "friction stops the rope while the two sides are nearly as tight" {
  expect sample.pull(1.0, if_stuck: 0.75)
    == Pull { climber_side: 750.0, belayer_side: 750.0, belayer_stretch: 0.75 }
}

test "a rope pulls just when it's stretched, and never pushes" (stretch_mm: i16, stuck_mm: i16) {
  pull = sample.pull(F32(stretch_mm) / 1000.0, F32(stuck_mm) / 1000.0)
  for tension in [pull.climber_side, pull.belayer_side] {
    expect if stretch_mm > 0 { tension > 0.0 } else { tension == 0.0 }
  }
}
