fn fall_above_ledge(length: F32, strike_speed: F32?, force: F32) -> Fall {
  outcome = Outcome {
    length,
    strike_speed,
    climber_force: force,
    screw_force: 2.0 * force,
    belayer_lift: length / 2.0,
  }

  Fall { feet: 10, below: :ledge(6), outcome }
}

test "the worst of each measure can come from a different fall" {
  hard = fall_above_ledge(3.0, none, 900.0)
  near = fall_above_ledge(3.01, none, 500.0)
  strike = fall_above_ledge(4.0, 1.5, 100.0)
  expect worst([hard]).ending == :on_rope
  expect worst([hard, near]).ending == :near_miss
  expect worst([hard, strike, near]) == Worst {
    ending: :ledge_strike,
    length: 4.0,
    climber_force: 900.0,
    screw_force: 1800.0,
    belayer_lift: 2.0,
  }
}
