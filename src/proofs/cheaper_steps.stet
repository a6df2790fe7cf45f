// The two cheaper steps, with no swing and with no watch on the forces, change nothing.
part of flight

pub proof fn plumb_step_changes_nothing(given: Given<F32>, lane: LaneState, is_calm: Bool) {
  require is_ordinary(given, lane.state), not Flight { given, state: lane.state }.swings()

  spec plumb = Mode { is_calm, is_plumb: true }
  spec swinging = Mode { is_calm, is_plumb: false }
  claim identical(after_step(given, lane, plumb).state, after_step(given, lane, swinging).state)
  claim identical(stretched(given, lane, plumb), stretched(given, lane, swinging))

  y = given.start_y - lane.state.fallen
  prove identical(lane.state.x, 0.0) and identical(lane.state.x_speed, 0.0)
  distance_is_bounded(lane.state.x, y)
  plumb_distance(y)
  prove identical(stretched(given, lane, plumb), stretched(given, lane, swinging))
  forces_are_bounded(given, lane)
  (a, b) = (weighed(given, lane, plumb), weighed(given, lane, swinging))
  prove b.step.out_x == 0.0
  prove is_bounded(b.step)
    and b.step.climber_side.abs() <= 2e11
    and b.step.belayer_side.abs() <= 2e11
  plumb_forces(given, stretched(given, lane, swinging), is_calm)
  plumb_motion(given, a, b, is_calm)
}

proof fn plumb_distance(y: F32) {
  require (y * y).sqrt() == y.abs(), y.abs() <= 500.0
  claim identical((F32(0.0) * 0.0 + y * y).sqrt(), y.abs())

  if y == 0.0 { prove identical(F32(0.0).sqrt(), 0.0) }
}

proof fn plumb_forces(given: Given<F32>, lane: LaneState, is_calm: Bool) {
  spec plumb = Mode { is_calm, is_plumb: true }
  spec swinging = Mode { is_calm, is_plumb: false }
  spec a = after_stage(given, after_stage(given, lane, 2, plumb), 3, plumb)
  spec b = after_stage(given, after_stage(given, lane, 2, swinging), 3, swinging)

  require is_moderate(given, lane.state), lane.state.x_speed == 0.0, b.step.out_x == 0.0
  require b.step.out_y.abs() <= 1.1,
    b.step.climber_side.abs() <= 2e11,
    b.step.belayer_side.abs() <= 2e11

  claim identical(a.state, b.state), pushes_alike(a.step, b.step)

  prove a.step.recoil == b.step.recoil
}

spec fn pushes_alike(a: Step<F32>, b: Step<F32>) -> Bool {
  identical(a.tug, b.tug) and identical(a.hoist, b.hoist) and identical(a.out_y, b.out_y)
}

proof fn plumb_motion(given: Given<F32>, a: LaneState, b: LaneState, is_calm: Bool) {
  require identical(a.state, b.state), pushes_alike(a.step, b.step), is_bounded(b.step)
  require identical(b.state.x, 0.0), identical(b.state.x_speed, 0.0), b.step.out_x == 0.0
  claim identical(
    after_stage(given, a, 4, Mode { is_calm, is_plumb: true }).state,
    after_stage(given, b, 4, Mode { is_calm, is_plumb: false }).state,
  )

  zeros_add_alike(0.0, b.step.tug * b.step.out_x, 0.0)
  prove identical(F32(0.0).mul_add(time_step, 0.0), 0.0)
}

// Below `harmless_stretch`, neither force can pass its peak so far.
pub proof fn calm_step_changes_nothing(given: Given<F32>, lane: LaneState) {
  require is_ordinary(given, lane.state)
  require stretch_of(given, lane.state) < harmless_stretch(given, lane.state)

  spec calm = Mode { is_calm: true, is_plumb: false }
  claim identical(after_step(given, lane, calm).state, after_step(given, lane, full).state)

  step = weighed(given, lane, full).step
  distance_is_bounded(lane.state.x, given.start_y - lane.state.fallen)
  if step.stretch <= 0.0 {
    slack_gives_no_force(given, stretched(given, lane, full), full)
  } else {
    products_keep_order(step.stretch, given.least_share, given.most_share)
    pull_is_harmless(given, lane.state, step, weighed(given, lane, full).state.stuck_stretch)
  }
}

proof fn pull_is_harmless(given: Given<F32>, state: State<F32>, step: Step<F32>, lower: F32) {
  require is_moderate(given, state), is_shared_out(given, step.stretch, lower)
  require step.stretch < harmless_stretch(given, state)
  require identical(step.climber_side, (step.stretch - lower) * given.climber_stiffness)
  require identical(step.belayer_side, lower * given.belayer_stiffness)
  require is_direction(step.out_x, step.out_y)
  claim step.climber_side <= state.peak_tension
  claim load_squared(given, step) <= state.peak_load_squared

  rates_are_bounded(given)
  prove step.stretch < 0.9999 * (state.peak_tension / tension_rate(given))
  prove step.stretch < 0.9999 * (state.peak_load_squared.sqrt() / load_rate(given))
  tension_stays_under(given, step.stretch, lower, state.peak_tension)
  sides_are_bounded(given, step.stretch, lower)
  sides_add_up(given, step.stretch, lower)
  triangle(step.climber_side, step.out_x, step.out_y, step.belayer_side, given.down_x, given.down_y)
  load_stays_under(
    step.stretch,
    load_rate(given),
    step.climber_side + step.belayer_side,
    load_squared(given, step),
    state.peak_load_squared,
  )
}

// `lower` is the part of the stretch that's on the belayer's side.
spec fn is_shared_out(given: Given<F32>, stretch: F32, lower: F32) -> Bool {
  has_real_rope(given)
    and 1e-12 <= stretch <= 600.0
    and stretch * given.least_share <= lower <= stretch * given.most_share
}

proof fn rates_are_bounded(given: Given<F32>) {
  require has_real_rope(given)
  claim 1e-7 <= tension_rate(given) <= 3e8, 1e-7 <= load_rate(given) <= 3e8
}

proof fn tension_stays_under(given: Given<F32>, stretch: F32, lower: F32, peak: F32) {
  require is_shared_out(given, stretch, lower), 0.0 <= peak <= 1e9
  require stretch < 0.9999 * (peak / tension_rate(given))
  claim (stretch - lower) * given.climber_stiffness <= peak
}

proof fn sides_are_bounded(given: Given<F32>, stretch: F32, lower: F32) {
  require is_shared_out(given, stretch, lower)

  spec above = (stretch - lower) * given.climber_stiffness
  spec below = lower * given.belayer_stiffness
  claim 0.0 <= above <= 2e11, 0.0 <= below <= 2e11, 5e-14 <= above + below <= 3e11

  share_is_no_larger(stretch, given.most_share)
}

proof fn sides_add_up(given: Given<F32>, stretch: F32, lower: F32) {
  require is_shared_out(given, stretch, lower)

  spec sum = (stretch - lower) * given.climber_stiffness + lower * given.belayer_stiffness
  claim sum <= 1.00001 * (stretch * load_rate(given))

  if given.climber_stiffness >= given.belayer_stiffness {
    prove sum <= 1.00001 * (stretch * both_sides_rate(given, given.least_share))
  } else {
    prove sum <= 1.00001 * (stretch * both_sides_rate(given, given.most_share))
  }
}

proof fn load_stays_under(stretch: F32, rate: F32, sum: F32, square: F32, peak: F32) {
  require 1e-12 <= stretch <= 600.0, 1e-7 <= rate <= 3e8, 5e-14 <= sum <= 3e11, 0.0 <= peak <= 1e19
  require sum <= 1.00001 * (stretch * rate), stretch < 0.9999 * (peak.sqrt() / rate)
  require square <= 1.00003 * (sum * sum) + 1e-32
  claim square <= peak

  prove sum <= 0.99992 * peak.sqrt()
}
