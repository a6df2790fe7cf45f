// With no shortcut, the five stages do just what the plain simulation's step does.
part of flight

const full = Mode { is_calm: false, is_plumb: false }

// The same fall as the plain simulation would hold it, this many steps into a round.
spec fn Flight.as_plain(self, steps: plain.StepsSinceCheck) -> plain.Fall {
  plain.Fall {
    x: @state.x,
    x_speed: @state.x_speed,
    fallen: @state.fallen,
    fall_speed: @state.fall_speed,
    lift: @state.lift,
    lift_speed: @state.lift_speed,
    belayer_stretch: @state.stuck_stretch,
    peak: @outcome(),
    steps,
    progress: @state.progress,
    quiet_checks: @state.quiet,
  }
}

spec fn Flight.comes_from(self, start: Setup) -> Bool {
  identical(@given, let_go(start).given) and @respects_surface()
}

spec fn stretch_of(given: Given<F32>, state: State<F32>) -> F32 {
  y = given.start_y - state.fallen
  (state.x * state.x + y * y).sqrt() - given.reach - state.lift
}

spec fn has_real_rope(given: Given<F32>) -> Bool {
  0.1 <= given.climber_stiffness <= 1e7
    and 0.1 <= given.belayer_stiffness <= 2e8
    and 0.00001 <= given.least_share <= given.most_share <= 1.0
    and given.down_x * given.down_x + given.down_y * given.down_y <= 1.00001
}

// What the plain simulation's range means for a lane whose climber hasn't landed.
spec fn is_ordinary(given: Given<F32>, state: State<F32>) -> Bool {
  y = given.start_y - state.fallen
  stretch = stretch_of(given, state)
  is_moderate(given, state)
    and is_airborne(given, state)
    and state.stuck_stretch.abs() <= 1000.0
    and (stretch <= 0.0 or (1e-12 <= stretch <= 600.0 and has_real_rope(given)))
    and (y * y).sqrt() == y.abs()
    and not identical(given.max_lift, -0.0)
    and not identical(state.x, -0.0)
    and not identical(state.x_speed, -0.0)
}

proof fn range_is_ordinary(start: Setup, fall: Flight, steps: plain.StepsSinceCheck) {
  require fall.comes_from(start), is_airborne(fall.given, fall.state)
  require fall.as_plain(steps).is_in_range(start)
  claim is_ordinary(fall.given, fall.state)

  prove F32(1e19).sqrt() > 2e9
  prove fall.state.peak_load_squared <= 1e19
  prove 0.0 <= fall.given.climber_gain <= 1.0 and 0.0 <= fall.given.belayer_gain <= 1.0
  prove is_moderate(fall.given, fall.state)

  y = fall.given.start_y - fall.state.fallen
  distance_is_bounded(fall.state.x, y)
}

proof fn distance_is_bounded(x: F32, y: F32) {
  require x.abs() <= 250.0, y.abs() <= 500.0

  spec distance = (x * x + y * y).sqrt()
  spec inverse = 1.0 / larger(distance, least_distance)
  claim 0.0 <= distance <= 600.0, 0.0 <= inverse <= 1001.0
  claim (x * inverse).abs() <= 1.1, (y * inverse).abs() <= 1.1
  claim (x * inverse) * (x * inverse) + (y * inverse) * (y * inverse) <= 1.00001
}

spec fn is_bounded(step: Step<F32>) -> Bool {
  step.tug.abs() <= 5e11
    and step.hoist.abs() <= 5e11
    and step.out_x.abs() <= 1.1
    and step.out_y.abs() <= 1.1
}

spec fn gives_push(step: Step<F32>, push: plain.Push) -> Bool {
  push.x == step.tug * step.out_x and push.down == step.tug * step.out_y and push.lift == step.hoist
}

spec fn felt(fall: plain.Fall, start: Setup) -> (plain.Fall, plain.Push) {
  var after = fall
  push = after.feel_rope(start)
  (after, push)
}

spec fn moved(fall: plain.Fall, start: Setup, push: plain.Push) -> plain.Fall {
  var after = fall
  after.move(start, push)
  after
}

proof fn forces_are_bounded(given: Given<F32>, lane: LaneState) {
  require is_ordinary(given, lane.state)

  spec step = weighed(given, lane, full).step
  claim is_bounded(step), step.climber_side.abs() <= 2e11, step.belayer_side.abs() <= 2e11
  claim step.recoil.abs() <= 4000.0

  distance_is_bounded(lane.state.x, given.start_y - lane.state.fallen)
  prove step.climber_side.abs() <= 2e11 and step.belayer_side.abs() <= 2e11
  prove step.recoil.abs() <= 4000.0
  prove 0.0 <= larger(larger(step.recoil, 0.0).mul_add(-recoil_loss, 1.0), 0.0) <= 1.1
}

spec fn load_squared(given: Given<F32>, step: Step<F32>) -> F32 {
  x = step.belayer_side * given.down_x + step.climber_side * step.out_x
  y = step.climber_side * step.out_y + step.belayer_side * given.down_y
  x * x + y * y
}

proof fn recoil_is_plain(recoil: F32) {
  require recoil.abs() <= 4000.0

  spec kept = larger(larger(recoil, 0.0).mul_add(-recoil_loss, 1.0), 0.0)
  claim identical(kept, if recoil > 0.0 { max(recoil.mul_add(-0.25, 1.0), 0.0) } else { 1.0 })

  prove F32(0.0).mul_add(-0.25, 1.0) == 1.0
}

proof fn rope_is_plain(
  start: Setup,
  given: Given<F32>,
  lane: LaneState,
  steps: plain.StepsSinceCheck,
) {
  spec fall = Flight { given, state: lane.state }

  require fall.comes_from(start), is_ordinary(given, lane.state)

  spec next = weighed(given, lane, full)
  spec plainly = felt(fall.as_plain(steps), start)
  claim identical(plainly.0, Flight { given, state: next.state }.as_plain(steps))
  claim gives_push(next.step, plainly.1)

  distance_is_bounded(lane.state.x, given.start_y - lane.state.fallen)
  forces_are_bounded(given, lane)
  if stretch_of(given, lane.state) <= 0.0 {
    slack_gives_no_force(given, stretched(given, lane, full), full)
  } else {
    prove start.rigging is not none
    prove identical(max(next.step.distance, 0.001), larger(next.step.distance, least_distance))
    prove 0.0 < next.step.stretch * given.least_share
    prove 0.0 < next.step.stretch * given.most_share
    prove identical(plainly.0.belayer_stretch, next.state.stuck_stretch)
    prove identical(plainly.0.peak.climber_force, next.state.peak_tension)
    prove identical(
      next.state.peak_load_squared,
      larger(load_squared(given, next.step), lane.state.peak_load_squared),
    )
    root_of_larger(load_squared(given, next.step), lane.state.peak_load_squared)
    prove identical(plainly.0.peak.screw_force, next.state.peak_load_squared.sqrt())
    recoil_is_plain(next.step.recoil)
    prove identical(next.step.climber_side * 1.0, next.step.climber_side)
    prove identical(next.step.belayer_side * 1.0, next.step.belayer_side)
    prove identical(plainly.1.lift, next.step.hoist) by { cases next.step.recoil > 0.0 }
    prove identical(plainly.1.x, next.step.tug * next.step.out_x) by {
      cases next.step.recoil > 0.0
    }

    prove identical(plainly.1.down, next.step.tug * next.step.out_y) by {
      cases next.step.recoil > 0.0
    }
  }
}

proof fn moving_is_plain(
  start: Setup,
  given: Given<F32>,
  lane: LaneState,
  steps: plain.StepsSinceCheck,
  push: plain.Push,
) {
  spec fall = Flight { given, state: lane.state }

  require fall.comes_from(start), is_airborne(given, lane.state), is_bounded(lane.step)
  require is_moderate(given, State { ..lane.state, peak_tension: 0.0, peak_load_squared: 0.0 })
  require gives_push(lane.step, push), not identical(lane.state.x_speed, -0.0)

  spec next = after_stage(given, lane, 4, full).state
  spec plainly = moved(fall.as_plain(steps), start, push)
  claim identical(plainly, Flight { given, state: next }.as_plain(steps))
  claim not next.fallen.is_nan()

  zeros_add_alike(lane.state.x_speed, push.x, lane.step.tug * lane.step.out_x)
  zeros_add_alike(gravity * time_step, push.down, lane.step.tug * lane.step.out_y)
  prove identical(plainly.x_speed, next.x_speed)
  prove identical(plainly.fall_speed, next.fall_speed)
  prove next.fallen.abs() <= 1e12
  prove identical(push.lift - gravity * time_step, lane.step.hoist - gravity * time_step)
  prove (lane.state.lift_speed + (lane.step.hoist - gravity * time_step)).mul_add(
    time_step, lane.state.lift,
  ).abs() <= 1e12
  prove identical(plainly.lift, next.lift)
  prove identical(plainly.lift_speed, next.lift_speed)
}

proof fn full_step_is_plain(
  start: Setup,
  given: Given<F32>,
  lane: LaneState,
  steps: plain.StepsSinceCheck,
) {
  spec fall = Flight { given, state: lane.state }

  require fall.comes_from(start), is_ordinary(given, lane.state), steps < steps_per_round

  claim identical(
    Flight { given, state: after_step(given, lane, full).state }.as_plain(steps + 1),
    fall.as_plain(steps).next(start),
  )
  claim not after_step(given, lane, full).state.fallen.is_nan()

  forces_are_bounded(given, lane)
  rope_is_plain(start, given, lane, steps)
  moving_is_plain(
    start,
    given,
    weighed(given, lane, full),
    steps,
    felt(fall.as_plain(steps), start).1,
  )
}
