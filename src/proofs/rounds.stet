// A round in any mode keeps a fall on the plain simulation's course.
part of flight

// This many steps into a round, the plain simulation would go on from here to `outcome`.
spec fn Flight.leads_to(
  self,
  start: Setup,
  steps: plain.StepsSinceCheck,
  outcome: Outcome,
) -> Bool {
  not @state.fallen.is_nan() and plain.leads_to(start, @as_plain(steps), outcome)
}

proof fn course_is_ordinary(
  start: Setup,
  fall: Flight,
  steps: plain.StepsSinceCheck,
  outcome: Outcome,
) {
  require fall.comes_from(start), fall.leads_to(start, steps, outcome)
  require is_airborne(fall.given, fall.state), not (fall.state.quiet >= quiet_rounds)
  claim is_ordinary(fall.given, fall.state)
  claim plain.leads_to(start, fall.as_plain(steps).next(start), outcome)

  range_is_ordinary(start, fall, steps)
}

// What a step leaves alone, and the peaks that it keeps.
spec fn keeps_books(before: LaneState, after: LaneState, mode: Mode) -> Bool {
  (a, b) = (before.state, after.state)
  identical(b.quiet, a.quiet)
    and b.peak_fallen >= a.peak_fallen
    and after.step.peak_stretch >= before.step.peak_stretch
    and (if mode.is_plumb { identical((b.x, b.x_speed), (a.x, a.x_speed)) })
    and if mode.is_calm {
      identical((b.peak_tension, b.peak_load_squared), (a.peak_tension, a.peak_load_squared))
    }
}

proof fn steps_keep_books(fall: Flight, count: Size, mode: Mode) {
  require fall.respects_surface()

  spec lane = after_steps(fall.given, fall.state, count, mode)
  claim keeps_books(LaneState { state: fall.state, step: blank_step }, lane, mode)
  claim if not mode.is_calm or lane.state.peak_fallen < fall.given.drop {
    Flight { ..fall, state: lane.state }.respects_surface()
  }

  if count > 0 {
    before = after_steps(fall.given, fall.state, count - 1, mode)
    steps_keep_books(fall, count - 1, mode)
    if not mode.is_calm { landing_ends_the_fall(fall.given, before, mode) }
  }
}

proof fn step_stays_on_course(
  start: Setup,
  given: Given<F32>,
  lane: LaneState,
  steps: plain.StepsSinceCheck,
  mode: Mode,
  outcome: Outcome,
) {
  spec fall = Flight { given, state: lane.state }

  require fall.comes_from(start), fall.leads_to(start, steps, outcome)
  require steps < steps_per_round, not (lane.state.quiet >= quiet_rounds)
  require if mode.is_plumb { not fall.swings() }
  require if mode.is_calm {
    is_airborne(given, lane.state)
      and harmless_stretch(given, lane.state) > 0.0
      and not (stretched(given, lane, mode).step.stretch >= harmless_stretch(given, lane.state))
  }

  spec next = Flight { given, state: after_step(given, lane, mode).state }
  claim next.leads_to(start, steps + 1, outcome)

  if is_airborne(given, lane.state) {
    course_is_ordinary(start, fall, steps, outcome)
    if mode.is_plumb { plumb_step_changes_nothing(given, lane, mode.is_calm) }
    if mode.is_calm { calm_step_changes_nothing(given, lane) }
    full_step_is_plain(start, given, lane, steps)
  } else {
    landing_ends_the_fall(given, lane, mode)
  }
}

proof fn steps_stay_on_course(
  start: Setup,
  fall: Flight,
  count: plain.StepsSinceCheck,
  mode: Mode,
  outcome: Outcome,
) {
  require fall.comes_from(start), fall.leads_to(start, 0, outcome), fall.may_run(mode)

  spec lane = after_steps(fall.given, fall.state, count, mode)

  require if mode.is_calm {
    lane.step.peak_stretch < harmless_stretch(fall.given, fall.state)
      and lane.state.peak_fallen < fall.given.drop
  }

  claim Flight { ..fall, state: lane.state }.leads_to(start, count, outcome)

  if count > 0 {
    before = after_steps(fall.given, fall.state, count - 1, mode)
    steps_keep_books(fall, count - 1, mode)
    steps_stay_on_course(start, fall, count - 1, mode, outcome)
    step_stays_on_course(start, fall.given, before, count - 1, mode, outcome)
  }
}

proof fn settling_stays_on_course(
  start: Setup,
  fall: Flight,
  end: LaneState,
  mode: Mode,
  outcome: Outcome,
) {
  spec last = Flight { ..fall, state: end.state }

  require last.comes_from(start), last.leads_to(start, steps_per_round, outcome)
  require not (end.state.quiet >= quiet_rounds), stands(fall.given, end, mode)

  spec next = Flight { ..fall, state: settled(fall.given, fall.state, end, mode) }
  claim next.leads_to(start, 0, outcome)

  if is_airborne(fall.given, end.state) {
    course_is_ordinary(start, last, steps_per_round, outcome)
    prove identical(next.as_plain(0), last.as_plain(steps_per_round).next(start))
  } else {
    plain.leads_step_by_step(start, last.as_plain(steps_per_round), outcome)
    plain.leads_step_by_step(start, next.as_plain(0), outcome)
  }
}
