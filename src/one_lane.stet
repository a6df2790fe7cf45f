// What one lane does, with the other lanes and the pipeline left out. The rules of a fall are
// claimed here.
part of flight

// The lane after the first two stages.
spec fn stretched(given: Given<F32>, lane: LaneState, mode: Mode) -> LaneState {
  after_stage(given, after_stage(given, lane, 0, mode), 1, mode)
}

// The lane after all but the last.
spec fn weighed(given: Given<F32>, lane: LaneState, mode: Mode) -> LaneState {
  after_stage(given, after_stage(given, stretched(given, lane, mode), 2, mode), 3, mode)
}

pub spec fn after_step(given: Given<F32>, lane: LaneState, mode: Mode) -> LaneState {
  after_stage(given, weighed(given, lane, mode), 4, mode)
}

pub spec fn after_steps(given: Given<F32>, state: State<F32>, count: Int, mode: Mode) -> LaneState {
  if count <= 0 { return LaneState { state, step: blank_step } }
  after_step(given, after_steps(given, state, count - 1, mode), mode)
}

pub spec fn Flight.after_round(self, mode: Mode) -> Flight {
  last = after_steps(@given, @state, steps_per_round, mode)
  Flight { ..self, state: settled(@given, @state, last, mode) }
}

// No number is anywhere near overflowing.
spec fn is_moderate(given: Given<F32>, state: State<F32>) -> Bool {
  0.0 <= given.climber_gain <= 1.0
    and 0.0 <= given.belayer_gain <= 1.0
    and given.start_y.abs() <= 250.0
    and 0.0 <= given.reach
    and 0.0 <= given.max_lift <= 1000.0
    and given.down_x.abs() <= 1.0
    and given.down_y.abs() <= 1.0
    and state.x.abs() <= 250.0
    and state.fallen.abs() <= 250.0
    and 0.0 <= state.lift <= 1000.0
    and state.x_speed.abs() <= 1000.0
    and state.fall_speed.abs() <= 1000.0
    and state.lift_speed.abs() <= 1000.0
    and 0.0 <= state.peak_tension <= 1e9
    and 0.0 <= state.peak_load_squared <= 1e19
}

// There's a millimeter or more of spare rope, by Pythagoras and not by the step's own arithmetic.
spec fn has_slack(given: Given<F32>, state: State<F32>) -> Bool {
  (x, y) = (F64(state.x), F64(given.start_y) - F64(state.fallen))
  (x * x + y * y).sqrt() + 0.001 <= F64(given.reach) + F64(state.lift)
}

// Only gravity acted on the two people, unless the ground or the first screw stopped the belayer,
// and no force was recorded.
spec fn moved_freely(given: Given<F32>, before: State<F32>, after: State<F32>) -> Bool {
  is_stopped = after.lift_speed == 0.0 and (after.lift == 0.0 or after.lift == given.max_lift)
  after.fall_speed == before.fall_speed + 9.81 / 1024.0
    and after.x_speed == before.x_speed
    and (after.lift_speed == before.lift_speed + -9.81 / 1024.0 or is_stopped)
    and after.peak_tension == before.peak_tension
    and after.peak_load_squared == before.peak_load_squared
}

// A slack rope never pulls on either person, or on the screw, in any mode.
pub proof fn slack_rope_never_pulls(given: Given<F32>, lane: LaneState, mode: Mode) {
  require is_moderate(given, lane.state), is_airborne(given, lane.state)

  spec next = after_step(given, lane, mode)

  claim if has_slack(given, lane.state) { next.step.stretch <= 0.0 }
  claim if next.step.stretch <= 0.0 { moved_freely(given, lane.state, next.state) }

  slack_is_measured(given, lane, mode)
  if next.step.stretch <= 0.0 {
    slack_gives_no_force(given, stretched(given, lane, mode), mode)
    no_force_leaves_gravity(given, weighed(given, lane, mode), mode)
  }
}

// The climber has never been past the surface without landing, and landed while moving down.
pub spec fn Flight.respects_surface(self) -> Bool {
  @given.drop > 0.0
    and @state.peak_fallen >= 0.0
    and @state.peak_tension >= 0.0
    and @state.peak_load_squared >= 0.0
    and (if @state.fallen < @given.drop { @state.peak_fallen < @given.drop })
    and if @state.fallen >= @given.drop {
      @state.peak_fallen >= @given.drop and @state.fall_speed > 0.0
    }
}

// A fall stops at the ledge or the ground: once the climber is there, nothing that's reported
// changes, though the lane runs on to the end of its round.
pub proof fn landing_ends_the_fall(given: Given<F32>, lane: LaneState, mode: Mode) {
  spec before = Flight { given, state: lane.state }
  spec after = Flight { given, state: after_step(given, lane, mode).state }

  require before.respects_surface(), not mode.is_calm

  claim after.respects_surface()
  claim if lane.state.fallen >= given.drop {
    after.state.fallen >= given.drop and identical(after.outcome(), before.outcome())
  }
}

// The fall began at `start`, and is headed for the outcome that the plain simulation gives that.
pub spec fn Flight.is_on_course(self, start: Setup) -> Bool {
  opaque

  @comes_from(start) and if plain.fall(start) is some(outcome) { @leads_to(start, 0, outcome) }
}

pub spec fn Flight.may_run(self, mode: Mode) -> Bool {
  not @is_over() and not (mode.is_plumb and @swings())
}

// No round, with or without its shortcuts, changes how a fall will end.
pub proof fn round_stays_on_course(start: Setup, fall: Flight, mode: Mode) {
  require fall.is_on_course(start), fall.may_run(mode)
  claim fall.after_round(mode).is_on_course(start)

  end = after_steps(fall.given, fall.state, steps_per_round, mode)
  steps_keep_books(fall, steps_per_round, mode)
  if plain.fall(start) is some(outcome) {
    if stands(fall.given, end, mode) {
      steps_stay_on_course(start, fall, steps_per_round, mode, outcome)
      settling_stays_on_course(start, fall, end, mode, outcome)
    }
  }
}
