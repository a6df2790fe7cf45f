// The table of free fall skips only rounds that the lanes would have run in just the same way.
part of flight

spec fn FreeFall.after(self, steps: Int) -> FreeFall {
  if steps <= 0 { return self }
  before = @after(steps - 1)
  speed = before.speed + gravity * time_step
  FreeFall { fallen: before.fallen + speed * time_step, speed }
}

spec fn FreeFall.is_downward(self) -> Bool { @fallen >= 0.0 and @speed >= 0.0 }

spec fn free_fall_after(rounds: Int) -> FreeFall {
  if rounds <= 0 { return FreeFall { fallen: 0.0, speed: 0.0 } }
  free_fall_after(rounds - 1).after(steps_per_round)
}

// A fall that nothing has slowed, in a round that began `progress` meters down.
spec fn unslowed(start: Setup, now: FreeFall, progress: F32) -> Flight {
  fall = let_go(start)
  FreeFall { fallen, speed } = now
  Flight {
    ..fall,
    state: State { ..fall.state, fallen, fall_speed: speed, peak_fallen: fallen, progress },
  }
}

proof fn free_fall_descends(
  from: FreeFall,
  early: plain.StepsSinceCheck,
  late: plain.StepsSinceCheck,
) {
  require from.is_downward(), early <= late
  claim from.after(late).is_downward(), from.after(early).fallen <= from.after(late).fallen

  if late > 0 { free_fall_descends(from, min(early, late - 1), late - 1) }
}

proof fn free_fall_speeds_up(from: FreeFall, steps: plain.StepsSinceCheck) {
  require from.is_downward()
  claim from.after(steps).speed >= 0.009 * F32(steps)

  if steps > 0 {
    free_fall_speeds_up(from, steps - 1)
    sums_keep_order(0.009 * F32(steps - 1), from.after(steps - 1).speed, gravity * time_step)
  }
}

proof fn free_fall_progresses(from: FreeFall) {
  require from.is_downward(), from.fallen <= 250.0, from.after(steps_per_round).speed <= 1000.0
  claim from.after(steps_per_round).fallen > from.fallen + least_progress

  free_fall_speeds_up(from, steps_per_round)
  free_fall_descends(from, 0, steps_per_round - 1)
  last = from.after(steps_per_round).speed * time_step
  prove from.fallen + last > from.fallen + least_progress
  sums_keep_order(from.fallen, from.after(steps_per_round - 1).fallen, last)
}

// On a straight drop, a rope that's slack at two depths is slack between them.
proof fn slack_between(fall: Flight, top: F32, middle: F32, bottom: F32) {
  require fall.state.x.abs() <= 250.0, fall.given.start_y.abs() <= 250.0
  require 0.0 <= top <= middle <= bottom <= 250.0
  require fall.would_be_slack(top), fall.would_be_slack(bottom)
  claim fall.would_be_slack(middle)

  y = fall.given.start_y - middle
  further = fall.given.start_y - if y >= 0.0 { top } else { bottom }
  differences_keep_order(fall.given.start_y, middle, bottom)
  squares_keep_order(y, further)
  across = fall.state.x * fall.state.x
  sums_keep_order(y * y, further * further, across)
  roots_keep_order(across + y * y, across + further * further)
}

// The climber can fall freely for one more round, by the tests that `Flight.new` makes.
spec fn can_skip(start: Setup, from: FreeFall) -> Bool {
  to = from.after(steps_per_round)
  from.is_downward()
    and to.fallen < start.drop <= 100.0
    and let_go(start).would_be_slack(from.fallen)
    and let_go(start).would_be_slack(to.fallen)
}

proof fn free_step(start: Setup, now: FreeFall, progress: F32) {
  spec fall = unslowed(start, now, progress)

  require is_ordinary(fall.given, fall.state), fall.would_be_slack(now.fallen), now.is_downward()

  spec lane = LaneState { state: fall.state, step: blank_step }
  spec next = after_step(fall.given, lane, full).state
  claim identical(next, unslowed(start, now.after(1), progress).state)

  slack_gives_no_force(fall.given, stretched(fall.given, lane, full), full)
  free_motion(fall.given, weighed(fall.given, lane, full))
}

proof fn free_motion(given: Given<F32>, lane: LaneState) {
  spec state = lane.state

  require is_ordinary(given, state), lane.step.tug == 0.0, lane.step.hoist == 0.0
  require lane.step.out_x.abs() <= 1e6, lane.step.out_y.abs() <= 1e6
  require identical(
    (state.x_speed, state.lift, state.lift_speed, state.stuck_stretch),
    (0.0, 0.0, 0.0, 0.0),
  )
  require state.fall_speed >= 0.0, state.peak_lift >= 0.0, state.fallen == state.peak_fallen >= 0.0

  spec fall_speed = state.fall_speed + gravity * time_step
  spec fallen = state.fallen + fall_speed * time_step
  spec next = after_stage(given, lane, 4, full).state
  claim identical(next, State { ..state, fallen, fall_speed, peak_fallen: fallen })

  prove identical(F32(0.0).mul_add(time_step, 0.0), 0.0)
  prove next.x == state.x
  prove identical(next.fall_speed, fall_speed)
  prove fallen >= state.fallen and fallen > 0.0
  prove (state.lift_speed + (lane.step.hoist - gravity * time_step)).mul_add(time_step, state.lift)
    < 0.0
}

proof fn free_steps(start: Setup, from: FreeFall, steps: plain.StepsSinceCheck, outcome: Outcome) {
  require can_skip(start, from), unslowed(start, from, from.fallen).leads_to(start, 0, outcome)

  spec fall = unslowed(start, from.after(steps), from.fallen)
  claim fall.comes_from(start), fall.leads_to(start, steps, outcome)
  claim is_ordinary(fall.given, fall.state)

  free_fall_descends(from, 0, steps)
  free_fall_descends(from, steps, steps_per_round)
  if steps > 0 {
    now = from.after(steps - 1)
    before = unslowed(start, now, from.fallen)
    free_steps(start, from, steps - 1, outcome)
    free_fall_descends(from, 0, steps - 1)
    slack_between(let_go(start), from.fallen, now.fallen, from.after(steps_per_round).fallen)
    free_step(start, now, from.fallen)
    lane = LaneState { state: before.state, step: blank_step }
    step_stays_on_course(start, before.given, lane, steps - 1, full, outcome)
  }

  course_is_ordinary(start, fall, steps, outcome)
}

proof fn free_round(start: Setup, from: FreeFall, outcome: Outcome) {
  require can_skip(start, from), unslowed(start, from, from.fallen).leads_to(start, 0, outcome)

  spec to = from.after(steps_per_round)
  claim unslowed(start, to, to.fallen).leads_to(start, 0, outcome)

  last = unslowed(start, to, from.fallen)
  free_steps(start, from, steps_per_round, outcome)
  free_fall_descends(from, 0, steps_per_round)
  free_fall_progresses(from)
  course_is_ordinary(start, last, steps_per_round, outcome)
  prove identical(to.fallen + 0.0, to.fallen)
  prove identical(
    unslowed(start, to, to.fallen).as_plain(0),
    last.as_plain(steps_per_round).next(start),
  )
}

// The fall that skips this many rounds.
spec fn skipping(start: Setup, rounds: Int) -> Flight {
  unslowed(start, free_fall_after(rounds), free_fall_after(rounds).fallen)
}

proof fn skipping_stays_on_course(start: Setup, rounds: Size) {
  spec from = free_fall_after(rounds)
  spec to = free_fall_after(rounds + 1)

  require skipping(start, rounds).is_on_course(start), from.is_downward()
  require let_go(start).would_be_slack(from.fallen), let_go(start).would_be_slack(to.fallen)
  require not (to.fallen >= start.drop)

  claim skipping(start, rounds + 1).is_on_course(start), to.is_downward()

  free_fall_descends(from, 0, steps_per_round)
  if plain.fall(start) is some(outcome) {
    plain.leads_step_by_step(start, skipping(start, rounds).as_plain(0), outcome)
    free_round(start, from, outcome)
  }
}
