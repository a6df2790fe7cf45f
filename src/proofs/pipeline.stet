// How far each group has got in a round, for the proof that the pipeline skips and repeats nothing.
part of bank

type Group = Int where 0 <= it < group_count

const stages_per_round = steps_per_round * stage_count

spec data Round { given: Groups<Given<Vector>>, start: Groups<State<Vector>>, mode: Mode }

spec fn after_stages(
  given: Given<F32>,
  state: State<F32>,
  count: Int,
  mode: Mode,
) -> flight.LaneState {
  if count <= 0 { return flight.LaneState { state, step: flight.blank_step } }
  before = after_stages(given, state, count - 1, mode)
  flight.after_stage(given, before, (count - 1) % stage_count, mode)
}

spec fn Round.lane(self, group: Group, k: vectors.LaneIndex, stages: Int) -> flight.LaneState {
  after_stages(
    vectors.given_at(@given[group], k),
    vectors.state_at(@start[group], k),
    stages,
    @mode,
  )
}

// The group has run this many stages, or all that there are.
spec fn Round.has_run(
  self,
  group: Group,
  stages: Int,
  states: State<Vector>,
  steps: Step<Vector>,
) -> Bool {
  opaque

  every k in 0..lane_count {
    identical(lane_at(states, steps, k), @lane(group, k, min(max(stages, 0), stages_per_round)))
  }
}

// Each group starts one turn after the one before it.
spec fn Round.has_taken(
  self,
  turns: Int,
  states: Groups<State<Vector>>,
  steps: Groups<Step<Vector>>,
) -> Bool {
  every group in 0..group_count { @has_run(group, turns - group, states[group], steps[group]) }
}

spec fn Round.has_ended(self, group: Group, states: State<Vector>) -> Bool {
  every k in 0..lane_count {
    start = Flight {
      given: vectors.given_at(@given[group], k),
      state: vectors.state_at(@start[group], k),
    }

    identical(vectors.state_at(states, k), start.after_round(@mode).state)
  }
}

proof fn idle_stage(
  round: Round,
  group: Group,
  done: Int,
  states: State<Vector>,
  steps: Step<Vector>,
) {
  require round.has_run(group, done, states, steps), not 0 <= done < stages_per_round
  claim round.has_run(group, done + 1, states, steps)
}

proof fn one_more_stage(
  round: Round,
  group: Group,
  done: Int,
  stage: flight.Stage,
  old_states: State<Vector>,
  old_steps: Step<Vector>,
  states: State<Vector>,
  steps: Step<Vector>,
) {
  require round.has_run(group, done, old_states, old_steps)
  require 0 <= done < stages_per_round, stage == done % stage_count
  require every k in 0..lane_count {
    identical(
      lane_at(states, steps, k),
      flight.after_stage(
        vectors.given_at(round.given[group], k),
        lane_at(old_states, old_steps, k),
        stage,
        round.mode,
      ),
    )
  }

  claim round.has_run(group, done + 1, states, steps)
}

proof fn stages_make_steps(given: Given<F32>, state: State<F32>, steps: Size, mode: Mode) {
  claim identical(
    after_stages(given, state, steps * stage_count, mode),
    flight.after_steps(given, state, steps, mode),
  )

  if steps > 0 {
    stages_make_steps(given, state, steps - 1, mode)
    unfold after_stages(given, state, steps * stage_count, mode) 5
  }
}

proof fn all_stages(
  round: Round,
  group: Group,
  states: State<Vector>,
  steps: Step<Vector>,
  kept: State<Vector>,
) {
  require round.has_run(group, stages_per_round + group_count - group, states, steps)
  require every k in 0..lane_count {
    identical(
      vectors.state_at(kept, k),
      flight.settled(
        vectors.given_at(round.given[group], k),
        vectors.state_at(round.start[group], k),
        lane_at(states, steps, k),
        round.mode,
      ),
    )
  }

  claim round.has_ended(group, kept)

  prove every k in 0..lane_count {
    identical(
      lane_at(states, steps, k),
      flight.after_steps(
        vectors.given_at(round.given[group], k),
        vectors.state_at(round.start[group], k),
        steps_per_round,
        round.mode,
      ),
    )
  } by {
    stages_make_steps(
      vectors.given_at(round.given[group], k),
      vectors.state_at(round.start[group], k),
      steps_per_round,
      round.mode,
    )
  }
}
