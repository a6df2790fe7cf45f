// Reads and writes one fall's numbers in a record of vectors, which has sixteen side by side.
import ./flight { Given, State, Step }

pub const lane_count = 16

// One number for each of the falls that run side by side.
pub type Vector = [F32; lane_count]
pub type LaneIndex = Int where 0 <= it < lane_count

pub inline fn spread_given(one: Given<F32>) -> Given<Vector> {
  Given {
    drop: [one.drop; lane_count],
    climber_gain: [one.climber_gain; lane_count],
    belayer_gain: [one.belayer_gain; lane_count],
    start_y: [one.start_y; lane_count],
    reach: [one.reach; lane_count],
    climber_stiffness: [one.climber_stiffness; lane_count],
    belayer_stiffness: [one.belayer_stiffness; lane_count],
    least_share: [one.least_share; lane_count],
    most_share: [one.most_share; lane_count],
    down_x: [one.down_x; lane_count],
    down_y: [one.down_y; lane_count],
    max_lift: [one.max_lift; lane_count],
  }
}

pub inline fn given_at(lanes: Given<Vector>, k: LaneIndex) -> Given<F32> {
  Given {
    drop: lanes.drop[k],
    climber_gain: lanes.climber_gain[k],
    belayer_gain: lanes.belayer_gain[k],
    start_y: lanes.start_y[k],
    reach: lanes.reach[k],
    climber_stiffness: lanes.climber_stiffness[k],
    belayer_stiffness: lanes.belayer_stiffness[k],
    least_share: lanes.least_share[k],
    most_share: lanes.most_share[k],
    down_x: lanes.down_x[k],
    down_y: lanes.down_y[k],
    max_lift: lanes.max_lift[k],
  }
}

pub inline fn set_given(edit lanes: Given<Vector>, k: LaneIndex, one: Given<F32>) {
  claim identical(given_at(lanes, k), one)
  claim every i in 0..lane_count {
    i == k or identical(given_at(lanes, i), given_at(old lanes, i))
  }

  lanes.drop[k] = one.drop
  lanes.climber_gain[k] = one.climber_gain
  lanes.belayer_gain[k] = one.belayer_gain
  lanes.start_y[k] = one.start_y
  lanes.reach[k] = one.reach
  lanes.climber_stiffness[k] = one.climber_stiffness
  lanes.belayer_stiffness[k] = one.belayer_stiffness
  lanes.least_share[k] = one.least_share
  lanes.most_share[k] = one.most_share
  lanes.down_x[k] = one.down_x
  lanes.down_y[k] = one.down_y
  lanes.max_lift[k] = one.max_lift
}

pub inline fn spread_state(one: State<F32>) -> State<Vector> {
  State {
    x: [one.x; lane_count],
    x_speed: [one.x_speed; lane_count],
    fallen: [one.fallen; lane_count],
    fall_speed: [one.fall_speed; lane_count],
    lift: [one.lift; lane_count],
    lift_speed: [one.lift_speed; lane_count],
    stuck_stretch: [one.stuck_stretch; lane_count],
    peak_fallen: [one.peak_fallen; lane_count],
    peak_lift: [one.peak_lift; lane_count],
    peak_tension: [one.peak_tension; lane_count],
    peak_load_squared: [one.peak_load_squared; lane_count],
    progress: [one.progress; lane_count],
    quiet: [one.quiet; lane_count],
    calm: [one.calm; lane_count],
  }
}

pub inline fn state_at(lanes: State<Vector>, k: LaneIndex) -> State<F32> {
  State {
    x: lanes.x[k],
    x_speed: lanes.x_speed[k],
    fallen: lanes.fallen[k],
    fall_speed: lanes.fall_speed[k],
    lift: lanes.lift[k],
    lift_speed: lanes.lift_speed[k],
    stuck_stretch: lanes.stuck_stretch[k],
    peak_fallen: lanes.peak_fallen[k],
    peak_lift: lanes.peak_lift[k],
    peak_tension: lanes.peak_tension[k],
    peak_load_squared: lanes.peak_load_squared[k],
    progress: lanes.progress[k],
    quiet: lanes.quiet[k],
    calm: lanes.calm[k],
  }
}

pub inline fn set_state(edit lanes: State<Vector>, k: LaneIndex, one: State<F32>) {
  claim identical(state_at(lanes, k), one)
  claim every i in 0..lane_count {
    i == k or identical(state_at(lanes, i), state_at(old lanes, i))
  }

  lanes.x[k] = one.x
  lanes.x_speed[k] = one.x_speed
  lanes.fallen[k] = one.fallen
  lanes.fall_speed[k] = one.fall_speed
  lanes.lift[k] = one.lift
  lanes.lift_speed[k] = one.lift_speed
  lanes.stuck_stretch[k] = one.stuck_stretch
  lanes.peak_fallen[k] = one.peak_fallen
  lanes.peak_lift[k] = one.peak_lift
  lanes.peak_tension[k] = one.peak_tension
  lanes.peak_load_squared[k] = one.peak_load_squared
  lanes.progress[k] = one.progress
  lanes.quiet[k] = one.quiet
  lanes.calm[k] = one.calm
}

pub inline fn spread_step(one: Step<F32>) -> Step<Vector> {
  Step {
    y: [one.y; lane_count],
    distance: [one.distance; lane_count],
    inverse: [one.inverse; lane_count],
    stretch: [one.stretch; lane_count],
    out_x: [one.out_x; lane_count],
    out_y: [one.out_y; lane_count],
    climber_side: [one.climber_side; lane_count],
    belayer_side: [one.belayer_side; lane_count],
    recoil: [one.recoil; lane_count],
    tug: [one.tug; lane_count],
    hoist: [one.hoist; lane_count],
    peak_stretch: [one.peak_stretch; lane_count],
  }
}

pub inline fn step_at(lanes: Step<Vector>, k: LaneIndex) -> Step<F32> {
  Step {
    y: lanes.y[k],
    distance: lanes.distance[k],
    inverse: lanes.inverse[k],
    stretch: lanes.stretch[k],
    out_x: lanes.out_x[k],
    out_y: lanes.out_y[k],
    climber_side: lanes.climber_side[k],
    belayer_side: lanes.belayer_side[k],
    recoil: lanes.recoil[k],
    tug: lanes.tug[k],
    hoist: lanes.hoist[k],
    peak_stretch: lanes.peak_stretch[k],
  }
}

pub inline fn set_step(edit lanes: Step<Vector>, k: LaneIndex, one: Step<F32>) {
  claim identical(step_at(lanes, k), one)
  claim every i in 0..lane_count {
    i == k or identical(step_at(lanes, i), step_at(old lanes, i))
  }

  lanes.y[k] = one.y
  lanes.distance[k] = one.distance
  lanes.inverse[k] = one.inverse
  lanes.stretch[k] = one.stretch
  lanes.out_x[k] = one.out_x
  lanes.out_y[k] = one.out_y
  lanes.climber_side[k] = one.climber_side
  lanes.belayer_side[k] = one.belayer_side
  lanes.recoil[k] = one.recoil
  lanes.tug[k] = one.tug
  lanes.hoist[k] = one.hoist
  lanes.peak_stretch[k] = one.peak_stretch
}
