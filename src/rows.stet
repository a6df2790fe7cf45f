// Reads and writes one fall's numbers in a record of rows, which has sixteen falls side by side.
import ./flight { Given, State, Step }

pub const row_size = 16

pub type Row = [F32; row_size]
pub type Lane = Int where 0 <= it < row_size

pub inline fn spread_given(one: Given<F32>) -> Given<Row> {
  Given {
    drop: [one.drop; row_size],
    climber_gain: [one.climber_gain; row_size],
    belayer_gain: [one.belayer_gain; row_size],
    start_y: [one.start_y; row_size],
    reach: [one.reach; row_size],
    climber_stiffness: [one.climber_stiffness; row_size],
    belayer_stiffness: [one.belayer_stiffness; row_size],
    least_share: [one.least_share; row_size],
    most_share: [one.most_share; row_size],
    down_x: [one.down_x; row_size],
    down_y: [one.down_y; row_size],
    max_lift: [one.max_lift; row_size],
  }
}

pub inline fn given_at(rows: Given<Row>, k: Lane) -> Given<F32> {
  Given {
    drop: rows.drop[k],
    climber_gain: rows.climber_gain[k],
    belayer_gain: rows.belayer_gain[k],
    start_y: rows.start_y[k],
    reach: rows.reach[k],
    climber_stiffness: rows.climber_stiffness[k],
    belayer_stiffness: rows.belayer_stiffness[k],
    least_share: rows.least_share[k],
    most_share: rows.most_share[k],
    down_x: rows.down_x[k],
    down_y: rows.down_y[k],
    max_lift: rows.max_lift[k],
  }
}

pub inline fn set_given(edit rows: Given<Row>, k: Lane, one: Given<F32>) {
  claim identical(given_at(rows, k), one)
  claim every i in 0..row_size {
    i == k or identical(given_at(rows, i), given_at(old rows, i))
  }

  rows.drop[k] = one.drop
  rows.climber_gain[k] = one.climber_gain
  rows.belayer_gain[k] = one.belayer_gain
  rows.start_y[k] = one.start_y
  rows.reach[k] = one.reach
  rows.climber_stiffness[k] = one.climber_stiffness
  rows.belayer_stiffness[k] = one.belayer_stiffness
  rows.least_share[k] = one.least_share
  rows.most_share[k] = one.most_share
  rows.down_x[k] = one.down_x
  rows.down_y[k] = one.down_y
  rows.max_lift[k] = one.max_lift
}

pub inline fn spread_state(one: State<F32>) -> State<Row> {
  State {
    x: [one.x; row_size],
    x_speed: [one.x_speed; row_size],
    fallen: [one.fallen; row_size],
    fall_speed: [one.fall_speed; row_size],
    lift: [one.lift; row_size],
    lift_speed: [one.lift_speed; row_size],
    stuck_stretch: [one.stuck_stretch; row_size],
    peak_fallen: [one.peak_fallen; row_size],
    peak_lift: [one.peak_lift; row_size],
    peak_tension: [one.peak_tension; row_size],
    peak_load_squared: [one.peak_load_squared; row_size],
    progress: [one.progress; row_size],
    quiet: [one.quiet; row_size],
    calm: [one.calm; row_size],
  }
}

pub inline fn state_at(rows: State<Row>, k: Lane) -> State<F32> {
  State {
    x: rows.x[k],
    x_speed: rows.x_speed[k],
    fallen: rows.fallen[k],
    fall_speed: rows.fall_speed[k],
    lift: rows.lift[k],
    lift_speed: rows.lift_speed[k],
    stuck_stretch: rows.stuck_stretch[k],
    peak_fallen: rows.peak_fallen[k],
    peak_lift: rows.peak_lift[k],
    peak_tension: rows.peak_tension[k],
    peak_load_squared: rows.peak_load_squared[k],
    progress: rows.progress[k],
    quiet: rows.quiet[k],
    calm: rows.calm[k],
  }
}

pub inline fn set_state(edit rows: State<Row>, k: Lane, one: State<F32>) {
  claim identical(state_at(rows, k), one)
  claim every i in 0..row_size {
    i == k or identical(state_at(rows, i), state_at(old rows, i))
  }

  rows.x[k] = one.x
  rows.x_speed[k] = one.x_speed
  rows.fallen[k] = one.fallen
  rows.fall_speed[k] = one.fall_speed
  rows.lift[k] = one.lift
  rows.lift_speed[k] = one.lift_speed
  rows.stuck_stretch[k] = one.stuck_stretch
  rows.peak_fallen[k] = one.peak_fallen
  rows.peak_lift[k] = one.peak_lift
  rows.peak_tension[k] = one.peak_tension
  rows.peak_load_squared[k] = one.peak_load_squared
  rows.progress[k] = one.progress
  rows.quiet[k] = one.quiet
  rows.calm[k] = one.calm
}

pub inline fn spread_step(one: Step<F32>) -> Step<Row> {
  Step {
    y: [one.y; row_size],
    distance: [one.distance; row_size],
    inverse: [one.inverse; row_size],
    stretch: [one.stretch; row_size],
    out_x: [one.out_x; row_size],
    out_y: [one.out_y; row_size],
    climber_side: [one.climber_side; row_size],
    belayer_side: [one.belayer_side; row_size],
    recoil: [one.recoil; row_size],
    tug: [one.tug; row_size],
    hoist: [one.hoist; row_size],
    peak_stretch: [one.peak_stretch; row_size],
  }
}

pub inline fn step_at(rows: Step<Row>, k: Lane) -> Step<F32> {
  Step {
    y: rows.y[k],
    distance: rows.distance[k],
    inverse: rows.inverse[k],
    stretch: rows.stretch[k],
    out_x: rows.out_x[k],
    out_y: rows.out_y[k],
    climber_side: rows.climber_side[k],
    belayer_side: rows.belayer_side[k],
    recoil: rows.recoil[k],
    tug: rows.tug[k],
    hoist: rows.hoist[k],
    peak_stretch: rows.peak_stretch[k],
  }
}

pub inline fn set_step(edit rows: Step<Row>, k: Lane, one: Step<F32>) {
  claim identical(step_at(rows, k), one)
  claim every i in 0..row_size { i == k or identical(step_at(rows, i), step_at(old rows, i)) }

  rows.y[k] = one.y
  rows.distance[k] = one.distance
  rows.inverse[k] = one.inverse
  rows.stretch[k] = one.stretch
  rows.out_x[k] = one.out_x
  rows.out_y[k] = one.out_y
  rows.climber_side[k] = one.climber_side
  rows.belayer_side[k] = one.belayer_side
  rows.recoil[k] = one.recoil
  rows.tug[k] = one.tug
  rows.hoist[k] = one.hoist
  rows.peak_stretch[k] = one.peak_stretch
}
