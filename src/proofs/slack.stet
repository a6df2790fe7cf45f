// Why a slack rope never pulls, a stage at a time.
part of flight

proof fn slack_is_measured(given: Given<F32>, lane: LaneState, mode: Mode) {
  require is_moderate(given, lane.state)

  spec step = after_stage(given, after_stage(given, lane, 0, mode), 1, mode).step
  claim if has_slack(given, lane.state) { step.stretch <= 0.0 }
  claim step.y.abs() <= 500.0, 0.0 <= step.inverse <= 1001.0

  distance_is_accurate(lane.state.x, given.start_y, lane.state.fallen)
  prove 0.0 <= step.distance <= 600.0
}

proof fn slack_gives_no_force(given: Given<F32>, lane: LaneState, mode: Mode) {
  require is_moderate(given, lane.state), not (lane.step.stretch > 0.0)
  require lane.step.y.abs() <= 500.0, 0.0 <= lane.step.inverse <= 1001.0

  spec next = after_stage(given, after_stage(given, lane, 2, mode), 3, mode)
  claim next.step.tug == 0.0, next.step.hoist == 0.0
  claim next.step.out_x.abs() <= 1e6, next.step.out_y.abs() <= 1e6
  claim identical(next.state, State { ..lane.state, stuck_stretch: 0.0 })
}

proof fn no_force_leaves_gravity(given: Given<F32>, lane: LaneState, mode: Mode) {
  require is_moderate(given, lane.state), is_airborne(given, lane.state)
  require lane.step.tug == 0.0, lane.step.hoist == 0.0
  require lane.step.out_x.abs() <= 1e6, lane.step.out_y.abs() <= 1e6
  claim moved_freely(given, lane.state, after_stage(given, lane, 4, mode).state)
}

proof fn distance_is_accurate(x: F32, start_y: F32, fallen: F32) {
  require x.abs() <= 250.0, start_y.abs() <= 250.0, fallen.abs() <= 250.0

  spec y = start_y - fallen
  spec true_y = F64(start_y) - F64(fallen)
  spec true_square = F64(x) * F64(x) + true_y * true_y
  claim F64((x * x + y * y).sqrt()) <= true_square.sqrt() + 0.0008
  claim F64(y.abs()) <= true_square.sqrt() + 0.0008

  prove F64(y.abs()) <= 1.0000001 * true_y.abs() + 1e-30 by { cases start_y - fallen >= 0.0 }
  square_is_accurate(y, true_y)
  prove F64(x * x + y * y) <= 1.0000006 * true_square + 1e-11
  root_is_accurate(x * x + y * y, true_square)
  prove true_y.abs() <= true_square.sqrt() + 0.0001
}

proof fn square_is_accurate(y: F32, true_y: F64) {
  require y.abs() <= 500.0, true_y.abs() <= 500.0, F64(y.abs()) <= 1.0000001 * true_y.abs() + 1e-30
  claim F64(y * y) <= 1.0000004 * (true_y * true_y) + 1e-12
}

proof fn root_is_accurate(square: F32, true_square: F64) {
  require 0.0 <= true_square <= 1e6, 0.0 <= square <= 1e6
  require F64(square) <= 1.0000006 * true_square + 1e-11
  claim F64(square.sqrt()) <= 1.0000006 * true_square.sqrt() + 0.00001
}
