// One fall in progress, and its time step. plain.stet has the same step in one piece, and the two
// have to agree to the last bit, so keep their arithmetic in the same order. `mul_add` is only used
// with a power of two, where the product is exact and fusing it changes nothing.
part one_lane
part proofs/floats
part proofs/slack
part proofs/full_step
part proofs/cheaper_steps
part proofs/rounds
part proofs/free_fall

import ./plain
import ./rope { Rope }
import ./setup { Setup }

const gravity = F32(rope.gravity)
const time_step: F32 = 1.0 / 1024.0
pub const steps_per_round = 128

// A fall is over when three seconds go by in which the climber gets no lower, and the belayer no
// higher, by even a millimeter.
const quiet_rounds: F32 = 24.0
const least_progress: F32 = 0.001

// In each step, rounding can let 2^-24 of the belayer's side's stretch slip through a clip where
// the rope should stick. In three seconds, that moves the two people by less than this share of it.
// If that counted as progress, they would creep on for an hour, and by meters.
const rounding_slip: F32 = 0.0005

// A rope gives back less than it took. For each m/s at which it springs back, this share of its
// pull on both people is lost.
const recoil_loss: F32 = 0.25

// Keeps the rope's direction defined as the climber passes the screw.
const least_distance: F32 = 0.001

// What happened in one fall, in meters, seconds and newtons.
pub data Outcome {
  length: F32,
  strike_speed: F32?,  // There's none if the climber stopped short of the ledge or the ground.
  climber_force: F32,
  screw_force: F32,
  belayer_lift: F32,
}

// The fall ends short of the surface, or else at it, with a strike at some speed.
pub spec fn Outcome.stops_at(self, drop: F32) -> Bool {
  match @strike_speed {
    some(speed) => speed > 0.0 and identical(@length, drop)
    none => 0.0 <= @length < drop
  }
}

// The fall stops at the surface, and is the plain simulation's to the last bit, unless that left
// its range.
pub spec fn Outcome.is_right_for(self, start: Setup) -> Bool {
  @stops_at(start.drop) and if plain.fall(start) is some(outcome) { identical(self, outcome) }
}

// In these three records, T is F32 for one fall, or a Vector for several side by side.

// What a fall takes from its Setup.
pub data Given<T> {
  drop: T,
  climber_gain: T,  // The speed that a newton adds in one step.
  belayer_gain: T,
  start_y: T,
  reach: T,
  climber_stiffness: T,
  belayer_stiffness: T,
  least_share: T,
  most_share: T,
  down_x: T,
  down_y: T,
  max_lift: T,
}

pub data State<T> {
  x: T,
  x_speed: T,
  fallen: T,
  fall_speed: T,
  lift: T,
  lift_speed: T,
  stuck_stretch: T,  // The stretch on the belayer's side, unless the rope slides.
  peak_fallen: T,
  peak_lift: T,
  peak_tension: T,
  peak_load_squared: T,
  progress: T,  // The two people's peaks added up, as of the last round that wasn't quiet.
  quiet: T,  // The rounds since then.
  calm: T,  // 1 if the next round is likely to bring no landing or new peak force, and otherwise 0.
}

// What each stage of a time step leaves for the later ones.
pub data Step<T> {
  y: T,
  distance: T,
  inverse: T,
  stretch: T,
  out_x: T,
  out_y: T,
  climber_side: T,
  belayer_side: T,
  recoil: T,
  tug: T,
  hoist: T,
  peak_stretch: T,  // In this round.
}

pub const blank_step = Step<F32> {
  y: 0.0,
  distance: 0.0,
  inverse: 0.0,
  stretch: 0.0,
  out_x: 0.0,
  out_y: 0.0,
  climber_side: 0.0,
  belayer_side: 0.0,
  recoil: 0.0,
  tug: 0.0,
  hoist: 0.0,
  peak_stretch: 0.0,
}

pub data Flight { given: Given<F32>, state: State<F32> }

// A fall with no drop, which is over before it starts, on a rope that never comes taut.
pub const idle = Flight {
  given: Given {
    drop: 0.0,
    climber_gain: 0.0,
    belayer_gain: 0.0,
    start_y: 0.0,
    reach: F32.infinity(),
    climber_stiffness: 0.0,
    belayer_stiffness: 0.0,
    least_share: 0.0,
    most_share: 0.0,
    down_x: 0.0,
    down_y: 0.0,
    max_lift: 0.0,
  },
  state: State {
    x: 0.0,
    x_speed: 0.0,
    fallen: 0.0,
    fall_speed: 0.0,
    lift: 0.0,
    lift_speed: 0.0,
    stuck_stretch: 0.0,
    peak_fallen: 0.0,
    peak_lift: 0.0,
    peak_tension: 0.0,
    peak_load_squared: 0.0,
    progress: 0.0,
    quiet: 0.0,
    calm: 0.0,
  },
}

fn let_go(start: Setup) -> Flight {
  rigging = start.rigging
    else return Flight { ..idle, given: Given { ..idle.given, drop: start.drop } }
  given = Given {
    drop: start.drop,
    climber_gain: time_step / start.climber_mass,
    belayer_gain: time_step * rigging.belayer_share / start.belayer_mass,
    start_y: rigging.start_y,
    reach: rigging.reach,
    climber_stiffness: rigging.rope.climber_stiffness,
    belayer_stiffness: rigging.rope.belayer_stiffness,
    least_share: rigging.rope.least_share,
    most_share: rigging.rope.most_share,
    down_x: rigging.down_x,
    down_y: rigging.down_y,
    max_lift: rigging.max_lift,
  }

  Flight { given, state: State { ..idle.state, x: rigging.start_x } }
}

data FreeFall { fallen: F32, speed: F32 }

// Where a fall that nothing slows has got to after each round.
type FreeFallTable { rounds: List<FreeFall> }
  claim every i, round in @rounds { identical(round, free_fall_after(i + 1)) }

fn FreeFallTable.new(depth: F32) -> FreeFallTable {
  var rounds = List<FreeFall>(), fallen = F32(0), speed = F32(0)
  while fallen < depth {
    invariant identical(FreeFall { fallen, speed }, free_fall_after(rounds.size))

    for step in 0..steps_per_round {
      invariant identical(FreeFall { fallen, speed }, free_fall_after(rounds.size).after(step))

      speed += gravity * time_step
      fallen += speed * time_step
    }

    rounds.push(FreeFall { fallen, speed })
  }

  FreeFallTable { rounds }
}

const free_fall = FreeFallTable.new(depth: 100.0)

inline fn Flight.would_be_slack(self, fallen: F32) -> Bool {
  y = @given.start_y - fallen
  (@state.x * @state.x + y * y).sqrt() <= @given.reach
}

// Every fall is the same until its rope comes taut, so this skips to the round in which it does, or
// in which the climber lands. On a straight drop, a rope that's slack at both ends of a round is
// slack all through it.
pub fn Flight.new(start: Setup) -> Flight {
  claim result.is_on_course(start)
  claim not result.is_over()

  var fall = let_go(start)
  if not fall.would_be_slack(0.0) { return fall }  // With no slack, rounding can leave it taut.

  for skipped, round in free_fall.rounds {
    invariant identical(fall, skipping(start, skipped)), fall.is_on_course(start)

    prove identical(round, free_fall_after(skipped + 1))
    if round.fallen >= start.drop or not fall.would_be_slack(round.fallen) { break }
    proof skipping_stays_on_course(start, skipped)
    fall.state.fallen = round.fallen
    fall.state.fall_speed = round.speed
    fall.state.peak_fallen = round.fallen
    fall.state.progress = round.fallen
  }

  fall
}

// One instruction each, where `max` and `min` need several to deal with NaN.
pub inline fn larger(a: F32, b: F32) -> F32 {
  if a > b { a } else { b }
}

inline fn smaller(a: F32, b: F32) -> F32 {
  if a < b { a } else { b }
}

// What a round can leave out.
pub data Mode {
  // It doesn't watch for a landing or a peak force, and is undone if there may have been one.
  is_calm: Bool,
  // Every climber is in line with their screw, so nobody swings.
  is_plumb: Bool,
}

// Once a climber has landed, the rope goes slack and nothing that's reported changes.
inline fn is_airborne(given: Given<F32>, state: State<F32>) -> Bool { state.fallen < given.drop }

inline fn locate(given: Given<F32>, state: State<F32>, edit step: Step<F32>, mode: Mode) {
  step.y = given.start_y - state.fallen
  step.distance = if mode.is_plumb {
    step.y.abs()
  } else {
    (state.x * state.x + step.y * step.y).sqrt()
  }
}

inline fn stretch_rope(given: Given<F32>, state: State<F32>, edit step: Step<F32>, mode: Mode) {
  step.inverse = 1.0 / larger(step.distance, least_distance)
  stretch = step.distance - given.reach - state.lift
  step.stretch = if mode.is_calm or is_airborne(given, state) { stretch } else { 0.0 }
  if mode.is_calm { step.peak_stretch = larger(stretch, step.peak_stretch) }
}

inline fn pull_rope(given: Given<F32>, edit state: State<F32>, edit step: Step<F32>, mode: Mode) {
  step.out_x = state.x * step.inverse
  step.out_y = step.y * step.inverse
  var approach = state.fall_speed * step.out_y
  if not mode.is_plumb { approach -= state.x_speed * step.out_x }
  step.recoil = approach + state.lift_speed

  spring = Rope {
    climber_stiffness: given.climber_stiffness,
    belayer_stiffness: given.belayer_stiffness,
    least_share: given.least_share,
    most_share: given.most_share,
  }

  pull = spring.pull(step.stretch, state.stuck_stretch)
  step.climber_side = pull.climber_side
  step.belayer_side = pull.belayer_side
  state.stuck_stretch = pull.belayer_stretch
}

inline fn weigh(given: Given<F32>, edit state: State<F32>, edit step: Step<F32>, mode: Mode) {
  kept = larger(larger(step.recoil, 0.0).mul_add(-recoil_loss, 1.0), 0.0)
  step.tug = step.climber_side * kept * given.climber_gain
  step.hoist = step.belayer_side * kept * given.belayer_gain
  if mode.is_calm { return }

  var load_x = step.belayer_side * given.down_x
  if not mode.is_plumb { load_x += step.climber_side * step.out_x }
  load_y = step.climber_side * step.out_y + step.belayer_side * given.down_y
  state.peak_load_squared = larger(load_x * load_x + load_y * load_y, state.peak_load_squared)
  state.peak_tension = larger(step.climber_side, state.peak_tension)
}

inline fn move_people(given: Given<F32>, edit state: State<F32>, edit step: Step<F32>, mode: Mode) {
  was_airborne = mode.is_calm or is_airborne(given, state)
  fall_speed = state.fall_speed + (gravity * time_step + step.tug * step.out_y)
  state.fall_speed = if was_airborne { fall_speed } else { state.fall_speed }
  state.fallen += state.fall_speed * time_step
  state.peak_fallen = larger(state.fallen, state.peak_fallen)
  if not mode.is_plumb {
    x_speed = state.x_speed - step.tug * step.out_x
    state.x_speed = if was_airborne { x_speed } else { state.x_speed }
    state.x = state.x_speed.mul_add(time_step, state.x)
  }

  lift_speed = state.lift_speed + (step.hoist - gravity * time_step)
  free_lift = lift_speed.mul_add(time_step, state.lift)
  lift = smaller(larger(free_lift, 0.0), given.max_lift)
  state.stuck_stretch -= lift - state.lift
  state.lift_speed = if lift == free_lift { lift_speed } else { 0.0 }
  state.lift = lift
  state.peak_lift = if was_airborne { larger(lift, state.peak_lift) } else { state.peak_lift }
}

pub const stage_count = 5

pub type Stage = Int where 0 <= it < stage_count

// All that a lane keeps from one stage to the next.
pub data LaneState { state: State<F32>, step: Step<F32> }

// A time step is these stages in order, which each take about as long to give their results.
pub inline fn after_stage(
  given: Given<F32>,
  lane: LaneState,
  stage: Stage,
  mode: Mode,
) -> LaneState {
  var state = lane.state, step = lane.step
  match stage {
    0 => locate(given, state, edit step, mode)
    1 => stretch_rope(given, state, edit step, mode)
    2 => pull_rope(given, edit state, edit step, mode)
    3 => weigh(given, edit state, edit step, mode)
    else => move_people(given, edit state, edit step, mode)
  }

  LaneState { state, step }
}

// The most tension that a meter of stretch can put on the climber's side.
inline fn tension_rate(given: Given<F32>) -> F32 {
  (1.00001 - given.least_share) * given.climber_stiffness
}

// The same for the two sides added up, if the belayer's has this share of the stretch.
inline fn both_sides_rate(given: Given<F32>, share: F32) -> F32 {
  (1.00001 - share) * given.climber_stiffness + share * given.belayer_stiffness
}

// The screw's load is at most that sum, which is greatest where the rope slides.
inline fn load_rate(given: Given<F32>) -> F32 {
  larger(both_sides_rate(given, given.least_share), both_sides_rate(given, given.most_share))
}

// Returns a stretch below which neither force can pass its peak so far. The margins here and in the
// rates are proved to cover rounding, by `calm_step_changes_nothing`.
inline fn harmless_stretch(given: Given<F32>, state: State<F32>) -> F32 {
  0.9999 * smaller(
    state.peak_tension / tension_rate(given),
    state.peak_load_squared.sqrt() / load_rate(given),
  )
}

// Whether a round that ended here can have missed no landing and no peak force.
inline fn stands(given: Given<F32>, end: LaneState, mode: Mode) -> Bool {
  if not mode.is_calm { return true }
  (end.step.peak_stretch < harmless_stretch(given, end.state))
    & (end.state.peak_fallen < given.drop)
}

// Returns where a fall is after a round that took it from `start` to `end`. A calm round that may
// have missed something is undone, to be run again and watched.
pub inline fn settled(
  given: Given<F32>,
  start: State<F32>,
  end: LaneState,
  mode: Mode,
) -> State<F32> {
  var state = end.state
  reached = state.peak_fallen + state.peak_lift
  margin = larger(state.stuck_stretch * rounding_slip, least_progress)
  has_progressed = reached > state.progress + margin
  state.progress = if has_progressed { reached } else { state.progress }
  state.quiet = if has_progressed { 0.0 } else { state.quiet + 1.0 }

  if mode.is_calm {
    return if stands(given, end, mode) { state } else { State { ..start, calm: 0.0 } }
  }

  is_calm = larger(end.step.stretch, 0.0) < harmless_stretch(given, state)
  state.calm = if is_calm { 1.0 } else { 0.0 }
  state
}

pub inline fn Flight.swings(self) -> Bool { (@state.x != 0.0) | (@state.x_speed != 0.0) }

pub inline fn Flight.is_calm(self) -> Bool { @state.calm > 0.0 }

pub inline fn Flight.is_over(self) -> Bool {
  (@state.fallen >= @given.drop) | (@state.quiet >= quiet_rounds)
}

// The climber's speed, downward and sideways together. In an F64, neither square can underflow.
inline fn whole_speed(state: State<F32>) -> F32 {
  claim if state.fall_speed > 0.0 and not state.x_speed.is_nan() { result > 0.0 }

  (down, sideways) = (F64(state.fall_speed), F64(state.x_speed))
  prove if state.fall_speed > 0.0 and not state.x_speed.is_nan() {
    (down * down + sideways * sideways).sqrt() >= 1.3e-45
  } by {
    prove down >= 1.4e-45
    prove down * down >= 1.9e-90
    prove sideways * sideways >= 0.0
    prove down * down + sideways * sideways >= 1.9e-90
  }

  F32((down * down + sideways * sideways).sqrt())
}

inline fn Flight.has_overflowed(self) -> Bool { @state.fallen.is_nan() or @state.x_speed.is_nan() }

pub fn Flight.outcome(self) -> Outcome {
  claim if @respects_surface() and not @has_overflowed() { result.stops_at(@given.drop) }

  Outcome {
    length: smaller(@state.peak_fallen, @given.drop),
    strike_speed: if is_airborne(@given, @state) { none } else { whole_speed(@state) },
    climber_force: @state.peak_tension,
    screw_force: @state.peak_load_squared.sqrt(),
    belayer_lift: @state.peak_lift,
  }
}

pub fn Flight.final_outcome(self) -> Outcome {
  proved require @is_over()
  claim every start: Setup {
    if @is_on_course(start) { result.is_right_for(start) }
  }

  if @has_overflowed() { panic("no number in a fall overflows") }

  @outcome()
}
