// Simulates falls side by side, one in each SIMD lane. plain.tests has the same steps for one fall
// at a time, and the two have to agree to the last bit, so keep their arithmetic in the same order.
import ./rope { Rope }
import ./setup { Setup }

pub const lane_count = 32

const gravity = F32(rope.gravity)
const time_step: F32 = 1.0 / 1024.0
const steps_per_round = 128

// A fall is over when three seconds go by in which the climber gets no lower, and the belayer no
// higher, by even a millimeter.
const quiet_rounds = 24
const least_progress: F32 = 0.001

// A rope gives back less than it took. For each m/s at which it springs back, this share of its
// pull on both people is lost.
const recoil_loss: F32 = 0.25

// Keeps the rope's direction defined as the climber passes the screw.
const least_distance: F32 = 0.001

// What happened in one fall, in meters, seconds and newtons.
pub data Outcome {
  length: F32,
  strike_speed: F32?,  // There's none if the climber stopped short of the ledge or the ground.
  climber_force: F32,
  screw_force: F32,
  belayer_lift: F32,
}

type Row = [F32; lane_count]

const zeros: Row = [0.0; lane_count]

// Each fall's Setup, with a row for each field. A lane with no fall has no drop, so it starts as
// landed, and one with no rigging has a rope that never comes taut.
type Constants {
  drop: Row = zeros,
  climber_gain: Row = zeros,  // The speed that a newton adds in one step.
  belayer_gain: Row = zeros,
  start_y: Row = zeros,
  reach: Row = [F32.infinity(); lane_count],
  climber_stiffness: Row = zeros,
  belayer_stiffness: Row = zeros,
  least_share: Row = zeros,
  most_share: Row = zeros,
  down_x: Row = zeros,
  down_y: Row = zeros,
  max_lift: Row = zeros,
}

type State {
  x: Row = zeros,
  x_speed: Row = zeros,
  fallen: Row = zeros,
  fall_speed: Row = zeros,
  lift: Row = zeros,
  lift_speed: Row = zeros,
  stuck_stretch: Row = zeros,  // The stretch on the belayer's side, unless the rope slides.
  peak_fallen: Row = zeros,
  peak_lift: Row = zeros,
  peak_tension: Row = zeros,
  peak_load_squared: Row = zeros,
}

fn load(start: Setup, lane: Int, edit given: Constants, edit state: State) {
  given.drop[lane] = start.drop
  rigging = start.rigging else return
  state.x[lane] = rigging.start_x
  given.climber_gain[lane] = time_step / start.climber_mass
  given.belayer_gain[lane] = time_step * rigging.belayer_share / start.belayer_mass
  given.start_y[lane] = rigging.start_y
  given.reach[lane] = rigging.reach
  given.climber_stiffness[lane] = rigging.rope.climber_stiffness
  given.belayer_stiffness[lane] = rigging.rope.belayer_stiffness
  given.least_share[lane] = rigging.rope.least_share
  given.most_share[lane] = rigging.rope.most_share
  given.down_x[lane] = rigging.down_x
  given.down_y[lane] = rigging.down_y
  given.max_lift[lane] = rigging.max_lift
}

// One instruction each, where `max` and `min` need several to deal with NaN.
inline fn larger(a: F32, b: F32) -> F32 {
  if a > b { a } else { b }
}

inline fn smaller(a: F32, b: F32) -> F32 {
  if a < b { a } else { b }
}

simd fn run_round(given: Constants, edit state: State) {
  for _ in 0..steps_per_round {
    for k in 0..lane_count {
      // Once a climber has landed, the rope goes slack and nothing that's reported changes.
      is_airborne = state.fallen[k] < given.drop[k]

      x = state.x[k]
      y = given.start_y[k] - state.fallen[k]
      distance = (x * x + y * y).sqrt()
      inverse = 1.0 / larger(distance, least_distance)
      out_x = x * inverse
      out_y = y * inverse

      stretch = distance - given.reach[k] - state.lift[k]
      spring = Rope {
        climber_stiffness: given.climber_stiffness[k],
        belayer_stiffness: given.belayer_stiffness[k],
        least_share: given.least_share[k],
        most_share: given.most_share[k],
      }

      pull = spring.pull(if is_airborne { stretch } else { 0.0 }, state.stuck_stretch[k])

      recoil = state.fall_speed[k] * out_y - state.x_speed[k] * out_x + state.lift_speed[k]
      kept = larger(1.0 - recoil_loss * larger(recoil, 0.0), 0.0)
      tug = pull.climber_side * kept * given.climber_gain[k]
      fall_speed = state.fall_speed[k] + (gravity * time_step + tug * out_y)
      state.x_speed[k] -= tug * out_x
      state.x[k] = x + state.x_speed[k] * time_step
      state.fall_speed[k] = if is_airborne { fall_speed } else { state.fall_speed[k] }
      state.fallen[k] = smaller(state.fallen[k] + fall_speed * time_step, given.drop[k])

      lift_speed = state.lift_speed[k]
        + (pull.belayer_side * kept * given.belayer_gain[k] - gravity * time_step)
      free_lift = state.lift[k] + lift_speed * time_step
      lift = smaller(larger(free_lift, 0.0), given.max_lift[k])
      state.stuck_stretch[k] = pull.belayer_stretch - (lift - state.lift[k])
      state.lift_speed[k] = if lift == free_lift { lift_speed } else { 0.0 }
      state.lift[k] = lift

      load_x = pull.climber_side * out_x + pull.belayer_side * given.down_x[k]
      load_y = pull.climber_side * out_y + pull.belayer_side * given.down_y[k]
      state.peak_load_squared[k] =
        larger(state.peak_load_squared[k], load_x * load_x + load_y * load_y)
      state.peak_tension[k] = larger(state.peak_tension[k], pull.climber_side)
      state.peak_fallen[k] = larger(state.peak_fallen[k], state.fallen[k])
      state.peak_lift[k] = larger(state.peak_lift[k], if is_airborne { lift } else { 0.0 })
    }
  }
}

fn State.outcome(self, lane: Int, has_landed: Bool) -> Outcome {
  Outcome {
    length: @peak_fallen[lane],
    strike_speed: if has_landed { @fall_speed[lane] } else { none },
    climber_force: @peak_tension[lane],
    screw_force: @peak_load_squared[lane].sqrt(),
    belayer_lift: @peak_lift[lane],
  }
}

// Returns each fall's outcome, in order. It's taken as that fall ends, so it doesn't depend on how
// long the other lanes keep going.
pub fn run(starts: [Setup]) -> List<Outcome> {
  require starts.size <= lane_count

  var given = Constants {}, state = State {}
  for lane, start in starts { load(start, lane, edit given, edit state) }

  var outcomes: List<Outcome?> = List.filled(starts.size, none)
  var progress = zeros, quiet = [0; lane_count]
  while outcomes.any(outcome => outcome is none) {
    run_round(given, edit state)
    for lane in 0..starts.size {
      if outcomes[lane] is not none { continue }
      reached = state.peak_fallen[lane] + state.peak_lift[lane]
      if reached > progress[lane] + least_progress {
        progress[lane] = reached
        quiet[lane] = 0
      } else {
        quiet[lane] += 1
      }

      has_landed = state.fallen[lane] >= given.drop[lane]
      if has_landed or quiet[lane] == quiet_rounds {
        outcomes[lane] = state.outcome(lane, has_landed)
      }
    }
  }

  outcomes.map(outcome => outcome else panic("every fall has ended"))
}
