// Falls that run side by side, one in each SIMD lane.
import ./flight { Flight, Given, Mode, State, Step, stage_count, steps_per_round }
import ./rows { Row, row_size }

// Each operation in a time step waits for the one before. So the lanes are in groups, which go
// through the stages one behind another, and the processor always has several to work on.
const group_count = stage_count
const lane_count = group_count * row_size

type Groups<T> = [T; group_count]

// A fall, and its place in the list of outcomes.
pub data Entry { index: Size, flight: Flight }

pub type Bank {
  given: Groups<Given<Row>> = [rows.spread_given(flight.idle.given); group_count],
  states: Groups<State<Row>> = [rows.spread_state(flight.idle.state); group_count],
  indexes: Groups<[Size; row_size]> = [[0; row_size]; group_count],
  busy: Groups<u32> = [0; group_count],  // A bit for each lane that has a fall.
  size: Size = 0,
}

pub fn Bank.new() -> Bank { Bank {} }

pub fn Bank.is_empty(self) -> Bool { @size == 0 }

pub fn Bank.is_full(self) -> Bool { @size == lane_count }

pub fn Bank.add(edit self, entry: Entry) {
  group = @busy.find_where(lanes => lanes.count_ones() < row_size) else panic("there's a free lane")
  k = Int((~@busy[group]).trailing_zeros())
  rows.set_given(edit @given[group], k, entry.flight.given)
  rows.set_state(edit @states[group], k, entry.flight.state)
  @indexes[group][k] = entry.index
  @busy[group] |= u32(1) << k
  @size += 1
}

inline fn Bank.flight(self, group: Int, k: rows.Lane) -> Flight {
  Flight { given: rows.given_at(@given[group], k), state: rows.state_at(@states[group], k) }
}

// Returns a bit for each of the group's falls that passes the test.
inline fn Bank.lanes_where(self, group: Int, passes: fn(Flight) -> Bool) -> u32 {
  var lanes: u32 = 0
  for k in 0..row_size {
    lanes |= if passes(@flight(group, k)) { u32(1) << k } else { 0 }
  }

  lanes & @busy[group]
}

// Frees the lane of each fall that `is_leaving`, and passes the fall to `leave`. A free lane goes
// on computing, and is ignored.
pub inline fn Bank.remove_where(edit self, is_leaving: fn(Flight) -> Bool, leave: fn(Entry)) {
  for group in 0..group_count {
    var leaving = @lanes_where(group, is_leaving)
    @busy[group] &= ~leaving
    while leaving != 0 {
      k = Int(leaving.trailing_zeros())
      leave(Entry { index: @indexes[group][k], flight: @flight(group, k) })
      leaving &= leaving - 1
      @size -= 1
    }
  }
}

// In each turn, one group begins a time step, and every other is at a later stage of its own.
inline fn take_turns(
  given: Groups<Given<Row>>,
  edit states: Groups<State<Row>>,
  edit steps: Groups<Step<Row>>,
  mode: Mode,
  is_due: fn(Int, Int) -> Bool,
) {
  for turn in 0..group_count {
    for stage in 0..stage_count {
      group = (turn + group_count - stage) % group_count
      if is_due(turn, stage) {
        for k in 0..row_size {
          var state = rows.state_at(states[group], k), step = rows.step_at(steps[group], k)
          flight.run_stage(rows.given_at(given[group], k), edit state, edit step, stage, mode)
          rows.set_state(edit states[group], k, state)
          rows.set_step(edit steps[group], k, step)
        }
      }
    }
  }
}

inline fn Bank.run_round_in(edit self, mode: Mode) {
  // A local copy can stay in registers. It's made lane by lane, or the compiler would edit in
  // place.
  var states = [rows.spread_state(flight.idle.state); group_count]
  for group in 0..group_count {
    for k in 0..row_size {
      rows.set_state(edit states[group], k, rows.state_at(@states[group], k))
    }
  }

  var steps = [rows.spread_step(flight.blank_step); group_count]
  take_turns(@given, edit states, edit steps, mode, (turn, stage) => stage <= turn)
  for _ in 1..steps_per_round {
    take_turns(@given, edit states, edit steps, mode, (_, _) => true)
  }

  take_turns(@given, edit states, edit steps, mode, (turn, stage) => stage > turn)

  for group in 0..group_count {
    for k in 0..row_size {
      var state = rows.state_at(states[group], k)
      last = rows.step_at(steps[group], k)
      stands = flight.end_round(rows.given_at(@given[group], k), edit state, last, mode)
      undone = State { ..rows.state_at(@states[group], k), calm: 0.0 }
      rows.set_state(edit @states[group], k, if stands { state } else { undone })
    }
  }
}

// Each mode is compiled separately.
simd fn Bank.watch_swinging(edit self) { @run_round_in(Mode { is_calm: false, is_plumb: false }) }

simd fn Bank.watch_plumb(edit self) { @run_round_in(Mode { is_calm: false, is_plumb: true }) }

simd fn Bank.coast_swinging(edit self) { @run_round_in(Mode { is_calm: true, is_plumb: false }) }

simd fn Bank.coast_plumb(edit self) { @run_round_in(Mode { is_calm: true, is_plumb: true }) }

pub simd fn Bank.run_round(edit self, is_calm: Bool) {
  var swinging: u32 = 0
  for group in 0..group_count { swinging |= @lanes_where(group, fall => fall.swings()) }
  match (is_calm, swinging == 0) {
    (false, false) => @watch_swinging()
    (false, true) => @watch_plumb()
    (true, false) => @coast_swinging()
    (true, true) => @coast_plumb()
  }
}
