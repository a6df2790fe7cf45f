// Falls that run side by side, one in each SIMD lane.
part proofs/pipeline

import ./flight { Flight, Given, Mode, State, Step, stage_count, steps_per_round }
import ./rows { Row, row_size }

// Each operation in a time step waits for the one before. So the lanes are in groups, which go
// through the stages one behind another, and the processor always has several to work on.
const group_count = stage_count
const lane_count = group_count * row_size

type Groups<T> = [T; group_count]

// A fall, and its place in the list of outcomes.
pub data Entry { index: Size, flight: Flight }

pub type Bank {
  given: Groups<Given<Row>> = [rows.spread_given(flight.idle.given); group_count],
  states: Groups<State<Row>> = [rows.spread_state(flight.idle.state); group_count],
  indexes: Groups<[Size; row_size]> = [[0; row_size]; group_count],
  busy: Groups<u32> = [0; group_count],  // A bit for each lane that has a fall.
  size: Size = 0,
}

pub fn Bank.new() -> Bank { Bank {} }

pub fn Bank.is_empty(self) -> Bool { @size == 0 }

pub fn Bank.is_full(self) -> Bool { @size == lane_count }

pub fn Bank.add(edit self, entry: Entry) {
  group = @busy.find_where(lanes => lanes.count_ones() < row_size) else panic("there's a free lane")
  k = Int((~@busy[group]).trailing_zeros())
  rows.set_given(edit @given[group], k, entry.flight.given)
  rows.set_state(edit @states[group], k, entry.flight.state)
  @indexes[group][k] = entry.index
  @busy[group] |= u32(1) << k
  @size += 1
}

inline fn Bank.flight(self, group: Int, k: rows.Lane) -> Flight {
  Flight { given: rows.given_at(@given[group], k), state: rows.state_at(@states[group], k) }
}

// Returns a bit for each of the group's falls that passes the test.
inline fn Bank.lanes_where(self, group: Int, passes: fn(Flight) -> Bool) -> u32 {
  var lanes: u32 = 0
  for k in 0..row_size {
    lanes |= if passes(@flight(group, k)) { u32(1) << k } else { 0 }
  }

  lanes & @busy[group]
}

// Frees the lane of each fall that `is_leaving`, and passes the fall to `leave`. A free lane goes
// on computing, and is ignored.
pub inline fn Bank.remove_where(edit self, is_leaving: fn(Flight) -> Bool, leave: fn(Entry)) {
  for group in 0..group_count {
    var leaving = @lanes_where(group, is_leaving)
    @busy[group] &= ~leaving
    while leaving != 0 {
      k = Int(leaving.trailing_zeros())
      leave(Entry { index: @indexes[group][k], flight: @flight(group, k) })
      leaving &= leaving - 1
      @size -= 1
    }
  }
}

inline fn run_stage(
  given: Given<Row>,
  edit states: State<Row>,
  edit steps: Step<Row>,
  stage: flight.Stage,
  mode: Mode,
) {
  claim every k in 0..row_size {
    identical(
      lane_at(states, steps, k),
      flight.after_stage(rows.given_at(given, k), lane_at(old states, old steps, k), stage, mode),
    )
  }

  for k in 0..row_size {
    invariant every i in k..row_size {
      identical(lane_at(states, steps, i), lane_at(old states, old steps, i))
    }

    invariant every i in 0..k {
      identical(
        lane_at(states, steps, i),
        flight.after_stage(rows.given_at(given, i), lane_at(old states, old steps, i), stage, mode),
      )
    }

    lane = flight.after_stage(rows.given_at(given, k), lane_at(states, steps, k), stage, mode)
    rows.set_state(edit states, k, lane.state)
    rows.set_step(edit steps, k, lane.step)
  }
}

inline fn lane_at(states: State<Row>, steps: Step<Row>, k: rows.Lane) -> flight.Lane {
  flight.Lane { state: rows.state_at(states, k), step: rows.step_at(steps, k) }
}

// In each turn, one group begins a time step, and every other is at a later stage of its own. `lap`
// counts the calls since the round began at `start`.
inline fn take_turns(
  given: Groups<Given<Row>>,
  edit states: Groups<State<Row>>,
  edit steps: Groups<Step<Row>>,
  mode: Mode,
  start: ProofOnly<Groups<State<Row>>>,
  lap: Size,
) {
  spec round = Round { given, start, mode }
  proved require round.has_taken(lap * group_count, states, steps)
  claim round.has_taken((lap + 1) * group_count, states, steps)

  for turn in 0..group_count {
    invariant round.has_taken(lap * group_count + turn, states, steps)

    for stage in 0..stage_count {
      invariant every g in 0..group_count {
        round.has_run(
          g,
          lap * group_count
            + turn
            - g
            + (if (turn + group_count - g) % group_count < stage { 1 } else { 0 }),
          states[g],
          steps[g],
        )
      }

      group = (turn + group_count - stage) % group_count
      spec (old_states, old_steps) = (states[group], steps[group])
      time_step = if stage > turn { lap - 1 } else { lap }
      prove lap * group_count + turn - group == time_step * stage_count + stage
      if 0 <= time_step < steps_per_round {
        run_stage(given[group], edit states[group], edit steps[group], stage, mode)
        proof one_more_stage(
          round,
          group,
          lap * group_count + turn - group,
          stage,
          old_states,
          old_steps,
          states[group],
          steps[group],
        )
      } else {
        proof idle_stage(round, group, lap * group_count + turn - group, old_states, old_steps)
      }
    }
  }
}

// A local copy can stay in registers. It's made lane by lane, or the compiler would edit in place.
inline fn copy_lanes(edit to: State<Row>, from: State<Row>) {
  claim every k in 0..row_size { identical(rows.state_at(to, k), rows.state_at(from, k)) }

  for k in 0..row_size {
    invariant every i in 0..k { identical(rows.state_at(to, i), rows.state_at(from, i)) }

    rows.set_state(edit to, k, rows.state_at(from, k))
  }
}

// Moves each lane of `kept` on to where its round ended, if that round stands.
inline fn settle(
  given: Given<Row>,
  edit kept: State<Row>,
  states: State<Row>,
  steps: Step<Row>,
  mode: Mode,
) {
  claim every k in 0..row_size {
    identical(
      rows.state_at(kept, k),
      flight.settled(
        rows.given_at(given, k),
        rows.state_at(old kept, k),
        lane_at(states, steps, k),
        mode,
      ),
    )
  }

  for k in 0..row_size {
    invariant every i in k..row_size {
      identical(rows.state_at(kept, i), rows.state_at(old kept, i))
    }

    invariant every i in 0..k {
      identical(
        rows.state_at(kept, i),
        flight.settled(
          rows.given_at(given, i),
          rows.state_at(old kept, i),
          lane_at(states, steps, i),
          mode,
        ),
      )
    }

    start = rows.state_at(kept, k)
    end = flight.settled(rows.given_at(given, k), start, lane_at(states, steps, k), mode)
    rows.set_state(edit kept, k, end)
  }
}

inline fn Bank.run_round_in(edit self, mode: Mode) {
  claim @follows(old self, mode)

  spec round = Round { given: @given, start: @states, mode }
  var states = [rows.spread_state(flight.idle.state); group_count]
  for group in 0..group_count {
    invariant every g in 0..group {
      round.has_run(g, -g, states[g], rows.spread_step(flight.blank_step))
    }

    copy_lanes(edit states[group], @states[group])
    proof no_stages_yet(round, group, states[group])
  }

  var steps = [rows.spread_step(flight.blank_step); group_count]
  take_turns(@given, edit states, edit steps, mode, proof_only(@states), 0)
  for lap in 1..steps_per_round {
    invariant round.has_taken(lap * group_count, states, steps)

    take_turns(@given, edit states, edit steps, mode, proof_only(@states), lap)
  }

  take_turns(@given, edit states, edit steps, mode, proof_only(@states), steps_per_round)

  for group in 0..group_count {
    invariant every g in group..group_count { identical(@states[g], round.start[g]) }
    invariant every g in 0..group { round.has_ended(g, @states[g]) }

    settle(@given[group], edit @states[group], states[group], steps[group], mode)
    proof all_stages(round, group, states[group], steps[group], @states[group])
  }
}

// Every lane has run one round just as it would alone, and holds the same fall as before.
spec fn Bank.follows(self, before: Bank, mode: Mode) -> Bool {
  identical(@given, before.given)
    and @indexes == before.indexes
    and @busy == before.busy
    and @size == before.size
    and every group in 0..group_count {
      every k in 0..row_size {
        identical(@flight(group, k), before.flight(group, k).after_round(mode))
      }
    }
}

// Each mode is compiled separately.
simd fn Bank.watch_swinging(edit self) {
  claim @follows(old self, Mode { is_calm: false, is_plumb: false })

  @run_round_in(Mode { is_calm: false, is_plumb: false })
}

simd fn Bank.watch_plumb(edit self) {
  claim @follows(old self, Mode { is_calm: false, is_plumb: true })

  @run_round_in(Mode { is_calm: false, is_plumb: true })
}

simd fn Bank.coast_swinging(edit self) {
  claim @follows(old self, Mode { is_calm: true, is_plumb: false })

  @run_round_in(Mode { is_calm: true, is_plumb: false })
}

simd fn Bank.coast_plumb(edit self) {
  claim @follows(old self, Mode { is_calm: true, is_plumb: true })

  @run_round_in(Mode { is_calm: true, is_plumb: true })
}

pub simd fn Bank.run_round(edit self, is_calm: Bool) {
  var swinging: u32 = 0
  for group in 0..group_count { swinging |= @lanes_where(group, fall => fall.swings()) }
  match (is_calm, swinging == 0) {
    (false, false) => @watch_swinging()
    (false, true) => @watch_plumb()
    (true, false) => @coast_swinging()
    (true, true) => @coast_plumb()
  }
}
