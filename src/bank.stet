// Falls that run side by side, one in each SIMD lane.
part proofs/pipeline, proofs/lanes

import masks
import ./flight { Flight, Given, Mode, State, Step, stage_count, steps_per_round }
import ./vectors { Vector, lane_count }
import ./setup { Setup }

// Each operation in a time step waits for the one before. So the lanes are in groups, which go
// through the stages one behind another, and the processor always has several to work on.
const group_count = stage_count

type Groups<T> = [T; group_count]

// Where a fall's outcome goes, among several lists of them.
pub data Place { list: Size, item: Size }

pub data Entry { place: Place, flight: Flight }

pub spec fn Entry.is_in(self, entries: [Entry]) -> Bool {
  any other in entries { identical(other, self) }
}

pub type Bank {
  given: Groups<Given<Vector>> = [vectors.spread_given(flight.idle.given); group_count],
  states: Groups<State<Vector>> = [vectors.spread_state(flight.idle.state); group_count],
  places: Groups<[Place; lane_count]> = [[Place { list: 0, item: 0 }; lane_count]; group_count],
  busy: Groups<u16> = [0; group_count],  // A bit for each lane that has a fall.
}

inline fn Bank.flight(self, group: Group, k: vectors.LaneIndex) -> Flight {
  Flight { given: vectors.given_at(@given[group], k), state: vectors.state_at(@states[group], k) }
}

inline fn Bank.entry(self, group: Group, k: vectors.LaneIndex) -> Entry {
  Entry { place: @places[group][k], flight: @flight(group, k) }
}

spec fn Bank.holds_at(self, group: Group, k: vectors.LaneIndex, entry: Entry) -> Bool {
  has_bit(@busy[group], k) and identical(@entry(group, k), entry)
}

pub spec fn Bank.holds(self, entry: Entry) -> Bool {
  opaque

  any group in 0..group_count {
    any k in 0..lane_count { @holds_at(group, k, entry) }
  }
}

pub spec fn Bank.is_running(self) -> Bool {
  every entry: Entry {
    if @holds(entry) { not entry.flight.is_over() }
  }
}

pub fn Bank.new() -> Bank {
  claim every entry: Entry { not result.holds(entry) }

  Bank {}
}

pub fn Bank.is_empty(self) -> Bool {
  claim if result {
    every entry: Entry { not @holds(entry) }
  }

  @busy.all(lanes => lanes == 0)
}

pub fn Bank.is_full(self) -> Bool {
  claim if result { not @is_empty() }

  @busy.all(lanes => lanes == u16.max_value())
}

pub fn Bank.add(edit self, added: Entry) {
  claim every entry: Entry {
    @holds(entry) == ((old self).holds(entry) or identical(entry, added))
  }

  group = @busy.find_where(lanes => lanes != u16.max_value()) else panic("there's a free lane")
  k = first_lane(~@busy[group])
  vectors.set_given(edit @given[group], k, added.flight.given)
  vectors.set_state(edit @states[group], k, added.flight.state)
  @places[group][k] = added.place
  @busy[group] = flipped(@busy[group], k)
  prove @holds_at(group, k, added)
}

inline fn first_lane(lanes: u16) -> vectors.LaneIndex {
  require lanes != 0
  claim has_bit(lanes, result)

  lanes.trailing_zeros()
}

inline fn flipped(lanes: u16, lane: vectors.LaneIndex) -> u16 {
  claim every k in 0..lane_count { has_bit(result, k) == (has_bit(lanes, k) != (k == lane)) }

  lanes ^ (u16(1) << lane)
}

// Returns a bit for each of the group's falls that passes the test.
inline fn Bank.lanes_where(self, group: Group, passes: fn(Flight) -> Bool) -> u16 {
  claim every k in 0..lane_count {
    has_bit(result, k) == (has_bit(@busy[group], k) and passes(@flight(group, k)))
  }

  masks.bitmask_x16(k => passes(@flight(group, k))) & @busy[group]
}

// Between them, the bank and the list have the same falls as they did before.
spec fn Bank.keeps_all(self, left: [Entry], before: Bank, left_before: [Entry]) -> Bool {
  every entry: Entry {
    (@holds(entry) or entry.is_in(left)) == (before.holds(entry) or entry.is_in(left_before))
  }
}

inline fn Bank.release_lane(edit self, group: Group, k: vectors.LaneIndex, edit left: List<Entry>) {
  proved require has_bit(@busy[group], k)
  claim @keeps_all(left, old self, old left)

  left.push(@entry(group, k))
  @busy[group] = flipped(@busy[group], k)
}

// Moves each fall that's over, or belongs in the other bank, to `left`. Its lane goes on computing,
// and is ignored.
pub inline fn Bank.release(edit self, is_calm: Bool, edit left: List<Entry>) {
  claim @keeps_all(left, old self, old left), @is_running()

  for group in 0..group_count {
    invariant every g in 0..group { @is_running_but(g, 0) }

    var leaving = @lanes_where(group, fall => fall.is_over() | (fall.is_calm() != is_calm))
    while leaving != 0 {
      invariant @is_running_but(group, leaving)

      k = first_lane(leaving)
      @release_lane(group, k, edit left)
      leaving = flipped(leaving, k)
    }
  }
}

// This takes all the groups, since passing it just one makes the AVX2 code half as fast.
inline fn run_stage(
  given: Groups<Given<Vector>>,
  edit states: Groups<State<Vector>>,
  edit steps: Groups<Step<Vector>>,
  group: Group,
  stage: flight.Stage,
  mode: Mode,
) {
  claim every k in 0..lane_count {
    identical(
      lane_at(states[group], steps[group], k),
      flight.after_stage(
        vectors.given_at(given[group], k),
        lane_at((old states)[group], (old steps)[group], k),
        stage,
        mode,
      ),
    )
  }

  claim every g in 0..group_count {
    g == group or identical((states[g], steps[g]), ((old states)[g], (old steps)[g]))
  }

  for k in 0..lane_count {
    invariant every i in k..lane_count {
      identical(
        lane_at(states[group], steps[group], i),
        lane_at((old states)[group], (old steps)[group], i),
      )
    }

    invariant every i in 0..k {
      identical(
        lane_at(states[group], steps[group], i),
        flight.after_stage(
          vectors.given_at(given[group], i),
          lane_at((old states)[group], (old steps)[group], i),
          stage,
          mode,
        ),
      )
    }

    lane = flight.after_stage(
      vectors.given_at(given[group], k),
      lane_at(states[group], steps[group], k),
      stage,
      mode,
    )
    vectors.set_state(edit states[group], k, lane.state)
    vectors.set_step(edit steps[group], k, lane.step)
  }
}

inline fn lane_at(
  states: State<Vector>,
  steps: Step<Vector>,
  k: vectors.LaneIndex,
) -> flight.LaneState {
  flight.LaneState { state: vectors.state_at(states, k), step: vectors.step_at(steps, k) }
}

type Phase = filling | full | draining

inline fn Phase.is_due(self, turn: Int, stage: Int) -> Bool {
  match self {
    :filling => stage <= turn
    :full => true
    :draining => stage > turn
  }
}

// In each turn, one group begins a time step, and every other is at a later stage of its own. `lap`
// counts the calls since the round began at `start`.
inline fn take_turns(
  given: Groups<Given<Vector>>,
  edit states: Groups<State<Vector>>,
  edit steps: Groups<Step<Vector>>,
  mode: Mode,
  phase: Phase,
  start: ProofOnly<Groups<State<Vector>>>,
  lap: ProofOnly<Int>,
) {
  spec round = Round { given, start, mode }
  proved require match phase {
    :filling => lap == 0
    :full => 0 < lap < steps_per_round
    :draining => lap == steps_per_round
  }

  proved require round.has_taken(lap * group_count, states, steps)
  claim round.has_taken((lap + 1) * group_count, states, steps)

  for turn in 0..group_count {
    for stage in 0..stage_count {
      invariant every g in 0..group_count {
        round.has_run(
          g,
          lap * group_count
            + turn
            - g
            + (if (turn + group_count - g) % group_count < stage { 1 } else { 0 }),
          states[g],
          steps[g],
        )
      }

      group = (turn + group_count - stage) % group_count
      spec (old_states, old_steps) = (states[group], steps[group])
      if phase.is_due(turn, stage) {
        run_stage(given, edit states, edit steps, group, stage, mode)
        proof one_more_stage(
          round,
          group,
          lap * group_count + turn - group,
          stage,
          old_states,
          old_steps,
          states[group],
          steps[group],
        )
      } else {
        proof idle_stage(round, group, lap * group_count + turn - group, old_states, old_steps)
      }
    }
  }
}

// A local copy can stay in registers. It's made lane by lane, or the compiler would edit in place.
inline fn copy_lanes(edit to: State<Vector>, from: State<Vector>) {
  claim every k in 0..lane_count {
    identical(vectors.state_at(to, k), vectors.state_at(from, k))
  }

  for k in 0..lane_count { vectors.set_state(edit to, k, vectors.state_at(from, k)) }
}

// Moves each lane of `kept` on to where its round ended, if that round stands.
inline fn settle(
  given: Given<Vector>,
  edit kept: State<Vector>,
  states: State<Vector>,
  steps: Step<Vector>,
  mode: Mode,
) {
  claim every k in 0..lane_count {
    identical(
      vectors.state_at(kept, k),
      flight.settled(
        vectors.given_at(given, k),
        vectors.state_at(old kept, k),
        lane_at(states, steps, k),
        mode,
      ),
    )
  }

  for k in 0..lane_count {
    invariant every i in k..lane_count {
      identical(vectors.state_at(kept, i), vectors.state_at(old kept, i))
    }

    invariant every i in 0..k {
      identical(
        vectors.state_at(kept, i),
        flight.settled(
          vectors.given_at(given, i),
          vectors.state_at(old kept, i),
          lane_at(states, steps, i),
          mode,
        ),
      )
    }

    start = vectors.state_at(kept, k)
    end = flight.settled(vectors.given_at(given, k), start, lane_at(states, steps, k), mode)
    vectors.set_state(edit kept, k, end)
  }
}

inline fn Bank.run_round_in(edit self, mode: Mode) {
  claim @follows(old self, mode)

  spec round = Round { given: @given, start: @states, mode }
  var states = [vectors.spread_state(flight.idle.state); group_count]
  for group in 0..group_count { copy_lanes(edit states[group], @states[group]) }

  var steps = [vectors.spread_step(flight.blank_step); group_count]
  take_turns(@given, edit states, edit steps, mode, :filling, proof_only(@states), proof_only(0))
  for lap in 1..steps_per_round {
    // Each lap takes every group through one whole time step.
    invariant round.has_taken(lap * group_count, states, steps)

    take_turns(@given, edit states, edit steps, mode, :full, proof_only(@states), proof_only(lap))
  }

  take_turns(
    @given,
    edit states,
    edit steps,
    mode,
    :draining,
    proof_only(@states),
    proof_only(steps_per_round),
  )

  for group in 0..group_count {
    invariant every g in group..group_count { identical(@states[g], round.start[g]) }
    invariant every g in 0..group { round.has_ended(g, @states[g]) }

    settle(@given[group], edit @states[group], states[group], steps[group], mode)
    proof all_stages(round, group, states[group], steps[group], @states[group])
  }
}

// Every lane has run one round just as it would alone, and holds the same fall as before.
spec fn Bank.follows(self, before: Bank, mode: Mode) -> Bool {
  identical(@given, before.given)
    and identical(@places, before.places)
    and @busy == before.busy
    and every group in 0..group_count {
      every k in 0..lane_count {
        identical(@flight(group, k), before.flight(group, k).after_round(mode))
      }
    }
}

// Each mode is compiled separately.
simd fn Bank.watch_swinging(edit self) {
  claim @follows(old self, Mode { is_calm: false, is_plumb: false })

  @run_round_in(Mode { is_calm: false, is_plumb: false })
}

simd fn Bank.watch_plumb(edit self) {
  claim @follows(old self, Mode { is_calm: false, is_plumb: true })

  @run_round_in(Mode { is_calm: false, is_plumb: true })
}

simd fn Bank.coast_swinging(edit self) {
  claim @follows(old self, Mode { is_calm: true, is_plumb: false })

  @run_round_in(Mode { is_calm: true, is_plumb: false })
}

simd fn Bank.coast_plumb(edit self) {
  claim @follows(old self, Mode { is_calm: true, is_plumb: true })

  @run_round_in(Mode { is_calm: true, is_plumb: true })
}

inline fn Bank.is_plumb(self) -> Bool {
  claim if result {
    every group in 0..group_count { @is_plumb_in(group) }
  }

  var swinging: u16 = 0
  for group in 0..group_count { swinging |= @lanes_where(group, fall => fall.swings()) }

  swinging == 0
}

pub spec fn Entry.continues(self, before: Entry) -> Bool {
  @place == before.place and keeps_course(before.flight, @flight)
}

spec fn keeps_course(before: Flight, after: Flight) -> Bool {
  opaque

  every start: Setup {
    if before.is_on_course(start) { after.is_on_course(start) }
  }
}

spec fn Bank.continues(self, before: Bank) -> Bool {
  (every now: Entry {
    if @holds(now) {
      any was: Entry { before.holds(was) and now.continues(was) }
    }
  })
    and every was: Entry {
      if before.holds(was) {
        any now: Entry { @holds(now) and now.continues(was) }
      }
    }
}

pub simd fn Bank.run_round(edit self, is_calm: Bool) {
  proved require @is_running()

  // The bank holds the same falls as before, each one round further along its course.
  claim @continues(old self)

  is_plumb = @is_plumb()
  match (is_calm, is_plumb) {
    (false, false) => @watch_swinging()
    (false, true) => @watch_plumb()
    (true, false) => @coast_swinging()
    (true, true) => @coast_plumb()
  }

  proof round_continues_each_fall(old self, self, Mode { is_calm, is_plumb })
}
