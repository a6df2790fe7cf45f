// Runs falls through the SIMD lanes. As soon as one ends, the next takes its lane.
import ./bank { Bank, Entry }
import ./flight { Flight, Outcome }
import ./setup { Setup }

// Runs the falls `start(0)` to `start(count - 1)`, and passes each one's index and outcome to
// `finish` as it ends. An outcome doesn't depend on what's in the other lanes.
pub simd fn run_each(count: Size, start: fn(Size) -> Setup, finish: fn(Size, Outcome)) {
  var lanes = Bank.new(), next: Size = 0
  while next < count or not lanes.is_empty() {
    while next < count and not lanes.is_full() {
      lanes.add(Entry { index: next, flight: Flight.new(start(next)) })
      next += 1
    }

    lanes.run_round()
    lanes.remove_where(fall => fall.is_over(), entry => finish(entry.index, entry.flight.outcome()))
  }
}

// Returns each fall's outcome, in order.
pub fn run(starts: [Setup]) -> List<Outcome> {
  var outcomes = List.filled(starts.size, flight.idle.outcome())
  run_each(starts.size, i => starts[i], (i, outcome) => { outcomes[i] = outcome })
  outcomes
}
