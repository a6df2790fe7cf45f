// Runs falls through the SIMD lanes. As soon as one ends, the next takes its lane.
import ./bank { Bank, Entry }
import ./flight { Flight, Outcome }
import ./setup { Setup }

// Returns each fall's outcome, in order. It doesn't depend on what's in the other lanes.
pub simd fn run(starts: [Setup]) -> List<Outcome> {
  var outcomes = List.filled(starts.size, flight.idle.outcome())
  var lanes = Bank.new(), next: Size = 0
  while next < starts.size or not lanes.is_empty() {
    while next < starts.size and not lanes.is_full() {
      lanes.add(Entry { index: next, flight: Flight.new(starts[next]) })
      next += 1
    }

    lanes.run_round()
    lanes.remove_where(
      fall => fall.is_over(),
      entry => { outcomes[entry.index] = entry.flight.outcome() },
    )
  }

  outcomes
}
