// Runs falls through the SIMD lanes. As soon as one ends, the next takes its lane. Most of a fall
// is calm bouncing after the catch, which runs in a second bank, with a cheaper step.
import ./bank { Bank, Entry }
import ./flight { Flight, Outcome }
import ./setup { Setup }

// A bank, and the falls that are waiting for a lane in it.
type Lanes { bank: Bank = Bank.new(), waiting: List<Entry> = [] }

inline fn Lanes.admit(edit self) {
  while not @bank.is_full() and @waiting.pop() is some(entry) { @bank.add(entry) }
}

inline fn Lanes.run_round(edit self, is_calm: Bool, edit other: Lanes, finish: fn(Size, Outcome)) {
  @bank.run_round(is_calm)
  @bank.remove_where(
    fall => fall.is_over() | (fall.is_calm() != is_calm),
    entry => {
      if entry.flight.is_over() {
        finish(entry.index, entry.flight.final_outcome())
      } else {
        other.waiting.push(entry)
      }
    },
  )
}

// Runs the falls `start(0)` to `start(count - 1)`, and passes each one's index and outcome to
// `finish` as it ends. An outcome doesn't depend on what's in the other lanes.
pub simd fn run_each(count: Size, start: fn(Size) -> Setup, finish: fn(Size, Outcome)) {
  var watched = Lanes {}, calm = Lanes {}, next: Size = 0
  loop {
    watched.admit()
    calm.admit()
    while next < count and not watched.bank.is_full() {
      watched.bank.add(Entry { index: next, flight: Flight.new(start(next)) })
      next += 1
    }

    if watched.bank.is_empty() and calm.bank.is_empty() { return }

    is_calm = calm.bank.is_full() or watched.bank.is_empty()
    if is_calm {
      calm.run_round(is_calm, edit watched, finish)
    } else {
      watched.run_round(is_calm, edit calm, finish)
    }
  }
}

// Returns each fall's outcome, in order.
pub fn run(starts: [Setup]) -> List<Outcome> {
  var outcomes = List.filled(starts.size, flight.idle.outcome())
  run_each(starts.size, i => starts[i], (i, outcome) => { outcomes[i] = outcome })
  outcomes
}
