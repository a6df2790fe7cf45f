// Runs falls through the SIMD lanes. As soon as one ends, the next takes its lane. Most of a fall
// is calm bouncing after the catch, which runs in a second bank, with a cheaper step.
import ./bank { Bank, Entry, Place }
import ./flight { Flight, Outcome }
import ./packing { Packed }
import ./setup { Setup }

// A bank, and the falls that have left the other one since it last had a free lane.
type QueuedBank { bank: Bank = Bank.new(), waiting: List<Entry> = [] }

spec fn QueuedBank.holds(self, entry: Entry) -> Bool { @bank.holds(entry) or entry.is_in(@waiting) }

spec fn is_inside(results: [List<Packed>], place: Place) -> Bool {
  place.list < results.size and place.item < results[place.list].size
}

spec fn has_shape(results: [List<Packed>], lists: Int, items: Int) -> Bool {
  results.size == lists and every list in results { list.size == items }
}

// What the fall at each place starts from.
pub type Starts = List<List<Setup?>>

spec fn start_at(starts: Starts, place: Place) -> Setup? {
  if place.list >= starts.size or place.item >= starts[place.list].size { return none }
  starts[place.list][place.item]
}

spec fn is_on_course(entry: Entry, starts: Starts) -> Bool {
  start_at(starts, entry.place) is some(given) and entry.flight.is_on_course(given)
}

spec fn is_done(results: [List<Packed>], place: Place, starts: Starts) -> Bool {
  is_inside(results, place)
    and start_at(starts, place) is some(given)
    and results[place.list][place.item].is_right_for(given)
}

spec fn QueuedBank.is_sound(self, starts: Starts) -> Bool {
  @bank.is_running() and every entry: Entry {
    if @holds(entry) { is_on_course(entry, starts) }
  }
}

inline fn record(edit results: List<List<Packed>>, entry: Entry, starts: ProofOnly<Starts>) {
  proved require entry.flight.is_over(), is_on_course(entry, starts)
  claim is_done(results, entry.place, starts), gains_on(results, old results, starts)

  results[entry.place.list][entry.place.item] = packing.pack(entry.flight.final_outcome())
}

spec fn gains_on(results: [List<Packed>], before: [List<Packed>], starts: Starts) -> Bool {
  results.size == before.size
    and (every i in 0..results.size { results[i].size == before[i].size })
    and every place: Place {
      if is_done(before, place, starts) { is_done(results, place, starts) }
    }
}

// Gives each waiting fall a lane while there are any, or records its outcome if it's over.
inline fn QueuedBank.admit(edit self, edit results: List<List<Packed>>, starts: ProofOnly<Starts>) {
  proved require @is_sound(starts)
  claim @is_sound(starts), gains_on(results, old results, starts)
  claim @bank.is_full() or @waiting.is_empty()
  claim every entry: Entry {
    if (old self).holds(entry) { @holds(entry) or is_done(results, entry.place, starts) }
  }

  while not @bank.is_full() and @waiting.pop() is some(next) {
    if next.flight.is_over() { record(edit results, next, starts) } else { @bank.add(next) }
  }
}

spec fn is_under_way(a: QueuedBank, b: QueuedBank, place: Place) -> Bool {
  any entry: Entry { entry.place == place and (a.holds(entry) or b.holds(entry)) }
}

inline fn QueuedBank.run_round(
  edit self,
  is_calm: Bool,
  edit other: QueuedBank,
  starts: ProofOnly<Starts>,
) {
  proved require @is_sound(starts), other.is_sound(starts)
  claim @is_sound(starts), other.is_sound(starts)
  claim every place: Place {
    if is_under_way(old self, old other, place) { is_under_way(self, other, place) }
  }

  @bank.run_round(is_calm)
  prove every was: Entry {
    every now: Entry {
      if (old self).bank.holds(was) and now.continues(was) { is_on_course(now, starts) }
    }
  }

  @bank.release(is_calm, edit other.waiting)
}

// Runs the fall `start(place)` for each item of each list, and returns their outcomes. `starts`
// lists the same falls, for the proof.
pub simd fn run_each(
  lists: Size,
  items: Size,
  starts: ProofOnly<Starts>,
  start: fn(Place) -> Setup?,
) -> List<List<Packed>> {
  proved require every place: Place {
    if place.list < lists and place.item < items {
      identical(start_at(starts, place), start(place))
    }
  }

  // Every place gets its own fall's outcome, whatever ran beside it.
  claim has_shape(result, lists, items)
  claim every place: Place {
    if is_inside(result, place) { is_done(result, place, starts) }
  }

  var results = List.filled_by(lists, _ => List.filled(items, packing.blank))
  if items == 0 { return results }

  var watched = QueuedBank {}, calm = QueuedBank {}, next = Place { list: 0, item: 0 }
  loop {
    // Every fall under way is still headed for the plain simulation's outcome.
    invariant watched.is_sound(starts), calm.is_sound(starts)
    invariant has_shape(results, lists, items), next.item < items
    invariant none_is_lost(results, watched, calm, next, starts)

    watched.admit(edit results, starts)
    calm.admit(edit results, starts)
    while next.list < lists and not watched.bank.is_full() {
      invariant watched.is_sound(starts), next.item < items
      invariant watched.bank.is_full() or watched.waiting.is_empty()
      invariant none_is_lost(results, watched, calm, next, starts)

      given = start(next) else panic("every place has a fall")
      watched.bank.add(Entry { place: next, flight: Flight.new(given) })
      next.item += 1
      if next.item == items { next = Place { list: next.list + 1, item: 0 } }
    }

    if watched.bank.is_empty() and calm.bank.is_empty() { return results }

    is_calm = calm.bank.is_full() or watched.bank.is_empty()
    if is_calm {
      calm.run_round(is_calm, edit watched, starts)
    } else {
      watched.run_round(is_calm, edit calm, starts)
    }
  }
}

// Every fall before `next` is under way, or has its outcome recorded.
spec fn none_is_lost(
  results: [List<Packed>],
  a: QueuedBank,
  b: QueuedBank,
  next: Place,
  starts: Starts,
) -> Bool {
  every place: Place {
    if is_inside(results, place) and (place.list, place.item) < (next.list, next.item) {
      is_under_way(a, b, place) or is_done(results, place, starts)
    }
  }
}

// Returns each fall's outcome, in order. Only tests use this, to try falls from different routes
// side by side. The command calls `run_each`, from sweep.stet.
pub fn run(starts: [Setup]) -> List<Outcome> {
  packed = run_each(
    1,
    starts.size,
    proof_only([starts.map(start => some(start))]),
    place => starts.get(place.item),
  )[0]
  List.filled_by(starts.size, i => packed[i].outcome(starts[i].drop))
}
