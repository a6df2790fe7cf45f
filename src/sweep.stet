// Simulates a fall from every centimeter of several versions of a route, on all the cores.
import parallel
import ./bank { Place }
import ./setup { Setup }
import ./packing { Packed }
import ./pitch { Pitch }
import ./route { Meters }
import ./simulation

// One version's falls. They're dealt out like cards, from the lowest up, so that every share has
// the same amount of work.
pub type Sweep { shares: List<List<Packed>> }

// Returns the fall from `index + 1` centimeters.
pub inline fn Sweep.at(self, index: Size) -> Packed {
  @shares[index % @shares.size][index / @shares.size]
}

// Returns one number for each fall, from the lowest up.
pub inline fn Sweep.column(self, measure: fn(Packed) -> F32) -> List<F32> {
  var values = List.filled(@shares.sum(share => share.size), F32(0))
  for first, share in @shares {
    for i, packed in share { values[first + i * @shares.size] = measure(packed) }
  }

  values
}

// The result is optional so that claims can ask about any place, even one that has no fall.
inline fn setup_at(pitches: [Pitch], first: Size, share_count: Size, place: Place) -> Setup? {
  pitches[place.list].setup(Meters.units(1 + first + place.item * share_count))
}

// Returns one share of each version. They run back to back, so the lanes only drain once.
fn run_share(pitches: [Pitch], first: Size, share_count: Size) -> List<List<Packed>> {
  size = (pitches[0].climb.top.units - first).ceil_div(share_count)
  simulation.run_each(
    pitches.size,
    size,
    proof_only(
      range_list(0, pitches.size)
        .map(list => range_list(0, size)
          .map(item => setup_at(pitches, first, share_count, Place { list, item })))
    ),
    place => setup_at(pitches, first, share_count, place),
  )
}

// Returns a Sweep for each pitch. The outcomes are the same for any `share_count`, and come soonest
// if there's a share for each core.
pub fn run(pitches: [Pitch], share_count: Size) -> List<Sweep> {
  require pitches.size > 0, share_count > 0
  require pitches.all(version => version.climb.top == pitches[0].climb.top)

  var sweeps = pitches.map(_ => Sweep { shares: [] })
  results = parallel.filled_by(share_count, first => run_share(pitches, first, share_count))
  for shares in take results {
    for version, share in take shares { sweeps[version].shares.push(share) }
  }

  sweeps
}
