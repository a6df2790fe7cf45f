// Simulates a fall from every centimeter of several versions of a route, on all the cores.
import parallel
import ./bank { Place }
import ./setup { Setup }
import ./packing { Packed }
import ./pitch { Pitch }
import ./route { Meters }
import ./simulation

// One version's falls. They're dealt out like cards, from the lowest up, so that every share has
// the same amount of work.
pub type Sweep { shares: List<List<Packed>> }

// Returns the fall from `index + 1` centimeters.
pub inline fn Sweep.at(self, index: Size) -> Packed {
  @shares[index % @shares.size][index / @shares.size]
}

pub spec fn Sweep.has(self, index: Size) -> Bool {
  @shares.size > 0 and index / @shares.size < @shares[index % @shares.size].size
}

// The sweep has the outcome of the fall from `index + 1` centimeters, and not some other fall's.
pub spec fn Sweep.is_right_at(self, index: Size, prepared: Pitch) -> Bool {
  @shares.size > 0
    and has_fall(@shares[index % @shares.size], index / @shares.size, prepared, index)
}

pub spec fn Sweep.is_right_for(self, prepared: Pitch) -> Bool {
  every index in 0..prepared.climb.top.units { @is_right_at(index, prepared) }
}

spec fn has_fall(share: [Packed], item: Int, prepared: Pitch, index: Int) -> Bool {
  0 <= item < share.size
    and 0 <= index < prepared.climb.top.units
    and setup_at(prepared, index) is some(start)
    and share[item].is_right_for(start)
}

spec fn is_dealt(share: [Packed], prepared: Pitch, first: Int, share_count: Int) -> Bool {
  opaque

  share_count > 0 and every index in 0..prepared.climb.top.units {
    if index % share_count == first { has_fall(share, index / share_count, prepared, index) }
  }
}

// These two results are optional so that claims can ask about any fall, even one that isn't there.
inline fn setup_at(prepared: Pitch, index: Size) -> Setup? {
  prepared.setup(Meters.units(index + 1))
}

inline fn dealt_setup(pitches: [Pitch], first: Size, share_count: Size, place: Place) -> Setup? {
  setup_at(pitches[place.list], first + place.item * share_count)
}

// Returns one share of each version. They run back to back, so the lanes only drain once.
fn run_share(pitches: [Pitch], first: Size, share_count: Size) -> List<List<Packed>> {
  require first < share_count, pitches.all(version => version.climb.top == pitches[0].climb.top)
  claim result.size == pitches.size
  claim every version, share in result { is_dealt(share, pitches[version], first, share_count) }

  size = (pitches[0].climb.top.units - first).ceil_div(share_count)
  shares = simulation.run_each(
    pitches.size,
    size,
    proof_only(
      range_list(0, pitches.size)
        .map(
          list => range_list(0, size)
            .map(item => dealt_setup(pitches, first, share_count, Place { list, item }))
        )
    ),
    place => dealt_setup(pitches, first, share_count, place),
  )

  prove every list in 0..pitches.size {
    every index in 0..pitches[list].climb.top.units {
      if index % share_count == first {
        has_fall(shares[list], index / share_count, pitches[list], index)
      }
    }
  } by {
    place = Place { list, item: index / share_count }
    prove first + place.item * share_count == index
    prove place.item < size
    prove dealt_setup(pitches, first, share_count, place) is some(start)
      and shares[list][place.item].is_right_for(start)
  }

  shares
}

// Returns a Sweep for each pitch. The outcomes are the same for any `share_count`, and come soonest
// if there's a share for each core.
pub fn run(pitches: [Pitch], share_count: Size) -> List<Sweep> {
  require pitches.size > 0, share_count > 0
  require pitches.all(version => version.climb.top == pitches[0].climb.top)
  claim result.size == pitches.size
  claim every version, swept in result { swept.is_right_for(pitches[version]) }

  dealt = parallel.filled_by(share_count, first => run_share(pitches, first, share_count))
  gather(dealt, pitches.size)
}

// Turns a list for each share into a Sweep for each version.
fn gather(take dealt: List<List<List<Packed>>>, version_count: Size) -> List<Sweep> {
  require dealt.all(shares => shares.size == version_count)
  claim result.size == version_count
  claim every version, swept in result { swept.has_shares(dealt, version, dealt.size) }

  var sweeps = List.filled(version_count, Sweep { shares: [] })
  for shares in take dealt {
    for version, share in take shares { sweeps[version].shares.push(share) }
  }

  sweeps
}

spec fn Sweep.has_shares(self, dealt: [List<List<Packed>>], version: Size, count: Int) -> Bool {
  @shares.size == count <= dealt.size and every first in 0..count {
    version < dealt[first].size and identical(@shares[first], dealt[first][version])
  }
}
