// A fall from every centimeter of a route. A survey knows nothing of charts or of the zoom.
import ./endings { Fall }
import ./flight { Outcome }
import ./pitch { Pitch }
import ./plain
import ./route { Height, Meters, Route, Surface }
import ./setup { Setup }
import ./sweep { Sweep }

pub type Survey { pub readonly climb: Route, prepared: Pitch, sweep: Sweep }
  claim @climb == @prepared.climb, @sweep.is_right_for(@prepared)

// Surveys versions of a route that all have the same top.
pub fn run(climbs: [Route], core_count: Size) -> List<Frozen<Survey>> {
  claim result.size == climbs.size
  claim every i, surveyed in result { surveyed.climb == climbs[i] }

  pitches = climbs.map(climb => Pitch.new(climb))
  var sweeps = sweep.run(pitches, share_count: core_count)
  var surveys = List<Frozen<Survey>>()
  for i, prepared in take pitches {
    surveys.push(Frozen.of(Survey { climb: climbs[i], prepared, sweep: sweeps.remove(0) }))
  }

  surveys
}

// Only tests use this. The command surveys all its versions at once, by `run`.
pub fn Survey.new(climb: Route) -> Survey {
  claim result.climb == climb

  run([climb], core_count: 1)[0]
}

// Returns the fall from `index + 1` centimeters.
pub inline fn Survey.fall(self, index: Size) -> Fall {
  require index < @climb.top.units
  claim result.feet.units == index + 1, is_plain(result, @climb)

  feet: Height = Meters.units(index + 1)
  below = @prepared.surface_below(feet)
  Fall { feet, below, outcome: @sweep.at(index).outcome(route.to_f32(feet - below.height())) }
}

// Returns the whole route's falls, from the lowest up. A Fall is three times the size of the packed
// one that's kept, so use `fall` where a few at a time will do.
pub fn Survey.falls(self) -> List<Fall> {
  claim are_plain(result, @climb)

  List.filled_by(@climb.top.units, index => @fall(index))
}

// What the fall from this height strikes, if there's such a fall.
pub spec fn Survey.struck_from(self, feet: Height) -> Surface? {
  if feet > @climb.top { none } else { @fall(feet.units - 1).struck() }
}

pub fn plain_outcome(climb: Route, feet: Height) -> Outcome? { plain.fall(Setup.new(climb, feet)) }

// These are the plain simulation's falls from the lowest up, apart from any that left its range.
pub spec fn are_plain(falls: [Fall], climb: Route) -> Bool {
  falls.size == climb.top.units
    and every i, fall in falls { fall.feet.units == i + 1 and is_plain(fall, climb) }
}

pub spec fn is_plain(fall: Fall, climb: Route) -> Bool {
  fall.below == climb.surface_below(fall.feet)
    and if plain_outcome(climb, fall.feet) is some(outcome) { identical(fall.outcome, outcome) }
}
