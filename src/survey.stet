// A fall from every centimeter of a route, and what those falls add up to.
part proofs/summing_up

import ./endings { Fall, Worst }
import ./plain
import ./setup { Setup }
import ./route { Height, Meters, Route, Surface }
import ./pitch { Pitch }
import ./flight { Outcome }
import ./strikes { StrikeZone, is_listed }
import ./sweep { Sweep }

// The falls that make one row of the text chart.
pub data Band { low: Height, high: Height, worst: Worst }

const max_bands = 40

// The smallest round height that keeps the chart within `max_bands`.
fn band_height(top: Height) -> Meters {
  choices: List<Meters> = [0.25, 0.5, 1, 2, 2.5]
  choices.first_where(height => height * max_bands >= top) else panic("the last covers any route")
}

// All that a chart shows of one route.
pub data Survey {
  title: Text,
  climb: Route,
  prepared: Pitch,
  sweep: Sweep,
  zones: List<StrikeZone>,  // These cover the whole route, so that zooming in hides no strike.

  // The rest is about the falls from this height and below.
  shown_top: Height,
  shown_zones: List<StrikeZone>,
  bands: List<Band>,
}

pub fn Survey.is_zoomed(self) -> Bool { @shown_top < @climb.top }

inline fn fall_at(prepared: Pitch, swept: Sweep, index: Size) -> Fall {
  feet: Height = Meters.units(index + 1)
  below = prepared.surface_below(feet)
  Fall { feet, below, outcome: swept.at(index).outcome(route.to_f32(feet - below.height())) }
}

// A Fall is three times the size of a packed one, so only one band is unpacked at a time.
simd fn Survey.sum_up(edit self, prepared: Pitch) {
  spec was_blank = (old @zones).is_empty()
  require @shown_top <= @climb.top
  claim @climb == old @climb, @shown_top == old @shown_top, identical(@sweep, old @sweep)
  claim if was_blank { lists_first(@climb.top.units, @zones, prepared, @sweep) }
  claim if was_blank {
    lists_first(@shown_top.units, @shown_zones, prepared, @sweep)
  }

  claim marks_first(@shown_top.units, @bands, prepared, @sweep)

  count = @shown_top.units
  band_size = band_height(@shown_top).units
  var start: Size = 0
  while start < count {
    // The list covers every centimeter below this band.
    invariant if was_blank { lists_first(start, @zones, prepared, @sweep) }

    // So do the rows.
    invariant marks_first(start, @bands, prepared, @sweep)

    size = min(band_size, count - start)
    falls = List.filled_by(size, i => fall_at(prepared, @sweep, start + i))
    spec (bands, zones) = (@bands, @zones)
    band = Band { low: falls[0].feet, high: falls[size - 1].feet, worst: endings.worst(falls) }
    @bands.push(band)
    strikes.add(edit @zones, falls)
    proof band_marks_its_strikes(start, falls, bands, band, prepared, @sweep)
    proof zones_gain_its_strikes(start, falls, zones, @zones, prepared, @sweep)
    start += size
  }

  @shown_zones = @zones
  higher = List.filled_by(@climb.top.units - count, i => fall_at(prepared, @sweep, count + i))
  strikes.add(edit @zones, higher)
  proof zones_gain_its_strikes(count, higher, @shown_zones, @zones, prepared, @sweep)
}

pub fn plain_outcome(climb: Route, feet: Height) -> Outcome? { plain.fall(Setup.new(climb, feet)) }

// These are the plain simulation's falls from the lowest up, apart from any that left its range.
pub spec fn are_plain(falls: [Fall], climb: Route) -> Bool {
  falls.size == climb.top.units
    and every i, fall in falls { fall.feet.units == i + 1 and is_plain(fall, climb) }
}

pub spec fn is_plain(fall: Fall, climb: Route) -> Bool {
  fall.below == climb.surface_below(fall.feet)
    and if plain_outcome(climb, fall.feet) is some(outcome) { identical(fall.outcome, outcome) }
}

// The row for this height says that a fall strikes something.
spec fn is_marked(feet: Height, bands: [Band]) -> Bool {
  any band in bands {
    band.low <= feet <= band.high and band.worst.ending is :ground_strike | :ledge_strike
  }
}

// This height is on the list just if the plain simulation's fall from it strikes, and then it's
// with the nearest surface below, and its row shows a strike too, unless it's above the zoom.
spec fn Survey.matches_plain_at(self, feet: Height) -> Bool {
  if feet > @climb.top {
    return every surface: Surface { not is_listed(feet, surface, @zones) }
  }

  outcome = plain_outcome(@climb, feet) else return true  // It left the range that proofs cover.
  is_strike = outcome.strike_speed is not none
  (if is_strike and feet <= @shown_top { is_marked(feet, @bands) }) and every surface: Surface {
    is_listed(feet, surface, @zones) == (is_strike and surface == @climb.surface_below(feet))
  }
}

pub data Version { title: Text, climb: Route }

// The height of the highest fall to show.
pub type Zoom = Meters where 1 <= it <= 100

// Surveys versions of a route that all have the same top.
pub fn compare(versions: [Version], core_count: Size, zoom: Zoom? = none) -> List<Survey> {
  // The list of falls that strike a ledge or the ground matches a plain simulation.
  claim result.size == versions.size
  claim every i, shown in result {
    shown.climb == versions[i].climb and every feet: Height { shown.matches_plain_at(feet) }
  }

  claim every shown in result { shown.has_plain_falls() }

  // The whole climb is shown, unless the zoom is below its top.
  claim every shown in result {
    if zoom is some(height) and height < shown.climb.top {
      shown.shown_top == height
    } else {
      shown.shown_top == shown.climb.top
    }
  }

  // The stretches that are drawn and summed up are the listed ones, as far up as is shown.
  claim every shown in result {
    every feet: Height {
      every surface: Surface {
        is_listed(feet, surface, shown.shown_zones)
          == (feet <= shown.shown_top and is_listed(feet, surface, shown.zones))
      }
    }
  }

  pitches = versions.map(version => Pitch.new(version.climb))
  sweeps = sweep.run(pitches, share_count: core_count)
  var surveys = List<Survey>()
  for i, swept in take sweeps {
    invariant every j, shown in surveys { shown.is_swept(pitches[j]) and shown.zones.is_empty() }

    Version { title, climb } = versions[i]
    surveys.push(Survey {
      title,
      climb,
      prepared: pitches[i],
      sweep: swept,
      zones: [],
      shown_top: if zoom is some(height) { min(height, climb.top) } else { climb.top },
      shown_zones: [],
      bands: [],
    })
  }

  surveys.parallel_each((i, edit shown) => {
    invariant surveys.size == pitches.size
    invariant every j, other in surveys {
      other.is_swept(pitches[j])
        and if j < i { other.is_summed_up(pitches[j]) } else { other.zones.is_empty() }
    }

    shown.sum_up(pitches[i])
  })

  prove every i in 0..surveys.size {
    every feet: Height { surveys[i].matches_plain_at(feet) }
  } by {
    summed_up_matches_plain(surveys[i], pitches[i], feet)
  }

  prove every i in 0..surveys.size { surveys[i].has_plain_falls() } by {
    swept_falls_are_plain(surveys[i], pitches[i])
  }

  surveys
}

pub fn Survey.new(title: Str, climb: Route, zoom: Zoom? = none) -> Survey {
  claim result.climb == climb, result.has_plain_falls()

  compare([Version { title, climb }], core_count: 1, zoom)[0]
}

// Returns the fall from `index + 1` centimeters.
pub inline fn Survey.fall(self, index: Size) -> Fall { fall_at(@prepared, @sweep, index) }

// Returns the whole route's falls, from the lowest up.
pub fn Survey.falls(self) -> List<Fall> {
  claim if @has_plain_falls() { are_plain(result, @climb) }

  List.filled_by(@climb.top.units, index => @fall(index))
}

// Each fall is the same as without the zoom, to the last bit, unless it leaves the range that
// proofs cover.
pub proof fn zooming_changes_no_fall(climb: Route, zoom: Zoom, feet: Height) {
  require feet <= climb.top, plain_outcome(climb, feet) is not none
  claim if Survey.new("", climb, zoom) returns zoomed and Survey.new("", climb) returns whole {
    if zoomed.falls() returns now and whole.falls() returns was {
      identical(now[feet.units - 1], was[feet.units - 1])
    }
  }
}

// How much of the part that's shown a fall strikes something from.
pub fn Survey.strike_length(self) -> Meters { strikes.total_length(@shown_zones) }

// The speed of the fastest strike among the falls shown, or 0 if there's none.
pub fn Survey.top_strike_speed(self) -> F32 {
  endings.greatest(@shown_zones, zone => zone.top_speed)
}

// Whether any fall that's shown pulls the belayer into the first screw.
pub fn Survey.has_belayer_collision(self) -> Bool {
  @climb.reaches_first_screw(@worst().belayer_lift)
}

pub fn Survey.worst(self) -> Worst { Worst.among(@bands, band => band.worst) }
