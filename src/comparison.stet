// What changes when screws pull out, compared with the route as described.
part proofs/screw_by_screw

import ./endings { Fall }
import ./route { Height, Meters, Route, Screw, Surface, harness_height }
import ./setup
import ./strikes { StrikeZone }
import ./survey { Survey }

// Both falls are from the same height.
fn is_new_strike(fall: Fall, described: Fall) -> Bool {
  fall.struck() is not none and described.struck() is none
}

// Returns the stretches from which a fall strikes something in `pulled`, but not in `described`, as
// far up as `top`.
pub fn new_strikes(pulled: Survey, described: Survey, top: Height) -> List<StrikeZone> {
  require top <= pulled.climb.top, pulled.climb.top == described.climb.top

  // A height is listed just if that's so in the plain simulation, and with the surface below it.
  claim every feet: Height {
    if survey.plain_outcome(pulled.climb, feet) is some(now)
        and survey.plain_outcome(described.climb, feet) is some(was) {
      is_new = feet <= top and now.strike_speed is not none and was.strike_speed is none
      every surface: Surface {
        strikes.is_listed(feet, surface, result)
          == (is_new and surface == pulled.climb.surface_below(feet))
      }
    }
  }

  var zones = List<StrikeZone>()
  for index in 0..top.units {
    fall = pulled.fall(index)
    if is_new_strike(fall, described.fall(index)) { strikes.add(edit zones, fall) }
  }

  zones
}

// What comes of one screw pulling out, in the falls for which it's the highest clipped.
pub data ScrewEffect {
  screw: Screw,
  longest: F32,
  longest_described: F32,
  new_strike_length: Meters,
}

fn effect(screw: Screw, falls: [Fall], described: [Fall]) -> ScrewEffect {
  require falls.size == described.size
  claim result.screw == screw, result.sums_up(falls, described)

  var centimeters = 0
  for i, fall in falls {
    if is_new_strike(fall, described[i]) { centimeters += 1 }
  }

  ScrewEffect {
    screw,
    longest: endings.worst(falls).length,
    longest_described: endings.worst(described).length,
    new_strike_length: Meters.units(centimeters),
  }
}

// How many of a climb's falls come before the screw is clipped. The first is from 1 cm, so there
// are none for a screw at 1 or 1.01 m.
fn falls_before(screw: Screw, top: Height) -> Size {
  ((screw.height - harness_height).units - 1).clamp(0, top.units)
}

// Returns each screw's effect, from the lowest up. `without_top` has the top screw pulling out,
// which gives the falls of all the screws in one survey.
pub fn screw_effects(without_top: Survey, described: Survey) -> List<ScrewEffect> {
  spec climb = described.climb
  spec are_comparable = without_top.climb == Route { ..climb, pull_out: :top }
    and has_distinct_heights(climb.screws.sorted())

  // Each screw's effect is what the plain simulation gives with that screw alone pulling out.
  claim result.map(found => found.screw) == climb.screws.sorted()
  claim if are_comparable {
    every found in result { found.is_plain(climb) }
  }

  (falls, before) = (without_top.falls(), described.falls())
  (screws, top) = (described.climb.screws.sorted(), described.climb.top)
  var effects = List<ScrewEffect>()
  for i, screw in screws {
    invariant effects.map(found => found.screw) == screws[..i]

    start = falls_before(screw, top)
    end = if i + 1 < screws.size { falls_before(screws[i + 1], top) } else { top.units }
    effects.push(effect(screw, falls[start..end], before[start..end]))
    prove if are_comparable { effects[i].is_plain(climb) } by {
      effect_is_plain(effects[i], start, end, falls, before, climb)
    }
  }

  effects
}
