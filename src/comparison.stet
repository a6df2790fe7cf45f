// What changes when screws pull out, compared with the route as described.
import ./route { Height, Meters, Route, Screw, Surface, harness_height }
import ./survey { Fall, StrikeZone, Survey }

// Both falls are from the same height.
fn is_new_strike(fall: Fall, described: Fall) -> Bool {
  fall.struck() is not none and described.struck() is none
}

// Returns the stretches from which a fall strikes something in `shown`, but not in `described`.
pub fn new_strikes(shown: Survey, described: Survey) -> List<StrikeZone> {
  require shown.climb.top == described.climb.top

  // A height is listed just if that's so in the plain simulation, and with the surface below it.
  claim if shown.has_plain_falls() and described.has_plain_falls() {
    every feet: Height {
      if survey.plain_outcome(shown.climb, feet) is some(now)
          and survey.plain_outcome(described.climb, feet) is some(was) {
        is_new =
          feet <= shown.climb.top and now.strike_speed is not none and was.strike_speed is none
        every surface: Surface {
          survey.is_listed(feet, surface, result)
            == (is_new and surface == shown.climb.surface_below(feet))
        }
      }
    }
  }

  before = described.falls()
  falls = shown.falls().filter(fall => is_new_strike(fall, before[fall.feet.units - 1]))
  var zones = List<StrikeZone>()
  survey.add_strikes(edit zones, falls)
  zones
}

// What comes of one screw pulling out, in the falls for which it's the highest clipped.
pub data ScrewEffect {
  screw: Screw,
  longest: F32,
  longest_described: F32,
  new_strike_length: Meters,
}

fn effect(screw: Screw, falls: [Fall], described: [Fall]) -> ScrewEffect {
  require falls.size == described.size

  var centimeters = 0
  for i, fall in falls {
    if is_new_strike(fall, described[i]) { centimeters += 1 }
  }

  ScrewEffect {
    screw,
    longest: survey.worst(falls).length,
    longest_described: survey.worst(described).length,
    new_strike_length: Meters.units(centimeters),
  }
}

fn count_before_clipping(screw: Screw, falls: [Fall]) -> Size {
  falls.partition_point(fall => fall.feet + harness_height < screw.height)
}

// Returns each screw's effect, from the lowest up. `without_top` has the top screw pulling out,
// which gives the falls of all the screws in one survey.
pub fn screw_effects(without_top: Survey, described: Survey) -> List<ScrewEffect> {
  (falls, before) = (without_top.falls(), described.falls())
  screws = described.climb.screws.sorted()
  List.filled_by(screws.size, i => {
    start = count_before_clipping(screws[i], falls)
    end = if i + 1 < screws.size { count_before_clipping(screws[i + 1], falls) } else { falls.size }
    effect(screws[i], falls[start..end], before[start..end])
  })
}
