// What changes when screws pull out, compared with the route as described.
import ./survey { Fall, StrikeZone, Survey }

// Both falls are from the same height.
fn is_new_strike(fall: Fall, described: Fall) -> Bool {
  fall.struck() is not none and described.struck() is none
}

// Returns the stretches from which a fall strikes something in `shown`, but not in `described`.
pub fn new_strikes(shown: Survey, described: Survey) -> List<StrikeZone> {
  before = described.falls()
  falls = shown.falls().filter(fall => is_new_strike(fall, before[fall.feet.units - 1]))
  var zones = List<StrikeZone>()
  survey.add_strikes(edit zones, falls)
  zones
}
