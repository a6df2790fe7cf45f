// The stretches of a climb from which a fall strikes a ledge or the ground.
import ./endings { Fall }
import ./route { Height, Meters, Surface }

// An unbroken stretch of the climb from which every fall strikes the same thing.
pub data StrikeZone { from: Height, to: Height, surface: Surface, top_speed: F32 } where from <= to

pub fn add(edit zones: List<StrikeZone>, falls: [Fall]) {
  // The list gains these falls' strikes and nothing else, and loses nothing.
  claim every feet: Height {
    every surface: Surface {
      is_listed(feet, surface, zones)
        == (is_listed(feet, surface, old zones) or has_strike(feet, surface, falls))
    }
  }

  for fall in falls {
    speed = fall.outcome.strike_speed else continue
    add_strike(edit zones, fall, speed)
  }
}

// The list says that a fall from this height strikes this surface.
pub spec fn is_listed(feet: Height, surface: Surface, zones: [StrikeZone]) -> Bool {
  any zone in zones { zone.from <= feet <= zone.to and zone.surface == surface }
}

pub spec fn has_strike(feet: Height, surface: Surface, falls: [Fall]) -> Bool {
  any fall in falls {
    fall.feet == feet and fall.below == surface and fall.outcome.strike_speed is not none
  }
}

fn add_strike(edit zones: List<StrikeZone>, fall: Fall, speed: F32) {
  claim every feet: Height {
    every surface: Surface {
      is_listed(feet, surface, zones)
        == (is_listed(feet, surface, old zones) or (feet == fall.feet and surface == fall.below))
    }
  }

  if edit zones.last() is some(zone)
      and zone.surface == fall.below
      and zone.to + 0.01 == fall.feet {
    zone.to = fall.feet
    zone.top_speed = max(zone.top_speed, speed)
  } else {
    zones.push(StrikeZone { from: fall.feet, to: fall.feet, surface: fall.below, top_speed: speed })
  }
}

pub fn total_length(zones: [StrikeZone]) -> Meters {
  Meters.units(zones.sum(zone => zone.to.units - zone.from.units + 1))
}
