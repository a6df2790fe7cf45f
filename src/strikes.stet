// The stretches of a climb from which a fall strikes a ledge or the ground.
import ./endings { Fall }
import ./flight
import ./route { Height, Meters, Surface }
import ./survey { Survey }

// An unbroken stretch of the climb from which every fall strikes the same thing. The text gives it
// a line, and the picture shades it.
pub data StrikeZone { from: Height, to: Height, surface: Surface, top_speed: F32 } where from <= to

// The list says that a fall from this height strikes this surface.
pub spec fn is_listed(feet: Height, surface: Surface, zones: [StrikeZone]) -> Bool {
  any zone in zones { zone.from <= feet <= zone.to and zone.surface == surface }
}

// Returns the stretches as far up as `top`. One that goes higher ends there, and has the top speed
// of its falls so far.
pub simd fn up_to(surveyed: Survey, top: Height) -> List<StrikeZone> {
  require top <= surveyed.climb.top
  claim every feet: Height {
    every surface: Surface {
      is_listed(feet, surface, result) == (feet <= top and surveyed.struck_from(feet) == surface)
    }
  }

  var zones = List<StrikeZone>()
  for index in 0..top.units { add(edit zones, surveyed.fall(index)) }

  zones
}

pub inline fn add(edit zones: List<StrikeZone>, fall: Fall) {
  // The list gains this fall if it strikes and nothing else, and loses nothing.
  claim every feet: Height {
    every surface: Surface {
      is_listed(feet, surface, zones)
        == (is_listed(feet, surface, old zones) or (feet == fall.feet and fall.struck() == surface))
    }
  }

  speed = fall.outcome.strike_speed else return
  if edit zones.last() is some(zone)
      and zone.surface == fall.below
      and zone.to + 0.01 == fall.feet {
    zone.to = fall.feet
    zone.top_speed = max(zone.top_speed, speed)
  } else {
    zones.push(StrikeZone { from: fall.feet, to: fall.feet, surface: fall.below, top_speed: speed })
  }
}

pub fn total_length(zones: [StrikeZone]) -> Meters {
  Meters.units(zones.sum(zone => zone.to.units - zone.from.units + 1))
}

// The speed of the fastest strike, or 0 if there's none.
pub fn top_speed(zones: [StrikeZone]) -> F32 {
  claim endings.is_greatest(result, zones, zone => zone.top_speed)

  var fastest = F32(0)
  for zone in zones { fastest = flight.larger(zone.top_speed, fastest) }
  fastest
}
