// A fall from every centimeter of a route, and what those falls add up to.
import parallel
import ./route { Height, Meters, Route, Surface }
import ./pitch { Pitch }
import ./flight { Outcome }
import ./simulation

// A fall that stops within this many meters of a ledge or the ground is a near miss.
const near_miss_meters: F32 = 1.0

// How a fall ends, in the only words that the charts have for it. None of them is an approval.
pub table Ending | description: Str {
  ground_strike  | "strikes the ground"
  ledge_strike   | "strikes a ledge"
  near_miss      | "misses by under 1 m"
  on_rope        | "ends on the rope"
}

pub data Fall { feet: Height, below: Surface, outcome: Outcome }

pub fn Fall.struck(self) -> Surface? {
  if @outcome.strike_speed is none { none } else { @below }
}

// How far the climber can fall before striking something.
pub fn Fall.drop(self) -> F32 { F32(@feet - @below.height()) }

pub fn Fall.ending(self) -> Ending {
  match @struck() {
    some(:ground) => :ground_strike
    some(:ledge(_)) => :ledge_strike
    none if @drop() - @outcome.length < near_miss_meters => :near_miss
    none => :on_rope
  }
}

fn run_batch(climb: Pitch, heights: [Height]) -> List<Fall> {
  outcomes = simulation.run(heights.map(feet => climb.setup(feet)))
  List.filled_by(heights.size, lane => {
    Fall { feet: heights[lane], below: climb.surface_below(heights[lane]), outcome: outcomes[lane] }
  })
}

// Returns the falls from the lowest up.
pub fn every_fall(climb: Route) -> List<Fall> {
  heights: List<Height> = List.filled_by(climb.top.units, index => Meters.units(index + 1))
  prepared = Pitch.new(climb)
  batches = parallel.map(heights.chunks(500).list(), batch => run_batch(prepared, batch))
  batches.flat_map(batch => batch)
}

// The worst of each measure among some falls. They needn't all come from the same one.
pub data Worst {
  ending: Ending,
  length: F32,
  climber_force: F32,
  screw_force: F32,
  belayer_lift: F32,
}

fn greatest(falls: [Fall], measure: fn(Outcome) -> F32) -> F32 {
  var most = F32(0)
  for fall in falls { most = max(most, measure(fall.outcome)) }
  most
}

fn worst_ending(falls: [Fall]) -> Ending {
  if falls.any(fall => fall.ending() == :ground_strike) { return :ground_strike }
  if falls.any(fall => fall.ending() == :ledge_strike) { return :ledge_strike }
  if falls.any(fall => fall.ending() == :near_miss) { :near_miss } else { :on_rope }
}

pub fn worst(falls: [Fall]) -> Worst {
  // Summing up never hides a strike, or makes one up.
  claim (result.ending is :ground_strike | :ledge_strike)
    == falls.any(fall => fall.outcome.strike_speed is not none)

  Worst {
    ending: worst_ending(falls),
    length: greatest(falls, outcome => outcome.length),
    climber_force: greatest(falls, outcome => outcome.climber_force),
    screw_force: greatest(falls, outcome => outcome.screw_force),
    belayer_lift: greatest(falls, outcome => outcome.belayer_lift),
  }
}

// An unbroken stretch of the climb from which every fall strikes the same thing.
pub data StrikeZone { from: Height, to: Height, surface: Surface, top_speed: F32 } where from <= to

pub fn strike_zones(falls: [Fall]) -> List<StrikeZone> {
  // No strike is left off the list.
  claim every fall in falls {
    if fall.outcome.strike_speed is not none { is_listed(fall, result) }
  }

  var zones = List<StrikeZone>()
  for fall in falls {
    speed = fall.outcome.strike_speed else continue
    add_strike(edit zones, fall, speed)
  }

  zones
}

spec fn is_listed(fall: Fall, zones: [StrikeZone]) -> Bool {
  any zone in zones {
    zone.from <= fall.feet <= zone.to and zone.surface == fall.below
  }
}

fn add_strike(edit zones: List<StrikeZone>, fall: Fall, speed: F32) {
  claim is_listed(fall, zones)
  claim every other: Fall {
    if is_listed(other, old zones) { is_listed(other, zones) }
  }

  if edit zones.last() is some(zone)
      and zone.surface == fall.below
      and zone.to + 0.01 == fall.feet {
    zone.to = fall.feet
    zone.top_speed = max(zone.top_speed, speed)
  } else {
    zones.push(StrikeZone { from: fall.feet, to: fall.feet, surface: fall.below, top_speed: speed })
  }
}

// How much of the climb a fall strikes something from.
pub fn strike_length(falls: [Fall]) -> Meters {
  Meters.units(falls.count(fall => fall.struck() is not none))
}

// All that a chart shows of one route.
pub data Survey { title: Text, climb: Route, falls: List<Fall> }

pub fn Survey.new(title: Str, climb: Route) -> Survey {
  Survey { title, climb, falls: every_fall(climb) }
}
