// How a fall ends, and the worst of several falls.
import ./flight { Outcome }
import ./route { Height, Surface }

// A fall that stops within this many meters of a ledge or the ground is a near miss.
const near_miss_meters: F32 = 1.0

// How a fall ends, in the only words that the charts have for it. None of them is an approval.
// They go from the worst to the mildest.
pub table Ending | description: Str {
  ground_strike  | "strikes the ground"
  ledge_strike   | "strikes a ledge"
  near_miss      | "misses by under 1 m"
  on_rope        | "ends on the rope"
}

pub data Fall { feet: Height, below: Surface, outcome: Outcome }

pub fn Fall.struck(self) -> Surface? {
  if @outcome.strike_speed is none { none } else { @below }
}

// How far the climber can fall before striking something.
pub fn Fall.drop(self) -> F32 { route.to_f32(@feet - @below.height()) }

pub fn Fall.ending(self) -> Ending {
  match @struck() {
    some(:ground) => :ground_strike
    some(:ledge(_)) => :ledge_strike
    none if @drop() - @outcome.length < near_miss_meters => :near_miss
    none => :on_rope
  }
}

// The worst of each measure among some falls. They needn't all come from the same one.
pub data Worst {
  ending: Ending,
  length: F32,
  climber_force: F32,
  screw_force: F32,
  belayer_lift: F32,
}

// No item's measure is greater, and one is this great unless that's zero.
pub spec fn is_greatest<T>(most: F32, items: [T], measure: fn(T) -> F32) -> Bool {
  (every item in items { not measure(item) > most })
    and (most == 0.0 or any item in items { measure(item) == most })
}

// Sums up falls, rows or whole charts, given the worst of each.
pub inline fn Worst.among<T>(items: [T], worst_of: fn(T) -> Worst) -> Worst {
  claim is_greatest(result.length, items, item => worst_of(item).length)
  claim is_greatest(result.climber_force, items, item => worst_of(item).climber_force)
  claim is_greatest(result.screw_force, items, item => worst_of(item).screw_force)
  claim is_greatest(result.belayer_lift, items, item => worst_of(item).belayer_lift)

  var most = Worst {
    ending: :on_rope,
    length: 0.0,
    climber_force: 0.0,
    screw_force: 0.0,
    belayer_lift: 0.0,
  }

  for item in items {
    next = worst_of(item)
    most = Worst {
      ending: if Int(next.ending) < Int(most.ending) { next.ending } else { most.ending },
      length: flight.larger(next.length, most.length),
      climber_force: flight.larger(next.climber_force, most.climber_force),
      screw_force: flight.larger(next.screw_force, most.screw_force),
      belayer_lift: flight.larger(next.belayer_lift, most.belayer_lift),
    }
  }

  most
}

pub spec fn is_longest_of(length: F32, falls: [Fall]) -> Bool {
  (every fall in falls { not fall.outcome.length > length })
    and (length == 0.0 or any fall in falls { fall.outcome.length == length })
}

pub fn worst(falls: [Fall]) -> Worst {
  // Summing up never hides a strike, or makes one up.
  claim (result.ending is :ground_strike | :ledge_strike)
    == falls.any(fall => fall.outcome.strike_speed is not none)
  claim is_longest_of(result.length, falls)

  Worst.among(falls, fall => {
    Outcome { length, climber_force, screw_force, belayer_lift, .. } = fall.outcome
    Worst { ending: fall.ending(), length, climber_force, screw_force, belayer_lift }
  })
}
