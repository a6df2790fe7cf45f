// A practice climb as the instructor describes it, and what's around the climber at each height.
// A climber's height is that of their feet.

pub type Meters = Decimal(2)
pub type Amount = Decimal(2)  // Any number that isn't a length.

// These ranges cover any single pitch, and the simulation's time step is accurate within them.
pub type Height = Meters where 0.01 <= it <= 100
pub type ScrewHeight = Meters where 1 <= it <= 100
pub type Offset = Meters where -2 <= it <= 2
pub type Slack = Meters where 0 <= it <= 10
pub type Kilograms = Amount where 20 <= it <= 200
pub type StretchPercent = Amount where 5 <= it <= 50
pub type Friction = Amount where 0 <= it <= 0.5

// These give what `F32(length)` and `F64(length)` do for any length on a route, and are quicker.
pub inline fn to_f32(length: Meters) -> F32 {
  claim if 0 <= length <= 100 { (F64(result) - F64(length)).abs() <= 0.00002 }

  F32(length.units) / 100.0
}

pub inline fn to_f64(length: Meters) -> F64 { F64(length.units) / 100.0 }

// How far a harness is above its wearer's feet.
pub const harness_height: Meters = 1

// `offset` is how far the screw is to the right of the line that the climber follows.
pub data Screw { height: ScrewHeight, offset: Offset = 0 }

// Screws go by height. No two different ones tie, so a route's have only one order.
pub Screw is Ordered

// The two people and their rope.
pub data Team {
  climber: Kilograms = 75,
  belayer: Kilograms = 75,
  stretch: StretchPercent = 32,  // The rope's dynamic elongation, as on its label.
  slack: Slack = 0.5,
  friction: Friction = 0.2,  // The coefficient between the rope and a carabiner.
}

pub type ChosenHeights = List<Meters> where 1 <= it.size <= 4

// Which screws are chosen to pull out: each fall's highest clipped one, or those at some heights.
pub type PullOut = top | at(ChosenHeights)

pub data Route {
  top: Height,
  screws: List<Screw> = [],
  ledges: List<Height> = [],
  team: Team = Team {},
  pull_out: PullOut? = none,
}

pub type Surface = ground | ledge(Height)

pub fn Surface.height(self) -> Meters {
  match self {
    :ground => 0
    :ledge(height) => height
  }
}

// Returns the screws that the rope runs through, from the lowest up.
pub fn Route.clipped_screws(self, feet: Height) -> List<Screw> {
  // No screw above the harness is clipped, and every other one is.
  claim every screw in result { @screws.has(screw) and screw.height <= feet + 1 }
  claim every screw in @screws {
    if screw.height <= feet + 1 { result.has(screw) }
  }

  claim every i in 1..result.size { result[i - 1].height <= result[i].height }

  @screws.filter(screw => screw.height <= feet + harness_height).sorted()
}

// Whether a belayer who's lifted this far is pulled into the first screw. One at 1 m allows no
// lift.
pub fn Route.reaches_first_screw(self, lift: F32) -> Bool {
  first = @screws.min() else return false
  lift > 0.0 and lift >= F32(first.height - harness_height)
}

// Whether the screw is chosen to pull out, in a fall whose highest clipped screw is `highest`.
pub inline fn Route.chooses(self, screw: Screw, highest: Screw) -> Bool {
  match @pull_out {
    none => false
    some(:top) => screw.height == highest.height
    some(:at(heights)) => heights.has(screw.height)
  }
}

// Whether the charts show it as a screw that pulls out. A chart is about many falls, so this asks
// about those in which the screw is itself the highest clipped. With `:top`, that marks every
// screw.
pub fn Route.is_chosen(self, screw: Screw) -> Bool { @chooses(screw, highest: screw) }

pub spec fn Route.is_highest_clipped(self, screw: Screw, feet: Height) -> Bool {
  @screws.has(screw)
    and screw.height <= feet + 1
    and every other in @screws { not (screw.height < other.height <= feet + 1) }
}

// The screw is clipped, and wouldn't pull out if a fall from this height came onto it.
pub spec fn Route.could_catch(self, screw: Screw, feet: Height) -> Bool {
  @screws.has(screw) and screw.height <= feet + 1 and match @pull_out {
    none => true
    some(:top) => any other in @screws { screw.height < other.height <= feet + 1 }
    some(:at(heights)) => not heights.has(screw.height)
  }
}

// Returns the first thing that a falling climber would land on. Someone who is level with a ledge
// falls off it, and not onto it.
pub fn Route.surface_below(self, feet: Height) -> Surface {
  claim result.height() < feet
  claim if result is :ledge(height) { @ledges.has(height) }

  // There's no ledge on the way down to it.
  claim every ledge in @ledges { not (result.height() < ledge < feet) }

  highest = @ledges.filter(ledge => ledge < feet).max() else return :ground
  :ledge(highest)
}
