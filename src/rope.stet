// How hard the rope pulls. It's two springs that meet at the clip that catches the fall, where
// friction lets one side be tighter than the other. Everything is in meters, kilograms, seconds and
// newtons.

pub const gravity = 9.81

// The standard drop test, which gives the dynamic elongation on a rope's label.
const test_mass = 80.0
const test_fall_factor = 1.77

pub data Rope {
  climber_stiffness: F32,
  belayer_stiffness: F32,
  // The belayer's side has between these shares of the whole stretch. At either limit, the rope
  // slides through the clip.
  least_share: F32,
  most_share: F32,
}

// The tension on each side of the catching clip, and how far the belayer's side is stretched.
pub data Pull { climber_side: F32, belayer_side: F32, belayer_stretch: F32 }

// Returns the stiffness of one meter of a rope that stretches by this fraction in the drop test,
// where the spring takes up all the energy of the fall.
pub fn modulus(elongation: F64) -> F64 {
  2.0 * test_mass * gravity * (test_fall_factor + elongation) / (elongation * elongation)
}

// `grip` is how many times tighter one side has to be than the other before the rope slides.
pub fn Rope.new(climber_stiffness: F64, belayer_stiffness: F64, grip: F64) -> Rope {
  Rope {
    climber_stiffness: F32(climber_stiffness),
    belayer_stiffness: F32(belayer_stiffness),
    least_share: F32(climber_stiffness / (climber_stiffness + belayer_stiffness * grip)),
    most_share: F32(climber_stiffness / (climber_stiffness + belayer_stiffness / grip)),
  }
}

// `stretch` is how much longer the rope's path is than the rope, so it's negative when there's
// slack. `if_stuck` is how far the belayer's side would be stretched if nothing slid.
pub inline fn Rope.pull(self, stretch: F32, if_stuck: F32) -> Pull {
  // A slack rope never pulls.
  claim if stretch <= 0.0 { result.climber_side == 0.0 and result.belayer_side == 0.0 }

  least = stretch * @least_share
  most = stretch * @most_share
  raised = if if_stuck > least { if_stuck } else { least }
  belayer_stretch = if raised < most { raised } else { most }
  is_taut = stretch > 0.0
  Pull {
    climber_side: if is_taut { (stretch - belayer_stretch) * @climber_stiffness } else { 0.0 },
    belayer_side: if is_taut { belayer_stretch * @belayer_stiffness } else { 0.0 },
    belayer_stretch: if is_taut { belayer_stretch } else { 0.0 },
  }
}
