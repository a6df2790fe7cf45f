// A route with the rope worked out once for each screw, so that a fall is quick to set up. It has
// to agree with setup.stet to the last bit, so keep their arithmetic in the same order.
import math { pi }
import ./rope { Rope }
import ./route { Height, Route, Screw, Surface, harness_height }
import ./setup { Rigging, Setup, body_give }

// What's the same for every fall that one screw catches.
data Clip {
  start_x: F64,
  belayer_stiffness: F64,
  grip: F64,
  down_x: F32,
  down_y: F32,
  belayer_share: F32,
  max_lift: F32,
}

pub type Pitch {
  pub readonly climb: Route,
  screws: List<Screw>,
  ledges: List<Height>,
  clips: List<Clip>,
  modulus: F64,
  slack: F64,
  climber_mass: F32,
  belayer_mass: F32,
}
  claim is_permutation(@screws, @climb.screws)
  claim every j in 0..@screws.size {
    every i in 0..j { @screws[i].height <= @screws[j].height }
  }
  claim @ledges == @climb.ledges.sorted()
  claim @clips.size == @screws.size

// Follows the rope up from the belayer, through screws that are in order of height.
fn thread_rope(screws: [Screw], modulus: F64, friction: F64) -> List<Clip> {
  claim result.size == screws.size

  first = screws.first() else return []
  var clips = List<Clip>()
  var length = F64(first.height - harness_height) + body_give, share = 1.0, lean = 0.0
  for i, screw in screws {
    if i > 0 {
      across = F64(screw.offset - screws[i - 1].offset)
      up = F64(screw.height - screws[i - 1].height)
      next_lean = across.atan2(up)
      passed = (-friction * (next_lean - lean).abs()).exp()
      length = length * passed + across.hypot(up)
      share *= passed
      lean = next_lean
    }

    clips.push(Clip {
      start_x: F64(-screw.offset),
      belayer_stiffness: modulus / length,
      grip: (friction * (pi - lean.abs())).exp(),
      down_x: F32(-lean.sin()),
      down_y: F32(-lean.cos()),
      belayer_share: F32(share),
      max_lift: F32(first.height - harness_height),
    })
  }

  clips
}

pub fn Pitch.new(climb: Route) -> Pitch {
  claim result.climb == climb

  team = climb.team
  screws = climb.screws.sorted_by(screw => screw.height)
  modulus = rope.modulus(F64(team.stretch) / 100.0)
  Pitch {
    climb,
    clips: thread_rope(screws, modulus, F64(team.friction)),
    screws,
    ledges: climb.ledges.sorted(),
    modulus,
    slack: F64(team.slack),
    climber_mass: F32(team.climber),
    belayer_mass: F32(team.belayer),
  }
}

pub fn Pitch.surface_below(self, feet: Height) -> Surface {
  claim result == @climb.surface_below(feet)

  below = @ledges.partition_point(ledge => ledge < feet)
  if below == 0 { :ground } else { :ledge(@ledges[below - 1]) }
}

fn Pitch.rig(self, feet: Height) -> Rigging? {
  clipped = @screws.partition_point(screw => screw.height <= feet + harness_height)
  if clipped == 0 { return none }

  anchor = @screws[clipped - 1]
  clip = @clips[clipped - 1]
  start_y = route.to_f64(feet + harness_height - anchor.height)
  reach = clip.start_x.hypot(start_y) + @slack
  Rigging {
    anchor,
    start_x: F32(clip.start_x),
    start_y: F32(start_y),
    reach: F32(reach),
    rope: Rope.new(@modulus / (reach + body_give), clip.belayer_stiffness, clip.grip),
    down_x: clip.down_x,
    down_y: clip.down_y,
    belayer_share: clip.belayer_share,
    max_lift: clip.max_lift,
  }
}

pub fn Pitch.setup(self, feet: Height) -> Setup {
  // Only a screw that the climber has reached can catch the fall, and it's the highest of those.
  claim if result.rigging is some(rigging) {
    @climb.screws.has(rigging.anchor) and rigging.anchor.height <= feet + 1
  }

  claim every screw in @climb.screws {
    if screw.height <= feet + 1 {
      result.rigging is some(rigging) and screw.height <= rigging.anchor.height
    }
  }

  Setup {
    drop: route.to_f32(feet - @surface_below(feet).height()),
    climber_mass: @climber_mass,
    belayer_mass: @belayer_mass,
    rigging: @rig(feet),
  }
}
