// Turns a point on the route into the numbers that one fall starts from. This is the plain
// definition. pitch.stet gives the same numbers for a whole route without repeating the work.
import math { pi }
import ./rope { Rope }
import ./route { Height, Route, Screw, harness_height }

// On each side, the knot, the harness and the body in it give as much as this many meters of rope.
pub const body_give = 1.0

// The rope as it runs from the belayer to the climber. Positions are measured from `anchor`, with x
// to the right and y up.
pub data Rigging {
  anchor: Screw,  // The screw that catches the fall.
  start_x: F32,
  start_y: F32,
  reach: F32,  // How far from the anchor the climber gets before the rope is taut.
  rope: Rope,
  // The direction in which the rope leaves the anchor for the belayer.
  down_x: F32,
  down_y: F32,
  belayer_share: F32,  // The share of the tension that gets past the lower clips.
  max_lift: F32,       // The first screw stops the belayer, who stands right under it.
}

pub data Setup {
  drop: F32,  // From the climber's feet to the ledge or the ground below.
  climber_mass: F32,
  belayer_mass: F32,
  rigging: Rigging?,  // There's none if no screw is clipped, or if all that are pull out.
} where drop > 0.0

// The rope between the belayer and the screw that catches the fall.
pub data LowerRope {
  length: F64,  // Of a rope without friction that would stretch as much.
  share: F64,
  lean: F64,  // The angle of its top part from the vertical.
}

// The rope as far as `screws[top]`. Both ways of setting up a fall are proved against this.
pub spec fn rope_up_to(screws: [Screw], top: Int, friction: F64) -> LowerRope {
  require 0 <= top < screws.size

  if top == 0 {
    length = F64(screws[0].height - harness_height) + body_give
    return LowerRope { length, share: 1.0, lean: 0.0 }
  }

  below = rope_up_to(screws, top - 1, friction)
  across = F64(screws[top].offset - screws[top - 1].offset)
  up = F64(screws[top].height - screws[top - 1].height)
  lean = across.atan2(up)
  passed = (-friction * (lean - below.lean).abs()).exp()
  LowerRope { length: below.length * passed + across.hypot(up), share: below.share * passed, lean }
}

pub proof fn rope_ignores_higher_screws(a: [Screw], b: [Screw], top: Int, friction: F64) {
  require 0 <= top < a.size, top < b.size, every i in 0..=top { a[i] == b[i] }
  claim identical(rope_up_to(a, top, friction), rope_up_to(b, top, friction))
}

// Each bend keeps some of the tension from the rope below it, by the capstan equation, so that part
// stretches less.
fn lower_rope(clipped: [Screw], catching: Size, friction: F64) -> LowerRope {
  require catching < clipped.size
  claim identical(result, rope_up_to(clipped, catching, friction))

  var length = F64(clipped[0].height - harness_height) + body_give, share = 1.0, lean = 0.0
  for i in 1..catching + 1 {
    invariant identical(LowerRope { length, share, lean }, rope_up_to(clipped, i - 1, friction))

    across = F64(clipped[i].offset - clipped[i - 1].offset)
    up = F64(clipped[i].height - clipped[i - 1].height)
    next_lean = across.atan2(up)
    passed = (-friction * (next_lean - lean).abs()).exp()
    length = length * passed + across.hypot(up)
    share *= passed
    lean = next_lean
  }

  LowerRope { length, share, lean }
}

// The length of the rope's path from the harness to `screws[top]`, and on down to `screws[bottom]`.
pub spec fn path_down_to(screws: [Screw], bottom: Int, top: Int, feet: Height) -> F64 {
  require 0 <= bottom <= top < screws.size
  decreases top - bottom

  screw = screws[bottom]
  if bottom == top {
    return F64(-screw.offset).hypot(F64(feet + harness_height - screw.height))
  }

  above = screws[bottom + 1]
  path_down_to(screws, bottom + 1, top, feet)
    + F64(above.offset - screw.offset).hypot(F64(above.height - screw.height))
}

pub proof fn path_ignores_higher_screws(
  a: [Screw],
  b: [Screw],
  bottom: Int,
  top: Int,
  feet: Height,
) {
  require 0 <= bottom <= top < a.size, top < b.size, every i in 0..=top { a[i] == b[i] }
  claim identical(path_down_to(a, bottom, top, feet), path_down_to(b, bottom, top, feet))
}

// Nobody takes in rope, so all that ran through the screws that pull out is on the climber's side.
fn upper_path(clipped: [Screw], catching: Size, feet: Height) -> F64 {
  require catching < clipped.size
  claim identical(result, path_down_to(clipped, catching, clipped.size - 1, feet))

  top = clipped.size - 1
  var path = F64(-clipped[top].offset).hypot(F64(feet + harness_height - clipped[top].height))
  for i in reverse catching..top {
    across = F64(clipped[i + 1].offset - clipped[i].offset)
    path += across.hypot(F64(clipped[i + 1].height - clipped[i].height))
  }

  path
}

fn rig(climb: Route, feet: Height) -> Rigging? {
  clipped = climb.clipped_screws(feet)
  highest = try clipped.last()
  catching = try clipped.find_last_where(screw => not climb.chooses(screw, highest))
  anchor = clipped[catching]
  team = climb.team
  friction = F64(team.friction)
  lower = lower_rope(clipped, catching, friction)
  start_x = F64(-anchor.offset)
  start_y = F64(feet + harness_height - anchor.height)
  reach = upper_path(clipped, catching, feet) + F64(team.slack)
  modulus = rope.modulus(F64(team.stretch) / 100.0)

  // The rope wraps this far around the catching clip when the climber hangs right below it.
  wrap = pi - lower.lean.abs()
  Rigging {
    anchor,
    start_x: F32(start_x),
    start_y: F32(start_y),
    reach: F32(reach),
    rope: Rope.new(modulus / (reach + body_give), modulus / lower.length, (friction * wrap).exp()),
    down_x: F32(-lower.lean.sin()),
    down_y: F32(-lower.lean.cos()),
    belayer_share: F32(lower.share),
    max_lift: F32(clipped[0].height - harness_height),
  }
}

pub fn Setup.new(climb: Route, feet: Height) -> Setup {
  // Only a screw that the climber has reached, and that doesn't pull out, can catch the fall. It's
  // the highest of those.
  claim if result.rigging is some(rigging) { climb.could_catch(rigging.anchor, feet) }
  claim every screw in climb.screws {
    if climb.could_catch(screw, feet) {
      result.rigging is some(rigging) and screw.height <= rigging.anchor.height
    }
  }

  Setup {
    drop: route.to_f32(feet - climb.surface_below(feet).height()),
    climber_mass: F32(climb.team.climber),
    belayer_mass: F32(climb.team.belayer),
    rigging: rig(climb, feet),
  }
}

// A fall starts just the same whatever screws are still ahead of the climber.
pub proof fn unclipped_screws_change_nothing(a: Route, b: Route, feet: Height) {
  require a.team == b.team, a.ledges == b.ledges, a.pull_out == b.pull_out
  require a.screws.filter(screw => screw.height <= feet + 1)
    == b.screws.filter(screw => screw.height <= feet + 1)

  claim identical(Setup.new(a, feet), Setup.new(b, feet))
}

// A fall whose highest clipped screw isn't chosen starts exactly as described. So does one that has
// no screw clipped.
pub proof fn unchosen_top_changes_nothing(climb: Route, feet: Height) {
  require every screw in climb.screws {
    if climb.is_highest_clipped(screw, feet) {
      climb.pull_out is some(:at(heights)) and not heights.has(screw.height)
    }
  }

  claim identical(Setup.new(climb, feet), Setup.new(Route { ..climb, pull_out: none }, feet))
}

// Pulling out a fall's top screw is the same as choosing that screw alone.
pub proof fn top_is_one_screw_alone(climb: Route, screw: Screw, feet: Height) {
  require climb.is_highest_clipped(screw, feet)
  claim identical(
    Setup.new(Route { ..climb, pull_out: :top }, feet),
    Setup.new(Route { ..climb, pull_out: :at([screw.height]) }, feet),
  )
}
