// A route with the rope worked out once for each screw, so that a fall is quick to set up. It has
// to agree with setup.stet to the last bit, so keep their arithmetic in the same order.
import math { pi }
import ./rope { Rope }
import ./route { Height, Route, Screw, Surface, harness_height }
import ./setup { Rigging, Setup, body_give }

// What's the same for every fall that one screw catches.
data Clip {
  start_x: F64,
  belayer_stiffness: F64,
  grip: F64,
  down_x: F32,
  down_y: F32,
  belayer_share: F32,
  max_lift: F32,
}

pub type Pitch {
  pub readonly climb: Route,
  screws: List<Screw>,
  ledges: List<Height>,
  clips: List<Clip>,
  modulus: F64,
  slack: F64,
  climber_mass: F32,
  belayer_mass: F32,
}
  claim @screws == @climb.screws.sorted()
  claim is_permutation(@screws, @climb.screws)
  claim every j in 0..@screws.size {
    every i in 0..j { @screws[i].height <= @screws[j].height }
  }
  claim @ledges == @climb.ledges.sorted()
  claim is_threaded(@clips, @screws, @modulus, F64(@climb.team.friction))
  claim @clips.size == @screws.size
  claim identical(@modulus, rope.modulus(F64(@climb.team.stretch) / 100.0))
  claim identical(@slack, F64(@climb.team.slack))
  claim identical(@climber_mass, F32(@climb.team.climber))
  claim identical(@belayer_mass, F32(@climb.team.belayer))

spec fn clip_at(screws: [Screw], i: Int, modulus: F64, friction: F64) -> Clip {
  require 0 <= i < screws.size

  lower = setup.rope_up_to(screws, i, friction)
  Clip {
    start_x: F64(-screws[i].offset),
    belayer_stiffness: modulus / lower.length,
    grip: (friction * (pi - lower.lean.abs())).exp(),
    down_x: F32(-lower.lean.sin()),
    down_y: F32(-lower.lean.cos()),
    belayer_share: F32(lower.share),
    max_lift: F32(screws[0].height - harness_height),
  }
}

spec fn is_threaded(clips: [Clip], screws: [Screw], modulus: F64, friction: F64) -> Bool {
  clips.size <= screws.size
    and every i in 0..clips.size { identical(clips[i], clip_at(screws, i, modulus, friction)) }
}

// Follows the rope up from the belayer, through screws that are in order of height.
fn thread_rope(screws: [Screw], modulus: F64, friction: F64) -> List<Clip> {
  claim result.size == screws.size, is_threaded(result, screws, modulus, friction)

  first = screws.first() else return []
  var clips = List<Clip>()
  var length = F64(first.height - harness_height) + body_give, share = 1.0, lean = 0.0
  for i, screw in screws {
    invariant clips.size == i, is_threaded(clips, screws, modulus, friction)
    invariant identical(
      setup.LowerRope { length, share, lean },
      setup.rope_up_to(screws, max(i - 1, 0), friction),
    )

    if i > 0 {
      across = F64(screw.offset - screws[i - 1].offset)
      up = F64(screw.height - screws[i - 1].height)
      next_lean = across.atan2(up)
      passed = (-friction * (next_lean - lean).abs()).exp()
      length = length * passed + across.hypot(up)
      share *= passed
      lean = next_lean
    }

    clips.push(Clip {
      start_x: F64(-screw.offset),
      belayer_stiffness: modulus / length,
      grip: (friction * (pi - lean.abs())).exp(),
      down_x: F32(-lean.sin()),
      down_y: F32(-lean.cos()),
      belayer_share: F32(share),
      max_lift: F32(first.height - harness_height),
    })
  }

  clips
}

pub fn Pitch.new(climb: Route) -> Pitch {
  claim result.climb == climb

  team = climb.team
  screws = climb.screws.sorted()
  modulus = rope.modulus(F64(team.stretch) / 100.0)
  Pitch {
    climb,
    clips: thread_rope(screws, modulus, F64(team.friction)),
    screws,
    ledges: climb.ledges.sorted(),
    modulus,
    slack: F64(team.slack),
    climber_mass: F32(team.climber),
    belayer_mass: F32(team.belayer),
  }
}

pub fn Pitch.surface_below(self, feet: Height) -> Surface {
  claim result == @climb.surface_below(feet)

  below = @ledges.partition_point(ledge => ledge < feet)
  if below == 0 { :ground } else { :ledge(@ledges[below - 1]) }
}

fn Pitch.rig(self, feet: Height) -> Rigging? {
  clipped = @screws.partition_point(screw => screw.height <= feet + harness_height)
  if clipped == 0 { return none }

  // Follow the rope down from the harness, through each screw that pulls out.
  var catching = clipped - 1
  highest = @screws[catching]
  var path = @clips[catching].start_x.hypot(route.to_f64(feet + harness_height - highest.height))
  while @climb.chooses(@screws[catching], highest) {
    invariant 0 <= catching < clipped
    invariant every i in catching + 1..clipped { @climb.chooses(@screws[i], highest) }
    invariant identical(path, setup.path_down_to(@screws, catching, clipped - 1, feet))

    if catching == 0 { return none }
    (pulled, next) = (@screws[catching], @screws[catching - 1])
    path += F64(pulled.offset - next.offset).hypot(F64(pulled.height - next.height))
    catching -= 1
  }

  anchor = @screws[catching]
  clip = @clips[catching]
  start_y = route.to_f64(feet + harness_height - anchor.height)
  reach = path + @slack
  Rigging {
    anchor,
    start_x: F32(clip.start_x),
    start_y: F32(start_y),
    reach: F32(reach),
    rope: Rope.new(@modulus / (reach + body_give), clip.belayer_stiffness, clip.grip),
    down_x: clip.down_x,
    down_y: clip.down_y,
    belayer_share: clip.belayer_share,
    max_lift: clip.max_lift,
  }
}

pub fn Pitch.setup(self, feet: Height) -> Setup {
  // Only a screw that the climber has reached, and that doesn't pull out, can catch the fall. It's
  // the highest of those.
  claim if result.rigging is some(rigging) { @climb.could_catch(rigging.anchor, feet) }
  claim every screw in @climb.screws {
    if @climb.could_catch(screw, feet) {
      result.rigging is some(rigging) and screw.height <= rigging.anchor.height
    }
  }

  claim identical(result, Setup.new(@climb, feet))

  proof {
    clipped = @climb.clipped_screws(feet)
    count = @screws.partition_point(screw => screw.height <= feet + harness_height)
    prove clipped == @screws[..count] by { clipped_screws_come_first(@climb, feet, count) }
    friction = F64(@climb.team.friction)
    prove every i in 0..count {
      identical(setup.rope_up_to(clipped, i, friction), setup.rope_up_to(@screws, i, friction))
        and identical(
          setup.path_down_to(clipped, i, count - 1, feet),
          setup.path_down_to(@screws, i, count - 1, feet),
        )
    } by {
      setup.rope_ignores_higher_screws(clipped, @screws, i, friction)
      setup.path_ignores_higher_screws(clipped, @screws, i, count - 1, feet)
    }
  }

  Setup {
    drop: route.to_f32(feet - @surface_below(feet).height()),
    climber_mass: @climber_mass,
    belayer_mass: @belayer_mass,
    rigging: @rig(feet),
  }
}

proof fn clipped_screws_come_first(climb: Route, feet: Height, count: Int) {
  spec screws = climb.screws.sorted()

  require 0 <= count <= screws.size
  require every i in 0..screws.size { (i < count) == (screws[i].height <= feet + harness_height) }

  claim climb.clipped_screws(feet) == screws[..count]

  limit = feet + harness_height
  filter_all(screws[..count], screw => screw.height <= limit)
  filter_none(screws[count..], screw => screw.height <= limit)
  filter_join(screws[..count], screws[count..], screw => screw.height <= limit)
  prove screws[..count] + screws[count..] == screws
  prove screws.filter(screw => screw.height <= limit) == screws[..count]
  permutation_filter(screws, climb.screws, screw => screw.height <= limit)
  prove is_permutation(climb.clipped_screws(feet), screws[..count])
}

// A fall starts just the same whatever screws are still ahead of the climber.
pub proof fn unclipped_screws_change_nothing(a: Pitch, b: Pitch, feet: Height) {
  require a.climb.team == b.climb.team, a.climb.ledges == b.climb.ledges
  require a.climb.pull_out == b.climb.pull_out
  require a.climb.screws.filter(screw => screw.height <= feet + 1)
    == b.climb.screws.filter(screw => screw.height <= feet + 1)

  claim identical(a.setup(feet), b.setup(feet))

  setup.unclipped_screws_change_nothing(a.climb, b.climb, feet)
}
