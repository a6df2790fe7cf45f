// The plain simulation: one fall at a time, with ordinary branches and no shortcuts. The program
// never runs it, but has to give its results. It calls nothing of the simulation's or the rope's.
import ./flight { Outcome }
import ./setup { Rigging, Setup }

const dt: F32 = 1.0 / 1024.0
const g: F32 = 9.81

// Progress is checked eight times a second.
const steps_per_check = 128
pub type StepsSinceCheck = Int where 0 <= it <= steps_per_check

pub data Fall {
  x: F32,
  x_speed: F32 = 0.0,
  fallen: F32 = 0.0,
  fall_speed: F32 = 0.0,
  lift: F32 = 0.0,
  lift_speed: F32 = 0.0,
  belayer_stretch: F32 = 0.0,
  peak: Outcome = Outcome {
    length: 0.0,
    strike_speed: none,
    climber_force: 0.0,
    screw_force: 0.0,
    belayer_lift: 0.0,
  },
  steps: StepsSinceCheck = 0,
  progress: F32 = 0.0,
  quiet_checks: F32 = 0.0,
}

// How much the rope changes each speed in one step.
pub data Push { x: F32 = 0.0, down: F32 = 0.0, lift: F32 = 0.0 }

fn raise(edit peak: F32, value: F32) {
  if value > peak { peak = value }
}

pub fn Fall.feel_rope(edit self, start: Setup) -> Push {
  stuck = replace(edit @belayer_stretch, 0.0)
  rigging = start.rigging else return Push {}
  y = rigging.start_y - @fallen
  distance = (@x * @x + y * y).sqrt()
  stretch = distance - rigging.reach - @lift
  if stretch <= 0.0 { return Push {} }

  spring = rigging.rope
  @belayer_stretch = min(max(stuck, stretch * spring.least_share), stretch * spring.most_share)
  var on_climber = (stretch - @belayer_stretch) * spring.climber_stiffness
  var on_belayer = @belayer_stretch * spring.belayer_stiffness

  inverse = 1.0 / max(distance, 0.001)
  (out_x, out_y) = (@x * inverse, y * inverse)
  load_x = on_belayer * rigging.down_x + on_climber * out_x
  load_y = on_climber * out_y + on_belayer * rigging.down_y
  raise(edit @peak.climber_force, on_climber)
  raise(edit @peak.screw_force, (load_x * load_x + load_y * load_y).sqrt())

  recoil = @fall_speed * out_y - @x_speed * out_x + @lift_speed
  if recoil > 0.0 {
    kept = max(recoil.mul_add(-0.25, 1.0), 0.0)
    on_climber *= kept
    on_belayer *= kept
  }

  tug = on_climber * (dt / start.climber_mass)
  hoist = on_belayer * (dt * rigging.belayer_share / start.belayer_mass)
  Push { x: tug * out_x, down: tug * out_y, lift: hoist }
}

pub fn Fall.move(edit self, start: Setup, push: Push) {
  @x_speed -= push.x
  @fall_speed += g * dt + push.down
  @x = @x_speed.mul_add(dt, @x)
  @fallen += @fall_speed * dt

  (lift_before, max_lift) = (@lift, start.rigging?.max_lift else 0.0)
  @lift_speed += push.lift - g * dt
  free_lift = @lift_speed.mul_add(dt, @lift)
  if free_lift < 0.0 or free_lift > max_lift { @lift_speed = 0.0 }
  @lift = min(max(free_lift, 0.0), max_lift)
  @belayer_stretch -= @lift - lift_before

  raise(edit @peak.belayer_lift, @lift)
  raise(edit @peak.length, @fallen)
  if @fallen >= start.drop {
    @peak.length = start.drop
    (down, sideways) = (F64(@fall_speed), F64(@x_speed))
    @peak.strike_speed = F32((down * down + sideways * sideways).sqrt())
  }
}

// Takes one time step, or else checks for progress if that's due.
pub fn Fall.next(take self, start: Setup) -> Fall {
  if @steps < steps_per_check {
    steps = @steps + 1
    push = @feel_rope(start)
    @move(start, push)
    return Fall { ..self, steps }
  }

  reached = @peak.length + @peak.belayer_lift
  if reached > @progress + max(@belayer_stretch * 0.0005, 0.001) {
    Fall { ..self, steps: 0, progress: reached, quiet_checks: 0.0 }
  } else {
    Fall { ..self, steps: 0, quiet_checks: @quiet_checks + 1.0 }
  }
}

pub fn Fall.is_over(self) -> Bool { @peak.strike_speed is not none or @quiet_checks >= 3.0 * 8.0 }

// No fall gets this far. It has to gain a millimeter every three seconds, and its range is 500 m.
const max_steps = 2_000_000_000

// Returns none if the fall leaves the range that the proofs cover. No real route's is known to.
pub fn fall(start: Setup) -> Outcome? {
  claim if result is some(outcome) { leads_to(start, Fall.new(start), outcome) }

  // It never gives up on a fall that would end in range, however long that takes.
  claim every outcome: Outcome {
    if leads_to(start, Fall.new(start), outcome) { result is not none }
  }

  var now = Fall.new(start)
  for taken in 0..max_steps {
    // The fall runs out of range before it could run out of steps.
    invariant now.keeps_pace(taken)
    invariant every outcome: Outcome {
      leads_to(start, now, outcome) == leads_to(start, Fall.new(start), outcome)
    }

    if now.is_over() { return now.peak }
    if not now.is_in_range(start) { return none }
    prove every outcome: Outcome {
      leads_to(start, now.next(start), outcome) == leads_to(start, now, outcome)
    } by {
      leads_step_by_step(start, now, outcome)
    }

    proof step_keeps_pace(start, now, taken)
    now = now.next(start)
  }

  none
}

pub fn Fall.new(start: Setup) -> Fall { Fall { x: start.rigging?.start_x else 0.0 } }

// No number is so large that it could overflow, or so small that it could lose its precision.
pub fn Fall.is_in_range(self, start: Setup) -> Bool {
  y = (start.rigging?.start_y else 0.0) - @fallen
  if start.rigging is some(rigging) {
    stretch = (@x * @x + y * y).sqrt() - rigging.reach - @lift
    if 0.0 < stretch < 1e-12 or not is_realistic(rigging) { return false }
  }

  0.0 < start.drop <= 100.0
    and 1.0 <= start.climber_mass <= 1000.0
    and 1.0 <= start.belayer_mass <= 1000.0
    and @x.abs() <= 250.0
    and @fallen.abs() <= 250.0
    and 0.0 <= @lift <= 250.0
    and @x_speed.abs() <= 1000.0
    and @fall_speed.abs() <= 1000.0
    and @lift_speed.abs() <= 1000.0
    and @belayer_stretch.abs() <= 1000.0
    and 0.0 <= @peak.climber_force <= 1e9
    and 0.0 <= @peak.screw_force <= 1e9
    // Only an underflow can make these false.
    and (y * y).sqrt() == y.abs()
    and not is_minus_zero(@x)
    and not is_minus_zero(@x_speed)
}

fn is_minus_zero(value: F32) -> Bool {
  claim result == identical(value, -0.0)

  value.bits() == F32(-0.0).bits()
}

fn is_realistic(rigging: Rigging) -> Bool {
  Rigging { rope, down_x, down_y, .. } = rigging
  0.0 <= rigging.start_y <= 250.0
    and 0.0 <= rigging.reach <= 250.0
    and 0.0 <= rigging.max_lift <= 250.0
    and not is_minus_zero(rigging.max_lift)
    and 0.0 <= rigging.belayer_share <= 1.0
    and 0.1 <= rope.climber_stiffness <= 1e7
    and 0.1 <= rope.belayer_stiffness <= 2e8
    and 0.00001 <= rope.least_share <= rope.most_share <= 1.0
    and down_x.abs() <= 1.0
    and down_y.abs() <= 1.0
    and down_x * down_x + down_y * down_y <= 1.00001
}

// The fall has made enough progress to account for this many steps, with margins for rounding.
spec fn Fall.keeps_pace(self, taken: Int) -> Bool {
  quiet_steps = F64(@quiet_checks) * 130.0 + F64(@steps) * 1.001
  0.0 <= @quiet_checks <= 25.0
    and 0.0 <= @progress <= 500.0
    and (@peak.length <= 250.0 or @peak.length <= @fallen)
    and (@peak.belayer_lift <= 250.0 or @peak.belayer_lift <= @lift)
    and 0 <= taken < max_steps
    and F64(taken) <= F64(@progress) * 3.5e6 + quiet_steps
}

proof fn step_keeps_pace(start: Setup, now: Fall, taken: Int) {
  require now.keeps_pace(taken), now.is_in_range(start), not now.is_over()
  claim now.next(start).keeps_pace(taken + 1) by { cases now.steps < steps_per_check }
}

spec data Limit { steps: Int }

spec fn outcome_within(start: Setup, now: Fall, steps: Int) -> Outcome? {
  if now.is_over() { return now.peak }
  if steps <= 0 or not now.is_in_range(start) { return none }
  outcome_within(start, now.next(start), steps - 1)
}

// If the plain simulation went on from `now`, it would stay in range and end with this outcome.
pub spec fn leads_to(start: Setup, now: Fall, outcome: Outcome) -> Bool {
  opaque

  any limit: Limit { ends_within(start, now, limit, outcome) }
}

spec fn ends_within(start: Setup, now: Fall, limit: Limit, outcome: Outcome) -> Bool {
  outcome_within(start, now, limit.steps) is some(end) and identical(end, outcome)
}

pub proof fn leads_step_by_step(start: Setup, now: Fall, outcome: Outcome) {
  claim if now.is_over() {
    leads_to(start, now, outcome) == identical(now.peak, outcome)
  }

  claim if not now.is_over() {
    leads_to(start, now, outcome)
      == (now.is_in_range(start) and leads_to(start, now.next(start), outcome))
  }

  if not now.is_over() and now.is_in_range(start) {
    prove every limit: Limit {
      if ends_within(start, now, limit, outcome) { leads_to(start, now.next(start), outcome) }
    }

    prove every limit: Limit {
      if ends_within(start, now.next(start), limit, outcome) { leads_to(start, now, outcome) }
    } by {
      prove ends_within(start, now, Limit { steps: max(limit.steps, 0) + 1 }, outcome)
    }
  }
}
