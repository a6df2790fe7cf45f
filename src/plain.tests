// The plain simulation: one fall at a time, with ordinary branches. It calls nothing of the
// simulation's or the rope's.
import ./setup { Setup }
import ./flight { Outcome }

const dt: F32 = 1.0 / 1024.0
const g: F32 = 9.81

fn free_fall(drop: F32) -> Outcome {
  var fallen = F32(0), speed = F32(0)
  while fallen < drop {
    speed += g * dt
    fallen += speed * dt
  }

  Outcome {
    length: drop,
    strike_speed: speed,
    climber_force: 0.0,
    screw_force: 0.0,
    belayer_lift: 0.0,
  }
}

pub fn fall(start: Setup) -> Outcome {
  rigging = start.rigging else return free_fall(start.drop)
  spring = rigging.rope
  var x = rigging.start_x, x_speed = F32(0), fallen = F32(0), fall_speed = F32(0)
  var lift = F32(0), lift_speed = F32(0), belayer_stretch = F32(0)
  var steps = 0, progress = F32(0), progress_step = 0
  var peak = Outcome {
    length: 0.0,
    strike_speed: none,
    climber_force: 0.0,
    screw_force: 0.0,
    belayer_lift: 0.0,
  }

  while steps - progress_step < 3 * 1024 {
    y = rigging.start_y - fallen
    distance = (x * x + y * y).sqrt()
    inverse = 1.0 / max(distance, 0.001)
    (out_x, out_y) = (x * inverse, y * inverse)

    stretch = distance - rigging.reach - lift
    var on_climber = F32(0), on_belayer = F32(0)
    if stretch > 0.0 {
      belayer_stretch =
        belayer_stretch.clamp(stretch * spring.least_share, stretch * spring.most_share)
      on_climber = (stretch - belayer_stretch) * spring.climber_stiffness
      on_belayer = belayer_stretch * spring.belayer_stiffness
      load_x = on_climber * out_x + on_belayer * rigging.down_x
      load_y = on_climber * out_y + on_belayer * rigging.down_y
      peak.climber_force = max(peak.climber_force, on_climber)
      peak.screw_force = max(peak.screw_force, (load_x * load_x + load_y * load_y).sqrt())
    } else {
      belayer_stretch = 0.0
    }

    recoil = fall_speed * out_y - x_speed * out_x + lift_speed
    if recoil > 0.0 {
      kept = max(1.0 - 0.25 * recoil, 0.0)
      on_climber *= kept
      on_belayer *= kept
    }

    tug = on_climber * (dt / start.climber_mass)
    x_speed -= tug * out_x
    fall_speed += g * dt + tug * out_y
    x += x_speed * dt
    fallen += fall_speed * dt

    lift_before = lift
    lift_speed += on_belayer * (dt * rigging.belayer_share / start.belayer_mass) - g * dt
    lift += lift_speed * dt
    if lift < 0.0 or lift > rigging.max_lift {
      lift = lift.clamp(0.0, rigging.max_lift)
      lift_speed = 0.0
    }

    belayer_stretch -= lift - lift_before
    peak.belayer_lift = max(peak.belayer_lift, lift)
    peak.length = max(peak.length, fallen)
    if fallen >= start.drop {
      return Outcome { ..peak, length: start.drop, strike_speed: fall_speed }
    }

    steps += 1
    if steps % 128 == 0 and peak.length + peak.belayer_lift > progress + 0.001 {
      progress = peak.length + peak.belayer_lift
      progress_step = steps
    }
  }

  peak
}
