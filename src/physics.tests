// A second opinion on the physics, which shares no code or shortcut with the program. It works in
// double precision with a shorter step, and watches every fall for twelve seconds after the climber
// last got a millimeter lower. Each strand between two clips is its own spring, and the rope slides
// or sticks at each clip separately.
import math { pi }
import random
import ./any_route
import ./route { Route, Screw, Team }
import ./setup { Setup }
import ./simulation
import ./survey

data Strand { stiffness: F64, stretch: F64 = 0.0 }

fn Strand.tension(self) -> F64 { @stiffness * @stretch }

// Lets rope through a clip until neither side is more than `grip` times as tight as the other.
// Returns how much went through.
fn slide(edit lower: Strand, edit upper: Strand, grip: F64) -> F64 {
  up = (upper.tension() - grip * lower.tension()) / (upper.stiffness + grip * lower.stiffness)
  down = (lower.tension() - grip * upper.tension()) / (lower.stiffness + grip * upper.stiffness)
  moved = if upper.tension() > lower.tension() { max(up, 0.0) } else { -max(down, 0.0) }
  lower.stretch += moved
  upper.stretch -= moved
  moved.abs()
}

data Peaks {
  length: F64 = 0.0,
  climber_force: F64 = 0.0,
  screw_force: F64 = 0.0,
  lift: F64 = 0.0,
  second_jerk: F64 = 0.0,       // The hardest pull after the rope first eased off.
  is_second_dip: Bool = false,  // Whether the lowest point came after that too.
  last_speed: F64 = 0.0,
}

fn distance(a: (F64, F64), b: (F64, F64)) -> F64 { (a.0 - b.0).hypot(a.1 - b.1) }

// Returns what the fall would come to with nothing in the way, or none if no screw catches it. It's
// only watched as far as `depth`.
fn unobstructed_fall(climb: Route, feet: route.Height, depth: F64 = F64.infinity()) -> Peaks? {
  start = F64(feet) + 1.0
  var screws = climb.screws.filter(screw => screw.height <= feet + 1)
  var loose: List<(F64, F64)> = [(0.0, start)]  // The harness, and then each screw that pulls out.
  while screws.last() is some(screw) {
    is_chosen = match climb.pull_out {
      none => false
      some(:top) => loose.size == 1
      some(:at(heights)) => heights.has(screw.height)
    }

    if not is_chosen { break }
    loose.push((F64(screw.offset), F64(screw.height)))
    _ = screws.pop()
  }

  clips = screws.map(screw => (F64(screw.offset), F64(screw.height)))
  first = try clips.first()
  top = try clips.last()
  loose.push(top)
  direct = distance(top, loose[0])
  extra_slack = List.filled_by(loose.size - 1, i => distance(loose[i], loose[i + 1])).sum() - direct
  team = climb.team
  reach = direct + F64(team.slack) + extra_slack
  elongation = F64(team.stretch) / 100.0
  modulus = 80.0 * 9.81 * (1.77 + elongation) / (0.5 * elongation.powi(2))

  // The rope's path, from the belayer to a climber who hangs from it. Neither end is ever quite
  // at a screw, so that every strand has a heading.
  var path: List<(F64, F64)> = [(first.0, 1.0 - 1e-9)]
  path.extend(clips)
  path.push((top.0, top.1 - reach - 1e-9))
  var strands = List<Strand>(), headings = List<F64>()
  for i in 1..path.size {
    (across, up) = (path[i].0 - path[i - 1].0, path[i].1 - path[i - 1].1)
    body = if i == 1 or i == path.size - 1 { 1.0 } else { 0.0 }
    strands.push(Strand { stiffness: modulus / (across.hypot(up) + body) })
    headings.push(up.atan2(across))
  }

  last = clips.size
  grips = List.filled_by(
    last,
    i => (F64(team.friction) * (headings[i + 1] - headings[i]).cos().acos()).exp(),
  )

  dt = 0.0005
  var x = 0.0, y = start, vx = 0.0, vy = 0.0, lift = 0.0, lift_speed = 0.0, peaks = Peaks {}
  var has_eased = false, last_pull = 0.0, lowest = 0.0, quiet_steps = 0
  while quiet_steps < 24_000 and peaks.length < depth {
    stretch = (x - top.0).hypot(y - top.1) - reach - lift
    var pull = 0.0, hoist = 0.0
    angle = (y - top.1).atan2(x - top.0)
    if stretch > 0.0 {
      strands[last].stretch += stretch - strands.sum(strand => strand.stretch)
      loop {
        var moved = 0.0
        for i in reverse 0..last {
          moved += slide(edit strands[i], edit strands[i + 1], grips[i])
        }

        if moved < 1e-5 { break }
      }

      (above, below) = (strands[last].tension(), strands[last - 1].tension())
      between = angle - (headings[last - 1] + pi)
      load = (above * above + below * below + 2.0 * above * below * between.cos()).sqrt()
      if above < 0.9 * peaks.climber_force { has_eased = true }
      if has_eased and above > last_pull { peaks.second_jerk = max(peaks.second_jerk, above) }
      last_pull = above
      peaks.climber_force = max(peaks.climber_force, above)
      peaks.screw_force = max(peaks.screw_force, load)

      recoil = lift_speed - vx * angle.cos() - vy * angle.sin()
      kept = (1.0 - recoil / 4.0).clamp(0.0, 1.0)
      (pull, hoist) = (above * kept, strands[0].tension() * kept)
    } else {
      for edit strand in strands { strand.stretch = 0.0 }
    }

    vx -= pull * angle.cos() / F64(team.climber) * dt
    vy -= (pull * angle.sin() / F64(team.climber) + 9.81) * dt
    peaks.last_speed = distance((x, y), (x + vx * dt, y + vy * dt)) / dt
    (x, y) = (x + vx * dt, y + vy * dt)
    if start - y > peaks.length { peaks.is_second_dip = has_eased }
    peaks.length = max(peaks.length, start - y)
    quiet_steps += 1
    if peaks.length > lowest + 0.001 { (lowest, quiet_steps) = (peaks.length, 0) }

    lift_speed += (hoist / F64(team.belayer) - 9.81) * dt
    risen = (lift + lift_speed * dt).clamp(0.0, first.1 - 1.0) - lift
    lift_speed = risen / dt
    lift += risen
    peaks.lift = max(peaks.lift, lift)
    strands[0].stretch -= risen
  }

  peaks
}

const straight: List<Screw> = [
  Screw { height: 3 },
  Screw { height: 6 },
  Screw { height: 9 },
  Screw { height: 14 },
]

const zigzag: List<Screw> = [
  Screw { height: 3, offset: 0.5 },
  Screw { height: 5, offset: -0.4 },
  Screw { height: 8, offset: 0.6 },
  Screw { height: 13, offset: -0.8 },
]

test "lengths, forces and strikes agree with a rope that's modeled strand by strand" {
  team = each(
    Team {},
    Team { climber: 95, belayer: 55, slack: 1.5, stretch: 38 },
    Team { climber: 50, belayer: 90, slack: 0, stretch: 15, friction: 0.3 },
  )
  climb = Route { top: 18, screws: each(straight, zigzag), ledges: [10], team }
  falls = survey.Survey.new(climb).falls()
  for index in 0..falls.size by 61 {
    fall = falls[index]
    drop = F64(if fall.feet > 10 { fall.feet - 10 } else { fall.feet })
    peaks = unobstructed_fall(climb, fall.feet) else Peaks { length: F64.infinity() }

    // The program's lower clips don't stick as the rope recoils, so the two differ more after that.
    margin = if peaks.is_second_dip { 0.05 } else { 0.01 }
    expect F64(fall.outcome.length).is_near(min(peaks.length, drop), margin)
    if peaks.length > drop + margin { expect fall.struck() is not none }
    if peaks.length < drop - margin {
      expect fall.struck() is none

      most = max(1.005, 1.15 * peaks.second_jerk / peaks.climber_force)
      expect 0.995 <= F64(fall.outcome.climber_force) / peaks.climber_force <= most
      expect 0.995 <= F64(fall.outcome.screw_force) / peaks.screw_force <= most
    }
  }
}

test "the two models agree when screws pull out" {
  pull_out: route.PullOut = each(:top, :at([23, 26, 27.5]), :at([24.5, 26, 27.5, 29]))
  higher: List<Screw> = [
    Screw { height: 23, offset: 0.3 },
    Screw { height: 24.5, offset: -0.2 },
    Screw { height: 26, offset: 0.6 },
    Screw { height: 27.5, offset: -0.5 },
    Screw { height: 29, offset: 0.4 },
  ]
  climb = Route { top: 30, screws: straight + higher, pull_out }
  for centimeters in 2200..3000 by 61 {
    feet = route.Meters.units(centimeters)
    outcome = simulation.run([Setup.new(climb, feet)])[0]
    peaks = unobstructed_fall(climb, feet) else panic("a screw is left")
    expect F64(outcome.length).is_near(min(peaks.length, F64(feet)), 0.01)
    expect (outcome.strike_speed is not none) == (peaks.length > F64(feet))
    if outcome.strike_speed is none {
      expect is_within(0.005, outcome.climber_force, peaks.climber_force)
      expect is_within(0.005, outcome.screw_force, peaks.screw_force)
    }
  }
}

test "the time step is short enough at the ends of every range" {
  team = Team {
    climber: each(20, 200),
    belayer: each(20, 200),
    stretch: each(5, 50),
    slack: each(0, 10),
    friction: each(0, 0.5),
  }

  for (top, screw) in [(route.Meters(1.5), route.Meters(2)), (100, 80)] {
    climb = Route { top, screws: [Screw { height: 1.5 }, Screw { height: screw }], team }
    outcome = simulation.run([Setup.new(climb, top)])[0]
    peaks = unobstructed_fall(climb, top) else panic("a screw is clipped")
    expect 0.99 <= F64(outcome.length) / min(peaks.length, F64(top)) <= 1.01
    if outcome.strike_speed is none {
      expect 0.98 <= F64(outcome.screw_force) / peaks.screw_force <= 1.02
    }
  }
}

test "two heavy people at rest on a long, soft rope don't creep down to a ledge" {
  climb = Route {
    top: 60,
    screws: [Screw { height: 28.61 }, Screw { height: 59.42 }],
    ledges: [44.5],
    team: Team { climber: 200, belayer: 196.97, stretch: 50, slack: 1.41, friction: 0.17 },
  }

  outcome = simulation.run([Setup.new(climb, 58.66)])[0]
  peaks = unobstructed_fall(climb, 58.66) else panic("a screw is clipped")
  expect outcome.strike_speed is none
  expect F64(outcome.length).is_near(peaks.length, 0.01)
}

fn is_within(share: F64, value: F32, expected: F64) -> Bool {
  F64(value).is_near(expected, share * expected + 0.002)
}

// The seeds are fixed, because the two models are only alike, and not the same, after the first
// catch: the program's lower clips don't stick, and a swing makes small differences grow.
test "the two models agree on routes from across every range" {
  set_time_limit(120s)
  var rng = random.new(each(0..8)), caught = 0, alike = 0
  while caught < 50 {
    climb = any_route.choose(edit rng, highest: 100)
    feet = any_route.between(edit rng, 0.01, climb.top)
    outcome = simulation.run([Setup.new(climb, feet)])[0]
    peaks = unobstructed_fall(climb, feet) else {
      expect outcome.strike_speed is not none
      continue
    }

    is_one_catch = not peaks.is_second_dip and peaks.second_jerk < 0.85 * peaks.climber_force
    share = if is_one_catch { 0.005 } else { 0.15 }
    drop = F64(feet) - F64(climb.ledges.filter(ledge => ledge < feet).max() else route.Meters(0))
    expect is_within(share, outcome.length, min(peaks.length, drop))
    if not is_within(share, F32(drop), peaks.length) {
      expect (outcome.strike_speed is not none) == (peaks.length > drop)
    }

    // The program fades the rope's pull within a millimeter of the screw.
    if outcome.strike_speed is not none or peaks.length < 0.01 { continue }

    has_same_forces = is_within(0.01, outcome.climber_force, peaks.climber_force)
      and is_within(0.01, outcome.screw_force, peaks.screw_force)
    if is_one_catch { expect has_same_forces }
    caught += 1
    if has_same_forces
        and is_within(0.01, outcome.length, peaks.length)
        and F64(outcome.belayer_lift).is_near(peaks.lift, 0.01 * peaks.length) {
      alike += 1
    }
  }

  expect alike >= 45
}

// These seeds are fixed too. The margin is for how much a stiff rope slows the climber in one step.
test "the two models agree on how fast a roped climber strikes, swinging or not" {
  var rng = random.new(each(0..8)), struck = 0
  while struck < 25 {
    climb = any_route.choose(edit rng, highest: 12)
    feet = any_route.between(edit rng, 0.01, climb.top)
    outcome = simulation.run([Setup.new(climb, feet)])[0]
    speed = outcome.strike_speed else continue
    if outcome.climber_force == 0.0 { continue }

    peaks = unobstructed_fall(climb, feet, F64(outcome.length)) else panic("the rope pulled")
    expect F64(speed).is_near(peaks.last_speed, 0.1 + 0.02 * peaks.last_speed)
    struck += 1
  }
}
