import ./plain
import ./route { Screw, Team }
import ./setup { Setup }

const pillar = Route {
  top: 9.01,
  screws: [
    Screw { height: 3 },
    Screw { height: 5.5, offset: 0.4 },
    Screw { height: 8.5, offset: -0.3 },
  ],
  ledges: [6],
  team: Team { climber: 80, belayer: 65 },
}

test "the list of strikes is the plain simulation's" {
  falls = every_fall(pillar)
  zones = strike_zones(falls)
  expect falls.size == 901
  for index, fall in falls {
    feet = Meters.units(index + 1)
    below: Surface = if feet > 6 { :ledge(6) } else { :ground }
    outcome = plain.fall(Setup.new(pillar, feet))
    expect fall == Fall { feet, below, outcome }

    listed = zones.filter(zone => zone.from <= feet <= zone.to).map(zone => zone.surface)
    expect if outcome.strike_speed is none { listed.is_empty() } else { listed == [below] }
  }
}

test "the ground is in reach again before the second screw" {
  [unroped, runout, ..] = strike_zones(every_fall(pillar)) else panic("there are several zones")
  expect (unroped.from, unroped.to, unroped.surface) == (0.01, 1.99, :ground)
  expect 2 < runout.from and runout.to == 4.49 and runout.surface == :ground
}

test "with no screws, every fall strikes" {
  falls = every_fall(Route { top: 3, ledges: [1, 1.01] })
  expect strike_length(falls) == 3
  expect strike_zones(falls).map(zone => "{zone.from} {zone.to} {zone.top_speed.to_fixed(1)}")
    == ["0.01 1.00 4.4", "1.01 1.01 0.4", "1.02 3.00 6.2"]
}

fn fall_above_ledge(length: F32, strike_speed: F32?, force: F32) -> Fall {
  outcome = Outcome {
    length,
    strike_speed,
    climber_force: force,
    screw_force: 2.0 * force,
    belayer_lift: length / 2.0,
  }

  Fall { feet: 10, below: :ledge(6), outcome }
}

test "the worst of each measure can come from a different fall" {
  hard = fall_above_ledge(3.0, none, 900.0)
  near = fall_above_ledge(3.01, none, 500.0)
  strike = fall_above_ledge(4.0, 1.5, 100.0)
  expect worst([hard]).ending == :on_rope
  expect worst([hard, near]).ending == :near_miss
  expect worst([hard, strike, near]) == Worst {
    ending: :ledge_strike,
    length: 4.0,
    climber_force: 900.0,
    screw_force: 1800.0,
    belayer_lift: 2.0,
  }
}
