import ./route { Screw, Team }
import ./flight

test "a strike from a single centimeter shows in its row and in the list" {
  screws: List<Screw> = [Screw { height: 3 }, Screw { height: 7 }]
  lines = render([Survey.new("Lip", Route { top: 7, screws, ledges: [6.99] })])
  expect lines.any(line => line.starts_with("  7.00 =o= X  strikes a ledge "))
  expect lines.any(line => line.starts_with("  6.75  |     ends on the rope "))
  expect lines.has("  7.00 to 7.00 m: the ledge at 6.99 m, at up to 0.4 m/s")
}

test "a row has each measure in its own column" {
  outcome = flight.Outcome {
    length: 2.0,
    strike_speed: none,
    climber_force: 3000.0,
    screw_force: 5000.0,
    belayer_lift: 0.7,
  }

  worst = survey.worst([survey.Fall { feet: 2.5, below: :ground, outcome }])
  scale = Peaks { length: 4.0, climber_force: 3000.0, screw_force: 5000.0 }
  expect row(Route { top: 5 }, Band { low: 2.5, high: 2.5, worst }, scale)
    == "  2.50  |  !  misses by under 1 m   2.0 #####        5.0 ##########    3.0   0.7"
}

test "any route's chart fits in 80 columns" (top: route.Height, screws: List<Screw>, team: Team) {
  expect render([Survey.new("Any", Route { top, screws, team })]).all(line => line.size <= 80)
}
