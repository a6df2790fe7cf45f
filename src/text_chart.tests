import random
import ./any_route
import ./endings { Fall }
import ./report { Zoom }
import ./route { Screw, Team }
import ./flight
import ./survey { Survey }

test "a strike from a single centimeter shows in its row and in the list" {
  screws: List<Screw> = [Screw { height: 3 }, Screw { height: 7 }]
  lines = render(Report.new(Route { top: 7, screws, ledges: [6.99] }))
  expect lines.any(line => line.starts_with("  7.00 =o= X  strikes a ledge "))
  expect lines.any(line => line.starts_with("  6.75  |     ends on the rope "))
  expect lines.has("  7.00 to 7.00 m: the ledge at 6.99 m, at up to 0.4 m/s")
}

test "a swinging strike is listed at its whole speed" {
  screws: List<Screw> = [Screw { height: 2 }, Screw { height: 5, offset: 2 }]
  expect render(Report.new(Route { top: 5, screws })).filter(line => line.contains("5.00 to"))
    == ["  5.00 to 5.00 m: the ground, at up to 5.3 m/s"]
}

test "a summary with no strike to show says so in zeros" {
  screws = List.filled_by(110, i => Screw { height: Meters.units(101 + i) })
  climb = Route { top: 3, screws, team: Team { climber: 20, stretch: 5, slack: 0, friction: 0 } }
  lines = render(Report.new(climb, zoom: 1))
  expect lines.has("  A fall strikes something from 0 m of the first 1 m.")
  expect lines.has("  Strikes reach 0.0 m/s. The peaks leave out their impact.")
}

test "a row has each measure in its own column" {
  outcome = flight.Outcome {
    length: 2.0,
    strike_speed: none,
    climber_force: 3000.0,
    screw_force: 5000.0,
    belayer_lift: 0.7,
  }

  worst = endings.worst([Fall { feet: 2.5, below: :ground, outcome }])
  scale = Worst { ..worst, length: 4.0 }
  expect row_line(Route { top: 5 }, TextRow { low: 2.5, high: 2.5, worst }, scale)
    == "  2.50  |  !  misses by under 1 m   2.0 #####        5.0 ##########    3.0   0.7"
}

test "a lift is marked only if it goes all the way to the first screw, in the same columns" {
  (first, lift, cell): (route.ScrewHeight, F32, Str) = each(
    (2.5, 1.5, "  *1.5"),
    (2.5, 1.4999, "   1.5"),
    (1, 0.0, "   0.0"),
    (1.01, 0.01, "  *0.0"),
    (100, 99.0, " *99.0"),
  )
  climb = Route { top: 100, screws: [Screw { height: 100 }, Screw { height: first }] }
  worst = Worst {
    ending: :on_rope,
    length: 1.0,
    climber_force: 1.0,
    screw_force: 1.0,
    belayer_lift: lift,
  }

  line = row_line(climb, TextRow { low: 99, high: 99, worst }, scale: worst)
  expect line.size == 80 and line.ends_with(cell)
}

test "any route's chart fits in 80 columns" (top: route.Height, screws: List<Screw>, team: Team) {
  expect render(Report.new(Route { top, screws, team })).all(line => line.size <= 80)
}

fn most(falls: [Fall], measure: fn(flight.Outcome) -> F32) -> F32 {
  falls.map(fall => measure(fall.outcome)).max() else panic("there's a fall")
}

fn kilonewtons(newtons: F32) -> Text { (newtons / 1000.0).to_fixed(1) }

fn plain_ending(falls: [Fall]) -> Str {
  struck = falls.filter(fall => fall.outcome.strike_speed is not none)
  if struck.any(fall => fall.below == :ground) { return "XX strikes the ground" }
  if not struck.is_empty() { return "X strikes a ledge" }

  is_near = falls.any(fall => F32(fall.feet - fall.below.height()) - fall.outcome.length < 1.0)
  if is_near { "! misses by under 1 m" } else { "ends on the rope" }
}

// Whether any of the falls lifts the belayer's harness to a screw.
fn has_collision(climb: Route, falls: [Fall]) -> Bool {
  falls.any(fall => {
    lift = fall.outcome.belayer_lift
    lift > 0.0 and climb.screws.any(screw => lift == F32(screw.height - 1))
  })
}

// A row without its padding. `all` has the falls of every version, which set the bars' scale.
fn plain_row(climb: Route, falls: [Fall], all: [Fall]) -> Text {
  heights = falls.map(fall => fall.feet.units)
  screw = if climb.screws.any(placed => heights.has(placed.height.units)) { "o" } else { "|" }
  ledge = if climb.ledges.any(height => heights.has(height.units)) { "=" } else { "" }
  collision = if has_collision(climb, falls) { "*" } else { "" }
  (length, load) = (most(falls, end => end.length), most(falls, end => end.screw_force))
  cells: List<Text> = [
    "{falls[falls.size - 1].feet} {ledge}{screw}{ledge} {plain_ending(falls)}",
    "{length.to_fixed(1)} {bar(length, most(all, end => end.length))}",
    "{kilonewtons(load)} {bar(load, most(all, end => end.screw_force))}",
    kilonewtons(most(falls, end => end.climber_force)),
    "{collision}{most(falls, end => end.belayer_lift).to_fixed(1)}",
  ]
  unpadded(cells.join(" "))
}

fn plain_summary(title: Str, falls: [Fall]) -> Text {
  struck = F64(falls.count(fall => fall.outcome.strike_speed is not none)) / 100.0
  longest = most(falls, end => end.length).to_fixed(1)
  on_screw = kilonewtons(most(falls, end => end.screw_force))
  on_climber = kilonewtons(most(falls, end => end.climber_force))
  """
    {title}
    A fall strikes something from {struck} m of the {F64(falls.size) / 100.0} m.
    Longest fall {longest} m. Peaks: {on_screw} kN on a screw, {on_climber} kN on the climber.
    """
}

fn unpadded(line: Str) -> Text { line.words().list().join(" ") }

test "each version's rows and summary say what its falls did, on one scale" (seed: u32) {
  var rng = random.new(seed)
  climb = any_route.choose(edit rng, highest: 6)
  report = Report.new(climb, [:slack(1)])
  all = report.charts.flat_map(shown => shown.survey.falls())
  text = render(report).map(line => unpadded(line)).join("\n")
  sections = text.split_text("ground ===").list()
  for i, shown in report.charts {
    falls = shown.survey.falls()
    rows = falls.chunks(25).map(chunk => plain_row(climb, chunk, all)).reversed().join("\n")
    expect sections[i].contains("{shown.title}\n=") and sections[i].ends_with("(m)\n{rows}\n")
    expect text.contains(plain_summary(shown.title, falls))
  }
}

test "a zoomed chart's rows, scale and summary come from the falls shown" (seed: u32) {
  var rng = random.new(seed)
  climb = Route { ..any_route.choose(edit rng, highest: 11), top: 11 }
  zoom: Zoom = any_route.between(edit rng, 1, 10)
  falls = Survey.new(climb).falls().filter(fall => fall.feet <= zoom)
  lines = render(Report.new(climb, zoom: zoom)).map(line => unpadded(line))
  expect lines[2].starts_with("11 m with {climb.screws.size} screw")
  expect lines[4] == "Zoomed in on the first {F64(zoom)} m"

  text = lines.join("\n")
  rows = falls.chunks(25).map(chunk => plain_row(climb, chunk, falls)).reversed().join("\n")
  expect text.contains("(m)\n{rows}\nground ===")
  expect text.contains(plain_summary("As described", falls).replace("of the", "of the first"))
}
