// The chart as text, 80 columns wide, with the top of the climb at the top.
import ./chart { Chart }
import ./comparison { ScrewEffect }
import ./endings { Ending, Worst }
import ./report { Report }
import ./route { Meters, Route }
import ./strikes { StrikeZone }
import ./text_rows { TextRow }
import ./wording

const bar_width = 10

// `most` fills the bar.
fn bar(value: F32, most: F32) -> Text {
  share = if value > 0.0 { value / most } else { 0.0 }
  filled =
    (share * F32(bar_width)).ceil().to_int(0, bar_width) else panic("nothing is over the most")
  "#".repeat(filled).pad_end(bar_width)
}

table mark(ending: Ending) -> Str {
  :ground_strike => "XX"
  :ledge_strike  => "X "
  :near_miss     => "! "
  :on_rope       => "  "
}

// Draws the part of the route from `low` to `high`.
fn wall(climb: Route, low: Meters, high: Meters) -> Text {
  screws = climb.screws.filter(screw => low <= screw.height <= high)
  has_chosen = screws.any(screw => climb.is_chosen(screw))
  middle = if has_chosen { "x" } else if screws.is_empty() { "|" } else { "o" }
  side = if climb.ledges.any(ledge => low <= ledge <= high) { "=" } else { " " }
  "{side}{middle}{side}"
}

const heading: List<Text> = [
  "Height                              Fall length      Top screw     Climber  Lift",
  "   (m)        Worst ending          (m)              peak (kN)        (kN)   (m)",
]

fn row_line(climb: Route, row: TextRow, scale: Worst) -> Text {
  TextRow { low, high, worst } = row
  collision_mark = if climb.reaches_first_screw(worst.belayer_lift) { "*" } else { "" }
  cells: List<Text> = [
    "{high}".pad_start(6),
    wall(climb, low, high),
    "{mark(worst.ending)} {worst.ending.description}".pad_end(22),
    worst.length.to_fixed(1).pad_start(5),
    bar(worst.length, scale.length),
    (worst.screw_force / 1000.0).to_fixed(1).pad_start(5),
    bar(worst.screw_force, scale.screw_force),
    (worst.climber_force / 1000.0).to_fixed(1).pad_start(6),
    "{collision_mark}{worst.belayer_lift.to_fixed(1)}".pad_start(5),
  ]
  cells.join(" ")
}

fn underlined(title: Str) -> List<Text> { [title, "=".repeat(title.size)] }

fn strike_line(zone: StrikeZone) -> Text { "  {wording.strike(zone)}" }

fn new_strike_list(zones: [StrikeZone]) -> List<Text> {
  var lines: List<Text> = ["Falls that strike only because a screw pulls out:"]
  for zone in zones { lines.push(strike_line(zone)) }
  if zones.is_empty() { lines.push("  none in this model") }
  lines.push("")
  lines
}

fn section(shown: Chart, scale: Worst) -> List<Text> {
  claim every zone in shown.strikes.listed { result.has(strike_line(zone)) }

  var lines = underlined(shown.title)
  lines += wording.subtitle(shown)
  lines.push("")
  lines += heading
  for row in reverse shown.rows { lines.push(row_line(shown.climb(), row, scale)) }
  lines.push("ground ===")
  lines.push("")
  lines.push("Falls that strike something, by the height of the climber's feet:")
  for zone in shown.strikes.listed { lines.push(strike_line(zone)) }
  lines.push("")
  if shown.new_strikes is some(added) { lines += new_strike_list(added.listed) }
  lines
}

fn screw_section(effects: [ScrewEffect]) -> List<Text> {
  var lines = underlined("If one screw pulls out")
  for effect in effects { lines.push("  {wording.screw_effect(effect)}") }
  if effects.is_empty() { lines.push("  no screws") }
  lines.push("")
  lines
}

fn summary(charts: [Chart]) -> List<Text> {
  var lines = underlined("Summary")
  for shown in charts {
    lines.push(shown.title)
    for sentence in wording.summary(shown) { lines.push("  {sentence}") }
  }

  lines.push("")
  lines
}

fn legend(report: Report) -> List<Text> {
  var lines: List<Text> = [
    "Each row has the worst of the falls from every centimeter since the row below.",
    "o is a screw, clipped once the feet are 1 m below it. = is a ledge. Lift is how",
    "far the belayer is pulled up. Forces are the rope's, and leave out any impact.",
  ]
  if report.has_pull_out() {
    lines.push("x is a screw that pulls out, at once and without slowing the fall.")
  }

  if report.charts.any(shown => shown.has_belayer_collision()) {
    lines.push("* by a lift means that the belayer is pulled into the first screw.")
  }

  lines.push("")
  lines
}

// The charts' bars share one scale, so that they can be compared.
pub fn render(report: Report) -> List<Text> {
  // Every report ends with the caution.
  claim result.last_items(wording.caution.size) == wording.caution

  // Every stretch on a list of strikes has its line.
  claim every shown in report.charts {
    every zone in shown.strikes.listed { result.has(strike_line(zone)) }
  }

  scale = report.worst()
  sections = report.charts.flat_map(shown => section(shown, scale))
  prove every shown in report.charts {
    every zone in shown.strikes.listed { sections.has(strike_line(zone)) }
  }

  sections
    + (report.screw_effects.map(effects => screw_section(effects)) else [])
    + summary(report.charts)
    + legend(report)
    + wording.caution
}
