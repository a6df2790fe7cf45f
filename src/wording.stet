// Puts a route's facts and its falls' numbers into words, and has the caution. Fixed headings and
// legends are in text_chart.stet and svg_chart.stet, and titles in what_if.stet and report.stet.
// None of them uses text from the route file, so an instructor's remark can't vouch for a screw.
import ./chart { Chart }
import ./comparison { ScrewEffect }
import ./route { Meters, PullOut, Route, Surface }
import ./strikes { StrikeZone }

pub const caution: List<Text> = [
  "This classroom model knows nothing about the ice. Any screw can pull out, real",
  "falls can be longer, and any fall can injure. Don't use it to judge a placement.",
]

pub fn short<D: Decimal>(number: D) -> Text { number.text().without_trailing_zeros() }

pub fn meters(length: Meters) -> Text { "{short(length)} m" }

pub fn speed(meters_per_second: F32) -> Text { "{meters_per_second.to_fixed(1)} m/s" }

fn kilonewtons(newtons: F32) -> Text { "{(newtons / 1000.0).to_fixed(1)} kN" }

fn conditions(climb: Route) -> List<Text> {
  team = climb.team
  screws = climb.screws.size.with_noun("screw", "screws")
  ledges = climb.ledges.size.with_noun("ledge", "ledges")
  people = "climber {short(team.climber)} kg, belayer {short(team.belayer)} kg"
  [
    "{meters(climb.top)} with {screws} and {ledges}, {people}",
    "Rope stretch {short(team.stretch)}%, slack {meters(team.slack)}, friction {short(team.friction)}",
  ]
}

// The lines under a chart's title.
pub fn subtitle(shown: Chart) -> List<Text> {
  var lines = conditions(shown.climb())
  if shown.is_zoomed() {
    lines.push("Zoomed in on the first {meters(shown.shown_top)}")
  }

  lines
}

pub fn chosen_screws(pull_out: PullOut) -> Text {
  :at(heights) = pull_out else return "the top screw"
  var lower = heights.sorted().map(height => short(height))
  highest = lower.pop() else panic("at least one is chosen")
  if lower.is_empty() { return "the screw at {highest} m" }
  "the screws at {lower.join(", ")} and {highest} m"
}

fn surface_name(surface: Surface) -> Text {
  match surface {
    :ground => "the ground"
    :ledge(height) => "the ledge at {meters(height)}"
  }
}

pub fn strike(zone: StrikeZone) -> Text {
  "{zone.from} to {zone.to} m: {surface_name(zone.surface)}, at up to {speed(zone.top_speed)}"
}

pub fn screw_effect(effect: ScrewEffect) -> Text {
  ScrewEffect { screw, longest, longest_described, new_strike_length } = effect
  fall = "longest fall {longest.to_fixed(1)} m (was {longest_described.to_fixed(1)} m)"
  "{meters(screw.height)}: {fall}, new strikes on {meters(new_strike_length)} of the climb"
}

pub fn summary(shown: Chart) -> List<Text> {
  worst = shown.worst()
  struck = meters(shown.strike_length())
  part = if shown.is_zoomed() { "the first" } else { "the" }
  forces =
    "{kilonewtons(worst.screw_force)} on a screw, {kilonewtons(worst.climber_force)} on the climber"
  var lines: List<Text> = [
    "A fall strikes something from {struck} of {part} {meters(shown.shown_top)}.",
    "Longest fall {worst.length.to_fixed(1)} m. Peaks: {forces}.",
    "Strikes reach {speed(shown.top_strike_speed())}. The peaks leave out their impact.",
  ]
  if shown.has_belayer_collision() {
    lines.push("Some falls pull the belayer into the first screw.")
  }

  lines
}

// A picture has no list of strikes, so this keeps a zoomed one from hiding those above it.
pub fn higher_strikes(shown: Chart) -> Text? {
  claim (result is not none) == any zone in shown.strikes.listed { zone.to > shown.shown_top }

  highest = try shown.strikes.listed.last_where(zone => zone.to > shown.shown_top)
  more = meters(strikes.total_length(shown.strikes.listed) - shown.strike_length())
  "Not shown: a fall strikes something from another {more}, as high as {meters(highest.to)}."
}
