// Versions of a route with one thing changed, for students to compare.
import ./route { Meters, PullOut, Route, Screw, Team }
import ./setup { Setup }
import ./wording

pub type Spacing = Meters where 1 <= it <= 100

pub type Change =
  | spacing(Spacing)
  | slack(route.Slack)
  | stretch(route.StretchPercent)
  | pull(PullOut)

pub fn Change.title(self) -> Text {
  match self {
    :spacing(gap) => "With a screw every {wording.meters(gap)}"
    :slack(slack) => "With {wording.meters(slack)} of slack"
    :stretch(stretch) => "With {wording.short(stretch)}% rope stretch"
    :pull(pull_out) => "With {wording.chosen_screws(pull_out)} pulling out"
  }
}

// How far aside the line through these screws is at this height. They go from the lowest up.
fn offset_at(screws: [Screw], height: Meters) -> Meters {
  below = screws.partition_point(screw => screw.height < height)
  if screws.is_empty() { return 0 }
  if below == screws.size { return screws[below - 1].offset }

  high = screws[below]
  if below == 0 or high.height == height { return high.offset }

  // The whole offset is rounded, and not the step from `low`, so that a half goes outward.
  low = screws[below - 1]
  weighted = Meters(low.offset) * (high.height - height).units
    + Meters(high.offset) * (height - low.height).units
  weighted.div((high.height - low.height).units, :half_up)
}

fn even_screws(climb: Route, gap: Spacing) -> List<Screw> {
  described = climb.screws.sorted()
  List.filled_by(climb.top.units / gap.units, index => {
    height = gap * (index + 1)
    Screw { height, offset: offset_at(described, height) }
  })
}

pub fn Change.apply(self, climb: Route) -> Route {
  // A new spacing changes only the screws.
  claim if self is :spacing(gap) {
    result == Route { ..climb, screws: result.screws } and are_spaced(result.screws, gap, climb.top)
  }

  // One at a described screw's height is that very screw.
  claim every screw in result.screws {
    if climb.screws.any(described => described.height == screw.height) { climb.screws.has(screw) }
  }

  match self {
    :spacing(gap) => Route { ..climb, screws: even_screws(climb, gap) }
    :slack(slack) => Route { ..climb, team: Team { ..climb.team, slack } }
    :stretch(stretch) => Route { ..climb, team: Team { ..climb.team, stretch } }
    :pull(pull_out) => Route { ..climb, pull_out }
  }
}

// There's a screw at each multiple of the gap, from the lowest up to the top, and no other.
spec fn are_spaced(screws: [Screw], gap: Spacing, top: route.Height) -> Bool {
  screws.size == top.units / gap.units
    and every i, screw in screws { screw.height.units == gap.units * (i + 1) }
}

// With the spacing that a route has already, every fall starts just as described.
pub proof fn own_spacing_changes_no_fall(climb: Route, gap: Spacing, feet: route.Height) {
  require are_spaced(climb.screws.sorted(), gap, climb.top)
  claim identical(Setup.new(Change.spacing(gap).apply(climb), feet), Setup.new(climb, feet))

  spaced = Change.spacing(gap).apply(climb)
  described = climb.screws.sorted()
  prove every i in 0..described.size { spaced.screws[i] == described[i] } by {
    prove climb.screws.has(described[i])
    prove described.has(spaced.screws[i])
  }

  prove spaced.screws == described
  permutation_filter(described, climb.screws, screw => screw.height <= feet + route.harness_height)
  prove spaced.clipped_screws(feet) == climb.clipped_screws(feet)
}

pub data InvalidPull { message: Text }

// Reads "top", or the heights of some of the route's screws, such as "9,6.5".
pub fn parse_pull(text: Str, climb: Route) -> PullOut {
  if text == "top" { return :top }

  malformed = InvalidPull {
    message: "expected top, or one to four screws' heights separated by commas, but got \"{text}\"",
  }

  var given = List<Meters>()
  for word in text.split(',') {
    height = Meters.read(word) else fail malformed
    if given.has(height) { fail InvalidPull { message: "{height} m is given twice" } }
    if not climb.screws.any(screw => screw.height == height) {
      fail InvalidPull { message: "the route has no screw at {height} m" }
    }

    given.push(height)
  }

  :at(route.ChosenHeights.of(given) else fail malformed)
}
