// What the text and the picture show of one survey.
import ./comparison
import ./endings { Worst }
import ./route { Height, Meters, Route, Surface }
import ./strikes { StrikeZone, is_listed }
import ./survey { Survey }
import ./text_rows { TextRow }

// Some stretches of strikes. The text lists them for the whole route, so that zooming in hides no
// strike. The picture and the summary have just those from the falls shown.
pub data Zones { listed: List<StrikeZone>, in_view: List<StrikeZone> }

inline fn Zones.new(
  top: Height,
  shown_top: Height,
  up_to: fn(Height) -> List<StrikeZone>,
) -> Zones {
  listed = up_to(top)
  Zones { listed, in_view: if shown_top == top { listed } else { up_to(shown_top) } }
}

pub data Chart {
  title: Text,
  survey: Frozen<Survey>,
  shown_top: Height,  // The falls shown are those from this height and below.
  rows: List<TextRow>,
  strikes: Zones,
  new_strikes: Zones?,  // Those that the route as described doesn't have, if screws pull out.
}

pub fn Chart.new(
  title: Str,
  surveyed: Frozen<Survey>,
  described: Survey,
  shown_top: Height,
) -> Chart {
  claim identical(result.survey, surveyed), result.shown_top == shown_top, result.is_faithful()

  top = surveyed.climb.top
  Chart {
    title,
    survey: surveyed,
    shown_top,
    rows: text_rows.up_to(surveyed, shown_top),
    strikes: Zones.new(top, shown_top, height => strikes.up_to(surveyed, height)),
    new_strikes: if surveyed.climb.pull_out is none {
      none
    } else {
      Zones.new(top, shown_top, height => comparison.new_strikes(surveyed, described, height))
    },
  }
}

pub fn Chart.climb(self) -> read Route { @survey.climb }

pub fn Chart.is_zoomed(self) -> Bool { @shown_top < @climb().top }

// The worst of the falls shown.
pub fn Chart.worst(self) -> Worst { Worst.among(@rows, row => row.worst) }

// How much of the part that's shown a fall strikes something from.
pub fn Chart.strike_length(self) -> Meters { strikes.total_length(@strikes.in_view) }

// The speed of the fastest strike among the falls shown, or 0 if there's none.
pub fn Chart.top_strike_speed(self) -> F32 { strikes.top_speed(@strikes.in_view) }

// Whether any fall that's shown pulls the belayer into the first screw.
pub fn Chart.has_belayer_collision(self) -> Bool {
  @climb().reaches_first_screw(@worst().belayer_lift)
}

pub spec fn Chart.is_faithful(self) -> Bool {
  every feet: Height { @matches_plain_at(feet) and @shows_listed_at(feet) }
}

// This height is on the list just if the plain simulation's fall from it strikes, and then it's
// with the nearest surface below, and its row shows a strike too, unless it's above the zoom.
spec fn Chart.matches_plain_at(self, feet: Height) -> Bool {
  climb = @survey.climb
  if feet > climb.top {
    return every surface: Surface { not is_listed(feet, surface, @strikes.listed) }
  }

  outcome = survey.plain_outcome(climb, feet) else return true  // It left the range of the proofs.
  is_strike = outcome.strike_speed is not none
  (if is_strike and feet <= @shown_top { text_rows.is_marked(feet, @rows) })
    and every surface: Surface {
      is_listed(feet, surface, @strikes.listed)
        == (is_strike and surface == climb.surface_below(feet))
    }
}

// The stretches that are drawn and summed up are the listed ones, as far up as is shown.
spec fn Chart.shows_listed_at(self, feet: Height) -> Bool {
  every surface: Surface {
    is_listed(feet, surface, @strikes.in_view)
      == (feet <= @shown_top and is_listed(feet, surface, @strikes.listed))
  }
}
