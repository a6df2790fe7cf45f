// What the text and the picture show of one survey. This is where the zoom applies.
import ./endings { Worst }
import ./route { Height, Meters, Route, Surface }
import ./strikes { StrikeZone, is_listed }
import ./survey { Survey }
import ./text_rows { TextRow }

// The height of the highest fall to show.
pub type Zoom = Meters where 1 <= it <= 100

pub data Chart {
  title: Text,
  survey: Frozen<Survey>,
  zones: List<StrikeZone>,  // These cover the whole route, so that zooming in hides no strike.

  // The rest is about the falls from this height and below.
  shown_top: Height,
  shown_zones: List<StrikeZone>,
  rows: List<TextRow>,
}

pub fn Chart.new(title: Str, surveyed: Frozen<Survey>, zoom: Zoom?) -> Chart {
  claim identical(result.survey, surveyed), result.is_faithful(zoom)

  top = surveyed.climb.top
  shown_top = if zoom is some(height) { min(height, top) } else { top }
  zones = strikes.up_to(surveyed, top)
  Chart {
    title,
    survey: surveyed,
    zones,
    shown_top,
    shown_zones: if shown_top == top { zones } else { strikes.up_to(surveyed, shown_top) },
    rows: text_rows.up_to(surveyed, shown_top),
  }
}

pub fn Chart.climb(self) -> read Route { @survey.climb }

pub fn Chart.is_zoomed(self) -> Bool { @shown_top < @climb().top }

// The worst of the falls shown.
pub fn Chart.worst(self) -> Worst { Worst.among(@rows, row => row.worst) }

// How much of the part that's shown a fall strikes something from.
pub fn Chart.strike_length(self) -> Meters { strikes.total_length(@shown_zones) }

// The speed of the fastest strike among the falls shown, or 0 if there's none.
pub fn Chart.top_strike_speed(self) -> F32 {
  endings.greatest(@shown_zones, zone => zone.top_speed)
}

// Whether any fall that's shown pulls the belayer into the first screw.
pub fn Chart.has_belayer_collision(self) -> Bool {
  @climb().reaches_first_screw(@worst().belayer_lift)
}

pub spec fn Chart.is_faithful(self, zoom: Zoom?) -> Bool {
  @is_zoomed_to(zoom) and every feet: Height { @matches_plain_at(feet) and @shows_listed_at(feet) }
}

// The whole climb is shown, unless the zoom is below its top.
spec fn Chart.is_zoomed_to(self, zoom: Zoom?) -> Bool {
  top = @survey.climb.top
  if zoom is some(height) and height < top { @shown_top == height } else { @shown_top == top }
}

// This height is on the list just if the plain simulation's fall from it strikes, and then it's
// with the nearest surface below, and its row shows a strike too, unless it's above the zoom.
spec fn Chart.matches_plain_at(self, feet: Height) -> Bool {
  climb = @survey.climb
  if feet > climb.top {
    return every surface: Surface { not is_listed(feet, surface, @zones) }
  }

  outcome = survey.plain_outcome(climb, feet) else return true  // It left the range of the proofs.
  is_strike = outcome.strike_speed is not none
  (if is_strike and feet <= @shown_top { text_rows.is_marked(feet, @rows) })
    and every surface: Surface {
      is_listed(feet, surface, @zones) == (is_strike and surface == climb.surface_below(feet))
    }
}

// The stretches that are drawn and summed up are the listed ones, as far up as is shown.
spec fn Chart.shows_listed_at(self, feet: Height) -> Bool {
  every surface: Surface {
    is_listed(feet, surface, @shown_zones)
      == (feet <= @shown_top and is_listed(feet, surface, @zones))
  }
}

// Only tests and proofs use this.
pub fn Chart.of(title: Str, climb: Route, zoom: Zoom? = none) -> Chart {
  Chart.new(title, Frozen.of(Survey.new(climb)), zoom)
}

// Each fall is the same as without the zoom, to the last bit, unless it leaves the range that
// proofs cover.
pub proof fn zooming_changes_no_fall(climb: Route, zoom: Zoom, feet: Height) {
  require feet <= climb.top, survey.plain_outcome(climb, feet) is not none
  claim if Chart.of("", climb, zoom) returns zoomed and Chart.of("", climb) returns whole {
    if zoomed.survey.falls() returns now and whole.survey.falls() returns was {
      identical(now[feet.units - 1], was[feet.units - 1])
    }
  }
}
