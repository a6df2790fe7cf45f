// Which versions of a route are charted, and what each is compared with.
import parallel
import ./chart { Chart }
import ./comparison { ScrewEffect }
import ./endings { Worst }
import ./route { Height, Meters, Route }
import ./survey { Survey }
import ./what_if { Change }

// The height of the highest fall to show.
pub type Zoom = Meters where 1 <= it <= 100

// All that's printed or drawn. The comparisons have been made, so every chart is shown the same
// way.
pub data Report {
  charts: List<Chart>,
  shown_top: Height,                  // The same for every chart.
  screw_effects: List<ScrewEffect>?,  // There's none unless they were asked for.
}

// Charts the route as described, and then with each change. Every comparison is with the route as
// described.
pub fn Report.new(
  climb: Route,
  changes: [Change] = [],
  zoom: Zoom? = none,
  lists_screws: Bool = false,
  most_cores: Size = 1,
) -> Report {
  claim result.charts.size == changes.size + 1, result.charts[0].survey.climb == climb
  claim every i, change in changes { result.charts[i + 1].survey.climb == change.apply(climb) }

  // The list of falls that strike a ledge or the ground matches a plain simulation.
  claim every shown in result.charts { shown.is_faithful() and shown.shown_top == result.shown_top }

  // The whole climb is shown, unless the zoom is below its top.
  claim if zoom is some(height) and height < climb.top {
    result.shown_top == height
  } else {
    result.shown_top == climb.top
  }

  Surveys { described, changed, without_top } =
    Surveys.run(climb, changes, lists_screws, most_cores)
  shown_top: Height = if zoom is some(height) { min(height, climb.top) } else { climb.top }
  versions = [Version { title: "As described", survey: described }]
    + List.filled_by(changes.size, i => Version { title: changes[i].title(), survey: changed[i] })
  Report {
    charts: parallel.map(versions, one => Chart.new(one.title, one.survey, described, shown_top)),
    shown_top,
    screw_effects: without_top.map(pulled => comparison.screw_effects(pulled, described)),
  }
}

// The worst of all the falls shown, which sets the scales that the charts share.
pub fn Report.worst(self) -> Worst { Worst.among(@charts, shown => shown.worst()) }

pub fn Report.has_pull_out(self) -> Bool { @charts.any(shown => shown.new_strikes is not none) }

data Version { title: Text, survey: Frozen<Survey> }

data Surveys {
  described: Frozen<Survey>,
  changed: List<Frozen<Survey>>,  // One for each change.
  without_top: Frozen<Survey>?,   // With the top screw pulling out, for the screws' effects.
}

// Fewer falls than this take less time than starting a thread for them.
const least_falls_per_core = 500

// They all run as one batch, so that the lanes only drain once.
fn Surveys.run(climb: Route, changes: [Change], lists_screws: Bool, most_cores: Size) -> Surveys {
  claim result.described.climb == climb, result.changed.size == changes.size
  claim every i, change in changes { result.changed[i].climb == change.apply(climb) }

  var climbs = [climb] + changes.map(change => change.apply(climb))
  if lists_screws { climbs.push(Change.pull(:top).apply(climb)) }
  useful_cores = (climbs.size * climb.top.units).ceil_div(least_falls_per_core)
  batch = survey.run(climbs, core_count: min(useful_cores, most_cores))
  Surveys {
    described: batch[0],
    changed: batch[1..changes.size + 1],
    without_top: batch.get(changes.size + 1),
  }
}

// Each fall is the same as without the zoom, to the last bit, unless it leaves the range that
// proofs cover.
pub proof fn zooming_changes_no_fall(climb: Route, zoom: Zoom, feet: Height) {
  require feet <= climb.top, survey.plain_outcome(climb, feet) is not none
  claim if Report.new(climb, zoom: zoom) returns zoomed and Report.new(climb) returns whole {
    if zoomed.charts[0].survey.falls() returns now and whole.charts[0].survey.falls() returns was {
      identical(now[feet.units - 1], was[feet.units - 1])
    }
  }
}
