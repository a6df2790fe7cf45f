// A chart's falls in the form that the picture's two plots are drawn from.
import ./chart { Chart }
import ./endings { Ending }
import ./route { Surface }

// The falls at the indexes `start..end`, which all have this value.
pub data Run<T> { start: Size, end: Size, value: T }

inline fn extend_runs<T: Equal + Plain>(edit runs: List<Run<T>>, index: Size, value: T) {
  if edit runs.last() is some(run) and run.value == value {
    run.end = index + 1
  } else {
    runs.push(Run { start: index, end: index + 1, value })
  }
}

// The first three lists have a number for each fall that's shown, from the lowest up. Lengths
// are in meters, and forces in kilonewtons.
pub data PlotData {
  lengths: List<F32>,
  screw_forces: List<F32>,
  climber_forces: List<F32>,
  ending_runs: List<Run<Ending>>,
  surface_runs: List<Run<Surface>>,
}

pub simd fn PlotData.new(shown: Chart) -> PlotData {
  count = shown.shown_top.units
  var plotted = PlotData {
    lengths: List.filled(count, F32(0)),
    screw_forces: List.filled(count, F32(0)),
    climber_forces: List.filled(count, F32(0)),
    ending_runs: [],
    surface_runs: [],
  }

  for index in 0..count {
    fall = shown.survey.fall(index)
    plotted.lengths[index] = fall.outcome.length
    plotted.screw_forces[index] = fall.outcome.screw_force / 1000.0
    plotted.climber_forces[index] = fall.outcome.climber_force / 1000.0
    extend_runs(edit plotted.ending_runs, index, fall.ending())
    extend_runs(edit plotted.surface_runs, index, fall.below)
  }

  plotted
}
