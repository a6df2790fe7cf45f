import random
import ./any_route
import ./endings { Fall }
import ./plain
import ./plot_data { PlotData }
import ./report { Report }
import ./route { Screw, Team }
import ./setup { Setup }

const pillar = Route {
  top: 9.01,
  screws: [
    Screw { height: 3 },
    Screw { height: 5.5, offset: 0.4 },
    Screw { height: 8.5, offset: -0.3 },
  ],
  ledges: [6],
  team: Team { climber: 80, belayer: 65 },
}

fn chart_of(climb: Route) -> Chart { Report.new(climb).charts[0] }

test "the list of strikes is the plain simulation's" {
  shown = chart_of(pillar)
  (falls, zones) = (shown.survey.falls(), shown.strikes.listed)
  expect falls.size == 901
  for index, fall in falls {
    feet = Meters.units(index + 1)
    below: Surface = if feet > 6 { :ledge(6) } else { :ground }
    outcome = plain.fall(Setup.new(pillar, feet)) else panic("every real fall stays in range")
    expect fall == Fall { feet, below, outcome }

    listed = zones.filter(zone => zone.from <= feet <= zone.to).map(zone => zone.surface)
    expect if outcome.strike_speed is none { listed.is_empty() } else { listed == [below] }
  }
}

test "a survey is the same on any number of cores, and beside any other version" {
  top: Height = each(0.02, 3.01)
  climbs = [Route { ..pillar, top }, Route { top, screws: [Screw { height: 3.5 }], ledges: [1] }]
  surveys = survey.run(climbs, core_count: each(2, 7))
  for i, surveyed in surveys {
    shown = Chart.new("Any", surveyed, described: surveyed, shown_top: top)
    alone = chart_of(climbs[i])
    expect shown.survey.falls() == alone.survey.falls()
    expect PlotData.new(shown).lengths == alone.survey.falls().map(fall => fall.outcome.length)
    expect (shown.rows, shown.strikes.listed) == (alone.rows, alone.strikes.listed)
  }
}

test "summing up row by row gives what the whole list of falls does" {
  shown = chart_of(pillar)
  falls = shown.survey.falls()
  expect shown.rows == falls.chunks(25).map(row => {
    TextRow { low: row[0].feet, high: row[row.size - 1].feet, worst: endings.worst(row) }
  })

  charts = [chart_of(Route { top: 1 }), shown]
  expect Worst.among(charts, one => one.worst()) == endings.worst(falls)
  expect shown.strike_length().units == falls.count(fall => fall.struck() is not none)
}

test "zooming changes no fall and loses no strike, and sums up as for a climb that high" (
  seed: u32,
) {
  var rng = random.new(seed)
  climb = any_route.choose(edit rng, highest: 15)
  zoom: Height = any_route.between(edit rng, 1, climb.top)
  surveyed = survey.run([climb], core_count: 1 + rng.below(3))[0]
  zoomed = Chart.new("Any", surveyed, described: surveyed, shown_top: zoom)
  whole = chart_of(climb)
  expect (zoomed.survey.falls(), zoomed.strikes.listed)
    == (whole.survey.falls(), whole.strikes.listed)
  expect zoomed.is_zoomed() == (zoom != climb.top)

  short = chart_of(Route { ..climb, top: zoom })
  expect (zoomed.rows, zoomed.strikes.in_view) == (short.rows, short.strikes.listed)
  expect PlotData.new(zoomed) == PlotData.new(short)
  expect zoomed.strike_length() == short.strike_length()
}

test "the ground is in reach again before the second screw" {
  [unroped, runout, ..] = chart_of(pillar).strikes.listed else panic("there are several zones")
  expect (unroped.from, unroped.to, unroped.surface) == (0.01, 1.99, :ground)
  expect 2 < runout.from and runout.to == 4.49 and runout.surface == :ground
}

test "with no screws, every fall strikes" {
  shown = chart_of(Route { top: 3, ledges: [1, 1.01] })
  expect shown.strike_length() == 3
  expect shown.strikes.listed.map(zone => "{zone.from} {zone.to} {zone.top_speed.to_fixed(1)}")
    == ["0.01 1.00 4.4", "1.01 1.01 0.4", "1.02 3.00 6.2"]
}
