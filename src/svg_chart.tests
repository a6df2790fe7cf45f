import ./route { Route, Screw }

test "a strike from a single centimeter of the tallest route is thick enough to see" {
  falls = survey.every_fall(Route { top: 100, screws: [Screw { height: 99 }], ledges: [99.99] })
  bands = strike_bands(falls, Axis { start: plot_bottom, end: plot_top, most: 100.0 })
  expect bands.text().contains(rectangle("ledge_strike", 210.0, plot_top, 10.0, 2.0).text())
}

test "an axis has round ticks, and room for its greatest value" {
  axis = horizontal_axis(100.0, 23.7)
  expect axis.ticks() == [0.0, 5.0, 10.0, 15.0, 20.0]
  expect (axis.at(0.0), axis.at(24.0)) == (100.0, 500.0)
}

test "the smallest route can be drawn, though its rope never pulls" {
  picture = render([Survey.new("Step", Route { top: 0.01 })])
  expect picture.starts_with("<svg") and not picture.lower_ascii().contains("nan")
}
