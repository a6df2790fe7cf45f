import random
import ./any_route
import ./endings { Fall }
import ./report { Zoom }
import ./route { Meters, Route, Screw, Team }
import ./what_if { Change }

fn picture_of(report: Report) -> Text {
  var bytes = List<u8>()
  render(report, part => bytes.extend(part))
  bytes.into_text() else panic("it's UTF-8")
}

fn drawing(draw: fn(edit Canvas)) -> Text {
  var out = Canvas.new()
  draw(edit out)
  out.bytes.utf8() else panic("it's UTF-8")
}

// The axis of height in a picture that shows this many meters.
fn up_to(most: F32) -> Axis { Axis { start: plot_bottom, end: plot_top, most } }

test "a strike from a single centimeter of the tallest route is thick enough to see" {
  climb = Route { top: 100, screws: [Screw { height: 99 }], ledges: [99.99] }
  zones = Report.new(climb).charts[0].strikes.listed
  expect drawing((edit out) => draw_strike_zones(edit out, zones, up_to(100.0)))
    .contains("<rect class='ledge_strike' x='210.0' y='175.0' width='10.0' height='2.0'></rect>\n")
}

test "a strike zone spans its stretch, and the wall has each screw and ledge in its place" {
  screws: List<Screw> = [Screw { height: 3, offset: -1 }, Screw { height: 4.5, offset: 0.5 }]
  climb = Route { top: 5, screws, ledges: [2], team: Team { slack: 10 } }
  picture = picture_of(Report.new(climb))

  // A meter is 100 pixels up from 675, or 28 across from 145.
  for shape in [
    "'ground_strike faint' x='210.0' y='475.0' width='860.0' height='199.0'",
    "'ground_strike' x='210.0' y='475.0' width='10.0' height='199.0'",
    "'ledge_strike faint' x='210.0' y='175.0' width='860.0' height='299.0'",
    "'ledge_strike' x='210.0' y='175.0' width='10.0' height='299.0'",
    "y='579.5'>6.3 m/s<",
    "y='329.5'>7.7 m/s<",
    "'rock' x='80.0' y='475.0'",
    "'screw' cx='117.0' cy='375.0'",
    "'screw' cx='159.0' cy='225.0'",
  ] {
    expect picture.contains(shape)
  }
}

test "chosen screws are crossed out, new stretches are hatched, and the key explains both" {
  climb = Route { top: 5, screws: [Screw { height: 3 }, Screw { height: 4.5, offset: 0.5 }] }
  picture = picture_of(Report.new(climb, [:pull(:at([3]))]))
  [before, after, _] = picture.split_text("</g>").list() else panic("there are two sections")
  for shape in [
    "'cross' points='137.0,367.0 153.0,383.0'",
    "'cross' points='137.0,383.0 153.0,367.0'",
    "'new_strike' x='210.0' y='416.0' width='860.0' height='59.0'",  // From 2 to 2.59 m.
    "'pointer' points='222.0,445.5 ",
    ">a screw that pulls out<",
    ">strikes only because a screw pulls out<",
  ] {
    expect after.contains(shape) and not before.contains(shape)
  }

  // The key has one more of each.
  expect after.count("'cross'") == 4 and after.count("'new_strike'") == 2
  expect before.contains("<pattern id='hatching'")
  expect not picture_of(Report.new(climb)).contains("hatching")
}

test "a new strike from a single centimeter is thick enough to see, and is pointed to" {
  zone = StrikeZone { from: 100, to: 100, surface: :ground, top_speed: 1.0 }
  drawn = drawing((edit out) => draw_new_strike_zones(edit out, [zone], up_to(100.0)))
  expect drawn.contains("y='175.0' width='860.0' height='2.0'")
  expect drawn.contains("'222.0,176.0 234.0,170.0 234.0,182.0'")
}

test "each legend's entries are spaced by their text" {
  for (entries, places) in [
    (legend, "54.0 237.0 397.5 588.0 756.0 894.0 1009.5"),
    (pull_legend, "54.0 291.0 631.0"),
  ] {
    labels =
      drawing((edit out) => draw_legend(edit out, entries, legend_y)).split_text("<text ").list()
    expect labels[1..].map(element => attribute(element, " x")).join(" ") == places
  }
}

test "an axis has round ticks, and room for its greatest value" {
  axis = horizontal_axis(100.0, 23.7)
  expect axis.ticks() == [0.0, 5.0, 10.0, 15.0, 20.0]
  expect (axis.at(0.0), axis.at(24.0)) == (100.0, 500.0)
}

test "the smallest route can be drawn, though its rope never pulls" {
  picture = picture_of(Report.new(Route { top: 0.01 }))
  expect picture.starts_with("<svg") and not picture.lower_ascii().contains("nan")
}

test "the caution is on the page, in full, below any number of sections" {
  count = each(1, 2, 11)
  picture = picture_of(Report.new(Route { top: 0.01 }, List.filled(count - 1, Change.slack(1))))
  expect picture.contains("viewBox='0 0 1160 {760 * count + 70}'")
  expect picture.ends_with(
    "</g><text class='heading' x='30.0' y='{760 * count + 20}.0'>"
      + "This classroom model knows nothing about the ice. Any screw can pull out, real</text>\n"
      + "<text class='heading' x='30.0' y='{760 * count + 40}.0'>"
      + "falls can be longer, and any fall can injure. Don&#39;t use it to judge a placement."
      + "</text>\n</svg>\n"
  )
}

test "no color in the style is green" {
  sheet = each(style, pull_style).text()
  colors = sheet.split('#').list()
  expect colors.size > 1 and not sheet.contains("green")
  for color in colors[1..] {
    width = color.skip(0, hex_digits) / 3
    [red, green, blue] =
      List.filled_by(3, i => color[i * width..(i + 1) * width]) else panic("there are three")
    expect green <= red or green <= blue
  }
}

const hex_digits = ascii_set("0123456789abcdef")

// The plain way to draw the two plots, a point at a time.
fn plain_curve(falls: [Fall], across: Axis, up: Axis, measure: fn(Fall) -> F32) -> List<Point> {
  falls.map(fall => (across.at(measure(fall)), up.at(F32(fall.feet))))
}

fn plain_length_plot(edit out: Canvas, falls: [Fall], across: Axis, up: Axis) {
  for run in falls.chunks_by(fall => fall.ending()) {
    edge = plain_curve(run, across, up, fall => fall.outcome.length)
    corners: List<Point> = [(across.start, edge[edge.size - 1].1), (across.start, edge[0].1)]
    out.polyline(run[0].ending().name, edge + corners)
  }

  for run in falls.chunks_by(fall => fall.below) {
    visible = run.filter(fall => fall.drop() <= across.most)
    out.polyline("room", plain_curve(visible, across, up, fall => fall.drop()))
  }

  draw_grid(edit out, across, up, "Fall length (m)")
}

fn plain_force_plot(edit out: Canvas, falls: [Fall], across: Axis, up: Axis) {
  draw_grid(edit out, across, up, "Peak force from the rope (kN)")
  out.polyline(
    "screw_force",
    plain_curve(falls, across, up, fall => fall.outcome.screw_force / 1000.0),
  )
  out.polyline(
    "climber_force",
    plain_curve(falls, across, up, fall => fall.outcome.climber_force / 1000.0),
  )
}

fn expect_plain_plots(climb: Route, zoom: Zoom? = none) {
  report = Report.new(climb, zoom: zoom)
  top: Height = zoom else climb.top
  falls = report.charts[0].survey.falls().filter(fall => fall.feet <= top)
  worst = endings.worst(falls)
  up = up_to(F32(top))
  forces = horizontal_axis(forces_left, max(worst.screw_force, worst.climber_force) / 1000.0)
  plots = drawing((edit out) => {
    draw_wall(edit out, climb, top, up)
    plain_length_plot(edit out, falls, horizontal_axis(lengths_left, worst.length), up)
    plain_force_plot(edit out, falls, forces, up)
  })

  expect picture_of(report).contains("{plots}<text ")
}

test "the plots are the plain ones, where the room to fall runs off the scale" {
  screws = List.filled_by(5, i => Screw { height: Meters(2) * (i + 1), offset: 0.2 })
  expect_plain_plots(Route { top: 11, screws, ledges: [9.5, 1, 11] })
}

test "any small route's plots are the plain ones" (
  top: u8,
  screws: [u8; 2],
  ledges: List<u8>,
  team: Team,
) {
  expect_plain_plots(Route {
    top: Meters.units(1 + Int(top)),
    screws: screws.map(height => Screw { height: Meters.units(100 + Int(height)) }),
    ledges: ledges.map(height => route.Height(Meters.units(1 + Int(height)))),
    team,
  })
}

test "a zoomed route's plots are the plain ones for the falls shown, at full size" (seed: u32) {
  var rng = random.new(seed)
  climb = any_route.choose(edit rng, highest: 8)
  expect_plain_plots(climb, zoom: any_route.between(edit rng, 1, climb.top))
}

test "a zoomed wall has the screws and ledges at the zoom's height, and none above" {
  screws: List<Screw> = [Screw { height: 5.01 }, Screw { height: 5 }, Screw { height: 3 }]
  climb = Route { top: 9, screws, ledges: [5, 5.01], pull_out: :at([5, 5.01]) }
  drawn = drawing((edit out) => draw_wall(edit out, climb, 5, up_to(5.0)))
  expect drawn.contains("'screw' cx='145.0' cy='175.0'") and drawn.count("'screw'") == 2
  expect drawn.contains("'rock' x='80.0' y='175.0'") and drawn.count("'rock'") == 2
  expect drawn.count("'cross'") == 2
}

fn zoomed_rope(screws: List<Screw>) -> Text? {
  picture = picture_of(Report.new(Route { top: 7, screws }, zoom: 5))
  (try picture.cut_text("'rope' points='").1).cut_text("'").0
}

test "a zoomed rope keeps its line, and ends at the top of the wall" {
  (left, right) = (Screw { height: 3, offset: -1 }, Screw { height: 5.5, offset: 1.5 })
  expect zoomed_rope([left, right]) == "117.0,675.0 117.0,375.0 173.0,175.0"
  expect zoomed_rope([left]) == "117.0,675.0 117.0,375.0 131.0,175.0"
  expect zoomed_rope([right]) == "187.0,675.0 187.0,175.0"
  expect zoomed_rope([]) is none
}

test "a zoomed strike zone and its hatching end at the zoom, with the top speed of the falls shown" {
  climb = Route { top: 5, screws: [Screw { height: 3 }], ledges: [4] }
  picture = picture_of(Report.new(climb, [:pull(:at([3]))], zoom: 2.5))
  [_, after, _] = picture.split_text("</g>").list() else panic("there are two sections")
  expect after.contains("'ground_strike faint' x='210.0' y='175.0' width='860.0' height='498.0'")
  expect after.contains("'new_strike' x='210.0' y='175.0' width='860.0' height='100.0'")
  expect after.contains(">7.0 m/s<") and not picture.contains("ledge_strike faint")
}

test "a zoomed picture tells of a strike from a single centimeter above it" {
  screws: List<Screw> = [Screw { height: 3 }, Screw { height: 7 }]
  lip = picture_of(Report.new(Route { top: 7, screws, ledges: [6.99] }, zoom: 6.99))
  expect lip.contains(">Not shown: a fall strikes something from another 0.01 m, as high as 7 m.<")

  // The highest strike is from 5.49 m.
  zoom: Zoom = each(5.48, 5.49)
  climb = Route { top: 7, screws: [Screw { height: 3 }, Screw { height: 6.5 }] }
  expect picture_of(Report.new(climb, zoom: zoom)).contains("Not shown") == (zoom == 5.48)
}

// The room that a label takes, a little more than it does in DejaVu Sans.
data Label { text: Text, left: F64, right: F64, top: F64, bottom: F64 }

fn attribute(element: Str, name: Str) -> Str {
  (_, some(rest)) = element.cut_text("{name}='") else panic("it has that attribute")
  rest.cut('\'').0
}

fn Label.new(element: Str) -> Label {
  text = element.cut('>').1?.cut('<').0 else panic("it has text")
  class = attribute(element, "class")
  x = attribute(element, " x").to_float() else panic("it's a number")
  y = attribute(element, " y").to_float() else panic("it's a number")
  size = if class == "title" { 24.0 } else { 14.0 }
  is_bold = class == "title" or class.contains("heading")
  width = F64(text.size) * size * if is_bold { 0.63 } else { 0.56 }
  left = x
    - if class.contains("end") { width } else if class == "middle" { width / 2.0 } else { 0.0 }
  Label { text, left, right: left + width, top: y - 0.8 * size, bottom: y + 0.25 * size }
}

fn Label.overlaps(self, other: Label) -> Bool {
  @left < other.right and other.left < @right and @top < other.bottom and other.top < @bottom
}

test "the longest title, summary and warning overlap nothing, with or without a zoom" {
  heights: List<Meters> = [19.96, 19.97, 19.98, 19.99]
  climb = Route {
    top: 29.99,
    screws: (heights + [2, 10]).map(height => Screw { height }),
    ledges: List.filled_by(100, i => route.Height(Meters.units(2890 + i))),
    team: Team { climber: 199.99, belayer: 100.01, stretch: 10.01, slack: 1.01, friction: 0.11 },
  }

  zoom: Zoom = each(28.81, 100)
  report = Report.new(climb, [:pull(:at(heights))], zoom)
  shown = report.charts[1]
  expect shown.title == "With the screws at 19.96, 19.97, 19.98 and 19.99 m pulling out"

  section = picture_of(report).split_text("</g>").list()[1]
  labels = section.split_text("<text ").list()[1..].map(element => Label(element))
  sentences = wording.summary(shown) + (wording.higher_strikes(shown).map(line => [line]) else [])
  expect sentences.size == if shown.is_zoomed() { 5 } else { 4 }
  for text in [shown.title] + wording.subtitle(shown) + sentences {
    drawn = labels.first_where(other => other.text == text) else panic("it's in the picture")
    expect labels.filter(other => other.overlaps(drawn)) == [drawn]

    // A cross on a screw at the very top is the highest shape.
    expect 0.0 < drawn.top and drawn.bottom < F64(plot_top) - 10.0
    expect 0.0 < drawn.left and drawn.right < F64(page_width)
  }
}
