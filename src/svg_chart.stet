// The chart as a picture for a projector. Each chart gets the wall, the fall lengths and the peak
// forces side by side, on one scale of height. Nothing is green, which would read as "safe".
import markup
import ./chart { Chart }
import ./curve
import ./endings { Ending }
import ./plot_data { PlotData }
import ./report { Report }
import ./route { Height, Meters }
import ./strikes { StrikeZone }
import ./wording

const style: Html = embed "svg_style.html"
const pull_style: Html = embed "svg_pull_style.html"  // Only for pictures where a screw pulls out.

// The layout, in pixels. Each y counts from the top of its section.
const page_width = 1160
const section_height = 760
const footer_height = 70
const margin: F32 = 30.0
const line_height: F32 = 20.0
const header_y: F32 = 58.0  // From here, five lines fit above the plots' headings.
const plot_top: F32 = 175.0
const plot_bottom: F32 = 675.0
const plot_width: F32 = 400.0
const wall_left: F32 = 80.0
const wall_width: F32 = 130.0
const wall_pixels_per_meter: F32 = 28.0
const lengths_left: F32 = 240.0
const forces_left: F32 = 670.0
const plot_right = forces_left + plot_width
const legend_y: F32 = 725.0
const pull_legend_y = legend_y + line_height
const thinnest_band: F32 = 2.0  // So that a strike from one centimeter still shows.

type Point = (F32, F32)

fn px(value: F32) -> Text { value.to_fixed(1) }

fn label(class: Str, x: F32, y: F32, text: Str) -> Html {
  "<text class='{class}' x='{px(x)}' y='{px(y)}'>{text}</text>\n"
}

fn paragraph(class: Str, x: F32, y: F32, lines: [Text]) -> Html {
  Html.join(List.filled_by(lines.size, i => label(class, x, y + line_height * F32(i), lines[i])))
}

fn rectangle(class: Str, x: F32, y: F32, width: F32, height: F32) -> Html {
  "<rect class='{class}' x='{px(x)}' y='{px(y)}' width='{px(width)}' height='{px(height)}'></rect>\n"
}

fn polyline(class: Str, points: [Point]) -> Html {
  listed = points.map(((x, y)) => "{px(x)},{px(y)}").join(" ")
  "<polyline class='{class}' points='{listed}'></polyline>\n"
}

// Maps the values from 0 to `most` onto the pixels from `start` to `end`.
data Axis { start: F32, end: F32, most: F32 }

fn Axis.at(self, value: F32) -> F32 { @start + (@end - @start) * value / @most }

fn Axis.ticks(self) -> List<F32> {
  step = [1, 2, 5, 10, 20, 50].first_where(size => F32(size * 10) >= @most) else 100
  count = (@most / F32(step)).floor().to_int() else panic("an axis is finite")
  List.filled_by(count + 1, i => F32(i * step))
}

fn horizontal_axis(left: F32, greatest: F32) -> Axis {
  Axis { start: left, end: left + plot_width, most: greatest.floor() + 1.0 }
}

fn grid(across: Axis, up: Axis, heading: Str) -> Html {
  var out = label("heading", across.start, plot_top - 12.0, heading)
  for tick in across.ticks() {
    x = across.at(tick)
    out.add(polyline("grid", [(x, plot_top), (x, plot_bottom)]))
    out.add(label("middle", x, plot_bottom + line_height, "{tick}"))
  }

  for tick in up.ticks() {
    out.add(polyline("grid", [(across.start, up.at(tick)), (across.end, up.at(tick))]))
  }

  out
}

fn screw_mark(x: F32, y: F32) -> Html {
  "<circle class='screw' cx='{px(x)}' cy='{px(y)}' r='5'></circle>\n"
}

fn cross(x: F32, y: F32) -> Html {
  Html.join([
    polyline("cross", [(x - 8.0, y - 8.0), (x + 8.0, y + 8.0)]),
    polyline("cross", [(x - 8.0, y + 8.0), (x + 8.0, y - 8.0)]),
  ])
}

fn wall_x(offset: Meters) -> F32 {
  wall_left + wall_width / 2.0 + F32(offset) * wall_pixels_per_meter
}

// The rope runs from below the first screw to the top of the climb, and is cut off at `shown_top`.
fn rope(climb: route.Route, shown_top: Height, up: Axis) -> Html {
  screws = climb.clipped_screws(climb.top)
  first = screws.first() else return ""
  var bends: List<(F32, Meters)> = screws.map(screw => (wall_x(screw.offset), screw.height))
  bends.push((wall_x(0), climb.top))

  var points: List<Point> = [(wall_x(first.offset), plot_bottom)]
  for (x, height) in bends {
    y = up.at(F32(height))
    if height > shown_top {
      (last_x, last_y) = points[points.size - 1]
      points.push((last_x + (x - last_x) * (plot_top - last_y) / (y - last_y), plot_top))
      break
    }

    points.push((x, y))
  }

  polyline("rope", points)
}

fn wall(climb: route.Route, shown_top: Height, up: Axis) -> Html {
  var out = label("heading", margin, plot_top - 12.0, "Height of the feet")
  out.add(rectangle("ice", wall_left, plot_top, wall_width, plot_bottom - plot_top))
  for tick in up.ticks() {
    out.add(label("end", wall_left - 8.0, up.at(tick) + 5.0, "{tick} m"))
  }

  out.add(rectangle("rock", wall_left, plot_bottom, wall_width, 12.0))
  for ledge in climb.ledges.filter(height => height <= shown_top) {
    out.add(rectangle("rock", wall_left, up.at(F32(ledge)), wall_width, 6.0))
  }

  out.add(rope(climb, shown_top, up))
  screws = climb.screws.filter(screw => screw.height <= shown_top).sorted()
  clips = screws.map(screw => (wall_x(screw.offset), up.at(F32(screw.height))))
  for (x, y) in clips { out.add(screw_mark(x, y)) }

  // These come last, so that a neighboring screw can't cover one.
  for i, (x, y) in clips {
    if climb.is_chosen(screws[i]) { out.add(cross(x, y)) }
  }

  out
}

// Returns the top and the height of a stretch's band.
fn band_extent(zone: StrikeZone, up: Axis) -> (F32, F32) {
  top = up.at(F32(zone.to))
  (top, max(up.at(F32(zone.from)) - top, thinnest_band))
}

// Shades each stretch that ends in a strike, and gives its top speed if there's room.
fn strike_bands(zones: [StrikeZone], up: Axis) -> Html {
  var out: Html = ""
  left = wall_left + wall_width
  for zone in zones {
    ending: Ending = if zone.surface is :ground { :ground_strike } else { :ledge_strike }
    (top, height) = band_extent(zone, up)
    out.add(rectangle("{ending.name} faint", left, top, plot_right - left, height))
    out.add(rectangle(ending.name, left, top, 10.0, height))
    if height >= 14.0 {
      out.add(label("", plot_right + 8.0, top + height / 2.0 + 5.0, wording.speed(zone.top_speed)))
    }
  }

  out
}

// A triangle that points left, with its tip at this place.
fn pointer(x: F32, y: F32) -> Html {
  polyline("pointer", [(x, y), (x + 12.0, y - 6.0), (x + 12.0, y + 6.0)])
}

// Hatches each new stretch, and points to it, since a thin band has no room for hatching.
fn new_strike_bands(zones: [StrikeZone], up: Axis) -> Html {
  var out: Html = ""
  left = wall_left + wall_width
  for zone in zones {
    (top, height) = band_extent(zone, up)
    out.add(rectangle("new_strike", left, top, plot_right - left, height))
    out.add(pointer(left + 12.0, top + height / 2.0))
  }

  out
}

// Returns each value's place on the axis, in tenths of a pixel.
simd fn Axis.places(self, take values: List<F32>) -> List<u16> {
  for edit value in values { value = @at(value) }
  curve.to_tenths(values)
}

fn add_html(edit out: List<u8>, part: Html) { out.extend(part.xml()) }

// Like `polyline`, for a curve's many points. `add_points` leaves a space after each.
fn add_polyline(edit out: List<u8>, class: Str, add_points: fn(edit List<u8>)) {
  out.extend("<polyline class='{class}' points='")
  start = out.size
  add_points(edit out)
  if out.size > start { out.truncate(out.size - 1) }
  out.extend("'></polyline>\n")
}

// Returns 0.01, 0.02 and so on. Those are the heights of the falls, and their drops above a
// surface.
simd fn centimeters(count: Size) -> List<F32> {
  List.filled_by(count, i => route.to_f32(route.Meters.units(i + 1)))
}

// What every section shares, so that they can be compared.
data Scales {
  up: Axis,
  lengths: Axis,
  forces: Axis,
  heights: List<u16>,  // The place on `up` of each centimeter.
  drops: List<u16>,    // Its place on `lengths`, as far as that goes.
}

fn Scales.new(report: Report) -> Scales {
  top = report.shown_top
  worst = report.worst()
  up = Axis { start: plot_bottom, end: plot_top, most: F32(top) }
  lengths = horizontal_axis(lengths_left, worst.length)
  meters = centimeters(top.units)
  Scales {
    up,
    lengths,
    forces: horizontal_axis(forces_left, max(worst.screw_force, worst.climber_force) / 1000.0),
    drops: lengths.places(meters.filter(drop => drop <= lengths.most)),
    heights: up.places(meters),
  }
}

fn add_length_plot(edit out: List<u8>, plotted: PlotData, scales: Scales) {
  xs = scales.lengths.places(plotted.lengths)
  ys = scales.heights
  zero = scales.lengths.places([0.0])[0]
  for run in plotted.ending_runs {
    add_polyline(edit out, run.value.name, (edit points) => {
      curve.add_points(edit points, xs[run.start..run.end], ys[run.start..run.end])
      curve.add_points(edit points, [zero, zero], [ys[run.end - 1], ys[run.start]])
    })
  }

  for run in plotted.surface_runs {
    room = scales.drops.first_items(run.end - run.start)
    add_polyline(edit out, "room", (edit points) => {
      curve.add_points(edit points, room, ys[run.start..run.start + room.size])
    })
  }

  add_html(edit out, grid(scales.lengths, scales.up, "Fall length (m)"))
}

simd fn add_force_curve(edit out: List<u8>, class: Str, take newtons: List<F32>, scales: Scales) {
  for edit force in newtons { force /= 1000.0 }
  xs = scales.forces.places(newtons)
  add_polyline(edit out, class, (edit points) => curve.add_points(edit points, xs, scales.heights))
}

fn add_force_plot(edit out: List<u8>, plotted: PlotData, scales: Scales) {
  add_html(edit out, grid(scales.forces, scales.up, "Peak force from the rope (kN)"))
  add_force_curve(edit out, "screw_force", plotted.screw_forces, scales)
  add_force_curve(edit out, "climber_force", plotted.climber_forces, scales)
}

fn legend() -> Html {
  var out: Html = "", x = margin
  for ending in Ending.all {
    out.add(rectangle(ending.name, x, legend_y - 12.0, 18.0, 14.0))
    out.add(legend_label(edit x, ending.description))
  }

  for (class, text) in [
    ("room", "room to fall"),
    ("screw_force", "top screw"),
    ("climber_force", "climber"),
  ] {
    out.add(polyline(class, [(x, legend_y - 5.0), (x + 18.0, legend_y - 5.0)]))
    out.add(legend_label(edit x, text))
  }

  out
}

// Labels the swatch at `x`, and moves `x` on to the next one.
fn legend_label(edit x: F32, text: Str) -> Html {
  out = label("", x + 24.0, legend_y, text)
  x += 48.0 + 7.5 * F32(text.size)
  out
}

fn pull_legend() -> Html {
  (y, middle, top) = (pull_legend_y, pull_legend_y - 5.0, pull_legend_y - 12.0)
  Html.join([
    screw_mark(margin + 9.0, middle),
    cross(margin + 9.0, middle),
    label("", margin + 24.0, y, "a screw that pulls out"),
    pointer(240.0, middle),
    rectangle("new_strike", 255.0, top, 30.0, 14.0),
    label("", 291.0, y, "strikes only because a screw pulls out"),
    rectangle("ground_strike faint", 595.0, top, 30.0, 14.0),
    label("", 631.0, y, "no hatching: strikes as described too"),
  ])
}

fn header(shown: Chart) -> Html {
  right = F32(page_width) - margin
  summary = wording.summary(shown)
  var out = Html.join([
    label("title", margin, header_y - 26.0, shown.title),
    paragraph("", margin, header_y, wording.subtitle(shown)),
    paragraph("end", right, header_y, summary),
  ])
  if wording.higher_strikes(shown) is some(warning) {
    out.add(label("heading end", right, header_y + F32(summary.size) * line_height, warning))
  }

  out
}

fn add_section(edit out: List<u8>, shown: Chart, scales: Scales) {
  add_html(edit out, header(shown))
  add_html(edit out, strike_bands(shown.strikes.in_view, scales.up))
  if shown.new_strikes is some(added) {
    add_html(edit out, new_strike_bands(added.in_view, scales.up))
    add_html(edit out, pull_legend())
  }

  add_html(edit out, wall(shown.climb(), shown.shown_top, scales.up))
  plotted = PlotData.new(shown)
  add_length_plot(edit out, plotted, scales)
  add_force_plot(edit out, plotted, scales)
  add_html(edit out, label("heading", plot_right + 8.0, plot_top - 12.0, "Impact"))
  add_html(edit out, legend())
}

// Returns one line of the caution, as it's drawn below this many sections.
fn caution_line(section_count: Size, index: Size) -> Text {
  y = F32(section_count * section_height) + line_height * F32(index + 1)
  label("heading", margin, y, wording.caution[index]).xml()
}

// Every part of the picture goes through here, so that a claim can name the last.
fn send<E>(part: [u8], write: fn([u8]) fails E) { write(part) }

// Passes the picture to `write`, a section at a time.
pub fn render<E>(report: Report, write: fn([u8]) fails E) {
  // Every picture ends with the whole caution.
  claim if succeeds {
    last send(part, _) returned _
      and wording.caution.size == 2
      and part.ends_with(
        caution_line(report.charts.size, 0) + caution_line(report.charts.size, 1) + "</svg>\n"
      )
  }

  scales = Scales.new(report)
  height = report.charts.size * section_height + footer_height

  var out = List<u8>()
  out.extend("<svg xmlns='http://www.w3.org/2000/svg' viewBox='0 0 {page_width} {height}'>")
  add_html(edit out, style)
  if report.has_pull_out() { add_html(edit out, pull_style) }
  add_html(edit out, rectangle("paper", 0.0, 0.0, F32(page_width), F32(height)))
  for index, shown in report.charts {
    out.extend("<g transform='translate(0 {index * section_height})'>")
    add_section(edit out, shown, scales)
    out.extend("</g>")
    send(out, write)
    out.clear()
  }

  for index in 0..wording.caution.size { out.extend(caution_line(report.charts.size, index)) }
  out.extend("</svg>\n")
  send(out, write)
}
