// The chart as a picture for a projector. Each chart gets the wall, the fall lengths and the peak
// forces side by side, on one scale of height. Nothing is green, which would read as "safe".
import markup
import ./canvas { Canvas, Point, page_width }
import ./chart { Chart }
import ./endings { Ending }
import ./plot_data { PlotData }
import ./report { Report }
import ./route { Height, Meters }
import ./strikes { StrikeZone }
import ./wording

const style: Html = embed "svg_style.html"
const pull_style: Html = embed "svg_pull_style.html"  // Only for pictures where a screw pulls out.

// The layout, in pixels. Each y counts from the top of its section.
const section_height = 760
const footer_height = 70
const margin: F32 = 30.0
const line_height: F32 = 20.0
const letter_width: F32 = 7.5  // On average, for spacing a legend.
const header_y: F32 = 58.0     // From here, five lines fit above the plots' headings.
const plot_top: F32 = 175.0
const plot_bottom: F32 = 675.0
const plot_width: F32 = 400.0
const wall_left: F32 = 80.0
const wall_width: F32 = 130.0
const wall_pixels_per_meter: F32 = 28.0
const lengths_left: F32 = 240.0
const forces_left: F32 = 670.0
const plot_right = forces_left + plot_width
const legend_y: F32 = 725.0
const pull_legend_y = legend_y + line_height
const thinnest_zone: F32 = 2.0  // So that a strike from one centimeter still shows.

// Maps the values from 0 to `most` onto the pixels from `start` to `end`.
data Axis { start: F32, end: F32, most: F32 }

fn Axis.at(self, value: F32) -> F32 { @start + (@end - @start) * value / @most }

fn Axis.ticks(self) -> List<F32> {
  step = [1, 2, 5, 10, 20, 50].first_where(size => F32(size * 10) >= @most) else 100
  count = (@most / F32(step)).floor().to_int() else panic("an axis is finite")
  List.filled_by(count + 1, i => F32(i * step))
}

fn horizontal_axis(left: F32, greatest: F32) -> Axis {
  Axis { start: left, end: left + plot_width, most: greatest.floor() + 1.0 }
}

fn draw_grid(edit out: Canvas, across: Axis, up: Axis, heading: Str) {
  out.label("heading", across.start, plot_top - 12.0, heading)
  for tick in across.ticks() {
    x = across.at(tick)
    out.polyline("grid", [(x, plot_top), (x, plot_bottom)])
    out.label("middle", x, plot_bottom + line_height, "{tick}")
  }

  for tick in up.ticks() {
    out.polyline("grid", [(across.start, up.at(tick)), (across.end, up.at(tick))])
  }
}

fn draw_screw(edit out: Canvas, x: F32, y: F32) { out.circle("screw", x, y, radius: 5) }

fn draw_cross(edit out: Canvas, x: F32, y: F32) {
  out.polyline("cross", [(x - 8.0, y - 8.0), (x + 8.0, y + 8.0)])
  out.polyline("cross", [(x - 8.0, y + 8.0), (x + 8.0, y - 8.0)])
}

fn wall_x(offset: Meters) -> F32 {
  wall_left + wall_width / 2.0 + F32(offset) * wall_pixels_per_meter
}

// The rope runs from below the first screw to the top of the climb, and is cut off at `shown_top`.
fn draw_rope(edit out: Canvas, climb: route.Route, shown_top: Height, up: Axis) {
  screws = climb.clipped_screws(climb.top)
  first = screws.first() else return
  var bends: List<(F32, Meters)> = screws.map(screw => (wall_x(screw.offset), screw.height))
  bends.push((wall_x(0), climb.top))

  var points: List<Point> = [(wall_x(first.offset), plot_bottom)]
  for (x, height) in bends {
    y = up.at(F32(height))
    if height > shown_top {
      (last_x, last_y) = points[points.size - 1]
      points.push((last_x + (x - last_x) * (plot_top - last_y) / (y - last_y), plot_top))
      break
    }

    points.push((x, y))
  }

  out.polyline("rope", points)
}

fn draw_wall(edit out: Canvas, climb: route.Route, shown_top: Height, up: Axis) {
  out.label("heading", margin, plot_top - 12.0, "Height of the feet")
  out.rectangle("ice", wall_left, plot_top, wall_width, plot_bottom - plot_top)
  for tick in up.ticks() {
    out.label("end", wall_left - 8.0, up.at(tick) + 5.0, "{tick} m")
  }

  out.rectangle("rock", wall_left, plot_bottom, wall_width, 12.0)
  for ledge in climb.ledges.filter(height => height <= shown_top) {
    out.rectangle("rock", wall_left, up.at(F32(ledge)), wall_width, 6.0)
  }

  draw_rope(edit out, climb, shown_top, up)
  screws = climb.screws.filter(screw => screw.height <= shown_top).sorted()
  clips = screws.map(screw => (wall_x(screw.offset), up.at(F32(screw.height))))
  for (x, y) in clips { draw_screw(edit out, x, y) }

  // These come last, so that a neighboring screw can't cover one.
  for i, (x, y) in clips {
    if climb.is_chosen(screws[i]) { draw_cross(edit out, x, y) }
  }
}

// Returns the top and the height of a stretch's shading.
fn zone_extent(zone: StrikeZone, up: Axis) -> (F32, F32) {
  top = up.at(F32(zone.to))
  (top, max(up.at(F32(zone.from)) - top, thinnest_zone))
}

// Shades each stretch that ends in a strike, and gives its top speed if there's room.
fn draw_strike_zones(edit out: Canvas, zones: [StrikeZone], up: Axis) {
  left = wall_left + wall_width
  for zone in zones {
    ending: Ending = if zone.surface is :ground { :ground_strike } else { :ledge_strike }
    (top, height) = zone_extent(zone, up)
    out.rectangle("{ending.name} faint", left, top, plot_right - left, height)
    out.rectangle(ending.name, left, top, 10.0, height)
    if height >= 14.0 {
      out.label("", plot_right + 8.0, top + height / 2.0 + 5.0, wording.speed(zone.top_speed))
    }
  }
}

// A triangle that points left, with its tip at this place.
fn draw_pointer(edit out: Canvas, x: F32, y: F32) {
  out.polyline("pointer", [(x, y), (x + 12.0, y - 6.0), (x + 12.0, y + 6.0)])
}

// Hatches each new stretch, and points to it, since a thin one has no room for hatching.
fn draw_new_strike_zones(edit out: Canvas, zones: [StrikeZone], up: Axis) {
  left = wall_left + wall_width
  for zone in zones {
    (top, height) = zone_extent(zone, up)
    out.rectangle("new_strike", left, top, plot_right - left, height)
    draw_pointer(edit out, left + 12.0, top + height / 2.0)
  }
}

// Returns each value's place on the axis, in tenths of a pixel.
simd fn Axis.places(self, values: [F32]) -> List<u16> {
  canvas.to_tenths(List.filled_by(values.size, i => @at(values[i])))
}

// Returns 0.01, 0.02 and so on. Those are the heights of the falls, and their drops above a
// surface.
simd fn centimeters(count: Size) -> List<F32> {
  List.filled_by(count, i => route.to_f32(route.Meters.units(i + 1)))
}

// What every section shares, so that they can be compared.
data Scales {
  up: Axis,
  lengths: Axis,
  forces: Axis,
  heights: List<u16>,  // The place on `up` of each centimeter.
  drops: List<u16>,    // Its place on `lengths`, as far as that goes.
}

fn Scales.new(report: Report) -> Scales {
  top = report.shown_top
  worst = report.worst()
  up = Axis { start: plot_bottom, end: plot_top, most: F32(top) }
  lengths = horizontal_axis(lengths_left, worst.length)
  meters = centimeters(top.units)
  Scales {
    up,
    lengths,
    forces: horizontal_axis(forces_left, max(worst.screw_force, worst.climber_force) / 1000.0),
    drops: lengths.places(meters.filter(drop => drop <= lengths.most)),
    heights: up.places(meters),
  }
}

fn draw_length_plot(edit out: Canvas, plotted: PlotData, scales: Scales) {
  xs = scales.lengths.places(plotted.lengths)
  ys = scales.heights
  zero = scales.lengths.places([0.0])[0]
  for run in plotted.ending_runs {
    out.curve(run.value.name, xs[run.start..run.end], ys[run.start..run.end], base: zero)
  }

  for run in plotted.surface_runs {
    room = scales.drops.first_items(run.end - run.start)
    out.curve("room", room, ys[run.start..run.start + room.size])
  }

  draw_grid(edit out, scales.lengths, scales.up, "Fall length (m)")
}

fn draw_force_plot(edit out: Canvas, plotted: PlotData, scales: Scales) {
  draw_grid(edit out, scales.forces, scales.up, "Peak force from the rope (kN)")
  out.curve("screw_force", scales.forces.places(plotted.screw_forces), scales.heights)
  out.curve("climber_force", scales.forces.places(plotted.climber_forces), scales.heights)
}

type Swatch = fill(class: Text) | line(class: Text) | chosen_screw | new_zone | old_zone

// `gap` is the room between the text and the next entry.
data LegendEntry { swatch: Swatch, text: Text, gap: F32 = 24.0 }

const legend: List<LegendEntry> = Ending.all.map(ending => LegendEntry {
  swatch: :fill(ending.name),
  text: ending.description,
})
  + [
    LegendEntry { swatch: :line("room"), text: "room to fall" },
    LegendEntry { swatch: :line("screw_force"), text: "top screw" },
    LegendEntry { swatch: :line("climber_force"), text: "climber" },
  ]

const pull_legend: List<LegendEntry> = [
  LegendEntry { swatch: :chosen_screw, text: "a screw that pulls out", gap: 21.0 },
  LegendEntry { swatch: :new_zone, text: "strikes only because a screw pulls out", gap: 19.0 },
  LegendEntry { swatch: :old_zone, text: "no hatching: strikes as described too" },
]

table swatch_width(swatch: Swatch) -> F32 {
  :new_zone => 45.0
  :old_zone => 30.0
  else      => 18.0
}

// `y` is the baseline of the text beside it.
fn draw_swatch(edit out: Canvas, swatch: Swatch, x: F32, y: F32) {
  (width, height) = (swatch_width(swatch), F32(14))
  (top, middle) = (y - 12.0, y - 5.0)
  match swatch {
    :fill(class) => out.rectangle(class, x, top, width, height)
    :line(class) => out.polyline(class, [(x, middle), (x + width, middle)])
    :chosen_screw => {
      draw_screw(edit out, x + width / 2.0, middle)
      draw_cross(edit out, x + width / 2.0, middle)
    }
    :new_zone => {
      draw_pointer(edit out, x, middle)
      out.rectangle("new_strike", x + 15.0, top, width - 15.0, height)
    }
    :old_zone => out.rectangle("ground_strike faint", x, top, width, height)
  }
}

fn draw_legend(edit out: Canvas, entries: [LegendEntry], y: F32) {
  var x = margin
  for entry in entries {
    draw_swatch(edit out, entry.swatch, x, y)
    x += swatch_width(entry.swatch) + 6.0
    out.label("", x, y, entry.text)
    x += letter_width * F32(entry.text.size) + entry.gap
  }
}

fn draw_paragraph(edit out: Canvas, class: Str, x: F32, y: F32, lines: [Text]) {
  for i, line in lines { out.label(class, x, y + line_height * F32(i), line) }
}

fn draw_header(edit out: Canvas, shown: Chart) {
  right = F32(page_width) - margin
  summary = wording.summary(shown)
  out.label("title", margin, header_y - 26.0, shown.title)
  draw_paragraph(edit out, "", margin, header_y, wording.subtitle(shown))
  draw_paragraph(edit out, "end", right, header_y, summary)
  if wording.higher_strikes(shown) is some(warning) {
    out.label("heading end", right, header_y + F32(summary.size) * line_height, warning)
  }
}

fn draw_section(edit out: Canvas, shown: Chart, scales: Scales) {
  draw_header(edit out, shown)
  draw_strike_zones(edit out, shown.strikes.in_view, scales.up)
  if shown.new_strikes is some(added) {
    draw_new_strike_zones(edit out, added.in_view, scales.up)
    draw_legend(edit out, pull_legend, pull_legend_y)
  }

  draw_wall(edit out, shown.climb(), shown.shown_top, scales.up)
  plotted = PlotData.new(shown)
  draw_length_plot(edit out, plotted, scales)
  draw_force_plot(edit out, plotted, scales)
  out.label("heading", plot_right + 8.0, plot_top - 12.0, "Impact")
  draw_legend(edit out, legend, legend_y)
}

// Where a line of the caution goes, below this many sections.
fn caution_y(section_count: Size, index: Size) -> F32 {
  F32(section_count * section_height) + line_height * F32(index + 1)
}

// That line as it's drawn, for the claims below.
fn caution_line(section_count: Size, index: Size) -> Text {
  canvas.label_source("heading", margin, caution_y(section_count, index), wording.caution[index])
}

fn end_with_caution(edit out: Canvas, section_count: Size) {
  claim out.bytes.ends_with(
    caution_line(section_count, 0) + caution_line(section_count, 1) + "</svg>\n"
  )

  for index, line in wording.caution {
    out.label("heading", margin, caution_y(section_count, index), line)
  }

  out.end_page()
}

// Every part of the picture goes through here, so that a claim can name the last.
fn send<E>(part: [u8], write: fn([u8]) fails E) { write(part) }

// Passes the picture to `write`, a section at a time.
pub fn render<E>(report: Report, write: fn([u8]) fails E) {
  // Every picture ends with the whole caution.
  claim if succeeds {
    last send(part, _) returned _
      and wording.caution.size == 2
      and part.ends_with(
        caution_line(report.charts.size, 0) + caution_line(report.charts.size, 1) + "</svg>\n"
      )
  }

  scales = Scales.new(report)
  height = report.charts.size * section_height + footer_height

  var out = Canvas.new()
  out.begin_page(height)
  out.style(style)
  if report.has_pull_out() { out.style(pull_style) }
  out.rectangle("paper", 0.0, 0.0, F32(page_width), F32(height))
  for index, shown in report.charts {
    out.begin_section(top: index * section_height)
    draw_section(edit out, shown, scales)
    out.end_section()
    send(out.bytes, write)
    out.clear()
  }

  end_with_caution(edit out, report.charts.size)
  send(out.bytes, write)
}
