// The chart as a picture for a projector. Each survey gets the wall, the fall lengths and the peak
// forces side by side, on one scale of height. Nothing is green, which would read as "safe".
import markup
import ./route
import ./survey { Ending, Fall, Survey }
import ./wording

const style: Html = embed "svg_style.html"

// The layout, in pixels. Each y counts from the top of its section.
const page_width = 1160
const section_height = 720
const footer_height = 70
const margin: F32 = 30.0
const line_height: F32 = 20.0
const plot_top: F32 = 135.0
const plot_bottom: F32 = 635.0
const plot_width: F32 = 400.0
const wall_left: F32 = 80.0
const wall_width: F32 = 130.0
const wall_pixels_per_meter: F32 = 28.0
const lengths_left: F32 = 240.0
const forces_left: F32 = 670.0
const plot_right = forces_left + plot_width
const legend_y: F32 = 685.0
const thinnest_band: F32 = 2.0  // So that a strike from one centimeter still shows.

type Point = (F32, F32)

fn px(value: F32) -> Text { value.to_fixed(1) }

fn label(class: Str, x: F32, y: F32, text: Str) -> Html {
  "<text class='{class}' x='{px(x)}' y='{px(y)}'>{text}</text>\n"
}

fn paragraph(class: Str, x: F32, y: F32, lines: [Text]) -> Html {
  Html.join(List.filled_by(lines.size, i => label(class, x, y + line_height * F32(i), lines[i])))
}

fn rectangle(class: Str, x: F32, y: F32, width: F32, height: F32) -> Html {
  "<rect class='{class}' x='{px(x)}' y='{px(y)}' width='{px(width)}' height='{px(height)}'></rect>\n"
}

fn polyline(class: Str, points: [Point]) -> Html {
  listed = points.map(((x, y)) => "{px(x)},{px(y)}").join(" ")
  "<polyline class='{class}' points='{listed}'></polyline>\n"
}

// Maps the values from 0 to `most` onto the pixels from `start` to `end`.
data Axis { start: F32, end: F32, most: F32 }

fn Axis.at(self, value: F32) -> F32 { @start + (@end - @start) * value / @most }

fn Axis.ticks(self) -> List<F32> {
  step = [1, 2, 5, 10, 20, 50].first_where(size => F32(size * 10) >= @most) else 100
  count = (@most / F32(step)).floor().to_int() else panic("an axis is finite")
  List.filled_by(count + 1, i => F32(i * step))
}

fn horizontal_axis(left: F32, greatest: F32) -> Axis {
  Axis { start: left, end: left + plot_width, most: greatest.floor() + 1.0 }
}

fn grid(across: Axis, up: Axis, heading: Str) -> Html {
  var out = label("heading", across.start, plot_top - 12.0, heading)
  for tick in across.ticks() {
    x = across.at(tick)
    out.add(polyline("grid", [(x, plot_top), (x, plot_bottom)]))
    out.add(label("middle", x, plot_bottom + line_height, "{tick}"))
  }

  for tick in up.ticks() {
    out.add(polyline("grid", [(across.start, up.at(tick)), (across.end, up.at(tick))]))
  }

  out
}

fn wall(climb: route.Route, up: Axis) -> Html {
  var out = label("heading", margin, plot_top - 12.0, "Height of the feet")
  out.add(rectangle("ice", wall_left, plot_top, wall_width, plot_bottom - plot_top))
  for tick in up.ticks() {
    out.add(label("end", wall_left - 8.0, up.at(tick) + 5.0, "{tick} m"))
  }

  out.add(rectangle("rock", wall_left, plot_bottom, wall_width, 12.0))
  for ledge in climb.ledges {
    out.add(rectangle("rock", wall_left, up.at(F32(ledge)), wall_width, 6.0))
  }

  middle = wall_left + wall_width / 2.0
  clips = climb.clipped_screws(climb.top).map(screw => {
    (middle + F32(screw.offset) * wall_pixels_per_meter, up.at(F32(screw.height)))
  })

  if clips.first() is some(first) {
    belayer: List<Point> = [(first.0, plot_bottom)]
    out.add(polyline("rope", belayer + clips + [(middle, plot_top)]))
  }

  for (x, y) in clips {
    out.add("<circle class='screw' cx='{px(x)}' cy='{px(y)}' r='5'></circle>\n")
  }

  out
}

// Shades each stretch that ends in a strike, and gives its top speed if there's room.
fn strike_bands(falls: [Fall], up: Axis) -> Html {
  var out: Html = ""
  left = wall_left + wall_width
  for zone in survey.strike_zones(falls) {
    ending: Ending = if zone.surface is :ground { :ground_strike } else { :ledge_strike }
    top = up.at(F32(zone.to))
    height = max(up.at(F32(zone.from)) - top, thinnest_band)
    out.add(rectangle("{ending.name} faint", left, top, plot_right - left, height))
    out.add(rectangle(ending.name, left, top, 10.0, height))
    if height >= 14.0 {
      out.add(label("", plot_right + 8.0, top + height / 2.0 + 5.0, wording.speed(zone.top_speed)))
    }
  }

  out
}

fn curve(falls: [Fall], across: Axis, up: Axis, measure: fn(Fall) -> F32) -> List<Point> {
  falls.map(fall => (across.at(measure(fall)), up.at(F32(fall.feet))))
}

fn length_plot(falls: [Fall], across: Axis, up: Axis) -> Html {
  var out: Html = ""
  for run in falls.chunks_by(fall => fall.ending()) {
    edge = curve(run, across, up, fall => fall.outcome.length)
    corners: List<Point> = [(across.start, edge[edge.size - 1].1), (across.start, edge[0].1)]
    out.add(polyline(run[0].ending().name, edge + corners))
  }

  for run in falls.chunks_by(fall => fall.below) {
    visible = run.filter(fall => fall.drop() <= across.most)
    out.add(polyline("room", curve(visible, across, up, fall => fall.drop())))
  }

  out.add(grid(across, up, "Fall length (m)"))
  out
}

fn force_plot(falls: [Fall], across: Axis, up: Axis) -> Html {
  Html.join([
    grid(across, up, "Peak force from the rope (kN)"),
    polyline("screw_force", curve(falls, across, up, fall => fall.outcome.screw_force / 1000.0)),
    polyline(
      "climber_force",
      curve(falls, across, up, fall => fall.outcome.climber_force / 1000.0),
    ),
  ])
}

fn legend() -> Html {
  var out: Html = "", x = margin
  for ending in Ending.all {
    out.add(rectangle(ending.name, x, legend_y - 12.0, 18.0, 14.0))
    out.add(legend_label(edit x, ending.description))
  }

  for (class, text) in [
    ("room", "room to fall"),
    ("screw_force", "top screw"),
    ("climber_force", "climber"),
  ] {
    out.add(polyline(class, [(x, legend_y - 5.0), (x + 18.0, legend_y - 5.0)]))
    out.add(legend_label(edit x, text))
  }

  out
}

// Labels the swatch at `x`, and moves `x` on to the next one.
fn legend_label(edit x: F32, text: Str) -> Html {
  out = label("", x + 24.0, legend_y, text)
  x += 48.0 + 7.5 * F32(text.size)
  out
}

fn section(shown: Survey, lengths: Axis, forces: Axis) -> Html {
  up = Axis { start: plot_bottom, end: plot_top, most: F32(shown.climb.top) }
  Html.join([
    label("title", margin, 42.0, shown.title),
    paragraph("", margin, 68.0, wording.conditions(shown.climb)),
    paragraph("end", F32(page_width) - margin, 68.0, wording.summary(shown)),
    strike_bands(shown.falls, up),
    wall(shown.climb, up),
    length_plot(shown.falls, lengths, up),
    force_plot(shown.falls, forces, up),
    label("heading", plot_right + 8.0, plot_top - 12.0, "Impact"),
    legend(),
  ])
}

// The surveys share their scales, so that they can be compared.
pub fn render(surveys: [Survey]) -> Text {
  worst = survey.worst(surveys.flat_map(shown => shown.falls))
  lengths = horizontal_axis(lengths_left, worst.length)
  forces = horizontal_axis(forces_left, max(worst.screw_force, worst.climber_force) / 1000.0)
  var sections = List<Html>()
  for index, shown in surveys {
    shift = "translate(0 {index * section_height})"
    sections.push("<g transform='{shift}'>{section(shown, lengths, forces)}</g>")
  }

  footer_top = surveys.size * section_height
  height = footer_top + footer_height
  view = "0 0 {page_width} {height}"
  paper = rectangle("paper", 0.0, 0.0, F32(page_width), F32(height))
  caution = paragraph("heading", margin, F32(footer_top) + line_height, wording.caution)
  page: Html = "<svg xmlns='http://www.w3.org/2000/svg' viewBox='{view}'>{style}{paper}{sections}{caution}</svg>\n"
  page.xml()
}
