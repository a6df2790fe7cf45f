// The command: reads a route, and prints a chart of the falls from it.
import cli
import cores
import io
import system
import ./report { Report, Zoom }
import ./route { Route }
import ./route_file
import ./svg_chart
import ./text_chart
import ./what_if { Change }

// Saving a picture never destroys a file that has something else in it. Nothing else writes a file.
claim never uses files except [files.read, io.save_or_print]

claim before io.save_or_print(out, _) {
  out is some(path) and (is_only_added_to(path) or was_seen_to_be_replaceable(path))
}

spec fn is_only_added_to(path: Path) -> Bool {
  path.display() is "/dev/stdout" | "/dev/stderr" | "/dev/fd/1" | "/dev/fd/2"
}

spec fn was_seen_to_be_replaceable(path: Path) -> Bool {
  any io.stat(looked_at) returned found {
    looked_at == path
      and if found is some(stat) and stat.kind is :file and stat.size != 0 {
        any io.File.read_exact(file, at, _) returned start {
          file.name == path.display() and at == 0 and start is some(bytes) and bytes == "<svg".bytes
        }
      }
  }
}

// Charts a fall from every centimeter of a practice ice climb, for teaching.
//
// The route file has one fact on each line. Only top is required.
//   top 18               the height of the climb, in meters
//   screw 6.5 right 0.3  a screw's height, and how far left or right it is, if at all
//   ledge 10             a ledge's height
//   climber 75           a weight, in kilograms
//   belayer 75
//   stretch 32           the rope's dynamic elongation, in percent
//   slack 0.5            in meters
//   friction 0.2         between the rope and a carabiner
//
// A strike's speed is the whole speed, downward and sideways together. Each summary gives the
// fastest strike among the falls shown, since the peak forces are the rope's and leave out impacts.
//
// A * by a lift means that a fall pulls the belayer all the way into the first screw. That isn't a
// strike, and changes no ending. A first screw at 1 m allows no lift, so it gives no mark.
//
// --spacing puts each new screw on the straight line between the described screws below and above
// it, to the nearest centimeter, with halves away from the climber. At or beyond the lowest or
// highest, it takes that screw's side and distance. If none is described, it's in line.
//
// For --pull, WHICH is one to four screws' heights, such as 6.5 or 3,9. Or it's top, for each
// fall's highest clipped screw alone. Chosen screws pull out from the highest clipped one down,
// until an unchosen one catches the fall. Here they pull out at once, but a real screw slows a
// fall somewhat as it fails.
//
// --screws has a line for each screw, about the falls for which it's the highest clipped: the
// longest if it pulls out, the longest as described, and how much of the climb has new strikes.
//
// --zoom gives every chart a closer look at the falls from the first M meters, by the height of
// the feet. It changes no fall. The rows, scales, picture and summaries are about those falls, but
// the lists of strikes and --screws still cover the whole route.
//
// --svg replaces a file only if it's empty or begins with <svg, as these pictures do. Any other
// file is left as it is, and no chart is printed.
data Options {
  route: cli.FileOrDash,                // the route file, or - for standard input
  spacing: List<what_if.Spacing>,       // also chart it with a screw every M meters, from 1 to 100
  slack: List<route.Slack>,             // also chart it with M meters of slack, from 0 to 10
  stretch: List<route.StretchPercent>,  // also chart it with this rope stretch, from 5 to 50
  pull: List<Text>,                     // also chart it with these screws pulling out
  screws: Bool,                         // list what comes of each screw pulling out alone
  zoom: Zoom?,                          // zoom in on the first M meters
  svg: cli.File?,                       // save the chart as a picture too
}

Options is cli.Cli {
  route as "ROUTE",
  spacing as "--spacing M",
  slack as "--slack M",
  stretch as "--stretch PERCENT",
  pull as "--pull WHICH",
  zoom as "--zoom M",
  svg as "--svg FILE"
}

data Failure { exit_code: u8, message: Text }

const invalid_route_code = 1
const invalid_option_code = 2
const unreadable_code = 2
const unwritable_code = 3

fn read_input(file: cli.FileOrDash) -> List<u8> {
  io.reader_or_stdin(file.path()).read_all() catch e {
    fail Failure { exit_code: unreadable_code, message: "{e}" }
  }
}

fn parse_route(input: [u8]) -> Route {
  // A comment may be in any encoding. Anywhere else, a byte that isn't ASCII is refused.
  route_file.parse(input.utf8_lossy()) catch e {
    fail Failure { exit_code: invalid_route_code, message: e.message }
  }
}

fn parse_pull(which: Str, climb: Route) -> route.PullOut {
  what_if.parse_pull(which, climb) catch e {
    fail Failure { exit_code: invalid_option_code, message: "--pull: {e.message}" }
  }
}

fn Options.changes(self, climb: Route) -> List<Change> {
  @spacing.map(gap => Change.spacing(gap))
    + @slack.map(slack => Change.slack(slack))
    + @stretch.map(stretch => Change.stretch(stretch))
    + @pull.map(which => Change.pull(parse_pull(which, climb)))
}

fn may_save_to(path: Path) -> Bool {
  // A picture that's sent to a standard stream is added to what's there, even if that's a file.
  if path.display() is "/dev/stdout" | "/dev/stderr" | "/dev/fd/1" | "/dev/fd/2" { return true }

  stat = io.stat(path) else return true
  if stat.kind is not :file or stat.size == 0 { return true }

  io.open(path).read_exact(0, 4) is some(start) and start == "<svg".bytes
}

fn save_picture(report: Report, path: Path) {
  {
    if not may_save_to(path) {
      message = "--svg would overwrite \"{path.display()}\", which doesn't begin with <svg"
      fail Failure { exit_code: unwritable_code, message }
    }

    io.save_or_print(path, add => svg_chart.render(report, add))
  } catch io.Error(e) {
    fail Failure { exit_code: unwritable_code, message: "{e}" }
  }
}

fn run(options: Options) {
  climb = parse_route(read_input(options.route))
  changes = options.changes(climb)
  report = Report.new(climb, changes, options.zoom, options.screws, cores.count())
  if options.svg is some(file) { save_picture(report, file.path()) }
  for line in text_chart.render(report) { Console.print(line) }
}

fn main() -> u8 {
  options = cli.read<Options>("falls") catch e { return cli.report(e) }
  run(options) catch failure {
    return io.report(failure.exit_code, "falls: {system.unquoted_line(failure.message)}")
  }

  0
}
