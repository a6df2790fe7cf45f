// These tests run the real main on a simulated machine.
import random
import server/scenarios { CommandResult, read_file, read_file_bytes, run_command, write_file }
import ./any_route
import ./plain
import ./setup { Setup }

const pillar: Str = embed "../routes/pillar.txt"

fn with_tool(scene: fn()) {
  scenarios.run(main, autostart: false, files: [("pillar", pillar)], scene)
}

test "a route is read from a file or from standard input" with scenarios {
  with_tool(() => {
    report = run_command("pillar")
    expect report.exit_code == 0
    expect report.stdout.contains("0.01 to 1.99 m: the ground, at up to 6.2 m/s")
    expect run_command("-", input: pillar) == report
  })
}

test "each kind of mistake has its message and exit code" with scenarios {
  with_tool(() => {
    for (input, message) in [
      ("top 5\ntop 6", "line 2: top was already given"),
      ("top 12\nscrew 3\nslack 1\nslack 2\n", "line 4: slack was already given"),
      ("screw 12.01\ntop 12\n", "the screw at 12.01 m is above the top"),
    ] {
      write_file("route.txt", input)
      refused = CommandResult { exit_code: 1, stderr: "falls: {message}\n" }
      expect run_command("route.txt") == refused and run_command("-", input: input) == refused
    }

    expect run_command("missing.txt")
      == CommandResult { exit_code: 2, stderr: "falls: \"missing.txt\": no such file or folder\n" }
    expect run_command("").exit_code == 2
  })
}

test "each option adds a version of the route to compare" with scenarios {
  with_tool(() => {
    report = run_command("pillar --spacing 2 --slack 0 --slack 1.5 --stretch 10").stdout
    (_, some(comparison)) = report.cut_text("Summary\n") else panic("there's a summary")
    expect comparison.lines().filter(line => line.starts_with("With")) == [
      "With a screw every 2 m",
      "With 0 m of slack",
      "With 1.5 m of slack",
      "With 10% rope stretch",
    ]
    expect report.contains("18 m with 9 screws and 1 ledge, climber 80 kg, belayer 70 kg")
    expect report.contains("Rope stretch 32%, slack 1.5 m")
    expect report.contains("Rope stretch 10%, slack 0.5 m")
  })
}

test "an option that's out of range is refused" with scenarios {
  with_tool(() => {
    for option in ["--spacing 0", "--slack 11", "--stretch 4", "--slack lots"] {
      refused = run_command("pillar {option}")
      expect refused.exit_code == 2 and refused.stdout.is_empty()
    }
  })
}

test "each --pull adds a chart after all the others, in the order given" with scenarios {
  titles: List<Text> = [
    "With a screw every 2 m",
    "With 10% rope stretch",
    "With the screws at 3 and 9 m pulling out",
    "With the top screw pulling out",
    "With the screw at 6.5 m pulling out",
    "With the screws at 3, 6.5, 9 and 16.5 m pulling out",
  ]
  with_tool(() => {
    pulls = "--pull 9,3 --pull top --pull 6.50 --pull 16.5,3,9,6.5"
    report = run_command("pillar {pulls} --stretch 10 --spacing 2 --svg chart.svg").stdout
    expect report.lines().filter(line => line.starts_with("With")).join("\n")
      == (titles + titles).join("\n")
    expect report.split_text("ground ===").map(chart => chart.count("  x  "))
      == [0, 0, 0, 2, 5, 1, 4, 0]
    expect report.contains("any impact.\nx is a screw that pulls out")

    picture = read_file("chart.svg") else panic("the picture was saved")
    sections = picture.split_text("</g>").list()
    for i, title in titles { expect sections[i + 1].contains(">{title}<") }
  })
}

// Each file has a route, a command and all that it prints.
const golden = embed "golden/"

test "the sample reports are printed exactly" with scenarios {
  set_time_limit(120s)
  sample = golden[each(0..golden.size)].1.utf8_lossy()
  (climb, some(session)) = sample.cut_text("$ falls ") else panic("there's a command")
  (command, some(stdout)) = session.cut('\n') else panic("there's a report")
  with_tool(() => {
    write_file("route.txt", climb)
    input = if command.starts_with("- ") { climb } else { "" }
    expect run_command(command, input: input) == CommandResult { exit_code: 0, stdout }
  })
}

test "an empty file becomes the picture, and the report is the same" with scenarios {
  command = "route.txt --spacing 2.5 --spacing 7"
  with_tool(() => {
    write_file("route.txt", "top 6.00\nledge 2.00\nledge 2.01\n")
    write_file("chart.svg", "")
    expect run_command("{command} --svg chart.svg") == run_command(command)
    expect read_file("chart.svg") is some(picture) and picture.count("</g>") == 3
  })
}

test "a wrong --pull is refused, with no chart or picture" with scenarios {
  with_tool(() => {
    var cases: List<(Text, Text)> = [
      ("3,5.25 --spacing 1.75", "the route has no screw at 5.25 m"),
      ("top --pull 200", "the route has no screw at 200.00 m"),
      ("-3", "the route has no screw at -3.00 m"),
      ("9,3,9.00", "9.00 m is given twice"),
    ]
    for which in ["all", "Top", "top,3", "3,", ",", "3,,9", "6.501", "3m", "3,6.5,9,13.5,16.5"] {
      expected = "expected top, or one to four screws' heights separated by commas"
      cases.push((which, "{expected}, but got \"{which}\""))
    }

    for (which, message) in cases {
      expect run_command("pillar --svg chart.svg --pull {which}")
        == CommandResult { exit_code: 2, stderr: "falls: --pull: {message}\n" }
    }

    expect read_file("chart.svg") is none
  })
}

fn refusal_to_overwrite(name: Str) -> CommandResult {
  stderr = "falls: --svg would overwrite \"{name}\", which doesn't begin with <svg\n"
  CommandResult { exit_code: 3, stderr }
}

test "--svg saves a picture too, but never over the route" with scenarios {
  with_tool(() => {
    expect run_command("pillar --svg chart.svg") == run_command("pillar")
    expect read_file("chart.svg") is some(picture) and picture.contains(">10.4 m/s<")
    expect run_command("pillar --svg missing/chart.svg").exit_code == 3
    expect run_command("pillar --svg ./pillar") == refusal_to_overwrite("./pillar")
    expect read_file("pillar") == pillar
  })
}

test "--svg doesn't replace a route that came by standard input" with scenarios {
  with_tool(() => {
    expect run_command("- --svg pillar", input: pillar).exit_code == 3
    expect read_file("pillar") == pillar
  })
}

test "--svg doesn't replace another route, or one that was added to on its way in" with scenarios {
  short = "top 8\nscrew 4\n"
  (command, input) = each(("a.txt --svg pillar", ""), ("- --svg a.txt", "{short}screw 4.5\n"))
  with_tool(() => {
    write_file("a.txt", short)
    refused = run_command(command, input: input)
    expect read_file("pillar") == pillar and read_file("a.txt") == short
    expect refused.exit_code == 3 and refused.stdout.is_empty()
    expect refused.stderr.contains("--svg would overwrite")
  })
}

const not_letters = ascii_set_where(c => c is not 'a'..='z')

const approvals: List<Text> = [
  "safe", "secure", "solid", "bomber", "sound", "strong", "good", "fine", "ok", "hold", "held",
  "trust", "protected", "adequate", "pass",
]

test "no chart vouches for a screw or the ice, even if the route file does" (
  height: u8,
  gap: what_if.Spacing,
  has_ledge: Bool,
) with scenarios {
  ledge = if has_ledge { "ledge 2.5" } else { "" }
  input = "# Safe\ntop {3 + height % 20}\nscrew 3 # bomber, and the ice will hold\n{ledge}"
  with_tool(() => {
    report = run_command("- --spacing {gap} --slack 0 --stretch 5 --svg chart.svg", input: input)
    picture = read_file("chart.svg") else panic("the picture was saved")
    expect_only_known_words(report.stdout)
    for chart in [report.stdout, picture] {
      expect chart.contains("knows nothing about the ice. Any screw can pull out")
      lower = chart.lower_ascii()
      for word in lower.split_in(not_letters) {
        expect not approvals.any(approval => word.starts_with(approval))
      }
    }
  })
}

fn as_file(climb: Route) -> Text {
  route.Team { climber, belayer, stretch, slack, friction } = climb.team
  var text = "climber {climber}\nbelayer {belayer}\nstretch {stretch}\nslack {slack}\n"
  for screw in reverse climb.screws {
    side = if screw.offset < 0 { "left" } else { "right" }
    text.add("screw {screw.height} {side} {screw.offset.abs()}\n")
  }

  for ledge in reverse climb.ledges { text.add("ledge {ledge}\n") }
  text + "friction {friction}\ntop {climb.top}\n"
}

test "however a route arrives, --svg leaves its file alone" (seed: u32) with scenarios {
  var rng = random.new(seed)
  input = as_file(any_route.choose(edit rng, highest: 1))
  source = each("climb", "./climb", "-")
  with_tool(() => {
    write_file("climb", input)
    for target in ["climb", "./climb"] {
      expect run_command("{source} --svg {target}", input: input) == refusal_to_overwrite(target)
    }

    expect read_file("climb") == input
  })
}

test "--svg replaces a file only if it's empty or begins as a picture does" (rest: List<u8>)
    with scenarios {
  start = each("", "<", "<sv", "<svg", "<SVG", " <svg", "\u{feff}<svg", "<?xml?><svg", "top 1\n")
  with_tool(() => {
    for contents in [concat([start]), concat([start, rest])] {
      write_file("other", contents)
      report = run_command("- --svg other", input: "top 0.01")
      if contents.is_empty() or contents.starts_with("<svg") {
        expect report.exit_code == 0
        expect read_file("other") is some(picture) and picture.ends_with("</svg>\n")
      } else {
        expect read_file_bytes("other") == contents
        expect report == refusal_to_overwrite("other")
      }
    }
  })
}

data PlainFall { feet: route.Meters, floor: route.Meters, length: F32, speed: F32? }

fn plain_fall(climb: Route, feet: route.Height) -> PlainFall {
  outcome = plain.fall(Setup.new(climb, feet)) else panic("every real fall stays in range")
  floor = climb.ledges.filter(ledge => ledge < feet).max() else route.Meters(0)
  PlainFall { feet, floor, length: outcome.length, speed: outcome.strike_speed }
}

fn plain_falls(climb: Route) -> List<PlainFall> {
  List.filled_by(climb.top.units, i => plain_fall(climb, route.Meters.units(i + 1)))
}

// The list of strikes as it should be printed, worked out a centimeter at a time.
fn plain_list(falls: [PlainFall]) -> List<Text> {
  falls.chunks_by(fall => (fall.floor, fall.speed is none)).filter_map(run => {
    speed = try run.filter_map(fall => fall.speed).max()
    surface = if run[0].floor == 0 { "the ground" } else { "the ledge at {F64(run[0].floor)} m" }
    "  {run[0].feet} to {run[run.size - 1].feet} m: {surface}, at up to {speed.to_fixed(1)} m/s"
  })
}

test "any route file's strikes are printed and drawn as the plain simulation has them" (seed: u32)
    with scenarios {
  var rng = random.new(seed)
  climb = any_route.choose(edit rng, highest: 15)
  looser = Route { ..climb, team: route.Team { ..climb.team, slack: 1 } }
  expected = plain_list(plain_falls(climb)) + plain_list(plain_falls(looser))
  with_tool(() => {
    report = run_command("- --slack 1 --svg chart.svg", input: as_file(climb)).stdout
    expect report.lines().filter(line => line.contains(", at up to ")).join("\n")
      == expected.join("\n")

    picture = read_file("chart.svg") else panic("the picture was saved")
    for surface in ["ground", "ledge"] {
      expect picture.count("<rect class='{surface}_strike faint'")
        == expected.count(line => line.contains(surface))
    }

    expect_only_known_words(report)
    expect_only_known_labels(picture)
  })
}

test "so are the strikes when screws pull out, and those that are new" (seed: u32) with scenarios {
  var rng = random.new(seed)
  climb = any_route.choose(edit rng, highest: 15)
  pulled = any_route.pulling_out(edit rng, climb)
  which = if pulled.pull_out is some(:at(heights)) {
    heights.map(height => "{height}").join(",")
  } else {
    "top"
  }

  (before, after) = (plain_falls(climb), plain_falls(pulled))
  added = plain_list(List.filled_by(after.size, i => {
    if before[i].speed is none { after[i] } else { PlainFall { ..after[i], speed: none } }
  }))

  with_tool(() => {
    report =
      run_command("- --pull {which} --slack 10 --svg chart.svg", input: as_file(climb)).stdout
    new_list = if added.is_empty() { "  none in this model" } else { added.join("\n") }
    expect report.contains(
      "feet:\n{plain_list(after).join("\n")}\n\n"
        + "Falls that strike only because a screw pulls out:\n{new_list}\n\nSummary"
    )

    picture = read_file("chart.svg") else panic("the picture was saved")
    expect picture.count("<rect class='new_strike' x='210.0'") == added.size
    expect_only_known_words(report)
    expect_only_known_labels(picture)
  })
}

// A screw's line as it should be printed, worked out by pulling that screw alone.
fn plain_screw_line(climb: Route, height: route.Meters) -> Text {
  alone = Route { ..climb, pull_out: :at([height]) }
  var longest = F32(0), was = F32(0), added = 0
  for centimeters in 1..=climb.top.units {
    feet = route.Meters.units(centimeters)
    if climb.clipped_screws(feet).last() is some(highest) and highest.height == height {
      (before, after) = (plain_fall(climb, feet), plain_fall(alone, feet))
      (was, longest) = (max(was, before.length), max(longest, after.length))
      if before.speed is none and after.speed is not none { added += 1 }
    }
  }

  "  {F64(height)} m: longest fall {longest.to_fixed(1)} m (was {was.to_fixed(1)} m), "
    + "new strikes on {F64(added) / 100.0} m of the climb\n"
}

test "--screws adds each screw's line, as if it were pulled alone, and changes nothing else" (
  seed: u32,
) with scenarios {
  var rng = random.new(seed)
  climb = any_route.choose(edit rng, highest: 15)
  lines = climb.screws.map(screw => plain_screw_line(climb, screw.height)).join("")
  section = "If one screw pulls out\n======================\n{lines}\n"
  with_tool(() => {
    usual = run_command("- --spacing 2 --svg usual.svg", input: as_file(climb)).stdout
    report = run_command("- --spacing 2 --screws --svg chart.svg", input: as_file(climb)).stdout
    expect report == usual.replace("Summary\n", "{section}Summary\n")
    expect read_file("chart.svg") == read_file("usual.svg")
    expect_only_known_words(report)
  })
}

test "a wrong --zoom is refused, with no chart or picture" with scenarios {
  with_tool(() => {
    for zoom in ["0.99", "8.125", "100.01", "0", "-8", "8m", "top", ""] {
      refused = run_command("pillar --svg chart.svg --zoom {zoom}")
      expect refused.exit_code == 2 and refused.stdout.is_empty()
      expect refused.stderr.contains("--zoom")
    }

    expect read_file("chart.svg") is none
  })
}

// Returns the text and the picture.
fn charts(climb: Route, options: Str) -> (Text, Text) {
  report = run_command("- --svg chart.svg {options}", input: as_file(climb))
  expect report.exit_code == 0
  (report.stdout, read_file("chart.svg") else panic("the picture was saved"))
}

test "the last --zoom counts, and one at or above the top changes nothing" with scenarios {
  climb = Route { top: 4, screws: [route.Screw { height: 2.5 }] }
  with_tool(() => {
    whole = charts(climb, "--pull top")
    for zoom in ["4", "4.01", "100", "1 --zoom 4"] {
      expect charts(climb, "--pull top --zoom {zoom}") == whole
    }

    expect charts(climb, "--zoom 4 --zoom 1") == charts(climb, "--zoom 1")
  })
}

// Each chart's lists of strikes, and the lines of --screws.
fn lists(report: Str) -> Text {
  marks: List<Text> = ["Falls that strike", ", at up to ", "none in this model", "new strikes on"]
  report.lines().filter(line => marks.any(mark => line.contains(mark))).join("\n")
}

test "--zoom applies to every chart, but hides no strike and leaves --screws alone" (seed: u32)
    with scenarios {
  var rng = random.new(seed)
  climb = Route { ..any_route.choose(edit rng, highest: 7), top: 7 }
  zoom = any_route.between(edit rng, 1, 6.99)
  versions = [climb, Change.spacing(2).apply(climb), Change.pull(:top).apply(climb)]
  options = "--spacing 2 --pull top --screws"
  with_tool(() => {
    (report, picture) = charts(climb, "{options} --zoom {zoom}")
    expect lists(report) == lists(charts(climb, options).0)
    for chart in [report, picture] {
      expect chart.count("Zoomed in on the first {F64(zoom)} m") == 3
      expect chart.count("7 m with ") == 3 and chart.contains("7 m with 3 screws")
    }

    sections = picture.split_text("</g>").list()
    for i, version in versions {
      struck = plain_falls(version).filter(fall => fall.speed is not none).map(fall => fall.feet)
      higher = struck.filter(feet => feet > zoom)
      summary = "from {F64(struck.size - higher.size) / 100.0} m of the first {F64(zoom)} m."
      expect report.contains(summary) and sections[i].contains(summary)
      expect sections[i].contains("Not shown") == (higher.size > 0)
      if higher.last() is some(highest) {
        more = F64(higher.size) / 100.0
        expect sections[i].contains("from another {more} m, as high as {F64(highest)} m.")
      }
    }

    expect_only_known_words(report)
    expect_only_known_labels(picture)
  })
}

const belayer_sentence = "Some falls pull the belayer into the first screw."
const belayer_legend = "* by a lift means that the belayer is pulled into the first screw."

test "a light belayer who's pulled into the first screw is reported" with scenarios {
  input = "top 12\nscrew 2.5\nscrew 4.5\nscrew 6\nscrew 8\nscrew 10\nclimber 90\nbelayer 55\n"
  with_tool(() => {
    report = run_command("- --svg chart.svg", input: input).stdout
    expect report.lines()
      .has(" 12.00  |     ends on the rope      9.4 ##########   8.4 ##########    5.5  *1.5")
    expect report.contains("\n  {belayer_sentence}\n\n")
    expect report.contains("any impact.\n{belayer_legend}\n\n")
    expect read_file("chart.svg") is some(picture) and picture.contains(">{belayer_sentence}<")
  })
}

// Whether the first screw stops a belayer who has left the ground, in the plain simulation.
fn stops_belayer(climb: Route, centimeters: Int) -> Bool {
  start = Setup.new(climb, route.Meters.units(centimeters))
  outcome = plain.fall(start) else panic("every real fall stays in range")
  outcome.belayer_lift > 0.0 and start.rigging?.max_lift == outcome.belayer_lift
}

test "every chart reports just the belayer's collisions among the falls it shows" (seed: u32)
    with scenarios {
  var rng = random.new(seed)
  climb = any_route.choose(edit rng, highest: 7)
  zoom = any_route.between(edit rng, 1, climb.top)
  gap: what_if.Spacing = any_route.between(edit rng, 1, 2)
  versions = [climb, Change.spacing(gap).apply(climb), Change.pull(:top).apply(climb)]
  with_tool(() => {
    (report, picture) = charts(climb, "--spacing {gap} --pull top --zoom {zoom}")
    tables = report.split_text("   (m)\n").list()[1..].map(rest => rest.cut_text("ground ===").0)
    summaries = report.split_text("A fall strikes something from").list()[1..]
    sections = picture.split_text("</g>").list()
    for i, version in versions {
      stops = List.filled_by(zoom.units, index => stops_belayer(version, index + 1))
      expect tables[i].lines().map(row => row.contains("*")).reversed()
        == stops.chunks(25).map(band => band.has(true))
      expect summaries[i].contains(belayer_sentence) == stops.has(true)
      expect sections[i].contains(belayer_sentence) == stops.has(true)
    }

    expect report.contains("fall.\n{belayer_legend}\n\n") == tables.any(rows => rows.contains("*"))
  })
}

test "a ground fall with no force on the rope is summed up with its impact" with scenarios {
  impact = "Strikes reach 12.5 m/s. The peaks leave out their impact."
  with_tool(() => {
    report = run_command("- --pull 4 --svg chart.svg", input: "top 8\nscrew 4\n").stdout
    expect report.contains("0.0 kN on the climber.\n  {impact}\n")
    expect read_file("chart.svg") is some(picture) and picture.count(">{impact}<") == 2
  })
}

test "every summary has its fastest strike after the peaks, in the text and the picture" (seed: u32)
    with scenarios {
  var rng = random.new(seed)
  climb = any_route.choose(edit rng, highest: 7)
  zoom = any_route.between(edit rng, 1, climb.top)
  versions = [climb, Change.slack(0).apply(climb), Change.pull(:top).apply(climb)]
  with_tool(() => {
    (report, picture) = charts(climb, "--slack 0 --pull top --zoom {zoom}")
    labels = picture.split_text("</text>").map(part => part.cut_last('>').1 else "").join("\n  ")
    for i, version in versions {
      speeds = plain_falls(version)[..zoom.units].filter_map(fall => fall.speed)
      fastest = (speeds.max() else 0.0).to_fixed(1)
      for chart in [report, labels] {
        rest = chart.split_text(" kN on the climber.\n  ").list()[i + 1]
        expect rest.starts_with("Strikes reach {fastest} m/s. The peaks leave out their impact.\n")
      }
    }
  })
}

// A list of approvals can't be complete, so this is every word that a chart may use. Before you add
// one, see that its sentence doesn't vouch for a placement or the ice.
const known_words = """
  a about and another any are as at be because belayer below by can centimeter classroom climb
  climber clipped described don each ending ends every fall falls far feet first force forces
  friction from ground has hatching height high how ice if impact in injure into is it judge kg kn
  knows leave ledge ledges length lift longer longest m means misses model new no none not nothing o
  of on once one only out peak peaks placement pull pulled pulling pulls reach real room rope row s
  screw screws shown since slack slowing some something stretch strike strikes summary t that the
  their this to too top under up use was with without worst x xx zoomed
  """

fn expect_only_known_words(text: Str) {
  lower = text.lower_ascii()
  for word in lower.split_in(not_letters) {
    expect word.is_empty() or known_words.words().has(word)
  }
}

fn expect_only_known_labels(picture: Str) {
  for part in picture.split_text("</text>") {
    expect_only_known_words(part.cut_last('>').1 else "")
  }
}
