// These tests run the real main on a simulated machine.
import random
import server/scenarios { CommandResult, read_file, read_file_bytes, run_command, write_file }
import ./any_route { as_file }
import ./run_output { Charts }
import ./plain_lists { PlainFall, plain_falls, plain_list, plain_screw_line, stops_belayer }
import ./vocabulary

const pillar: Str = embed "../routes/pillar.txt"

fn with_tool(scene: fn()) {
  scenarios.run(main, autostart: false, files: [("pillar", pillar)], scene)
}

// Charts the route in this text, with a picture, and expects that to succeed.
fn charts(input: Str, options: Str = "") -> Charts {
  // An earlier run's picture mustn't pass for this one's.
  if read_file("chart.svg") is not none { write_file("chart.svg", "<svg") }
  printed = run_command("- --svg chart.svg {options}", input: input)
  expect printed.exit_code == 0
  Charts { text: printed.stdout, picture: read_file("chart.svg") else panic("it was saved") }
}

// ---- Reading a route, and whole reports ----

test "a route is read from a file or from standard input" with scenarios {
  with_tool(() => {
    report = run_command("pillar")
    expect report.exit_code == 0
    expect report.stdout.contains("0.01 to 1.99 m: the ground, at up to 6.2 m/s")
    expect run_command("-", input: pillar) == report
  })
}

test "each kind of mistake has its message and exit code" with scenarios {
  with_tool(() => {
    for (input, message) in [
      ("top 5\ntop 6", "line 2: top was already given"),
      ("top 12\nscrew 3\nslack 1\nslack 2\n", "line 4: slack was already given"),
      ("screw 12.01\ntop 12\n", "the screw at 12.01 m is above the top"),
    ] {
      write_file("route.txt", input)
      refused = CommandResult { exit_code: 1, stderr: "falls: {message}\n" }
      expect run_command("route.txt") == refused and run_command("-", input: input) == refused
    }

    expect run_command("missing.txt")
      == CommandResult { exit_code: 2, stderr: "falls: \"missing.txt\": no such file or folder\n" }
    expect run_command("").exit_code == 2
  })
}

// Each file has a route, a command and all that it prints.
const golden = embed "golden/"

test "the sample reports are printed exactly" with scenarios {
  set_time_limit(120s)
  sample = golden[each(0..golden.size)].1.utf8_lossy()
  (climb, some(session)) = sample.cut_text("$ falls ") else panic("there's a command")
  (command, some(stdout)) = session.cut('\n') else panic("there's a report")
  with_tool(() => {
    write_file("route.txt", climb)
    input = if command.starts_with("- ") { climb } else { "" }
    expect run_command(command, input: input) == CommandResult { exit_code: 0, stdout }
  })
}

// ---- Strikes and summaries ----

test "any route file's strikes are printed and drawn as the plain simulation has them" (seed: u32)
    with scenarios {
  var rng = random.new(seed)
  climb = any_route.choose(edit rng, highest: 15)
  looser = Route { ..climb, team: route.Team { ..climb.team, slack: 1 } }
  expected = plain_list(plain_falls(climb)) + plain_list(plain_falls(looser))
  with_tool(() => {
    made = charts(as_file(climb), "--slack 1")
    expect made.lines_with([", at up to "]) == expected
    for surface in ["ground", "ledge"] {
      expect made.picture.count("<rect class='{surface}_strike faint'")
        == expected.count(line => line.contains(surface))
    }

    vocabulary.expect_only_known_words(made)
  })
}

test "a ground fall with no force on the rope is summed up with its impact" with scenarios {
  impact = "Strikes reach 12.5 m/s. The peaks leave out their impact."
  with_tool(() => {
    made = charts("top 8\nscrew 4\n", "--pull 4")
    expect made.text.contains("0.0 kN on the climber.\n  {impact}\n")
    expect made.labels().map(labels => labels.count(label => label == impact)) == [1, 1]
  })
}

test "every summary has its fastest strike after the peaks, in the text and the picture" (seed: u32)
    with scenarios {
  var rng = random.new(seed)
  climb = any_route.choose(edit rng, highest: 7)
  zoom = any_route.between(edit rng, 1, climb.top)
  versions = [climb, Change.slack(0).apply(climb), Change.pull(:top).apply(climb)]
  with_tool(() => {
    made = charts(as_file(climb), "--slack 0 --pull top --zoom {zoom}")
    for i, version in versions {
      speeds = plain_falls(version)[..zoom.units].filter_map(fall => fall.speed)
      fastest = (speeds.max() else 0.0).to_fixed(1)
      for lines in [made.summaries()[i], made.labels()[i]] {
        peaks =
          lines.find_where(line => line.ends_with(" kN on the climber.")) else panic("it has peaks")
        expect lines[peaks + 1] == "Strikes reach {fastest} m/s. The peaks leave out their impact."
      }
    }
  })
}

const belayer_sentence = "Some falls pull the belayer into the first screw."
const belayer_legend = "* by a lift means that the belayer is pulled into the first screw."

test "a light belayer who's pulled into the first screw is reported" with scenarios {
  input = "top 12\nscrew 2.5\nscrew 4.5\nscrew 6\nscrew 8\nscrew 10\nclimber 90\nbelayer 55\n"
  with_tool(() => {
    made = charts(input)
    expect made.tables()[0]
      .has(" 12.00  |     ends on the rope      9.4 ##########   8.4 ##########    5.5  *1.5")
    expect made.text.contains("\n  {belayer_sentence}\n\n")
    expect made.text.contains("any impact.\n{belayer_legend}\n\n")
    expect made.labels()[0].has(belayer_sentence)
  })
}

test "every chart reports just the belayer's collisions among the falls it shows" (seed: u32)
    with scenarios {
  var rng = random.new(seed)
  climb = any_route.choose(edit rng, highest: 7)
  zoom = any_route.between(edit rng, 1, climb.top)
  gap: what_if.Spacing = any_route.between(edit rng, 1, 2)
  versions = [climb, Change.spacing(gap).apply(climb), Change.pull(:top).apply(climb)]
  with_tool(() => {
    made = charts(as_file(climb), "--spacing {gap} --pull top --zoom {zoom}")
    marks = made.tables().map(rows => rows.map(row => row.contains("*")).reversed())
    for i, version in versions {
      stops = List.filled_by(zoom.units, index => stops_belayer(version, index + 1))
      expect marks[i] == stops.chunks(25).map(row => row.has(true))
      expect made.summaries()[i].has(belayer_sentence) == stops.has(true)
      expect made.labels()[i].has(belayer_sentence) == stops.has(true)
    }

    expect made.text.contains("fall.\n{belayer_legend}\n\n") == marks.any(rows => rows.has(true))
  })
}

// ---- What a chart may say ----

test "no chart vouches for a screw or the ice, even if the route file does" (
  height: u8,
  gap: what_if.Spacing,
  has_ledge: Bool,
) with scenarios {
  ledge = if has_ledge { "ledge 2.5" } else { "" }
  input = "# Safe\ntop {3 + height % 20}\nscrew 3 # bomber, and the ice will hold\n{ledge}"
  with_tool(() => {
    made = charts(input, "--spacing {gap} --slack 0 --stretch 5")
    vocabulary.expect_only_known_words(made)
    for shown in [made.text, made.picture] {
      expect shown.contains("knows nothing about the ice. Any screw can pull out")
      vocabulary.expect_no_approval(shown)
    }
  })
}

// ---- --spacing, --slack and --stretch ----

test "each option adds a version of the route to compare" with scenarios {
  with_tool(() => {
    made = charts(pillar, "--spacing 2 --slack 0 --slack 1.5 --stretch 10")
    expect made.summaries().map(summary => summary[0]) == [
      "As described",
      "With a screw every 2 m",
      "With 0 m of slack",
      "With 1.5 m of slack",
      "With 10% rope stretch",
    ]
    expect made.text.contains("18 m with 9 screws and 1 ledge, climber 80 kg, belayer 70 kg")
    expect made.text.contains("Rope stretch 32%, slack 1.5 m")
    expect made.text.contains("Rope stretch 10%, slack 0.5 m")
  })
}

test "an option that's out of range is refused" with scenarios {
  with_tool(() => {
    for option in ["--spacing 0", "--slack 11", "--stretch 4", "--slack lots"] {
      refused = run_command("pillar {option}")
      expect refused.exit_code == 2 and refused.stdout.is_empty()
    }
  })
}

// ---- --pull and --screws ----

test "each --pull adds a chart after all the others, in the order given" with scenarios {
  titles: List<Text> = [
    "With a screw every 2 m",
    "With 10% rope stretch",
    "With the screws at 3 and 9 m pulling out",
    "With the top screw pulling out",
    "With the screw at 6.5 m pulling out",
    "With the screws at 3, 6.5, 9 and 16.5 m pulling out",
  ]
  with_tool(() => {
    pulls = "--pull 9,3 --pull top --pull 6.50 --pull 16.5,3,9,6.5"
    made = charts(pillar, "{pulls} --stretch 10 --spacing 2")
    expect made.text.lines().filter(line => line.starts_with("With")).join("\n")
      == (titles + titles).join("\n")
    expect made.tables().map(rows => rows.count(row => row.contains("  x  ")))
      == [0, 0, 0, 2, 5, 1, 4]
    expect made.text.count("  x  ") == 12
    expect made.text.contains("any impact.\nx is a screw that pulls out")
    for i, title in titles { expect made.labels()[i + 1].has(title) }
  })
}

test "a wrong --pull is refused, with no chart or picture" with scenarios {
  with_tool(() => {
    var cases: List<(Text, Text)> = [
      ("3,5.25 --spacing 1.75", "the route has no screw at 5.25 m"),
      ("top --pull 200", "the route has no screw at 200.00 m"),
      ("-3", "the route has no screw at -3.00 m"),
      ("9,3,9.00", "9.00 m is given twice"),
    ]
    for which in ["all", "Top", "top,3", "3,", ",", "3,,9", "6.501", "3m", "3,6.5,9,13.5,16.5"] {
      expected = "expected top, or one to four screws' heights separated by commas"
      cases.push((which, "{expected}, but got \"{which}\""))
    }

    for (which, message) in cases {
      expect run_command("pillar --svg chart.svg --pull {which}")
        == CommandResult { exit_code: 2, stderr: "falls: --pull: {message}\n" }
    }

    expect read_file("chart.svg") is none
  })
}

test "with screws pulling out, the strikes and the new strikes are the plain simulation's" (
  seed: u32,
) with scenarios {
  var rng = random.new(seed)
  climb = any_route.choose(edit rng, highest: 15)
  pulled = any_route.pulling_out(edit rng, climb)
  which = if pulled.pull_out is some(:at(heights)) {
    heights.map(height => "{height}").join(",")
  } else {
    "top"
  }

  (before, after) = (plain_falls(climb), plain_falls(pulled))
  added = plain_list(List.filled_by(after.size, i => {
    if before[i].speed is none { after[i] } else { PlainFall { ..after[i], speed: none } }
  }))

  with_tool(() => {
    made = charts(as_file(climb), "--pull {which} --slack 10")
    new_list = if added.is_empty() { "  none in this model" } else { added.join("\n") }
    expect made.text.contains(
      "feet:\n{plain_list(after).join("\n")}\n\n"
        + "Falls that strike only because a screw pulls out:\n{new_list}\n\nSummary"
    )
    expect made.picture.count("<rect class='new_strike' x='210.0'") == added.size
    vocabulary.expect_only_known_words(made)
  })
}

test "--screws adds each screw's line, as if it were pulled alone, and changes nothing else" (
  seed: u32,
) with scenarios {
  var rng = random.new(seed)
  climb = any_route.choose(edit rng, highest: 15)
  lines = climb.screws.map(screw => plain_screw_line(climb, screw.height)).join("")
  section = "If one screw pulls out\n======================\n{lines}\n"
  with_tool(() => {
    usual = charts(as_file(climb), "--spacing 2")
    made = charts(as_file(climb), "--spacing 2 --screws")
    expect made == Charts { ..usual, text: usual.text.replace("Summary\n", "{section}Summary\n") }
    vocabulary.expect_only_known_words(made)
  })
}

// ---- --zoom ----

test "--zoom applies to every chart, but hides no strike and leaves --screws alone" (seed: u32)
    with scenarios {
  var rng = random.new(seed)
  climb = Route { ..any_route.choose(edit rng, highest: 7), top: 7 }
  zoom = any_route.between(edit rng, 1, 6.99)
  versions = [climb, Change.spacing(2).apply(climb), Change.pull(:top).apply(climb)]
  options = "--spacing 2 --pull top --screws"
  with_tool(() => {
    made = charts(as_file(climb), "{options} --zoom {zoom}")
    expect made.lists() == charts(as_file(climb), options).lists()
    for shown in [made.text, made.picture] {
      expect shown.count("Zoomed in on the first {F64(zoom)} m") == 3
      expect shown.count("7 m with ") == 3 and shown.contains("7 m with 3 screws")
    }

    (summaries, labels) = (made.summaries(), made.labels())
    for i, version in versions {
      struck = plain_falls(version).filter(fall => fall.speed is not none).map(fall => fall.feet)
      higher = struck.filter(feet => feet > zoom)
      length = F64(struck.size - higher.size) / 100.0
      sentence = "A fall strikes something from {length} m of the first {F64(zoom)} m."
      expect summaries[i].has(sentence) and labels[i].has(sentence)
      expect labels[i].any(label => label.contains("Not shown")) == (higher.size > 0)
      if higher.last() is some(highest) {
        more = "another {F64(higher.size) / 100.0} m, as high as {F64(highest)} m"
        expect labels[i].has("Not shown: a fall strikes something from {more}.")
      }
    }

    vocabulary.expect_only_known_words(made)
  })
}

test "the last --zoom counts, and one at or above the top changes nothing" with scenarios {
  climb = "top 4\nscrew 2.5\n"
  with_tool(() => {
    whole = charts(climb, "--pull top")
    for zoom in ["4", "4.01", "100", "1 --zoom 4"] {
      expect charts(climb, "--pull top --zoom {zoom}") == whole
    }

    expect charts(climb, "--zoom 4 --zoom 1") == charts(climb, "--zoom 1")
  })
}

test "a wrong --zoom is refused, with no chart or picture" with scenarios {
  with_tool(() => {
    for zoom in ["0.99", "8.125", "100.01", "0", "-8", "8m", "top", ""] {
      refused = run_command("pillar --svg chart.svg --zoom {zoom}")
      expect refused.exit_code == 2 and refused.stdout.is_empty()
      expect refused.stderr.contains("--zoom")
    }

    expect read_file("chart.svg") is none
  })
}

// ---- --svg ----

test "--svg saves a picture too, or exits with 3 if it can't" with scenarios {
  with_tool(() => {
    expect run_command("pillar --svg chart.svg") == run_command("pillar")
    expect read_file("chart.svg") is some(picture) and picture.contains(">10.4 m/s<")
    expect run_command("pillar --svg missing/chart.svg").exit_code == 3
  })
}

test "an empty file becomes the picture, and the report is the same" with scenarios {
  command = "route.txt --spacing 2.5 --spacing 7"
  with_tool(() => {
    write_file("route.txt", "top 6.00\nledge 2.00\nledge 2.01\n")
    write_file("chart.svg", "")
    expect run_command("{command} --svg chart.svg") == run_command(command)
    expect read_file("chart.svg") is some(picture) and picture.count("</g>") == 3
  })
}

fn refusal_to_overwrite(name: Str) -> CommandResult {
  stderr = "falls: --svg would overwrite \"{name}\", which doesn't begin with <svg\n"
  CommandResult { exit_code: 3, stderr }
}

test "--svg replaces a file only if it's empty or begins as a picture does" (rest: List<u8>)
    with scenarios {
  start = each("", "<", "<sv", "<svg", "<SVG", " <svg", "\u{feff}<svg", "<?xml?><svg", "top 1\n")
  with_tool(() => {
    for contents in [concat([start]), concat([start, rest])] {
      write_file("other", contents)
      report = run_command("- --svg other", input: "top 0.01")
      if contents.is_empty() or contents.starts_with("<svg") {
        expect report.exit_code == 0
        expect read_file("other") is some(picture) and picture.ends_with("</svg>\n")
      } else {
        expect read_file_bytes("other") == contents
        expect report == refusal_to_overwrite("other")
      }
    }
  })
}

test "what's in a file is all that --svg goes by, whether or not it's also the input" (seed: u32)
    with scenarios {
  var rng = random.new(seed)
  contents = as_file(any_route.choose(edit rng, highest: 1))
  another = "top 1.5\nscrew 1.2\n"
  (source, input) = each(
    ("climb", contents),
    ("./climb", contents),
    ("another", ""),
    ("-", contents),
    ("-", "{contents}# A line that was added on the way in.\n"),
    ("-", another),
  )
  with_tool(() => {
    write_file("climb", contents)
    write_file("another", another)
    for target in ["climb", "./climb"] {
      expect run_command("{source} --svg {target}", input: input) == refusal_to_overwrite(target)
    }

    expect read_file("climb") == contents and read_file("another") == another
  })
}
