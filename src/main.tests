// These tests run the real main on a simulated machine.
import server/scenarios { CommandResult, read_file, run_command }

const pillar: Str = embed "../routes/pillar.txt"

fn with_tool(scene: fn()) {
  scenarios.run(main, autostart: false, files: [("pillar", pillar)], scene)
}

test "a route is read from a file or from standard input" with scenarios {
  with_tool(() => {
    report = run_command("pillar")
    expect report.exit_code == 0
    expect report.stdout.contains("0.01 to 1.99 m: the ground, at up to 6.2 m/s")
    expect run_command("-", input: pillar) == report
  })
}

test "each kind of mistake has its message and exit code" with scenarios {
  with_tool(() => {
    expect run_command("-", input: "top 5\ntop 6")
      == CommandResult { exit_code: 1, stderr: "falls: line 2: top was already given\n" }
    expect run_command("x")
      == CommandResult { exit_code: 2, stderr: "falls: \"x\": no such file or folder\n" }
    expect run_command("").exit_code == 2
  })
}

test "each option adds a version of the route to compare" with scenarios {
  with_tool(() => {
    report = run_command("pillar --spacing 2 --slack 0 --slack 1.5 --stretch 10").stdout
    (_, some(comparison)) = report.cut_text("Summary\n") else panic("there's a summary")
    expect comparison.lines().filter(line => line.starts_with("With")) == [
      "With a screw every 2 m",
      "With 0 m of slack",
      "With 1.5 m of slack",
      "With 10% rope stretch",
    ]
    expect report.contains("18 m with 9 screws and 1 ledge, climber 80 kg, belayer 70 kg")
    expect report.contains("Rope stretch 32%, slack 1.5 m")
    expect report.contains("Rope stretch 10%, slack 0.5 m")
  })
}

test "an option that's out of range is refused" with scenarios {
  with_tool(() => {
    for option in ["--spacing 0", "--slack 11", "--stretch 4", "--slack lots"] {
      refused = run_command("pillar {option}")
      expect refused.exit_code == 2 and refused.stdout.is_empty()
    }
  })
}

test "--svg saves a picture too, but never over the route" with scenarios {
  with_tool(() => {
    expect run_command("pillar --svg chart.svg") == run_command("pillar")
    expect read_file("chart.svg") is some(picture) and picture.contains(">10.4 m/s<")
    expect run_command("pillar --svg missing/chart.svg").exit_code == 3
    expect run_command("pillar --svg ./pillar")
      == CommandResult { exit_code: 3, stderr: "falls: --svg would overwrite the route\n" }
    expect read_file("pillar") == pillar
  })
}

const not_letters = ascii_set_where(c => c is not 'a'..='z')

const approvals: List<Text> = [
  "safe", "secure", "solid", "bomber", "sound", "strong", "good", "fine", "ok", "hold", "held",
  "trust", "protected", "adequate", "pass",
]

test "no chart vouches for a screw or the ice, even if the route file does" (
  height: u8,
  gap: what_if.Spacing,
  has_ledge: Bool,
) with scenarios {
  ledge = if has_ledge { "ledge 2.5" } else { "" }
  input = "# Safe\ntop {3 + height % 20}\nscrew 3 # bomber, and the ice will hold\n{ledge}"
  with_tool(() => {
    report = run_command("- --spacing {gap} --slack 0 --stretch 5 --svg chart.svg", input: input)
    picture = read_file("chart.svg") else panic("the picture was saved")
    for chart in [report.stdout, picture] {
      expect chart.contains("knows nothing about the ice. Any screw can pull out")
      lower = chart.lower_ascii()
      for word in lower.split_in(not_letters) {
        expect not approvals.any(approval => word.starts_with(approval))
      }
    }
  })
}
