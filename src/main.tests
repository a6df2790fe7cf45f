// These tests run the real main on a simulated machine.
import server/scenarios { CommandResult, run_command }

const pillar: Str = embed "../routes/pillar.txt"

fn with_tool(scene: fn()) {
  scenarios.run(main, autostart: false, files: [("pillar", pillar)], scene)
}

test "a route is read from a file or from standard input" with scenarios {
  with_tool(() => {
    report = run_command("pillar")
    expect report.exit_code == 0
    expect report.stdout.contains("0.01 to 1.99 m: the ground, at up to 6.2 m/s")
    expect run_command("-", input: pillar) == report
  })
}

test "each kind of mistake has its message and exit code" with scenarios {
  with_tool(() => {
    expect run_command("-", input: "top 5\ntop 6")
      == CommandResult { exit_code: 1, stderr: "falls: line 2: top was already given\n" }
    expect run_command("x")
      == CommandResult { exit_code: 2, stderr: "falls: \"x\": no such file or folder\n" }
    expect run_command("").exit_code == 2
  })
}
