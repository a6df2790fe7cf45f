fn problem(text: Str) -> Text {
  _ = parse(text) catch e { return e.message }
  "accepted"
}

test "comments, blank lines and Windows text are read" {
  expect parse("\u{feff}# A pillar\r\n\r\n  screw\t3 # stubby\r\ntop 12.5")
    == Route { top: 12.5, screws: [Screw { height: 3 }] }
}

test "a comment ends at a carriage return" {
  expect parse("top 18 # the pillar\rledge 10\r") == Route { top: 18, ledges: [10] }
}

// Unicode's mandatory line breaks.
const line_ends: List<Text> = [
  "\n",
  "\r\n",
  "\r",
  "\u{b}",
  "\u{c}",
  "\u{85}",
  "\u{2028}",
  "\u{2029}",
]

test "every line is read and counted, however it ends" (lines: [(u8, Bool); 8]) {
  var text = "top 9\n"
  for i, (end, has_comment) in lines {
    comment = if has_comment { " # icy" } else { "" }
    text.add("ledge {i + 1}{comment}{line_ends[Int(end) % line_ends.size]}")
  }

  expect parse(text) == Route { top: 9, ledges: [1, 2, 3, 4, 5, 6, 7, 8] }
  expect problem("{text}top 9") == "line 10: top was already given"
}

test "a route that's written out reads back the same" (
  team: Team,
  screw: Screw,
  ledge: route.Height,
) {
  side = if screw.offset < 0 { "left" } else { "right" }
  text = """
    top 100
    screw {screw.height} {side} {screw.offset.abs()}
    ledge {ledge}
    climber {team.climber}
    belayer {team.belayer}
    stretch {team.stretch}
    slack {team.slack}
    friction {team.friction}
    """
  expect parse(text) == Route { top: 100, screws: [screw], ledges: [ledge], team }
}

test "a value that's malformed or out of range is refused, with its line" {
  line = each(
    "top",
    "top 0",
    "top 100.01",
    "top 5 6",
    "top 5m",
    "top 1.234",
    "top nan",
    "top 99999999999999999999",
    "screw",
    "screw 0.99",
    "screw 3 left",
    "screw 3 up 1",
    "screw 3 left -1",
    "screw 3 right 2.01",
    "screw 3 left 1 1",
    "ledge 0",
    "climber 19",
    "belayer 201",
    "stretch 0",
    "slack -0.01",
    "friction 0.51",
  )
  expect problem("\n{line}").starts_with("line 2: {line.cut(' ').0} takes ")
}

test "a route that contradicts itself is refused" {
  expect problem("") == "the route needs a height, such as: top 15"
  expect problem("bolt 3").starts_with("line 1: expected one of top, screw, ledge")
  expect problem("top 5\ntop 6") == "line 2: top was already given"
  expect problem("screw 3\nscrew 3.0 left 1") == "line 2: a screw at 3.00 m was already given"
  expect problem("ledge 3\nledge 3") == "line 2: a ledge at 3.00 m was already given"
  expect problem("top 5\nscrew 5.01") == "the screw at 5.01 m is above the top"
  expect problem("ledge 6\ntop 5") == "the ledge at 6.00 m is above the top"
  expect problem("top 5\nscrew 5\nledge 5") == "accepted"
}
