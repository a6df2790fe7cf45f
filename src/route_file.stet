// Reads a route file, which has a line such as "screw 4.5 left 0.3" for each fact.
must only panic explicitly

import ./route { Amount, Meters, Route, Screw, Team }

// What a line can begin with, and what has to follow.
table Keyword | expected: Str {
  top         | "a height from 0.01 to 100 meters"
  screw       | "a height from 1 to 100 meters, and then perhaps left or right and 0 to 2 meters"
  ledge       | "a height from 0.01 to 100 meters"
  climber     | "a weight from 20 to 200 kilograms"
  belayer     | "a weight from 20 to 200 kilograms"
  stretch     | "a dynamic elongation from 5 to 50 percent"
  slack       | "a length from 0 to 10 meters"
  friction    | "a coefficient from 0 to 0.5"
}

pub data InvalidRoute { message: Text }

// What the lines so far have said.
type Draft {
  top: route.Height? = none,
  screws: List<Screw> = [],
  ledges: List<route.Height> = [],
  team: Team = Team {},
  given: Set<Text> = Set(),
}

fn parse_number<D: Decimal>(words: [Str]) -> D? {
  [word] = words else return none
  D.read(word)
}

fn parse_screw(words: [Str]) -> Screw? {
  height = try route.ScrewHeight.of(try parse_number<Meters>(words.first_items(1)))
  side = words.get(1) else return Screw { height }
  distance = try parse_number<Meters>(words[2..])
  if not 0 <= distance <= 2 { return none }

  match side {
    "left" => Screw { height, offset: -distance }
    "right" => Screw { height, offset: distance }
    else => none
  }
}

// Records one line, and returns a name for what it gave. Returns none if the words don't suit the
// keyword.
fn Draft.record(edit self, keyword: Keyword, words: [Str]) -> Text? {
  meters = parse_number<Meters>(words)
  amount = parse_number<Amount>(words)
  match keyword {
    :screw => {
      screw = try parse_screw(words)
      @screws.push(screw)
      return "a screw at {screw.height} m"
    }
    :ledge => {
      ledge = try route.Height.of(try meters)
      @ledges.push(ledge)
      return "a ledge at {ledge} m"
    }
    :top => @top = try route.Height.of(try meters)
    :climber => @team.climber = try route.Kilograms.of(try amount)
    :belayer => @team.belayer = try route.Kilograms.of(try amount)
    :stretch => @team.stretch = try route.StretchPercent.of(try amount)
    :slack => @team.slack = try route.Slack.of(try meters)
    :friction => @team.friction = try route.Friction.of(try amount)
  }

  keyword.name
}

fn Draft.add_line(edit self, line: Str) {
  (content, _comment) = line.cut('#')
  words = content.words().list()
  first = words.first() else return
  keyword = Keyword.from_name(first) else {
    names = Keyword.all.map(known => known.name).join(", ")
    fail InvalidRoute { message: "expected one of {names}" }
  }

  fact = @record(keyword, words[1..]) else fail InvalidRoute {
    message: "{keyword.name} takes {keyword.expected} (a bare number, up to 2 decimals)",
  }

  if @given.has(fact) { fail InvalidRoute { message: "{fact} was already given" } }
  @given.add(fact)
}

// Splits wherever an editor may show a new line, or a comment would hide the facts after it.
fn split_lines(text: Str) -> List<Text> {
  var unified = text.replace("\r\n", "\n")
  for line_end in ["\r", "\u{b}", "\u{c}", "\u{85}", "\u{2028}", "\u{2029}"] {
    unified = unified.replace(line_end, "\n")
  }

  unified.lines().map(line => copy line)
}

pub fn parse(text: Str) -> Route {
  var draft = Draft {}
  for index, line in split_lines(text.trim_prefix("\u{feff}")) {
    draft.add_line(line) catch e {
      fail InvalidRoute { message: "line {index + 1}: {e.message}" }
    }
  }

  top = draft.top else fail InvalidRoute { message: "the route needs a height, such as: top 15" }
  if draft.screws.first_where(screw => screw.height > top) is some(screw) {
    fail InvalidRoute { message: "the screw at {screw.height} m is above the top" }
  }

  if draft.ledges.first_where(ledge => ledge > top) is some(ledge) {
    fail InvalidRoute { message: "the ledge at {ledge} m is above the top" }
  }

  Route { top, screws: draft.screws, ledges: draft.ledges, team: draft.team }
}
