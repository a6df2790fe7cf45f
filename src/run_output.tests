// The text and the picture from one run of the command, and how tests cut them up.

pub data Charts { text: Text, picture: Text }

// Each chart's rows in the text, from the top down.
pub fn Charts.tables(self) -> List<List<Text>> {
  @text.split_text("   (m)\n")
    .list()[1..]
    .map(rest => { rest.cut_text("ground ===").0.lines().map(row => Text(row)) })
}

// Each chart's title and sentences, from the text's summary.
pub fn Charts.summaries(self) -> List<List<Text>> {
  (_, some(rest)) = @text.cut_text("Summary\n=======\n") else panic("there's a summary")
  var summaries = List<List<Text>>()
  for line in rest.cut_text("\n\n").0.lines() {
    if not line.starts_with("  ") { summaries.push([]) }
    summaries[summaries.size - 1].push(line.trim_prefix("  "))
  }

  summaries
}

// The text's lines that contain any of these.
pub fn Charts.lines_with(self, marks: [Text]) -> List<Text> {
  @text.lines().filter(line => marks.any(mark => line.contains(mark))).map(line => Text(line))
}

// Every chart's lists of strikes, and the lines of --screws.
pub fn Charts.lists(self) -> List<Text> {
  @lines_with(["Falls that strike", ", at up to ", "none in this model", "new strikes on"])
}

// Each chart's labels in the picture, in the order that they're drawn.
pub fn Charts.labels(self) -> List<List<Text>> {
  sections = @picture.split_text("</g>").list()
  sections[..sections.size - 1].map(section => labels_in(section))
}

pub fn labels_in(svg: Str) -> List<Text> {
  svg.split_text("</text>").map(part => Text(part.cut_last('>').1 else ""))
}
