// Picks out parts of what the commands print.

// A table's rows without its titles, with single spaces between their words.
pub fn rows_of(text: Str) -> List<Text> {
  text.lines()[1..].map(line => line.words().list().join(" "))
}

// The rest of a report, from its first episode's contributors on.
pub fn verdicts_in(report: Str) -> Text {
  report.cut_text("Likely contributors\n").1 else panic("it has an episode")
}
