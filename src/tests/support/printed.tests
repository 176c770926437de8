// Picks out parts of what the commands print.

// A table's rows without its titles, with single spaces between their words.
pub fn rows_of(text: Str) -> List<Text> {
  text.lines()[1..].map(line => line.words().list().join(" "))
}
