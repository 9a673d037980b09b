// Helpers for putting sentences together.

// A longer line is wrapped as prose when it's printed, which squeezes out any spacing.
pub const columns = 76

// Follows a heading with items and commas. One that doesn't fit goes whole onto the next line,
// under the first.
pub fn row(heading: Str, items: [Text]) -> Text {
  var lines = List<Text>(), line = "{heading}"
  for at, item in items {
    cell = if at + 1 < items.size { "{item}," } else { item }
    if at > 0 and line.char_count() + 1 + cell.char_count() > columns {
      lines.push(line)
      line = " ".repeat(heading.char_count())
    }

    line += " {cell}"
  }

  (lines + [line]).join("\n")
}

// Joins names as in "Berta, Pim and the cat".
pub fn listed(names: [Text]) -> Text {
  last = names.last() else return ""
  if names.size == 1 { last } else { "{names[..names.size - 1].join(", ")} and {last}" }
}

expect listed(["a"]) == "a"
expect listed(["a", "b", "c"]) == "a, b and c"

// Gives a sentence its capital letter.
pub fn sentence(text: Str) -> Text { "{text[..1].upper_ascii()}{text[1..]}" }

// The verb that goes with a list of this many names.
pub fn is_or_are(count: Int) -> Str {
  if count == 1 { "is" } else { "are" }
}
