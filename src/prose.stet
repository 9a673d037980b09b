// Helpers for putting sentences together.

// Joins names as in "Berta, Pim and the cat".
pub fn listed(names: [Text]) -> Text {
  last = names.last() else return ""
  if names.size == 1 { last } else { "{names[..names.size - 1].join(", ")} and {last}" }
}

expect listed(["a"]) == "a"
expect listed(["a", "b", "c"]) == "a, b and c"

// Gives a sentence its capital letter.
pub fn sentence(text: Str) -> Text { "{text[..1].upper_ascii()}{text[1..]}" }

// The verb that goes with a list of this many names.
pub fn is_or_are(count: Int) -> Str {
  if count == 1 { "is" } else { "are" }
}
