// Helpers for putting sentences together.

// Joins names as in "Berta, Pim and the cat".
pub fn listed(names: [Text]) -> Text {
  last = names.last() else return ""
  if names.size == 1 { last } else { "{names[..names.size - 1].join(", ")} and {last}" }
}

expect listed(["a"]) == "a"
expect listed(["a", "b", "c"]) == "a, b and c"
