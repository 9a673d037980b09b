test parse {
  "look"                    => :look
  "  Go to the PUMP!"       => :go(:pump)
  "walk down to the school" => :go(:wall)
  "goat lane"               => :go(:goat_lane)
  "down"                    => :go(:bench)
  "climb up"                => :go(:ridge)
  "w"                       => :step(:west)
}

test "a line that means nothing is refused" {
  expect parse(each("xyzzy", "go", "go sideways", "?!", "øl")) fails Refusal { .. }
}
