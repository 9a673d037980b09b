test parse {
  "look"                    => :look
  "  Go to the PUMP!"       => :go(:pump)
  "walk down to the school" => :go(:wall)
  "goat lane"               => :go(:goat_lane)
  "down"                    => :go(:bench)
  "climb up"                => :go(:ridge)
  "w"                       => :step(:west)
  "z"                       => :wait(:a_while)
  "wait 20 minutes"         => :wait(:minutes(20))
  "wait 2 hours"            => :wait(:minutes(120))
  "wait half an hour"       => :wait(:minutes(30))
  "wait until 1:30"         => :wait(:until(810))
  "wait for the sun"        => :wait(:for_sun)
  "aim at the pump"         => :aim(none, :pump)
  "aim noon mirror at sill" => :aim(some(:noon), :sill)
  "turn the crank west"     => :nudge(none, :west)
  "hold the light an hour"  => :hold(:minutes(60))
}

test "a line that means nothing is refused" {
  expect parse(each("xyzzy", "go", "go sideways", "?!", "øl")) fails Refusal { .. }
}

test "a wait has to be one that the clock can keep" {
  wait = each("0", "25 hours", "99999999999999999999", "until", "until 25:00", "9:75")
  expect parse("wait {wait}") fails Refusal { .. }
}
