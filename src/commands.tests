fn on_ridge(line: Str) -> Command { parse(line, :ridge) }

test on_ridge {
  "look"                    => :look
  "  Go to the PUMP!"       => :go(:pump)
  "walk down to the school" => :go(:wall)
  "goat lane"               => :go(:goat_lane)
  "down"                    => :go(:bench)
  "climb up"                => :go(:ridge)
  "w"                       => :step(:west)
  "z"                       => :wait(:a_while)
  "wait 20 minutes"         => :wait(:minutes(20))
  "wait 2 hours"            => :wait(:minutes(120))
  "wait half an hour"       => :wait(:minutes(30))
  "wait until 1:30"         => :wait(:until(810))
  "wait until noon"         => :wait(:until(720))
  "wait 11:30"              => :wait(:until(690))
  "wait for the sun"        => :wait(:for_sun)
  "aim at the pump"         => :aim(none, :pump)
  "aim noon mirror at sill" => :aim(some(:noon), :sill)
  "turn the crank west"     => :nudge(none, :west)
  "hold the light an hour"  => :hold(none, :minutes(60))
  "hold it on the pump"     => :hold(some(:pump), :a_while)
  "I want to go south"      => :step(:south)
  "look at the mirrors"     => :timetable
}

test "a line that means nothing is refused" {
  expect on_ridge(each("xyzzy", "go", "go sideways", "?!", "øl")) fails Refusal { .. }
}

test "a wait has to be one that the clock can keep" {
  wait = each("0", "25 hours", "99999999999999999999", "until", "until 25:00", "9:75")
  expect on_ridge("wait {wait}") fails Refusal { .. }
}

fn at_pump(line: Str) -> Command { parse(line, :pump) }

test at_pump {
  "set pan south"                          => :set(:made_of(:copper), :south)
  "turn the mirror east"                   => :set(:made_of(:glass), :east)
  "aim Hedda's mirror at the yard"         => :set(:just(:oak_mirror), :south)
  "turn it west"                           => :set(:whichever, :west)
  "crank west"                             => :nudge(none, :west)
  "ask hedda to hold the pump"             => :ask(:hedda, none, :pump)
  "Orm, keep the noon mirror on the steps" => :ask(:orm, some(:noon), :steps)
  "tell berta to stop"                     => :release(:berta)
  "ask berta about the dough"              => :talk(some(:berta))
  "set Berta’s pan east"                   => :set(:just(:milk_pan), :east)
  "sit in the sun"                         => :wait(:a_while)
  "sit on the bench"                       => :go(:bench)
  "i"                                      => :inventory
  "pick up the pan"                        => :pick_up
}
