import ./hours

fn on_ridge(line: Str) -> Command { parse(line, :ridge) }

fn at_pump(line: Str) -> Command { parse(line, :pump) }

// The command that a line is read as, or why it's refused.
fn reading(line: Str, you: Place) -> Text {
  "{parse(line, you)}" catch e { e.reason }
}

test on_ridge {
  "look"                    => :look
  "  Go to the PUMP!"       => :go(:pump)
  "walk down to the school" => :go(:wall)
  "goat lane"               => :go(:goat_lane)
  "down"                    => :go(:bench)
  "climb up"                => :go(:ridge)
  "w"                       => :step(:west)
  "z"                       => :wait(:a_while)
  "wait 20 minutes"         => :wait(:minutes(20))
  "wait 2 hours"            => :wait(:minutes(120))
  "wait half an hour"       => :wait(:minutes(30))
  "wait until 1:30"         => :wait(:until(810))
  "wait until noon"         => :wait(:until(720))
  "wait 11:30"              => :wait(:until(690))
  "wait for the sun"        => :wait(:for_sun)
  "aim at the pump"         => :aim(none, :pump)
  "aim noon mirror at sill" => :aim(some(:noon), :sill)
  "turn the crank west"     => :nudge(none, :west)
  "hold the light an hour"  => :hold(none, none, :minutes(60))
  "hold it on the pump"     => :hold(none, some(:pump), :a_while)
  "I want to go south"      => :step(:south)
  "look at the mirrors"     => :timetable
}

test "a line that means nothing is refused" {
  expect on_ridge(each("xyzzy", "go", "go sideways", "?!", "øl")) fails Refusal { .. }
}

test "a wait has to be one that the clock can keep" {
  wait = each("0", "25 hours", "99999999999999999999", "until", "until 25:00", "9:75")
  expect on_ridge("wait {wait}") fails Refusal { .. }
}

test at_pump {
  "set pan south"                          => :set(:made_of(:copper), :here_or_sledge, :south)
  "turn the mirror east"                   => :set(:made_of(:glass), :here_or_sledge, :east)
  "aim Hedda's mirror at the yard"         => :set(:just(:oak_mirror), :here_or_sledge, :south)
  "turn it west"                           => :set(:whichever, :here_or_sledge, :west)
  "crank west"                             => :nudge(none, :west)
  "ask hedda to hold the pump"             => :ask(:hedda, none, :pump)
  "Orm, keep the noon mirror on the steps" => :ask(:orm, some(:noon), :steps)
  "tell berta to stop"                     => :release(:berta, none)
  "ask berta about the dough"              => :talk(some(:berta))
  "set Berta’s pan east"                   => :set(:just(:milk_pan), :here_or_sledge, :east)
  "sit in the sun"                         => :wait(:a_while)
  "sit on the bench"                       => :go(:bench)
  "i"                                      => :inventory
  "pick up the pan"                        => :pick_up(:made_of(:copper))
}

// What a line that follows WAIT or HOLD means, which is the same for both.
fn wait_in(line: Str) -> Wait {
  match on_ridge(line) {
    :wait(wait) | :hold(_, _, wait) => wait
    else => panic("it's neither WAIT nor HOLD")
  }
}

const waiting_orders: List<Text> = ["wait", "stay here", "hold", "hold the light on the pump"]

// The ways to write a number. Words only go up to sixty.
fn spellings(number: Int) -> List<Text> {
  small = """
    one two three four five six seven eight nine ten eleven twelve thirteen fourteen fifteen
    sixteen seventeen eighteen nineteen
    """.words()
    .list()

  if not 1 <= number <= 60 { return ["{number}"] }
  if number < 20 { return ["{number}", small[number - 1]] }
  tens = ["twenty", "thirty", "forty", "fifty", "sixty"][number / 10 - 2]
  if number % 10 == 0 { return ["{number}", tens] }
  ["{number}", "{tens}-{small[number % 10 - 1]}", "{tens} {small[number % 10 - 1]}"]
}

test "every length is read as it's written, or refused if it's over a day" {
  order = each(waiting_orders)
  for count in 1..=1441 {
    for number in spellings(count) {
      for (unit, size) in [("", 1), (" minutes", 1), (" min.", 1), (" hours", 60), (" hrs", 60)] {
        line = "{order} for {number}{unit}"
        if count * size <= 1440 {
          expect (line, wait_in(line)) == (line, :minutes(count * size))
        } else {
          expect wait_in(line) fails Refusal { .. }
        }
      }
    }
  }
}

test "every time of day is read as it's written" {
  order = each(waiting_orders)
  for time in 0..hours.whole_day by 15 {
    hour = time / 60
    minutes = (time % 60).zero_pad(2)
    on_dial = if hour % 12 == 0 { 12 } else { hour % 12 }
    half = if hour < 12 { "a" } else { "p" }
    var written = List<Text>()
    for clock in clock_spellings(on_dial, minutes) {
      for mark in [" {half}m", "{half}m", " {half}.m.", "{half.upper_ascii()}.M."] {
        written.push("{clock}{mark}")
      }
    }

    if not 1 <= hour <= 7 { written.append(clock_spellings(hour, minutes)) }
    if 13 <= hour <= 19 { written.append(clock_spellings(on_dial, minutes)) }
    for text in written {
      expect (text, wait_in("{order} until {text}")) == (text, :until(time))
    }
  }
}

fn clock_spellings(hour: Int, minutes: Str) -> List<Text> {
  exact: List<Text> = ["{hour}:{minutes}", "{hour}.{minutes}"]
  if minutes == "00" { exact + spellings(hour) } else { exact }
}

test "a length that isn't a whole number of minutes or hours is refused, and not guessed at" {
  reason = "You can wait from a minute to a day. Try WAIT 20."
  shapes = """
    -N;- N;−N;minus N minutes;-N hours;N day;N days;N weeks;N seconds;N.5;N.5 hours;N,5 hours
    N.25 hours;N/2 hours;N 1/2 hours;N½ hours;N and a half hours;N hours and a half
    N hours 30;an hour and N minutes;N hundred minutes;sixty-N minutes;ninety-N
    """

  others = """
    .5 hours;½ hour;a day;half a day;half a minute;an hour and a half;a quarter of an hour
    zero minutes;ninety minutes
    """

  for order in waiting_orders {
    for shape in "{shapes}\n{others}".split_in(ascii_set(";\n")) {
      for number in ["1", "2", "one", "five"] {
        line = "{order} {shape.replace("N", number)}"
        expect (line, reading(line, :ridge)) == (line, reason)
      }
    }
  }
}

const until_when = "Until when? Try WAIT UNTIL 13:00."

test "a time that can't be read is refused, and not guessed at" {
  for time in ["13 am", "0 pm", "11.5", "11.75", "11 30", "half past eleven", "ten to two", "-5"] {
    expect (time, reading("wait until {time}", :ridge)) == (time, until_when)
  }
}

test wait_in {
  "wait an hour"             => :minutes(60)
  "hold for half an hour"    => :minutes(30)
  "wait a half-hour"         => :minutes(30)
  "wait... 10."              => :minutes(10)
  "wait - just 10-minutes"   => :minutes(10)
  "wait a second"            => :a_while
  "wait 11.30"               => :until(690)
  "wait for 8 pm"            => :until(1200)
  "wait until 13:00 pm"      => :until(780)
  "wait until 8 o'clock pm"  => :until(1200)
  "wait until 12 noon"       => :until(720)
  "hold until noon"          => :until(720)
  "wait until 8, I am tired" => :until(480)
}

test "a time is never read from a length, or from part of a longer time" {
  order = each(waiting_orders)
  shapes = """
    N until they come;N minutes until they come;until N minutes have passed;until N hours from now
    an hour until N;until N to noon;until N past noon;until N minutes before noon
    until an hour after N;until N or noon
    """

  for shape in shapes.split_in(ascii_set(";\n")) {
    for number in spellings(2) + spellings(10) + spellings(20) {
      line = "{order} {shape.replace("N", number)}"
      expect (line, reading(line, :ridge)) == (line, until_when)
    }
  }
}

test "a time is in the part of the day that's named, or is refused" {
  parts: List<(Text, Int, Int)> = [
    ("in the morning", 0, 12),
    ("tomorrow morning", 0, 12),
    ("this afternoon", 12, 24),
    ("in the evening", 16, 24),
    ("tonight", 16, 24),
    ("at night", 16, 24),
  ]

  for (part, first, end) in parts {
    for on_dial in 1..=12 {
      hour = [on_dial % 12, on_dial % 12 + 12].first_where(each => first <= each < end)
      for link in ["until", "for"] {
        for clock in ["{on_dial}", "{on_dial}:00", "{on_dial} o'clock"] {
          line = "wait {link} {clock} {part}"
          if hour is some(meant) {
            expect (line, wait_in(line)) == (line, :until(meant * 60))
          } else {
            expect wait_in(line) fails Refusal { .. }
          }
        }
      }
    }
  }
}

test "a time without UNTIL is still a time, and a mirror's name is none" {
  for (line, hour) in [
    ("wait noon", 12),
    ("wait for 12 noon", 12),
    ("wait for 2 o'clock", 14),
    ("wait until 11 for the noon mirror", 11),
    ("wait until 11 for the afternoon mirror", 11),
    ("wait until 11 for the afternoon turn", 11),
    ("wait until 2 and enjoy the morning", 14),
    ("wait until 8 am in the morning", 8),
  ] {
    expect (line, wait_in(line)) == (line, :until(hour * 60))
  }

  expect wait_in("wait 20 minutes for the noon mirror") == :minutes(20)
  expect wait_in("wait 10 for the afternoon") == :minutes(10)
  expect wait_in("wait for the noon turn") == :a_while
  expect wait_in("wait 20 minutes this morning") == :minutes(20)
}

test "a length that's vague, or in a unit that isn't kept, is refused" {
  length = each("a few hours", "a couple of hrs", "for hours", "30 sec", "2 nights")
  expect wait_in("{each(waiting_orders)} {length}") fails Refusal { .. }
}

test "the sun is waited for by any name, unless it's what you wait in" {
  sun = each("sun", "light", "patch", "sunlight", "sunshine", "beam", "patch of sun", "warm sun")
  for aside in ["", "in the shade", "in silence", "in the hut", "to come in", "in a while"] {
    for line in ["wait {aside} for the {sun}", "wait for the {sun} {aside}"] {
      expect (line, wait_in(line)) == (line, :for_sun)
    }

    for line in ["wait {aside} in the {sun}", "wait in the {sun} {aside}", "hold the {sun}"] {
      expect (line, wait_in(line)) == (line, :a_while)
    }
  }
}

test "SLEEP is refused with a length or a time, whether or not WAIT could read it" {
  shapes = """
    N;N minutes;for N hours;N days;N.5 hours;-N;until N;till N pm;Npm;at N o'clock;until N:30
    until N in the morning;N hours until morning;a minute;half an hour;a few mins;all day;a week
    a second;a moment;for a while;a bit;until noon;to midday;until midnight;this afternoon
    till evening;until tonight;until dusk;until tomorrow night;until the dough rises
    """

  for shape in shapes.split_in(ascii_set(";\n")) {
    for number in spellings(1) + spellings(8) + spellings(25) {
      line = "sleep {shape.replace("N", number)}"
      expect (line, reading(line, :ridge)) == (line, "SLEEP lasts until morning. Try WAIT 20.")
    }
  }
}

test "SLEEP with no end but the morning still sleeps" {
  rest = each(
    "",
    "in the hut",
    "tonight",
    "for the night",
    "until morning",
    "till the morning",
    "all night until morning",
    "until tomorrow",
    "until tomorrow morning",
    "until dawn",
  )
  expect on_ridge("sleep {rest}") == :sleep
}

test "a minute is read as 1 minute is, wherever it stands" {
  order = each(waiting_orders)
  readable: List<Text> = ["L", "for L", "just L please", "L more"]
  for shape in readable + ["L or 10", "10 and L", "L until noon"] {
    for unit in ["minute", "min"] {
      line = "{order} {shape.replace("L", "a {unit}")}"
      plain = "{order} {shape.replace("L", "1 {unit}")}"
      expect (line, reading(line, :ridge)) == (line, reading(plain, :ridge))
      if readable.has(shape) {
        expect wait_in(line) == :minutes(1)
      } else {
        expect wait_in(line) fails Refusal { .. }
      }
    }
  }
}

test "a minute or an hour with no number is one" {
  order = each(waiting_orders)
  (unit, size) = each(("minute", 1), ("min", 1), ("hour", 60))
  for words in ["a", "an", "another", "for just a", ""] {
    expect (words, wait_in("{order} {words} {unit}")) == (words, :minutes(size))
  }
}

test "each name for the churchyard is read as CHURCHYARD is, in any command, anywhere" {
  name = each("grave yard", "church yard", "chapel yard", "Grave-Yard", "graveyard")
  shapes = """
    P;run to the P;go to the P;go from the old P to the pump;look at the P;wait in the P
    sit in the P;aim at the P;hold the P;ask Orm to hold the P;set the pan toward the P
    set the pan in the P west;take the pan from the P
    """

  for you in Place.all {
    for shape in shapes.split_in(ascii_set(";\n")) {
      line = shape.replace("P", name)
      expect (line, reading(line, you)) == (line, reading(shape.replace("P", "churchyard"), you))
    }
  }
}

test "each name for what's turned on the ridge is read as CRANK is, anywhere" {
  name = each("cranks", "the cranks", "the ridge mirror", "the ridge mirrors", "the ridge crank")
  shapes = """
    aim T at the pump;point T behind the bench;aim at the sill with T;turn T west;aim T at Berta
    aim T at the yard;hold T;hold T on the wall for 10 minutes;ask Orm to hold T on the pump;take T
    """

  for you in Place.all {
    for shape in shapes.split_in(ascii_set(";\n")) {
      line = shape.replace("T", name)
      expect (line, reading(line, you)) == (line, reading(shape.replace("T", "the crank"), you))
    }
  }
}

test "the cranks are still a place to go to, or to face" {
  expect parse("go to the cranks", :bench) == :go(:ridge)
  expect parse("set the pan toward the cranks", :bench)
    == :set(:made_of(:copper), :here_or_sledge, :north)
  expect reading("aim at the cranks", :ridge) == "The ridge mirrors can only reach the square."
}

test "whose a place is makes no difference to what's aimed at it, anywhere" {
  shape = each("aim at P", "aim noon behind P", "turn it toward P", "set the pan toward P")
  for one in Person.all {
    for other in Person.all {
      for owners in ["A's", "old A's", "A and B's", "A's and B's", "A & B's", "A, Orm and B's"] {
        whose = owners.replace("B", other.label.lower_ascii()).replace("A", one.label.lower_ascii())
        line = shape.replace("P", "{whose} bench")
        for you in [Place.ridge, Place.pump] {
          expect (line, reading(line, you)) == (line, reading(shape.replace("P", "the bench"), you))
        }
      }
    }
  }
}

test "a line that begins with WHERE or FIND asks after the first person named, and nothing else" {
  opening = each("where is", "Where's", "WHERE’S", "where", "find", "... where on earth is")
  shapes = """
    P;P?;P and Orm;old P's pan;P at the pump;the wall, north of P;it that P will go
    P and ask her to hold the pump;P, stop;P until noon;the map or P;P, or I quit
    """

  names: List<(Text, Person)> = [("the baker", :berta), ("the keeper", :signe)]
  for (name, person) in names + Person.all.map(person => ("{person.label}", person)) {
    for shape in shapes.split_in(ascii_set(";\n")) {
      line = "{opening} {shape.replace("P", name)}"
      expect (line, at_pump(line)) == (line, :locate(person))
    }
  }

  for rest in ["", "the pump", "north", "breta", "the map", "to go down", "to aim at the sill"] {
    expect reading("{opening} {rest}", :ridge) == "Name somebody, as in WHERE IS BERTA."
  }
}

test "WHERE and FIND mean nothing later in a line" {
  expect at_pump("ask Jorun where Berta is") == :talk(some(:jorun))
  expect at_pump("go to the sill and find Berta") == :go(:sill)
  expect reading("please find Berta", :pump).ends_with("Try HELP.")
  expect reading("aim at the sill where the dough is", :ridge).ends_with("the word \"where\".")
}

test "GO is after a person only if it names no place or direction" {
  for (line, command) in [
    ("go to Berta", Command.go_to_person(:berta)),
    ("visit the sexton", :go_to_person(:orm)),
    ("walk quickly to the cat", :go_to_person(:cat)),
    ("go and find Pim and Jorun", :go_to_person(:pim)),
    ("go from the pump to Berta", :go_to_person(:berta)),
    ("go from the baker to Orm", :go_to_person(:orm)),
    ("go to Signe", :go(:bedroom)),
    ("go to the old keeper and Berta", :go(:bedroom)),
    ("go to Berta at the wall", :go(:wall)),
    ("go to Orm's steps", :go(:steps)),
    ("go west to Berta", :step(:west)),
    ("go up to Berta", :go(:ridge)),
    ("go down to Berta", :go(:bench)),
  ] {
    expect (line, at_pump(line)) == (line, command)
  }

  for line in ["go to nobody", "go to breta", "Berta, go home", "walk away from the cat"] {
    expect (line, reading(line, :pump)) == (line, "Go where? Name a place or a direction.")
  }

  for line in ["Berta", "run to Berta"] { expect reading(line, :pump).ends_with("Try HELP.") }
}

test "VILLAGE adds nothing to another place's name, in any command, anywhere" {
  set_time_limit(120s)
  shapes = """
    P;run to the P;go to the P;go from the P to the pump;look at the P;wait at the P;sit by the P
    aim at the P;aim behind the P;turn it from the P to the sill;hold the P;ask Orm to hold the P
    ask Orm to hold Berta's P;set the pan toward the P;set the pan in the P west;take the P pan
    take the pan from the P
    """

  others: List<Text> = ["bakery", "school", "church", "hut", "jam jar", "grave yard", "church yard"]
  names = Place.all
    .flat_map(place => [place.name, place.label.trim_prefix("the ")])
    .filter(name => not name.contains("_"))
    .map(name => "{name}")

  village_word = each("village", "Village's")
  for you in [Place.ridge, Place.cairn, Place.pump, Place.bench, Place.yard, Place.bedroom] {
    for name in names + others {
      for shape in shapes.split_in(ascii_set(";\n")) {
        line = shape.replace("P", "{village_word} {name}")
        expect (line, reading(line, you)) == (line, reading(shape.replace("P", name), you))
      }
    }
  }
}

test "the village and the village square are the bench to go to, and anywhere below to wait in" {
  name = each("the village", "the village square")
  expect on_ridge("go to {name}") == :go(:bench)
  expect on_ridge("aim at {name}") == :aim(none, :bench)
  expect on_ridge("go from {name} to the pump") == :go(:pump)
  expect parse("wait in {name}", :yard) == :wait(:a_while)
  expect reading("wait in {name}", :cairn) == not_there
}
