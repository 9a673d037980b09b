// Turns a typed line into a command. The first word that's a verb says what to do, and the names in
// the line say to what, in any order.
import ./hours { Time }
import ./village { Direction, Place }

pub type Command = look | step(Direction) | go(Place) | wait(Wait) | sleep | help | quit

pub type Minutes = Int where 1 <= it <= hours.whole_day
pub type Wait = a_while | minutes(Minutes) | until(Time)

// A line that can't be understood or carried out, and what to tell the player.
pub data Refusal { reason: Text }

pub fn refusal(reason: Str) -> Refusal { Refusal { reason } }

type Verb = look | go | wait | sleep | help | quit

table verb_named(word: Str) -> Verb? {
  "look" or "l" or "examine" or "x" or "inspect" => :look
  "go" or "walk" or "climb" or "visit" or "enter" => :go
  "wait" or "z" or "sit" or "listen" or "watch" or "stay" => :wait
  "sleep"              => :sleep
  "help" or "commands" => :help
  "quit" or "q"        => :quit
  else                 => none
}

table direction_named(word: Str) -> Direction? {
  "north" or "n" => :north
  "east" or "e"  => :east
  "south" or "s" => :south
  "west" or "w"  => :west
  else           => none
}

table place_named(word: Str) -> Place? {
  "ridge" or "hut" or "cranks" => :ridge
  "bakehouse" or "bakery"      => :sill
  "square" or "village"        => :bench
  "school"                     => :wall
  "chapel" or "church"         => :steps
  "wash"                       => :wash_lane
  "timber"                     => :yard
  "graveyard"                  => :churchyard
  "goat"                       => :goat_lane
  "bed" or "bedside"           => :bedroom
  else                         => Place.from_name(word)
}

// A line's words, in lower case and without punctuation.
type Words { all: List<Text> }

fn Words.new(line: Str) -> Words {
  var cleaned = ""
  for char in line.lower_ascii().chars {
    is_punctuation = char is '.' | ',' | ';' | '!' | '?' | '"' | '\'' | '’' | '-'
    cleaned.push_char(if is_punctuation { ' ' } else { char })
  }

  Words { all: cleaned.words().map(word => "{word}") }
}

// Returns the first thing that any of the words names.
fn Words.named<T: Copy>(self, meaning: fn(Str) -> T?) -> T? {
  for word in @all {
    if meaning(word) is some(found) { return found }
  }

  none
}

fn Words.has_any(self, words: [Str]) -> Bool { @all.any(word => words.has(word)) }

fn Words.journey(self) -> Command? {
  if @named(place_named) is some(place) { return :go(place) }
  if @named(direction_named) is some(direction) { return :step(direction) }
  if @has_any(["up", "u"]) { return :go(:ridge) }
  if @has_any(["down", "d"]) { return :go(:bench) }
  none
}

fn Words.wait(self) -> Wait {
  if @has_any(["until", "till"]) {
    if @has_any(["noon"]) { return :until(12 * hours.hour) }
    return :until(@named(hours.parse) else fail refusal("Until when? Try WAIT UNTIL 13:00."))
  }

  unit = if @has_any(["hour", "hours"]) { hours.hour } else { 1 }
  number = @all.first_where(word => word[0].is_digit()) else {
    if unit == 1 { return :a_while }
    return :minutes(if @has_any(["half"]) { unit / 2 } else { unit })
  }

  if number.contains(":") and hours.parse(number) is some(time) { return :until(time) }
  if number.to_int() is some(count) and 1 <= count <= hours.whole_day / unit {
    return :minutes(count * unit)
  }

  fail refusal("You can wait from a minute to a day. Try WAIT 20.")
}

pub fn parse(line: Str) -> Command {
  words = Words(line)
  verb = words.named(verb_named) else {
    return words.journey() else fail refusal("That isn't something you know how to do. Try HELP.")
  }

  match verb {
    :look => :look
    :go => words.journey() else fail refusal("Go where? Name a place or a direction.")
    :wait => :wait(words.wait())
    :sleep => :sleep
    :help => :help
    :quit => :quit
  }
}
