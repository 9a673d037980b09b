// What each word means, by itself. The words for lengths and times are in waits.stet.
part of commands

type Verb =
  | look
  | go
  | follow
  | wait
  | sit
  | sleep
  | aim
  | hold
  | timetable
  | talk
  | pick_up
  | inventory
  | map
  | hint
  | help
  | quit

table verb_named(word: Str) -> Verb? {
  "look" or "l" or "examine" or "x" or "inspect" => :look
  "go" or "walk" or "climb" or "visit" or "enter" => :go
  "wait" or "z" or "listen" or "watch" or "stay" => :wait
  "sit"                                 => :sit
  "sleep"                               => :sleep
  "aim" or "crank" or "turn" or "point" or "set" or "put" or "place" or "stand" or "face" => :aim
  "hold" or "keep"                      => :hold
  "mirrors" or "timetable" or "time"    => :timetable
  "talk" or "t" or "speak" or "greet" or "ask" or "tell" or "pet" or "stroke" => :talk
  "take" or "get" or "pick" or "remove" => :pick_up
  "inventory" or "inv" or "sledge"      => :inventory
  "follow" or "f" or "trace"            => :follow
  "map" or "m"                          => :map
  "hint" or "hints" or "think"          => :hint
  "help" or "commands"                  => :help
  "quit"                                => :quit
  else                                  => none
}

// What a person can be asked to do.
type Order = hold | stop

table order_named(word: Str) -> Order? {
  "hold" or "keep" or "crank" or "cranks" or "turn" or "aim" or "help" => :hold
  "stop" or "rest" => :stop
  else             => none
}

table direction_named(word: Str) -> Direction? {
  "north" or "n" => :north
  "east" or "e"  => :east
  "south" or "s" => :south
  "west" or "w"  => :west
  else           => none
}

table place_named(word: Str) -> Place? {
  "ridge" or "hut" or "cranks"       => :ridge
  "bakehouse" or "bakery" or "dough" => :sill
  "square" or "village"              => :bench
  "school" or "jar" or "bean"        => :wall
  "chapel" or "church"               => :steps
  "wash"                             => :wash_lane
  "timber"                           => :yard
  "graveyard"                        => :churchyard
  "goat"                             => :goat_lane
  "bed" or "bedside"                 => :bedroom
  else                               => Place.from_name(word)
}

// "Berta's cranks" are her turn, and not the ridge.
fn is_a_place(word: Str) -> Bool { place_named(word) is not none and word != "cranks" }

table mirror_named(word: Str) -> Mirror? {
  "early" or "first" or "1st"               => :morning
  "midday" or "middle" or "second" or "2nd" => :noon
  "late" or "evening" or "third" or "3rd"   => :afternoon
  else                                      => Mirror.from_name(word)
}

table person_named(word: Str) -> Person? {
  "baker"                                 => :berta
  "washerwoman"                           => :jorun
  "sexton"                                => :orm
  "child" or "girl"                       => :pim
  "joiner" or "neighbours" or "neighbors" => :aksel
  "keeper"                                => :signe
  else                                    => Person.from_name(word)
}

table lent_by(person: Person) -> Reflector? {
  :berta                 => :milk_pan
  :jorun                 => :jam_pan
  :aksel                 => :glue_pan
  :hedda                 => :oak_mirror
  :orm                   => :vestry_mirror
  :pim or :cat or :signe => none
}

table reflector_named(word: Str) -> Reflector? {
  "milk"   => :milk_pan
  "jam"    => :jam_pan
  "glue"   => :glue_pan
  "oak"    => :oak_mirror
  "vestry" => :vestry_mirror
  else     => lent_by(try Person.from_name(word))
}

table material_named(word: Str) -> Material? {
  "pan" or "copper"                 => :copper
  "mirror" or "glass" or "wardrobe" => :glass
  else                              => none
}

// Whether a word picks out a reflector or its kind, as "oak" and "pan" do. An owner's name alone
// doesn't, and nor does "reflector".
fn tells_which_reflector(word: Str) -> Bool {
  material_named(word) is not none
    or (reflector_named(word) is not none and person_named(word) is none)
}

// Whether a word speaks of a reflector at all, even without saying which.
fn is_word_for_reflector(word: Str) -> Bool { tells_which_reflector(word) or word == "reflector" }

// How a line speaks of a place.
type Relation =
  | at               // "at the pump", which SET may aim for
  | on               // "on the pump"
  | within           // "in the yard"
  | site             // "by the pump" or "the pump mirror", which SET never aims for
  | toward           // "to the pump"
  | taken_from       // "from the pump" or "off the pump"
  | after_reflector  // "pan, pump", which is where TAKE looks and what SET aims for
  | awaited          // "for the dough"
  | west_of          // "behind the pump"
  | east_of          // "east of the pump"
  | other

table relation_named(previous: Str, word: Str) -> Relation? {
  _             | "behind"        => :west_of
  "west" or "w" | "of"            => :west_of
  "east" or "e" | "of"            => :east_of
  _             | "at"            => :at
  _             | "on"            => :on
  _             | "in"            => :within
  _             | "for"           => :awaited
  _             | "from" or "off" => :taken_from
  _             | "by" or "near"  => :site
  _             | "to" or "toward" or "towards" or "onto" or "facing" => :toward
  _             | "of"            => :other
  _             | _               => if waits.is_until(word) { :awaited } else { none }
}

fn is_sun(word: Str) -> Bool {
  word is "sun" | "sunlight" | "sunshine" | "light" | "patch" | "beam"
}

fn is_about_walking(word: Str) -> Bool {
  word is "run" | "head" | "move" | "step" | "hurry" | "return" | "descend" | "come"
    or word is "up" | "u" | "down" | "d" | "back" | "over" | "to" | "toward" | "towards" | "into"
    or word is "for" | "the" | "lane" | "path" | "old" | "keeper" | "signe"
    or word is "let" | "now" | "then" | "please"
}

fn is_adjective(word: Str) -> Bool { word is "old" | "warm" }

// None of these can change what a line means, so any command may skip them.
fn is_filler(word: Str) -> Bool {
  word is "the" | "a" | "an" | "it" | "this" | "that" | "my" | "your" | "her" | "his" | "i" | "me"
    or word is "please" | "kindly" | "thanks" | "just" | "now" | "again" | "gently" | "carefully"
    or word is "with" | "into" | "up" | "down" | "here" | "there" | "still" | "steady"
    or word is "lane" | "bit" | "dial" | "reflector"
    or is_adjective(word)
}

// These add nothing to a request, as in "Hedda, would you stop holding it?"
fn is_request_filler(word: Str) -> Bool {
  word is "can" | "could" | "will" | "would" | "you" | "so" | "over" | "winter"
    or word is "holding" | "turning" | "cranking" | "working"
}

// A line that turns a crank, moves a reflector, or gives or ends a turn may have no other word.
pub fn is_known(word: Str) -> Bool {
  // Looking for a number is the slowest, so it comes last.
  verb_named(word) is not none
    or order_named(word) is not none
    or direction_named(word) is not none
    or place_named(word) is not none
    or mirror_named(word) is not none
    or person_named(word) is not none
    or tells_which_reflector(word)
    or relation_named("", word) is not none
    or word is "and" | "away" | "back"
    or is_sun(word)
    or is_filler(word)
    or is_request_filler(word)
    or waits.is_known(word)
}
