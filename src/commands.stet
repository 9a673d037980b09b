// Turns a typed line into a command. The first word that's a verb says what to do, and the names in
// the line say to what, in any order. Words such as "behind" say how a name is meant.
part commands/words, commands/vocabulary, commands/places, commands/cranks, commands/checks

import printf
import unicode
import ./mirrors { Mirror, Spot }
import ./people { Person }
import ./reflectors { Material, Reflector }
import ./village { Direction, Place }
import ./waits { Wait }

pub type Command =
  | look
  | look_at_person(Person)
  | look_at_place(Place)
  | locate(Person)
  | step(Direction)
  | go(Place)
  | go_to_person(Person)
  | follow
  | wait(Wait)
  | sleep
  | aim(Mirror?, Spot)
  | nudge(Mirror?, Nudge)
  | hold(NamedMirror?, Spot?, Wait)
  | timetable
  | talk(Person?)
  | ask(Person, Mirror?, Spot)
  | release(Person, Mirror?)
  | set(Pick, Source, Direction)
  | pick_up(Pick)
  | inventory
  | map
  | hint
  | help

pub type Nudge = east | west

// A mirror on the ridge, and what the player called it.
pub data NamedMirror { mirror: Mirror, name: Text }

// Which reflector the player means. `something_else` is what none of them answers to.
pub type Pick = whichever | made_of(Material) | just(Reflector) | something_else

pub fn Pick.fits(self, reflector: Reflector) -> Bool {
  match self {
    :whichever => true
    :made_of(material) => reflector.material == material
    :just(named) => reflector == named
    :something_else => false
  }
}

// Where SET may find its reflector.
pub type Source = here_or_sledge | sledge

// A line that can't be understood or carried out, and what to tell the player.
pub data Refusal { reason: Text }

pub fn refusal(reason: Str) -> Refusal { Refusal { reason } }

pub const only_snow = "There's only snow that way."
const not_there = "You aren't there."
const no_crank = "That has no crank."

// The reflectors that the line names. "At Berta", "at Aksel and Hedda's bench" and "the jam jar"
// aren't among them.
fn Words.reflectors(self) -> List<Reflector> {
  var found = List<Reflector>(), is_target = false
  for at, word in @all {
    is_among_people = person_named(word) is not none or word is "and" | "the" | "old"
    is_target = @relation_at(at - 1) is not none or (is_target and is_among_people)
    reflector = reflector_named(word) else continue
    next = @word(at + 1)
    if names_a_thing(next) or (not is_target and next != "jar") { found.push(reflector) }
  }

  found
}

// Whether the line is about something that was lent. A plain "mirror" might be either kind.
fn Words.names_a_loan(self) -> Bool {
  not @reflectors().is_empty() or @named(material_named) is some(:copper) or @has_any(["wardrobe"])
}

// Leaves out people's names, apart from an owner's, as in "Hedda's mirror".
fn Words.without_people(self) -> Words {
  var all = List<Text>()
  for at, word in @all {
    if person_named(word) is none or material_named(@word(at + 1)) is not none { all.push(word) }
  }

  Words { all }
}

// Whether the line names the sun, other than as "sit in the sun" does.
fn Words.awaits_sun(self) -> Bool {
  @all.find_where(word => is_sun(word)) is some(at) and @relations()[at] is not :within
}

fn Words.how_long(self) -> Wait {
  if @awaits_sun() { return :for_sun }
  if @has_any(["until", "till"]) {
    return :until(waits.time_in(@all) else fail refusal("Until when? Try WAIT UNTIL 13:00."))
  }

  waits.span_in(@all) else fail refusal("You can wait from a minute to a day. Try WAIT 20.")
}

fn Words.wait(self, you: Place) -> Command {
  if @is_elsewhere(you, [:at, :on, :within]) { fail refusal(not_there) }
  :wait(@how_long())
}

fn Words.sleep(self) -> Command {
  if waits.has_other_end_than_morning(@all) {
    fail refusal("SLEEP lasts until morning. Try WAIT 20.")
  }

  :sleep
}

// Sitting somewhere else walks there, but not in "sit and watch the bench", which is waiting.
fn Words.sit(self, you: Place) -> Command {
  end = @all.find_where(word => verb_named(word) is some(:wait)) else @all.size
  seat = @before(end).mentions().first_where(each => each.relation is not :awaited)
  if seat?.place is some(place) and place != you { :go(place) } else { @wait(you) }
}

fn Words.pick(self) -> Pick {
  var named = @reflectors()
  for at, word in @all {
    // "The neighbours" are two owners, so that says no more than "the".
    if material_named(@word(at + 1)) is none or word is "neighbours" | "neighbors" { continue }
    if person_named(word) is some(owner) { named.push(lent_by(owner) else return :something_else) }
  }

  material = @named(material_named)
  reflector = named.first() else return :made_of(material else return :whichever)

  // There's no such thing as "Berta's jam pan" or "Berta's mirror".
  is_real =
    named.all(each => each == reflector) and (material is none or material == reflector.material)
  if is_real { :just(reflector) } else { :something_else }
}

// The sledge is where a reflector is, unless it's going there, as in "back on the sledge".
fn Words.source(self) -> Source {
  at = @all.find("sledge") else return :here_or_sledge
  is_on_sledge = match @relations()[at] {
    :taken_from => true
    :on | :within => not @has_any(["back"])
    :other => @is_before_a_thing(at)
    else => false
  }

  if is_on_sledge { :sledge } else { :here_or_sledge }
}

// TAKE and GET have many other uses, as in "get up" or "take Berta's hand", and those mustn't break
// a relay. So the line has to speak of the thing itself, or of nothing at all.
fn Words.pick_up(self, you: Place) -> Command {
  verb_at = @find_verb() else panic("there's no verb")
  rest = @all[verb_at + 1..].join(" ")
  names_nothing = rest is "" | "it" or (@all[verb_at] == "pick" and rest is "up" | "it up")
  pick = @pick()
  is_named =
    @has_any(["reflector"]) or (@all.any(word => names_a_thing(word)) and pick is not :whichever)
  if not is_named and not names_nothing { return :pick_up(:something_else) }
  if @is_elsewhere(you, [:on, :within]) { fail refusal(not_there) }
  is_on_ridge = @find_mirror() is some(at) and @word(at + 1) == "mirror"
  is_away = is_on_ridge
    or @source() is :sledge
    or @is_elsewhere(you, [:at, :site, :taken_from, :west_of, :east_of])
  :pick_up(if is_away { :something_else } else { pick })
}

// A reflector is stood on, in or by a place, and aimed at any other that the line names. But if the
// facing is given some other way, "at the yard" is where it stands.
fn Words.set(self, you: Place) -> Command {
  if @is_elsewhere(you, [:on, :within, :site]) { fail refusal(not_there) }
  targets = @mentions().filter(mention => mention.relation is not :on | :within | :site)
  toward = targets.filter_map(mention => village.bearing(you, mention.place)).first()
  direction = @named(direction_named)
  is_faced = direction is not none or targets.any(mention => mention.relation is not :at)
  is_aimed_along = direction == toward and @has_direction_before_at()
  if is_faced and not is_aimed_along and @is_elsewhere(you, [:at]) { fail refusal(not_there) }
  facing = direction else toward else fail refusal("Facing which way? Try SET PAN SOUTH.")
  pick = @pick()
  is_strange = pick is :whichever and @has_strange_object()
  :set(if is_strange { :something_else } else { pick }, @source(), facing)
}

// As in "aim the pan south at the yard".
fn Words.has_direction_before_at(self) -> Bool {
  @all.find("at") is some(at) and direction_named(@word(at - 1)) is not none
}

// Whether the verb is followed by more than "it" or where to, as in "set off south".
fn Words.has_strange_object(self) -> Bool {
  at = (@find_verb() else return false) + 1
  next = @word(at)
  is_where = direction_named(next) is not none
    or @relation_at(at) is some(:at | :on | :within | :site | :toward | :other)
  not (is_where or next is "it" | "this" | "that" or @has_any(["reflector"]))
}

// Finds the word that says what a person is asked to do. It's the first after their name, unless
// it's only being talked about.
fn Words.find_order(self) -> Int? {
  name_at = try @all.find_where(word => person_named(word) is not none)
  for at in name_at + 1..@all.size {
    word = @word(at)
    if word == "about" { break }
    if word == "rest" and @word(at - 1) == "the" { continue }
    if order_named(word) is not none { return at }
  }

  none
}

// Whether a place's name begins here, other than as in "Berta's pump turn".
fn Words.is_at_a_place(self, start: Int) -> Bool {
  for at in start..@all.size {
    word = @word(at)
    is_part = word is "bit" | "of" or (word == "the" and @word(at - 1) == "of")
    if is_part or word is "old" | "warm" | "jam" { continue }
    return is_a_place(word) and @word(at + 1) is not "turn" | "crank" | "cranks" | "mirror" | "dial"
  }

  false
}

// Everyone that the line names, other than as a place's owners, as in "Aksel and Hedda's bench" or
// "the sill of the baker".
fn Words.people(self) -> List<Person> {
  var found = List<Person>(), group = List<Person>(), follows_place = false
  for at, word in @all {
    if person_named(word) is some(person) {
      group.push(person)
      if follows_place or @is_at_a_place(at + 1) { group.clear() }
    } else if word is not "and" | "the" | "old" {
      found.extend(group)
      group.clear()
      follows_place = word == "of" and is_a_place(@word(at - 1))
    }
  }

  found + group
}

fn how_to_ask(person: Person) -> Text { "ASK {person.name.upper_ascii()} TO" }

fn unclear_request(person: Person) -> Refusal {
  refusal("Try {how_to_ask(person)} HOLD THE BENCH, or {how_to_ask(person)} STOP.")
}

// Reads "ask Hedda to hold the pump" or "tell Hedda to stop". It's none for any other line.
fn Words.request(self) -> Command? {
  person = try @named(person_named)
  order_at = try @find_order()
  if @before(order_at).has_any(["not", "dont", "never"]) { fail unclear_request(person) }
  if order_named(@word(order_at)) is some(:stop) { return :release(person, @mirror()?.mirror) }
  mention = @mentions().first_where(each => Spot.at(each.place) is not none)
    else fail refusal("Hold it where? Try {how_to_ask(person)} HOLD THE BENCH.")

  if @without_people().names_a_loan() { fail refusal(no_crank) }
  :ask(person, @mirror()?.mirror, mention.spot())
}

// Whether a name comes first and an order next, as in "Hedda, hold the pump" and "Hedda, take a
// rest", but not in "hold the pump for Jorun".
fn Words.is_addressed(self) -> Bool {
  claim if result { verb_named(@word(0)) is none }

  order_at = @find_order() else return false
  verb_at = @find_verb() else return true
  @before(verb_at).named(person_named) is not none
    and (order_at <= verb_at or @word(verb_at) == "take")
}

fn Words.look(self) -> Command {
  if @has_any(["map"]) { return :map }
  if @has_any(["mirrors", "cranks", "dials"]) { return :timetable }
  if @named(place_named) is some(place) { return :look_at_place(place) }
  if @named(person_named) is some(person) { return :look_at_person(person) }
  :look
}

fn Words.locate(self) -> Command {
  :locate(@named(person_named) else fail refusal("Name somebody, as in WHERE IS BERTA."))
}

fn Words.command(self, you: Place) -> Command {
  claim if succeeds and @word(0) is "wait" | "watch" | "listen" | "stay" { result is :wait(_) }

  if @all == ["i"] { return :inventory }

  // A question obeys no verb that follows, as in "where did Berta go?"
  if @word(0) is "where" | "find" { return @locate() }
  aimed = @without_origin()
  if @is_addressed() and aimed.request() is some(request) { return request }
  verb = @named(verb_named) else {
    return aimed.bare_journey()
      else fail refusal("That isn't something you know how to do. Try HELP.")
  }

  match verb {
    :look => @look()
    :go => aimed.go()
    :wait => @wait(you)
    :sit => @sit(you)
    :sleep => @sleep()
    :aim => aimed.with_plain_cranks().aim_or_set(you)
    :hold => aimed.with_plain_cranks().hold()
    :timetable => :timetable
    :talk => aimed.request() else :talk(@named(person_named))
    :pick_up => @with_plain_cranks().pick_up(you)
    :inventory => :inventory
    :follow => :follow
    :map => :map
    :hint => :hint
    :help => :help
    // A QUIT that's by itself is the session's, and never gets here.
    :quit => fail refusal("To leave the game, type QUIT by itself.")
  }
}

pub spec fn people_in(line: Str) -> List<Person> { Words(line).people() }

pub fn parse(line: Str, you: Place) -> Command {
  claim if succeeds and first_word(line) is "wait" | "watch" | "listen" | "stay" {
    result is :wait(_)
  }

  claim if succeeds and first_word(line) is "where" | "find" { result is :locate(_) }
  claim if succeeds and result is :ask(_, _, _) | :release(_, _) { not words_in(line).has("i") }
  claim if succeeds and result is :ask(asked, _, _) | :release(asked, _) {
    people_in(line).all(person => person == asked)
  }

  claim if succeeds and result.needs_every_word() { words_in(line).all(word => is_known(word)) }
  claim if succeeds and result is :aim(_, _) | :nudge(_, _) | :ask(_, _, _) | :release(_, _) {
    words_in(line).all(word => word is not "until" | "till")
  }

  claim if succeeds and result is :set(_, _, _) | :pick_up(_) {
    words_in(line).all(word => word is not "until" | "till")
  }

  words = Words(line)
  command = words.command(you)
  if command is :ask(person, _, _) | :release(person, _) and words.all.has("i") {
    fail unclear_request(person)
  }

  if command.needs_every_word() and words.first_strange(command) is some(word) {
    fail unknown_word(word)
  }

  if command is :ask(asked, _, _) | :release(asked, _)
      and not words.people().all(person => person == asked) {
    fail unclear_request(asked)
  }

  // "Take it until noon" is read as naming something else, so its words weren't checked above.
  if command is :set(_, _, _) | :pick_up(_)
      and words.all.first_where(word => word is "until" | "till") is some(word) {
    fail unknown_word(word)
  }

  command
}
