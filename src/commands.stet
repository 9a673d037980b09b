// Turns a typed line into a command. The first word that's a verb says what to do, and the names in
// the line say to what, in any order. Words such as "behind" say how a name is meant.
part commands/words, commands/vocabulary, commands/names, commands/places
part commands/cranks, commands/loans, commands/requests, commands/checks

import printf
import unicode
import ./mirrors { Mirror, Spot }
import ./people { Person }
import ./reflectors { Material, Reflector }
import ./village { Direction, Place }
import ./waits { Wait }

pub type Command =
  | look
  | look_at_person(Person)
  | look_at_place(Place)
  | locate(Person)
  | step(Direction)
  | go(Place)
  | go_to_person(Person)
  | follow
  | wait(Wait)
  | sleep
  | aim(Mirror?, Spot)
  | nudge(Mirror?, Nudge)
  | hold(NamedMirror?, Spot?, Wait)
  | timetable
  | talk(Person?)
  | ask(Person, Mirror?, Spot)
  | release(Person, Mirror?)
  | set(Pick, Source, Direction)
  | pick_up(Pick)
  | inventory
  | map
  | hint
  | help

pub type Nudge = east | west

// A mirror on the ridge, and what the player called it.
pub data NamedMirror { mirror: Mirror, name: Text }

// Which reflector the player means. `something_else` is what none of them answers to.
pub type Pick = whichever | made_of(Material) | just(Reflector) | something_else

pub fn Pick.fits(self, reflector: Reflector) -> Bool {
  match self {
    :whichever => true
    :made_of(material) => reflector.material == material
    :just(named) => reflector == named
    :something_else => false
  }
}

// Where SET may find its reflector.
pub type Source = here_or_sledge | sledge

// A line that can't be understood or carried out, and what to tell the player.
pub data Refusal { reason: Text }

pub fn refusal(reason: Str) -> Refusal { Refusal { reason } }

pub const only_snow = "There's only snow that way."
const not_there = "You aren't there."
const no_crank = "That has no crank."

// Whether the line names the sun, other than as "sit in the sun" does.
fn Words.awaits_sun(self) -> Bool {
  @all.find_where(word => is_sun(word)) is some(at) and @relations()[at] is not :within
}

fn Words.how_long(self) -> Wait {
  if @awaits_sun() { return :for_sun }
  if waits.find_until(@all) is not none {
    return :until(waits.time_in(@all) else fail refusal("Until when? Try WAIT UNTIL 13:00."))
  }

  waits.span_in(@all) else fail refusal("You can wait from a minute to a day. Try WAIT 20.")
}

fn Words.wait(self, you: Place) -> Command {
  if @is_elsewhere(you, [:at, :on, :within]) { fail refusal(not_there) }
  :wait(@how_long())
}

fn Words.sleep(self) -> Command {
  if waits.has_other_end_than_morning(@all) {
    fail refusal("SLEEP lasts until morning. Try WAIT 20.")
  }

  :sleep
}

// Sitting somewhere else walks there, but not in "sit and watch the bench", which is waiting.
fn Words.sit(self, you: Place) -> Command {
  end = @all.find_where(word => verb_named(word) is some(:wait)) else @all.size
  seat = @before(end).mentions().first_where(each => each.relation is not :awaited)
  if seat?.place is some(place) and place != you { :go(place) } else { @wait(you) }
}

fn Words.look(self) -> Command {
  if @has_any(["map"]) { return :map }
  if @has_any(["mirrors", "cranks", "dials"]) { return :timetable }
  if @named(place_named) is some(place) { return :look_at_place(place) }
  if @named(person_named) is some(person) { return :look_at_person(person) }
  :look
}

fn Words.locate(self) -> Command {
  :locate(@named(person_named) else fail refusal("Name somebody, as in WHERE IS BERTA."))
}

fn Words.command(self, you: Place) -> Command {
  claim if succeeds and @word(0) is "wait" | "watch" | "listen" | "stay" { result is :wait(_) }

  if @all == ["i"] { return :inventory }

  // A question obeys no verb that follows, as in "where did Berta go?"
  if @word(0) is "where" | "find" { return @locate() }
  aimed = @without_origin()
  if @is_addressed() and aimed.request() is some(request) { return request }
  verb = @named(verb_named) else {
    return aimed.bare_journey()
      else fail refusal("That isn't something you know how to do. Try HELP.")
  }

  match verb {
    :look => @look()
    :go => aimed.go()
    :wait => @wait(you)
    :sit => @sit(you)
    :sleep => @sleep()
    :aim => aimed.with_plain_cranks().aim_or_set(you)
    :hold => aimed.with_plain_cranks().hold()
    :timetable => :timetable
    :talk => aimed.request() else :talk(@named(person_named))
    :pick_up => @with_plain_cranks().pick_up(you)
    :inventory => :inventory
    :follow => :follow
    :map => :map
    :hint => :hint
    :help => :help
    // A QUIT that's by itself is the session's, and never gets here.
    :quit => fail refusal("To leave the game, type QUIT by itself.")
  }
}

pub spec fn people_in(line: Str) -> List<Person> { Words(line).people() }

// The words are spelled out here, and not by `waits.is_until`, so that a slip there can't change
// the rule.
pub spec fn says_until(line: Str) -> Bool { words_in(line).any(word => word is "until" | "till") }

pub fn parse(line: Str, you: Place) -> Command {
  claim if succeeds and first_word(line) is "wait" | "watch" | "listen" | "stay" {
    result is :wait(_)
  }

  claim if succeeds and first_word(line) is "where" | "find" { result is :locate(_) }
  claim if succeeds and result is :ask(_, _, _) | :release(_, _) { not words_in(line).has("i") }
  claim if succeeds and result is :ask(asked, _, _) | :release(asked, _) {
    people_in(line).all(person => person == asked)
  }

  claim if succeeds and result.needs_every_word() { words_in(line).all(word => is_known(word)) }
  claim if succeeds and says_until(line) {
    result is not :aim(_, _) | :nudge(_, _) | :ask(_, _, _) | :release(_, _)
      and result is not :set(_, _, _) | :pick_up(_)
  }

  words = Words(line)
  command = words.command(you)
  if words.objection_to(command) is some(objection) { fail objection }
  command
}
