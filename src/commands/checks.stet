// Refuses a line whose command was made out, but which says more than that command would obey.
part of commands

// A line may have several things wrong with it. The first of these decides what the player is told,
// and any refusal from reading the command comes before them all.
fn Words.objection_to(self, command: Command) -> Refusal? {
  asked = command.person_asked()

  // 1. "Ask Hedda if I can hold the pump" is no request, so mending its IF wouldn't help.
  if asked is some(person) and @all.has("i") { return unclear_request(person) }

  // 2. A word that the command can't use, which may be UNTIL.
  if @first_strange(command) is some(word) { return unknown_word(word) }

  // 3. This has the same reply as 1, but comes after 2. A slip of the keys can make an owner look
  // like a second person, as in "Berta's slil", and then it's the slip that needs mending.
  if asked is some(person) and @people().any(other => other != person) {
    return unclear_request(person)
  }

  none
}

fn Command.person_asked(self) -> Person? {
  if self is :ask(person, _, _) | :release(person, _) { person } else { none }
}

// An aim, a turn or a stand lasts until it's changed, so it can't be given an end. Only the
// player's own HOLD can.
fn Command.is_endless(self) -> Bool {
  self is :aim(_, _) | :nudge(_, _) | :ask(_, _, _) | :release(_, _) | :set(_, _, _) | :pick_up(_)
}

// A SET or a TAKE of something that isn't a reflector is refused anyway, in better words.
fn Command.needs_every_word(self) -> Bool {
  match self {
    :aim(_, _) | :nudge(_, _) | :hold(_, _, _) | :ask(_, _, _) | :release(_, _) => true
    :set(pick, _, _) | :pick_up(pick) => pick is not :something_else
    else => false
  }
}

// Returns the first word that the game doesn't know, or that this command would have to skip. UNTIL
// counts even where other words don't, since it's why "take it until noon" names no reflector.
fn Words.first_strange(self, command: Command) -> Text? {
  claim if result is none and command.needs_every_word() { @all.all(word => is_known(word)) }
  claim if result is none and command.is_endless() { @all.all(word => not waits.is_until(word)) }

  (is_endless, needs_every_word) = (command.is_endless(), command.needs_every_word())
  if not is_endless and not needs_every_word { return none }
  for at, word in @all {
    if is_endless and waits.is_until(word) { return word }
    if needs_every_word and not (is_known(word) and @has_use_for(at, command)) { return word }
  }

  none
}

const longest_quoted_word = 30

fn unknown_word(word: Str) -> Refusal {
  quoted = printf.replace_control_chars(unicode.lower(word).first_chars(longest_quoted_word))
  refusal("The game doesn't know the word \"{quoted}\".")
}

// A word can be known and still mean nothing to a command, as in "crank west 2".
fn Words.has_use_for(self, at: Int, command: Command) -> Bool {
  (previous, word, next) = (@word(at - 1), @word(at), @word(at + 1))
  is_request = command.person_asked() is not none
  is_about_loan = command is :set(_, _, _) | :pick_up(_)
  if is_request and (order_named(word) is not none or is_request_filler(word)) { return true }
  if verb_named(word) is some(verb) { return word == "mirrors" or verb.goes_with(command) }
  if direction_named(word) is not none { return @has_use_for_direction(at, command) }
  match word {
    "stop" | "rest" => false
    "behind" => not is_about_loan
    "off" | "back" => command is :pick_up(_)
    "away" => command is :pick_up(_) or (next == "from" and command is not :hold(_, none, _))
    "and" => person_named(previous) is not none or (is_request and order_named(next) is not none)
    "one" if mirror_named(previous) is not none or tells_which_reflector(previous) => true
    "one" if previous is "this" | "that" => true
    _ if waits.is_known(word) => command is :hold(_, _, _)
    else => not is_request_filler(word)
  }
}

// Whether a verb can be part of the command, as in "turn the crank" or "ask Orm to take a turn".
// Any other begins a second command, which wouldn't be obeyed.
fn Verb.goes_with(self, command: Command) -> Bool {
  match command {
    :aim(_, _) | :nudge(_, _) => self is :aim
    :hold(_, _, _) => self is :hold | :aim
    :set(_, _, _) => self is :aim | :inventory
    :pick_up(_) => self is :pick_up | :inventory
    else => self is :talk | :go | :pick_up | :aim | :hold
  }
}

// Only SET faces any way. The light goes east or west, as in "west of" or "west to" a place.
fn Words.has_use_for_direction(self, at: Int, command: Command) -> Bool {
  if command is :set(_, _, _) or @word(@link_before(at)) == "from" { return true }
  direction_named(@word(at)) is some(:east | :west)
    and (command is :nudge(_, _) or @relation_at(at + 1) is not none)
}
