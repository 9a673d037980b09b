// Reads a request that somebody take a turn at the cranks, or give one up.
part of commands

// Finds the word that says what a person is asked to do. It's the first after their name, unless
// it's only being talked about.
fn Words.find_order(self) -> Int? {
  name_at = try @all.find_where(word => person_named(word) is not none)
  for at in name_at + 1..@all.size {
    word = @word(at)
    if word == "about" { break }
    if word == "rest" and @word(at - 1) == "the" { continue }
    if order_named(word) is not none { return at }
  }

  none
}

fn how_to_ask(person: Person) -> Text { "ASK {person.name.upper_ascii()} TO" }

fn unclear_request(person: Person) -> Refusal {
  refusal("Try {how_to_ask(person)} HOLD THE BENCH, or {how_to_ask(person)} STOP.")
}

// Reads "ask Hedda to hold the pump" or "tell Hedda to stop". It's none for any other line.
fn Words.request(self) -> Command? {
  person = try @named(person_named)
  order_at = try @find_order()
  if @before(order_at).has_any(["not", "dont", "never"]) { fail unclear_request(person) }
  if order_named(@word(order_at)) is some(:stop) { return :release(person, @mirror()?.mirror) }
  mention = @mentions().first_where(each => Spot.at(each.place) is not none)
    else fail refusal("Hold it where? Try {how_to_ask(person)} HOLD THE BENCH.")

  if @without_people().rules_out_ridge_mirror() { fail refusal(no_crank) }
  :ask(person, @mirror()?.mirror, mention.spot())
}

// Whether a name comes first and an order next, as in "Hedda, hold the pump" and "Hedda, take a
// rest", but not in "hold the pump for Jorun".
fn Words.is_addressed(self) -> Bool {
  claim if result { verb_named(@word(0)) is none }

  order_at = @find_order() else return false
  verb_at = @find_verb() else return true
  @before(verb_at).named(person_named) is not none
    and (order_at <= verb_at or @word(verb_at) == "take")
}
