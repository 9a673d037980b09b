// Reads the places in a line, how it speaks of each, and where a walk is to.
part of commands

// A place that a line names.
data Mention { word: Text, place: Place, relation: Relation }

// Whether the player is where this says. "West of" and "east of" a place mean its neighbour on that
// side. The square and the village are the bench as somewhere to go, but take in all their places.
fn Mention.includes(self, you: Place) -> Bool {
  if @relation is :west_of { return village.neighbour(@place, :west) == you }
  if @relation is :east_of { return village.neighbour(@place, :east) == you }
  match @word {
    "square" => you.zone is :square
    "village" => you.zone is not :mountain
    else => @place == you
  }
}

fn Words.relation_at(self, at: Int) -> Relation? {
  if @word(at) == "of" and is_word_for_reflector(@word(at - 1)) { return :site }
  relation_named(@word(at - 1), @word(at))
}

// How the line speaks of each of its words.
fn Words.relations(self) -> List<Relation> {
  var found = List<Relation>(), relation = Relation.other
  for at, word in @all {
    // In "wait in silence while the dough rises", the "in" has been used up.
    is_stale =
      word == "the" and @relation_at(at - 1) is none and relation is :at | :on | :within | :toward
    relation = if is_stale { :other } else { @relation_at(at) else relation }
    found.push(relation)
    if place_named(word) is not none { relation = :other }
  }

  found
}

fn Words.mentions(self) -> List<Mention> {
  var found = List<Mention>()
  for at, relation in @relations() {
    place = place_named(@word(at)) else continue
    is_same_name = place_named(@word(at - 1)) == place  // As in "the school wall".
    if not is_same_name { found.push(Mention { word: @word(at), place, relation }) }
    edit mention = found[found.size - 1]
    if mention.relation is not :other { continue }
    if @is_before_reflector(at) {
      mention.relation = :site
    } else if is_word_for_reflector(@word(@link_before(at))) {
      mention.relation = :after_reflector
    }
  }

  found
}

// Whether the line speaks in one of these ways of a place where the player isn't.
fn Words.is_elsewhere(self, you: Place, relations: [Relation]) -> Bool {
  @mentions().any(mention => relations.has(mention.relation) and not mention.includes(you))
}

// Leaves out "from the school wall" or "from east", so that it isn't taken for the goal.
fn Words.without_origin(self) -> Words {
  var all = List<Text>(), at = 0
  while at < @all.size {
    if @word(at) == "from" and @end_of_origin(at + 1) is some(end) {
      at = end
    } else {
      all.push(@word(at))
      at += 1
    }
  }

  Words { all }
}

fn Words.journey(self) -> Command? {
  if @named(place_named) is some(place) { return :go(place) }
  if @named(direction_named) is some(direction) { return :step(direction) }
  if @named(person_named) is some(:signe) { return :go(:bedroom) }
  if @has_any(["up", "u"]) { return :go(:ridge) }
  if @has_any(["down", "d"]) { return :go(:bench) }
  none
}

// Whom a GO is after. There's nobody in "Berta, go home" or "walk away from Berta".
fn Words.person_sought(self) -> Person? {
  for at in (try @find_verb()) + 1..@all.size {
    person = person_named(@word(at)) else continue
    if @word(@link_before(at)) != "from" { return person }
  }

  none
}

fn Words.go(self) -> Command {
  if @journey() is some(journey) { return journey }
  :go_to_person(@person_sought() else fail refusal("Go where? Name a place or a direction."))
}

// A line with no verb is a walk only if it does nothing but say where to. Any other word may be a
// verb that the game doesn't know, as in "thaw the pump".
fn Words.bare_journey(self) -> Command? {
  is_bare = @all.all(word => {
    place_named(word) is not none or direction_named(word) is not none or is_about_walking(word)
  })

  if is_bare { @journey() } else { none }
}
