// Finds where a name begins and ends, when it has several words or stands beside another.
//
// Each scan passes over the words that can stand in one kind of gap. A word that's harmless in one
// gap changes the meaning in another, so they can't share one list. Each says why its own stops
// where it does, and names.tests has those lines.
part of commands

// Whether a place's name goes on to a reflector's, as in "the Goat Lane pan" and "the pump's old
// mirror". Between them may come the end of the place's name, adjectives and the reflector's owner.
// A "the" begins a name of its own, so "set, yard, the pan" doesn't say where the pan is.
fn Words.is_before_reflector(self, at: Int) -> Bool {
  next = @all[at + 1..].first_where(
    word => not (word == "lane" or is_adjective(word) or person_named(word) is not none)
  )
  is_word_for_reflector(next else "")
}

// Whether a person's name goes on to a place's, as in "Orm's bit of the wall" and "Pim's jam jar",
// but not "Berta's pump turn". Here "jam" begins a place's name, where above it's a pan's. A "the"
// is passed over only after "of", or Berta would own the pump in "hold for Berta the pump".
fn Words.is_before_place(self, person_at: Int) -> Bool {
  for at in person_at + 1..@all.size {
    word = @word(at)
    is_part = word is "bit" | "of" or (word == "the" and @word(at - 1) == "of")
    if is_part or is_adjective(word) or word == "jam" { continue }
    return is_a_place(word) and @word(at + 1) is not "turn" | "crank" | "cranks" | "mirror" | "dial"
  }

  false
}

// Where the place or the direction after a FROM ends, if there is one. It may have "the" and any
// one word in front, as in "the keeper's court". A longer reach would swallow the goal in "go from
// Orm to pump". The sledge is no origin, and what follows it is SET's facing.
fn Words.end_of_origin(self, start: Int) -> Int? {
  first = if @word(start) == "the" { start + 1 } else { start }
  if @word(first) == "sledge" { return none }
  for at in first..=first + 1 {
    if direction_named(@word(at)) is not none { return at + 1 }
    place = place_named(@word(at)) else continue
    return if place_named(@word(at + 1)) == place { at + 2 } else { at + 1 }
  }

  none
}

// "The village pump" is just the pump, but "the village square" takes in more than the square does.
// The word is lost to every command, so the other name has to follow at once. "Keeper" and "jam"
// are passed over only since they begin "keeper's court" and "jam jar". Passing over any person
// would take the goal out of "go to the village, Berta's sill can wait".
fn without_spare_village(words: [Text]) -> List<Text> {
  var kept = List<Text>()
  for at, word in words {
    is_spare = word == "village" and match words[at + 1..] {
      ["village" | "square", ..] | [] => false
      ["keeper" | "jam", name, ..] | [name, ..] => place_named(name) is not none
    }

    if not is_spare { kept.push(word) }
  }

  kept
}

// What may come between the people in a list, as in "Aksel and the old sexton". The two scans below
// share it. "Warm" describes only places and things, so it ends a list.
fn joins_people(word: Str) -> Bool { word is "and" | "the" | "old" }

// The reflectors that the line names. "At Berta", "at Aksel and Hedda's bench" and "the jam jar"
// aren't among them.
fn Words.reflectors(self) -> List<Reflector> {
  var found = List<Reflector>(), is_target = false
  for at, word in @all {
    is_among_people = person_named(word) is not none or joins_people(word)
    is_target = @relation_at(at - 1) is not none or (is_target and is_among_people)
    reflector = reflector_named(word) else continue
    next = @word(at + 1)
    if tells_which_reflector(next) or (not is_target and next != "jar") { found.push(reflector) }
  }

  found
}

// Everyone that the line names, other than as a place's owners, as in "Aksel and Hedda's bench" or
// "the sill of the baker".
fn Words.people(self) -> List<Person> {
  var found = List<Person>(), group = List<Person>(), follows_place = false
  for at, word in @all {
    if person_named(word) is some(person) {
      group.push(person)
      if follows_place or @is_before_place(at) { group.clear() }
    } else if not joins_people(word) {
      found.extend(group)
      group.clear()
      follows_place = word == "of" and is_a_place(@word(at - 1))
    }
  }

  found + group
}
