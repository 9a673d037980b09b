// Reads SET and TAKE: which of the lent reflectors is meant, where it is, and which way it's to
// face.
part of commands

// Whether the line can only be about something that was lent. A plain "mirror" might be either.
fn Words.rules_out_ridge_mirror(self) -> Bool {
  not @reflectors().is_empty() or @named(material_named) is some(:copper) or @has_any(["wardrobe"])
}

// Leaves out people's names, apart from an owner's, as in "Hedda's mirror".
fn Words.without_people(self) -> Words {
  var all = List<Text>()
  for at, word in @all {
    if person_named(word) is none or material_named(@word(at + 1)) is not none { all.push(word) }
  }

  Words { all }
}

fn Words.pick(self) -> Pick {
  var named = @reflectors()
  for at, word in @all {
    // "The neighbours" are two owners, so that says no more than "the".
    if material_named(@word(at + 1)) is none or word is "neighbours" | "neighbors" { continue }
    if person_named(word) is some(owner) { named.push(lent_by(owner) else return :something_else) }
  }

  material = @named(material_named)
  reflector = named.first() else return :made_of(material else return :whichever)

  // There's no such thing as "Berta's jam pan" or "Berta's mirror".
  is_real =
    named.all(each => each == reflector) and (material is none or material == reflector.material)
  if is_real { :just(reflector) } else { :something_else }
}

// The sledge is where a reflector is, unless it's going there, as in "back on the sledge".
fn Words.source(self) -> Source {
  at = @all.find("sledge") else return :here_or_sledge
  is_on_sledge = match @relations()[at] {
    :taken_from => true
    :on | :within => not @has_any(["back"])
    :other => @is_before_reflector(at)
    else => false
  }

  if is_on_sledge { :sledge } else { :here_or_sledge }
}

// TAKE and GET have many other uses, as in "get up" or "take Berta's hand", and those mustn't break
// a relay. So the line has to speak of the thing itself, or of nothing at all.
fn Words.pick_up(self, you: Place) -> Command {
  verb_at = @find_verb() else panic("there's no verb")
  rest = @all[verb_at + 1..].join(" ")
  names_nothing = rest is "" | "it" or (@all[verb_at] == "pick" and rest is "up" | "it up")
  pick = @pick()
  is_named = @has_any(["reflector"])
    or (@all.any(word => tells_which_reflector(word)) and pick is not :whichever)
  if not is_named and not names_nothing { return :pick_up(:something_else) }
  if @is_elsewhere(you, [:on, :within]) { fail refusal(not_there) }
  is_on_ridge = @find_mirror() is some(at) and @word(at + 1) == "mirror"
  is_away = is_on_ridge
    or @source() is :sledge
    or @is_elsewhere(you, [:at, :site, :taken_from, :after_reflector, :west_of, :east_of])
  :pick_up(if is_away { :something_else } else { pick })
}

// A reflector is stood on, in or by a place, and aimed at any other that the line names. But if the
// facing is given some other way, "at the yard" is where it stands.
fn Words.set(self, you: Place) -> Command {
  if @is_elsewhere(you, [:on, :within, :site]) { fail refusal(not_there) }
  targets = @mentions().filter(mention => mention.relation is not :on | :within | :site)
  toward = targets.filter_map(mention => village.bearing(you, mention.place)).first()
  direction = @named(direction_named)
  is_faced = direction is not none or targets.any(mention => mention.relation is not :at)
  is_aimed_along = direction == toward and @has_direction_before_at()
  if is_faced and not is_aimed_along and @is_elsewhere(you, [:at]) { fail refusal(not_there) }
  facing = direction else toward else fail refusal("Facing which way? Try SET PAN SOUTH.")
  pick = @pick()
  is_strange = pick is :whichever and @has_strange_object()
  :set(if is_strange { :something_else } else { pick }, @source(), facing)
}

// As in "aim the pan south at the yard".
fn Words.has_direction_before_at(self) -> Bool {
  @all.find("at") is some(at) and direction_named(@word(at - 1)) is not none
}

// Whether the verb is followed by more than "it" or where to, as in "set off south".
fn Words.has_strange_object(self) -> Bool {
  at = (@find_verb() else return false) + 1
  next = @word(at)
  is_where = direction_named(next) is not none
    or @relation_at(at) is some(:at | :on | :within | :site | :toward | :other)
  not (is_where or next is "it" | "this" | "that" or @has_any(["reflector"]))
}
