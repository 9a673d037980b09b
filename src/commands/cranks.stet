// Reads AIM, CRANK and HOLD: which mirror on the ridge is meant, and where its light is wanted.
part of commands

// How surely a word names a ridge mirror, with the surest first.
type Naming =
  | spelled_out  // "the noon mirror"
  | plain        // "aim at the pump, noon"
  | as_object    // "aim the third at the pump"
  | doubtful     // "aim at the pump first"

// The words that might name a ridge mirror. They have other meanings too, so "until noon", "a
// second", "first aim" and "the middle of the square" aren't among them.
fn Words.namings(self) -> List<(Int, Naming)> {
  verb_at = @find_verb() else 0
  until_at = waits.find_until(@all) else @all.size
  var found = List<(Int, Naming)>()
  for at, word in @all {
    if mirror_named(word) is none { continue }
    (previous, next) = (@word(at - 1), @word(at + 1))
    is_plain = word is "morning" | "noon" | "midday" | "afternoon" | "evening"
    has_noun = next is "crank" | "one" | "turn" and (is_plain or previous == "the")
    if next == "mirror" or has_noun {
      found.push((at, :spelled_out))
    } else if at > until_at or previous == "a" or (word == "middle" and next == "of") {
      continue
    } else if is_plain {
      found.push((at, :plain))
    } else if at > verb_at {
      is_object = verb_named(@word(@link_before(at))) is not none
      found.push((at, if is_object { :as_object } else { :doubtful }))
    }
  }

  found
}

// Finds the word that names a ridge mirror.
fn Words.find_mirror(self) -> Int? {
  (at, naming) = try @namings().min_by(each => Int(each.1))
  if naming is :doubtful { none } else { at }
}

// Whether the line picks out a mirror in words that aren't known, as "the last mirror" and
// "mirror 2" do.
fn Words.has_strange_mirror(self) -> Bool {
  for at in (@find_verb() else 0) + 1..@all.size {
    if @word(at) is not "mirror" | "crank" { continue }
    previous = @word(at - 1)
    is_numbered = @word(at + 1) is "number" | "1" | "2" | "3" | "one" | "two" | "three"
    is_undescribed = previous is "the" | "a" | "this" | "that" | "my" | "her" | "his" | "your"
      or previous is "ridge" | "with" | "and" | "please"
      or verb_named(previous) is not none
      or @relation_at(at - 1) is not none
    if not is_undescribed or (is_numbered and verb_named(previous) is not none) { return true }
  }

  false
}

// It's none if the line names no mirror. A name that can't be made out is refused, or the command
// would turn whichever has the sun.
fn Words.mirror(self) -> NamedMirror? {
  at = @find_mirror() else {
    if @namings().is_empty() and not @has_strange_mirror() { return none }
    fail refusal("Which mirror? They're MORNING, NOON and AFTERNOON.")
  }

  NamedMirror { mirror: try mirror_named(@word(at)), name: @word(at) }
}

// Leaves out a mirror's name, so that "the noon one" is neither a time nor a length.
fn Words.without_mirror(self) -> Words {
  at = @find_mirror() else return self
  size = if @word(at - 1) == "the" and @word(at + 1) == "one" { 2 } else { 1 }
  Words { all: @all[..at] + @all[at + size..] }
}

// Has "crank" for "cranks" and "ridge mirror", so that what's turned isn't taken for the ridge. In
// "toward the cranks", they are a place.
fn Words.with_plain_cranks(self) -> Words {
  var all = List<Text>(), at = 0
  while at < @all.size {
    is_pair = @word(at) == "ridge" and @word(at + 1) is "mirror" | "mirrors" | "crank" | "cranks"
    is_turned = (is_pair or @word(at) == "cranks") and @relation_at(@link_before(at)) is none
    all.push(if is_turned { "crank" } else { @word(at) })
    at += if is_turned and is_pair { 2 } else { 1 }
  }

  Words { all }
}

// Where the light is wanted.
fn Mention.spot(self) -> Spot {
  named = Spot.at(@place) else fail refusal("The ridge mirrors can only reach the square.")
  shift = match @relation {
    :west_of => -1
    :east_of => 1
    else => 0
  }

  Spot.all.get(Int(named) + shift) else fail refusal(only_snow)
}

fn Words.spot(self) -> Spot {
  mention = @mentions().first()
    else fail refusal("Where? The dials are marked SILL, PUMP, BENCH, WALL and STEPS.")

  mention.spot()
}

fn Words.has_target(self) -> Bool {
  @named(place_named) is not none or @named(person_named) is not none
}

// "Turn the mirror east" means one thing on the ridge, and another in the village.
fn Words.is_about_cranks(self, you: Place) -> Bool {
  if @rules_out_ridge_mirror() { return false }
  has_facing = @named(direction_named) is not none
    and not @mentions().any(mention => mention.relation is :west_of | :east_of)
  you is :ridge
    or @find_mirror() is not none
    or @has_any(["crank"])
    or (@named(material_named) is none and not has_facing)
}

fn Words.aim_or_set(self, you: Place) -> Command {
  if @is_about_cranks(you) { @aim() } else { @set(you) }
}

fn Words.aim(self) -> Command {
  mirror = @mirror()?.mirror
  match @named(direction_named) {
    some(:east) if not @has_target() => :nudge(mirror, :east)
    some(:west) if not @has_target() => :nudge(mirror, :west)
    else => :aim(mirror, @spot())
  }
}

// In "hold the light", the light is what's held and not what's waited for.
fn Words.hold(self) -> Command {
  if @without_people().rules_out_ridge_mirror() { fail refusal(no_crank) }
  spot = if @has_target() { some(@spot()) } else { none }
  rest = @without_mirror().all.filter(word => not is_sun(word))
  :hold(@mirror(), spot, Words { all: rest }.how_long())
}
