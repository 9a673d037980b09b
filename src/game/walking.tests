import ../helpers { game_after }

// --- Walking ---

test "you can walk by steps or by name" {
  expect reply_to("down").starts_with("The Bench")
  expect reply_to("down; west; south").starts_with("Wash Lane")
  expect reply_to("go to the bedside; up").starts_with("The Ridge")
}

test "walls and locked doors stop you" {
  expect reply_to("west") == "There's no way west from here."
  expect reply_to("go yard; east") == "The workshop's doors are locked."
}

test "a step takes five minutes, so the path takes half an hour" {
  expect reply_to("down").starts_with("The Bench, 9:30 on day 1")
  expect reply_to("down; west; look; look").starts_with("The Pump, 9:35 on day 1")
}

test "a place is described on the first visit, and after that when you look" {
  expect reply_to("down").contains("worn pale")
  expect not reply_to("down; west; east").contains("worn pale")
  expect reply_to("down; west; east; look").contains("worn pale")
}

test "at night the lanes are empty" {
  expect reply_to("go wash lane; wait until 20").ends_with("It's night.")
}

test "the map says where you are" {
  expect reply_to("go goat lane; map").ends_with("bedside\n\nYou're in Goat Lane.")
}

test "the grave yard isn't the timber yard, and the church yard isn't the chapel steps" {
  var game = Game()
  expect game.play("go to the grave yard").starts_with("The Churchyard, 9:45")
  expect game.play("go to the timber yard").starts_with("The Timber Yard, 10:15")
  expect game.play("go to the church yard").starts_with("The Churchyard, 10:45")
  expect game.play("wait in the grave yard for 5 minutes") == "It's 10:50. There's no sun here."
}

// --- Lines with no verb ---

const not_known = "That isn't something you know how to do. Try HELP."

test "trying to move the patch doesn't walk you off the ridge" {
  game = Game()
  game.expect_refusal("move the patch to the pump", not_known)
  game.expect_refusal("thaw the pump", not_known)
}

test "a line with no known verb is a walk if it only says where to, and is otherwise refused" {
  start = Game { ..Game(), you: each(Place.ridge, Place.pump, Place.court) }
  others = ["thaw", "light", "move the sun to", "linger at", "wiat in", "how far", "leave", "give"]
  walking = ["", "to", "back to", "run to", "head for", "move", "let's return to"]
  goals: List<Text> = ["north", "e", "up", "down", "Signe", "the old keeper"]
  for goal in goals + Place.all.map(place => "{place.label}") {
    for words in others { start.expect_refusal("{words} {goal}", not_known) }
    for words in walking { start.expect_alike("{words} {goal}", "go {goal}") }
  }
}

// --- Finding people ---

test "from the ridge, WHERE knows only of those who are up there or lit, and of Signe" {
  var game = Game()
  expect game.play("where is Berta") == "You don't know where Berta is."
  expect game.play("where is the cat") == "The cat is at the bench."
  expect game.play("where is Signe") == "Signe is in her bed."
  expect game.play("aim at the sill; where is Berta") == "Berta is at the bakehouse sill."
  expect game.play("where is the cat") == "You don't know where the cat is."
  expect game.play("south; where is Orm") == "Orm is on the chapel steps."
  game = game_at_the_cranks()
  expect game.play("where is Hedda") == "Hedda is here."
}

test "somebody can be followed home by WHERE, until they've gone in" {
  var game = game_after("go to goat lane; wait until 17")
  expect game.play("where is Pim") == "Pim is on the chapel steps."
  expect game.play("wait 5; where is Pim") == "Pim is in the churchyard."
  expect game.play("wait 5; where is Pim") == "You don't know where Pim is."
  expect game.play("wait until 7:55 am; where is Pim") == "You don't know where Pim is."
  expect game.play("wait 5; where is Pim") == "Pim is in the churchyard."
}

// What WHERE should say, going by the beam, the clock and MAP's words, and not by `sight`.
fn Game.whereabouts_due(self, person: Person) -> Text {
  place = @world.place_of(person)
  is_in = place == person.home and not 8 * 60 <= @world.now < 17 * 60
  if person is not :signe and (is_in or (@you is :ridge and not @is_in_view(place))) {
    return "You don't know where {person.label} is."
  }

  name = if person is :cat { "The cat" } else { person.label }
  if place == @you { return "{name} is here." }
  if person is :signe { return "Signe is in her bed." }
  var there = Game { ..self, you: place }
  map = there.respond("map")
  "{name} is {map.cut_text("You're ").1 else panic("MAP doesn't say where you are")}"
}

test "all day and night, anywhere, WHERE says where people really are, and changes nothing" (
  progress: u16,
  whims: Whims,
  you: Place,
) {
  set_time_limit(120s)
  var start = game_astray(progress, whims)
  if village.is_shut_off(you, start.world.doors()) { return }
  for _ in 0..42 {
    for place in [you, Place.ridge] {
      before = Game { ..start, you: place }
      var game = copy before
      for person in Person.all {
        expect game.respond("where is {person.label}") == before.whereabouts_due(person)
      }

      expect game == before
    }

    _ = start.play("wait 35")
  }
}

test "from the ridge, you can go to somebody only if they're lit" {
  var game = Game()
  game.expect_refusal("go to Berta", "You don't know where Berta is.")
  expect game.play("aim at the sill; go to Berta").starts_with("The Bakehouse Sill, 9:40")
  expect reply_to("go to Signe").starts_with("The Bedside")
}

test "whoever you go to carries on with their day, even if you pass them on the way" {
  var game = game_after("{make_peace}; ask Hedda to hold noon on the sill; go cairn")

  // It's 10:15, and she has come four steps up from the bench.
  expect game.play("where is Hedda") == "Hedda is on the scree."
  expect game.play("go to Hedda").starts_with("The Scree, 10:20")
  expect game.play("where is Hedda") == "Hedda is at the cairn."
}

test "GO TO a person is GO TO the place that WHERE gives, or is refused in WHERE's words" (
  progress: u16,
  whims: Whims,
  you: Place,
) {
  set_time_limit(120s)
  var start = game_astray(progress, whims)
  if village.is_shut_off(you, start.world.doors()) { return }
  for _ in 0..16 {
    before = Game { ..start, you }
    for person in Person.all {
      line = "go to {person.label}"
      due = before.whereabouts_due(person)
      if person is not :signe and (due.starts_with("You don't know") or due.ends_with("here.")) {
        before.expect_refusal(line, due)
      } else {
        before.expect_alike(line, "go to {before.world.place_of(person).label}")
      }
    }

    _ = start.play("wait 95")
  }
}
