import ../helpers { game_after }

// --- Standing a reflector, and where its light goes ---

test "a borrowed pan turns the light round a corner, and that earns a mirror" {
  var game = Game()
  expect game.play("set pan south") == "You have nothing like that on the sledge."
  expect game.play(earn_milk_pan).contains("a copper milk pan")
  expect game.play("go steps; set pan south")
    .contains("When the sun is here, it will go to the churchyard.")
  expect game.play("south; wait for sun").contains("The beam comes in from the north.")
  expect game.play("wait 15; talk to orm").contains("the vestry wardrobe")
  expect game.play("north; set mirror west")
    .starts_with("You put Berta's milk pan back on the sledge.")
  expect game.play("i")
    .ends_with("with Berta's milk pan.\nThe vestry mirror is on the chapel steps, facing west.")
  expect game.play("go kitchen; set pan east; take; take") == "You haven't left anything here."
  expect game.play("go steps; take; go kitchen; set mirror east").contains("under these beams")
}

test "a pan can't be stood on the mountain, or facing a wall" {
  expect reply_to("{earn_milk_pan}; set pan west") == "There's only a wall to the west."
  expect reply_to("{earn_milk_pan}; up; set pan south").starts_with("The wind would have it.")
}

test "the beam can be followed to its end, which says why it ends there" {
  var game = Game()
  _ = game.play("{earn_both_pans}; set pan south; south; set pan south; up; aim afternoon at pump")
  expect game.play("go pump; wait until 13")
    .contains("standing in the sun. It goes on to the south.")
  expect game.play("follow").contains("comes in from the north. It goes on to the south.")
  expect game.play("follow").contains("Coming off copper, it spreads")
  expect game.play("follow") == "This is as far as the light goes."
}

test "Jorun's sheets stop the beam until she takes them in" {
  var game = Game()
  _ = game.play("{earn_both_pans}; set pan south; south; set pan south; sleep; go wash lane")
  expect game.play("wait until 11").contains("It ends on Jorun's sheets")
  _ = game.play("up; aim afternoon at pump; go wash lane")
  expect game.play("wait until 13").contains("It goes on to the south.")
}

// --- Saying which reflector ---

const not_left_here = "That isn't something you've left here."

const not_on_sledge = "You have nothing like that on the sledge."

test "a reflector can be chosen by name, and turned or swapped where it stands" {
  var game = Game()
  _ = game.play("{earn_enough}; go pump")
  expect game.play("set it south") == "A pan, or a mirror?"
  expect game.play("set pan") == "Facing which way? Try SET PAN SOUTH."
  expect game.play("set Jorun's pan east").starts_with("You stand Jorun's jam pan facing east.")
  expect game.play("turn it west").starts_with("You stand Jorun's jam pan facing west.")
  expect game.play("set glue pan south").starts_with("You put Jorun's jam pan back on the sledge.")
  expect game.play("set vestry mirror south") == "You have nothing like that on the sledge."
  expect game.play("go bedside; set pan west").starts_with("This is where it all has to come to.")
}

test "a pan isn't stood in the wrong place, or taken by getting up" {
  var game = game_after("{earn_milk_pan}; go to the bench")
  game.expect_refusal("set the pan on the steps", not_there)
  expect game.play("aim the pan at the wall").starts_with("You stand Berta's milk pan facing east.")
  for line in ["get up", "take mirror", "take the jam pan"] {
    game.expect_refusal(line, not_left_here)
  }

  expect game.play("inventory").ends_with("Berta's milk pan is at the bench, facing east.")
  expect game.play("pick up the pan") == "You put Berta's milk pan back on the sledge."
}

test "the pan that stands here isn't moved by a line about something else" {
  game = game_after("{earn_milk_pan}; go pump; set pan east")
  game.expect_refusal("turn the pan at the yard west", not_there)
  game.expect_refusal("set the pan at the steps facing south", not_there)
  game.expect_refusal("set off south", not_on_sledge)
  game.expect_refusal("take the joiner's pan", not_left_here)
}

test "a reflector is taken by a line that names it, its kind or nothing, and by no other" {
  start = game_with_everything()
  for standing in Reflector.all {
    var before = copy start
    _ = before.play("set {standing.label} south")
    var taking: List<Text> = [
      "take", "take it", "pick up", "pick it up", "get it", "take the reflector",
    ]
    var refused: List<Text> = [
      "get up",
      "get down",
      "take a nap",
      "take the jam jar",
      "take the noon mirror",
    ]
    for person in Person.all { refused.push("take {person.label}'s hand") }
    for (name, meant) in things {
      lines: List<Text> = ["take {name}", "pick {name} up", "remove {name} from the pump"]
      if meant.has(standing) { taking.append(lines) } else { refused.append(lines) }
      refused.push("take {name} from the steps")
      before.expect_refusal("take {name} on the steps", not_there)
    }

    for line in refused {
      before.expect_refusal(line, not_left_here)
      expect reply_to("down; {line}") == "You haven't left anything here."
    }

    for line in taking {
      game = before.after(line)
      expect (line, game == start) == (line, true)
    }
  }
}

test "only a reflector that's named is stood" {
  start = game_with_everything()
  for (name, meant) in things {
    game = start.after("set {name} south, toward Orm")
    stood = game.world.stands.at(:pump)?.reflector
    expect (name, stood) == (name, meant.first())
  }
}

test "a reflector answers to its owner by any name, and to nobody else" {
  start = game_with_everything()
  owners: List<(Text, Reflector?)> = [
    ("the baker", some(:milk_pan)),
    ("the washerwoman", some(:jam_pan)),
    ("the joiner", some(:glue_pan)),
    ("the sexton", some(:vestry_mirror)),
    ("Hedda", some(:oak_mirror)),
    ("Pim", none),
    ("the keeper", none),
    ("the cat", none),
  ]

  for (owner, lent) in owners {
    for standing in Reflector.all {
      name = "{owner}'s {if standing.material is :glass { "mirror" } else { "pan" }}"
      var game = copy start
      _ = game.play("set {standing.label} south; take {name}")
      expect (name, game.world.stands.at(:pump) is none) == (name, lent == standing)
    }
  }
}

test "a reflector is turned by a line that names it or nothing, and by no other" {
  var start = game_with_everything()
  _ = start.play("set {each(Reflector.all).label} east")
  for verb in ["set", "put", "turn", "point", "face"] {
    for thing in ["off", "out", "the mittens", "Signe's sledge", "my back", "the cat"] {
      start.expect_refusal("{verb} {thing} south", not_on_sledge)
    }

    for thing in ["", "it", "this", "the reflector", "to the"] {
      game = start.after("{verb} {thing} south")
      expect (thing, game.world.stands.at(:pump)?.facing) == (thing, some(Direction.south))
    }
  }
}

// --- Saying where it is, and what it faces ---

test "a reflector is stood on or in a place only by someone who's there" {
  start = game_after(earn_milk_pan)
  link = each("on", "in")
  for you in Place.all {
    for place in Place.all {
      game = Game { ..start, you }
      line = "set the pan {link} {place.label} facing south"
      if place == you {
        game.expect_alike(line, "set the pan south")
      } else {
        game.expect_refusal(line, not_there)
      }
    }
  }
}

test "a reflector can still be aimed at or toward a place" {
  line = each(
    "aim pan at",
    "set pan toward",
    "set pan on the pump facing",
    "put pan in the square toward",
  )
  expect reply_to("{earn_milk_pan}; go pump; {line} the sill")
    .starts_with("You stand Berta's milk pan facing west.")
}

test "a reflector that's given a facing is stood at a place only by someone who's there" {
  start = game_after(earn_milk_pan)
  shape = each("set the pan at P facing south", "turn the pan at P south", "set pan at P toward s")
  for you in Place.all {
    for place in Place.all {
      game = Game { ..start, you }
      line = shape.replace("P", place.label)
      if place == you {
        game.expect_alike(line, "set the pan south")
      } else {
        game.expect_refusal(line, not_there)
      }
    }
  }

  var game = Game { ..start, you: :pump }
  game.expect_refusal("set the pan at the steps toward the churchyard", not_there)
  game.expect_refusal("aim the pan south at the steps", not_there)
  expect game.play("aim the pan south at the yard").starts_with("You stand Berta's milk pan")
}

// Puts the player at a place, with the jam pan standing there if there's room for it.
fn Game.with_pan_at(self, you: Place) -> Game {
  var game = Game { ..self, you }
  for way in Direction.all { _ = game.respond("set the jam pan {way}") }
  game
}

// The ways to say where a reflector is, with R for the reflector and P for the place.
const sited_names: List<Text> = [
  "P R", "P's R", "P's old R", "the R by P", "the R near P", "the R of P", "the R just by P",
]

test "a reflector that's named by a place is treated as the one at that place, anywhere" {
  set_time_limit(120s)
  start = game_after(helpers.to_three_turns)
  thing = each("pan", "jam pan", "reflector")
  name = each(sited_names).replace("R", thing)
  for you in Place.all.filter(place => place is not :ridge) {
    before = start.with_pan_at(you)
    for place in Place.all {
      for order in ["take N", "pick N up", "turn N north", "set N facing west"] {
        line = order.replace("N", name.replace("P", place.label))
        before.expect_alike(line, order.replace("N", "the {thing} at {place.label}"))
        expect (you, line, place == you or before.after(line) == before) == (you, line, true)
      }
    }
  }
}

test "a reflector's own place isn't what it's aimed at, and another's still is" {
  start = game_after(helpers.to_mirror_in_yard)
  for name in sited_names.map(shape => shape.replace("R", "mirror")) {
    for goal in [
      "at the pump",
      "toward Wash Lane",
      "at the pump mirror",
      "to the Wash Lane mirror",
    ] {
      var game = copy start
      game.expect_refusal("turn {name.replace("P", "the court")} {goal}", not_there)
      line = "turn {name.replace("P", "the yard")} {goal}"
      expect (line, game.respond(line).starts_with("You stand the vestry mirror facing north."))
        == (line, true)
    }

    start.expect_refusal("turn {name.replace("P", "the pump")}", not_there)
    start.expect_refusal("set facing north {name.replace("P", "the pump")}", not_there)
  }
}

test "TAKE goes by where the reflector is said to be, and not by where it's going" {
  start = game_with_everything()
  standing = start.with_pan_at(:pump)
  for words in [
    "pump", "east of the sill", "west of the bench", "by the square", "to the yard",
    "into the yard", "up the steps", "for the court", "facing the sill", "back on the sledge",
    "onto the sledge",
  ] {
    game = standing.after("take the pan {words}")
    expect (words, game == start) == (words, true)
  }

  for words in ["yard", "east of the pump", "west of the sill", "by Berta's sill"] {
    standing.expect_refusal("take the pan {words}", not_left_here)
  }
}

test "whatever stands here, a reflector on the sledge isn't taken, and is all that SET chooses from" {
  set_time_limit(120s)
  bare = game_with_everything()
  shape = each(
    "N from the sledge",
    "N from my old sledge",
    "N on Signe's sledge",
    "N in the sledge",
    "the sledge's N",
  )

  for standing in Reflector.all {
    var start = copy bare
    _ = start.play("set {standing.label} south")
    for (name, meant) in things {
      sought = shape.replace("N", name.trim_prefix("the "))
      start.expect_refusal("take {sought}", not_left_here)
      for facing in ["west", "facing west", "toward the sill"] {
        line = "set {sought} {facing}"
        if meant.first_where(reflector => reflector != standing) is some(chosen) {
          start.expect_alike(line, "set {chosen.label} west")
        } else {
          start.expect_refusal(line, not_on_sledge)
        }
      }
    }

    start.expect_refusal("get the {standing.label} off the sledge", not_left_here)
  }
}
