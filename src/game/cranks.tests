import ../helpers { game_after }

// --- Aiming and holding ---

test "aim where you want to be and you miss it, but aim behind and you meet it" {
  expect reply_to("aim at bench; down").contains("The sun is on the school wall.")
  expect reply_to("aim at pump; down").contains("You're standing in the sun.")
}

test "the patch drifts off the square, and the next mirror takes over" {
  expect reply_to("wait")
    .starts_with("It's 9:30. The morning mirror lights one patch of the dark: a low wall")
  expect reply_to("wait; wait; wait").contains("empty snow, east of the village")
  expect reply_to("wait 90; wait for sun").starts_with("It's 11:00. The noon mirror")
  expect reply_to("wait until 15").contains("The sun has gone for today.")
}

test "a mirror can be aimed ahead, and does the same again the next day" {
  var game = Game()
  expect game.play("aim afternoon at sill")
    .ends_with("sill 13:00, pump 13:30, bench 14:00, wall 14:30")
  expect game.play("go sill; wait for sun").starts_with("It's 13:00. You're standing in the sun.")
  expect game.play("sleep; go sill; wait for sun").starts_with("It's 13:00. You're standing")
}

test "the crank moves the patch a spot at a time, and can fetch it back from the snow" {
  expect reply_to("crank west").contains("a pump")
  expect reply_to("crank west; crank west; crank west") == "There's only snow that way."
  expect reply_to("wait 110; crank west").contains("three steps")
}

test "you can hold the patch still, until that mirror loses the sun" {
  expect reply_to("hold 90")
    .contains("It's 10:30. The morning mirror lights one patch of the dark: a bench")
  expect reply_to("hold the pump").starts_with("You keep the light on the pump")
  expect reply_to("wait until 16; hold the pump") == "There's no sun to hold."
  expect reply_to("hold 5 hours").contains("It's 11:00.")
}

test "the cranks can't be worked from below" {
  expect reply_to("down; {each("aim at pump", "crank east", "hold")}")
    == "The cranks are up on the ridge."
}

// --- Saying where the light should go ---

const snow = "There's only snow that way."

test "aiming behind a place, as Signe's note says, lights the one to its west" {
  var game = Game()
  expect game.play("aim behind the sill") == snow
  expect game.play("aim east of the steps") == snow
  expect game.play("aim noon west of the pump")
    .ends_with("sill 11:00, pump 11:30, bench 12:00, wall 12:30")
  expect game.play("aim afternoon east of the pump")
    .ends_with("bench 13:00, wall 13:30, steps 14:00")
  expect game.play("aim behind the bench").contains("one patch of the dark: a pump")
  expect game.play("down").contains("You're standing in the sun.")
}

test "aiming at Berta isn't about her pan" { expect reply_to("aim at Berta") == dials }

test "each way of saying where the light should go puts it there, by the map" {
  at_peace = game_after(make_peace)
  sides: List<(Text, Direction?)> = [
    ("at", none),
    ("on", none),
    ("behind", some(:west)),
    ("just behind", some(:west)),
    ("west of", some(:west)),
    ("to the west of", some(:west)),
    ("east of", some(:east)),
  ]

  for spot in Spot.all {
    for (words, side) in sides {
      meant = if side is some(way) { village.neighbour(spot.place, way) } else { some(spot.place) }
      for name in [spot.name, spot.place.label, "the old {spot.name}"] {
        for order in ["aim", "turn the mirror", "hold it 5 minutes", "ask Hedda to hold noon"] {
          is_asked = order.starts_with("ask")
          var game = if is_asked { copy at_peace } else { Game() }
          line = "{order} {words} {name}"
          if meant is none {
            game.expect_refusal(line, snow)
            continue
          }

          _ = game.respond(line)
          lit = if is_asked { game.world.rota.at(:noon)?.spot } else { game.world.patch() }
          expect (line, lit?.place) == (line, meant)
        }
      }
    }
  }
}

test "what's aimed at is never taken for a reflector" {
  var game = Game()
  for person in Person.all {
    for order in ["aim at", "aim the mirror at", "aim noon behind", "point it east of"] {
      game.expect_refusal("{order} {person.label}", dials)
    }

    expect game.play("aim at {person.label}'s sill").contains("a stone sill")
  }

  expect game.play("aim at the jam jar").contains("a low wall")
}

test "in the village, aiming east of a place is still about the cranks" {
  game = game_after("{earn_milk_pan}; go bench; set pan west")
  game.expect_refusal(
    "aim {each("at", "behind", "east of")} the pump",
    "The cranks are up on the ridge.",
  )
}

test "turning the mirror from the bench to the pump lights the pump" {
  expect reply_to("turn the mirror from the bench to the pump").contains("dark: a pump")
  expect reply_to("go from the ridge to the pump").starts_with("The Pump")
  expect reply_to("{earn_milk_pan}; go pump; set pan east; turn the pan from east to west")
    .starts_with("You stand Berta's milk pan facing west.")
}

test "the cranks can be aimed, and so can the light at Aksel and Hedda's bench" {
  var game = Game()
  expect game.play("aim the cranks at the pump") == reply_to("aim at the pump")
  expect game.play("aim at Aksel and Hedda's bench") == reply_to("aim at the bench")
  expect game == Game()
}

// --- Saying which mirror ---

const which_mirror = "Which mirror? They're MORNING, NOON and AFTERNOON."

// Each way to have a mirror turned, with M for the words that say which.
const turning_shapes: List<Text> = [
  "aim M at the sill",
  "turn M west",
  "hold M on the sill",
  "ask Hedda to hold M on the sill",
]

test "holding the noon mirror at nine leaves the morning mirror alone" {
  var game = Game()
  game.expect_refusal("hold the noon mirror on the pump", "The noon mirror doesn't have the sun.")
  expect game.play("mirrors").contains("9:00-11:00  bench 9:00, wall 9:30, steps 10:00\n")
  expect game.play("hold the morning mirror behind the bench 10")
    .contains("It's 9:10. The morning mirror lights one patch of the dark: a pump")
  expect game.play("hold until noon").contains("It's 11:00.")
}

test "no command turns a mirror other than the one that's named, at any hour" {
  start = game_after("wait until {each("8:30", "9:20", "10:55", "11", "12:55", "13", "15")}")
  for (name, named) in mirror_names {
    for shape in [
      "hold M",
      "hold the pump M",
      "hold the M mirror on the pump",
      "keep M on the steps until noon",
      "hold until 2 with the M mirror",
      "aim M at the sill",
      "first aim the M mirror at the wall",
      "aim at the middle of the square with the M crank",
      "turn the M mirror west",
    ] {
      var game = copy start
      line = shape.replace("M", name)
      _ = game.respond(line)
      for other in Mirror.all.filter(mirror => mirror != named) {
        expect (line, view.schedule(game.world, other)) == (line, view.schedule(start.world, other))
      }
    }
  }
}

test "a named mirror is held just as an unnamed one is, if it has the sun" {
  start = game_after("wait until {each("9:20", "11", "13", "15")}")
  for (name, named) in mirror_names {
    for how_long in ["", "for an hour", "until 11:30", "until noon", "until 2 in the afternoon"] {
      for mirror in [name, "the {name} mirror", "the {name} one"] {
        line = "hold {mirror} on the pump {how_long}"
        if mirrors.in_sun(start.world.now) is some(sunny) and sunny != named {
          start.expect_refusal(line, "The {name} mirror doesn't have the sun.")
        } else {
          start.expect_alike(line, "hold the pump {how_long}")
        }
      }
    }
  }
}

test "a time isn't the name of a mirror" {
  expect reply_to("hold {each("for a second", "until 1 in the afternoon")}").starts_with("You keep")
}

test "the middle of the square isn't the noon mirror, and mirror 2 isn't the morning one" {
  expect reply_to("aim at the middle of the square").starts_with("You lean on the crank.")
  expect reply_to("wait until 11; first aim at the sill").starts_with("You lean on the crank.")
  expect reply_to("aim at the pump (noon)").starts_with("You wind the noon mirror")
  expect reply_to("aim the 3rd mirror at the sill").starts_with("You wind the afternoon mirror")
  expect reply_to("aim mirror 2 at the pump") == which_mirror
}

test "a mirror whose name isn't known is asked about, and not guessed at" {
  game = game_at_the_cranks()
  noun = each("mirror", "crank")
  for shape in turning_shapes {
    for name in ["last", "other", "next", "mid-day", "afternon", "1 o'clock", "left", "fourth"] {
      game.expect_refusal(shape.replace("M", "the {name} {noun}"), which_mirror)
    }

    for number in ["1", "2", "three", "#2", "number 3"] {
      game.expect_refusal(shape.replace("M", "mirror {number}"), which_mirror)
    }
  }
}

test "a mirror's name is read whatever punctuation is round it" {
  start = game_at_the_cranks()
  for shape in turning_shapes {
    for mirror in Mirror.all {
      for marked in ["(N)", "[N]", "N:", "“N”", "‘N’", "*N*", "N…", "—N—", "\u{a0}N"] {
        line = shape.replace("M", marked.replace("N", mirror.name))
        start.expect_alike(line, shape.replace("M", mirror.name))
      }
    }
  }
}

test "a mirror is named by a word that has other meanings only where a name goes" {
  start = game_at_the_cranks()
  for shape in turning_shapes {
    bare = shape.replace("M", "it")
    for (line, meant) in [
      ("first {bare}", bare),
      ("second, {bare}", bare),
      ("{bare} for a second", bare),
      (bare.replace("sill", "middle of the square"), bare.replace("sill", "bench")),
      ("{bare} in the early afternoon", shape.replace("M", "afternoon")),
      (shape.replace("M", "the third"), shape.replace("M", "afternoon")),
      (shape.replace("M", "the 1st mirror"), shape.replace("M", "morning")),
    ] {
      // The replies may differ, since HOLD refuses a mirror by the name that it was given.
      expect (line, start.after(line) == start.after(meant)) == (line, true)
    }

    for word in ["first", "early", "late"] { start.expect_refusal("{bare} {word}", which_mirror) }
  }
}

test "naming something that was lent turns no crank" {
  for name in ["the oak mirror", "the wardrobe mirror", "Hedda's mirror", "the pan"] {
    for line in ["hold {name} on the pump", "aim {name} at the pump", "turn {name} west"] {
      var game = Game()
      _ = game.respond(line)
      expect (line, game == Game()) == (line, true)
    }
  }
}
