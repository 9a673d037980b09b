import ../helpers { game_after }

// --- Giving and ending a turn ---

test "only those who have confided will take a turn" {
  expect reply_to("down; wait for sun; ask hedda to hold the pump").contains("I hardly know you")
  expect reply_to("go wall; ask pim to hold the pump").contains("I can't reach")
}

test "a neighbour climbs up and holds the patch, every day until released" {
  var game = Game()
  expect game.play(make_peace).contains("Ask either of us")
  expect game.play("ask hedda to hold the sill").starts_with("Hedda will hold the morning mirror")
  expect game.play("wait 25").contains("The sun is on the school wall.")
  expect game.play("wait 5").contains("The sun is on the bakehouse sill.")
  expect game.play("wait 35").contains("The sun is on the bakehouse sill.")
  expect game.play("sleep; wait until 10").contains("Hedda is at the crank")
  expect game.play("aim at pump") == "Hedda has that crank. You could ask."
  expect game.play("tell hedda to stop; look").contains("a low wall")
}

test "a neighbour who's on the ridge early, or released, holds nothing" {
  var game = game_after("{make_peace}; ask hedda to hold noon on the sill; up; aim at pump")
  expect game.play("wait until 10:55").contains("dark: a bench")
  expect game.world.place_of(:hedda) == :ridge
  expect game.play("wait 5").contains("dark: a stone sill")
  expect game.play("wait until 12:55").contains("dark: a stone sill")
  expect game.play("tell hedda to stop; look").contains("empty snow, east of the village")
  expect game.world.place_of(:hedda) == :ridge
}

test "two people can't have the same turn" {
  var game = Game()
  _ = game.play("{make_peace}; ask hedda to hold noon on the sill")
  expect game.play("ask aksel to hold noon on the steps").ends_with("That lets Hedda off.")
  expect game.play("mirrors").contains("11:00-13:00  Aksel holds it on the chapel steps")
}

test "a turn has to fit the person's day, and by default isn't someone else's" {
  var game = game_after(helpers.to_bertas_trust)
  expect game.play("ask berta to hold morning on pump") == "Berta has work to do until 11:00."
  expect game.play("ask berta to hold the yard").starts_with("Hold it where?")
  expect game.play("ask berta to stop") == "Berta hasn't promised you a turn."
  expect game.play("ask berta to hold the pump").starts_with("Berta will hold the noon mirror")
  expect reply_to("{make_peace}; ask hedda to hold the pump; ask aksel to hold the pump")
    .starts_with("Aksel will hold the noon mirror")
}

test "asking whoever has the crank to move the patch doesn't take them off it" {
  var game = game_after("{make_peace}; ask Hedda to hold the sill; up")
  expect game.play("aim at the pump") == "Hedda has that crank. You could ask."
  expect game.play("ask Hedda to hold the pump").starts_with("Hedda will hold the morning mirror")
  expect game.world.patch() == :pump
}

test "asking a second neighbour doesn't let the first one off while a turn is free" {
  var game = game_after("{make_peace}; ask Hedda to hold afternoon on the sill; wait until 12:10")
  game.find(:aksel)
  expect game.play("ask Aksel to hold the pump").starts_with("Aksel will hold the morning mirror")
  expect game.world.rota.mirror_of(:hedda) == :afternoon
}

test "telling Hedda to stop the noon mirror doesn't stop the morning one" {
  game = game_after("{make_peace}; ask Hedda to hold the sill")
  game.expect_refusal(
    "tell Hedda to stop the noon mirror",
    "Hedda's turn is at the morning mirror.",
  )
}

test "a turn is ended only at the mirror that's named" {
  hers = each(Mirror.all)
  start = game_after("{make_peace}; ask Hedda to hold {hers} on the sill")
  for (name, named) in mirror_names {
    game = start.after("ask Hedda to stop holding the {name} mirror")
    expect (name, game.world.rota.at(hers) is none) == (name, named == hers)
  }
}

// --- When the patch swings back ---

test "the patch doesn't leap without a word when Berta is told to stop" {
  var game = game_after(helpers.to_bertas_trust)
  request = "ask berta to hold the afternoon mirror on the bench"
  expect game.play("{request}; ask berta to stop")
    == "Berta will leave the afternoon mirror to drift."
  expect game.play("{request}; go to the ridge; wait 110").contains("Berta is at the crank")
  expect game.play("ask berta to stop")
    == "Berta will leave the afternoon mirror to drift. It swings back to your chalk mark."
  expect game.play("look").contains("one patch of the dark: a low wall")
}

test "whoever is told to stop says that the mirror swings back just when they're working it" {
  mirror = each(Mirror.all)
  var start = game_after(helpers.to_whole_relay)
  person = start.world.rota.at(mirror)?.person else panic("nobody has that turn")
  _ = start.play("sleep")
  var at_work = 0
  while start.world.now <= hours.sunset {
    var game = Game { ..start, you: start.world.place_of(person) }
    is_working = game.you is :ridge and mirror.has_sun(game.world.now)
    swing = if is_working { " It swings back to your chalk mark." } else { "" }
    expect game.respond("tell {person} to stop")
      == "{person.label} will leave the {mirror.name} mirror to drift.{swing}"
    if is_working {
      expect game.world.patch() == start.world.cranks.spot(mirror, start.world.now)
      at_work += 1
    }

    _ = start.play("wait 5")
  }

  expect at_work == 24
}

test "the patch doesn't leap without a word when whoever has the crank is moved or let off" {
  swing = "The morning mirror swings back to your chalk mark."
  var moved = game_after("{make_peace}; ask Hedda to hold the sill; wait until 10:25")
  var let_off = copy moved
  expect moved.play("up; ask Hedda to hold noon on the sill").ends_with("each day. {swing}")
  let_off.find(:aksel)
  expect let_off.play("ask Aksel to hold morning on the sill").ends_with("Hedda off. {swing}")
}

test "a patch that goes to just where it was asked for needs no more words" {
  var game = game_after(helpers.to_second_afternoon)
  var elsewhere = copy game
  expect game.world.patch() == :bench
  expect game.play("ask Orm to hold afternoon on the pump").ends_with("That lets Berta off.")
  expect game.world.patch() == :pump
  expect elsewhere.play("ask Orm to hold afternoon on the wall").ends_with("your chalk mark.")
}

test "any request for a turn says that the mirror swings back just when the patch leaps there" {
  var start = game_after(helpers.to_whole_relay)
  person = each(Person.hedda, Person.aksel, Person.berta, Person.orm)
  _ = start.play("sleep")
  var leaps = 0
  while start.world.now <= hours.sunset {
    now = start.world.now
    sunny = mirrors.current(now)
    for mirror in Mirror.all {
      var game = Game { ..start, you: start.world.place_of(person) }
      reply = game.respond("ask {person} to hold {mirror} on the sill")
      is_held =
        game.world.rota.at(sunny) is some(turn) and game.world.place_of(turn.person) is :ridge
      is_as_asked = mirror == sunny and game.world.patch() == :sill
      has_leapt = game.world.patch() != start.world.patch() and not is_held and not is_as_asked
      swing = " The {sunny} mirror swings back to your chalk mark."
      expect (reply, reply.ends_with(swing), reply.contains("swings"))
        == (reply, has_leapt, has_leapt)
      if has_leapt {
        expect game.world.patch() == start.world.cranks.spot(sunny, now)
        leaps += 1
      }
    }

    _ = start.play("wait 5")
  }

  expect leaps > 0
}

// --- Reading a request ---

const unclear_request = "Try ASK HEDDA TO HOLD THE BENCH, or ASK HEDDA TO STOP."

test "a request is what the person is asked to do, whatever else the line says" {
  start = game_after("{make_peace}; ask Hedda to hold morning on the sill")
  order = each("hold the pump", "keep it on the pump", "take a turn at the pump", "stop", "rest")
  for opening in ["ask Hedda to", "Hedda, please"] {
    for aside in ["for the rest of the winter", "so you can rest", "to help me"] {
      start.expect_alike("{opening} {order} {aside}", "ask Hedda to {order}")
    }
  }

  for opening in ["ask Hedda not to", "tell Hedda never to", "Hedda, don't"] {
    start.expect_refusal("{opening} {order}", unclear_request)
  }

  start.expect_refusal("ask Hedda to {order} so I can rest", unclear_request)
  start.expect_refusal("ask Hedda to {order} to help Berta", unclear_request)
  start.expect_refusal("ask Hedda to {order} for the rest of the day", unknown("day"))
  start.expect_refusal("ask Hedda to {order} and never stop", unknown("and"))

  for topic in ["about my {order}", "about how to {order}", "for the rest of the story"] {
    start.expect_alike("ask Hedda {topic}", "talk to Hedda")
  }
}

test "asking Hedda to hold it for the rest of the winter doesn't end her turn" {
  var game = game_after("{make_peace}; ask Hedda to hold the sill")
  expect game.play("ask Hedda to hold the pump for the rest of the winter")
    .starts_with("Hedda will hold the morning mirror on the pump")
}

test "holding the light on Berta's dough asks nothing of Berta" {
  expect reply_to("hold the light on Berta's dough")
    .starts_with("You keep the light on the bakehouse")
}

test "HOLD asks nothing of somebody who's named after it" {
  start = game_after(each("look", make_peace))
  for person in Person.all {
    for shape in ["hold the light on P's wall", "keep it on the wall for P"] {
      start.expect_alike(shape.replace("P", person.label), "hold the wall")
    }

    start.expect_refusal("hold the light on {person.label}", dials)
  }
}

test "a neighbour who's asked to hold something that was lent takes no turn at a crank" {
  game = game_after(make_peace)
  for name in things.map(thing => thing.0).filter(name => name != "mirror") + ["Hedda's mirror"] {
    for order in ["ask Hedda to hold", "tell Aksel to turn", "Aksel, keep"] {
      game.expect_refusal("{order} {name} on the pump", "That has no crank.")
    }
  }

  game.expect_refusal("hold Hedda's mirror on the pump", "That has no crank.")
}

test "a request can still name a place's owner, the jam jar or a plain mirror" {
  line = each(
    "ask Hedda to hold the mirror on the wall",
    "Hedda, hold the morning mirror on the jam jar",
    "ask Hedda to hold Orm's bit of the wall",
  )
  expect reply_to("{make_peace}; {line}")
    .starts_with("Hedda will hold the morning mirror on the school wall")
}

test "offering Aksel my help doesn't move his turn" {
  var game = game_after(helpers.to_three_turns)
  expect game.world.rota.at(:noon) == Turn { person: :aksel, spot: :wall }
  for line in [
    "ask Aksel if I can help with the pump",
    "Aksel, can I hold the pump?",
    "tell Aksel I will stop",
    "I ask Aksel to hold the pump",
  ] {
    game.expect_refusal(line, "Try ASK AKSEL TO HOLD THE BENCH, or ASK AKSEL TO STOP.")
  }

  expect game.play("ask Aksel if I can sit here").contains("\"")
}

// --- Naming a second person ---

test "taking over from somebody isn't a place to start from" {
  var game = game_after(make_peace)
  game.expect_refusal("ask Hedda to take over from Aksel and hold the pump", unclear_request)
  expect game.play("ask Hedda to take over from me, hold the pump")
    .starts_with("Hedda will hold the morning mirror on the pump")
}

// Each name for each person.
const person_names: List<(Text, Person)> = Person.all.map(person => ("{person.label}", person)) + [
  ("the baker", Person.berta),
  ("the old sexton", :orm),
  ("the joiner", :aksel),
  ("the keeper", :signe),
]

test "a line that would give or end a turn is refused if it names anyone else, anywhere in it" {
  set_time_limit(120s)
  game = game_after(helpers.to_three_turns)
  shapes = """
    ask A to take B's turn at the pump;ask A to take over from B and hold the pump
    ask A to take a turn from B, west of the pump;ask A to take B's cranks at the pump
    ask A to take B's pump turn;ask A to hold for B the pump;ask A to hold the pump for B
    ask A and B to hold the wall;A and B, hold the wall;ask A to hold Pim's wall with B
    tell A that B can stop;ask A to tell B to stop;A, stop B's turn;tell A to rest, so B can
    """

  for first in Person.all {
    name = first.name.upper_ascii()
    reason = "Try ASK {name} TO HOLD THE BENCH, or ASK {name} TO STOP."
    for (other, second) in person_names {
      for shape in shapes.split_in(ascii_set(";\n")) {
        line = shape.replace("B", other.lower_ascii()).replace("A", first.name)
        if second != first { game.expect_refusal(line, reason) }
      }
    }
  }
}

test "whose a place is makes no difference to a request, and nor does a name that's said twice" {
  start = game_after(helpers.to_three_turns)
  shape =
    each("ask Hedda to hold noon on P", "Orm, keep it behind P", "tell Aksel to stop holding P")
  places = """
    A's wall;old A's school wall;A's jam jar;A's warm old wall;A and B's wall
    A's and B's wall;A, Orm and B's wall;the wall of A;the wall of A and B
    the wall, away from A's sill
    """

  for (name, _) in person_names {
    for place in places.split_in(ascii_set(";\n")) {
      line = shape.replace("P", place.replace("B", "the cat").replace("A", name.lower_ascii()))
      start.expect_alike(line, shape.replace("P", "the wall"))
      expect start.after(line) != start
    }
  }

  var game = copy start
  expect game.play("ask Aksel the joiner to stop").starts_with("Aksel will leave the noon mirror")
  expect game.play("ask Hedda about Berta and Orm").contains("\"")
}
