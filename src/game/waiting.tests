import ../helpers { game_after, walkthrough }

// --- How long a wait or a sleep lasts ---

const bad_length = "You can wait from a minute to a day. Try WAIT 20."

const no_naps = "SLEEP lasts until morning. Try WAIT 20."

test "waiting and sleeping move the clock" {
  expect reply_to("wait 12").starts_with("It's 9:15.")
  expect reply_to("wait until 2").starts_with("It's 14:00.")
  expect reply_to("down; sleep").contains("The Ridge, 8:30 on day 2")
}

test "a wait lasts as long as the line says" {
  var game = Game()
  expect game.play("wait ten minutes").starts_with("It's 9:10.")
  for line in ["wait 1.5 hours", "wait 1 day", "wait -5"] { game.expect_refusal(line, bad_length) }
  expect game.play("wait two hours").starts_with("It's 11:10.")
  expect game.play("wait until 11.30").starts_with("It's 11:30.")
  expect game.play("hold for twenty-five minutes").contains("It's 11:55.")
  expect game.play("wait until 1pm").starts_with("It's 13:00.")
  expect game.play("wait until 8 pm").starts_with("It's 20:00.")
  expect game.play("wait until 6 am").starts_with("It's 6:00 on day 2.")
  expect game.play("wait until eleven; look").starts_with("The Ridge, 11:00 on day 2")
}

test "a minute doesn't last half an hour" {
  var game = Game()
  expect game.play("wait a minute").starts_with("It's 9:05.")
  expect game.play("hold for a minute").contains("It's 9:10.")
}

test "twenty minutes until the dough rises isn't a wait until 20:00" {
  var game = Game()
  for line in ["wait 20 minutes until the dough rises", "wait until ten to noon"] {
    game.expect_refusal(line, "Until when? Try WAIT UNTIL 13:00.")
  }

  expect game.play("wait for noon").starts_with("It's 12:00.")
  expect game.play("wait until 8 in the evening").starts_with("It's 20:00.")
  expect game.play("wait until 7 in the morning").starts_with("It's 7:00 on day 2.")
}

test "waiting in the shade for the sun lasts until it comes" {
  expect reply_to(
    "aim afternoon at sill; go sill; {each("wait in the shade for the sun", "wait for sunlight")}"
  ).starts_with("It's 13:00. You're standing in the sun.")
}

test "waiting until the time that it is doesn't lose a day, and a wait overnight says so" {
  var game = Game()
  for line in ["wait until 9", "hold until 9:00"] { game.expect_refusal(line, "It's 9:00 now.") }
  expect game.play("wait until 8:55") == "It's 8:55 on day 2. The sun isn't up yet."
  expect game.play("wait until 9").starts_with("It's 9:00. The morning mirror")
  expect game.play("wait 24 hours").starts_with("It's 9:00 on day 3. The morning mirror")
  expect game.play("wait until 12 am") == "It's 0:00 on day 4. It's night."
}

test "at any hour, a wait until that hour is refused, however it's put" {
  var game = Game()
  for _ in 0..24 {
    now = hours.shown(game.world.now)
    clock = if game.world.now < 12 * 60 { "{now} am" } else { now }
    orders = ["wait until", "stay till", "sit until", "wait", "hold the pump until"]
    for order in orders {
      if order.starts_with("hold") and mirrors.in_sun(game.world.now) is none { continue }
      game.expect_refusal("{order} {clock}", "It's {now} now.")
    }

    _ = game.play("wait 60")
  }
}

test "a nap doesn't last all night" {
  var game = Game()
  for line in ["sleep 10 minutes", "sleep for an hour", "sleep until noon"] {
    game.expect_refusal(line, no_naps)
  }

  expect game.play("sleep until morning").contains("The Ridge, 8:30 on day 2")
}

// --- What a wait reports ---

test "you're told when your company leaves" {
  expect reply_to("aim at pump; down; wait; wait")
    .ends_with("Aksel, Hedda and the cat have gone after the sun.")
}

test "a wait names the day just when it ends on a later one" {
  start = game_after(each("look", "wait until 23:45", "down; wait until 10", "down; wait until 15"))
  for how_long in ["", "10", "15", "14 hours", "24 hours", "until 8:58", "until 12 am", "for sun"] {
    var game = copy start
    for _ in 0..3 {
      before = copy game
      reply = game.respond("wait {how_long}")
      if game == before { break }
      day = if game.world.day > before.world.day { " on day {game.world.day}" } else { "" }
      expect reply.cut('.').0 == "It's {hours.shown(game.world.now)}{day}"
    }
  }
}

test "a wait that a scene cuts short on the next day names the day" {
  var game = game_after("aim at pump; aim noon at wall; down; wait")
  expect game.play("wait 24 hours").starts_with("It's 9:35 on day 2.\n\nAksel")
}

// Checks every kind of wait, at a moment when this scene is ready.
fn Game.expect_told_at_once(self, scene: Scene) {
  now = hours.shown(@world.now)
  ready = Scene.all.filter(each => @can_hear(each))
  for line in ["wait", "z", "listen", "sit", "stay 1", "watch 24 hours", "wait until 8"] {
    var game = copy self
    expect game.respond(line).starts_with("It's {now}.\n\n{script.words(scene)}")
    expect (game.world.day, game.world.now) == (@world.day, @world.now)
    expect ready.all(each => game.world.story.is_told(each) or game.can_hear(each))
  }

  @expect_refusal("wait for sun", "You have the sun already. A plain WAIT will stay with it.")
  @expect_refusal("wait until {now}", "It's {now} now.")
  @expect_refusal("wait at the pump", not_there)
  @expect_refusal("wait 0", bad_length)
}

test "whenever a scene is ready, any wait that isn't refused tells it at once, and loses no other" {
  set_time_limit(120s)
  var start = Game(), met = Set<Scene>()
  for line in walkthrough {
    for you in [Place.bench, Place.bedroom] {
      var game = Game { ..start, you }
      for _ in 0..hours.whole_day / hours.tick {
        if game.unfolding() is some(scene) {
          game.expect_told_at_once(scene)
          met.add(scene)
        }

        game.world.tick()
      }
    }

    _ = start.respond(line)
  }

  expect met == Set.of(Scene.all.filter(scene => scene.kind is not :favour))
}

// --- Waits that name a place ---

test "waiting for the dough doesn't take you off the ridge, but sitting on the bench does" {
  var game = Game()
  expect game.play("aim at sill; wait for the dough to rise").starts_with("It's 9:30.")
  expect game.play("watch the bench").starts_with("It's 10:00.")
  game.expect_refusal("wait at the pump", not_there)
  expect game.play("look").starts_with("The Ridge, 10:00")
  expect game.play("sit on the bench").starts_with("The Bench, 10:30")
}

type WaitingWord = wait | watch | listen | stay | z

test "waiting never moves you, whatever else the line says" (
  you: Place,
  verb: WaitingWord,
  rest: List<(Place, u8)>,
) {
  links = ["at", "on", "in", "for", "to", "until", "sit on", "go to", "north", "down", "10", ""]
  words = rest.map(((place, link)) => "{links[Int(link) % links.size]} {place.label}")
  var game = Game { ..Game(), you }
  _ = game.respond("{verb} {words.join(" ")}")
  expect game.you == you
}

test "a wait is refused at, on or in another place, and otherwise the place makes no difference" {
  start = Game { ..Game(), you: each(Place.all) }
  for place in Place.all {
    for link in ["at", "on", "in", "for", "by", ""] {
      for (verb, how_long) in [
        ("watch", ""),
        ("stay", "10"),
        ("wait", "for sun"),
        ("wait", "in the sun"),
      ] {
        line = "{verb} {link} {place.label} {how_long}"
        if link is "at" | "on" | "in" and place != start.you {
          start.expect_refusal(line, not_there)
        } else {
          start.expect_alike(line, "{verb} {how_long}")
        }
      }
    }
  }
}

test "at, on and in go with the place that follows them" {
  var game = game_after("go pump")
  for line in [
    "wait at the sunny bench",
    "wait at the pump, or on the wall",
    "sit and wait on the bench",
  ] {
    game.expect_refusal(line, not_there)
  }

  for line in [
    "wait in the sun for the dough",
    "wait in silence while the dough rises",
    "wait in the square",
    "wait in the village",
    "sit and watch the bench",
  ] {
    expect (line, game.respond(line)[..4]) == (line, "It's")
  }

  game.expect_refusal("sit until the dough rises", "Until when? Try WAIT UNTIL 13:00.")
  expect reply_to("wait in the {each("square", "village")}") == not_there
}
