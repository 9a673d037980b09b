// The rules that must always hold, where they're tested and not proved.
import ../helpers { game_after, walked, walkthrough }

// --- A missed chance comes round again ---

// Wins by typing commands, whatever state the game is in.
fn Game.finish(edit self) {
  for person in Person.all {
    if @world.rota.mirror_of(person) is none { continue }
    _ = @play("sleep; wait until 10")
    @find(person)
    _ = @play("ask {person} to stop")
  }

  for place in Place.all {
    if @world.stands.at(place) is not none { _ = @play("go {place.label}; take") }
  }

  @bring_about(:dough, :sill)
  @bring_about(:pump, :pump)
  @bring_about(:bean, :wall)
  _ = @play("go steps; set pan south")
  @bring_about(:grave, :steps)
  for scene in Scene.all {
    if scene.kind is :confidence { @bring_about(scene, :bench) }
  }

  _ = @play("{by_goat_lane}; sleep")
  @find(:aksel)
  _ = @play("ask aksel to hold noon on the steps")
  @bring_about(:ending, :steps)
}

test "however a player strays, from any point in the story, all of it can still be heard" (
  progress: u16,
  whims: Whims,
) {
  set_time_limit(120s)
  var game = game_astray(progress, whims)
  if game.is_over() { return }  // They have stumbled on the ending.
  game.finish()
  expect game.has_heard_it_all()
}

// The checksum is left out of this, as a forger would mend it.
test "whatever byte of a saved game is forged, it can't be read or it can still be finished" {
  set_time_limit(120s)
  saved = bytes.encode(
    game_after(each(helpers.to_bertas_trust, helpers.to_peace, helpers.to_whole_relay))
  )
  var readable = 0
  for at in 0..saved.size {
    for change in [u8(1), 5, 128, 251] {
      var forged = copy saved
      forged[at] +%= change
      var game = bytes.try_decode<Game>(forged) else continue
      game.finish()
      expect game.has_heard_it_all()
      readable += 1
    }
  }

  expect readable > 0
}

// A random whim seldom finds someone at the crank, so this goes through those cases in turn.
test "the story can be finished after a turn is called off, on the way up or at the crank" {
  set_time_limit(120s)
  mirror = each(Mirror.all)
  var game = game_after(helpers.to_whole_relay)
  time = hours.shown(mirror.opens + each(-45, 0, 60))
  _ = game.play("sleep; wait until {time}")
  expect game.world.rota.at(mirror) is not none
  game.indulge(:release(mirror))
  expect game.world.rota.at(mirror) is none

  cranks = copy game.world.cranks
  game.indulge(:nudge(mirror, :east))
  expect game.world.cranks != cranks
  game.finish()
  expect game.has_heard_it_all()
}

test "the story can be finished after idling at any line of the walkthrough" {
  set_time_limit(120s)
  var game = game_after(walked(each(0..walkthrough.size)))
  _ = game.play("wait 24 hours; wait 7 hours")
  game.finish()
  expect game.is_over()
}

// --- People carry on their days, whether or not they're watched ---

test "the village has the same day wherever you spend it" (
  progress: u16,
  here: Place,
  there: Place,
) {
  game = game_astray(progress, [])

  // Hearing a scene does change things, so these two keep away from where scenes unfold.
  var one = copy game, other = copy game
  one.you = if here is :bench | :bedroom { :ridge } else { here }
  other.you = if there is :bench | :bedroom { :ridge } else { there }
  for _ in 0..24 {
    _ = one.play("wait 60")
    _ = other.play("wait 25; look; wait 35")
    expect one.world == other.world
  }
}

// Checks that a line leaves the village just as it would have been with nobody there, apart from
// the scenes that the player was told.
fn Game.expect_same_day(edit self, line: Str) {
  var alone = copy @world
  reply = @respond(line)
  heard = Scene.all.filter(scene => @world.story.is_told(scene) and not alone.story.is_told(scene))

  // A scene that was marked as told and never printed would be lost for good.
  expect Scene.all.filter(scene => reply.contains(script.words(scene))) == heard
  expect reply.contains("THE END") == heard.has(:ending)

  // A talk has its scene before its five minutes, and anything else has it at the end.
  is_talk = line.starts_with("talk")
  for scene in heard {
    if is_talk { alone.tell(scene) }
  }

  while (alone.day, alone.now) < (@world.day, @world.now) { alone.tick() }
  for scene in heard {
    if not is_talk { alone.tell(scene) }
  }

  expect (line, alone) == (line, copy @world)
}

test "the village has the same day with you on the bench, at the bedside or passing through" {
  set_time_limit(120s)
  var game = game_after(walked(each(0..walkthrough.size)))
  place = each("bench", "bedside")
  for _ in 0..12 {
    for line in ["follow", "west", "go {place}", "wait 25", "look", "wait", "wait 60"] {
      game.expect_same_day(line)
    }

    for person in game.company() { game.expect_same_day("talk to {person}") }
  }

  game.expect_same_day("sleep")
}

// --- From the ridge, nothing is seen but what is lit ---

test "the first thing you see is a bench, a cat, and two neighbours who aren't speaking" {
  expect reply_to("look")
    .contains("a bench. Aksel and Hedda sit at opposite ends, not speaking. The cat")
  expect reply_to("look at berta") == "You can't see Berta from here."
  expect reply_to("look at pump") == "You can't see the pump from here."
  expect reply_to("aim at sill; look at berta").starts_with("Berta, the baker.")
}

test "all day long, the view from the ridge names just the people who are in the patch" (
  aims: List<(Mirror, Spot)>,
) {
  var game = Game()
  for (mirror, spot) in aims { _ = game.play("aim {mirror} at {spot}") }
  for _ in 0..80 {
    shown = game.play("wait 5; look").lower_ascii()
    for person in Person.all {
      is_in_patch = game.world.patch()?.place == game.world.place_of(person)
      expect shown.contains(person.label.lower_ascii()) == is_in_patch
    }
  }
}

test "the ridge shows where the beam goes, and who has followed it there" {
  var game = Game()
  _ = game.play("{earn_milk_pan}; go steps; set pan south; up; wait until 11; aim at steps")
  expect game.play("hold 20").contains("A thread of it shows the churchyard. The snow has melted")
  expect game.world.place_of(:orm) == :churchyard and game.world.place_of(:cat) == :churchyard
}

// Checks that a view from the ridge tells of everything that's in view, and of nothing else.
fn Game.expect_only_the_lit(self, reply: Str) {
  var shown = reply.lower_ascii()
  for reflector in Reflector.all {
    label = reflector.label.lower_ascii()
    is_in_view = @world.stands.place_of(reflector) is some(place) and @is_in_view(place)
    expect (label, shown.contains(label)) == (label, is_in_view)
    shown = shown.replace(label, "")  // It may have its owner's name in it.
  }

  for person in Person.all {
    label = person.label.lower_ascii()
    expect (label, shown.contains(label)) == (label, @is_in_view(@world.place_of(person)))
  }

  for place in Place.all.filter(place => place is not :ridge) {
    is_patch = @world.patch()?.place == place
    is_threaded = reply.contains("shows {place.label}.")
    expect (place, is_threaded) == (place, @is_in_view(place) and not is_patch)
    if Spot.at(place) is some(spot) {
      expect (place, reply.contains(": {scenery.from_above(spot)}.")) == (place, is_patch)
    }

    if scenery.signs(@world.story, place) is some(signs) {
      expect (signs, reply.contains(signs)) == (signs, @is_in_view(place))
    }
  }

  expect reply.contains("Sheets") == (@world.washing() is some(place) and @is_in_view(place))
}

// Spends a day on the ridge, and looks at everything every quarter of an hour.
fn Game.watch_from_ridge(edit self) {
  _ = @play("sleep")
  while @world.now <= hours.sunset {
    @expect_only_the_lit(@play("wait 15; look"))
    for place in Place.all {
      reply = @play("look at {place.label}")
      if @is_in_view(place) {
        @expect_only_the_lit(reply)
      } else {
        expect reply == "You can't see {place.label} from here."
      }
    }

    for person in Person.all.filter(person => not @is_in_view(@world.place_of(person))) {
      expect @play("look at {person}") == "You can't see {person.label} from here."
      expect @play("talk to {person}") == "You can't see {person.label} here."
      if person is :signe { continue }
      for opening in ["where is", "go to"] {
        @expect_refusal("{opening} {person}", "You don't know where {person.label} is.")
      }
    }
  }
}

test "at any point in the story, the ridge tells of all that's lit and nothing else" (
  progress: u16,
  whims: Whims,
) {
  set_time_limit(120s)
  var game = game_astray(progress, whims)
  game.watch_from_ridge()
}

test "the ridge follows either relay as far as the door, with the sun held or drifting" {
  var game = game_with_everything()
  by_wash_lane = "go pump; set mirror south; go yard; set mirror east; go court; set pan south; south; set pan east"
  (relay, spot) = each((by_wash_lane, Spot.pump), (by_goat_lane, Spot.steps))
  _ = game.play("{relay}; sleep; aim morning at {spot}; aim noon at {spot}")
  game.find(:aksel)
  _ = game.play("ask aksel to hold afternoon on the {spot}")
  game.watch_from_ridge()
  expect game.play("wait until 14").contains("A thread of it shows the keeper's court.")
  expect game.world.is_lit(:bedroom)
}
