import ../helpers { game_after, walkthrough }

// --- Talk ---

test "people say each thing once, and then repeat what they need" {
  expect reply_to("go sill; talk").contains("So you're the mittens")
  expect reply_to("go sill; talk; talk; talk to berta").contains("Twenty minutes of sun")
}

test "you can only talk to someone who's with you" {
  expect reply_to("talk") == "There's nobody here."
  expect reply_to("talk to hedda") == "Your voice won't carry that far."
  expect reply_to("down; talk to berta") == "You can't see Berta here."
  expect reply_to("go bedside; wait until 22; talk") == "Let her sleep."
}

test "Jorun doesn't kick the pump from the chapel steps, nor Signe speak of a sun that has gone" {
  var game = game_after("aim noon at steps; go steps; wait until 13:55")
  expect game.company().has(:jorun)
  expect not game.play("talk to Jorun").contains("kicks the pump")

  game = game_after(helpers.to_sun_on_bed)
  expect not game.play("west; wait until 16; east; talk to Signe").contains("while it's here")
}

// --- Favours and confidences ---

test "the dough rises unseen, and Berta's thanks will keep for days" {
  expect reply_to("aim at sill; go sill").contains("The dough has risen")
  expect reply_to("aim at sill; wait; aim at steps; sleep; sleep; go sill; talk")
    .contains("one floury knuckle")
}

test "the pump needs two passes in one day, or holding" {
  expect reply_to("go pump; wait until 15").contains("thinner, but it holds")
  expect reply_to("sleep; sleep; go pump").contains("frozen solid")
  expect reply_to("aim at pump; go pump; wait until 12").contains("The pump has thawed.")
  expect reply_to("aim at pump; hold 50").contains("The pump has thawed.")
}

test "the bean saves up its sun from day to day" {
  expect reply_to("sleep; go wall").contains("has a crack in it")
  expect reply_to("sleep; sleep; go wall; talk to pim").contains("It's got an elbow")
}

test "those who share the sunny bench long enough confide, a little at a time" {
  var game = Game()
  expect not game.play("aim at pump; aim noon at bench; down").contains("my husband's coat")
  expect game.play("wait").contains("my husband's coat")
  expect not game.play("wait").contains("without one nail")
  expect game.play("wait for sun; wait").contains("without one nail")
  expect game.play("sleep; down; wait for sun; wait").contains("how else to knock")
  expect game.play("look").contains("arguing comfortably")
}

test "a confidence that ripens while you're away waits until you meet them in the sun" {
  var game = Game()
  expect not game.play("hold 2 hours; aim noon at bench; down").contains("my husband's coat")
  expect not game.play("talk to hedda").contains("my husband's coat")
  expect game.play("sleep; down; wait for sun").contains("my husband's coat")
}

test "Berta confides only once you've helped her, and waits for Hedda to finish" {
  var game = Game()
  _ = game.play("aim at sill; aim afternoon at bench; wait until 15")
  expect not game.world.story.is_ripe(:letters)
  _ = game.play("sleep; go sill; talk to berta; go steps; wait until 12:55")
  expect game.play("go bench").contains("my husband's coat")
  expect game.play("talk to berta").contains("I wouldn't say no")
  expect game.play("wait").contains("an obedient girl")
}

// --- The keeper's bed, and the story as a whole ---

test "light that drifts gives the keeper only a glimpse" {
  var game = Game()
  _ = game.play("{earn_enough}; {by_goat_lane}; sleep; go bedside")
  expect game.play("wait for sun").contains("Nobody on the crank")
  _ = game.play("wait until 15")
  expect not game.is_over()
}

test "light that's held while you're elsewhere ends nothing, and comes again tomorrow" {
  var game = Game()
  _ = game.play("{earn_enough}; {by_goat_lane}; sleep; down; ask aksel to hold afternoon on steps")
  expect game.play("go yard; wait until 16; go bedside; talk").contains("You missed it.")
  expect game.play("sleep; wait until 12; go bedside").contains("It's warm.")
  expect game.play("wait").contains("Little lit people")
  expect not game.is_over()
  expect game.play("wait").ends_with("THE END")
  expect game.is_over()
}

test "the hints keep up with the story" {
  var game = Game()
  expect game.play("hint").starts_with("- Berta's dough wants")
  expect game.play("aim at sill; wait; hint").starts_with("- Berta has something to tell you.")
  expect reply_to("{earn_enough}; hint").contains("has four corners")
  expect reply_to("{earn_enough}; {by_goat_lane}; hint").contains("bed is ready")
}

test "the walkthrough hears every confidence, and each has its line in the epilogue" {
  var game = Game(), reply = ""
  for line in walkthrough {
    expect not game.is_over()
    reply = game.respond(line)
  }

  expect game.has_heard_it_all()
  for sequel in ["Wash Lane", "eleven pages", "her boots", "Orm holds", "Tuesday", "THE END"] {
    expect reply.contains(sequel)
  }
}
