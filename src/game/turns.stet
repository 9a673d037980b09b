// Gives a neighbour a turn at the cranks, or ends one, for ASK.
part of game

fn Game.ask(edit self, named: Person, wanted: Mirror?, spot: Spot) -> Reply {
  claim if succeeds { @has_asked(named, wanted, spot, old self) }

  person = @listener(named)
  if not @world.story.will_crank(person) { fail refusal(script.excuse(person)) }
  mirror = wanted else @world.rota.suggest(person, @world.now)
  if not rota.is_free_for(person, mirror) {
    fail refusal("{person.label} has work to do until {hours.shown(person.works_until)}.")
  }

  shift = "from {hours.shown(mirror.opens)} to {hours.shown(mirror.closes())}"
  var reply =
    "{person.label} will hold the {mirror.name} mirror on {spot.place.label}, {shift} each day."
  if @world.rota.at(mirror) is some(turn) and turn.person != person {
    reply += " That lets {turn.person.label} off."
  }

  patch = @world.patch()
  @world.assign(mirror, Turn { person, spot })

  // If the patch has gone to the very spot that was asked for, the reply has said so already.
  is_as_asked = mirror.has_sun(@world.now) and @world.patch() == spot
  if @world.patch() != patch and @world.turn_in_hand() is none and not is_as_asked {
    reply += " The {mirrors.current(@world.now).name} mirror swings back to your chalk mark."
  }

  [reply]
}

fn Game.release(edit self, named: Person, wanted: Mirror?) -> Reply {
  claim if succeeds { @has_released(named, wanted, old self) }

  person = @listener(named)
  mirror = @world.rota.mirror_of(person)
    else fail refusal(prose.sentence("{person.label} hasn't promised you a turn."))

  if wanted is not none and wanted != mirror {
    fail refusal("{person.label}'s turn is at the {mirror.name} mirror.")
  }

  var reply = "{person.label} will leave the {mirror.name} mirror to drift."
  if @world.turn_in_hand()?.person == person { reply += " It swings back to your chalk mark." }
  @world.release(person)
  [reply]
}
