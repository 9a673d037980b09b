// Stands and takes the mirrors and pans that people lend, for SET and TAKE.
part of game

// Returns the reflector that the player means: the one that stands here, or one from the sledge.
fn Game.to_hand(self, pick: Pick, source: Source) -> Reflector {
  claim if succeeds {
    pick.fits(result)
      and @world.is_lent(result)
      and (@world.stands.place_of(result) else @you) == @you
      and (source is not :sledge or @world.stands.place_of(result) is none)
  }

  if source is :here_or_sledge
      and @world.stands.at(@you) is some(stand)
      and pick.fits(stand.reflector) {
    return stand.reflector
  }

  choices = @world.sledge().filter(reflector => pick.fits(reflector))
  first = choices.first() else fail refusal("You have nothing like that on the sledge.")
  if choices.any(other => other.material != first.material) { fail refusal("A pan, or a mirror?") }
  first
}

fn Game.set(edit self, pick: Pick, source: Source, facing: Direction) -> Reply {
  claim if succeeds { @has_set(pick, source, facing, old self) }

  reflector = @to_hand(pick, source)
  if @you.zone is :mountain {
    fail refusal("The wind would have it. It's wanted in the village.")
  }

  if @you is :bedroom {
    fail refusal("This is where it all has to come to. Set it farther back.")
  }

  if @you is :kitchen and reflector.material is :glass {
    fail refusal("A wardrobe mirror won't stand up under these beams. A pan would.")
  }

  if village.neighbour(@you, facing) is none {
    fail refusal("There's only a wall to the {facing}.")
  }

  var deed = "You stand {reflector.label} facing {facing}."
  if @world.stands.at(@you) is some(stand) and stand.reflector != reflector {
    deed = "You put {stand.reflector.label} back on the sledge. {deed}"
  }

  @world.set_stand(@you, Stand { reflector, facing })
  ["{deed} {view.sighting(@world, @you)}"]
}

fn Game.pick_up(edit self, pick: Pick) -> Reply {
  claim if succeeds { @has_picked_up(pick, old self) }

  stand = @world.stands.at(@you) else fail refusal("You haven't left anything here.")
  if not pick.fits(stand.reflector) { fail refusal("That isn't something you've left here.") }
  @world.clear_stand(@you)
  ["You put {stand.reflector.label} back on the sledge."]
}
