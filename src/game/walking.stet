// Walks the player to a place, to a person or along the light.
part of game

fn Game.step(edit self, direction: Direction) -> Reply {
  claim succeeds == (village.walk(old @you, direction, (old @world).doors()) is not none)
  claim if succeeds { @has_stepped(direction, old self) }

  proof if village.neighbour(@you, direction) is some(next) {
    village.distances_fit_the_map(@you, next, @world.doors())
  }

  @go(
    village.neighbour(@you, direction)
      else fail refusal("There's no way {direction.name} from here.")
  )
}

fn Game.go(edit self, goal: Place) -> Reply {
  claim succeeds == (goal != old @you and (old self).steps_to(goal) is not none)
  claim if succeeds { @you == goal and @has_walked_from(old self) }

  if goal == @you { fail refusal("You're there already.") }
  if village.step_toward(@you, goal, @world.doors()) is none {
    fail refusal("The workshop's doors are locked.")
  }

  @walk_to(goal)
  is_new = not @visited.has(@you)
  @visited.add(@you)
  [view.look(@world, @you, has_scenery: is_new)] + @witness()
}

// Walks to where someone is now. They may have moved on by the time that the player gets there.
fn Game.go_to_person(edit self, person: Person) -> Reply {
  claim succeeds
    == (sight.known_place(old @world, old @you, person) is some(place) and place != old @you)
  claim if succeeds { @has_gone_to(person, old self) }

  if sight.known_place(@world, @you, person) is some(place) and place != @you { return @go(place) }
  fail refusal(view.whereabouts(@world, @you, person))
}

fn Game.follow(edit self) -> Reply {
  claim if succeeds { @has_walked_from(old self) }

  light = @world.light() else fail refusal("There's no light in the village to follow.")
  if light.lights(@you) {
    return @go(light.after(@you)?.place else fail refusal("This is as far as the light goes."))
  }

  if @you.zone is :lanes | :indoors { fail refusal("There's no light here to follow.") }
  @go(light.legs[0].place)
}

fn Game.walk_to(edit self, goal: Place) {
  claim @world.story.has_only_ripened(old @world.story)
  claim if (old self).steps_to(goal) is not none { @you == goal }
  claim @has_walked_from(old self)

  proof village.distances_fit_the_map(@you, @you, @world.doors())
  proof village.distances_fit_the_map(goal, goal, @world.doors())
  while village.step_toward(@you, goal, @world.doors()) is some(next) {
    invariant if (old self).steps_to(goal) is some(whole) {
      @steps_to(goal) is some(left) and 5 * (whole - left) == @world.minutes_since(old @world)
    } else {
      @you == old @you and @world.minutes_since(old @world) == 0
    }

    @you = next
    @world.tick()
  }
}
