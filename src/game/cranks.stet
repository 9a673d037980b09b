// Works the cranks on the ridge, for AIM, CRANK and HOLD.
part of game

fn Game.reach_crank(self, mirror: Mirror) {
  if @you is not :ridge { fail refusal("The cranks are up on the ridge.") }
  if mirror.has_sun(@world.now) and @world.turn_in_hand() is some(turn) {
    fail refusal("{turn.person.label} has that crank. You could ask.")
  }
}

fn Game.aim(edit self, mirror: Mirror, spot: Spot) -> Reply {
  claim if succeeds {
    @has_turned_only(mirror, old self) and @is_aimed(mirror, spot)
  }

  @reach_crank(mirror)
  @world.aim(mirror, spot)
  if mirror.has_sun(@world.now) {
    return ["You lean on the crank. {view.surroundings(@world, @you)}"]
  }

  ["You wind the {mirror.name} mirror to its chalk mark.\n{view.schedule(@world, mirror)}"]
}

// Moves the light by one spot, or brings it in from the snow to the nearest one.
fn Game.nudge(edit self, mirror: Mirror, way: Nudge) -> Reply {
  claim if succeeds { @has_turned_only(mirror, old self) }

  @reach_crank(mirror)
  position = @world.cranks.position(mirror, mirror.aiming_time(@world.now))
  target = match way {
    :east => max(position + 1, 0)
    :west => min(position - 1, Spot.all.size - 1)
  }

  @aim(mirror, Spot.all.get(target) else fail refusal(commands.only_snow))
}

fn Game.hold(edit self, named: NamedMirror?, wanted: Spot?, wait: Wait) -> Reply {
  claim @world.story.has_only_ripened(old @world.story)
  claim if succeeds { @has_turned_only(named?.mirror, old self) }
  claim if succeeds { @has_not_overstayed(wait, old self) }

  mirror = named?.mirror else mirrors.current(@world.now)
  @reach_crank(mirror)
  if mirrors.in_sun(@world.now) is none { fail refusal("There's no sun to hold.") }
  if named is some(given) and not mirror.has_sun(@world.now) {
    fail refusal("The {given.name} mirror doesn't have the sun.")
  }

  spot = wanted else @world.patch() else fail refusal("There's no patch in the square to hold.")
  for ticks in 0..@patience(wait) {
    invariant @world.minutes_since(old @world) == 5 * ticks

    @world.aim(mirror, spot)
    @world.tick()
    if not mirror.has_sun(@world.now) or @world.turn_in_hand() is not none { break }
  }

  [
    "You keep the light on {spot.place.label}, one tooth of the crank at a time.",
    view.time_passed(@world, @you, []),
  ]
}
