// The terms that the game's claims are written in, and a rule that compares two commands. None of
// this is built into the program.
part of game

// Nothing that was earned is undone, and if the story has just ended, the player is at the bedside
// with the sun held on the bed.
spec fn Game.may_follow(self, earlier: Game) -> Bool {
  @world.keeps_all_of(earlier.world)
    and (not @world.has_just_ended(earlier.world)
      or (@you is :bedroom and @world.holds_sun_on_bed()))
}

// How far it is to a place, by the shortest way that's open.
spec fn Game.steps_to(self, goal: Place) -> Int? { village.distance(@you, goal, @world.doors()) }

spec fn Game.has_walked_from(self, earlier: Game) -> Bool {
  earlier.steps_to(@you) is some(steps) and 5 * steps == @world.minutes_since(earlier.world)
}

spec fn Game.has_had_time_to_walk_from(self, earlier: Game) -> Bool {
  earlier.steps_to(@you) is some(steps) and 5 * steps <= @world.minutes_since(earlier.world)
}

// The command has done what it says, and nothing else.
spec fn Game.has_obeyed(self, command: Command, earlier: Game) -> Bool {
  @has_kept_to(command, earlier) and @has_carried_out(command, earlier)
}

// Each thing is changed only by the commands that are listed for it, so a new command can change
// nothing until it's added here.
spec fn Game.has_kept_to(self, command: Command, earlier: Game) -> Bool {
  is_walk = command is :step(_) | :go(_) | :go_to_person(_) | :follow | :sleep
  takes_time = is_walk or command is :wait(_) | :hold(_, _, _) | :talk(_)
  (is_walk or @you == earlier.you)
    and (takes_time or @world.has_stood_still(earlier.world))
    and (command is :aim(_, _) | :nudge(_, _) | :hold(_, _, _)
      or @world.cranks == earlier.world.cranks)
    and (command is :set(_, _, _) | :pick_up(_) or identical(@world.stands, earlier.world.stands))
    and (command is :ask(_, _, _) | :release(_, _) or identical(@world.rota, earlier.world.rota))
    and (@is_over() == earlier.is_over() or @world.has_just_ended(earlier.world))
}

spec fn Game.has_carried_out(self, command: Command, earlier: Game) -> Bool {
  match command {
    :step(direction) => @has_stepped(direction, earlier)
    :go(goal) => @you == goal and @has_walked_from(earlier)
    :go_to_person(person) => @has_gone_to(person, earlier)
    :follow => @has_walked_from(earlier)
    :sleep => @has_had_time_to_walk_from(earlier)
    :talk(_) => @is_over() or @world.minutes_since(earlier.world) == 5
    :aim(named, spot) => @has_turned_only(named, earlier) and @is_aimed(named, spot)
    :nudge(named, _) => @has_turned_only(named, earlier)
    :wait(wait) => @has_not_overstayed(wait, earlier) and @has_missed_no_scene(earlier)
    :hold(named, _, wait) =>
      @has_turned_only(named?.mirror, earlier) and @has_not_overstayed(wait, earlier)
    :set(pick, source, facing) => @has_set(pick, source, facing, earlier)
    :pick_up(pick) => @has_picked_up(pick, earlier)
    :ask(person, wanted, spot) => @has_asked(person, wanted, spot, earlier)
    :release(person, wanted) => @has_released(person, wanted, earlier)
    else => true
  }
}

spec fn Game.has_stepped(self, direction: Direction, earlier: Game) -> Bool {
  village.walk(earlier.you, direction, earlier.world.doors()) == @you
    and @world.minutes_since(earlier.world) == 5
}

// The walk ends where they were when it began, and takes as long as any walk to that place.
spec fn Game.has_gone_to(self, person: Person, earlier: Game) -> Bool {
  @you == earlier.world.place_of(person) and @has_walked_from(earlier)
}

// A wait until a time is over by the first tick at which the clock has got there, counting now.
spec fn Game.has_not_overstayed(self, wait: Wait, earlier: Game) -> Bool {
  :until(time) = wait else return true
  @world.minutes_since(earlier.world) < (time - earlier.world.now).floor_mod(24 * 60) + 5
}

// A scene has had its sun and is still to be told, and the player is there with all that it needs.
// Thanks for a favour aren't among these, since they keep until the next talk.
spec fn Game.is_ready(self, scene: Scene) -> Bool {
  scene.kind is not :favour
    and @world.story.is_waiting(scene)
    and @you == scene.place
    and @world.is_staged(scene)
}

// If any scene was ready, one such has been told, and no time has passed in which to lose another.
spec fn Game.has_missed_no_scene(self, earlier: Game) -> Bool {
  every scene: Scene {
    if earlier.is_ready(scene) {
      @world.minutes_since(earlier.world) == 0
        and any told: Scene { earlier.is_ready(told) and @world.story.is_told(told) }
    }
  }
}

// With no name, a command means the mirror that has the sun, or else the morning one.
spec fn Game.mirror_meant(self, named: Mirror?) -> Mirror {
  named else mirrors.in_sun(@world.now) else :morning
}

spec fn Game.has_turned_only(self, named: Mirror?, earlier: Game) -> Bool {
  @you is :ridge
    and @world.cranks.differs_only_in(earlier.mirror_meant(named), earlier.world.cranks)
}

// The light has a full half hour on the spot, from now or from when the mirror next has the sun.
spec fn Game.is_aimed(self, named: Mirror?, spot: Spot) -> Bool {
  mirror = @mirror_meant(named)
  start = if mirror.has_sun(@world.now) { @world.now } else { mirror.opens }
  every time: hours.Time {
    if start <= time < start + 30 { @world.cranks.spot(mirror, time) == spot }
  }
}

spec fn Game.has_set(self, pick: Pick, source: Source, facing: Direction, earlier: Game) -> Bool {
  @world.stands.at(@you) is some(stand)
    and pick.fits(stand.reflector)
    and (source is not :sledge or earlier.world.stands.place_of(stand.reflector) is none)
    and stand.facing == facing
    and @world.stands.differs_only_at(@you, earlier.world.stands)
}

spec fn Game.has_picked_up(self, pick: Pick, earlier: Game) -> Bool {
  earlier.world.stands.at(@you) is some(stand)
    and pick.fits(stand.reflector)
    and @world.stands.at(@you) is none
    and @world.stands.differs_only_at(@you, earlier.world.stands)
}

// The turn is as it was asked for, and other people's turns at other mirrors are left alone.
spec fn Game.has_asked(self, person: Person, wanted: Mirror?, spot: Spot, earlier: Game) -> Bool {
  @world.rota.mirror_of(person) is some(mirror)
    and @world.rota.at(mirror)?.spot == spot
    and (if wanted is none { @keeps_promises(person, earlier) } else { wanted == mirror })
    and every other: Mirror {
      other == mirror or @world.rota.at(other) == earlier.world.rota.at_without(other, person)
    }
}

// Whoever had a turn still has it, unless the person asked had none, and could work no free one.
spec fn Game.keeps_promises(self, person: Person, earlier: Game) -> Bool {
  was = earlier.world.rota
  has_room = any mirror: Mirror {
    was.at(mirror)?.person == person
      or (was.at(mirror) is none and person.works_until <= mirror.opens)
  }

  not has_room or every mirror: Mirror {
    if was.at(mirror) is some(turn) { @world.rota.at(mirror)?.person == turn.person }
  }
}

spec fn Game.has_released(self, person: Person, wanted: Mirror?, earlier: Game) -> Bool {
  (wanted is none or wanted == earlier.world.rota.mirror_of(person)) and every mirror: Mirror {
    @world.rota.at(mirror) == earlier.world.rota.at_without(mirror, person)
  }
}

// Going to a person leaves everyone just where going to that place would, so nobody comes to meet
// the player.
pub fn is_like_going_to_the_place(game: Game, person: Person) -> Bool {
  claim result

  var to_person = copy game, to_place = copy game
  _ = to_person.go_to_person(person) catch _ { return true }
  _ = to_place.go(game.world.place_of(person)) catch _ { return false }
  to_person == to_place
}
