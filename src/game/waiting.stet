// Lets time pass, for WAIT and SLEEP.
part of game

const waking_time = hours.sunrise - 30

// The most ticks that a wait can last. A time that has gone means tomorrow.
fn Game.patience(self, wait: Wait) -> Int {
  minutes = match wait {
    :a_while => mirrors.dwell
    :minutes(count) => count
    :until(time) if time == @world.now => fail refusal("It's {hours.shown(time)} now.")
    :until(time) => hours.until(@world.now, time)
    :for_sun => hours.until(@world.now, hours.sunset)
  }

  minutes.ceil_div(hours.tick)
}

// The sunlit place that the player is watching: their own, or from the ridge, the patch.
fn Game.watched_light(self) -> Place? {
  if @you is :ridge { return @world.patch()?.place }
  if @world.is_lit(@you) { @you } else { none }
}

// Lets time pass until the wait is over, or a scene is ready, which may be at once.
fn Game.linger(edit self, wait: Wait) {
  claim @world.story.has_only_ripened(old @world.story)
  claim if succeeds { @has_not_overstayed(wait, old self) }
  claim if (old self).unfolding() is not none { identical(self, old self) }

  before = @watched_light()
  for ticks in 0..@patience(wait) {
    invariant @world.minutes_since(old @world) == 5 * ticks

    if @unfolding() is not none { break }
    @world.tick()
    if wait is :a_while | :for_sun and @watched_light() != before { break }
  }
}

fn Game.wait(edit self, wait: Wait) -> Reply {
  claim if succeeds { @has_not_overstayed(wait, old self) }
  claim if succeeds { @has_missed_no_scene(old self) }

  before = @watched_light()
  company = @company()
  first_day = @world.day
  if wait is :for_sun and before is not none {
    fail refusal("You have the sun already. A plain WAIT will stay with it.")
  }

  @linger(wait)

  // A scene speaks for itself, unless the light has changed since the player last looked.
  is_plain = @unfolding() is not none and @watched_light() == before
  is_new_day = @world.day > first_day
  report = if is_plain {
    view.clock(@world, is_new_day)
  } else {
    view.time_passed(@world, @you, company, is_new_day)
  }

  [report] + @witness()
}

fn Game.sleep(edit self) -> Reply {
  claim @has_had_time_to_walk_from(old self)
  claim @world.story.has_only_ripened(old @world.story)

  @walk_to(:ridge)
  for _ in 0..hours.until(@world.now, waking_time) / hours.tick { @world.tick() }
  [
    "You sleep in the hut, in the hollow that Signe left in the mattress.",
    view.look(@world, @you, has_scenery: false),
  ]
}
