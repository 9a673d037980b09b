// Tells the scenes, and what people say between them.
part of game

fn Game.company(self) -> List<Person> { sight.people_at(@world, @you, @you) }

// Returns the person that the player means to speak to, who has to be within earshot.
fn Game.listener(self, named: Person?) -> Person {
  present = @company()
  person = named else match present {
    [] => fail refusal("There's nobody here.")
    [only] => only
    else => fail refusal("To whom?")
  }

  if not present.has(person) {
    is_seen = sight.sees(@world, @you, person)
    fail refusal(
      if is_seen {
        "Your voice won't carry that far."
      } else {
        "You can't see {person.label} here."
      }
    )
  }

  if person is :signe and not people.is_waking_hour(@world.now) { fail refusal("Let her sleep.") }
  person
}

fn Game.talk(edit self, named: Person?) -> Reply {
  claim if succeeds { @is_over() or @world.minutes_since(old @world) == 5 }

  person = @listener(named)
  due = Scene.all.first_where(scene => scene.speakers().has(person) and @can_hear(scene))
  speech = if due is some(scene) { @tell(scene) } else { [@remark(person)] }
  if @is_over() { speech } else { speech + @take_a_moment() }
}

// Whether a scene is ready to be told to the player, if they're with its speakers.
fn Game.can_hear(self, scene: Scene) -> Bool {
  @world.story.is_waiting(scene)
    and (scene.kind is :favour or (@you == scene.place and @world.is_staged(scene)))
}

// The scene that's about to happen in front of the player, without their asking.
fn Game.unfolding(self) -> Scene? {
  claim if result is some(scene) { @is_ready(scene) }
  claim every scene: Scene {
    if @is_ready(scene) { result is not none }
  }

  Scene.all.first_where(scene => scene.kind is not :favour and @can_hear(scene))
}

fn Game.witness(edit self) -> Reply {
  claim if (old self).unfolding() is some(scene) { @world.story.is_told(scene) }

  @tell(@unfolding() else return [])
}

fn Game.tell(edit self, scene: Scene) -> Reply {
  proved require @world.story.is_waiting(scene)
  proved require if scene is :ending { @you is :bedroom and @world.holds_sun_on_bed() }
  claim @world.story.is_told(scene)

  @world.tell(scene)
  loans = Reflector.all.filter(reflector => story.lent_in(reflector) == scene)
  var reply: Reply = [script.words(scene)]
  for reflector in loans { reply.push(script.loan(reflector)) }
  for person in scene.speakers() {
    if story.trust_from(person) == scene and script.offer(person) is some(offer) {
      reply.push(offer)
    }
  }

  if scene is :ending { reply + script.epilogue(@world.story) } else { reply }
}

fn Game.remark(edit self, person: Person) -> Text {
  lines = remarks.of(person, @world.story)
  line = lines[lines.find_where(each => not @heard.has(each)) else lines.size - 1]
  @heard.add(line)
  line
}

// Lets one tick pass, and says so only if the sun came or went.
fn Game.take_a_moment(edit self) -> Reply {
  before = @watched_light()
  company = @company()
  @world.tick()
  if @watched_light() == before { [] } else { [view.time_passed(@world, @you, company)] }
}
