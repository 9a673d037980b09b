// Everything that goes on by itself. The player is no part of it, so it can't matter who's
// watching.
import bytes { Bytes }
import ./beam { Beam }
import ./hours { Time }
import ./mirrors { Cranks, Mirror, Spot }
import ./people { Crowd, Person }
import ./reflectors { Reflector, Stand, Stands }
import ./rota { Rota, Turn }
import ./story { Scene, Story }
import ./village { Doors, Place }

pub type World {
  pub readonly day: Int = 1,
  pub readonly now: Time = hours.sunrise,
  pub readonly cranks: Cranks,
  crowd: Crowd,
  pub readonly story: Story,
  pub readonly stands: Stands,
  pub readonly rota: Rota,
}
  claim @day >= 1 and @now % 5 == 0

  // Nobody and nothing is locked in the workshop, and Signe keeps to her bed.
  claim every place in Place.all {
    if village.is_shut_off(place, @story.doors()) { @stands.at(place) is none }
  }

  claim every person in Person.all {
    not village.is_shut_off(@crowd.place_of(person), @story.doors())
  }
  claim @crowd.place_of(:signe) is :bedroom

  // Only what has been lent is standing, and only those who trust the player have a turn, which
  // begins after their work is done.
  claim every place in Place.all {
    if @stands.at(place) is some(stand) { @story.is_told(story.lent_in(stand.reflector)) }
  }

  claim every mirror in Mirror.all {
    if @rota.at(mirror) is some(turn) {
      @story.will_crank(turn.person) and turn.person.works_until <= mirror.opens
    }
  }

  claim every method { @keeps_all_of(old self) }

  // People move and the clock goes on only in a tick, which knows nothing of the player.
  claim every method except [tick] { @crowd == old @crowd and @minutes_since(old self) == 0 }

  // The story ends only with the sun on the bed and a neighbour at the crank.
  claim every method {
    if @has_just_ended(old self) { @holds_sun_on_bed() }
  }

pub spec fn World.minutes_since(self, earlier: World) -> Int {
  (@day - earlier.day) * 24 * 60 + @now - earlier.now
}

pub spec fn World.has_stood_still(self, earlier: World) -> Bool {
  @minutes_since(earlier) == 0 and @crowd == earlier.crowd and identical(@story, earlier.story)
}

// Nothing that was earned is lost. The dough and the pump can lose sun, but only over a midnight.
pub spec fn World.keeps_all_of(self, earlier: World) -> Bool {
  @story.keeps_all_of(earlier.story)
    and (@day > earlier.day or (@day == earlier.day and @story.keeps_sun_of(earlier.story)))
}

pub spec fn World.has_just_ended(self, earlier: World) -> Bool {
  @story.is_told(:ending) and not earlier.story.is_told(:ending)
}

pub spec fn World.holds_sun_on_bed(self) -> Bool {
  @is_lit(:bedroom) and @turn_in_hand() is not none
}

pub World is Bytes

pub fn World.new() -> World {
  World { cranks: Cranks(), crowd: Crowd(), story: Story(), stands: Stands(), rota: Rota() }
}

pub fn World.doors(self) -> Doors { @story.doors() }

// The turn that's being worked. A promise alone holds nothing: its maker has to have got there.
pub fn World.turn_in_hand(self) -> Turn? {
  claim if result is some(turn) {
    @place_of(turn.person) is :ridge
      and mirrors.in_sun(@now) is some(mirror)
      and @rota.at(mirror) == turn
  }

  turn = try @rota.at(try mirrors.in_sun(@now))
  if @place_of(turn.person) is :ridge { turn } else { none }
}

// Where the sun falls in the square, if it does.
pub fn World.patch(self) -> Spot? {
  claim if result is not none { hours.sunrise <= @now < hours.sunset }

  // It's held on the promised spot if whoever promised this turn is on the ridge. Otherwise it's
  // wherever it has drifted to, whoever else is up there.
  claim every mirror: Mirror {
    if mirror.has_sun(@now) {
      if @rota.at(mirror) is some(turn) and @place_of(turn.person) is :ridge {
        result == turn.spot
      } else {
        result == @cranks.spot(mirror, @now)
      }
    }
  }

  @turn_in_hand()?.spot else @cranks.spot(try mirrors.in_sun(@now), @now)
}

// Once the pump runs, Jorun works in Wash Lane, and her sheets are out for as long as she's at it.
fn World.is_washing_time(self) -> Bool { @story.is_told(:pump) and Person.jorun.is_working(@now) }

pub fn World.washing(self) -> Place? {
  if @is_washing_time() and @place_of(:jorun) is :wash_lane { :wash_lane } else { none }
}

// Where light would go from a place, if it fell there now.
pub fn World.beam_from(self, place: Place) -> Beam {
  beam.trace(place, @stands, @doors(), @washing())
}

pub fn World.light(self) -> Beam? {
  claim (result is none) == (@patch() is none)
  claim if result is some(light) and @patch() is some(spot) {
    beam.is_unbroken(light.legs, spot.place, @stands, @doors())
      and beam.goes_all_the_way(light.legs, @stands, @doors(), @washing())
  }

  @beam_from((try @patch()).place)
}

pub fn World.is_lit(self, place: Place) -> Bool {
  claim result == (@light() is some(light) and any leg in light.legs { leg.place == place })

  @light() is some(light) and light.lights(place)
}

pub fn World.aim(edit self, mirror: Mirror, spot: Spot) { @cranks.aim(mirror, spot, @now) }

pub fn World.place_of(self, person: Person) -> Place { @crowd.place_of(person) }

// Whether someone is behind their own front door for the night.
pub fn World.has_gone_in(self, person: Person) -> Bool {
  person is not :signe and not people.is_waking_hour(@now) and @place_of(person) == person.home
}

pub fn World.is_lent(self, reflector: Reflector) -> Bool {
  @story.is_told(story.lent_in(reflector))
}

// Whatever has been lent and isn't standing somewhere is on the player's sledge.
pub fn World.sledge(self) -> List<Reflector> {
  claim every reflector: Reflector {
    result.has(reflector) == (@is_lent(reflector) and @stands.place_of(reflector) is none)
  }

  Reflector.all.filter(reflector => @is_lent(reflector) and @stands.place_of(reflector) is none)
}

pub fn World.set_stand(edit self, place: Place, stand: Stand) {
  proved require @is_lent(stand.reflector) and reflectors.has_room(place, stand)
  proved require not village.is_shut_off(place, @doors())

  @stands.set(place, stand)
}

pub fn World.clear_stand(edit self, place: Place) { @stands.clear(place) }

pub fn World.assign(edit self, mirror: Mirror, turn: Turn) {
  proved require @story.will_crank(turn.person) and rota.is_free_for(turn.person, mirror)

  @rota.assign(mirror, turn)
}

pub fn World.release(edit self, person: Person) { @rota.release(person) }

pub fn World.tell(edit self, scene: Scene) {
  proved require @story.is_waiting(scene)
  proved require if scene is :ending { @holds_sun_on_bed() }

  @story.tell(scene)
}

// Whether the sun is on a scene's place, and everyone that it needs is there.
pub fn World.is_staged(self, scene: Scene) -> Bool {
  @story.has_reached(scene) and @is_lit(scene.place) and match scene.kind {
    :favour => true
    :confidence => scene.cast().all(person => @place_of(person) == scene.place)
    :glimpse => @turn_in_hand() is none and not @story.is_told(:arrival)
    :vigil => @turn_in_hand() is not none
  }
}

// The scene that the sun is ripening at a place. Until it's told, the others there have to wait, so
// that people don't all confide at once.
fn World.scene_at(self, place: Place) -> Scene? {
  Scene.all.first_where(
    scene => scene.place == place and not @story.is_told(scene) and @is_staged(scene)
  )
}

// The lit place that draws someone. Everyone likes the bench best, and otherwise follows the light
// as far as it goes out of doors. The cat follows it to the very end.
fn World.warmth_for(self, person: Person) -> Place? {
  light = try @light()
  if light.lights(:bench) { return :bench }
  light.legs.last_where(leg => person is :cat or leg.place.zone is not :indoors)?.place
}

fn World.goal_of(self, person: Person) -> Place {
  claim if person is :signe { result is :bedroom }

  if @rota.calls(person, @now) { return :ridge }
  if person is :jorun and @is_washing_time() { return :wash_lane }
  person.goal(@now, @warmth_for(person))
}

pub fn World.tick(edit self) {
  claim @story.has_only_ripened(old @story)
  claim @minutes_since(old self) == 5
  claim @cranks == old @cranks

  // Only what's in the light gains any sun, and no more than five minutes of it.
  claim every scene: Scene {
    @story.minutes_of_sun(scene)
      <= (old @story).minutes_of_sun(scene) + if (old self).is_lit(scene.place) { 5 } else { 0 }
  }

  claim every person: Person {
    people.has_walked((old self).place_of(person), @place_of(person), @doors())
  }

  for at, scene in Scene.all {
    invariant @story.has_only_ripened(old @story) and @story.keeps_sun_of(old @story)
    invariant every each: Scene {
      @story.minutes_of_sun(each)
        <= (old @story).minutes_of_sun(each)
          + if Int(each) < at and (old self).is_lit(each.place) { 5 } else { 0 }
    }

    prove @is_lit(scene.place) == (old self).is_lit(scene.place)
    if @scene_at(scene.place) == scene { @story.warm(scene) }
  }

  @now = hours.next(@now)
  if @now == 0 {
    @day += 1
    @story.cool()
  }

  goals = Person.all.map(person => @goal_of(person))
  prove goals[Int(Person.signe)] is :bedroom
  @crowd.walk(@doors(), person => goals[Int(person)])
}
