// Everything that goes on by itself. The player is no part of it, so it can't matter who's
// watching.
import ./hours { Time }
import ./mirrors { Cranks, Mirror, Spot }
import ./people { Crowd, Person }
import ./story { Scene, Story }
import ./village { Doors, Place }

pub type World {
  pub readonly day: Int = 1,
  pub readonly now: Time = hours.sunrise,
  pub readonly cranks: Cranks,
  crowd: Crowd,
  pub readonly story: Story,
}

pub fn World.new() -> World { World { cranks: Cranks(), crowd: Crowd(), story: Story() } }

pub fn World.doors(self) -> Doors { :shut }

// Where the sun falls in the square, if it does.
pub fn World.patch(self) -> Spot? { @cranks.spot(try mirrors.in_sun(@now), @now) }

pub fn World.is_lit(self, place: Place) -> Bool { @patch()?.place == place }

pub fn World.aim(edit self, mirror: Mirror, spot: Spot) { @cranks.aim(mirror, spot, @now) }

pub fn World.place_of(self, person: Person) -> Place { @crowd.place_of(person) }

// Whether someone is behind their own front door for the night.
pub fn World.has_gone_in(self, person: Person) -> Bool {
  person is not :signe and not people.is_waking_hour(@now) and @place_of(person) == person.home
}

pub fn World.tell(edit self, scene: Scene) { @story.tell(scene) }

// Whether the sun is on a scene's place, and everyone that it needs is there.
pub fn World.is_staged(self, scene: Scene) -> Bool {
  @story.has_reached(scene) and @is_lit(scene.place) and match scene.kind {
    :favour => true
    :confidence => scene.speakers().all(person => @place_of(person) == scene.place)
  }
}

pub fn World.tick(edit self) {
  claim @story.keeps_all_of(old @story)
  claim every person: Person {
    people.has_walked((old self).place_of(person), @place_of(person), @doors())
  }

  for scene in Scene.all {
    invariant @story.keeps_all_of(old @story)

    if @is_staged(scene) { @story.warm(scene) }
  }

  @now = hours.next(@now)
  if @now == 0 {
    @day += 1
    @story.cool()
  }

  now = @now
  warmth = @patch()?.place
  @crowd.walk(@doors(), person => person.goal(now, warmth))
}
