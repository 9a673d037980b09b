import ./view
import ./village { Direction }

fn World.run_until(edit self, hour: Int, minute: Int = 0) {
  while @now != hour * 60 + minute { @tick() }
}

test "people follow the warmth once their work is done" {
  var world = World()
  world.run_until(9, 40)
  expect world.place_of(:hedda) == :wall and world.place_of(:cat) == :wall
  expect world.place_of(:berta) == :sill and world.place_of(:orm) == :steps
  world.run_until(12, 25)
  expect world.place_of(:berta) == :wall and world.place_of(:orm) == :wall
}

test "wherever the mirrors point, everyone is home by night and out again by sunrise" (
  aims: List<(Mirror, Spot)>,
) {
  var world = World()
  for (mirror, spot) in aims { world.aim(mirror, spot) }
  world.run_until(18)
  expect Person.all.all(person => world.place_of(person) == person.home)
  world.run_until(8, 55)
  expect Person.all.all(person => world.place_of(person) == person.haunt)
}

test "whoever has promised a turn works all of it, wherever the sun had drawn them" (
  person: Person,
  mirror: Mirror,
  spot: Spot,
  aims: List<(Mirror, Spot)>,
  stands: List<(Place, Reflector, Direction)>,
) {
  var world = World()
  for scene in Scene.all { world.story.tell(scene) }
  if not world.story.will_crank(person) { return }
  for (aimed, target) in aims { world.aim(aimed, target) }
  for (place, reflector, facing) in stands { world.set_stand(place, Stand { reflector, facing }) }
  world.run_until(0)
  world.assign(mirror, Turn { person, spot })
  world.run_until(mirror.opens / 60)
  while mirror.has_sun(world.now) {
    expect world.patch() == spot and world.place_of(person) == :ridge
    world.tick()
  }
}

// A change to the village. It's made only where there's no light.
type Upheaval =
  | move(Person, Place)
  | stand(Place, Reflector, Direction)
  | clear(Place)
  | warm(Scene)

fn World.is_dark(self, place: Place) -> Bool { place is not :ridge and not @is_lit(place) }

fn World.upset_in_the_dark(edit self, upheaval: Upheaval) {
  match upheaval {
    :move(mover, goal) => if @is_dark(@place_of(mover)) and @is_dark(goal) {
      crowd = copy @crowd
      for _ in Place.all {
        @crowd.walk(:open, person => if person == mover { goal } else { crowd.place_of(person) })
      }
    }
    :stand(place, reflector, facing) => {
      is_free = @stands.place_of(reflector) is not some(from) or @is_dark(from)
      if @is_dark(place) and is_free and @is_lent(reflector) {
        @set_stand(place, Stand { reflector, facing })
      }
    }
    :clear(place) => if @is_dark(place) { @clear_stand(place) }
    :warm(scene) => if @is_dark(scene.place) {
      while not @story.is_ripe(scene) { @story.warm(scene) }
    }
  }
}

fn World.all_views_from_ridge(self) -> List<Text> {
  [view.look(self, :ridge), view.time_passed(self, :ridge, []), view.timetable(self)]
    + Place.all.map(place => view.look_at_place(self, :ridge, place))
    + Person.all.map(person => view.look_at_person(self, :ridge, person))
    + Person.all.map(person => view.whereabouts(self, :ridge, person))
}

// This catches a leak in any words, where game/rules.tests has to know what to look for.
test "nothing that happens in the dark changes a word of what's seen from the ridge" (
  told: List<Scene>,
  spot: Spot,
  upheavals: List<Upheaval>,
) {
  set_time_limit(120s)
  var world = World()
  for scene in told + [Scene.peace] { world.story.tell(scene) }
  for mirror in Mirror.all { world.aim(mirror, spot) }
  world.set_stand(:pump, Stand { reflector: :oak_mirror, facing: :south })
  world.set_stand(:steps, Stand { reflector: :glue_pan, facing: :south })
  for hour in 9..=15 {
    world.run_until(hour, 10)
    var other = copy world
    for upheaval in upheavals { other.upset_in_the_dark(upheaval) }
    expect other.all_views_from_ridge() == world.all_views_from_ridge()
  }
}
