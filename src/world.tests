import ./village { Direction }

fn World.run_until(edit self, hour: Int, minute: Int = 0) {
  while @now != hour * 60 + minute { @tick() }
}

test "people follow the warmth once their work is done" {
  var world = World()
  world.run_until(9, 40)
  expect world.place_of(:hedda) == :wall and world.place_of(:cat) == :wall
  expect world.place_of(:berta) == :sill and world.place_of(:orm) == :steps
  world.run_until(12, 25)
  expect world.place_of(:berta) == :wall and world.place_of(:orm) == :wall
}

test "wherever the mirrors point, everyone is home by night and out again by sunrise" (
  aims: List<(Mirror, Spot)>,
) {
  var world = World()
  for (mirror, spot) in aims { world.aim(mirror, spot) }
  world.run_until(18)
  expect Person.all.all(person => world.place_of(person) == person.home)
  world.run_until(8, 55)
  expect Person.all.all(person => world.place_of(person) == person.haunt)
}

test "whoever has promised a turn works all of it, wherever the sun had drawn them" (
  person: Person,
  mirror: Mirror,
  spot: Spot,
  aims: List<(Mirror, Spot)>,
  stands: List<(Place, Reflector, Direction)>,
) {
  var world = World()
  for scene in Scene.all { world.tell(scene) }
  if not world.story.will_crank(person) { return }
  for (aimed, target) in aims { world.aim(aimed, target) }
  for (place, reflector, facing) in stands { world.set_stand(place, Stand { reflector, facing }) }
  world.run_until(0)
  world.assign(mirror, Turn { person, spot })
  world.run_until(mirror.opens / 60)
  while mirror.has_sun(world.now) {
    expect world.patch() == spot and world.place_of(person) == :ridge
    world.tick()
  }
}
