// Puts into words what the player can see from where they stand.
import ./hours
import ./prose
import ./scenery
import ./village { Direction, Doors, Place }
import ./world { World }

fn ways_out(place: Place, doors: Doors) -> Text {
  ways = Direction.all.filter_map(direction => {
    next = try village.walk(place, direction, doors)
    some("{direction.name} to {next.label}")
  })

  if place is :ridge { "The path goes down." } else { "You can go {prose.listed(ways)}." }
}

pub fn look(world: World, you: Place) -> Text {
  heading = "{you.title}, {hours.shown(world.now)} on day {world.day}"
  [heading, scenery.of_place(you), ways_out(you, world.doors())].join("\n")
}
