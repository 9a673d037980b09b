// Puts into words what the player can see from where they stand.
import ./prose
import ./scenery
import ./village { Direction, Doors, Place }

fn ways_out(place: Place, doors: Doors) -> Text {
  ways = Direction.all.filter_map(direction => {
    next = try village.walk(place, direction, doors)
    some("{direction.name} to {next.label}")
  })

  if place is :ridge { "The path goes down." } else { "You can go {prose.listed(ways)}." }
}

pub fn look(you: Place, doors: Doors) -> Text {
  "{you.title}\n{scenery.of_place(you)}\n{ways_out(you, doors)}"
}
