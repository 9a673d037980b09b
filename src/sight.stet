// What the player can see from where they stand.
import ./people { Person }
import ./village { Place }
import ./world { World }

// In the village you see the place that you're in. From the ridge you also see what you light.
pub fn sees_place(world: World, you: Place, place: Place) -> Bool {
  claim if you is :ridge {
    result == (place is :ridge or (world.is_lit(place) and place.zone is not :indoors))
  }

  place == you or (you is :ridge and world.is_lit(place) and place.zone is not :indoors)
}

pub fn sees(world: World, you: Place, person: Person) -> Bool {
  // From the ridge, nobody who's down in the shadow can be seen.
  claim if result and you is :ridge {
    world.place_of(person) is :ridge or world.is_lit(world.place_of(person))
  }

  sees_place(world, you, world.place_of(person)) and not world.has_gone_in(person)
}

pub fn people_at(world: World, you: Place, place: Place) -> List<Person> {
  claim every person in result { sees(world, you, person) and world.place_of(person) == place }

  Person.all.filter(person => world.place_of(person) == place and sees(world, you, person))
}

// Where the player knows someone to be. Below the ridge, that's anyone who hasn't gone in for the
// night. On it, they know only what they see, and that Signe can't have moved.
pub fn known_place(world: World, you: Place, person: Person) -> Place? {
  // It's never a wrong place.
  claim if result is some(place) { place == world.place_of(person) }

  // From the ridge, nobody who's down in the shadow is given away.
  claim if you is :ridge and person is not :signe and result is some(place) {
    place is :ridge or world.is_lit(place)
  }

  // Anywhere else, it's unknown only for someone who's at home between 17:00 and 8:00.
  claim if you is not :ridge and person is not :signe {
    (result is none)
      == (world.place_of(person) == person.home and not 8 * 60 <= world.now < 17 * 60)
  }

  if person is :signe { return :bedroom }
  is_known = if you is :ridge { sees(world, you, person) } else { not world.has_gone_in(person) }
  if is_known { world.place_of(person) } else { none }
}
