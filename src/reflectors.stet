// The wardrobe mirrors and copper pans that people lend, and where they've been stood.
import bytes { Bytes }
import ./village { Direction, Place }

// Glass throws the beam until something stops it. Copper throws it only as far as the next place.
pub type Material = glass | copper

pub table Reflector | material: Material | label: Str {
  milk_pan          | :copper            | "Berta's milk pan"
  jam_pan           | :copper            | "Jorun's jam pan"
  glue_pan          | :copper            | "Aksel's glue pan"
  oak_mirror        | :glass             | "Hedda's oak mirror"
  vestry_mirror     | :glass             | "the vestry mirror"
}

// `facing` is the way that it sends whatever light reaches it.
pub data Stand { reflector: Reflector, facing: Direction }

// None stands on the mountain, in the bedroom or facing a wall, and glass doesn't fit the kitchen.
pub fn has_room(place: Place, stand: Stand) -> Bool {
  place.zone is not :mountain
    and place is not :bedroom
    and (place is not :kitchen or stand.reflector.material is :copper)
    and village.neighbour(place, stand.facing) is not none
}

pub type Stands { by_place: Map<Place, Stand> = Map() }
  claim every place, stand in @by_place { has_room(place, stand) }

  // Nothing stands in two places.
  claim every one in Place.all, other in Place.all {
    if @by_place.get(one) is some(stand) and @by_place.get(other)?.reflector == stand.reflector {
      one == other
    }
  }

pub Stands is Bytes

pub fn Stands.new() -> Stands { Stands {} }

pub fn Stands.at(self, place: Place) -> Stand? { @by_place.get(place) }

pub fn Stands.place_of(self, reflector: Reflector) -> Place? {
  claim every place: Place { (result == place) == (@at(place)?.reflector == reflector) }

  Place.all.first_where(place => @at(place)?.reflector == reflector)
}

// Whatever stood anywhere else still stands there, and nothing more.
pub spec fn Stands.differs_only_at(self, place: Place, earlier: Stands) -> Bool {
  every other: Place { other == place or @at(other) == earlier.at(other) }
}

// Stands a reflector at a place. It leaves wherever it was, and replaces whatever was there.
pub fn Stands.set(edit self, place: Place, stand: Stand) {
  proved require has_room(place, stand)
  claim @at(place) == stand
  claim every other: Place {
    if other != place {
      was = (old self).at(other)
      @at(other) == if was?.reflector == stand.reflector { none } else { was }
    }
  }

  @by_place.retain((_, other) => other.reflector != stand.reflector)
  @by_place[place] = stand
}

pub fn Stands.clear(edit self, place: Place) {
  claim @at(place) is none and @differs_only_at(place, old self)

  _ = @by_place.swap_remove(place)
}
