// The wardrobe mirrors and copper pans that people lend, and where they've been stood.
import ./village { Direction, Place }

// Glass throws the beam until something stops it. Copper throws it only as far as the next place.
pub type Material = glass | copper

pub table Reflector | material: Material | label: Str {
  milk_pan          | :copper            | "Berta's milk pan"
  jam_pan           | :copper            | "Jorun's jam pan"
  glue_pan          | :copper            | "Aksel's glue pan"
  oak_mirror        | :glass             | "Hedda's oak mirror"
  vestry_mirror     | :glass             | "the vestry mirror"
}

// `facing` is the way that it sends whatever light reaches it.
pub data Stand { reflector: Reflector, facing: Direction }

pub type Stands { by_place: Map<Place, Stand> = Map() }

pub fn Stands.new() -> Stands { Stands {} }

pub fn Stands.at(self, place: Place) -> Stand? { @by_place.get(place) }

pub fn Stands.place_of(self, reflector: Reflector) -> Place? {
  Place.all.first_where(place => @at(place)?.reflector == reflector)
}

// Stands a reflector at a place. It leaves wherever it was, and replaces whatever was there.
pub fn Stands.set(edit self, place: Place, stand: Stand) {
  claim @at(place) == stand
  claim every other: Place {
    if other != place { @at(other)?.reflector != stand.reflector }
  }

  @by_place.retain((_, other) => other.reflector != stand.reflector)
  @by_place[place] = stand
}

pub fn Stands.clear(edit self, place: Place) { _ = @by_place.swap_remove(place) }
