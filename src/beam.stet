// Traces the light from the patch, through whatever has been stood in its way.
import ./reflectors { Stands }
import ./village { Direction, Doors, Place }

// A lit place. `heading` is the way that the light was going when it got there, and is none for the
// patch, which comes from above.
pub data Leg { place: Place, heading: Direction? }

// Why the light goes no farther.
pub type Ending = ground | wall | door | washing | hillside | scattered | itself

pub data Beam { legs: List<Leg>, ending: Ending }

pub fn Beam.lights(self, place: Place) -> Bool { @legs.any(leg => leg.place == place) }

// Returns the leg that comes after a place, or none if the light ends there or isn't there at all.
pub fn Beam.after(self, place: Place) -> Leg? {
  @legs.get((try @legs.find_where(leg => leg.place == place)) + 1)
}

// The light got from one leg to the next by a step that someone could walk. It went the way that a
// reflector sent it, or else straight on.
pub spec fn is_joined(from: Leg, to: Leg, stands: Stands, doors: Doors) -> Bool {
  to.heading is some(heading)
    and village.walk(from.place, heading, doors) == to.place
    and if stands.at(from.place) is some(stand) {
      stand.facing == heading
    } else {
      from.heading == heading
    }
}

pub spec fn is_unbroken(legs: [Leg], start: Place, stands: Stands, doors: Doors) -> Bool {
  legs.size > 0
    and legs[0].place == start
    and legs[0].heading is none
    and every i in 1..legs.size { is_joined(legs[i - 1], legs[i], stands, doors) }
}

// The way that light leaves a lit place, if anything lets it. Light that came off copper goes no
// farther without another reflector.
spec fn way_on(legs: [Leg], at: Int, stands: Stands, washing: Place?) -> Direction? {
  if legs[at].place == washing { return none }
  if stands.at(legs[at].place) is some(stand) { return stand.facing }
  if at > 0 and stands.at(legs[at - 1].place)?.reflector.material == :copper { return none }
  legs[at].heading
}

// The light goes on wherever it can and nowhere else. With a way on, it stops only at a wall, a
// shut door, the mountain or a place that it has lit already.
pub spec fn goes_all_the_way(legs: [Leg], stands: Stands, doors: Doors, washing: Place?) -> Bool {
  last = legs.size - 1
  last >= 0
    and every i in 0..last {
      way_on(legs, i, stands, washing) is not none and legs[i + 1].place.zone is not :mountain
    }
    and (way_on(legs, last, stands, washing) is not some(way)
      or village.walk(legs[last].place, way, doors) is not some(next)
      or next.zone is :mountain
      or any leg in legs { leg.place == next })
}

// `washing` is where sheets hang across the way, which people can duck under and light can't.
pub fn trace(start: Place, stands: Stands, doors: Doors, washing: Place? = none) -> Beam {
  claim is_unbroken(result.legs, start, stands, doors)
  claim goes_all_the_way(result.legs, stands, doors, washing)
  claim terminates
  claim never panics

  var legs: List<Leg> = [Leg { place: start, heading: none }]
  var is_off_copper = false
  loop {
    invariant every i in 0..legs.size, j in 0..i { legs[i].place != legs[j].place }
    invariant is_off_copper
      == (legs.size > 1 and stands.at(legs[legs.size - 2].place)?.reflector.material == :copper)
    invariant every i in 0..legs.size - 1 {
      way_on(legs, i, stands, washing) is not none and legs[i + 1].place.zone is not :mountain
    }

    decreases Place.all.size - legs.size

    here = legs[legs.size - 1]
    if here.place == washing { return Beam { legs, ending: :washing } }
    stand = stands.at(here.place)
    if stand is none and is_off_copper { return Beam { legs, ending: :scattered } }
    heading = stand?.facing else here.heading else return Beam { legs, ending: :ground }
    next = village.walk(here.place, heading, doors) else {
      is_door = village.neighbour(here.place, heading) is not none
      return Beam { legs, ending: if is_door { :door } else { :wall } }
    }

    if next.zone is :mountain { return Beam { legs, ending: :hillside } }
    if legs.any(leg => leg.place == next) { return Beam { legs, ending: :itself } }
    legs.push(Leg { place: next, heading })
    proof pigeonhole_in_range(legs, leg => Int(leg.place), 0, Place.all.size)
    is_off_copper = stand?.reflector.material == :copper
  }
}
