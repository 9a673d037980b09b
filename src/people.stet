// The villagers, and the shape of their days.
import bytes { Bytes }
import ./hours { Time, hour }
import ./village { Doors, Place }

// Each is at their `haunt` until their work is done. After that they follow the warmth, and only go
// back there when there's none.
pub table Person | label: Str | home: Place | haunt: Place | works_until: Time {
  berta          | "Berta"    | :sill       | :sill        | 11 * hour
  jorun          | "Jorun"    | :yard       | :pump        | 13 * hour
  orm            | "Orm"      | :steps      | :steps       | 10 * hour
  pim            | "Pim"      | :goat_lane  | :wall        | 13 * hour
  aksel          | "Aksel"    | :wash_lane  | :bench       | 0
  hedda          | "Hedda"    | :wash_lane  | :bench       | 0
  cat            | "the cat"  | :sill       | :bench       | 0
  signe          | "Signe"    | :bedroom    | :bedroom     | 0
}

pub fn is_waking_hour(now: Time) -> Bool { 8 * hour <= now < 17 * hour }

pub fn Person.is_working(self, now: Time) -> Bool { is_waking_hour(now) and now < @works_until }

// Where someone wants to be. `warmth` is the sunny place that would draw them, if there is one.
pub fn Person.goal(self, now: Time, warmth: Place?) -> Place {
  if self is :signe or not is_waking_hour(now) { return @home }
  if @is_working(now) { @haunt } else { warmth else @haunt }
}

// Where everyone is.
pub type Crowd { places: [Place; 8] }

pub Crowd is Bytes

pub fn Crowd.new() -> Crowd {
  var crowd = Crowd { places: [:bench; 8] }
  for person in Person.all { crowd.places[Int(person)] = person.haunt }
  crowd
}

pub fn Crowd.place_of(self, person: Person) -> Place { @places[Int(person)] }

pub spec fn has_walked(from: Place, to: Place, doors: Doors) -> Bool {
  from == to or village.is_one_step(from, to, doors)
}

// Everyone who isn't at their goal takes one step toward it.
pub fn Crowd.walk(edit self, doors: Doors, goal: fn(Person) -> Place) {
  claim every person: Person {
    has_walked((old self).place_of(person), @place_of(person), doors)
  }

  // Whoever is at their goal stays there.
  claim every person: Person {
    if goal(person) == (old self).place_of(person) { @place_of(person) == goal(person) }
  }

  for at, person in Person.all {
    if village.step_toward(@places[at], goal(person), doors) is some(next) { @places[at] = next }
  }
}
