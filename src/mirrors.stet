// The three mirrors on the ridge, and where their one patch of light falls.
import bytes { Bytes }
import ./hours { Time }
import ./village { Place }

// Each mirror has the sun for one shift, and then the next takes over.
pub table Mirror | opens: Time {
  morning        | 9 * hours.hour
  noon           | 11 * hours.hour
  afternoon      | 13 * hours.hour
}

const shift = 2 * hours.hour

// The minutes that the patch takes to drift across one spot.
pub const dwell = 30

// Where the mirrors can reach, from west to east.
pub table Spot | place: Place {
  sill         | :sill
  pump         | :pump
  bench        | :bench
  wall         | :wall
  steps        | :steps
}

pub fn Spot.at(place: Place) -> Spot? { Spot.all.first_where(spot => spot.place == place) }

pub fn Mirror.closes(self) -> Time { @opens + shift }

pub fn Mirror.has_sun(self, now: Time) -> Bool { @opens <= now < @closes() }

pub fn in_sun(now: Time) -> Mirror? {
  claim (result is not none) == (hours.sunrise <= now < hours.sunset)
  claim every mirror: Mirror { (result == mirror) == mirror.has_sun(now) }

  Mirror.all.first_where(mirror => mirror.has_sun(now))
}

// The mirror that has the sun, or else the next that will.
pub fn current(now: Time) -> Mirror { in_sun(now) else :morning }

// A mirror stays as it's left, and the sun keeps the same hours, so its whole aim is one number:
// the time of day at which its light reaches the sill, or would if the mirror had the sun then.
pub type Cranks { reaches_sill: [Time; 3] }
  // Each mirror was aimed on a tick, at a spot that it lights at some time in its own hours.
  claim every mirror in Mirror.all {
    time = @reaches_sill[Int(mirror)]
    time % 5 == 0 and mirror.opens - dwell * Int(Spot.steps) <= time < mirror.closes()
  }

pub Cranks is Bytes

pub fn Cranks.new() -> Cranks {
  var cranks = Cranks {
    reaches_sill: [Mirror.morning.opens, Mirror.noon.opens, Mirror.afternoon.opens],
  }

  cranks.aim(:morning, :bench, 0)
  cranks.aim(:noon, :pump, 0)
  cranks.aim(:afternoon, :wall, 0)
  cranks
}

// Counts spots east from the sill. It's below 0 or above 4 when the light misses the square.
pub fn Cranks.position(self, mirror: Mirror, time: Time) -> Int {
  (time - @reaches_sill[Int(mirror)]).floor_div(dwell)
}

pub fn Cranks.spot(self, mirror: Mirror, time: Time) -> Spot? {
  Spot.all.get(@position(mirror, time))
}

// Every other mirror does just what it did before.
pub spec fn Cranks.differs_only_in(self, mirror: Mirror, earlier: Cranks) -> Bool {
  every other: Mirror, time: Time {
    if other != mirror { @spot(other, time) == earlier.spot(other, time) }
  }
}

// The time that an aim is for: now if the mirror has the sun, and otherwise when it next gets it.
pub fn Mirror.aiming_time(self, now: Time) -> Time {
  if @has_sun(now) { now } else { @opens }
}

pub fn Cranks.aim(edit self, mirror: Mirror, spot: Spot, now: Time) {
  proved require now % 5 == 0

  // The light lands where it's aimed, and has its full half hour there.
  claim every time: Time {
    if 0 <= time - mirror.aiming_time(now) < 30 { @spot(mirror, time) == spot }
  }

  claim @differs_only_in(mirror, old self)

  @reaches_sill[Int(mirror)] = mirror.aiming_time(now) - dwell * Int(spot)
}

// Half an hour later the light is one step to the east, or has left the square by its east end.
pub proof fn light_drifts_east(cranks: Cranks, mirror: Mirror, time: Time) {
  require time + 30 < hours.whole_day
  claim if cranks.spot(mirror, time) is some(spot) {
    cranks.spot(mirror, time + 30).map(later => later.place) == village.neighbour(spot.place, :east)
  }
}
