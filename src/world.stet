// Everything that goes on by itself. The player is no part of it, so it can't matter who's
// watching.
import ./hours { Time }
import ./mirrors { Cranks, Mirror, Spot }
import ./village { Doors, Place }

pub type World {
  pub readonly day: Int = 1,
  pub readonly now: Time = hours.sunrise,
  pub readonly cranks: Cranks,
}

pub fn World.new() -> World { World { cranks: Cranks() } }

pub fn World.doors(self) -> Doors { :shut }

// Where the sun falls in the square, if it does.
pub fn World.patch(self) -> Spot? { @cranks.spot(try mirrors.in_sun(@now), @now) }

pub fn World.is_lit(self, place: Place) -> Bool { @patch()?.place == place }

pub fn World.aim(edit self, mirror: Mirror, spot: Spot) { @cranks.aim(mirror, spot, @now) }

pub fn World.tick(edit self) {
  @now = hours.next(@now)
  if @now == 0 { @day += 1 }
}
