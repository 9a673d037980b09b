// Everything that goes on by itself. The player is no part of it, so it can't matter who's
// watching.
import ./hours { Time }
import ./village { Doors }

pub type World { pub readonly day: Int = 1, pub readonly now: Time = hours.sunrise }

pub fn World.new() -> World { World {} }

pub fn World.doors(self) -> Doors { :shut }

pub fn World.tick(edit self) {
  @now = hours.next(@now)
  if @now == 0 { @day += 1 }
}
