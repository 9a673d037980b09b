// Who has promised to take a turn at which crank. A promise holds every day until it's released.
import bytes { Bytes }
import ./hours { Time }
import ./mirrors { Mirror, Spot }
import ./people { Person }

pub data Turn { person: Person, spot: Spot }

// People allow this long to get to the ridge, which is enough from anywhere.
const climbing_time = hours.hour

pub type Rota { turns: Map<Mirror, Turn> = Map() }
  // Nobody has two turns.
  claim every one in Mirror.all, other in Mirror.all {
    if @turns.get(one) is some(turn) and @turns.get(other)?.person == turn.person { one == other }
  }

pub Rota is Bytes

pub fn Rota.new() -> Rota { Rota {} }

pub fn Rota.at(self, mirror: Mirror) -> Turn? { @turns.get(mirror) }

pub fn Rota.mirror_of(self, person: Person) -> Mirror? {
  claim every mirror: Mirror { (result == mirror) == (@at(mirror)?.person == person) }

  Mirror.all.first_where(mirror => @at(mirror)?.person == person)
}

// The turn at a mirror, unless it's this person's.
pub spec fn Rota.at_without(self, mirror: Mirror, person: Person) -> Turn? {
  if @at(mirror)?.person == person { none } else { @at(mirror) }
}

pub fn Rota.release(edit self, person: Person) {
  claim every mirror: Mirror { @at(mirror) == (old self).at_without(mirror, person) }

  @turns.retain((_, turn) => turn.person != person)
}

// Each person takes one turn a day, so this ends any other turn of theirs.
pub fn Rota.assign(edit self, mirror: Mirror, turn: Turn) {
  claim @at(mirror) == turn
  claim every other: Mirror {
    if other != mirror { @at(other) == (old self).at_without(other, turn.person) }
  }

  @release(turn.person)
  @turns[mirror] = turn
}

// Whether someone should be at the cranks, or on their way up.
pub fn Rota.calls(self, person: Person, now: Time) -> Bool {
  @mirror_of(person) is some(mirror) and mirror.opens - climbing_time <= now < mirror.closes()
}

pub fn is_free_for(person: Person, mirror: Mirror) -> Bool { person.works_until <= mirror.opens }

// The turn to give someone if the player doesn't say: the one that they have, or else a free one,
// or else somebody else's. Of several, it's the soonest that's worth the climb.
pub fn Rota.suggest(self, person: Person, now: Time) -> Mirror {
  if @mirror_of(person) is some(own) { return own }
  choices = Mirror.all.filter(mirror => is_free_for(person, mirror))
  free = choices.filter(mirror => @at(mirror) is none)
  soonest(free, now) else soonest(choices, now) else panic("everyone has the afternoon free")
}

// Once it's too late for all of them today, the soonest is tomorrow's first.
fn soonest(choices: [Mirror], now: Time) -> Mirror? {
  choices.first_where(mirror => now + climbing_time <= mirror.closes()) else choices.first()
}
