// The map. Every way runs straight between two neighbouring places, and is open to feet and to
// light alike.

pub table Direction | opposite: Direction {
  north             | :south
  east              | :west
  south             | :north
  west              | :east
}

pub type Zone = mountain | square | lanes | indoors

// `preposition` and `label` go together, as in "on the ridge".
pub table Place | zone: Zone | title: Str           | preposition: Str | label: Str {
  ridge         | :mountain  | "The Ridge"          | "on"             | "the ridge"
  cairn         | :mountain  | "The Cairn"          | "at"             | "the cairn"
  scree         | :mountain  | "The Scree"          | "on"             | "the scree"
  larches       | :mountain  | "The Larches"        | "in"             | "the larches"
  spring        | :mountain  | "The Spring"         | "at"             | "the spring"
  stile         | :mountain  | "The Stile"          | "at"             | "the stile"
  sill          | :square    | "The Bakehouse Sill" | "at"             | "the bakehouse sill"
  pump          | :square    | "The Pump"           | "at"             | "the pump"
  bench         | :square    | "The Bench"          | "at"             | "the bench"
  wall          | :square    | "The School Wall"    | "at"             | "the school wall"
  steps         | :square    | "The Chapel Steps"   | "on"             | "the chapel steps"
  wash_lane     | :lanes     | "Wash Lane"          | "in"             | "Wash Lane"
  yard          | :lanes     | "The Timber Yard"    | "in"             | "the timber yard"
  workshop      | :indoors   | "The Workshop"       | "in"             | "the workshop"
  churchyard    | :lanes     | "The Churchyard"     | "in"             | "the churchyard"
  goat_lane     | :lanes     | "Goat Lane"          | "in"             | "Goat Lane"
  court         | :lanes     | "The Keeper's Court" | "in"             | "the keeper's court"
  kitchen       | :indoors   | "The Kitchen"        | "in"             | "the keeper's kitchen"
  bedroom       | :indoors   | "The Bedside"        | "at"             | "the keeper's bedside"
}

// The village's only doors that can be shut are those at the two ends of the workshop.
pub type Doors = shut | open

pub fn is_shut_off(place: Place, doors: Doors) -> Bool { place is :workshop and doors is :shut }

pub table neighbour(place: Place, direction: Direction) -> Place? {
  :ridge      | :south => :cairn
  :cairn      | :north => :ridge
  :cairn      | :south => :scree
  :scree      | :north => :cairn
  :scree      | :south => :larches
  :larches    | :north => :scree
  :larches    | :south => :spring
  :spring     | :north => :larches
  :spring     | :south => :stile
  :stile      | :north => :spring
  :stile      | :south => :bench
  :sill       | :east  => :pump
  :pump       | :west  => :sill
  :pump       | :east  => :bench
  :pump       | :south => :wash_lane
  :bench      | :north => :stile
  :bench      | :west  => :pump
  :bench      | :east  => :wall
  :wall       | :west  => :bench
  :wall       | :east  => :steps
  :steps      | :west  => :wall
  :steps      | :south => :churchyard
  :wash_lane  | :north => :pump
  :wash_lane  | :south => :yard
  :yard       | :north => :wash_lane
  :yard       | :east  => :workshop
  :workshop   | :west  => :yard
  :workshop   | :east  => :court
  :churchyard | :north => :steps
  :churchyard | :west  => :goat_lane
  :goat_lane  | :east  => :churchyard
  :goat_lane  | :south => :court
  :court      | :north => :goat_lane
  :court      | :west  => :workshop
  :court      | :south => :kitchen
  :kitchen    | :north => :court
  :kitchen    | :east  => :bedroom
  :bedroom    | :west  => :kitchen
  _           | _      => none
}

// Returns where one step in this direction leads, or none if a wall or a shut door is in the way.
pub fn walk(place: Place, direction: Direction, doors: Doors) -> Place? {
  next = try neighbour(place, direction)
  if doors is :shut and (place is :workshop or next is :workshop) { none } else { next }
}

// Whoever takes a step can take it back.
pub proof fn ways_run_both_ways(place: Place, direction: Direction, doors: Doors) {
  claim if walk(place, direction, doors) is some(next) {
    walk(next, direction.opposite, doors) == place
  }
}

pub spec fn is_one_step(from: Place, to: Place, doors: Doors) -> Bool {
  walk(from, :north, doors) == to
    or walk(from, :east, doors) == to
    or walk(from, :south, doors) == to
    or walk(from, :west, doors) == to
}

// For each place, by its position, the way to set off for the goal. This searches outward from the
// goal, so each way is the start of a shortest route.
fn signposts_to(goal: Place, doors: Doors) -> List<Direction?> {
  var ways = List<Direction?>.filled(Place.all.size, none)
  var frontier = Deque<Place>()
  frontier.push_back(goal)
  while frontier.pop_front() is some(place) {
    for direction in Direction.all {
      next = walk(place, direction, doors) else continue
      if next == goal or ways[Int(next)] is not none { continue }
      ways[Int(next)] = direction.opposite
      frontier.push_back(next)
    }
  }

  ways
}

// These are indexed by the doors, the goal and the place that one sets off from.
const signposts: List<List<List<Direction?>>> =
  Doors.all.map(doors => Place.all.map(goal => signposts_to(goal, doors)))

// How many steps each place is from a goal, or none if it's cut off. This is for claims, and is
// worked out apart from the signposts so that it can judge them.
fn distances_to(goal: Place, doors: Doors) -> List<Int?> {
  var found = List<Int?>.filled(Place.all.size, none)
  found[Int(goal)] = 0
  for steps in 0..Place.all.size {
    for place in Place.all.filter(each => found[Int(each)] is none) {
      nexts = Direction.all.filter_map(direction => walk(place, direction, doors))
      if nexts.any(next => found[Int(next)] == steps) { found[Int(place)] = steps + 1 }
    }
  }

  found
}

const distances: List<List<List<Int?>>> =
  Doors.all.map(doors => Place.all.map(goal => distances_to(goal, doors)))

pub spec fn distance(from: Place, goal: Place, doors: Doors) -> Int? {
  distances[Int(doors)][Int(goal)][Int(from)]
}

pub proof fn distances_fit_the_map(from: Place, goal: Place, doors: Doors) {
  claim (distance(from, goal, doors) == 0) == (from == goal)
  claim if is_one_step(from, goal, doors) { distance(from, goal, doors) == 1 } by { cases from }

  // Only the workshop is ever out of reach, and only while it's shut.
  claim (distance(from, goal, doors) is none)
      == (doors is :shut and (from is :workshop) != (goal is :workshop)) by {
    cases goal
  }
}

// Returns the next place on a shortest route, or none at the goal or if no route is open.
pub fn step_toward(from: Place, goal: Place, doors: Doors) -> Place? {
  claim if result is some(next) { is_one_step(from, next, doors) }
  claim (result is none) == (from == goal or distance(from, goal, doors) is none)
  claim if result is some(next) {
    distance(next, goal, doors) is some(left) and distance(from, goal, doors) == left + 1
  } by {
    cases goal
  }

  walk(from, try signposts[Int(doors)][Int(goal)][Int(from)], doors)
}

// The direction in which a goal lies, if it's along one straight run of ways.
pub fn bearing(from: Place, goal: Place) -> Direction? {
  for direction in Direction.all {
    var place = from
    while neighbour(place, direction) is some(next) {
      if next == goal { return direction }
      place = next
    }
  }

  none
}
