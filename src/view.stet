// Puts into words what the player can see from where they stand.
import ./beam { Beam }
import ./hours
import ./mirrors { Mirror }
import ./people { Person }
import ./prose
import ./scenery
import ./sight
import ./village { Direction, Doors, Place }
import ./world { World }

fn ways_out(place: Place, doors: Doors) -> Text {
  ways = Direction.all.filter_map(direction => {
    next = try village.walk(place, direction, doors)
    some("{direction.name} to {next.label}")
  })

  if place is :ridge { "The path goes down." } else { "You can go {prose.listed(ways)}." }
}

fn sky(world: World) -> Text {
  if world.now < 7 * hours.hour or world.now >= 17 * hours.hour { return "It's night." }
  if world.now < hours.sunrise { "The sun isn't up yet." } else { "The sun has gone for today." }
}

fn the_neighbours(world: World, place: Place) -> Text {
  if world.story.is_told(:peace) { return "Aksel and Hedda are arguing comfortably." }
  if world.story.is_told(:grievance) { return "Aksel and Hedda are very nearly speaking." }
  if place is :bench { return "Aksel and Hedda sit at opposite ends, not speaking." }
  "Aksel and Hedda stand well apart, not speaking."
}

// A sentence or two about the people that the player can see at a place.
fn company(world: World, you: Place, place: Place) -> List<Text> {
  proved require sight.sees_place(world, you, place)

  seen = sight.people_at(world, you, place)
  has_neighbours = seen.has(:aksel) and seen.has(:hedda) and place.zone is not :mountain
  var sentences = List<Text>(), idlers = List<Text>()
  if has_neighbours { sentences.push(the_neighbours(world, place)) }
  for person in seen {
    if has_neighbours and person is :aksel | :hedda { continue }
    if person is :signe {
      is_awake = people.is_waking_hour(world.now)
      sentences.push(
        if is_awake { "Signe lies propped on two pillows." } else { "Signe is asleep." }
      )
    } else if person.is_working(world.now)
        and place == person.haunt
        and scenery.at_work(person) is some(work) {
      sentences.push(work)
    } else if world.turn_in_hand()?.person == person {
      sentences.push("{person.label} is at the crank, holding the patch still.")
    } else if place is not :ridge and world.rota.calls(person, world.now) {
      sentences.push("{person.label} is on the way up to the ridge.")
    } else {
      idlers.push(person.label)
    }
  }

  if idlers.is_empty() { return sentences }
  doing = if world.is_lit(place) { "soaking up the warmth" } else { "here" }
  sentences + [prose.sentence("{prose.listed(idlers)} {prose.is_or_are(idlers.size)} {doing}.")]
}

// The dough, the sheets, a reflector, the people: all that's told of a place is told here.
fn goings_on(world: World, you: Place, place: Place) -> List<Text> {
  proved require sight.sees_place(world, you, place)

  var sentences = List<Text>()
  if scenery.signs(world.story, place) is some(signs) { sentences.push(signs) }
  if world.washing() == place { sentences.push("Sheets hang right across the lane.") }
  if world.stands.at(place) is some(stand) {
    sentences.push(prose.sentence("{stand.reflector.label} stands facing {stand.facing}."))
  }

  sentences + company(world, you, place)
}

// A line for each place beyond the patch that the light can be seen to reach.
fn thread_from_ridge(world: World) -> List<Text> {
  light = world.light() else return []
  light.legs[1..].filter(leg => sight.sees_place(world, :ridge, leg.place)).map(leg => {
    (["A thread of it shows {leg.place.label}."] + goings_on(world, :ridge, leg.place)).join(" ")
  })
}

// Where the light at a lit place comes from, and what becomes of it.
fn passage(light: Beam, place: Place) -> Text {
  leg = light.legs.first_where(each => each.place == place) else panic("the place isn't lit")
  source = if leg.heading is some(heading) {
    "The beam comes in from the {heading.opposite}."
  } else {
    "You're standing in the sun."
  }

  if light.after(place)?.heading is some(onward) { return "{source} It goes on to the {onward}." }
  if light.ending is :ground { return source }
  if place is :bedroom {
    "{source} It lies across the bed."
  } else {
    "{source} {scenery.of_ending(light.ending)}"
  }
}

fn light_from_ridge(world: World) -> Text {
  claim before scenery.from_above(spot) { world.is_lit(spot.place) }

  mirror = mirrors.in_sun(world.now) else return sky(world)
  if world.patch() is some(spot) {
    lit = "The {mirror.name} mirror lights one patch of the dark: {scenery.from_above(spot)}."
    patch = ([lit] + goings_on(world, :ridge, spot.place)).join(" ")
    return ([patch] + thread_from_ridge(world)).join("\n")
  }

  side = if world.cranks.position(mirror, world.now) < 0 { "west" } else { "east" }
  "The {mirror.name} mirror lights empty snow, {side} of the village. You can see nothing else."
}

fn light_from_below(world: World, you: Place) -> Text {
  if mirrors.in_sun(world.now) is none { return sky(world) }
  if you.zone is :mountain { return "The beam passes overhead, full of ice dust." }
  if world.light() is some(light) and light.lights(you) { return passage(light, you) }
  if you.zone is not :square { return "There's no sun here." }
  spot = world.patch() else return "The whole square is in shadow."
  "You're in shadow. The sun is on {spot.place.label}."
}

// What can change from one moment to the next.
pub fn surroundings(world: World, you: Place) -> Text {
  light = if you is :ridge { light_from_ridge(world) } else { light_from_below(world, you) }
  ([light] + goings_on(world, you, you)).join(" ")
}

// Where one mirror will put the patch, and when, as things stand.
pub fn schedule(world: World, mirror: Mirror) -> Text {
  var stops = List<Text>()
  for time in mirror.opens..mirror.closes() by hours.tick {
    spot = world.cranks.spot(mirror, time) else continue
    if time == mirror.opens or world.cranks.spot(mirror, time - hours.tick) != spot {
      stops.push("{spot.name} {hours.shown(time)}")
    }
  }

  shift = "{hours.shown(mirror.opens)}-{hours.shown(mirror.closes())}"
  heading = "{mirror.name.pad_end(10)}{shift.pad_start(11)} "
  turn = world.rota.at(mirror) else return prose.row(heading, stops)
  prose.row(heading, ["{turn.person.label} holds it on {turn.spot.place.label}"])
}

pub fn timetable(world: World) -> Text {
  rows = Mirror.all.map(mirror => schedule(world, mirror)).join("\n")
  "It's {hours.shown(world.now)}. As the cranks stand, every day goes like this:\n{rows}"
}

pub fn where_and_when(world: World, you: Place) -> Text {
  "{you.title}, {hours.shown(world.now)} on day {world.day}"
}

// The scenery can be left out for a player who has seen it before.
pub fn look(world: World, you: Place, has_scenery: Bool = true) -> Text {
  var lines: List<Text> = [where_and_when(world, you)]
  if has_scenery { lines.push(scenery.of_place(you)) }
  lines.push(surroundings(world, you))
  lines.push(ways_out(you, world.doors()))
  lines.join("\n")
}

pub fn clock(world: World, is_new_day: Bool) -> Text {
  time = hours.shown(world.now)
  if is_new_day { "It's {time} on day {world.day}." } else { "It's {time}." }
}

// How things stand after a wait. `earlier` is who was with the player when it began.
pub fn time_passed(world: World, you: Place, earlier: [Person], is_new_day: Bool = false) -> Text {
  var report = "{clock(world, is_new_day)} {surroundings(world, you)}"
  gone = earlier.filter(person => not sight.sees(world, you, person))
  if gone.is_empty() { return report }
  names = prose.listed(gone.map(person => "{person.label}"))
  is_after_sun =
    you.zone is :square and gone.all(person => world.patch()?.place == world.place_of(person))
  report += " {prose.sentence(names)} {if gone.size == 1 { "has" } else { "have" }} gone"
  report + if is_after_sun { " after the sun." } else { "." }
}

pub fn look_at_person(world: World, you: Place, who: Person) -> Text {
  claim before scenery.of_person(person) { sight.sees(world, you, person) }

  if sight.sees(world, you, who) {
    scenery.of_person(who)
  } else {
    "You can't see {who.label} from here."
  }
}

pub fn look_at_place(world: World, you: Place, asked: Place) -> Text {
  if asked == you { return look(world, you) }
  if sight.sees_place(world, you, asked) { return surroundings(world, you) }
  "You can't see {asked.label} from here."
}

pub fn whereabouts(world: World, you: Place, who: Person) -> Text {
  // From the ridge, the answer is the same wherever in the dark someone is.
  claim if you is :ridge and who is not :signe {
    world.place_of(who) is :ridge
      or world.is_lit(world.place_of(who))
      or result == "You don't know where {who.label} is."
  }

  place = sight.known_place(world, you, who) else return "You don't know where {who.label} is."
  if place == you { return prose.sentence("{who.label} is here.") }
  if who is :signe { return "Signe is in her bed." }
  prose.sentence("{who.label} is {place.preposition} {place.label}.")
}

// What the player learns by sighting along a reflector that they have just set.
pub fn sighting(world: World, you: Place) -> Text {
  light = world.beam_from(you)
  places = prose.listed(light.legs[1..].map(leg => "{leg.place.label}"))
  verb = if world.is_lit(you) { "The light leaps" } else { "When the sun is here, it will go" }
  way = if places.is_empty() { "nowhere" } else { "to {places}" }
  if light.lights(:bedroom) { return "{verb} {way}." }
  "{verb} {way}. {scenery.of_ending(light.ending)}"
}

pub fn belongings(world: World) -> Text {
  carried = world.sledge().map(reflector => "{reflector.label}")
  load = if carried.is_empty() { "with nothing on it" } else { "with {prose.listed(carried)}" }
  var lines: List<Text> = ["You have Signe's mittens and her hand sledge, {load}."]
  for place in Place.all {
    stand = world.stands.at(place) else continue
    whereabouts = "{place.preposition} {place.label}, facing {stand.facing}"
    lines.push(prose.sentence("{stand.reflector.label} is {whereabouts}."))
  }

  lines.join("\n")
}
