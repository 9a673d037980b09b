import bytes { Bytes }
import ./helpers { game_after, walked, walkthrough }
import ./mirrors { Mirror }
import ./people { Person }
import ./reflectors { Stand }
import ./rota { Turn }
import ./story { Scene }
import ./village { Place }
import ./world { World }

fn file_of(game: Game) -> List<u8> { encode(game) else panic("it can't be saved") }

test "a game that's read back at any line of the walkthrough answers the rest as it would have" {
  end = each(0..walkthrough.size)
  var game = game_after(walked(end))
  var restored = decode(file_of(game)) else panic("it can't be read")
  expect restored == game
  for line in walkthrough[end..] { expect restored.respond(line) == game.respond(line) }
}

test "a file that's cut short, added to or changed in any one bit can't be read" {
  contents = file_of(game_after(helpers.to_end_of_first_day))
  for at in 0..contents.size {
    expect decode(contents[..at]) is none and decode(contents[at + 1..]) is none
    for bit in 0..8 {
      var altered = copy contents
      altered[at] ^= u8(1 << bit)
      expect decode(altered) is none
    }
  }

  expect decode(concat([contents, "\n"])) is none
}

test "a file that isn't a saved game can't be read, whatever its checksum" (body: List<u8>) {
  expect decode(body) is none and decode(sealed(body)) is none
  expect decode(sealed(bytes.encode(World()))) is none
}

test "a story that has ended can't be taken up again" {
  expect decode(sealed(bytes.encode(game_after(helpers.to_the_end)))) is none
}

// A forger's copy of the layout, with none of its rules.
data Forgery is Bytes { world: ForgedWorld, you: Place, visited: List<Place>, heard: List<Text> }

data ForgedWorld {
  day: Int,
  now: Int,
  cranks: ForgedCranks,
  crowd: ForgedCrowd,
  story: ForgedStory,
  stands: ForgedStands,
  rota: ForgedRota,
}

data ForgedCranks { reaches_sill: List<Int> }
data ForgedCrowd { places: List<Place> }
data ForgedStory { sunned: Map<Scene, Int>, told: List<Scene> }
data ForgedStands { by_place: Map<Place, Stand> }
data ForgedRota { turns: Map<Mirror, Turn> }

// Berta's pan is at the steps, Jorun's is on the sledge, Berta has a turn, and the workshop is
// shut.
fn forgery() -> Forgery {
  game = game_after(helpers.to_bertas_turn)
  bytes.try_decode<Forgery>(bytes.encode(game)) else panic("the layout has changed")
}

fn Forgery.restored(self) -> Game? { decode(sealed(bytes.encode(self))) }

test "a forgery with a good checksum can't be read if it breaks a rule" {
  var forged = forgery()
  expect forged.restored() is not none

  edit world = forged.world
  jam_pan = Stand { reflector: :jam_pan, facing: :west }
  match each(0..24) {
    0 => world.day = each(0, -1, Int.min_value(), last_day + 1, Int.max_value())
    1 => world.now = each(-5, 601, 1440)
    2 => world.cranks.reaches_sill[0] = each(-5, 415, 541, 660)
    3 => world.cranks.reaches_sill.truncate(2)
    4 => world.crowd.places[Int(each(Person.all))] = :workshop
    5 => world.crowd.places[Int(Person.signe)] = :bench
    6 => world.crowd.places.push(:bench)
    7 => world.story.sunned[:bean] = each(-5, 7, 185, Int.max_value())
    8 => world.story.sunned[:father] = 5
    9 => world.story.sunned[:dough] = 15
    10 => world.story.told.push(each(Scene.grave, Scene.peace, Scene.ending))
    11 => world.stands.by_place[:cairn] = Stand { ..jam_pan, facing: :south }
    12 => world.stands.by_place[:bedroom] = jam_pan
    13 => world.stands.by_place[:workshop] = jam_pan
    14 => world.stands.by_place[:sill] = jam_pan
    15 => world.stands.by_place[:pump] = Stand { ..jam_pan, reflector: :milk_pan }
    16 => world.stands.by_place[:pump] = Stand { ..jam_pan, reflector: :oak_mirror }
    17 => world.rota.turns[:noon] = Turn { person: :berta, spot: :pump }
    18 => world.rota.turns[:noon] = Turn { person: each(Person.orm, Person.cat), spot: :pump }
    19 => world.rota.turns = Map.of_pairs([(Mirror.morning, Turn { person: :berta, spot: :pump })])
    20 => world.story.told.retain(scene => scene is not :dough)
    21 => world.story.told.retain(scene => scene is not :letters)
    22 => {
      world.story.sunned[:grave] = 15
      world.story.told.push(:grave)
      world.stands.by_place[:kitchen] = Stand { reflector: :vestry_mirror, facing: :east }
    }
    else => forged.you = :workshop
  }

  expect forged.restored() is none
}

test "the last day that a file can have is far from the end of the count" {
  var forged = forgery()
  forged.world.day = last_day
  var game = forged.restored() else panic("it can't be read")
  expect game.respond("sleep").contains("on day {last_day + 1}")
  expect encode(game) is none
}
