import ./reflectors { Reflector, Stand }

type Setting = (Place, Reflector, Direction)

fn stands_of(settings: [Setting]) -> Stands {
  var stands = Stands()
  for (place, reflector, facing) in settings { stands.set(place, Stand { reflector, facing }) }
  stands
}

// Spells out a beam as its places and its ending.
fn traced(start: Place, settings: [Setting], doors: Doors = :shut) -> Text {
  beam = trace(start, stands_of(settings), doors)
  "{beam.legs.map(leg => "{leg.place}").join(" ")}: {beam.ending}"
}

test "with nothing in it, the patch lights only itself" {
  expect traced(:pump, [(:bench, :milk_pan, :west)]) == "pump: ground"
}

test "glass throws the light down a whole lane, and copper only one step" {
  expect traced(:pump, [(:pump, :oak_mirror, :south)]) == "pump wash_lane yard: wall"
  expect traced(:pump, [(:pump, :milk_pan, :south)]) == "pump wash_lane: scattered"
  expect traced(:pump, [(:pump, :milk_pan, :south), (:wash_lane, :jam_pan, :south)])
    == "pump wash_lane yard: scattered"
}

test "light goes through the workshop only when its doors are open" {
  settings: List<Setting> = [(:pump, :oak_mirror, :south), (:yard, :vestry_mirror, :east)]
  expect traced(:pump, settings, :shut) == "pump wash_lane yard: door"
  expect traced(:pump, settings, :open) == "pump wash_lane yard workshop court: wall"
}

test "light doesn't climb the path, or bounce for ever between two mirrors" {
  expect traced(:bench, [(:bench, :oak_mirror, :north)]) == "bench: hillside"
  expect traced(:sill, [(:sill, :oak_mirror, :east), (:bench, :vestry_mirror, :west)])
    == "sill pump bench: itself"
}

test "no arrangement lights a place twice" (start: Place, settings: List<Setting>, doors: Doors) {
  legs = trace(start, stands_of(settings), doors).legs
  expect Set.of(legs.map(leg => leg.place)).size == legs.size
}
