fn steps_between(from: Place, goal: Place, doors: Doors) -> Int? {
  var place = from
  for steps in 0..Place.all.size {
    if place == goal { return steps }
    place = try step_toward(place, goal, doors)
  }

  none
}

test "every place can be reached from every other, except the workshop while it's shut" {
  for doors in Doors.all {
    for from in Place.all {
      for goal in Place.all {
        is_cut_off = doors is :shut and (from is :workshop) != (goal is :workshop)
        expect (steps_between(from, goal, doors) is none) == is_cut_off
      }
    }
  }
}

test steps_between {
  :ridge, :bench, :shut => 6
  :yard, :court, :open  => 2
  :yard, :court, :shut  => 8
}
