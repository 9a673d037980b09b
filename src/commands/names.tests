// Each test has lines that would be read differently if its scan took another's words to pass over.

const second_person = "Try ASK HEDDA TO HOLD THE BENCH, or ASK HEDDA TO STOP."

test "a place says where a reflector is across LANE, an adjective or an owner, but not THE" {
  for name in ["Goat Lane pan", "yard's warm old pan", "yard's Berta pan", "yard jam pan"] {
    expect (name, reading("set the {name}", :pump)) == (name, not_there)
  }

  expect at_pump("set, yard, the pan") == :set(:made_of(:copper), :here_or_sledge, :south)
}

test "a person owns a place across BIT OF THE, an adjective or JAM, but not a bare THE" {
  for place in ["Orm's bit of the wall", "Orm's warm old wall", "Pim's jam jar"] {
    expect (place, at_pump("ask Hedda to hold {place}")) == (place, :ask(:hedda, none, :wall))
  }

  for rest in ["for Berta the pump", "Berta's lane pump", "Berta's pump turn"] {
    expect (rest, reading("ask Hedda to hold {rest}", :pump)) == (rest, second_person)
  }
}

test "FROM reaches across one word of any kind, and no further" {
  for origin in ["the keeper's court", "Berta's sill", "sunny bench", "Orm"] {
    expect (origin, on_ridge("go from {origin} to pump")) == (origin, :go(:pump))
  }

  expect at_pump("set a pan from the sledge west") == :set(:made_of(:copper), :sledge, :west)
}

test "VILLAGE is left out only just before the whole of another name" {
  expect on_ridge("go to the village keeper's court") == :go(:court)
  expect on_ridge("go to the village jam jar") == :go(:wall)
  expect on_ridge("go to the village, Berta's sill can wait") == :go(:bench)
}

test "a list of people goes on across AND, THE and OLD, but not WARM" {
  expect on_ridge("aim at Aksel and the old Hedda's bench") == :aim(none, :bench)
  expect on_ridge("aim at Aksel and warm Hedda's bench") is :set(:just(:oak_mirror), _, _)
  expect at_pump("ask Hedda to hold Aksel and the old sexton's wall") == :ask(:hedda, none, :wall)
  expect reading("ask Hedda to hold Aksel and warm Orm's wall", :pump) == second_person
}
