const unclear = "Try ASK HEDDA TO HOLD THE BENCH, or ASK HEDDA TO STOP."

test "of several things wrong with a request, I comes first, then a word, then a second person" {
  for (line, reason) in [
    ("ask Hedda if I can hold the yard", "Hold it where? Try ASK HEDDA TO HOLD THE BENCH."),
    ("ask Hedda if I can hold the pump until noon", unclear),
    ("ask Hedda to hold the pump for Jorun until noon", unknown_word("until").reason[..]),
    ("ask Hedda to hold the pump, Berta's slil", unknown_word("slil").reason[..]),
    ("ask Hedda to hold the pump for Jorun", unclear),
  ] {
    expect (line, reading(line, :pump)) == (line, reason)
  }
}

test "UNTIL takes its turn among the strange words, and is the only one where nothing is named" {
  for (line, word) in [
    ("take the jma pan until noon", "jma"),
    ("take the pan till the jma", "till"),
    ("take a nap until noon", "until"),
    ("set off south till noon, until dusk", "till"),
  ] {
    expect (line, reading(line, :pump)) == (line, unknown_word(word).reason)
  }

  expect at_pump("take a nap") == :pick_up(:something_else)
}
