// Types each of the commands, which are separated by semicolons, and returns the last reply.
fn Game.play(edit self, script: Str) -> Text {
  var reply = ""
  for line in script.split(';') { reply = @respond(line) }
  reply
}

fn reply_to(script: Str) -> Text {
  var game = Game()
  game.play(script)
}

test "you can walk by steps or by name" {
  expect reply_to("down").starts_with("The Bench")
  expect reply_to("down; west; south").starts_with("Wash Lane")
  expect reply_to("go to the bedside; up").starts_with("The Ridge")
}

test "walls and barred doors stop you" {
  expect reply_to("west") == "There's no way west from here."
  expect reply_to("go yard; east") == "The workshop's doors are barred."
}

test "a step takes five minutes, so the path takes half an hour" {
  expect reply_to("down").starts_with("The Bench, 9:30 on day 1")
  expect reply_to("down; west; look; look").starts_with("The Pump, 9:35 on day 1")
}

test "waiting and sleeping move the clock" {
  expect reply_to("wait 12").starts_with("It's 9:15.")
  expect reply_to("wait until 2").starts_with("It's 14:00.")
  expect reply_to("down; sleep").contains("The Ridge, 8:30 on day 2")
}
