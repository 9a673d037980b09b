// Types each of the commands, which are separated by semicolons, and returns the last reply.
fn Game.play(edit self, script: Str) -> Text {
  var reply = ""
  for line in script.split(';') { reply = @respond(line) }
  reply
}

fn reply_to(script: Str) -> Text {
  var game = Game()
  game.play(script)
}

test "you can walk by steps or by name" {
  expect reply_to("down").starts_with("The Bench")
  expect reply_to("down; west; south").starts_with("Wash Lane")
  expect reply_to("go to the bedside; up").starts_with("The Ridge")
}

test "walls and barred doors stop you" {
  expect reply_to("west") == "There's no way west from here."
  expect reply_to("go yard; east") == "The workshop's doors are barred."
}
