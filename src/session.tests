// Types each of the lines, which are separated by semicolons, and returns the last reply.
fn Session.type_in(edit self, script: Str) -> Text {
  var reply = ""
  for line in script.split(';') { reply = @respond(line) }
  reply
}

fn session_after(script: Str) -> Session {
  var session = Session()
  _ = session.type_in(script)
  session
}

fn Session.expect_refusal(edit self, line: Str, reason: Str) {
  before = copy self
  expect (line, @respond(line)) == (line, "{reason}")
  expect self == before
}

const nothing_to_undo = "There's nothing to undo."

test "UNDO takes back the last line that changed the game, and passes over the others" {
  var session = session_after("aim at the pump")
  aimed = copy session.game
  _ = session.type_in("wait until 8; mirrors; xyzzy; look; aim at the pump; help")
  expect session.respond("undo") == "Undone.\n\n{aimed.look()}" and session.game == aimed
  expect session.respond(" Undo! ").starts_with("Undone.") and session.game == Game()
  session.expect_refusal("undo", nothing_to_undo)
}

test "a scene, a remark and a first visit all come again after UNDO" {
  var session = session_after("aim at the pump")
  for line in ["down", "wait", "talk to hedda"] {
    reply = session.respond(line)
    expect session.type_in("undo; {line}") == reply
  }
}

test "UNDO remembers the last 100 lines" {
  var session = Session()
  for _ in 0..103 { _ = session.type_in("wait 5; look") }
  for _ in 0..100 { expect session.respond("undo").starts_with("Undone.") }
  session.expect_refusal("undo", nothing_to_undo)
  expect session.game == session_after("wait 15").game
}

test "UNDO has to be the whole line" {
  var session = session_after("down")
  for line in ["undo 2", "undo that", "undo undo", "undo,all", "undo anyway"] {
    session.expect_refusal(line, "To take back a line, type UNDO by itself.")
  }

  session.expect_refusal("please undo", "That isn't something you know how to do. Try HELP.")
  expect session.respond("wait and undo").starts_with("It's 10:00.")
}

test "QUIT has to be the whole line" {
  var session = Session()
  for line in ["quit game", "quit quit", "please quit", "Hedda, quit", "don't quit"] {
    session.expect_refusal(line, "To leave the game, type QUIT by itself.")
  }

  expect session.respond(each(" Quit!", "... quit")) == "You hang the mittens on the crank."
  expect session.is_over()
}
