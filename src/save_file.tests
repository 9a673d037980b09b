import ./world { World }

const walkthrough: [u8] = embed "../test/walkthrough.txt"

fn walkthrough_lines() -> List<Text> { walkthrough.utf8_lossy().lines().map(line => "{line}") }

fn game_after(lines: [Text]) -> Game {
  var game = Game()
  for line in lines { _ = game.respond(line) }
  game
}

test "a game that's read back at any line of the walkthrough answers the rest as it would have" {
  lines = walkthrough_lines()
  end = each(0..lines.size)
  var game = game_after(lines[..end])
  var restored = decode(encode(game)) else panic("it can't be read")
  expect restored == game
  for line in lines[end..] { expect restored.respond(line) == game.respond(line) }
}

test "a file that's cut short, added to or changed in any one bit can't be read" {
  contents = encode(game_after(walkthrough_lines()[..40]))
  for at in 0..contents.size {
    expect decode(contents[..at]) is none and decode(contents[at + 1..]) is none
    for bit in 0..8 {
      var altered = copy contents
      altered[at] ^= u8(1 << bit)
      expect decode(altered) is none
    }
  }

  expect decode(concat([contents, "\n"])) is none
}

test "a file that isn't a saved game can't be read, whatever its checksum" (body: List<u8>) {
  expect decode(body) is none and decode(sealed(body)) is none
  expect decode(sealed(bytes.encode(World()))) is none
}

test "a story that has ended can't be taken up again" {
  expect decode(encode(game_after(walkthrough_lines()))) is none
}
