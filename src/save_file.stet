// The bytes of a saved game: a title, the game, and a checksum of both.
import bytes
import crc
import ./game { Game }

const title = "Sun for the Old Keeper\n"
const checksum_size = 4

// Nobody could play for this long, or for as long again, so the count of days never overflows.
const last_day = Int.max_value() / 2

// A game with every remark heard takes a few kilobytes, so a larger file than this isn't one.
pub const max_size = 1 << 20

// It's none for a game that couldn't be read back, such as a forged one that has outlived
// `last_day`.
pub fn encode(game: Game) -> List<u8>? {
  contents = sealed(bytes.encode(game))
  if contents.size <= max_size and decode(contents) == game { contents } else { none }
}

fn sealed(body: [u8]) -> List<u8> {
  var contents = concat([title, body])
  contents.put_be32(crc.crc32(0, contents))
  contents
}

// The checksum only catches accidents, since anyone can work it out. What stops a forgery is that
// the reader tests the claims of Game and of each type inside it.
pub fn decode(contents: [u8]) -> Game? {
  claim if result is some(game) { not game.is_over() }

  end = contents.size - checksum_size
  if try contents.be32(end) != crc.crc32(0, contents[..end]) { return none }
  game = try bytes.try_decode<Game>(try contents[..end].strip_prefix(title))
  if game.is_over() or game.day() > last_day { none } else { game }
}
