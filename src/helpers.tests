// What the test files share. A script is lines to type, separated by semicolons.
import ./game { Game }

pub fn game_after(script: Str) -> Game {
  var game = Game()
  for line in script.split(';') { _ = game.respond(line) }
  game
}

const walkthrough_file: [u8] = embed "../test/walkthrough.txt"

// The lines of a whole game, which hears every confidence.
pub const walkthrough: List<Text> = walkthrough_file.utf8_lossy().lines().map(line => "{line}")

// The first lines of the walkthrough, as a script.
pub fn walked(count: Int) -> Text { walkthrough[..count].join(";") }

// The points in the walkthrough that tests start from. If you add a line to it, count these again.

// On the chapel steps, with Berta's pan on the sledge.
pub const to_first_pan = walked(9)

// On the bench with Berta, who would now take a turn.
pub const to_bertas_trust = walked(15)
pub const to_bertas_turn = walked(16)

// On the bench with Aksel and Hedda, who would too.
pub const to_peace = walked(28)

// Hedda has the morning mirror, Aksel the noon one and Berta the afternoon one.
pub const to_three_turns = walked(30)

// In the yard, where the vestry mirror stands. Hedda's is at the pump.
pub const to_mirror_in_yard = walked(34)

// In the court, where the milk pan stands. Two more pans are on the sledge.
pub const to_pan_in_court = walked(36)

// At the bedside, with a relay all the way from the pump.
pub const to_whole_relay = walked(39)
pub const to_end_of_first_day = walked(40)

// On the bench with Orm on day 2, while Berta holds the afternoon mirror there.
pub const to_second_afternoon = walked(47)

// At the bedside with the sun held on the bed, two scenes and then one scene from the end.
pub const to_sun_on_bed = walked(56)
pub const to_last_scene = walked(57)

pub const to_the_end = walked(walkthrough.size)
