// Sun for the Old Keeper: reads a command on each line, and prints what comes of it.
import cli
import io
import unix { Terminal }
import unicode/wrapping
import ./game { Game }

const columns = 76.0

// A text adventure in a shadowed winter village. Type HELP in the game to see what you can do.
data Options {}

Options is cli.Cli

fn wrapped(line: Str) -> Text {
  if F64(line.char_count()) <= columns { return line }
  wrapping.at_spaces(line, columns, part => F64(part.char_count())).join("\n")
}

fn say(text: Str) {
  io.write_stdout("{text.lines().map(line => wrapped(line)).join("\n")}\n\n")
}

fn play() {
  var game = Game(), input = io.stdin()
  has_prompt = Terminal.is_terminal(:input)
  say(game.opening())
  while not game.is_over() {
    if has_prompt { io.write_stdout("> ") }
    line = input.read_line() else return
    if not line.trim().is_empty() { say(game.respond(line.utf8_lossy())) }
  }
}

fn main() -> u8 {
  _ = cli.read<Options>("keeper") catch e { return cli.report(e) }
  play() catch e { return io.report(1, "keeper: {e}") }
  0
}
