// Sun for the Old Keeper: reads a command on each line, and prints what comes of it.
import cli
import io
import unix { Terminal }
import unicode/wrapping
import ./prose { columns }
import ./session { Session }
import ./shelf

// Nothing writes to the disk but `shelf.store`, and that's called only in answer to a line.
claim never uses files except [files.read, shelf.store]
claim never uses shelf.store except [Session.obey]

// A text adventure in a shadowed winter village. Type HELP in the game to see what you can do.
data Options {}

Options is cli.Cli

// An item of a list is wrapped with a hanging indent.
fn wrapped(line: Str) -> Text {
  if line.char_count() <= columns { return line }
  indent = if line.starts_with("- ") { "  " } else { "" }
  wrapping
    .at_spaces(line, F64(columns - indent.size), part => F64(part.char_count()))
    .join("\n{indent}")
}

fn say(text: Str) {
  io.write_stdout("{text.lines().map(line => wrapped(line)).join("\n")}\n\n")
}

// Stops the reading of lines.
data Finished {}

fn prompt() {
  if Terminal.is_terminal(:input) { io.write_stdout("> ") }
}

fn play() {
  var session = Session()
  say(session.opening())
  prompt()
  io.each_stdin_line(line => {
    if not line.trim().is_empty() { say(session.respond(line.utf8_lossy())) }
    if session.is_over() { fail Finished {} }
    prompt()
  }) catch Finished(_) {
    return
  }

  // The input has ended, which at a terminal leaves the cursor after a prompt.
  if Terminal.is_terminal(:input) { io.write_stdout("\n") }
}

fn main() -> u8 {
  _ = cli.read<Options>("keeper") catch e { return cli.report(e) }
  play() catch e { return io.report(1, "keeper: {e}") }
  0
}
