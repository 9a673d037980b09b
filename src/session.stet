// One run of the program: the game that's being played, and the earlier ones that UNDO goes back
// to.
import ./commands { refusal }
import ./game { Game }
import ./session_commands { SessionCommand }

const undo_limit = 100

pub type Session { game: Game, past: Deque<Game> = Deque(), has_quit: Bool = false }
  // A refusal changes nothing.
  claim every method {
    if fails { identical(self, old self) }
  }

pub fn Session.new() -> Session { Session { game: Game() } }

pub fn Session.is_over(self) -> Bool { @has_quit or @game.is_over() }

pub fn Session.opening(self) -> Text { @game.opening() }

pub fn Session.respond(edit self, line: Str) -> Text {
  // Nothing but the one word leaves the game.
  claim if @has_quit and not old @has_quit { commands.words_in(line) == ["quit"] }

  @obey(line) catch e { e.reason }
}

fn Session.obey(edit self, line: Str) -> Text {
  command = session_commands.parse(line) else return @play(line)
  match command {
    :undo => @undo()
    :quit => @quit()
  }
}

fn Session.play(edit self, line: Str) -> Text {
  before = copy @game
  reply = @game.respond(line)
  if @game != before { @remember(before) }
  reply
}

fn Session.remember(edit self, take earlier: Game) {
  if @past.size == undo_limit { _ = @past.pop_front() }
  @past.push_back(earlier)
}

fn Session.undo(edit self) -> Text {
  @game = @past.pop_back() else fail refusal("There's nothing to undo.")
  "Undone.\n\n{@game.look()}"
}

fn Session.quit(edit self) -> Text {
  @has_quit = true
  "You hang the mittens on the crank."
}
