// One run of the program: the game that's being played, the earlier ones that UNDO goes back to,
// and which saved games are this run's to replace.
import ./commands { refusal }
import ./game { Game }
import ./session_commands
import ./shelf { Name }

const undo_limit = 100

// What UNDO puts back. It leaves the files alone, so a name that was written stays written.
data Earlier { game: Game, restored: Set<Name> }

pub type Session {
  game: Game,
  restored: Set<Name> = Set(),
  written: Set<Name> = Set(),
  past: Deque<Earlier> = Deque(),
  last_kept: Game? = none,  // the game at the latest SAVE or RESTORE
  has_quit: Bool = false,
}
  // A refusal changes nothing.
  claim every method {
    if fails { identical(self, old self) }
  }

pub fn Session.new() -> Session { Session { game: Game() } }

pub fn Session.is_over(self) -> Bool { @has_quit or @game.is_over() }

pub fn Session.opening(self) -> Text {
  // A folder that can't be listed is no reason not to play.
  names = shelf.names() catch _ { return @game.opening() }
  if names.is_empty() { return @game.opening() }
  "{@game.opening()}\n\n(Type SAVES to list your saved games, and RESTORE to go on with one.)"
}

pub fn Session.respond(edit self, line: Str) -> Text {
  // Only QUIT ANYWAY leaves a game that hasn't been saved, and only a plain QUIT leaves otherwise.
  claim if @has_quit and not old @has_quit {
    words = commands.words_in(line)
    words == ["quit", "anyway"] or (words == ["quit"] and (@game == Game() or @game == @last_kept))
  }

  @obey(line) catch e { e.reason }
}

fn Session.obey(edit self, line: Str) -> Text {
  command = session_commands.parse(line) else return @play(line)
  match command {
    :save(name) => @save(name, may_replace: @written.has(name) or @restored.has(name))
    :save_anyway(name) => @save(name, may_replace: true)
    :restore(name) => @restore(name)
    :saves => list_of_saves()
    :undo => @undo()
    :quit if @has_unsaved_play() => fail refusal("You haven't saved. Type SAVE, or QUIT ANYWAY.")
    :quit | :quit_anyway => @quit()
  }
}

fn Session.play(edit self, line: Str) -> Text {
  before = copy @game
  reply = @game.respond(line)
  @remember(before)
  reply
}

// Keeps the game as it was before this line, if the line changed it.
fn Session.remember(edit self, take before: Game) {
  if before == @game { return }
  if @past.size == undo_limit { _ = @past.pop_front() }
  @past.push_back(Earlier { game: before, restored: @restored })
}

fn Session.save(edit self, name: Name, may_replace: Bool) -> Text {
  shelf.store(name, @game, may_replace) catch e {
    fail refusal(match e {
      :name_taken =>
        "There's already a saved game called \"{name}\". Choose another name, or add ANYWAY."
      :not_written => "The game couldn't be saved."
      :not_synced => "The file was written, but the disk is failing and may not keep it."
    })
  }

  @written.add(name)
  @last_kept = @game
  "Saved \"{name}\": {@game.heading()}."
}

fn Session.restore(edit self, name: Name) -> Text {
  saved = shelf.load(name) catch e {
    fail refusal(match e {
      :missing => "There's no saved game called \"{name}\"."
      :unreadable => "The saved game \"{name}\" can't be read."
    })
  }

  before = replace(edit @game, saved)
  @remember(before)
  @restored.add(name)
  @last_kept = @game
  "Restored \"{name}\".\n\n{@game.look()}"
}

fn list_of_saves() -> Text {
  names = shelf.names() catch _ { fail refusal("The saved games here can't be listed.") }
  if names.is_empty() { return "There are no saved games here." }
  var lines = List<Text>()
  for name in names {
    heading = shelf.load(name).heading() catch _ { "can't be read" }
    lines.push("{name}: {heading}")
  }

  lines.join("\n")
}

fn Session.undo(edit self) -> Text {
  earlier = @past.pop_back() else fail refusal("There's nothing to undo.")
  @game = earlier.game
  @restored = earlier.restored
  "Undone.\n\n{@game.look()}"
}

fn Session.has_unsaved_play(self) -> Bool { @game != Game() and @game != @last_kept }

fn Session.quit(edit self) -> Text {
  @has_quit = true
  "You hang the mittens on the crank."
}
