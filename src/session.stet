// One run of the program: the game that's being played, the earlier ones that UNDO goes back to,
// and which saved games are this run's to replace.
import ./commands { refusal }
import ./game { Game }
import ./session_commands
import ./shelf { Name }

const undo_limit = 100
const first_game = Game()

// The game that this run last wrote to a file or restored from it.
data Kept { game: Game, origin: Origin }

type Origin =
  | saved                  // UNDO leaves the files alone, so it never takes this back.
  | restored(change: Int)  // This many changes had been made, counting the RESTORE.
  | undone_restore         // QUIT may still rely on the file, but SAVE may not replace it.

fn Kept.is_undone(self, changes_left: Int) -> Bool {
  match @origin {
    :saved => false
    :restored(change) => change > changes_left
    :undone_restore => true
  }
}

pub type Session {
  game: Game,
  past: Deque<Game> = Deque(),
  changes: Int = 0,  // those that haven't been undone, even if they're too old to be
  kept: Map<Name, Kept> = Map(),
  latest: Name? = none,  // of the last SAVE or RESTORE, which is the only file that QUIT looks at
  has_quit: Bool = false,
}
  claim @past.size <= undo_limit

  // A refusal changes nothing.
  claim every method {
    if fails { identical(self, old self) }
  }

// The file was read in answer to this very line, and held that game.
spec fn is_found_on_disk(name: Name, game: Game) -> Bool {
  any shelf.load(loaded) returned found { loaded == name and found == game }
}

spec fn Session.may_leave_by(self, words: [Text]) -> Bool {
  is_kept = @latest is some(name)
    and @kept.get(name) is some(kept)
    and kept.game == @game
    and is_found_on_disk(name, kept.game)
  words == ["quit", "anyway"] or (words == ["quit"] and (@game == first_game or is_kept))
}

spec fn Session.has_undone(self, was: Session) -> Bool {
  was.past.last() is some(earlier)
    and identical(@game, earlier)
    and @past.size == was.past.size - 1
    and every i in 0..@past.size { identical(@past[i], was.past[i]) }
}

// If the game has changed, the one before is the latest of up to 100, and only the oldest is let
// go.
spec fn Session.has_remembered(self, before: Game, past: Deque<Game>) -> Bool {
  if before == @game { return identical(@past, past) }
  forgotten = past.size + 1 - @past.size
  @past.size == min(past.size + 1, 100)
    and identical(@past[@past.size - 1], before)
    and every i in 0..@past.size - 1 { identical(@past[i], past[i + forgotten]) }
}

pub fn Session.new() -> Session { Session { game: first_game } }

pub fn Session.is_over(self) -> Bool { @has_quit or @game.is_over() }

pub fn Session.opening(self) -> Text {
  // A folder that can't be listed is no reason not to play.
  names = shelf.names() catch _ { return @game.opening() }
  if names.is_empty() { return @game.opening() }
  "{@game.opening()}\n\n(Type SAVES to list your saved games, and RESTORE to go on with one.)"
}

pub fn Session.respond(edit self, line: Str) -> Text {
  // Only QUIT ANYWAY leaves a game that hasn't been saved, and only a plain QUIT leaves otherwise.
  claim if @has_quit and not old @has_quit { @may_leave_by(commands.words_in(line)) }

  // A line that's refused changes nothing.
  claim if Session.obey failed _ { identical(self, old self) }

  @obey(line) catch e { e.reason }
}

fn Session.obey(edit self, line: Str) -> Text {
  claim if @has_quit and not old @has_quit { @may_leave_by(commands.words_in(line)) }

  // SAVE, SAVES and QUIT leave the game as it is, and leave UNDO the same lines to take back.
  claim if session_commands.parse(line) returns some(command)
      and command is not :restore(_) | :undo {
    identical(@game, old @game) and identical(@past, old @past)
  }

  // UNDO puts back the latest game that was remembered. Any other line that changes the game has it
  // remembered as it was, and the rest leave UNDO alone.
  claim if succeeds {
    if session_commands.parse returned some(:undo) {
      @has_undone(old self)
    } else {
      @has_remembered(old @game, old @past)
    }
  }

  // A file is written only for a SAVE of its name, and without ANYWAY it's replaced only if it
  // still holds this run's own game.
  claim before shelf.store(name, game, may_replace) {
    identical(game, old @game)
      and (session_commands.parse returned some(:save_anyway(name))
        or (session_commands.parse returned some(:save(name))
          and (not may_replace
            or ((old @kept).get(name) is some(own)
              and own.origin is not :undone_restore
              and is_found_on_disk(name, own.game)))))
  }

  command = session_commands.parse(line) else return @play(line)
  match command {
    :save(name) => @save(name, may_replace: @still_owns(name))
    :save_anyway(name) => @save(name, may_replace: true)
    :restore(name) => @restore(name)
    :saves => list_of_saves()
    :undo => @undo()
    :quit if @has_unsaved_play() => fail refusal("You haven't saved. Type SAVE, or QUIT ANYWAY.")
    :quit | :quit_anyway => @quit()
  }
}

fn Session.play(edit self, line: Str) -> Text {
  claim @has_remembered(old @game, old @past)

  before = copy @game
  reply = @game.respond(line)
  @remember(before)
  reply
}

// Keeps the game as it was before this line, if the line changed it.
fn Session.remember(edit self, take before: Game) {
  claim @has_remembered(before, old @past)
  claim identical(@game, old @game)

  if before == @game { return }
  if @past.size == undo_limit { _ = @past.pop_front() }
  @past.push_back(before)
  @changes += 1
}

// What this run may save over, if it's still what the file holds.
fn Session.own_game(self, name: Name) -> read Game? {
  kept = try @kept.get(name)
  if kept.origin is :undone_restore { none } else { kept.game }
}

// Another run may have replaced the file since this one used it.
fn Session.still_owns(self, name: Name) -> Bool {
  @own_game(name) is some(game) and shelf.loads_as(name, game)
}

fn Session.save(edit self, name: Name, may_replace: Bool) -> Text {
  var is_synced = true
  shelf.store(name, @game, may_replace) catch e {
    match e {
      :name_taken => fail refusal(
        "There's already a saved game called \"{name}\". Choose another name, or add ANYWAY."
      )
      :not_written => fail refusal("The game couldn't be saved.")
      :not_synced => is_synced = false
    }
  }

  @kept[name] = Kept { game: @game, origin: :saved }

  // This is no refusal. The file is this run's to save over again, but QUIT can't rely on it.
  if not is_synced {
    if @latest == name { @latest = none }
    return "The file was written, but the disk is failing and may not keep it."
  }

  @latest = name
  "Saved \"{name}\": {@game.heading()}."
}

fn Session.restore(edit self, name: Name) -> Text {
  claim if succeeds { @has_remembered(old @game, old @past) }

  saved = shelf.load(name) catch e {
    fail refusal(match e {
      :missing => "There's no saved game called \"{name}\"."
      :unreadable => "The saved game \"{name}\" can't be read."
    })
  }

  before = replace(edit @game, saved)
  @remember(before)

  // If this game was the run's own already, it has to stay so when this RESTORE is undone.
  if @own_game(name) != @game {
    @kept[name] = Kept { game: @game, origin: :restored(@changes) }
  }

  @latest = name
  "Restored \"{name}\".\n\n{@game.look()}"
}

fn list_of_saves() -> Text {
  names = shelf.names() catch _ { fail refusal("The saved games here can't be listed.") }
  if names.is_empty() { return "There are no saved games here." }
  var lines = List<Text>()
  for name in names {
    heading = shelf.load(name).heading() catch _ { "can't be read" }
    lines.push("{name}: {heading}")
  }

  lines.join("\n")
}

fn Session.undo(edit self) -> Text {
  claim if succeeds { @has_undone(old self) }

  @game = @past.pop_back() else fail refusal("There's nothing to undo.")
  @changes -= 1
  @disown_undone_restores()
  "Undone.\n\n{@game.look()}"
}

// They're forgotten, apart from the latest, which QUIT still needs.
fn Session.disown_undone_restores(edit self) {
  @kept.retain((name, kept) => not kept.is_undone(@changes) or name == @latest)
  name = @latest else return
  edit kept = @kept.get(name) else return
  if kept.is_undone(@changes) { kept.origin = :undone_restore }
}

fn Session.has_unsaved_play(self) -> Bool {
  if @game == first_game { return false }
  name = @latest else return true
  kept = @kept.get(name) else return true
  kept.game != @game or not shelf.loads_as(name, kept.game)
}

fn Session.quit(edit self) -> Text {
  @has_quit = true
  "You hang the mittens on the crank."
}
