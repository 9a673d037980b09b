import file_details
import io
import system { FakeDisk }

with Fs, Disk, FileInfo, FileControl = FakeDisk.new()

// Types each of the lines, which are separated by semicolons, and returns the last reply.
fn Session.type_in(edit self, script: Str) -> Text {
  var reply = ""
  for line in script.split(';') { reply = @respond(line) }
  reply
}

fn session_after(script: Str) -> Session {
  var session = Session()
  _ = session.type_in(script)
  session
}

fn Session.expect_refusal(edit self, line: Str, reason: Str) {
  before = copy self
  files = copy Fs.files
  expect (line, @respond(line)) == (line, "{reason}")
  expect self == before and Fs.files == files
}

const nothing_to_undo = "There's nothing to undo."

test "UNDO takes back the last line that changed the game, and passes over the others" {
  var session = session_after("aim at the pump")
  aimed = copy session.game
  _ = session.type_in("wait until 8; mirrors; xyzzy; look; aim at the pump; help")
  expect session.respond("undo") == "Undone.\n\n{aimed.look()}" and session.game == aimed
  expect session.respond(" Undo! ").starts_with("Undone.") and session.game == Game()
  session.expect_refusal("undo", nothing_to_undo)
}

test "a scene, a remark and a first visit all come again after UNDO" {
  var session = session_after("aim at the pump")
  for line in ["down", "wait", "talk to hedda"] {
    reply = session.respond(line)
    expect session.type_in("undo; {line}") == reply
  }
}

test "UNDO remembers the last 100 lines" {
  var session = Session()
  for _ in 0..103 { _ = session.type_in("wait 5; look") }
  for _ in 0..100 { expect session.respond("undo").starts_with("Undone.") }
  session.expect_refusal("undo", nothing_to_undo)
  expect session.game == session_after("wait 15").game
}

test "UNDO has to be the whole line" {
  var session = session_after("down")
  for line in ["undo 2", "undo that", "undo undo", "undo,all", "undo anyway"] {
    session.expect_refusal(line, "To take back a line, type UNDO by itself.")
  }

  session.expect_refusal("please undo", "That isn't something you know how to do. Try HELP.")
  expect session.respond("wait and undo").starts_with("It's 10:00.")
}

test "QUIT has to be the whole line" {
  var session = Session()
  for line in [
    "quit game", "quit anyway now", "anyway quit", "please quit", "Hedda, quit", "don't quit",
  ] {
    session.expect_refusal(line, "To leave the game, type QUIT by itself.")
  }

  expect session.respond(each(" Quit!", "... quit")) == "You hang the mittens on the crank."
  expect session.is_over()
}

fn taken(name: Str) -> Text {
  "There's already a saved game called \"{name}\". Choose another name, or add ANYWAY."
}

fn unreadable(name: Str) -> Text { "The saved game \"{name}\" can't be read." }

const unsaved = "You haven't saved. Type SAVE, or QUIT ANYWAY."
const not_saved = "The game couldn't be saved."

test "each way of naming a game saves it under that name, and restores it in another run" {
  (typed, name) = each(
    ("", "game"),
    ("the game", "game"),
    ("MY  Game", "game"),
    ("\tMine ", "mine"),
    ("north", "north"),
    ("quit", "quit"),
    ("the", "the"),
    ("7", "7"),
    ("abcdefghij0123456789", "abcdefghij0123456789"),
  )

  var session = session_after("down"), later = Session()
  expect session.respond("save {typed} {each("", "ANYWAY")}")
    == "Saved \"{name}\": The Bench, 9:30 on day 1."
  expect Fs.files.keys() == ["{name}.keeper"]
  expect later.respond("{each("restore", "LOAD")} {typed}")
    == "Restored \"{name}\".\n\n{session.respond("look")}"
  expect later.game == session.game
}

test "anything else is no name" {
  var session = session_after("down")
  names = `../x;/x;a/b;.;two words;a game;the game x;mine.keeper;mine.;"mine";a_b;a-b;mine's;øl`
  for name in names.split(';').map(each => "{each}") + ["a".repeat(21), "\u{212a}", "a\u{0}"] {
    for line in ["save {name}", "save {name} anyway", "restore {name}", "load {name}"] {
      session.expect_refusal(line, "A name is one word, of up to 20 letters and digits.")
    }
  }

  for line in ["save anyway anyway", "save anyway x", "restore anyway", "load x anyway", "save/x"] {
    session.expect_refusal(line, "A name is one word, of up to 20 letters and digits.")
  }
}

test "SAVE and RESTORE count only as the first word" {
  var session = session_after("save; down")
  for line in ["please save", "don't restore", "saved", "unload"] {
    session.expect_refusal(line, "That isn't something you know how to do. Try HELP.")
  }

  expect session.respond("Save!").starts_with("Saved \"game\": The Bench")
}

test "SAVE replaces only a game that this run wrote, or restored and hasn't undone" {
  _ = session_after("down; save mine")
  var session = Session()
  session.expect_refusal("save mine", taken("mine"))
  _ = session.type_in("restore mine; undo")
  session.expect_refusal("save mine", taken("mine"))
  expect session.type_in("restore mine; west; restore mine; undo; save mine").starts_with("Saved")
  expect session.type_in("undo; undo; save mine") == "Saved \"mine\": The Ridge, 9:00 on day 1."

  // A RESTORE that changes nothing has nothing to undo, but still makes the name this run's.
  var same = session_after("restore mine")
  same.expect_refusal("undo", nothing_to_undo)
  expect same.type_in("down; undo; save mine").starts_with("Saved")

  var forced = session_after("save mine anyway; down")
  expect forced.respond("save mine").starts_with("Saved")
}

test "a file that's missing or isn't a saved game isn't restored" {
  Fs.files["old.keeper"] = copy "not a game".bytes
  Fs.files["folder.keeper/inside"] = []
  Fs.files["huge.keeper"] = List.filled(2_000_000, u8(0))
  var session = session_after("save locked; down")
  Fs.denied = ["locked.keeper"]
  session.expect_refusal("restore mine", "There's no saved game called \"mine\".")
  for name in ["old", "folder", "huge", "locked"] {
    session.expect_refusal("restore {name}", unreadable(name))
  }

  session.expect_refusal("save old", taken("old"))
  session.expect_refusal("save folder", taken("folder"))
  session.expect_refusal("save folder anyway", not_saved)
}

test "a link with a saved game's name leads SAVE to no other file" {
  var session = session_after("save other; down")
  file_details.make_symlink(each("other.keeper", "nowhere"), "mine.keeper")
  session.expect_refusal("save mine", taken("mine"))
  session.expect_refusal("save mine anyway", not_saved)
  session.expect_refusal("restore mine", unreadable("mine"))
}

test "a full disk leaves the old file, and gives this run no claim on the name" {
  _ = session_after("save mine")
  var session = session_after("down")
  Fs.free_bytes = 0
  session.expect_refusal("save mine", taken("mine"))
  session.expect_refusal("save mine anyway", not_saved)
  session.expect_refusal("save other", not_saved)
  _ = session.respond("undo")
  session.expect_refusal("save mine anyway", not_saved)
}

test "whichever step of a SAVE fails, its reply says what's on the disk" {
  _ = session_after("save mine")
  name = each("mine", "other")
  files = copy Fs.files
  var session = session_after("down")
  Fs.failing_changes = [each(0..12)]
  reply = session.respond(if name == "mine" { "save mine anyway" } else { "save other" })
  if reply == not_saved {
    expect Fs.files == files
  } else {
    expect session_after("restore {name}").game == session.game
    expect Fs.files.keys().all(file => file is "mine.keeper" | "other.keeper")
  }
}

test "a disk that stops syncing partway through a SAVE isn't trusted with the game" {
  var session = session_after("save mine; down")
  Fs.syncs_before_failure = 1
  expect session.respond("save mine")
    == "The file was written, but the disk is failing and may not keep it."
  session.expect_refusal("quit", unsaved)
  expect session_after("restore mine").game == session.game
}

test "SAVES lists in byte order, and it and the opening skip what RESTORE couldn't name" {
  for stem in ["", "Mine", "two words", "anyway", "a.b", "øl", "abcdefghij0123456789x"] {
    Fs.files["{stem}.keeper"] = []
  }

  for file in ["notes.txt", "keeper", "mine.KEEPER", "mine.keeper.bak", "below/mine.keeper"] {
    Fs.files[file] = []
  }

  expect Session().opening() == Game().opening()
  var session = Session()
  expect session.respond("saves") == "There are no saved games here."

  Fs.files["old.keeper"] = []
  expect Session().opening()
    == "{Game().opening()}\n\n(Type SAVES to list your saved games, and RESTORE to go on with one.)"
  expect session.type_in("save b; save 9; down; save a1; save 10; sleep; save a; SAVES") == """
    10: The Bench, 9:30 on day 1
    9: The Ridge, 9:00 on day 1
    a: The Ridge, 8:30 on day 2
    a1: The Bench, 9:30 on day 1
    b: The Ridge, 9:00 on day 1
    old: can't be read
    """

  session.expect_refusal("saves please", "To list your saved games, type SAVES by itself.")
}

test "a folder that can't be listed isn't said to have no saved games" {
  var session = session_after("save")
  Fs.denied = ["."]
  expect Session().opening() == Game().opening()
  session.expect_refusal("saves", "The saved games here can't be listed.")
}

test "QUIT leaves a game that's as it began, or as it was last saved or restored" {
  _ = session_after("down; west; save old")
  var session = session_after(
    each(
      "look; aim at the bench; xyzzy",
      "down; undo",
      "down; save; undo",
      "down; save; look",
      "down; save; west; undo",
      "down; save; undo; down",
      "down; restore old",
    )
  )

  expect session.respond("quit") == "You hang the mittens on the crank." and session.is_over()
}

test "any other game is left only by QUIT ANYWAY" {
  _ = session_after("down; west; save old")
  var session = session_after(
    each(
      "aim at the pump",
      "down; save old",
      "down; restore missing",
      "down; save; wait",
      "down; west; save; undo",
      "down; restore old; undo",
      "restore old; west; save old; undo",
    )
  )

  session.expect_refusal("quit", unsaved)
  expect session.respond("Quit, anyway.") == "You hang the mittens on the crank."
    and session.is_over()
}

test "QUIT doesn't leave once a second window has replaced my save" {
  var session = session_after("down; save")
  _ = session_after("wait; save anyway")
  session.expect_refusal("quit", unsaved)
  expect session.type_in("save mine; quit") == "You hang the mittens on the crank."
}

test "SAVE doesn't replace what a second window saved over mine" {
  var session = session_after("down; save")
  _ = session_after("wait; save anyway")
  session.expect_refusal("save", taken("game"))
  expect session.type_in("save anyway; west; save").starts_with("Saved \"game\": The Pump")
}

test "a save that has been damaged or locked since is neither relied on nor replaced" {
  var session = session_after("down; save")
  is_locked = each(true, false)  // Then the disk won't even say whether the file is there.
  if is_locked { Fs.denied = ["game.keeper"] } else { Fs.files["game.keeper"] = [] }
  session.expect_refusal("quit", unsaved)
  session.expect_refusal("save", if is_locked { "{not_saved}" } else { taken("game") })
}

test "a file that the disk took but didn't sync is this run's to save over, and not to quit on" {
  var session = session_after("down; save")
  _ = session_after("save anyway")
  sound = Fs.syncs_before_failure
  Fs.syncs_before_failure = 1
  expect session.type_in("{each("look", "west")}; save anyway").contains("the disk is failing")
  session.expect_refusal("quit", unsaved)
  Fs.syncs_before_failure = sound
  expect session.type_in("wait; save").starts_with("Saved")
}

test "QUIT may rely on the file of a RESTORE that's undone, though SAVE may not replace it" {
  _ = session_after("down; save a; west; save b")
  var session = session_after("restore a; undo; down")
  session.expect_refusal("save a", taken("a"))
  var later = copy session
  expect session.respond("quit") == "You hang the mittens on the crank."

  _ = later.type_in("restore b; undo")
  later.expect_refusal("quit", unsaved)
  later.expect_refusal("save a", taken("a"))
}

test "a RESTORE can be undone after more changes than UNDO remembers" {
  _ = session_after("down; save")
  var session = session_after("{"wait 5;".repeat(103)} restore; undo")
  session.expect_refusal("save", taken("game"))
}

type Slot = a | b

type Step = play(u8) | save(Slot) | save_anyway(Slot) | restore(Slot) | undo | quit | start_again

// What happens next in a folder that two windows share.
type Event = in_first(Step) | in_second(Step) | remove(Slot)

type Steps = List<Step> where it.size <= 40
type Events = List<Event> where it.size <= 60

const plays: List<Text> = [
  "down", "up", "west", "wait", "sleep", "aim at the pump", "talk to hedda", "look", "xyzzy",
]

// A SAVE or a RESTORE. UNDO takes back a RESTORE by leaving fewer changes than it did.
data Dealing { slot: Slot, lines: List<Text>, changes: Int? = none, is_undone: Bool = false }

// The rules for saving, undoing and quitting, slowly. A game is just the lines that led to it, so
// nothing here depends on what a file or a copy holds.
type Model {
  files: Map<Slot, List<Text>> = Map(),
  lines: List<Text> = [],
  // The lines before each change.
  changes: List<List<Text>> = [],
  dealings: List<Dealing> = [],
}

fn replayed(lines: [Text]) -> Game {
  var game = Game()
  for line in lines { _ = game.respond(line) }
  game
}

fn Model.is_on_disk(self, dealing: Dealing) -> Bool {
  @files.get(dealing.slot) is some(lines) and replayed(lines) == replayed(dealing.lines)
}

// The file holds what this run last wrote or restored, and not just by a RESTORE that's undone.
fn Model.owns(self, slot: Slot) -> Bool {
  for dealing in @dealings.filter(dealing => dealing.slot == slot).reversed() {
    if not @is_on_disk(dealing) { return false }
    if not dealing.is_undone { return true }
  }

  false
}

// Takes a step, and returns the line to type for it and the reply that's due.
fn Model.take_step(edit self, step: Step) -> (Text, Text) {
  var game = replayed(@lines)
  match step {
    :play(choice) => {
      line = plays[Int(choice) % plays.size]
      reply = game.respond(line)
      if game != replayed(@lines) { @changes.push(@lines) }
      @lines.push(line)
      (line, reply)
    }
    :save(slot) if @files.has(slot) and not @owns(slot) => ("save {slot}", taken(slot.name))
    :save(slot) | :save_anyway(slot) => {
      @files[slot] = @lines
      @dealings.push(Dealing { slot, lines: @lines })
      line = if step is :save(_) { "save {slot}" } else { "save {slot} anyway" }
      (line, "Saved \"{slot}\": {game.respond("look").cut('\n').0}.")
    }
    :restore(slot) => {
      saved = copy @files.get(slot)
        else return ("restore {slot}", "There's no saved game called \"{slot}\".")
      if replayed(saved) != game { @changes.push(@lines) }
      @lines = saved
      @dealings.push(Dealing { slot, lines: saved, changes: @changes.size })
      ("restore {slot}", "Restored \"{slot}\".\n\n{replayed(saved).look()}")
    }
    :undo => {
      before = @changes.pop() else return ("undo", nothing_to_undo)
      @lines = before
      for edit dealing in @dealings {
        if dealing.changes is some(count) and count > @changes.size { dealing.is_undone = true }
      }

      ("undo", "Undone.\n\n{replayed(before).look()}")
    }
    :quit
      if game == Game()
        or (@dealings.last() is some(latest)
          and @is_on_disk(latest)
          and game == replayed(latest.lines)) => ("quit", "You hang the mittens on the crank.")
    :quit => ("quit", unsaved)
    :start_again => ("quit anyway", "You hang the mittens on the crank.")
  }
}

// A run of the program, beside its model. Once it quits, another starts.
type Window { session: Session = Session(), model: Model = Model {} }

fn Window.expect_step(edit self, step: Step, edit folder: Map<Slot, List<Text>>) {
  @model.files = folder
  (line, reply) = @model.take_step(step)
  folder = copy @model.files
  var files = copy Fs.files
  expect (line, @session.respond(line)) == (line, reply)
  expect @session.game == replayed(@model.lines)

  if step is :save(slot) | :save_anyway(slot) and reply.starts_with("Saved") {
    files["{slot}.keeper"] = Fs.files.get("{slot}.keeper") else panic("it wasn't written")
  }

  expect Fs.files == files
  expect @session.is_over() == reply.starts_with("You hang")
  if @session.is_over() { self = Window {} }
}

fn expect_as_modeled(events: [Event]) {
  var first = Window {}, second = Window {}, folder = Map<Slot, List<Text>>()
  for event in events {
    match event {
      :in_first(step) => first.expect_step(step, edit folder)
      :in_second(step) => second.expect_step(step, edit folder)
      :remove(slot) => {
        _ = folder.swap_remove(slot)
        io.remove("./{slot}.keeper")
      }
    }
  }
}

test "run after run, the session answers as a plain model of it does" (steps: Steps) {
  set_time_limit(120s)
  expect_as_modeled(steps.map(step => Event.in_first(step)))
}

test "so do two windows that take turns in one folder, while files go missing" (events: Events) {
  set_time_limit(120s)
  expect_as_modeled(events)
}

// Random events seldom line up on one file, so this goes through those cases in turn.
test "however a file became this run's, SAVE and QUIT go by what has happened to it since" {
  set_time_limit(120s)
  later: List<Step> = [:play(3), :save(:a), :save(:b), :restore(:a), :undo]
  expect_as_modeled([
    :in_second(:play(0)),
    :in_second(:save(:a)),
    :in_first(:play(each(u8(0), u8(3)))),
    :in_first(each(Step.save_anyway(:a), Step.restore(:a))),
    :in_second(:play(each(u8(2), u8(7)))),
    each(Event.in_second(:save(:a)), Event.in_second(:save_anyway(:a)), Event.remove(:a)),
    :in_first(each(later)),
    :in_first(each(later)),
    :in_first(each(Step.save(:a), Step.quit)),
    :in_second(:quit),
  ])
}
