// Each subject has its tests in game/, beside its code. This file has the helpers that they share,
// and then the tests that span every kind of command.
import ./helpers { game_after, walked, walkthrough }
import ./session_commands

// --- Typing lines, and checking what they do ---

// Types each of the commands, which are separated by semicolons, and returns the last reply.
fn Game.play(edit self, script: Str) -> Text {
  var reply = ""
  for line in script.split(';') { reply = @respond(line) }
  reply
}

fn reply_to(script: Str) -> Text {
  var game = Game()
  game.play(script)
}

// The game as one line would leave it.
fn Game.after(self, line: Str) -> Game {
  var game = copy self
  _ = game.respond(line)
  game
}

// Checks that a line is refused, at no cost.
fn Game.expect_refusal(self, line: Str, reason: Str) {
  var game = copy self
  expect (line, game.respond(line)[..]) == (line, reason)
  expect game == self
}

// Checks that a line gets the same reply as a plainer one, and leaves the same game.
fn Game.expect_alike(self, line: Str, plain_line: Str) {
  var game = copy self, plain = copy self
  expect (@you, line, game.respond(line)) == (@you, line, plain.respond(plain_line))
  expect (@you, line, game == plain) == (@you, line, true)
}

// Goes after someone until they're within earshot. It has to be daytime.
fn Game.find(edit self, person: Person) {
  for _ in 0..10 {
    if @company().has(person) { return }
    _ = @play("go {@world.place_of(person).label}")
  }
}

// Spends whole days at a scene's place, with every mirror on this spot, until the scene is told.
fn Game.bring_about(edit self, scene: Scene, spot: Spot) {
  for _ in 0..4 {
    if @world.story.is_told(scene) { return }
    _ = @play("sleep; aim morning at {spot}; aim noon at {spot}; aim afternoon at {spot}")
    _ = @play("go {scene.place.label}")
    while @world.now < hours.sunset and not @is_over() { _ = @play("wait") }
    if scene.kind is :favour {
      @find(scene.teller)
      _ = @play("talk to {scene.teller}")
    }
  }
}

fn Game.has_heard_it_all(self) -> Bool {
  Scene.all.all(scene => scene is :glimpse or @world.story.is_told(scene))
}

// --- Scripts and games to start from ---

const earn_milk_pan = "aim at sill; go sill; talk to berta"

const earn_both_pans = "aim at pump; hold 50; {earn_milk_pan}; go pump; talk to jorun"

// Ends on the bench at 9:50 on day 2.
const make_peace = "aim at pump; aim noon at bench; down; wait; wait; wait for sun; wait; sleep; down; wait for sun; wait"

// Ends on day 3 with all three pans and Hedda's mirror, and the afternoon mirror aimed at the
// steps.
const earn_enough =
  "{make_peace}; sleep; wait until 9; {earn_both_pans}; up; aim afternoon at steps"

const by_goat_lane =
  "go steps; set pan south; south; set pan west; west; set mirror south; go kitchen; set pan east"

// At the pump, with all five reflectors on the sledge.
fn game_with_everything() -> Game {
  var game = game_after("{earn_enough}; go steps; set pan south")
  game.bring_about(:grave, :steps)
  _ = game.play("go steps; take; go pump")
  expect game.world.sledge().size == Reflector.all.size
  game
}

// On the ridge with the noon mirror in the sun, and Hedda, who's early for the afternoon one.
fn game_at_the_cranks() -> Game {
  game = game_after("{make_peace}; ask Hedda to hold afternoon on the wall; up; wait until 12:55")
  expect game.company() == [Person.hedda] and game.world.turn_in_hand() is none
  game
}

// Something that a player might do, wisely or not.
type Whim =
  | go(Place)
  | go_to_person(Person)
  | step(Direction)
  | wait(u8)
  | wait_for_sun
  | sleep
  | follow
  | aim(Mirror, Spot)
  | nudge(Mirror, Nudge)
  | hold
  | hold_on(Spot, u8)
  | talk(Person)
  | set(Place, Reflector, Direction)
  | pick_up
  | fetch(Reflector)
  | ask(Person, Mirror, Spot)
  | release(Mirror)

type Whims = List<Whim> where it.size <= 30

fn Game.indulge(edit self, whim: Whim) {
  if whim is :talk(person) | :ask(person, _, _) { @find(person) }
  _ = @play(match whim {
    :go(place) => "go {place.label}"
    :go_to_person(person) => "go to {person.label}"
    :step(direction) => "{direction}"
    :wait(minutes) => "wait {minutes}"
    :wait_for_sun => "wait for sun"
    :sleep => "sleep"
    :follow => "follow"
    :aim(mirror, spot) => "up; aim {mirror} at {spot}"
    :nudge(mirror, way) => "up; crank {mirror} {way}"
    :hold => "up; hold 2 hours"
    :hold_on(spot, minutes) => "up; hold the {spot} {minutes} minutes"
    :talk(person) => "talk to {person}"
    :set(place, reflector, facing) => "go {place.label}; set {reflector.label} {facing}"
    :pick_up => "take"
    :fetch(reflector) => "go {(@world.stands.place_of(reflector) else @you).label}; take"
    :ask(person, mirror, spot) => "ask {person} to hold {mirror} on {spot}"
    :release(mirror) => {
      person = @world.rota.at(mirror)?.person else return
      @find(person)
      "ask {person} to stop"
    }
  })
}

// Plays some of the walkthrough, and then strays.
fn game_astray(progress: u16, whims: [Whim]) -> Game {
  var game = game_after(walked(Int(progress) % walkthrough.size))
  for whim in whims { game.indulge(whim) }
  game
}

// --- Names, refusals and a model that several subjects use ---

const mirror_names: List<(Text, Mirror)> = [
  ("morning", :morning),
  ("first", :morning),
  ("noon", :noon),
  ("midday", :noon),
  ("second", :noon),
  ("afternoon", :afternoon),
  ("third", :afternoon),
]

// What a player might call something, and the reflectors that it could mean.
const things: List<(Text, List<Reflector>)> = [
  ("the pan", [:milk_pan, :jam_pan, :glue_pan]),
  ("the copper", [:milk_pan, :jam_pan, :glue_pan]),
  ("mirror", [:oak_mirror, :vestry_mirror]),
  ("the wardrobe mirror", [:oak_mirror, :vestry_mirror]),
  ("Berta's pan", [:milk_pan]),
  ("Berta's copper milk pan", [:milk_pan]),
  ("the jam pan", [:jam_pan]),
  ("Aksel's old pan", [:glue_pan]),
  ("the oak", [:oak_mirror]),
  ("Orm's mirror", [:vestry_mirror]),
  ("Berta's mirror", []),
  ("Hedda's pan", []),
  ("Berta's jam pan", []),
]

const dials = "Where? The dials are marked SILL, PUMP, BENCH, WALL and STEPS."

const not_there = "You aren't there."

fn unknown(word: Str) -> Text { "The game doesn't know the word \"{word}\"." }

// Whether a place can be seen from the ridge, going by the beam and not by `sight`.
fn Game.is_in_view(self, place: Place) -> Bool {
  is_lit = @world.light() is some(light) and light.legs.any(leg => leg.place == place)
  place is :ridge or (is_lit and place is not :workshop | :kitchen | :bedroom)
}

// --- HELP, QUIT and FROM ---

test "every command that HELP shows is understood" {
  shown = """
    LOOK;LOOK AT BERTA;NORTH;SOUTH;EAST;WEST;GO TO THE PUMP;UP;DOWN;FOLLOW;WAIT;WAIT FOR SUN;WAIT 20
    WAIT UNTIL 13:00;TALK TO BERTA;MIRRORS;SLEEP;MAP;HINT;AIM AT THE PUMP;CRANK WEST;CRANK EAST
    AIM NOON AT THE BENCH;HOLD;SET PAN SOUTH;TAKE;INVENTORY;ASK ORM TO HOLD THE PUMP;ASK ORM TO STOP
    WHERE IS BERTA;GO TO BERTA
    """

  for line in shown.split_in(ascii_set(";\n")) {
    expect help.contains(line)
    for you in [Place.ridge, Place.pump] { _ = commands.parse(line, you) }
  }

  for line in [
    "SAVE", "SAVE MINE", "SAVE MINE ANYWAY", "RESTORE MINE", "LOAD", "SAVES", "UNDO", "QUIT",
    "QUIT ANYWAY",
  ] {
    expect help.contains(line) and session_commands.parse(line) is not none
  }

  for mirror in Mirror.all {
    expect commands.parse("ASK ORM TO HOLD THE PUMP {mirror}", :pump) == :ask(:orm, mirror, :pump)
  }
}

const quit_alone = "To leave the game, type QUIT by itself."

test "telling Hedda to quit doesn't throw the game away" {
  game = game_after("{make_peace}; ask Hedda to hold the pump")
  for line in ["Hedda, quit holding the mirror", "how do I quit?", "don't quit"] {
    game.expect_refusal(line, quit_alone)
  }
}

test "saying where from makes no difference to where to" {
  (start, order, goal) = match each(0..7) {
    0 => (game_at_the_cranks(), "aim", "at the pump")
    1 => (game_at_the_cranks(), "hold the light", "on the pump")
    2 => (game_at_the_cranks(), "ask Hedda to turn it", "to the pump")
    3 => (game_at_the_cranks(), "crank", "to the west")
    4 => (game_at_the_cranks(), "go", each("to the pump", "down", "south"))
    5 => (game_after("{earn_milk_pan}; go pump"), "turn the pan", "to the south")
    else => (game_after("{earn_milk_pan}; go pump"), "turn the pan", "toward the yard")
  }

  origins = Place.all.map(place => "{place.label}")
    + Direction.all.map(way => "{way}")
    + Direction.all.map(way => "the {way}")
  for origin in origins {
    for line in ["{order} from {origin} {goal}", "{order} {goal}, away from {origin}"] {
      start.expect_alike(line, "{order} {goal}")
    }

    game = start.after("{order} away from {origin}")
    expect (origin, game.you, game.world.rota) == (origin, start.you, start.world.rota)
    expect game.world.stands == start.world.stands
  }
}

// --- Words that a command has no use for ---

test "a slip of the keys turns no mirror" {
  var game = Game()
  for (line, word) in [
    ("aim afternon at the sill", "afternon"),
    ("AIM BEHND THE BENCH", "behnd"),
    ("aim left of the bench", "left"),
    ("crank west twice", "twice"),
    ("hold the pmup for twnety minutes", "pmup"),
    ("aim abcdefghijabcdefghijabcdefghijabcdefghij at the sill", "abcdefghijabcdefghijabcdefghij"),
  ] {
    game.expect_refusal(line, unknown(word))
  }

  expect game.play("please aim the afternoon mirror at the sill")
    .starts_with("You wind the afternoon mirror")
}

test "a slip of the keys moves no pan, but walking and talk still skip words" {
  var game = Game()
  expect game.play("aim at sill; go quickly to the sill").starts_with("The Bakehouse Sill, 9:40")
  expect game.play("talk to berta about her woodpile").contains("a copper milk pan")
  _ = game.play("go to the bench")
  game.expect_refusal("set jma pan east", unknown("jma"))
  expect game.play("set pan east").starts_with("You stand Berta's milk pan facing east.")
  game.expect_refusal("take the jma pan", unknown("jma"))
}

test "a slip of the keys gives nobody a turn" {
  game = game_after(helpers.to_bertas_trust)
  game.expect_refusal("ask berta to hold afternon on the bench", unknown("afternon"))
}

// Each kind of line that turns a crank, moves a reflector, or gives or ends a turn, and a game in
// which it does.
fn any_deed() -> (Game, List<Text>) {
  (start, lines) = match each(0..3) {
    0 => (
      game_at_the_cranks(),
      "aim afternoon behind the bench;turn it from the wall to the pump;crank morning west;hold the pump for 20 minutes;hold the sill until 1 pm",
    )
    1 => (
      game_at_the_cranks(),
      "ask Hedda to hold morning on the pump;Hedda, keep it east of the sill;tell Hedda to stop",
    )
    else => (
      game_after("{earn_both_pans}; set milk pan east"),
      "set the jam pan south;turn it toward the sill facing west;take the milk pan;pick up the pan",
    )
  }

  (start, lines.split(';').map(line => "{line}"))
}

fn Game.has_same_settings(self, other: Game) -> Bool {
  (@world.cranks, @world.stands, @world.rota)
    == (other.world.cranks, other.world.stands, other.world.rota)
}

test "no crank, reflector or turn is changed by a line with a word misspelled, or one too many" {
  (start, lines) = any_deed()
  strays = """
    xyzzy left right twice all both other next not don't never except but or if before past beyond
    tomorrow no0n øl
    """

  for line in lines {
    expect (line, start.after(line).has_same_settings(start)) == (line, false)

    words = line.words().map(word => "{word}")
    for at, word in words {
      for slip in ["{word}q", "q{word}"] + strays.words().map(stray => "{stray} {word}") {
        slipped = (words[..at] + [slip] + words[at + 1..]).join(" ")
        expect (slipped, start.after(slipped).has_same_settings(start)) == (slipped, true)
      }
    }

    start.expect_refusal("{line} Xyzzy plugh", unknown("xyzzy"))
    start.expect_alike("now please just {line}, thanks", line)
  }
}

test "an unknown word is quoted in lower case, cut by characters, and safe for a terminal" {
  game = Game()
  game.expect_refusal("aim ØL at the sill", unknown("øl"))
  game.expect_refusal("aim {"Ø".repeat(31)} at the sill", unknown("ø".repeat(30)))
  game.expect_refusal("aim at the sill \u{1b}c", unknown("\u{fffd}c"))
  game.expect_refusal("aim from the xyzzy bench to the sill", unknown("xyzzy"))
}

test "looking, walking, waiting and plain talk skip the words that they don't know" {
  start = game_after("go pump")
  for line in ["look at Jorun", "go to the sill", "wait 10", "sleep", "talk to Jorun", "follow"] {
    start.expect_alike("{line} xyzzy", line)
  }
}

test "a word that means something in another command isn't skipped either" {
  var game = Game()
  game.expect_refusal("crank west 2", unknown("2"))
  game.expect_refusal("aim north of the bench", unknown("north"))
  game.expect_refusal("aim morning and noon at the pump", unknown("and"))
  game.expect_refusal("keep the light off the bench", unknown("off"))
  _ = game.play("{earn_milk_pan}; go pump")
  game.expect_refusal("set the pan, go south", unknown("go"))
}

test "no crank, reflector or turn is changed by a line that has a word it makes no use of" {
  (start, lines) = any_deed()
  for line in lines {
    verb = line.cut(' ').0
    var strays: List<Text> = ["and", "wait", "sleep", "look", "follow", "z", "map"]
    if verb != "hold" { strays += ["2", "two", "11:30", "minutes", "half", "more"] }
    if verb is not "take" | "pick" { strays += ["off", "back", "away"] }
    if verb is not "ask" | "tell" | "Hedda," { strays += ["go", "ask", "stop", "rest", "will"] }
    if start.you is :ridge { strays += ["north", "s"] } else { strays += ["behind", "hold"] }
    if verb is "hold" | "ask" | "aim" | "take" { strays += ["west"] }
    for stray in strays { start.expect_refusal("{line} {stray}", unknown(stray)) }
  }
}

test "a word that's out of place in one line is still understood in another" {
  for (start, pairs) in [
    (
      game_at_the_cranks(),
      [
        ("crank west to the pump", "aim at the pump"),
        ("turn the morning one east", "crank morning east"),
        ("hold the crank on the pump one more minute", "hold the pump 1"),
        ("ask Hedda to go up and hold the pump", "ask Hedda to hold the pump"),
        ("Hedda, will you stop working the crank?", "tell Hedda to stop"),
      ],
    ),
    (
      game_after("{earn_both_pans}; set milk pan east"),
      [
        ("set the jam one down here facing south", "set jam pan south"),
        ("turn this one west", "turn it west"),
        ("take the pan off the pump", "take"),
        ("take the pan away", "take"),
        ("take the pan back to the sledge", "take"),
      ],
    ),
  ] {
    for (line, meant) in pairs {
      start.expect_alike(line, meant)
      expect start.after(line) != start
    }
  }
}

test "an aim or a turn can't be given an end, but your own HOLD can" {
  game = game_at_the_cranks()
  word = each("until", "till")
  for order in [
    "aim at the pump",
    "aim afternoon behind the bench",
    "crank west",
    "ask Hedda to hold the pump",
    "Hedda, keep the morning mirror on the sill",
    "tell Hedda to stop",
  ] {
    for end in ["noon", "12", "the afternoon", "the sun is on the wall", ""] {
      game.expect_refusal("{order} {word.upper_ascii()} {end}", unknown(word))
    }

    game.expect_refusal("{word} noon, {order}", unknown(word))
  }

  expect reply_to("hold the pump {word} 10").contains("It's 10:00.")
}

test "SET and TAKE can't be given an end either, whatever they name" {
  game = game_after("{earn_both_pans}; set milk pan east")
  word = each("until", "till")
  for order in [
    "set the jam pan south",
    "turn it west",
    "point the pan at the yard",
    "set off south",
    "take the pan",
    "take",
    "take it",
    "pick it up",
    "take a nap",
  ] {
    for end in ["noon", "12", "the afternoon", "the sun is here", ""] {
      game.expect_refusal("{order} {word.upper_ascii()} {end}", unknown(word))
    }

    game.expect_refusal("{word} noon, {order}", unknown(word))
  }
}
