import ./helpers { game_after, walked, walkthrough }
import ./session_commands

// Types each of the commands, which are separated by semicolons, and returns the last reply.
fn Game.play(edit self, script: Str) -> Text {
  var reply = ""
  for line in script.split(';') { reply = @respond(line) }
  reply
}

fn reply_to(script: Str) -> Text {
  var game = Game()
  game.play(script)
}

const earn_milk_pan = "aim at sill; go sill; talk to berta"

const earn_both_pans = "aim at pump; hold 50; {earn_milk_pan}; go pump; talk to jorun"

// Ends on the bench at 9:50 on day 2.
const make_peace = "aim at pump; aim noon at bench; down; wait; wait; wait for sun; wait; sleep; down; wait for sun; wait"

test "only those who have confided will take a turn" {
  expect reply_to("down; wait for sun; ask hedda to hold the pump").contains("I hardly know you")
  expect reply_to("go wall; ask pim to hold the pump").contains("I can't reach")
}

test "a neighbour climbs up and holds the patch, every day until released" {
  var game = Game()
  expect game.play(make_peace).contains("Ask either of us")
  expect game.play("ask hedda to hold the sill").starts_with("Hedda will hold the morning mirror")
  expect game.play("wait 25").contains("The sun is on the school wall.")
  expect game.play("wait 5").contains("The sun is on the bakehouse sill.")
  expect game.play("wait 35").contains("The sun is on the bakehouse sill.")
  expect game.play("sleep; wait until 10").contains("Hedda is at the crank")
  expect game.play("aim at pump") == "Hedda has that crank. You could ask."
  expect game.play("tell hedda to stop; look").contains("a low wall")
}

test "a neighbour who's on the ridge early, or released, holds nothing" {
  var game = game_after("{make_peace}; ask hedda to hold noon on the sill; up; aim at pump")
  expect game.play("wait until 10:55").contains("dark: a bench")
  expect game.world.place_of(:hedda) == :ridge
  expect game.play("wait 5").contains("dark: a stone sill")
  expect game.play("wait until 12:55").contains("dark: a stone sill")
  expect game.play("tell hedda to stop; look").contains("empty snow, east of the village")
  expect game.world.place_of(:hedda) == :ridge
}

test "two people can't have the same turn" {
  var game = Game()
  _ = game.play("{make_peace}; ask hedda to hold noon on the sill")
  expect game.play("ask aksel to hold noon on the steps").ends_with("That lets Hedda off.")
  expect game.play("mirrors").contains("11:00-13:00  Aksel holds it on the chapel steps")
}

// Ends on day 3 with all three pans and Hedda's mirror, and the afternoon mirror aimed at the
// steps.
const earn_enough =
  "{make_peace}; sleep; wait until 9; {earn_both_pans}; up; aim afternoon at steps"

const by_goat_lane =
  "go steps; set pan south; south; set pan west; west; set mirror south; go kitchen; set pan east"

test "a turn has to fit the person's day, and by default isn't someone else's" {
  var game = game_after(helpers.to_bertas_trust)
  expect game.play("ask berta to hold morning on pump") == "Berta has work to do until 11:00."
  expect game.play("ask berta to hold the yard").starts_with("Hold it where?")
  expect game.play("ask berta to stop") == "Berta hasn't promised you a turn."
  expect game.play("ask berta to hold the pump").starts_with("Berta will hold the noon mirror")
  expect reply_to("{make_peace}; ask hedda to hold the pump; ask aksel to hold the pump")
    .starts_with("Aksel will hold the noon mirror")
}

// Goes after someone until they're within earshot. It has to be daytime.
fn Game.find(edit self, person: Person) {
  for _ in 0..10 {
    if @company().has(person) { return }
    _ = @play("go {@world.place_of(person).label}")
  }
}

// Spends whole days at a scene's place, with every mirror on this spot, until the scene is told.
fn Game.bring_about(edit self, scene: Scene, spot: Spot) {
  for _ in 0..4 {
    if @world.story.is_told(scene) { return }
    _ = @play("sleep; aim morning at {spot}; aim noon at {spot}; aim afternoon at {spot}")
    _ = @play("go {scene.place.label}")
    while @world.now < hours.sunset and not @is_over() { _ = @play("wait") }
    if scene.kind is :favour {
      @find(scene.teller)
      _ = @play("talk to {scene.teller}")
    }
  }
}

// Something that a player might do, wisely or not.
type Whim =
  | go(Place)
  | go_to_person(Person)
  | step(Direction)
  | wait(u8)
  | wait_for_sun
  | sleep
  | follow
  | aim(Mirror, Spot)
  | nudge(Mirror, Nudge)
  | hold
  | hold_on(Spot, u8)
  | talk(Person)
  | set(Place, Reflector, Direction)
  | pick_up
  | fetch(Reflector)
  | ask(Person, Mirror, Spot)
  | release(Mirror)

type Whims = List<Whim> where it.size <= 30

fn Game.indulge(edit self, whim: Whim) {
  if whim is :talk(person) | :ask(person, _, _) { @find(person) }
  _ = @play(match whim {
    :go(place) => "go {place.label}"
    :go_to_person(person) => "go to {person.label}"
    :step(direction) => "{direction}"
    :wait(minutes) => "wait {minutes}"
    :wait_for_sun => "wait for sun"
    :sleep => "sleep"
    :follow => "follow"
    :aim(mirror, spot) => "up; aim {mirror} at {spot}"
    :nudge(mirror, way) => "up; crank {mirror} {way}"
    :hold => "up; hold 2 hours"
    :hold_on(spot, minutes) => "up; hold the {spot} {minutes} minutes"
    :talk(person) => "talk to {person}"
    :set(place, reflector, facing) => "go {place.label}; set {reflector.label} {facing}"
    :pick_up => "take"
    :fetch(reflector) => "go {(@world.stands.place_of(reflector) else @you).label}; take"
    :ask(person, mirror, spot) => "ask {person} to hold {mirror} on {spot}"
    :release(mirror) => {
      person = @world.rota.at(mirror)?.person else return
      @find(person)
      "ask {person} to stop"
    }
  })
}

// Plays some of the walkthrough, and then strays.
fn game_astray(progress: u16, whims: [Whim]) -> Game {
  var game = game_after(walked(Int(progress) % walkthrough.size))
  for whim in whims { game.indulge(whim) }
  game
}

fn Game.has_heard_it_all(self) -> Bool {
  Scene.all.all(scene => scene is :glimpse or @world.story.is_told(scene))
}

// Whether a place can be seen from the ridge, going by the beam and not by `sight`.
fn Game.is_in_view(self, place: Place) -> Bool {
  is_lit = @world.light() is some(light) and light.legs.any(leg => leg.place == place)
  place is :ridge or (is_lit and place is not :workshop | :kitchen | :bedroom)
}

const dials = "Where? The dials are marked SILL, PUMP, BENCH, WALL and STEPS."

// Checks that a line is refused, at no cost.
fn Game.expect_refusal(self, line: Str, reason: Str) {
  var game = copy self
  expect (line, game.respond(line)[..]) == (line, reason)
  expect game == self
}

// The game as one line would leave it.
fn Game.after(self, line: Str) -> Game {
  var game = copy self
  _ = game.respond(line)
  game
}

// Checks that a line gets the same reply as a plainer one, and leaves the same game.
fn Game.expect_alike(self, line: Str, plain_line: Str) {
  var game = copy self, plain = copy self
  expect (@you, line, game.respond(line)) == (@you, line, plain.respond(plain_line))
  expect (@you, line, game == plain) == (@you, line, true)
}

const not_there = "You aren't there."

const mirror_names: List<(Text, Mirror)> = [
  ("morning", :morning),
  ("first", :morning),
  ("noon", :noon),
  ("midday", :noon),
  ("second", :noon),
  ("afternoon", :afternoon),
  ("third", :afternoon),
]

test "an aim or a turn can't be given an end, but your own HOLD can" {
  game = game_at_the_cranks()
  word = each("until", "till")
  for order in [
    "aim at the pump",
    "aim afternoon behind the bench",
    "crank west",
    "ask Hedda to hold the pump",
    "Hedda, keep the morning mirror on the sill",
    "tell Hedda to stop",
  ] {
    for end in ["noon", "12", "the afternoon", "the sun is on the wall", ""] {
      game.expect_refusal("{order} {word.upper_ascii()} {end}", unknown(word))
    }

    game.expect_refusal("{word} noon, {order}", unknown(word))
  }

  expect reply_to("hold the pump {word} 10").contains("It's 10:00.")
}

test "SET and TAKE can't be given an end either, whatever they name" {
  game = game_after("{earn_both_pans}; set milk pan east")
  word = each("until", "till")
  for order in [
    "set the jam pan south",
    "turn it west",
    "point the pan at the yard",
    "set off south",
    "take the pan",
    "take",
    "take it",
    "pick it up",
    "take a nap",
  ] {
    for end in ["noon", "12", "the afternoon", "the sun is here", ""] {
      game.expect_refusal("{order} {word.upper_ascii()} {end}", unknown(word))
    }

    game.expect_refusal("{word} noon, {order}", unknown(word))
  }
}

test "a neighbour who's asked to hold something that was lent takes no turn at a crank" {
  game = game_after(make_peace)
  for name in things.map(thing => thing.0).filter(name => name != "mirror") + ["Hedda's mirror"] {
    for order in ["ask Hedda to hold", "tell Aksel to turn", "Aksel, keep"] {
      game.expect_refusal("{order} {name} on the pump", "That has no crank.")
    }
  }

  game.expect_refusal("hold Hedda's mirror on the pump", "That has no crank.")
}

test "a request can still name a place's owner, the jam jar or a plain mirror" {
  line = each(
    "ask Hedda to hold the mirror on the wall",
    "Hedda, hold the morning mirror on the jam jar",
    "ask Hedda to hold Orm's bit of the wall",
  )
  expect reply_to("{make_peace}; {line}")
    .starts_with("Hedda will hold the morning mirror on the school wall")
}

// At the pump, with all five reflectors on the sledge.
fn game_with_everything() -> Game {
  var game = game_after("{earn_enough}; go steps; set pan south")
  game.bring_about(:grave, :steps)
  _ = game.play("go steps; take; go pump")
  expect game.world.sledge().size == Reflector.all.size
  game
}

// What a player might call something, and the reflectors that it could mean.
const things: List<(Text, List<Reflector>)> = [
  ("the pan", [:milk_pan, :jam_pan, :glue_pan]),
  ("the copper", [:milk_pan, :jam_pan, :glue_pan]),
  ("mirror", [:oak_mirror, :vestry_mirror]),
  ("the wardrobe mirror", [:oak_mirror, :vestry_mirror]),
  ("Berta's pan", [:milk_pan]),
  ("Berta's copper milk pan", [:milk_pan]),
  ("the jam pan", [:jam_pan]),
  ("Aksel's old pan", [:glue_pan]),
  ("the oak", [:oak_mirror]),
  ("Orm's mirror", [:vestry_mirror]),
  ("Berta's mirror", []),
  ("Hedda's pan", []),
  ("Berta's jam pan", []),
]

const quit_alone = "To leave the game, type QUIT by itself."

test "telling Hedda to quit doesn't throw the game away" {
  game = game_after("{make_peace}; ask Hedda to hold the pump")
  for line in ["Hedda, quit holding the mirror", "how do I quit?", "don't quit"] {
    game.expect_refusal(line, quit_alone)
  }
}

test "asking whoever has the crank to move the patch doesn't take them off it" {
  var game = game_after("{make_peace}; ask Hedda to hold the sill; up")
  expect game.play("aim at the pump") == "Hedda has that crank. You could ask."
  expect game.play("ask Hedda to hold the pump").starts_with("Hedda will hold the morning mirror")
  expect game.world.patch() == :pump
}

test "asking a second neighbour doesn't let the first one off while a turn is free" {
  var game = game_after("{make_peace}; ask Hedda to hold afternoon on the sill; wait until 12:10")
  game.find(:aksel)
  expect game.play("ask Aksel to hold the pump").starts_with("Aksel will hold the morning mirror")
  expect game.world.rota.mirror_of(:hedda) == :afternoon
}

test "asking Hedda to hold it for the rest of the winter doesn't end her turn" {
  var game = game_after("{make_peace}; ask Hedda to hold the sill")
  expect game.play("ask Hedda to hold the pump for the rest of the winter")
    .starts_with("Hedda will hold the morning mirror on the pump")
}

test "telling Hedda to stop the noon mirror doesn't stop the morning one" {
  game = game_after("{make_peace}; ask Hedda to hold the sill")
  game.expect_refusal(
    "tell Hedda to stop the noon mirror",
    "Hedda's turn is at the morning mirror.",
  )
}

test "holding the light on Berta's dough asks nothing of Berta" {
  expect reply_to("hold the light on Berta's dough")
    .starts_with("You keep the light on the bakehouse")
}

const unclear_request = "Try ASK HEDDA TO HOLD THE BENCH, or ASK HEDDA TO STOP."

test "a request is what the person is asked to do, whatever else the line says" {
  start = game_after("{make_peace}; ask Hedda to hold morning on the sill")
  order = each("hold the pump", "keep it on the pump", "take a turn at the pump", "stop", "rest")
  for opening in ["ask Hedda to", "Hedda, please"] {
    for aside in ["for the rest of the winter", "so you can rest", "to help me"] {
      start.expect_alike("{opening} {order} {aside}", "ask Hedda to {order}")
    }
  }

  for opening in ["ask Hedda not to", "tell Hedda never to", "Hedda, don't"] {
    start.expect_refusal("{opening} {order}", unclear_request)
  }

  start.expect_refusal("ask Hedda to {order} so I can rest", unclear_request)
  start.expect_refusal("ask Hedda to {order} to help Berta", unclear_request)
  start.expect_refusal("ask Hedda to {order} for the rest of the day", unknown("day"))
  start.expect_refusal("ask Hedda to {order} and never stop", unknown("and"))

  for topic in ["about my {order}", "about how to {order}", "for the rest of the story"] {
    start.expect_alike("ask Hedda {topic}", "talk to Hedda")
  }
}

test "a turn is ended only at the mirror that's named" {
  hers = each(Mirror.all)
  start = game_after("{make_peace}; ask Hedda to hold {hers} on the sill")
  for (name, named) in mirror_names {
    game = start.after("ask Hedda to stop holding the {name} mirror")
    expect (name, game.world.rota.at(hers) is none) == (name, named == hers)
  }
}

test "HOLD asks nothing of somebody who's named after it" {
  start = game_after(each("look", make_peace))
  for person in Person.all {
    for shape in ["hold the light on P's wall", "keep it on the wall for P"] {
      start.expect_alike(shape.replace("P", person.label), "hold the wall")
    }

    start.expect_refusal("hold the light on {person.label}", dials)
  }
}

// On the ridge with the noon mirror in the sun, and Hedda, who's early for the afternoon one.
fn game_at_the_cranks() -> Game {
  game = game_after("{make_peace}; ask Hedda to hold afternoon on the wall; up; wait until 12:55")
  expect game.company() == [Person.hedda] and game.world.turn_in_hand() is none
  game
}

test "taking over from somebody isn't a place to start from" {
  var game = game_after(make_peace)
  game.expect_refusal("ask Hedda to take over from Aksel and hold the pump", unclear_request)
  expect game.play("ask Hedda to take over from me, hold the pump")
    .starts_with("Hedda will hold the morning mirror on the pump")
}

test "saying where from makes no difference to where to" {
  (start, order, goal) = match each(0..7) {
    0 => (game_at_the_cranks(), "aim", "at the pump")
    1 => (game_at_the_cranks(), "hold the light", "on the pump")
    2 => (game_at_the_cranks(), "ask Hedda to turn it", "to the pump")
    3 => (game_at_the_cranks(), "crank", "to the west")
    4 => (game_at_the_cranks(), "go", each("to the pump", "down", "south"))
    5 => (game_after("{earn_milk_pan}; go pump"), "turn the pan", "to the south")
    else => (game_after("{earn_milk_pan}; go pump"), "turn the pan", "toward the yard")
  }

  origins = Place.all.map(place => "{place.label}")
    + Direction.all.map(way => "{way}")
    + Direction.all.map(way => "the {way}")
  for origin in origins {
    for line in ["{order} from {origin} {goal}", "{order} {goal}, away from {origin}"] {
      start.expect_alike(line, "{order} {goal}")
    }

    game = start.after("{order} away from {origin}")
    expect (origin, game.you, game.world.rota) == (origin, start.you, start.world.rota)
    expect game.world.stands == start.world.stands
  }
}

test "offering Aksel my help doesn't move his turn" {
  var game = game_after(helpers.to_three_turns)
  expect game.world.rota.at(:noon) == Turn { person: :aksel, spot: :wall }
  for line in [
    "ask Aksel if I can help with the pump",
    "Aksel, can I hold the pump?",
    "tell Aksel I will stop",
    "I ask Aksel to hold the pump",
  ] {
    game.expect_refusal(line, "Try ASK AKSEL TO HOLD THE BENCH, or ASK AKSEL TO STOP.")
  }

  expect game.play("ask Aksel if I can sit here").contains("\"")
}

test "the patch doesn't leap without a word when Berta is told to stop" {
  var game = game_after(helpers.to_bertas_trust)
  request = "ask berta to hold the afternoon mirror on the bench"
  expect game.play("{request}; ask berta to stop")
    == "Berta will leave the afternoon mirror to drift."
  expect game.play("{request}; go to the ridge; wait 110").contains("Berta is at the crank")
  expect game.play("ask berta to stop")
    == "Berta will leave the afternoon mirror to drift. It swings back to your chalk mark."
  expect game.play("look").contains("one patch of the dark: a low wall")
}

test "whoever is told to stop says that the mirror swings back just when they're working it" {
  mirror = each(Mirror.all)
  var start = game_after(helpers.to_whole_relay)
  person = start.world.rota.at(mirror)?.person else panic("nobody has that turn")
  _ = start.play("sleep")
  var at_work = 0
  while start.world.now <= hours.sunset {
    var game = Game { ..start, you: start.world.place_of(person) }
    is_working = game.you is :ridge and mirror.has_sun(game.world.now)
    swing = if is_working { " It swings back to your chalk mark." } else { "" }
    expect game.respond("tell {person} to stop")
      == "{person.label} will leave the {mirror.name} mirror to drift.{swing}"
    if is_working {
      expect game.world.patch() == start.world.cranks.spot(mirror, start.world.now)
      at_work += 1
    }

    _ = start.play("wait 5")
  }

  expect at_work == 24
}

test "the patch doesn't leap without a word when whoever has the crank is moved or let off" {
  swing = "The morning mirror swings back to your chalk mark."
  var moved = game_after("{make_peace}; ask Hedda to hold the sill; wait until 10:25")
  var let_off = copy moved
  expect moved.play("up; ask Hedda to hold noon on the sill").ends_with("each day. {swing}")
  let_off.find(:aksel)
  expect let_off.play("ask Aksel to hold morning on the sill").ends_with("Hedda off. {swing}")
}

test "a patch that goes to just where it was asked for needs no more words" {
  var game = game_after(helpers.to_second_afternoon)
  var elsewhere = copy game
  expect game.world.patch() == :bench
  expect game.play("ask Orm to hold afternoon on the pump").ends_with("That lets Berta off.")
  expect game.world.patch() == :pump
  expect elsewhere.play("ask Orm to hold afternoon on the wall").ends_with("your chalk mark.")
}

test "any request for a turn says that the mirror swings back just when the patch leaps there" {
  var start = game_after(helpers.to_whole_relay)
  person = each(Person.hedda, Person.aksel, Person.berta, Person.orm)
  _ = start.play("sleep")
  var leaps = 0
  while start.world.now <= hours.sunset {
    now = start.world.now
    sunny = mirrors.current(now)
    for mirror in Mirror.all {
      var game = Game { ..start, you: start.world.place_of(person) }
      reply = game.respond("ask {person} to hold {mirror} on the sill")
      is_held =
        game.world.rota.at(sunny) is some(turn) and game.world.place_of(turn.person) is :ridge
      is_as_asked = mirror == sunny and game.world.patch() == :sill
      has_leapt = game.world.patch() != start.world.patch() and not is_held and not is_as_asked
      swing = " The {sunny} mirror swings back to your chalk mark."
      expect (reply, reply.ends_with(swing), reply.contains("swings"))
        == (reply, has_leapt, has_leapt)
      if has_leapt {
        expect game.world.patch() == start.world.cranks.spot(sunny, now)
        leaps += 1
      }
    }

    _ = start.play("wait 5")
  }

  expect leaps > 0
}

fn unknown(word: Str) -> Text { "The game doesn't know the word \"{word}\"." }

test "a slip of the keys turns no mirror" {
  var game = Game()
  for (line, word) in [
    ("aim afternon at the sill", "afternon"),
    ("AIM BEHND THE BENCH", "behnd"),
    ("aim left of the bench", "left"),
    ("crank west twice", "twice"),
    ("hold the pmup for twnety minutes", "pmup"),
    ("aim abcdefghijabcdefghijabcdefghijabcdefghij at the sill", "abcdefghijabcdefghijabcdefghij"),
  ] {
    game.expect_refusal(line, unknown(word))
  }

  expect game.play("please aim the afternoon mirror at the sill")
    .starts_with("You wind the afternoon mirror")
}

test "a slip of the keys moves no pan, but walking and talk still skip words" {
  var game = Game()
  expect game.play("aim at sill; go quickly to the sill").starts_with("The Bakehouse Sill, 9:40")
  expect game.play("talk to berta about her woodpile").contains("a copper milk pan")
  _ = game.play("go to the bench")
  game.expect_refusal("set jma pan east", unknown("jma"))
  expect game.play("set pan east").starts_with("You stand Berta's milk pan facing east.")
  game.expect_refusal("take the jma pan", unknown("jma"))
}

test "a slip of the keys gives nobody a turn" {
  game = game_after(helpers.to_bertas_trust)
  game.expect_refusal("ask berta to hold afternon on the bench", unknown("afternon"))
}

// Each kind of line that turns a crank, moves a reflector, or gives or ends a turn, and a game in
// which it does.
fn any_deed() -> (Game, List<Text>) {
  (start, lines) = match each(0..3) {
    0 => (
      game_at_the_cranks(),
      "aim afternoon behind the bench;turn it from the wall to the pump;crank morning west;hold the pump for 20 minutes;hold the sill until 1 pm",
    )
    1 => (
      game_at_the_cranks(),
      "ask Hedda to hold morning on the pump;Hedda, keep it east of the sill;tell Hedda to stop",
    )
    else => (
      game_after("{earn_both_pans}; set milk pan east"),
      "set the jam pan south;turn it toward the sill facing west;take the milk pan;pick up the pan",
    )
  }

  (start, lines.split(';').map(line => "{line}"))
}

fn Game.has_same_settings(self, other: Game) -> Bool {
  (@world.cranks, @world.stands, @world.rota)
    == (other.world.cranks, other.world.stands, other.world.rota)
}

test "no crank, reflector or turn is changed by a line with a word misspelled, or one too many" {
  (start, lines) = any_deed()
  strays = """
    xyzzy left right twice all both other next not don't never except but or if before past beyond
    tomorrow no0n øl
    """

  for line in lines {
    expect (line, start.after(line).has_same_settings(start)) == (line, false)

    words = line.words().map(word => "{word}")
    for at, word in words {
      for slip in ["{word}q", "q{word}"] + strays.words().map(stray => "{stray} {word}") {
        slipped = (words[..at] + [slip] + words[at + 1..]).join(" ")
        expect (slipped, start.after(slipped).has_same_settings(start)) == (slipped, true)
      }
    }

    start.expect_refusal("{line} Xyzzy plugh", unknown("xyzzy"))
    start.expect_alike("now please just {line}, thanks", line)
  }
}

test "an unknown word is quoted in lower case, cut by characters, and safe for a terminal" {
  game = Game()
  game.expect_refusal("aim ØL at the sill", unknown("øl"))
  game.expect_refusal("aim {"Ø".repeat(31)} at the sill", unknown("ø".repeat(30)))
  game.expect_refusal("aim at the sill \u{1b}c", unknown("\u{fffd}c"))
  game.expect_refusal("aim from the xyzzy bench to the sill", unknown("xyzzy"))
}

test "looking, walking, waiting and plain talk skip the words that they don't know" {
  start = game_after("go pump")
  for line in ["look at Jorun", "go to the sill", "wait 10", "sleep", "talk to Jorun", "follow"] {
    start.expect_alike("{line} xyzzy", line)
  }
}

test "every command that HELP shows is understood" {
  shown = """
    LOOK;LOOK AT BERTA;NORTH;SOUTH;EAST;WEST;GO TO THE PUMP;UP;DOWN;FOLLOW;WAIT;WAIT FOR SUN;WAIT 20
    WAIT UNTIL 13:00;TALK TO BERTA;MIRRORS;SLEEP;MAP;HINT;AIM AT THE PUMP;CRANK WEST;CRANK EAST
    AIM NOON AT THE BENCH;HOLD;SET PAN SOUTH;TAKE;INVENTORY;ASK ORM TO HOLD THE PUMP;ASK ORM TO STOP
    WHERE IS BERTA;GO TO BERTA
    """

  for line in shown.split_in(ascii_set(";\n")) {
    expect help.contains(line)
    for you in [Place.ridge, Place.pump] { _ = commands.parse(line, you) }
  }

  for line in [
    "SAVE", "SAVE MINE", "SAVE MINE ANYWAY", "RESTORE MINE", "LOAD", "SAVES", "UNDO", "QUIT",
    "QUIT ANYWAY",
  ] {
    expect help.contains(line) and session_commands.parse(line) is not none
  }

  for mirror in Mirror.all {
    expect commands.parse("ASK ORM TO HOLD THE PUMP {mirror}", :pump) == :ask(:orm, mirror, :pump)
  }
}

test "a word that means something in another command isn't skipped either" {
  var game = Game()
  game.expect_refusal("crank west 2", unknown("2"))
  game.expect_refusal("aim north of the bench", unknown("north"))
  game.expect_refusal("aim morning and noon at the pump", unknown("and"))
  game.expect_refusal("keep the light off the bench", unknown("off"))
  _ = game.play("{earn_milk_pan}; go pump")
  game.expect_refusal("set the pan, go south", unknown("go"))
}

test "no crank, reflector or turn is changed by a line that has a word it makes no use of" {
  (start, lines) = any_deed()
  for line in lines {
    verb = line.cut(' ').0
    var strays: List<Text> = ["and", "wait", "sleep", "look", "follow", "z", "map"]
    if verb != "hold" { strays += ["2", "two", "11:30", "minutes", "half", "more"] }
    if verb is not "take" | "pick" { strays += ["off", "back", "away"] }
    if verb is not "ask" | "tell" | "Hedda," { strays += ["go", "ask", "stop", "rest", "will"] }
    if start.you is :ridge { strays += ["north", "s"] } else { strays += ["behind", "hold"] }
    if verb is "hold" | "ask" | "aim" | "take" { strays += ["west"] }
    for stray in strays { start.expect_refusal("{line} {stray}", unknown(stray)) }
  }
}

test "a word that's out of place in one line is still understood in another" {
  for (start, pairs) in [
    (
      game_at_the_cranks(),
      [
        ("crank west to the pump", "aim at the pump"),
        ("turn the morning one east", "crank morning east"),
        ("hold the crank on the pump one more minute", "hold the pump 1"),
        ("ask Hedda to go up and hold the pump", "ask Hedda to hold the pump"),
        ("Hedda, will you stop working the crank?", "tell Hedda to stop"),
      ],
    ),
    (
      game_after("{earn_both_pans}; set milk pan east"),
      [
        ("set the jam one down here facing south", "set jam pan south"),
        ("turn this one west", "turn it west"),
        ("take the pan off the pump", "take"),
        ("take the pan away", "take"),
        ("take the pan back to the sledge", "take"),
      ],
    ),
  ] {
    for (line, meant) in pairs {
      start.expect_alike(line, meant)
      expect start.after(line) != start
    }
  }
}

// Each name for each person.
const person_names: List<(Text, Person)> = Person.all.map(person => ("{person.label}", person)) + [
  ("the baker", Person.berta),
  ("the old sexton", :orm),
  ("the joiner", :aksel),
  ("the keeper", :signe),
]

test "a line that would give or end a turn is refused if it names anyone else, anywhere in it" {
  set_time_limit(120s)
  game = game_after(helpers.to_three_turns)
  shapes = """
    ask A to take B's turn at the pump;ask A to take over from B and hold the pump
    ask A to take a turn from B, west of the pump;ask A to take B's cranks at the pump
    ask A to take B's pump turn;ask A to hold for B the pump;ask A to hold the pump for B
    ask A and B to hold the wall;A and B, hold the wall;ask A to hold Pim's wall with B
    tell A that B can stop;ask A to tell B to stop;A, stop B's turn;tell A to rest, so B can
    """

  for first in Person.all {
    name = first.name.upper_ascii()
    reason = "Try ASK {name} TO HOLD THE BENCH, or ASK {name} TO STOP."
    for (other, second) in person_names {
      for shape in shapes.split_in(ascii_set(";\n")) {
        line = shape.replace("B", other.lower_ascii()).replace("A", first.name)
        if second != first { game.expect_refusal(line, reason) }
      }
    }
  }
}

test "whose a place is makes no difference to a request, and nor does a name that's said twice" {
  start = game_after(helpers.to_three_turns)
  shape =
    each("ask Hedda to hold noon on P", "Orm, keep it behind P", "tell Aksel to stop holding P")
  places = """
    A's wall;old A's school wall;A's jam jar;A's warm old wall;A and B's wall
    A's and B's wall;A, Orm and B's wall;the wall of A;the wall of A and B
    the wall, away from A's sill
    """

  for (name, _) in person_names {
    for place in places.split_in(ascii_set(";\n")) {
      line = shape.replace("P", place.replace("B", "the cat").replace("A", name.lower_ascii()))
      start.expect_alike(line, shape.replace("P", "the wall"))
      expect start.after(line) != start
    }
  }

  var game = copy start
  expect game.play("ask Aksel the joiner to stop").starts_with("Aksel will leave the noon mirror")
  expect game.play("ask Hedda about Berta and Orm").contains("\"")
}
