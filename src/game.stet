// The player's side of things: carries out each command, and says what came of it.
part game/walking, game/waiting, game/cranks, game/talking, game/loans, game/turns, game/rules

import bytes { Bytes }
import ./commands { Command, NamedMirror, Nudge, Pick, Source, refusal }
import ./hints
import ./hours
import ./mirrors { Mirror, Spot }
import ./people { Person }
import ./prose
import ./reflectors { Reflector, Stand }
import ./remarks
import ./rota { Turn }
import ./scenery
import ./script
import ./sight
import ./story { Scene }
import ./view
import ./village { Direction, Place }
import ./waits { Wait }
import ./world { World }

const prologue = """
  SUN FOR THE OLD KEEPER

  From November to February the sun does not clear the mountain, and the village gets only what is sent down to it. For forty winters Signe sent it. This winter she cannot leave her bed, and a child has brought you her mittens, with a note inside.

  "It drifts east. Aim behind where you want it, and walk. Come and see me when you have a minute."

  (Type HELP to see what you can do.)
  """

const help = """
  LOOK, LOOK AT BERTA       look around, or closer
  NORTH, SOUTH, EAST, WEST  take a step
  GO TO THE PUMP, UP, DOWN  walk all the way
  FOLLOW                    walk to the patch, or one step along the beam
  WAIT                      until something happens, or for half an hour
  WAIT FOR SUN              or WAIT 20, or WAIT UNTIL 13:00
  TALK TO BERTA             people have more than one thing to say
  WHERE IS BERTA            where she is now (from the ridge, if she's lit)
  GO TO BERTA               walk there, though she may have moved on
  MIRRORS                   where the patch will be, and when
  SLEEP                     climb to the hut and sleep until morning
  MAP, HINT                 if you're lost

  SAVE, SAVE MINE           write the game to a file in this folder
  SAVE MINE ANYWAY          even if that name is taken
  RESTORE, RESTORE MINE     go on with a saved game (LOAD does too)
  SAVES                     list the saved games
  UNDO                      take back the last line that changed the game
  QUIT, QUIT ANYWAY         leave the game once it's saved, or unsaved

  On the ridge:
  AIM AT THE PUMP           or CRANK WEST, CRANK EAST
  AIM NOON AT THE BENCH     set the MORNING, NOON or AFTERNOON mirror ahead
  HOLD                      work the crank, so that the patch stays put

  Once people lend you things:
  SET PAN SOUTH             stand a pan or a mirror here, or turn it
  TAKE                      put it back on the sledge
  INVENTORY                 what you have, and where you left it

  Once they have confided in you:
  ASK ORM TO HOLD THE PUMP  add MORNING, NOON or AFTERNOON to choose the turn
  ASK ORM TO STOP           or he'll go up every day
  """

pub type Game {
  world: World,
  you: Place = :ridge,
  visited: Set<Place> = Set.of([Place.ridge]),
  heard: Set<Text> = Set(),
}
  // From anywhere else, every place but the shut workshop can be reached.
  claim not village.is_shut_off(@you, @world.doors())

  // A refusal costs no time, and changes nothing.
  claim every method {
    if fails { identical(self, old self) }
  }
  claim every method { @may_follow(old self) }

// What a command prints, as paragraphs.
type Reply = List<Text>

pub Game is Bytes { is_saved = true }

pub fn Game.new() -> Game { Game { world: World() } }

pub fn Game.is_over(self) -> Bool { @world.story.is_told(:ending) }

pub fn Game.day(self) -> Int { @world.day }

pub fn Game.heading(self) -> Text { view.where_and_when(@world, @you) }

pub fn Game.look(self) -> Text { view.look(@world, @you) }

pub fn Game.opening(self) -> Text { "{prologue}\n\n{@look()}" }

pub fn Game.respond(edit self, line: Str) -> Text {
  // Waiting never moves the player.
  claim if commands.first_word(line) is "wait" | "watch" | "listen" | "stay" { @you == old @you }

  // WHERE takes no time and changes nothing.
  claim if commands.first_word(line) is "where" | "find" { identical(self, old self) }

  // No line with a word that the game doesn't know turns a crank, moves a reflector or changes
  // anybody's turn.
  claim if commands.words_in(line).any(word => not commands.is_known(word)) {
    @world.cranks == old @world.cranks
      and identical(@world.stands, old @world.stands)
      and identical(@world.rota, old @world.rota)
  }

  // What I offer to do myself is nobody else's turn.
  claim if commands.words_in(line).has("i") { identical(@world.rota, old @world.rota) }

  // Nobody loses or gains a turn by a line that's about two people.
  claim every one in commands.people_in(line), other in commands.people_in(line) {
    one == other or identical(@world.rota, old @world.rota)
  }

  // A turn, an aim or a stand has no end, so a line that gives one changes none of them, unless
  // it's my own HOLD.
  claim if commands.says_until(line) {
    identical(@world.rota, old @world.rota)
      and identical(@world.stands, old @world.stands)
      and (@world.cranks == old @world.cranks or commands.parse returned :hold(_, _, _))
  }

  // A line that isn't understood, or can't be carried out, changes nothing.
  claim if commands.parse failed _ or Game.perform failed _ { identical(self, old self) }
  claim if commands.parse(line, old @you) returns command {
    Game.perform failed _ or @has_obeyed(command, old self)
  }

  reply = @perform(commands.parse(line, @you)) catch e { return e.reason }
  reply.join("\n\n")
}

fn Game.perform(edit self, command: Command) -> Reply {
  claim if succeeds { @has_obeyed(command, old self) }
  claim if command is :locate(_) { identical(self, old self) }

  // Any way that's open can be walked.
  claim if command is :step(direction) {
    succeeds == (village.walk(old @you, direction, (old @world).doors()) is not none)
  }

  claim if command is :go(goal) {
    succeeds == (goal != old @you and (old self).steps_to(goal) is not none)
  }

  match command {
    :look => [@look()]
    :look_at_person(person) => [view.look_at_person(@world, @you, person)]
    :look_at_place(place) => [view.look_at_place(@world, @you, place)]
    :locate(person) => [view.whereabouts(@world, @you, person)]
    :step(direction) => @step(direction)
    :go(place) => @go(place)
    :go_to_person(person) => @go_to_person(person)
    :follow => @follow()
    :wait(wait) => @wait(wait)
    :sleep => @sleep()
    :aim(mirror, spot) => @aim(mirror else mirrors.current(@world.now), spot)
    :nudge(mirror, way) => @nudge(mirror else mirrors.current(@world.now), way)
    :hold(mirror, spot, wait) => @hold(mirror, spot, wait)
    :timetable => [view.timetable(@world)]
    :talk(person) => @talk(person)
    :set(pick, source, facing) => @set(pick, source, facing)
    :pick_up(pick) => @pick_up(pick)
    :inventory => [view.belongings(@world)]
    :ask(person, mirror, spot) => @ask(person, mirror, spot)
    :release(person, mirror) => @release(person, mirror)
    :map => [scenery.map, "You're {@you.preposition} {@you.label}."]
    :hint => [hints.of(@world)]
    :help => [help]
  }
}
