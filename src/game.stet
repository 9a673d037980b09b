// The player's side of things: carries out each command, and says what came of it.
import ./commands { Command, refusal }
import ./view
import ./village { Direction, Place }

const prologue = """
  SUN FOR THE OLD KEEPER

  From November to February the sun does not clear the mountain, and the village gets only what is sent down to it. For forty winters Signe sent it. This winter she cannot leave her bed, and a child has brought you her mittens, with a note inside.

  "It drifts east. Aim behind where you want it, and walk. Come and see me when you have a minute."

  (Type HELP to see what you can do.)
  """

const help = """
  LOOK                      look around
  NORTH, SOUTH, EAST, WEST  take a step
  GO TO THE PUMP, UP, DOWN  walk all the way
  QUIT                      leave the game
  """

pub type Game { you: Place = :ridge, pub readonly is_over: Bool = false }

// What a command prints, as paragraphs.
type Reply = List<Text>

pub fn Game.new() -> Game { Game {} }

pub fn Game.opening(self) -> Text { "{prologue}\n\n{view.look(@you, :shut)}" }

pub fn Game.respond(edit self, line: Str) -> Text {
  reply = @perform(commands.parse(line)) catch e { return e.reason }
  reply.join("\n\n")
}

fn Game.perform(edit self, command: Command) -> Reply {
  match command {
    :look => [view.look(@you, :shut)]
    :step(direction) => @step(direction)
    :go(place) => @go(place)
    :help => [help]
    :quit => {
      @is_over = true
      ["You hang the mittens on the crank."]
    }
  }
}

fn Game.step(edit self, direction: Direction) -> Reply {
  @go(
    village.neighbour(@you, direction)
      else fail refusal("There's no way {direction.name} from here.")
  )
}

fn Game.go(edit self, goal: Place) -> Reply {
  if goal == @you { fail refusal("You're there already.") }
  if village.step_toward(@you, goal, :shut) is none {
    fail refusal("The workshop's doors are barred.")
  }

  while village.step_toward(@you, goal, :shut) is some(next) { @you = next }
  [view.look(@you, :shut)]
}
