// The player's side of things: carries out each command, and says what came of it.
import ./commands { Command, Wait, refusal }
import ./hours
import ./view
import ./village { Direction, Place }
import ./world { World }

const prologue = """
  SUN FOR THE OLD KEEPER

  From November to February the sun does not clear the mountain, and the village gets only what is sent down to it. For forty winters Signe sent it. This winter she cannot leave her bed, and a child has brought you her mittens, with a note inside.

  "It drifts east. Aim behind where you want it, and walk. Come and see me when you have a minute."

  (Type HELP to see what you can do.)
  """

const help = """
  LOOK                      look around
  NORTH, SOUTH, EAST, WEST  take a step
  GO TO THE PUMP, UP, DOWN  walk all the way
  WAIT, WAIT 20             let some minutes pass
  WAIT UNTIL 13:00
  SLEEP                     climb to the hut and sleep until morning
  QUIT                      leave the game
  """

const waking_time = hours.sunrise - 30

pub type Game { world: World, you: Place = :ridge, pub readonly is_over: Bool = false }

// What a command prints, as paragraphs.
type Reply = List<Text>

pub fn Game.new() -> Game { Game { world: World() } }

pub fn Game.opening(self) -> Text { "{prologue}\n\n{view.look(@world, @you)}" }

pub fn Game.respond(edit self, line: Str) -> Text {
  reply = @perform(commands.parse(line)) catch e { return e.reason }
  reply.join("\n\n")
}

fn Game.perform(edit self, command: Command) -> Reply {
  match command {
    :look => [view.look(@world, @you)]
    :step(direction) => @step(direction)
    :go(place) => @go(place)
    :wait(wait) => @wait(wait)
    :sleep => @sleep()
    :help => [help]
    :quit => {
      @is_over = true
      ["You hang the mittens on the crank."]
    }
  }
}

fn Game.step(edit self, direction: Direction) -> Reply {
  @go(
    village.neighbour(@you, direction)
      else fail refusal("There's no way {direction.name} from here.")
  )
}

fn Game.go(edit self, goal: Place) -> Reply {
  if goal == @you { fail refusal("You're there already.") }
  if village.step_toward(@you, goal, @world.doors()) is none {
    fail refusal("The workshop's doors are barred.")
  }

  @walk_to(goal)
  [view.look(@world, @you)]
}

fn Game.walk_to(edit self, goal: Place) {
  while village.step_toward(@you, goal, @world.doors()) is some(next) {
    @you = next
    @world.tick()
  }
}

fn Game.wait(edit self, wait: Wait) -> Reply {
  minutes = match wait {
    :a_while => 30
    :minutes(count) => count
    :until(time) => hours.until(@world.now, time)
  }

  for _ in 0..minutes.ceil_div(hours.tick) { @world.tick() }
  ["It's {hours.shown(@world.now)}."]
}

fn Game.sleep(edit self) -> Reply {
  @walk_to(:ridge)
  for _ in 0..hours.until(@world.now, waking_time) / hours.tick { @world.tick() }
  ["You sleep in the hut, in the hollow that Signe left in the mattress.", view.look(@world, @you)]
}
