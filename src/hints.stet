// What's worth doing next, for a player who asks.
import ./beam
import ./mirrors { Spot }
import ./story { Scene }
import ./world { World }

// What brings a scene about, when it isn't ripe yet.
table advice(scene: Scene) -> Str? {
  :dough                                      => "Berta's dough wants twenty minutes of sun on the sill."
  :pump                                       => "The pump wants fifty minutes of sun in one day. You could HOLD the light on it."
  :bean                                       => "Pim's bean wants three hours of sun on the school wall, over as many days as you like."
  :grave                                      => "Orm would like the sun in the churchyard. Something bright on the chapel steps would turn it south."
  :quarrel                                    => "Be on the bench when the sun is. The walk down takes half an hour, so aim at the pump."
  :grievance                                  => "Aksel has something to say, after more sun on the bench."
  :peace                                      => "Aksel and Hedda need a good while longer on the sunny bench. Be there for the end of it."
  :letters                                    => "Berta would talk on the sunny bench, after eleven."
  :linen                                      => "Jorun would talk on the sunny bench, after one."
  :door                                       => "Orm would talk on the sunny bench, after ten."
  :father                                     => "Pim would talk on the sunny bench, after one."
  :glimpse or :arrival or :winters or :ending => none
}

fn about_keeper(world: World) -> Str {
  if not world.story.is_told(:peace) {
    return "Signe lives at the bottom of Goat Lane, beyond the churchyard."
  }

  // The sheets are left out of it, since they come down every day.
  if not Spot.all.any(
    spot => beam.trace(spot.place, world.stands, world.doors()).lights(:bedroom)
  ) {
    return "The way to Signe's bed has four corners, from the pump or from the steps. Stand something at each: a mirror where the next throw is long, and a pan where it's short. The MAP may help."
  }

  "The way to Signe's bed is ready. ASK someone to hold the sun where it begins, and be at her bedside during their turn. If it goes by Wash Lane, mind the sheets."
}

pub fn of(world: World) -> Text {
  var lines = List<Text>()
  for scene in Scene.all {
    if world.story.is_told(scene) or not world.story.has_reached(scene) { continue }
    if scene.kind is :favour and world.story.is_ripe(scene) {
      lines.push("{scene.teller.label} has something to tell you.")
    } else if advice(scene) is some(line) {
      lines.push(line)
    }
  }

  lines.push(about_keeper(world))
  lines.map(line => "- {line}").join("\n")
}
