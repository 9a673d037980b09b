// What places look like.
import ./beam { Ending }
import ./mirrors { Spot }
import ./people { Person }
import ./story { Story }
import ./village { Place }

pub table of_place(place: Place) -> Str {
  :ridge      => "Three mirrors, each the size of a barn door, and three iron cranks. Behind them is the keeper's hut, which is yours now, and her hand sledge. Below, the valley is full to the brim with shadow."
  :cairn      => "Every keeper adds a stone. There are five."
  :scree      => "The path crosses loose rock. Someone has kept a rope here in good repair."
  :larches    => "Bare larches. Here the path goes under the shadow, as if wading in."
  :spring     => "A spring, stopped in mid-sentence."
  :stile      => "A stile, worn to a shine. You can smell the village's smoke."
  :sill       => "The west end of the square. The bakehouse has a deep stone sill, and a very small woodpile."
  :pump       => "An iron pump and a trough. Wash Lane runs off to the south, straight as a rule."
  :bench      => "The middle of the square. One bench, facing the ridge, worn pale at both ends."
  :wall       => "A low wall outside the school, scribbled with chalk outlines of where the sun has been."
  :steps      => "The east end of the square. Beside the chapel, a gate stands open on the churchyard."
  :wash_lane  => "Narrow and straight, with lines strung across it. Two front doors stand side by side. The snow before each has been swept exactly to the middle."
  :yard       => "Planks, stacked and greying. The joiner's workshop takes up the east side."
  :workshop   => "A long room with a door at each end. One workbench, two vices."
  :churchyard => "Slate crosses, shoulder deep in snow. Close under the wall is a mound too short for anyone."
  :goat_lane  => "The lane turns a corner here, and runs straight south to a green door. There are no goats."
  :court      => "The bottom of the village. The keeper's green door is on the latch, and swings wide for you. To the west is the back of the workshop."
  :kitchen    => "You stoop under the beams. A stove, one chair, and other people's covered dishes. A doorway opens to the east."
  :bedroom    => "A box bed, a quilt, a window that looks at a rock."
}

// What the patch shows to someone on the ridge.
pub table from_above(spot: Spot) -> Str {
  :sill  => "a stone sill and half a shop sign"
  :pump  => "a pump, and its long blue shadow"
  :bench => "a bench"
  :wall  => "a low wall, and a row of small pegs"
  :steps => "three steps and the foot of a door"
}

pub table of_person(person: Person) -> Str {
  :berta => "Berta, the baker. Floury to the elbows, and wearing two cardigans."
  :jorun => "Jorun, who takes in washing. She keeps her red hands in her armpits."
  :orm   => "Orm, the sexton. Long and stooped, like something left leaning on a wall."
  :pim   => "Pim, who is seven, and the whole of the school."
  :aksel => "Aksel, the joiner. There's no sawdust on him anywhere."
  :hedda => "Hedda, in a man's overcoat, with the cuffs turned back twice."
  :cat   => "The cat belongs to nobody. It has never once been late for the sun."
  :signe => "Signe, the old keeper. Her face is the only brown one in the village, and it's fading."
}

// What someone does at their haunt, during their working hours.
pub table at_work(person: Person) -> Str? {
  :berta => "Berta is kneading, with the hatch open."
  :jorun => "Jorun is busy with her buckets."
  :orm   => "Orm is sweeping the steps."
  :pim   => "Pim is doing sums on the wall."
  else   => none
}

// What the sun has done at a place, or has yet to do.
pub fn signs(story: Story, place: Place) -> Str? {
  match place {
    :sill if story.is_told(:dough) => "There's bread on the sill."
    :sill if story.is_ripe(:dough) => "The dough has risen, and lifted its cloth."
    :sill if story.minutes_of_sun(:dough) > 0 => "The dough in the bowl has begun to stir."
    :sill => "A bowl of dough sits out, flat as a stone."
    :pump if story.is_ripe(:pump) => "The pump has thawed."
    :pump if story.minutes_of_sun(:pump) > 0 => "The ice on the spout is thinner, but it holds."
    :pump => "The pump is frozen solid."
    :wall if story.is_ripe(:bean) => "Something green has come up in a jam jar."
    :wall if story.minutes_of_sun(:bean) >= 90 => "The earth in a jam jar has a crack in it."
    :wall => "There's a jam jar full of earth."
    :churchyard if story.is_ripe(:grave) => "The snow has melted off the short mound."
    else => none
  }
}

pub table of_ending(ending: Ending) -> Str {
  :ground    => "It lies on the snow."
  :wall      => "It ends on a wall."
  :door      => "It ends on the workshop's locked door."
  :washing   => "It ends on Jorun's sheets, which glow like a lamp."
  :hillside  => "It's lost on the hillside."
  :scattered => "Coming off copper, it spreads and carries no farther."
  :itself    => "It goes back the way it came."
}

pub const map = """
  Signe has chalked the village on the seat of the sledge. North is up.

                        ridge
                          :
     sill ---- pump --- bench ---- wall ------ steps
                |                                |
            Wash Lane            Goat Lane - churchyard
                |                    |
               yard -- workshop -- court
                                     |
                                  kitchen --- bedside
  """
