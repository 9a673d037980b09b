// What the sun has done for the village so far. Each scene ripens with sunlight on one place,
// whether or not the player is there, and then waits for as long as it takes to be told.
import bytes { Bytes }
import ./hours
import ./people { Person }
import ./reflectors { Reflector }
import ./village { Doors, Place }

// A favour needs only the sun, and is thanked for wherever you next talk to its teller. A
// confidence ripens and is told only while its speakers are together in the sun at its place. At
// the keeper's bed, a glimpse is of light that drifts, and a vigil needs light that's held steady.
pub type Kind = favour | confidence | glimpse | vigil

// `minutes` is how much sun a scene needs, counted from when the one that it `follows` was told.
// A place has room for one scene at a time, and the earlier row goes first.
pub table Scene | kind: Kind | teller: Person | place: Place | minutes: Int
    | follows: Scene? = none {
  dough     | :favour     | :berta | :sill       | 20
  pump      | :favour     | :jorun | :pump       | 50
  bean      | :favour     | :pim   | :wall       | 180
  grave     | :favour     | :orm   | :churchyard | 15
  quarrel   | :confidence | :hedda | :bench      | 10
  letters   | :confidence | :berta | :bench      | 15 | :dough
  grievance | :confidence | :aksel | :bench      | 25 | :quarrel
  linen     | :confidence | :jorun | :bench      | 20 | :pump
  door      | :confidence | :orm   | :bench      | 20 | :grave
  peace     | :confidence | :hedda | :bench      | 40 | :grievance
  father    | :confidence | :pim   | :bench      | 10 | :bean
  glimpse   | :glimpse    | :signe | :bedroom    | 5
  arrival   | :vigil      | :signe | :bedroom    | 5
  winters   | :vigil      | :signe | :bedroom    | 10 | :arrival
  ending    | :vigil      | :signe | :bedroom    | 10 | :winters
}

// Whether a scene needs all of its sun in one day.
fn Scene.cools(self) -> Bool { self is :dough | :pump }

pub fn Scene.speakers(self) -> List<Person> {
  if @teller is :aksel | :hedda { [:aksel, :hedda] } else { [@teller] }
}

// Everyone who has to be there. The cat has a part in the neighbours' scenes.
pub fn Scene.cast(self) -> List<Person> {
  if self is :grievance | :peace { @speakers() + [Person.cat] } else { @speakers() }
}

pub table lent_in(reflector: Reflector) -> Scene {
  :milk_pan                => :dough
  :jam_pan                 => :pump
  :vestry_mirror           => :grave
  :glue_pan or :oak_mirror => :peace
}

// The confidence after which someone trusts you enough to take a turn at the cranks.
pub table trust_from(person: Person) -> Scene? {
  :berta                 => :letters
  :jorun                 => :linen
  :orm                   => :door
  :aksel or :hedda       => :peace
  :pim or :cat or :signe => none
}

pub type Story { sunned: Map<Scene, Int> = Map(), told: Set<Scene> = Set() }
  claim every scene, minutes in @sunned { 0 <= minutes <= scene.minutes and minutes % 5 == 0 }

  // A scene has no sun before the one that it follows is told, and isn't told without enough.
  claim every scene, _ in @sunned {
    if scene.follows is some(earlier) { @told.has(earlier) }
  }
  claim every scene in @told { @sunned.get(scene) == scene.minutes }

pub Story is Bytes

pub fn Story.new() -> Story { Story {} }

pub fn Story.minutes_of_sun(self, scene: Scene) -> Int { @sunned.get(scene) else 0 }

pub fn Story.is_ripe(self, scene: Scene) -> Bool { @minutes_of_sun(scene) >= scene.minutes }

pub fn Story.is_told(self, scene: Scene) -> Bool { @told.has(scene) }

pub fn Story.is_waiting(self, scene: Scene) -> Bool { @is_ripe(scene) and not @is_told(scene) }

pub fn Story.has_reached(self, scene: Scene) -> Bool {
  if scene.follows is some(earlier) { @is_told(earlier) } else { true }
}

pub fn Story.doors(self) -> Doors {
  if @is_told(:peace) { :open } else { :shut }
}

pub fn Story.will_crank(self, person: Person) -> Bool {
  trust_from(person) is some(scene) and @is_told(scene)
}

// Nothing that has been earned is lost, and nor is any sun but the dough's and the pump's. Those
// two are named here, and not by `cools`, so that a slip there can't change the rule.
pub spec fn Story.keeps_all_of(self, earlier: Story) -> Bool {
  every scene: Scene {
    (not earlier.is_ripe(scene) or @is_ripe(scene))
      and (not earlier.is_told(scene) or @is_told(scene))
      and (scene is :dough | :pump or @minutes_of_sun(scene) >= earlier.minutes_of_sun(scene))
  }
}

// Even the dough and the pump have all the sun that they had.
pub spec fn Story.keeps_sun_of(self, earlier: Story) -> Bool {
  every scene: Scene { @minutes_of_sun(scene) >= earlier.minutes_of_sun(scene) }
}

// Time has passed, and nothing has been lost or told.
pub spec fn Story.has_only_ripened(self, earlier: Story) -> Bool {
  @keeps_all_of(earlier) and every scene: Scene { @is_told(scene) == earlier.is_told(scene) }
}

// Gives a scene one tick of sun.
pub fn Story.warm(edit self, scene: Scene) {
  proved require @has_reached(scene)
  claim @has_only_ripened(old self)
  claim every other: Scene {
    @minutes_of_sun(other)
      == (old self).minutes_of_sun(other)
        + if other == scene and not (old self).is_ripe(scene) { 5 } else { 0 }
  }

  if not @is_ripe(scene) { @sunned[scene] = @minutes_of_sun(scene) + hours.tick }
}

// Overnight, half-risen dough is baked as it is and a half-thawed pump freezes again.
pub fn Story.cool(edit self) {
  claim @has_only_ripened(old self) and (old self).keeps_sun_of(self)

  @sunned.retain((scene, minutes) => minutes >= scene.minutes or not scene.cools())
}

pub fn Story.tell(edit self, scene: Scene) {
  proved require @is_ripe(scene)
  claim @keeps_all_of(old self)
  claim every other: Scene {
    @is_told(other) == (other == scene or (old self).is_told(other))
  }

  @told.add(scene)
}
