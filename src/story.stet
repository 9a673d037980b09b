// What the sun has done for the village so far. Each scene ripens with sunlight on one place,
// whether or not the player is there, and then waits for as long as it takes to be told.
import ./hours
import ./people { Person }
import ./village { Place }

// `minutes` is how much sun a scene needs. If it `cools`, it needs all of that in one day.
pub table Scene | teller: Person | place: Place | minutes: Int | cools: Bool = false {
  dough         | :berta         | :sill        | 20           | true
  pump          | :jorun         | :pump        | 50           | true
  bean          | :pim           | :wall        | 180
}

pub type Story { sunned: Map<Scene, Int> = Map(), told: Set<Scene> = Set() }

pub fn Story.new() -> Story { Story {} }

pub fn Story.minutes_of_sun(self, scene: Scene) -> Int { @sunned.get(scene) else 0 }

pub fn Story.is_ripe(self, scene: Scene) -> Bool { @minutes_of_sun(scene) >= scene.minutes }

pub fn Story.is_told(self, scene: Scene) -> Bool { @told.has(scene) }

pub fn Story.is_waiting(self, scene: Scene) -> Bool { @is_ripe(scene) and not @is_told(scene) }

// Nothing that has been earned is lost.
pub spec fn Story.keeps_all_of(self, earlier: Story) -> Bool {
  every scene: Scene {
    (not earlier.is_ripe(scene) or @is_ripe(scene))
      and (not earlier.is_told(scene) or @is_told(scene))
  }
}

// Gives a scene one tick of sun.
pub fn Story.warm(edit self, scene: Scene) {
  claim @keeps_all_of(old self)

  if not @is_ripe(scene) { @sunned[scene] = @minutes_of_sun(scene) + hours.tick }
}

// Overnight, half-risen dough is baked as it is and a half-thawed pump freezes again.
pub fn Story.cool(edit self) {
  claim @keeps_all_of(old self)

  @sunned.retain((scene, minutes) => minutes >= scene.minutes or not scene.cools)
}

pub fn Story.tell(edit self, scene: Scene) {
  claim @keeps_all_of(old self) and @is_told(scene)

  @told.add(scene)
}
