import ./story { Scene }
import ./village { Place }

// A remark isn't told where or when it's made, so it has to be true anywhere. Only Signe stays put.
test "no remark takes a place or the sun to be at hand" (told: List<Scene>) {
  var story = Story()
  for scene in told { story.tell(scene) }
  for person in Person.all {
    for remark in of(person, story) {
      expect (remark, remark.contains("while it's here")) == (remark, false)
      if person is :signe { continue }
      for at, part in remark.split('"').list() {
        words = part.split_in(ascii_set(" .,")).list()
        is_narration = at % 2 == 0
        for place in Place.all {
          is_at_hand = part.contains("this {place}") or (is_narration and words.has(place.name))
          expect (remark, is_at_hand or words.has("here")) == (remark, false)
        }
      }
    }
  }
}
