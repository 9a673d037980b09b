// The words of the scenes.
import ./story { Scene }

pub table words(scene: Scene) -> Str {
  :dough => """
    Berta presses the dough with one knuckle, and watches it come back.
    "Well," she says. "I'd begun to think it was me."
    She shapes eleven loaves, and then a small twelfth, which she doesn't put with the others.
    """
  :pump  => """
    Jorun works the handle. The pump coughs, spits a plug of ice, and runs. She lets it run over her wrists, cold as it is.
    "Three weeks I've been melting snow in a kettle," she says. "I could kiss you. I won't."
    """
  :bean  => """
    Pim holds the jar up so close that you can't see it.
    "It's got an elbow," she says. "That's the first part. Then leaves, and then a flower."
    She puts it back exactly on its ring.
    """
}
