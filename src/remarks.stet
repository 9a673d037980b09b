// What people say when there's no scene to tell. Each list is heard in order, and its last line is
// then repeated, so that's the one to be useful.
import ./people { Person }
import ./story { Story }

pub fn of(person: Person, story: Story) -> List<Text> {
  match person {
    :berta => berta(story)
    :jorun => jorun(story)
    :orm => orm()
    :pim => pim(story)
    :aksel => aksel()
    :hedda => hedda()
    :cat => [
      "The cat looks past you, at where the sun is going to be.",
      "The cat has nothing to add.",
    ]
    :signe => signe()
  }
}

fn berta(story: Story) -> List<Text> {
  if not story.is_told(:dough) {
    return [
      `"So you're the mittens," says Berta. "I've wood to bake with, and none to warm the room. Nothing's risen since Signe took to her bed. We've been eating roof tiles."`,
      `"Twenty minutes of sun on this sill," says Berta. "There's a fresh bowl out every day. Then come and see."`,
    ]
  }

  [`"I'm done at noon," says Berta. "I wouldn't say no to a sit on the bench, if it were warm."`]
}

fn jorun(story: Story) -> List<Text> {
  if not story.is_told(:pump) {
    return [
      `Jorun kicks the pump, without heat. "Frozen to the root. The sun goes over it, it drips, I hope, and the sun goes on."`,
      `"It needs most of an hour, all in the one day," says Jorun. "Send it round twice. Or stay up there and hold it."`,
    ]
  }

  [`"I'm on my feet until eleven," says Jorun. "After that I've heard there's a bench."`]
}

fn orm() -> List<Text> {
  [
    `Orm nods to you. It takes some time. "The sun stops at my steps," he says. "It never turns the corner."`,
  ]
}

fn pim(story: Story) -> List<Text> {
  if not story.is_told(:bean) {
    return [
      `"You're doing it wrong," says Pim. "It's half an hour down, and it moves one place in half an hour. So you aim one place back. I did it as a sum."`,
      `"That's my bean," says Pim. "It needs three hours of sun on the wall. It doesn't have to be all at once. It's saving up."`,
    ]
  }

  [`"School's out at one," says Pim. "I let myself out. Then I'm allowed on the bench."`]
}

fn aksel() -> List<Text> {
  [`"Cold," says Aksel, and seems to feel that he has gone too far.`]
}

fn hedda() -> List<Text> {
  [`"I have no quarrel with anybody," says Hedda, loudly enough for anybody to hear.`]
}

fn signe() -> List<Text> {
  [
    `"They fit, then," says Signe, of the mittens. "The noon crank sticks. Swear at it."`,
    `"No, it doesn't reach here. It never did. I took this house because I was out all day."`,
    `"Don't fuss about me," says Signe. "See to Berta's dough, and the pump. And get those two fools on the bench."`,
  ]
}
