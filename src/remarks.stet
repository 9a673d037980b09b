// What people say when there's no scene to tell. Each list is heard in order, and its last line is
// then repeated, so that's the one to be useful. People move about, so each has to be true
// anywhere.
import ./people { Person }
import ./story { Story }

pub fn of(person: Person, story: Story) -> List<Text> {
  match person {
    :berta => berta(story)
    :jorun => jorun(story)
    :orm => orm(story)
    :pim => pim(story)
    :aksel => aksel(story)
    :hedda => hedda(story)
    :cat => [
      "The cat looks past you, at where the sun is going to be.",
      "The cat has nothing to add.",
    ]
    :signe => signe(story)
  }
}

fn berta(story: Story) -> List<Text> {
  if not story.is_told(:dough) {
    return [
      `"So you're the mittens," says Berta. "I've wood to bake with, and none to warm the room. Nothing's risen since Signe took to her bed. We've been eating roof tiles."`,
      `"Twenty minutes of sun on my sill," says Berta. "There's a fresh bowl out every day. Then come and see."`,
    ]
  }

  if story.is_told(:letters) {
    return [`"I've bought a stamp," says Berta. "That's all. It commits me to nothing."`]
  }

  [`"I'm done at eleven," says Berta. "I wouldn't say no to a sit on the bench, if it were warm."`]
}

fn jorun(story: Story) -> List<Text> {
  if not story.is_told(:pump) {
    return [
      `"I've tried kicking that pump," says Jorun, without heat. "Frozen to the root. The sun goes over it, it drips, I hope, and the sun goes on."`,
      `"It needs most of an hour, all in the one day," says Jorun. "Send it round twice. Or stay up there and hold it."`,
    ]
  }

  if story.is_told(:linen) {
    return [`"Did she look comfortable?" says Jorun. "I gave her the flannel ones."`]
  }

  [
    `"I've sheets across Wash Lane until one, every day now," says Jorun. "After that I've heard there's a bench."`,
  ]
}

fn orm(story: Story) -> List<Text> {
  if not story.is_told(:grave) {
    return [
      `Orm nods to you. It takes some time. "The sun stops at my steps," he says. "It never turns the corner."`,
      `"There's someone in the churchyard who was fond of it," says Orm. "A quarter of an hour would do. Anything bright would turn it, stood on the steps."`,
    ]
  }

  if story.is_told(:door) { return [`"Bess," says Orm. "You didn't ask. It was Bess."`] }

  [
    `"I've finished sweeping by ten," says Orm. "I haven't been to the bench lately. We used to go."`,
  ]
}

fn pim(story: Story) -> List<Text> {
  if not story.is_told(:bean) {
    return [
      `"You're doing it wrong," says Pim. "It's half an hour down, and it moves one place in half an hour. So you aim one place back. I did it as a sum."`,
      `"That's my bean," says Pim. "It needs three hours of sun on the wall. It doesn't have to be all at once. It's saving up."`,
    ]
  }

  if story.is_told(:father) {
    return [`"Two leaves," says Pim. "Don't tell it what I said."`]
  }

  [`"School's out at one," says Pim. "I let myself out. Then I'm allowed on the bench."`]
}

fn aksel(story: Story) -> List<Text> {
  if story.is_told(:peace) {
    return [`"Her gate wants rehanging," says Aksel. "I've been listening to it for a year."`]
  }

  if story.is_told(:grievance) {
    return [`"I've said it now," says Aksel. "Let me sit a while."`]
  }

  [
    `"Cold," says Aksel, and seems to feel that he has gone too far.`,
    `"I don't talk standing up," says Aksel. "Nor in the shade."`,
  ]
}

fn hedda(story: Story) -> List<Text> {
  if story.is_told(:peace) {
    return [
      `"He takes three sugars," says Hedda. "I'd forgotten. It's disgusting." She looks well.`,
    ]
  }

  if story.is_told(:grievance) {
    return [
      `"Not one nail," says Hedda. "I never looked. Put the sun on that bench again, would you? For a good long time."`,
    ]
  }

  [
    `"I have no quarrel with anybody," says Hedda, loudly enough for anybody to hear.`,
    `"It's a public bench," says Hedda. "When the sun's on it I sit there, whoever else does. You might stay and keep me company."`,
  ]
}

fn signe(story: Story) -> List<Text> {
  if story.is_told(:arrival) {
    return [`"Hush," says Signe. "Stay by me whenever it comes, and wait."`]
  }

  if story.is_told(:glimpse) {
    return [`"Get somebody on the crank," says Signe, "and then come and sit with me."`]
  }

  if story.is_ripe(:glimpse) or story.is_ripe(:arrival) {
    return [
      `"It came," says Signe. "You missed it. That's the job, I'm afraid." She's smoothing one place on the quilt. "You might do it again, and be here."`,
    ]
  }

  if story.is_told(:peace) {
    return [
      `"Speaking, are they? I gave them a whole winter of that bench. It never struck me that they needed someone to say it to."`,
      `"What's all that clanking on my sledge?" says Signe. "No. It can't be done. I've lain here and worked it out."`,
      `"It's four corners, by either lane," says Signe. "Glass for the long throws, copper for the short. Not that I've thought about it."`,
    ]
  }

  [
    `"They fit, then," says Signe, of the mittens. "The noon crank sticks. Swear at it."`,
    `"No, it doesn't reach here. It never did. I took this house because I was out all day." Her head is turned toward the doorway, all the same.`,
    `"Don't fuss about me," says Signe. "See to Berta's dough, and the pump. And get those two fools on the bench."`,
  ]
}
