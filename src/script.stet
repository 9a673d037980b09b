// The words of the scenes.
import ./people { Person }
import ./reflectors { Reflector }
import ./story { Scene, Story }

pub table words(scene: Scene) -> Str {
  :dough     => """
    Berta shows you one floury knuckle.
    "I pressed it, and it came back," she says. "I'd begun to think it was me. That's eleven loaves, and the small one."
    She doesn't say who the small one is for.
    """
  :pump      => """
    Jorun is wet to the shoulders.
    "It coughed, it spat a plug of ice at me, and it ran," she says. "Three weeks I've been melting snow in a kettle. I could kiss you. I won't."
    """
  :bean      => """
    Pim has something to announce, and waits for quiet.
    "It's got an elbow," she says, and shows you with her own. "That's the first part. Then leaves, and then a flower."
    """
  :grave     => """
    Orm has taken off his hat.
    "It got round the corner," he says. "The short one, by the wall. That's a dog. It isn't allowed, so you haven't seen it." He turns the hat round once. "She used to follow your patch from one end of the square to the other."
    """
  :quarrel   => """
    The bench ticks as it warms. Hedda undoes one button.
    "You might tell that man," she says to you, "that he is sitting on my husband's coat."
    Aksel shifts an inch.
    "He made Nils's coffin," she says, in a while, to the mountain. "And then he didn't come to see it go in."
    """
  :grievance => """
    Aksel has had his eyes shut for so long that you think he's asleep.
    "Forty years Nils and I shared a workbench," he says. "I made that box without one nail. It's the best thing I ever did. And she put money under my door."
    Hedda looks at her hands. The cat gets up, and lies down in the gap.
    """
  :peace     => """
    "I didn't know how else to knock," says Hedda. She isn't saying it to you.
    Meltwater drips from the end of the bench.
    "I got as far as the gate," says Aksel. "I had my good boots on."
    "I know. I saw the prints."
    He takes an envelope from his pocket, soft with carrying, never opened, and lays it on the bench between them. The cat sits on it. Neither of them moves the cat.
    """
  :letters   => """
    Berta sits with her palms turned up, as if the sun were being weighed out to her.
    "The small loaf's for my Liv," she says. "She went down to the coast. I told her, if you go, you needn't write." She brushes flour from her knee. "She was always an obedient girl."
    """
  :linen     => """
    Jorun takes her hands out of her armpits, and looks at them.
    "I do Signe's sheets," she says. "I leave them on the step. I tell her it's my boots, I'd tread snow in." She turns her hands over. "She taught me to swim. She was so big."
    """
  :door      => """
    Orm sits well to one side, leaving a space by his feet.
    "Sixty people I've buried, and slept after every one," he says. "And I still hold the door a moment, going in at night. It lets all the heat out."
    """
  :father    => """
    Pim swings her boots.
    "Papa's working on the tunnel. He said he'd be home by the time the bean flowered." The boots stop. "I know it doesn't work like that. I'm only hurrying it in case."
    """
  :glimpse   => """
    A piece of the sun has got onto the bed. Signe keeps still, as you would for a bird. It shivers with every yard that it has come, and it's already creeping toward the edge of the quilt.
    "Nobody on the crank," she says, when she can. "You can't be at both ends, you know. Ask somebody."
    """
  :arrival   => """
    The sun is on the bed. It has come off a mountain and round corner after corner, and the copper has turned it the colour of tea. It keeps quite still.
    Signe slides one hand into it, and then the other.
    "Oh," she says. "It's warm. I always thought it must be spent, by the time it got down."
    """
  :winters   => """
    "Who's that on the crank?" You tell her. "Pulls to the left," she says, with satisfaction.
    "Aim behind and walk, I told you. I worked that out my first winter. I never did it. I didn't like to leave the crank." The edge of the light trembles, and is corrected. "I used to watch them come out and stand in it. Little lit people. I thought that was the same as knowing them."
    """
  :ending    => """
    You shift her pillows, so that it falls on her face. She shuts her eyes and lifts her chin, the way they all do.
    You wait, in case there's something that she has been saving up to say.
    "You can keep the mittens," she says.
    And later, when you think she's asleep: "Same time tomorrow?"
    """
}

pub table loan(reflector: Reflector) -> Str {
  :milk_pan      => `She has a copper milk pan ready for you, bright as a new coin. "Signe always said you could bounce it off this. Only across the street, mind."`
  :jam_pan       => "She scours her copper jam pan with a handful of snow, and hangs it on your sledge."
  :vestry_mirror => `He fetches the door of the vestry wardrobe, glass and all, and ropes it to your sledge. "That'll throw it the length of a lane. The priest can guess at his collar."`
  :glue_pan      => `Aksel gives you a copper glue pan, and the key to his workshop. "There's a door at each end. Leave them open. It's time it was aired."`
  :oak_mirror    => `"And have the mirror off our wardrobe," says Hedda. "It's been facing the wall for a year. It may as well look at something." Between you, you get it onto the sledge.`
}

// What someone says on coming to trust you. Aksel lets Hedda speak for them both.
pub table offer(person: Person) -> Str? {
  :berta => `She gets out her handkerchief, and puts it away again. "I've good arms. Ask, if you want that thing held still. Noon or afternoon."`
  :jorun => `She sniffs. "A crank's only a mangle. Ask me, any afternoon."`
  :orm   => `"I wind the clock," he adds. "I dare say I could wind a mirror. Not mornings."`
  :hedda => `"And you can't be up there and down here both," she says. "Ask either of us to hold it for you. He's doing nothing."`
  else   => none
}

// What someone says if they're asked to take a turn, and won't.
pub table excuse(person: Person) -> Str {
  :pim   => `"I can't reach," says Pim. "I've tried."`
  :cat   => "The cat has staff for that."
  :signe => `"Don't tempt me," says Signe.`
  else   => `"All the way up there? I hardly know you." Perhaps after some time together on the bench.`
}

// What becomes of each grief that was confided.
table sequel(scene: Scene) -> Str? {
  :peace   => "Somebody sweeps Wash Lane right across."
  :letters => "Berta posts a small loaf to the coast, with no letter. The answer runs to eleven pages."
  :linen   => "Jorun brings the sheets on Friday, and takes off her boots."
  :door    => "The cat discovers that Orm holds his door a moment at night, and begins going in."
  :father  => "Pim moves her bean to the foot of Signe's bed. It flowers on a Tuesday. Her father comes on the Thursday, which she says is near enough."
  else     => none
}

pub fn epilogue(story: Story) -> List<Text> {
  sequels = Scene.all.filter(scene => story.is_told(scene)).filter_map(scene => sequel(scene))
  last = "In February the sun clears the mountain by itself, and fills the square from end to end. Somebody goes up to the cranks anyway. It still needs help with the corners."
  sequels.map(line => "{line}") + ["{last}", "THE END"]
}
