# Reviews

## 2027-01-06, at f2b5f48

I played the built game: the walkthrough, and about 100 lines by hand at chosen points in it. I also
fed it 2.8 million random lines, megabyte lines of one repeated phrase, its own output, and 12,000
altered saves with good checksums. I tried saves that were empty, cut short, doubled, links or
folders, odd file names beside them, a deleted folder, and two runs that save under one name.

Nothing crashed, hung or damaged a file, and I found no fault in the light, the clock or the story.
Every bug below is a line that's misread. UNDO takes back any harm, if the player notices it.

### Bugs, worst first
"After N lines" means the first N lines of test/walkthrough.txt. Otherwise it's a new game.

1. **A reflector that's named by its place moves another one.** After 34 lines you're in the yard
   with the vestry mirror, and Hedda's stands at the pump. Type `take the pump mirror`.
   - Right: a refusal, by rule 9, as `take the mirror at the pump` gets.
   - Got: "You put the vestry mirror back on the sledge", which breaks the relay.
   - `take the mirror by the pump` does the same, and `turn the pump mirror north` turns the vestry
     mirror. After 38 lines and `north`, `turn the kitchen pan west` turns the pan in the court.

2. **A reflector that's only aimed at is the one that's stood.** After 34 lines, type
   `point it east at the pan`. Only the vestry mirror stands here.
   - Right: the mirror faces east, or the line is refused. By rule 9 the one that's named is "it".
   - Got: "You put the vestry mirror back on the sledge. You stand Berta's milk pan facing east."
   - `turn it east toward the pan` does the same.

3. **A ridge mirror that's named before the verb turns another one.** Type
   `with the third, aim at the pump`.
   - Right: the afternoon mirror is aimed, or the game asks which, as it does for
     `aim at the pump with the third` (rule 9, and NOTES.md on the mirrors' names).
   - Got: "The morning mirror lights one patch of the dark: a pump".
   - `on the second dial, aim at the sill` turns the morning mirror too.

4. **"The village pump" is the bench.** Type `aim at the village pump`.
   - Right: the pump is lit. The line names one place, and the game knows each word.
   - Got: the bench is lit.
   - `hold the village pump` spends half an hour on the bench, and `go to the village bakery` walks
     to the bench. After 30 lines, `ask Hedda to hold the village pump` has her hold the bench.

5. **A part of the day is ignored if it comes before the hour.** Type
   `wait until this evening at 8`.
   - Right: 20:00, as `wait until 8 this evening` gives, or a refusal. NOTES.md says that a part of
     the day is obeyed.
   - Got: "It's 8:00 on day 2."
   - `wait until tomorrow morning at 7` ends at 19:00 today, and `wait until tonight at 10` at 10:00.

6. **GO walks to the person that you're going from.** Type `down`, then `go from Signe to Berta`.
   - Right: the bakehouse sill, as `go from Orm to Berta` gives. NOTES.md says that it's the first
     person "other than one that I'm going from".
   - Got: "The Bedside, 10:05", which is 35 minutes the wrong way.
   - `go from Aksel and Hedda to Berta` and `walk away from Aksel and Hedda` walk to those two, and
     `go from old Orm to Berta` walks to Orm. `walk away from Signe` walks to her, and should be
     refused.

7. **"This one" is a length.** Type `hold this one on the pump`.
   - Right: it's held until 9:30, as by `hold it on the pump`, since the line gives no length.
   - Got: it's held until 9:05.

8. **A word in single quotes is lost if it begins with S.** Type `'save'`.
   - Right: the game is saved. NOTES.md says that punctuation round that word is skipped, and
     `'undo'` works.
   - Got: "That isn't something you know how to do."
   - `where is 'Signe'` and `aim at the 'sill'` are refused too, though `'Berta'` and `'pump'` work.

### For the owner to decide
README.md or NOTES.md allows each of these, but a player could be hurt by it.

- **Two runs in one folder can lose a save.** One run types `save`, and a second replaces that file
  by `save anyway`. The first run's QUIT then leaves, though its game is no longer on disk. Or its
  next plain SAVE replaces the second's game without asking. Should they look at the file first?
- **A message for somebody else ends the messenger's turn.** After 30 lines,
  `tell Aksel that Hedda can stop` stops Aksel, and `ask Hedda to tell Aksel to stop` stops Hedda.
  Should a request that names two people be refused?
- **`walk up to Berta` climbs to the ridge,** since UP counts as a direction. From the bench that's
  an hour there and back, when she's ten minutes away. `go two steps west` likewise walks east, to
  the chapel steps.
- **WAIT skips "tomorrow".** At 9:00, `wait until 10 tomorrow` ends at 10:00 today.
- **`turn north` and `I get it` move the reflector that stands here,** though a player may mean
  neither that way. After 34 lines, each breaks the relay.
- **From the ridge, `where is berta` doesn't know** unless she's lit or up there, and that's where
  the game begins. This is the open question in NOTES.md.

## 2027-01-06, a second look, at e99e85c

I looked where the review above didn't: when scenes are told, whether the replies agree with each
other, and the terminal. In 2,000 random games of up to 150 well-formed commands, I compared LOOK
with MIRRORS, WHERE and SET's reply. I played through a terminal, with arrow keys and Ctrl-D, and
with CRLF, capitals and a full output device. I killed 150 runs that were saving, saved under a file
size limit, ran eight savers at once, and listed 20,000 saves. I also tried about 120 new lines.

Nothing crashed, hung or lost a file. The program hasn't changed, so the eight bugs above still
stand. These ten are new. UNDO takes back any harm, and a scene that's missed comes round again.

### Bugs, worst first
"After N lines" is as above.

1. **Taking a pan from the sledge takes the one that's standing.** After 36 lines you're in the
   court, where the milk pan stands, with two other pans on the sledge. Type
   `take a pan from the sledge`.
   - Right: a refusal, as `take the glue pan from the sledge` gets. By rule 9 the pan that's named
     is on the sledge.
   - Got: "You put Berta's milk pan back on the sledge", which breaks the relay.
   - `get the pan off the sledge` does the same, and `set the pan from the sledge facing west` turns
     the standing one.

2. **A scene that's ready is lost if you talk to somebody else and then wait.** Type
   `aim at the steps`, `down` and `wait for sun`. Then `talk to orm` twice, `talk to berta` twice,
   `pet the cat` and `wait`.
   - Right: Hedda's first confidence is told. It's ripe from 11:40, and you're with her and Aksel on
     the sunlit bench until 12:00. NOTES.md says that it's told when you join them there, and
     somebody who walks up in the last five minutes of sun does hear it.
   - Got: nothing is told, and the wait says "It's 12:00. You're in shadow."
   - The ending is lost in the same way, until the next day. After 57 lines, type `pet the cat`
     seven times and then `wait`. With six, the story ends.

3. **Asking somebody to take Berta's turn ends Aksel's.** After 30 lines, Aksel has the noon mirror
   and Berta the afternoon one. Type `ask Orm to take Berta's turn at the pump`.
   - Right: Orm takes the afternoon mirror and Berta is let off, as by
     `ask Orm to take the afternoon turn at the pump`, or the game asks which. The line says whose.
   - Got: "Orm will hold the noon mirror on the pump ... That lets Aksel off." Berta keeps her turn.
   - `ask Orm to take over from Berta and hold the pump` does the same.

4. **The light goes to the place that it's sent from, if that has a long name.** Type
   `aim from Aksel and Hedda's bench to the pump`.
   - Right: the pump is lit, as by `aim from Hedda's bench to the pump`. NOTES.md says that "from
     the bench" is ignored, and that whose a place is makes no difference.
   - Got: the bench is lit.
   - After 30 lines, `ask Hedda to turn the light from Pim's jam jar to the pump` has her hold the
     wall. After 38, `set the pan from the old keeper's court to the bed` turns the pan north, which
     breaks the relay. After `down`, `go from the old keeper's court to the pump` ends in the court.

5. **A request that begins with a name and GO walks you there.** After 30 lines, type
   `Hedda, go to the cranks and hold the pump`.
   - Right: Hedda takes the turn, as for `ask Hedda to go to the cranks and hold the pump`. NOTES.md
     says that a request may begin with the name, and is the first HOLD or STOP after it.
   - Got: "The Ridge, 14:55". You climb for half an hour, and she's asked nothing.
   - `Hedda, go up and hold the pump` walks you to the pump.

6. **TALK TO is read as a request.** After 30 lines, type `talk to Jorun and help with the pump`.
   - Right: talk, or a refusal. NOTES.md says that a request begins with ASK, TELL or the name.
   - Got: "Jorun will hold the afternoon mirror on the pump ... That lets Berta off", and the patch
     leaves the bench.
   - `talk to Hedda and rest` ends her turn. After 41 lines and `wait until 9:30`,
     `talk to Hedda at the crank` gets "Hold it where?", though that's where she is.

7. **Signe says that you missed the sun, though you watched it on her bed.** After 41 lines, type
   `wait until 13:05`, `ask berta to stop`, `aim at the bench`, `sleep`, `go to the bedside` and
   `wait for sun`. At 13:00 the beam "lies across the bed". Then `wait` and `talk to signe`.
   - Right: the glimpse, since you were there for all of its five minutes, or at least no reproach.
   - Got: no scene, and then "You missed it ... You might do it again, and be here."

8. **A backtick or an opening quote, typed for an apostrophe, means south.** After 9 lines you're on
   the steps. Type ``set Berta`s pan west``, with a backtick.
   - Right: the pan faces west, as with `'`, or the line is refused, as with `´`.
   - Got: "You stand Berta's milk pan facing south."
   - ``go to Berta`s`` steps south. After 36 lines, so does ``let`s go north``, and
     `set Berta‘s pan west` leaves the pan facing south.

9. **"The middle of the mirrors" turns the morning one.** Type
   `aim the middle of the mirrors at the pump`.
   - Right: the noon mirror is aimed, as by `aim the second of the mirrors at the pump`, or the game
     asks which (rule 9).
   - Got: "The morning mirror lights one patch of the dark: a pump".

10. **WAIT guesses at two things that it should obey or refuse.** Type `wait until 12 midnight`.
    - Right: 0:00, or a refusal, as `wait until 12 at night` gets. NOTES.md says that a part of the
      day is obeyed.
    - Got: "It's 12:00", which is noon.
    - `wait a tenth of an hour` waits a whole hour, though NOTES.md says that it's refused, like any
      fraction but a half.

### For the owner to decide
README.md or NOTES.md allows each of these, but a player could be hurt by it.

- **"Stop the patch" ends the turn.** After 30 lines, `ask Hedda to stop the patch at the pump`
  releases her, which is the opposite of what's meant. Should STOP with a place be refused?
- **Thanks can move a turn,** since HELP counts as HOLD. After 30 lines,
  `Hedda, thanks for your help with the pump` moves her turn from the wall to the pump.
- **FOLLOW ignores a person.** After `down`, `follow Berta` walks east to the patch, while she's to
  the west. Now that GO TO takes a person, should FOLLOW too, or else refuse one?
- **`wait til 11` is 11 minutes,** since "til" is skipped, and **`wait until 07:30` ends at 19:30,**
  in spite of the zero.
- **`go to bed` walks to Signe's bedside,** which is half an hour or more from the bench, and
  `let Signe sleep` sends you to the hut until morning.
- **GO TO a reflector walks to its lender.** After 36 lines, `go to Berta's pan` is a 55-minute
  climb to the ridge, though the pan stands beside you. `go to the milk pan` is refused.
- **`ask Aksel to stop at noon` stops him at once,** since noon is his mirror's name. Try it after
  41 lines and `wait until 11:10`. Should it be refused, as UNTIL is?
- **SLEEP can skip the coming morning.** After `go to the pump` and `wait until 7:55am`, it's day 2,
  and `sleep` ends at 8:30 on day 3. From 7:50 it ends at 8:30 on day 2.
