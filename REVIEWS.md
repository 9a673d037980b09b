# Reviews

## 2027-01-06, at f2b5f48

I played the built game: the walkthrough, and about 100 lines by hand at chosen points in it. I also
fed it 2.8 million random lines, megabyte lines of one repeated phrase, its own output, and 12,000
altered saves with good checksums. I tried saves that were empty, cut short, doubled, links or
folders, odd file names beside them, a deleted folder, and two runs that save under one name.

Nothing crashed, hung or damaged a file, and I found no fault in the light, the clock or the story.
Every bug below is a line that's misread. UNDO takes back any harm, if the player notices it.

### Bugs, worst first
"After N lines" means the first N lines of test/walkthrough.txt. Otherwise it's a new game.

1. **A reflector that's named by its place moves another one.** After 34 lines you're in the yard
   with the vestry mirror, and Hedda's stands at the pump. Type `take the pump mirror`.
   - Right: a refusal, by rule 9, as `take the mirror at the pump` gets.
   - Got: "You put the vestry mirror back on the sledge", which breaks the relay.
   - `take the mirror by the pump` does the same, and `turn the pump mirror north` turns the vestry
     mirror. After 38 lines and `north`, `turn the kitchen pan west` turns the pan in the court.

2. **A reflector that's only aimed at is the one that's stood.** After 34 lines, type
   `point it east at the pan`. Only the vestry mirror stands here.
   - Right: the mirror faces east, or the line is refused. By rule 9 the one that's named is "it".
   - Got: "You put the vestry mirror back on the sledge. You stand Berta's milk pan facing east."
   - `turn it east toward the pan` does the same.

3. **A ridge mirror that's named before the verb turns another one.** Type
   `with the third, aim at the pump`.
   - Right: the afternoon mirror is aimed, or the game asks which, as it does for
     `aim at the pump with the third` (rule 9, and NOTES.md on the mirrors' names).
   - Got: "The morning mirror lights one patch of the dark: a pump".
   - `on the second dial, aim at the sill` turns the morning mirror too.

4. **"The village pump" is the bench.** Type `aim at the village pump`.
   - Right: the pump is lit. The line names one place, and the game knows each word.
   - Got: the bench is lit.
   - `hold the village pump` spends half an hour on the bench, and `go to the village bakery` walks
     to the bench. After 30 lines, `ask Hedda to hold the village pump` has her hold the bench.

5. **A part of the day is ignored if it comes before the hour.** Type
   `wait until this evening at 8`.
   - Right: 20:00, as `wait until 8 this evening` gives, or a refusal. NOTES.md says that a part of
     the day is obeyed.
   - Got: "It's 8:00 on day 2."
   - `wait until tomorrow morning at 7` ends at 19:00 today, and `wait until tonight at 10` at 10:00.

6. **GO walks to the person that you're going from.** Type `down`, then `go from Signe to Berta`.
   - Right: the bakehouse sill, as `go from Orm to Berta` gives. NOTES.md says that it's the first
     person "other than one that I'm going from".
   - Got: "The Bedside, 10:05", which is 35 minutes the wrong way.
   - `go from Aksel and Hedda to Berta` and `walk away from Aksel and Hedda` walk to those two, and
     `go from old Orm to Berta` walks to Orm. `walk away from Signe` walks to her, and should be
     refused.

7. **"This one" is a length.** Type `hold this one on the pump`.
   - Right: it's held until 9:30, as by `hold it on the pump`, since the line gives no length.
   - Got: it's held until 9:05.

8. **A word in single quotes is lost if it begins with S.** Type `'save'`.
   - Right: the game is saved. NOTES.md says that punctuation round that word is skipped, and
     `'undo'` works.
   - Got: "That isn't something you know how to do."
   - `where is 'Signe'` and `aim at the 'sill'` are refused too, though `'Berta'` and `'pump'` work.

### For the owner to decide
README.md or NOTES.md allows each of these, but a player could be hurt by it.

- **Two runs in one folder can lose a save.** One run types `save`, and a second replaces that file
  by `save anyway`. The first run's QUIT then leaves, though its game is no longer on disk. Or its
  next plain SAVE replaces the second's game without asking. Should they look at the file first?
- **A message for somebody else ends the messenger's turn.** After 30 lines,
  `tell Aksel that Hedda can stop` stops Aksel, and `ask Hedda to tell Aksel to stop` stops Hedda.
  Should a request that names two people be refused?
- **`walk up to Berta` climbs to the ridge,** since UP counts as a direction. From the bench that's
  an hour there and back, when she's ten minutes away. `go two steps west` likewise walks east, to
  the chapel steps.
- **WAIT skips "tomorrow".** At 9:00, `wait until 10 tomorrow` ends at 10:00 today.
- **`turn north` and `I get it` move the reflector that stands here,** though a player may mean
  neither that way. After 34 lines, each breaks the relay.
- **From the ridge, `where is berta` doesn't know** unless she's lit or up there, and that's where
  the game begins. This is the open question in NOTES.md.
