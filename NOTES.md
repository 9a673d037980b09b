# Notes

## Rules that must always hold
RESTORE and UNDO put back a whole earlier game, so they may take back time, steps and what I've
earned, and with them the cranks, reflectors and turns. Every other line keeps all of these.

1. The light never jumps. It starts at the one patch in the square, goes on only by ways that I
   could walk, and turns only where I have stood a mirror or a pan.
2. The patch drifts east without me, unless somebody is up there working the crank.
3. From the ridge I see nothing of the village but what is lit.
4. People carry on their days whether or not I'm watching, and they walk to where they go.
5. A missed chance comes round again. Nothing I've earned is lost, and nothing I do or fail to do
   puts the ending out of reach.
6. The story ends only when the sun really is on the keeper's bed, and I'm there to see it.
7. A line that the game refuses costs me no time and changes nothing, in the game or on disk.
8. Waiting never moves me, and never loses me a scene that was ready when I began.
9. No command takes a reflector or turns a mirror other than the one that I named, except that SET
   may swap with what stands there, so long as it says so. No line with a word that the game doesn't
   know turns a crank, moves a reflector or changes anybody's turn.
10. WHERE takes no time and changes nothing, and a place that it gives is where that person really
    is. GO TO a person takes just as long as walking to that place, and never moves them to meet me.
11. After RESTORE or UNDO, the village answers every later line exactly as it would have at that
    point.
12. Only SAVE writes to disk, and it leaves no file changed but the one that I named. A failed or
    interrupted SAVE leaves the old file whole. Without ANYWAY, SAVE doesn't destroy a game that
    this run neither saved nor restored, and QUIT doesn't leave play that's no longer on disk.
13. No file, however it was made, crashes the game or gives a village that breaks its rules.

## Other rules
These are the ones that neither SPEC.md nor README.md gives.

### Places and walking
- A line with no known verb is a walk if it only says where to, as "north" and "run back to the pump"
  do. With any other word in it, as in "thaw the pump" or "run to Berta", it's refused.
- UP and DOWN count as directions. A GO with no direction or place is to the first person after the
  verb, other than one that I'm going from. So "Berta, go home" and "walk away from Berta" are
  refused.
- To WHERE and GO TO, whoever has gone in for the night isn't "here", even at their door.
- The grave yard, the church yard and the chapel yard are the churchyard. Just before another
  place's name, "village" adds nothing. As somewhere to go or to aim at, "the village" and "the
  village square" are the bench.
- "From the bench" and "from the east" are ignored in walking, aiming, holding, asking and setting.

### Waiting and sleeping
- In WAIT and HOLD, a length is one whole number of minutes or hours, up to a day, in digits or in
  words from one to sixty. "A minute", "an hour" and "half an hour" work too. Any other fraction,
  a minus sign, days, or two numbers, as in "1 hour 30" and "a minute or two", are refused. A wait
  is rounded up to five minutes, and is cut short by a scene.
- A time is 11, eleven, 11:30, 11.30 or noon. An am, a pm or a part of the day is obeyed, and without
  one, 1 to 7 mean the afternoon. Anything else with a number in it, such as "half past eleven", is
  refused, and so is a length together with UNTIL.
- WAIT and HOLD refuse the time that it is now. A time that has gone means tomorrow, and a wait that
  ends on a later day than it began names the day.
- If two scenes are ready, one wait tells the first and the next tells the other. A scene doesn't
  excuse a wait that's refused, such as WAIT FOR SUN in the sun.
- A WAIT that names the sun, the light, the patch or the beam, other than as in "in the sun", waits
  for it, whatever length or time it gives.
- WAIT, WATCH, LISTEN and STAY are refused at, on or in a place where I'm not, and otherwise ignore
  places. All five places of the square are "in the square", and all but the mountain is "in the
  village". SIT walks to the place that it names, unless that's what is watched or waited for.
- SLEEP is refused with any length or time, even a vague one such as "a while", and with an UNTIL
  that isn't the morning, dawn or tomorrow. "Sleep for the night" sleeps.

### The mirrors on the ridge
- The morning mirror has the sun from 9:00, the noon one from 11:00, and the afternoon one from 13:00
  to 15:00. They reach the five places of the square. Every day's weather is the same.
- A mirror stays as it's left, so it does the same the next day. Aiming or holding it partway through
  its hours therefore changes where it begins tomorrow. A neighbour's turn doesn't.
- HOLD works the mirror that has the sun. Naming another is refused, by the name that I gave, and so
  is naming something that was lent, which ASK refuses too. "Until noon" is a time and not a mirror.
- The mirrors are also the first, second and third, or the early, middle and late. Where such a word
  might mean something else, as in "aim at the sill first", the game asks which mirror. So it does
  for "the last mirror" or "mirror 2".
- In AIM, HOLD and ASK, "behind" or "west of" a place of the square is the next place west, and
  "east of" is the next place east. Past either end there's only snow. A person can't be aimed at.
- "The cranks" and "the ridge mirror" mean whichever mirror a plain AIM or HOLD would. Whose a place
  is, as in "Aksel and Hedda's bench", makes no difference to what's aimed at it.

### The villagers and the story
- People follow the warmth once their work is done, which is at 10:00 for Orm, 11:00 for Berta, and
  13:00 for Jorun and Pim.
- The dough needs 20 minutes of sun and the pump 50, each within one day. Sun that wasn't enough is
  lost at midnight. Everything else saves its sun up.
- Thanks for a favour come when you next talk to that person, anywhere. A confidence ripens while its
  speakers are on the sunlit bench, with you or without, and is told when you join them there. The
  bench ripens one at a time.
- Berta, Jorun, Orm and Pim confide only after you've done them their favour.
- The workshop is locked until Aksel and Hedda make peace. Once Jorun has her pump back, her sheets
  stop the light in Wash Lane while she works there, but they don't stop people.
- Drifting light gives the keeper only a glimpse, which needn't come round again once I've seen the
  sun held steady on her. The program exits when the story ends.

### Turns
- Any adult who has confided will take one turn a day, outside their working hours, until asked to
  stop. Aksel and Hedda have to make peace first. People set off an hour before their turn, and the
  patch drifts until they arrive.
- When somebody is told to stop while they're working the crank, the patch goes at once to that
  mirror's own aim, and the reply says so. It goes there too if they're given another mirror, or are
  let off for somebody who isn't up there yet, and then the reply says so if the patch has moved,
  unless it's now on the spot that was just asked for at that mirror.
- A request begins with ASK, TELL or the person's name, and is the first HOLD or STOP after the name.
  So "hold the pump for Jorun" asks her nothing. What follows "about" is only talk, and a request
  after "not" or "don't", or with "I" anywhere in it, is refused.
- A place's owner is named just before it, with or without an apostrophe, or after its OF. "Berta's
  cranks" and "Berta's pump turn" aren't places. "The neighbours" is one name, Aksel's.
- A request with several things wrong is refused first for its "I", then for a word that the game
  doesn't know, and then for a second person. The reply names the first person in the line.

### Reflectors
- A place has room for one reflector. None stands on the mountain or in the bedroom, and glass
  doesn't fit the kitchen.
- The bed can be reached from the pump with two mirrors and two pans, or from the steps with one
  mirror and three pans.
- TAKE needs the name or the kind of the reflector that stands here, or else no name at all: TAKE,
  TAKE IT, PICK UP or PICK IT UP. A name that's at odds with itself, as "Berta's mirror" is, fits
  nothing. SET needs a name, a kind, IT or just the facing, so "set off south" turns nothing.
- Setting or taking a reflector on or in a place where I'm not is refused. "At" a place is what SET
  aims for, unless the line gives another facing, and then it's where the reflector stands.
- "The pump mirror" and the mirror by, near or of the pump say where it stands, so anywhere else
  they get the refusal that "the mirror at the pump" does, even in a SET with no other facing. After
  "toward", such a name is what's aimed at.
- A reflector from, on or in the sledge, like "the sledge pan", is never the one that stands here.
  TAKE refuses it, and SET chooses only among what's on the sledge. "Take the pan back on the sledge"
  and "to the sledge" only say where it's going.

### Saving, undoing and quitting
- Punctuation round SAVE, RESTORE, LOAD, SAVES or UNDO is skipped, but a name is read as typed, so
  "save mine." is refused. So is RESTORE with ANYWAY, and UNDO or SAVES with any other word.
- A plain SAVE is refused over another run's file even if that holds just the game that I'm saving.
- UNDO passes over lines that left the game as it was, even a RESTORE of the very same game. Going
  back to before such a RESTORE counts as undoing it.
- QUIT looks only at the file of the latest SAVE or RESTORE, even a RESTORE that has been undone.
- A folder, a link or a pipe with a saved game's name is listed as one that can't be read, and SAVE
  doesn't replace it, even with ANYWAY. If the current folder can't be listed, SAVES says so.
- If a failing disk takes the new file but won't sync it, even at a second try, it's too late to
  keep the old one. SAVE then says that the disk may not keep the file, and QUIT doesn't count it as
  saved. A plain SAVE may replace it.
- A SAVE that's killed may leave a hidden, unfinished copy, which a later SAVE removes.
- A file of over a megabyte, or from a day past 2^62, can't have been saved in play, and can't be
  read.

### Printing
- Lines are wrapped at 76 columns, and there's a prompt only at a terminal. A row of the timetable
  keeps its columns, and a stop that doesn't fit goes whole onto the next line, under the first.
