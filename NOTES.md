# Notes

## Open questions
- The brief has three mirrors and one patch. Here each mirror catches the sun for two hours in turn,
  so there is never more than one patch, and a whole day's light can be aimed ahead. Should they
  shine together instead?
- The brief doesn't mention saving, so the game touches no files and is played at one sitting.

## Rules that must always hold
1. The light never jumps. It starts at the one patch in the square, goes on only by ways that I
   could walk, and turns only where I have stood a mirror or a pan.
2. The patch drifts east without me, unless somebody is up there working the crank.
3. From the ridge I see nothing of the village but what is lit.
4. People carry on their days whether or not I'm watching, and they walk to where they go.
5. A missed chance comes round again. Nothing I've earned is lost, and nothing I do or fail to do
   puts the ending out of reach.
6. The story ends only when the sun really is on the keeper's bed, and I'm there to see it.
7. A line that the game refuses costs me no time and changes nothing.
