#!/bin/sh
# Plays the built program, $PROGRAM, through a pipe. It runs in an empty folder.
set -e
walkthrough="$(dirname "$0")/walkthrough.txt"

"$PROGRAM" < "$walkthrough" > out
grep -q '^THE END$' out

# A line of ten megabytes is just another line that the game doesn't understand.
{ head -c 10000000 /dev/zero | tr '\0' 'z'; printf '\ndown\n'; } | "$PROGRAM" > out
grep -q 'Try HELP' out
grep -q '^The Bench' out

# So is a command that goes on for as long, in the words that are read most closely.
long() { printf '%s ' "$1"; yes "$2" | head -c 10000000 | tr '\n' ' '; echo; }
{ long wait 'at the pump'; long hold 'noon -5'; long aim 'behind the sill'; long take berta; } |
  "$PROGRAM" > out
grep -q "^You aren't there" out
grep -q '^You can wait from' out
grep -q 'only snow' out
grep -q "^You haven't left" out

# A word that the game doesn't know is found at the end of such a line.
{ printf 'aim '; yes 'at the pump' | head -n 830000 | tr '\n' ' '; echo xyzzy; } | "$PROGRAM" > out
grep -q 'the word "xyzzy"' out

# So is the person that WHERE or GO names.
far() { printf '%s ' "$1"; yes "$2" | head -n 700000 | tr '\n' ' '; echo orm; }
{ echo down; far where 'is it, or is it'; far go 'from the baker'; } | "$PROGRAM" > out
grep -q '^Orm is on the chapel steps' out
grep -q '^The Chapel Steps, 9:40' out

# So are a reflector's place, the sledge and a second person, past any number of other names.
ends() { printf '%s ' "$1"; yes "$2" | head -n 700000 | tr '\n' ' '; echo "$3"; }
{
  head -n 34 "$walkthrough"
  ends take 'yard lane old' 'pump mirror'
  ends 'set a pan' 'village yard' 'from the sledge north'
  ends 'ask orm to hold' 'berta old sill' 'for jorun'
} | "$PROGRAM" > out
grep -q "^That isn't something you've left" out
grep -q '^You put the vestry mirror back on the sledge. You stand' out
grep -q '^Try ASK ORM' out

# The village is still there after three years of mornings.
yes sleep | head -n 1000 | "$PROGRAM" > out
grep -q '8:30 on day 1001' out

# The session's commands read such lines too, and a long run of punctuation may come before them.
{ long save a; long restore 'the game'; long undo it; long quit anyway; long '' '?'; } |
  "$PROGRAM" > out
test "$(grep -c '^A name is one word' out)" = 2
grep -q 'type UNDO by itself' out
grep -q 'type QUIT by itself' out
test "$(ls -A)" = out

# A saved game lasts from one run to the next, on a real disk.
{ head -n 40 "$walkthrough"; echo 'save mine'; } | "$PROGRAM" > out
{ echo 'restore mine'; tail -n +41 "$walkthrough"; } | "$PROGRAM" > out
grep -q '^THE END$' out

# A run that's still going notices when a second one replaces its save.
{
  printf 'down\nsave shared\n'
  tries=0
  until [ -e shared.keeper ] || [ $((tries += 1)) -gt 300 ]; do sleep 0.1; done
  printf 'wait\nsave shared anyway\n' | "$PROGRAM" > /dev/null
  printf 'quit\nsave shared\n'
} | "$PROGRAM" > out
grep -q "^You haven't saved" out
grep -q "^There's already a saved game" out
rm shared.keeper

# A pipe, an endless link or a huge file can't hang the game or use up its memory.
mkfifo pipe.keeper
ln -s /dev/zero zero.keeper
dd if=/dev/null of=huge.keeper bs=1 seek=100000000000 2> /dev/null
printf 'saves\nsave pipe anyway\nsave zero anyway\n' | "$PROGRAM" > out
test "$(grep -c ": can't be read$" out)" = 3
test "$(grep -c "^The game couldn't be saved" out)" = 2
rm pipe.keeper zero.keeper huge.keeper

# SAVE leaves alone a file that's another name for the one that it replaces.
cp mine.keeper before
ln mine.keeper twin
echo 'save mine anyway' | "$PROGRAM" > out
grep -q '^Saved "mine"' out
cmp twin before
