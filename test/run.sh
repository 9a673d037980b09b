#!/bin/sh
# Plays the built program, $PROGRAM, through a pipe. It runs in an empty folder.
set -e
walkthrough="$(dirname "$0")/walkthrough.txt"

"$PROGRAM" < "$walkthrough" > out
grep -q '^THE END$' out

# A line of ten megabytes is just another line that the game doesn't understand.
{ head -c 10000000 /dev/zero | tr '\0' 'z'; printf '\ndown\n'; } | "$PROGRAM" > out
grep -q 'Try HELP' out
grep -q '^The Bench' out

# So is a command that goes on for as long, in the words that are read most closely.
long() { printf '%s ' "$1"; yes "$2" | head -c 10000000 | tr '\n' ' '; echo; }
{ long wait 'at the pump'; long hold 'noon -5'; long aim 'behind the sill'; long take berta; } |
  "$PROGRAM" > out
grep -q "^You aren't there" out
grep -q '^You can wait from' out
grep -q 'only snow' out
grep -q "^You haven't left" out

# A word that the game doesn't know is found at the end of such a line.
{ printf 'aim '; yes 'at the pump' | head -n 830000 | tr '\n' ' '; echo xyzzy; } | "$PROGRAM" > out
grep -q 'the word "xyzzy"' out

# The village is still there after three years of mornings.
yes sleep | head -n 1000 | "$PROGRAM" > out
grep -q '8:30 on day 1001' out
