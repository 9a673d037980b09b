#!/bin/sh
# Plays the built program, $PROGRAM, through a pipe. It runs in an empty folder.
set -e

printf 'down\nquit\n' | "$PROGRAM" > out
grep -q '^The Bench' out

# A line of ten megabytes is just another line that the game doesn't understand.
{ head -c 10000000 /dev/zero | tr '\0' 'z'; printf '\ndown\n'; } | "$PROGRAM" > out
grep -q 'Try HELP' out
grep -q '^The Bench' out
