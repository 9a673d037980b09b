#!/bin/sh
# Plays the example in README.md through the built program, $PROGRAM. It runs in an empty folder.
set -e
sed -n '/^```$/,/^```$/p' "$(dirname "$0")/../README.md" | grep -v '^```$' > example
test -s example

{ "$PROGRAM" < /dev/null; grep -v '^> ' example; echo; } > expected
sed -n 's/^> //p' example | "$PROGRAM" > printed
diff expected printed
