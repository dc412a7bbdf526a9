#!/bin/sh
# Tests the built program, $PROGRAM. It runs in an empty folder.
set -eu

"$PROGRAM" --help > help
grep -q usage help

# The same options give the same design.
"$PROGRAM" 600x900 -o a.svg > a.txt
"$PROGRAM" 600x900 -o b.svg > b.txt
cmp a.svg b.svg
cmp a.txt b.txt

# A list that can't be written isn't passed off as complete.
if [ -w /dev/full ]; then
  code=0
  "$PROGRAM" 600x900 -o c.svg > /dev/full 2> complaint || code=$?
  test "$code" -eq 3
  grep -q 'the list is incomplete' complaint
fi
