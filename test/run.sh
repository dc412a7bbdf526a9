#!/bin/sh
# Tests the built program, $PROGRAM. It runs in an empty folder.
set -eu

"$PROGRAM" --help > help
grep -q usage help

# The same options give the same design.
"$PROGRAM" 600x900 -o a.svg > a.txt
"$PROGRAM" 600x900 -o b.svg > b.txt
cmp a.svg b.svg
cmp a.txt b.txt
