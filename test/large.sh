#!/bin/sh
# Designs a window 20 m square, and counts the pieces in the drawing and in the list.
set -eu

count_polygons() { sed -n "/<g id=\"$1\"/,/<\/g>/p" large.svg | grep -c '<polygon'; }

"$PROGRAM" 20000x20000 -o large.svg > large.txt
bars=$(count_polygons bars)
test "$bars" -gt 20000
test "$(count_polygons panes)" -eq $((bars + 1))
test "$(grep -c '^ *[0-9][0-9]*  ' large.txt)" -eq "$bars"
