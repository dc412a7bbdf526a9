#!/bin/sh
# Designs a window 20 m square, and counts the pieces in the drawing and in the list. Lists it again,
# longest first. Then houses the bars of the longest window, and refuses a large one.
set -eu

count_polygons() { sed -n "/<g id=\"$1\"/,/<\/g>/p" large.svg | grep -c '<polygon'; }

"$PROGRAM" 20000x20000 -o large.svg > large.txt
bars=$(count_polygons bars)
test "$bars" -gt 20000
test "$(count_polygons panes)" -eq $((bars + 1))
test "$(grep -c '^ *[0-9][0-9]*  ' large.txt)" -eq "$bars"

# Many of its bars are longer than a support. The same bars are listed, and none before a support.
lengths() { awk '/^ *[0-9]+  / { print $2 }' "$1" | sort; }
timeout 60 "$PROGRAM" 20000x20000 --longest-first -o large.svg > longest.txt
test "$(lengths longest.txt)" = "$(lengths large.txt)"
awk '/^ *[0-9]+  / {
  ends_on = $3 ~ /^F/ ? $7 : $8
  if ($1 != ++row || $3 + 0 >= row || ends_on + 0 >= row) exit 1
}' longest.txt

# The second line names each bar that's longer than the shortest above it.
test "$(sed -n 2p longest.txt)" = "$(awk '/^ *[0-9]+  / {
  if ($1 == 1 || $2 <= shortest) shortest = $2
  else printf "%s%s", (named++ ? ", " : "Longer than an earlier bar: "), $1
}' longest.txt)"

# Each long side of this strip has thousands of housings, and every cut is checked against them.
timeout 60 "$PROGRAM" 1000000x200 --housing 3 -o large.svg > large.txt
bars=$(count_polygons bars)
test "$bars" -gt 10000
test "$(grep -cE ' (start|end|-) +[0-9]+$' large.txt)" -eq $((2 * bars))

# No bar fits on this rounded corner, and the rest of the window isn't designed to find that out.
rounded="0,0 40000,0 40000,39990 39998,39996 39994,39999 39990,40000 0,40000"
code=0
timeout 20 "$PROGRAM" "$rounded" -o rounded.svg 2> complaint || code=$?
test "$code" -eq 1
grep -q 'three to five sides' complaint
