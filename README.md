# Cracked Ice Lattice

This program designs ice-ray lattices for a woodworker to build. An ice-ray lattice is a Chinese window
screen whose straight wooden bars divide the opening into irregular panes, so that it looks like cracked ice.

You give it a convex frame, a bar width, a pane size and the sharpest joint that you can cut. It lays a bar
across the opening, and then across each pane that's still too large, comparing candidate cuts for balance.
It saves a full-size SVG drawing, and prints the bars in their order of assembly, each with its length, its
end angles and its place.

## Your first lattice
You need the Stet toolchain. In this folder, the first command builds the program, and the second designs a
window whose opening is 300 mm wide and 400 mm high:

    stet release -o out/ice-lattice
    out/ice-lattice 300x400 -o window.svg

That saves the drawing as window.svg, which a browser can open, and prints this list:

    7 bars and 8 panes, from 1431.1 mm of wood 10 mm wide

    Bar  Length  Starts on     At  Angle  Tip    Ends on     At  Angle  Tip
      1   356.0  F4         300.4     59  right  F2       279.9     59  left
      2   287.0  1 left      70.9     37  left   F3       135.0     68  right
      3   195.3  F1         201.3     76  right  1 right  180.6     73  right
      4   117.4  2 left     159.2     79  right  F4        92.7     79  right
      5   144.3  1 left     299.4     73  right  2 right  224.1     70  right
      6   181.1  F1          60.3     71  left   1 right  136.2     40  right
      7   150.1  F2         101.1     67  left   3 right  162.3     53  right

    Fit the bars in this order. Lengths are in mm, and angles in degrees.
    F1, F2 and so on are the frame's sides. In the drawing, a dot marks the start of each
    side and each bar. Left and right are as you look from a bar's start to its end.
    Length  from tip to tip, with nothing added for tenons
    At      along the face that the bar meets, from that face's start to the joint's middle
    Angle   between the bar and that face, so 90 is a square cut
    Tip     the edge of the bar that's longer at this end

So bar 2 is 287 mm from tip to tip. It starts on the left face of bar 1, 70.9 mm along, and meets it
at 37 degrees with its left edge the longer. It ends on the frame's third side.

The rest of this page uses these words:
- A *piece* is a bar or a side of the frame.
- A bar's *supports* are the two pieces that it ends on. Those of bar 2 are bar 1 and F3.
- A *joint* is where a bar meets a support.
- An end is *butted* if it's cut to lie flat against its support, as these are.
- An end is *housed* if it's let into a shallow slot across its support. That slot is a *housing*.

## The frame and the options
Lengths are in millimetres. The frame is its clear opening, given as width by height, as a regular
`triangle`, `square`, `pentagon`, `hexagon` or `octagon` and its height, or as corners with y upward:

    out/ice-lattice octagon:800 -w 8 -p 110 -a 45 --no-labels -o octagon.svg > octagon.txt
    out/ice-lattice "0,0 500,0 500,400 250,600 0,400" -s 2 -o gable.svg > gable.txt

If the last corner is the same point as the first, it's dropped, once. Any other corner that's the same as
its neighbor is refused as repeated.

| Option | Meaning | Default |
|-|-|-|
| `-o`, `--out` | where to save the drawing | required |
| `-w`, `--bar-width` | the width of a bar's front | 10 |
| `-p`, `--pane-size` | a pane is divided if it has more area than a square this wide | 130 |
| `-a`, `--sharpest` | the sharpest joint that you can cut, in degrees | 35 |
| `--gap` | the least clear wood between joints | two bar widths |
| `--housing` | how deep each end is let into its support, from 0.1 to half the bar's width | none: ends are butted |
| `-s`, `--seed` | a number that picks the design, so try others until you like one | 1 |
| `--longest-first` | number the bars from longest to shortest, but each after its supports | |
| `--no-labels` | leave the numbers and dots out of the drawing | |

A pane of exactly the area that you asked for isn't too large. To allow for rounding, an excess of up to a
millionth of that area counts as none. If no cut is found for a pane that's too large, it stays whole, and
you get the design with a warning on standard error.

A bar can only end on a side that has room for its width and two gaps, which is 50 mm by default. So
give a curve as sides that are somewhat longer than that.

The exit code is 1 if no way is found to bring every pane down to five sides, 2 for a bad frame or option,
and 3 if output can't be written. Send the list and the drawing to different files, or you lose the list.
A design of 30,000 bars takes about a second, and one of 700,000 takes half a minute and 1.1 GB.

## The drawing
Each piece has its name in its middle, and a dot near its start. Where a piece is too short to keep the two
apart, both are drawn smaller.

A bar's number is underlined if it's made only of the digits 0, 1, 6, 8 and 9, so that you can tell 6 from 9
however they're turned. The line lies within the bar.

## Housed joints
With `--housing 3`, each end of each bar is let 3 mm into its support. The lengths and their total then
include the housed ends, the drawing shows each bar as it's cut, and a second list says how to mark out each
piece. For `300x400 --housing 3`, that list begins:

    14 housings, 3 mm deep

    Cut in    From     To  Angle  Leans  Bar
    F1        55.0   65.6     71  start    6
    F1       196.2  206.5     76  end      3

So bar 6 fits between 55.0 and 65.6 mm from the first side's starting corner. That housing's walls are
at 71 degrees to the face, and slope toward the corner as they go in. A bar is measured, on both faces,
from the very tip of its start.

A cut is rejected if it would leave less than half the gap of sound, uncut wood beside any housing. With
the default gap and sharpest angle, and a depth of up to a third of the bar's width, that never happens, so
a seed gives the same lattice as without `--housing`. Otherwise it may give another, even if the first
had room, so choose your seed with `--housing` on.

## Longest first
With `--longest-first`, the list goes from the longest bar to the shortest, and is numbered in that
order. The design is the same, and both lists and the drawing use the new numbers.

The list is still the order of assembly, so **a bar never comes before one of its supports, even if it's
longer.** Each next bar is the longest that can be fitted by then. That goes by Length as it's listed, and a
tie goes to the bar that's earlier without the option. In `600x900 -s 3 --longest-first`, bar 20 has to
wait for bar 19:

     19   179.8  4 left     257.2     63  right  1 right   416.3     77  left
     20   204.5  19 right   131.2     59  left   F2        511.7     80  left
     21   178.9  9 left      27.7     49  left   4 right   134.2     76  left

About a third of the seeds for that window have such a step up, and larger windows have more. So that you
can keep stock for them, the list's second line names every bar whose Length is more than that of any one
bar above it. An equal length doesn't count, and if there are no such bars, there's no such line.
`600x900 -s 36 --longest-first` begins:

    33 bars and 34 panes, from 7731.3 mm of wood 10 mm wide
    Longer than an earlier bar: 8, 28

## What's proved, and what's only tested
Stet's compiler proves some rules for every input. Others are only tested, on chosen and generated designs.

The proofs are about the program's record of a design: each piece's direction, each bar's corners and
supports, and each pane's corners. It's only tested that the record is true of the wood, so that a bar's
corners follow its direction and touch its supports. The formulas that measure lengths, areas, directions,
places along a piece, a bar's end cuts and a housing's walls are only tested too.

### You can assemble it in the order of the list
It's proved that each bar ends on the frame or on earlier bars, and that adding a bar never changes an
earlier one. In either order, each bar is proved to be numbered exactly once, and after its supports.

It's only tested that each row is printed with its bar's number.

### You can cut every joint
These rules are proved, for the sharpest angle and the gap that you gave:
- No joint is sharper than your limit. A frame side's direction is rounded to a hundredth of a degree,
  so a joint on the frame can really be up to 0.005 degrees sharper than that, and than it's listed.
- If the frame's corners are whole degrees, so is every joint.
- Where two bars end on the same piece, on either face, their ends are at least the gap apart along it.
- Along a bar, the whole slanted lines where it meets its two supports are at least the gap from each
  other, and from any bar that ends on it.
- Both edges of a bar are at least the gap long. So is every side of a pane, unless it's a whole side of
  the frame, and that keeps joints clear of corners.

It's only tested that rectangles and the regular shapes do have corners of whole degrees.

### The pieces fit together
This is only tested. Tests measure designs from their coordinates, and find that ends lie flush, that bars
have their width, that angles and gaps are kept, and that bars and panes fill the frame without overlap.
In windows of ordinary size, a bar that's cut and placed as the list says lies within 0.2 mm of the design.
Reading your frame is only tested too, against exact arithmetic.

### Housings leave enough wood
These rules are proved:
- The design uses the depth that you gave, which is from 0.1 mm to half the bar's width.
- Every housing has at least half the gap of sound wood on each side, from its mouth to its floor. That's
  measured along its piece: to another bar's housing on either face, to a frame side's corner, or to the
  whole slanted line where the piece enters its own support.
- Each end of each bar has exactly one housing to be listed, and there are no others.

It's only tested that housed ends are as deep as you asked, that the second list's rows are right and in
order, and that a bar fills the two housings marked for it to within 0.25 mm. It's also only tested that
housings reject no cut that leaves enough wood, and so leave the lattice alone where that's promised above.

### The panes are balanced, and of the size that you asked for
These rules are proved, where "too large" allows for the millionth above:
- There's exactly one more pane than there are bars.
- Every pane has at least three sides. Dividing one of up to six sides gives two of at most five.
- A pane of three to five sides is only divided if it's too large, and neither of its parts has more than
  three times the area of the other.
- A run that exits with 0 has no pane that's too large, unless it gives the warning. The warning is only
  given if there are such panes, and with their count.

It's checked on every run that no finished pane has more than five sides.

The words of the warning are only tested, as is that a frame of exactly the area that you asked for is
measured to within the millionth. It's also only tested that the search finds a design, prefers even cuts
and keeps its best attempt. The search is random, so it may miss a cut, and another seed may do better.

### The drawing matches the lists
It's proved that the lists and the drawing are given the same design and the same numbering. The formula
for the font size that keeps a dot clear of its name is proved too.

What's drawn is only tested. Tests find that the drawing shows the design, with each name on its own piece,
and that just the numbers that could be misread are underlined, each within its bar. They find that each dot
is nearer its piece's start, and clear of its name in a font no wider than DejaVu Sans, and that labels with
room keep their full size.

### You can cut the longest bars first
Given the bars' lengths, these rules are proved of the longest-first order:
- It always takes the longest bar that can be fitted, or the earlier of two equal ones. If no bar is longer
  than one of its supports, the whole list goes from longest to shortest.
- The bars that it finds to be longer than an earlier one are all such bars and no others, each once and in
  the order of the list.

It's only tested that `--longest-first` chooses that order and goes by the lengths as they're printed, that
the second line names those bars, and that nothing else in the lists or the drawing changes.

### You can get the same design again
It's proved that your seed is handed to the search. It's only tested that the same options give the same
design, with or without `--longest-first`, and that another seed gives another.

## Working on the code
SPEC.md is the owner's brief, and NOTES.md has the rules to keep. A change has to pass
`stet prove --thorough` and then `stet test --thorough --scripts`.

| Modules in src/ | What they do |
|-|-|
| main | reads the options, and saves and prints the results |
| geometry, frame, pane, housing | describe the shapes, and divide one pane |
| lattice, occupancy | add a bar, or refuse one that breaks a rule |
| cracking | searches for good cuts |
| measuring, numbering | measure the pieces, and order and name them |
| cut_list, housing_list | write the two lists |
| drawing, labeling, layout | write the SVG |

A module's tests are in the .tests file beside it, and cut_list.tests covers measuring and both lists. Tests
read the output back with list_reader.tests and drawing_reader.tests. The whole outputs that main.tests
expects are in src/expected/, and the scripts in test/ run the built program.
