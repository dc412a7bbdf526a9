# Cracked Ice Lattice

Designs a Chinese ice-ray lattice for a convex window frame. It divides the opening again and again,
comparing candidate cuts for balance. It saves a full-size SVG drawing, and prints the bars in their
order of assembly, each with its length, its end angles and its place.

## Running it
    stet release -o out/ice-lattice
    out/ice-lattice 300x400 -o window.svg

The list begins like this, and ends with a key to its columns:

    7 bars and 8 panes, from 1431.1 mm of wood 10 mm wide

    Bar  Length  Starts on     At  Angle  Tip    Ends on     At  Angle  Tip
      1   356.0  F4         300.4     59  right  F2       279.9     59  left
      2   287.0  1 left      70.9     37  left   F3       135.0     68  right

So bar 2 is 287 mm from tip to tip. It starts on the left face of bar 1, 70.9 mm along, and meets it
at 37 degrees with its left edge the longer. It ends on the frame's third side.

Lengths are in millimetres. The frame is its clear opening, given as width by height, as a regular
`triangle`, `square`, `pentagon`, `hexagon` or `octagon` and its height, or as corners with y upward:

    out/ice-lattice octagon:800 -w 8 -p 110 -a 45 --no-labels -o octagon.svg > octagon.txt
    out/ice-lattice "0,0 500,0 500,400 250,600 0,400" -s 2 -o gable.svg > gable.txt

If the last corner is the same point as the first, it's dropped, once. Any other corner that's the same as
its neighbor is refused as repeated.

| Option | Meaning | Default |
|-|-|-|
| `-o`, `--out` | where to save the drawing | required |
| `-w`, `--bar-width` | the width of a bar's front | 10 |
| `-p`, `--pane-size` | a pane is divided if it has more area than a square this wide | 130 |
| `-a`, `--sharpest` | the sharpest joint that you can cut, in degrees | 35 |
| `--gap` | the least clear wood between joints | two bar widths |
| `--housing` | how deep each end is let into its support, from 0.1 to half the bar's width | none: ends are butted |
| `-s`, `--seed` | each seed gives a different design | 1 |
| `--longest-first` | number the bars from longest to shortest, but each after those it ends on | |
| `--no-labels` | leave the numbers and dots out of the drawing | |

A pane of exactly the area that you asked for isn't too large. To allow for rounding, an excess of up to a
millionth of that area counts as none.

If no cut is found for a pane that's too large, it stays whole, and you get the design with a warning.
The exit code is 1 if no way is found to bring every pane down to five sides, 2 for a bad option, and 3
if output can't be written. A design of 30,000 bars takes about a second, and one of 700,000 takes half
a minute and 1.1 GB.

A bar can only end on a side that has room for its width and two gaps, which is 50 mm by default. So
give a curve as sides that are somewhat longer than that.

## The drawing
Each piece has its name in its middle, and a dot near its start. Where a piece is too short to keep the two
apart, both are drawn smaller.

A bar's number is underlined if it's made only of the digits 0, 1, 6, 8 and 9, so that you can tell 6 from 9
however they're turned. The line lies within the bar.

## Housed joints
With `--housing 3`, each end of each bar is let 3 mm into a slot across its support. The lengths then
include both housed ends, the drawing shows each bar as it's cut, and a second list says how to mark
out each piece:

    14 housings, 3 mm deep

    Cut in    From     To  Angle  Leans  Bar
    F1        55.0   65.6     71  start    6
    F1       196.2  206.5     76  end      3

So bar 6 fits between 55.0 and 65.6 mm from the first side's starting corner. That housing's walls are
at 71 degrees to the face, and slope toward the corner as they go in. A bar is measured, on both faces,
from the very tip of its start.

A cut is rejected if it would leave less than half the gap of sound wood beside any housing. With the
default gap and sharpest angle, and a depth of up to a third of the bar's width, that never happens, so
a seed gives the same lattice as without `--housing`. Otherwise it may give another, even if the first
had room, so choose your seed with `--housing` on.

## Longest first
With `--longest-first`, the list goes from the longest bar to the shortest, and is numbered in that
order. It goes by Length as it's listed, and bars of the same length keep their order. The design is
the same, and both lists and the drawing use the new numbers.

The list is still the order of assembly, so **a bar never comes before one that it ends on, even if it's
longer.** Each next bar is the longest that can be fitted by then. In `600x900 -s 3 --longest-first`,
bar 20 has to wait for bar 19:

     19   179.8  4 left     257.2     63  right  1 right   416.3     77  left
     20   204.5  19 right   131.2     59  left   F2        511.7     80  left
     21   178.9  9 left      27.7     49  left   4 right   134.2     76  left

About a third of the seeds for that window have such a step up, and larger windows have more. So that you
can keep stock for them, the list's second line names every bar whose Length is more than that of any one
bar above it. An equal length doesn't count, and if there are no such bars, there's no such line.
`600x900 -s 36 --longest-first` begins:

    33 bars and 34 panes, from 7731.3 mm of wood 10 mm wide
    Longer than an earlier bar: 8, 28

## What's proved, and what's tested
The proofs are about the program's record of a design: each piece's direction, each bar's corners and
supports, and each pane's corners. That the record is true of the wood, so that a bar's corners follow
its direction and touch its supports, is only tested. So are the formulas for measuring it: lengths,
areas, directions, places along a piece, where a bar's end cuts lie, and a housing's walls.

Proved of every design:
- Each bar ends on sides that the frame has, or on earlier bars, and adding a bar never changes an
  earlier one.
- There's exactly one more pane than there are bars.
- Every pane has at least three sides. Dividing one of up to six sides gives two of at most five.
- No joint is sharper than your limit. A frame side's direction is rounded to a hundredth of a degree,
  so a joint on the frame can really be up to 0.005 degrees sharper than that, and than it's listed.
- If the frame's corners are whole degrees, so is every joint.
- Where two bars end on the same piece, on either face, their ends are at least the gap apart along it.
- Along a bar, the cuts at its two ends are at least the gap from each other, and from any bar that
  ends on it.
- Both edges of a bar are at least the gap long. So is every side of a pane, which keeps joints clear
  of corners, unless it's a whole side of the frame.
- Every housing has at least half the gap of sound wood on each side, from its mouth to its floor. That's
  measured along its piece: to another bar's housing on either face, to a frame side's corner, or to where
  the piece enters its own support.
- Each end of each bar has exactly one housing to be listed, and there are no others.
- No cut leaves one pane more than three times the area of the other, except in a pane with more than
  five sides.
- These rules use the sharpest angle, the gap and the housing depth that you gave. The depth is from
  0.1 mm to half the bar's width.
- The lists and the drawing are given the same design and the same numbering. In either order, each bar
  is numbered exactly once, and after the bars that it ends on.
- Given the bars' lengths, the longest-first order always takes the longest bar that can be fitted, or
  the earlier of two equal ones. If no bar is longer than one that it ends on, that's strictly from
  longest to shortest.
- Given those lengths, the bars that are found to be longer than an earlier one are all such bars and no
  others, each once and in the order of the list.
- A run that exits with 0 has no pane that's over a millionth larger than you asked for, unless it gives
  the warning.
- A pane of three to five sides is only divided if it's larger than that, and the warning is only given
  if there are such panes, with their count.

Checked on every run: no finished pane has more than five sides.

Only tested:
- The geometry. Tests measure generated designs from their coordinates, to see that the record is true
  of the wood: ends lie flush, bars have their width and start at their lower ends, bars and panes fill
  the frame without overlap, and angles and gaps are kept. Laying the bars again by plain clipping
  gives the same panes, and shows that each cut was balanced and needed.
- That rectangles and the regular shapes do have corners of whole degrees.
- That a bar cut and placed as the list says lies within 0.2 mm of the design, in windows of ordinary
  size, and that the drawing shows that design, with each name on its own piece.
- That just the numbers that could be misread upside down are underlined, each within its bar.
- That each dot in the drawing is clear of its name and nearer the start, in a font no wider than DejaVu
  Sans, and that labels with room keep their full size. Only the formula for the size that fits is proved.
- That housed ends are as deep as you asked, that the second list's rows are right and in order, and
  that a bar cut as the first list says fills the two housings marked for it, to within 0.25 mm.
- That housings reject only the cuts that leave too little wood, and so leave the lattice alone where
  that's promised above.
- That `--longest-first` chooses that order and gives it the lengths as they're listed, that each row
  and label is printed with its bar's number, that the longer bars are named on the second line, and that
  nothing else in the lists or the drawing changes.
- That the same options give the same design, with or without `--longest-first`, and that another seed
  gives another. It's only proved that your seed is handed to the search.
- Reading the frame, closed or not, which is compared with exact arithmetic, and the words of the warning.
- That a frame of exactly the area that you asked for is measured to within that millionth.
- That the search finds a design, prefers even cuts, and keeps its best attempt. It's random, so it may
  miss a cut that exists, and another seed may do better.
