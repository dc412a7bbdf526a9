# Notes

## Rules that must always hold
These are in the woodworker's words.

1. I can build it in the order of the list: each bar ends on the frame or on earlier bars.
2. There is exactly one more pane than there are bars.
3. Every pane has three to five sides.
4. No joint is sharper than I can cut.
5. No joint crowds another, and every housing has at least half the gap of sound wood on each side.
6. Pieces that I cut and mark as the lists say fit, without gaps or overlaps, and make the lattice in the
   drawing. Each housed end has exactly one housing.
7. I'm warned of all the panes that are larger than I asked for, and of no others. A pane of three to five
   sides is only divided if it's that large. An excess of up to a millionth of the area counts as none.
8. `--longest-first` never changes a seed's lattice, and loses or repeats no bar. Nor does `--housing`,
   with the default gap and sharpest angle and a depth of up to a third of the bar's width.
9. With `--longest-first`, I'm told of every bar that's longer than an earlier one, and of no other.
10. A number means the same bar in both lists and in the drawing.
11. No bar's label can be taken for another's upside down, and no dot touches its own piece's name.

## Other rules
The frame:
- Sizes are from 0.1 mm, which is the list's precision, to 1 km, which keeps rounding far below that.
  The number of bars has no limit.
- A frame's corners may run either way around. F1 starts at the first, and the sides are numbered
  counterclockwise. Three in a line, to within a nanometre, are refused.
- Two corners are the same point only if their numbers are equal, as `0,0` and `0.0,0` are. A repeated
  corner is reported before any other fault in the frame's shape or size.
- The frame's own corners may be sharper than a bar's joints may be.

Dividing it:
- A pane with more than five sides is divided however small it is. If it has seven or more, a cut only has
  to leave fewer sides on each hand. A rounded corner doesn't count as one side, so a frame of over five
  sides is refused if three in a row are too short for a joint.
- A pane counts as having no cut once 2,000 random cuts are all rejected. If no attempt makes every pane
  small enough, the one whose largest pane is smallest is kept.

The lists:
- A bar starts at its lower end, or at its left end if it's level.
- A housing's depth is square to its face. The bar runs on along its own line to that depth, and its end
  stays parallel to the face.
- The list of housings has the frame's sides and then the bars, each by number, and a piece's rows go
  by From. A housing whose angle is listed as 90 has no lean.

The drawing:
- The frame is drawn two and a half bars wide, for show. Only its opening is to scale.
- Housed ends are drawn over their supports and under the labels.
- If a bar's slanted end would cut across its underline, its number, line and dot are drawn smaller,
  until the line is within the bar. A housed end doesn't count as room for it.
- The viewer chooses the font, so a name is taken to be 0.64 of its font size wide for each character.
  A name and its dot shrink just until they're 0.05 of the font size apart, however small that makes them.
