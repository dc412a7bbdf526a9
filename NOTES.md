# Notes

## Open questions about the spec
None.

## Rules that must always hold
1. I can build it in the order of the list: each bar ends on the frame or on earlier bars.
2. There is exactly one more pane than there are bars.
3. Every pane has three to five sides.
4. No joint is sharper than I can cut.
5. No joint crowds another.
6. Bars that I cut as the list says fit, without gaps or overlaps, and make the lattice in the drawing.
7. No pane is larger than I asked for, unless I'm told so. An excess of up to a millionth of that area
   counts as none.
8. Every housing has at least half the gap of sound wood on each side of it.
9. Each end of each bar has exactly one housing, and pieces cut and marked as the two lists say fit
   together and make the lattice in the drawing.
10. With the default gap and sharpest angle, and a depth of up to a third of the bar's width, the
    lattice is the same as without `--housing`.
11. A seed gives the same lattice with `--longest-first` as without it, with no bar lost or repeated.
12. A number means the same bar in both lists and in the drawing.
13. With `--longest-first`, I'm told of every bar that's longer than an earlier one, and of no other.
14. No bar's label can be taken for another's upside down, and no dot touches its own piece's name.
15. A pane of three to five sides is divided, or warned of, only if it's larger than I asked for.

## Other rules
- No bar can divide a frame of seven sides or more into two panes of three to five, so the first cuts
  only have to leave fewer sides on each hand. Every finished pane has three to five.
- A rounded corner doesn't count as one side. So a frame of over five sides is refused if three sides
  in a row are too short for a joint, as they are in a finely drawn curve.
- A pane size is a length: a pane is divided while it has more area than a square of that side.
- Crowding is less than the gap of clear wood where joints meet the faces. Joints on opposite faces of
  one bar count, and so does the whole slanted line where that bar meets its support at each end.
- A pane that's too large stays whole, with a warning, if 2,000 random cuts are all rejected. Some
  such panes do have a cut.
- A joint on an irregular frame may be 0.005 degrees sharper than the limit, since angles are kept to
  the hundredth that the list prints.
- Sizes are from 0.1 mm, which is the list's precision, to 1 km, which keeps rounding far below that.
  The number of bars has no limit.
- A frame's corners may run either way around. F1 starts at the first, and the sides are numbered
  counterclockwise. Three in a line, to within a nanometre, are refused.
- Two corners are the same point only if their numbers are equal, as `0,0` and `0.0,0` are. A last corner
  that's just near the first is kept. If neighbors are the same, that's reported before any other fault
  in the frame's shape or size.
- The frame's own corners may be sharper, and its sides shorter, than a bar's joints may be.
- A bar starts at its lower end, or at its left end if it's level.
- Both edges of a bar are at least the gap long, and so is the wood between a joint and a corner.
- No cut leaves one pane more than three times the area of the other, except in a pane with more than
  five sides, which is divided however small it is.
- In a rectangle or a regular frame, every joint is a whole number of degrees.
- If no attempt makes every pane small enough, the one whose largest pane is smallest is kept.
- The same options give the same design.
- The frame is drawn two and a half bars wide, for show. Only its opening is to scale.
- Sending the list and the drawing to one file isn't refused.
- A housing is from 0.1 mm to half the bar's width deep, square to its face. The bar runs on along its
  own line to that depth, and its end stays parallel to the face. Length and the total include both
  housed ends. At, Angle and Tip don't depend on the depth.
- Sound wood is measured along the piece, from the whole of a housing, mouth to floor, to the whole of
  any other on either face, to a frame side's corners, and to the whole slanted line where a bar enters
  its own support. A cut that leaves less than half the gap is rejected. Another is drawn in its place,
  so outside rule 10 a seed may give another lattice, even if its lattice without `--housing` had room.
- The list of housings has the frame's sides and then the bars, each by number, and a piece's rows go
  by From. A side is measured from its starting corner, and a bar from the very tip of its start as
  it's cut. A housing whose angle is listed as 90 has no lean.
- The drawing shows each bar as it's cut, with its housed ends over its supports and under the labels.
- With `--longest-first`, each next bar is the longest of those that end only on the frame or on bars
  already listed. That goes by Length as it's listed, housed ends included, and a tie goes to the bar
  that's earlier without the option. A bar that's waiting for a support holds up no bar but those that
  end on it, even one of its own length.
- If a bar's slanted end would cut across its underline, its number, line and dot are drawn smaller,
  until the line is within the bar. That goes by the butted bar, so housings don't change the labels.
- The viewer chooses the font, so a name is taken to be 0.64 of its font size wide for each character, as
  in DejaVu Sans or Verdana. A piece has room if that leaves 0.05 of the font size between name and dot.
  Otherwise both shrink just until it does, however small that makes them.
