# Notes

## Open questions about the spec
- **What about a frame with seven sides or more?** A bar adds four sides in all, so no bar can divide
  such a frame into two panes of three to five sides. The spec allows any convex frame, so the first
  cuts only have to leave fewer sides on each hand. Every finished pane has three to five.
- **Should a rounded corner count as one side?** It doesn't. So a frame of over five sides is refused
  if three sides in a row are too short for a joint, as they are in a finely drawn curve.
- **What is a "pane size"?** It's taken as a length: a pane is divided while its opening has more
  area than a square of that side.
- **How near is "crowding"?** It's taken as less than two bar widths of clear wood, unless the user
  gives another gap. Joints on opposite faces of one bar count, since their mortises would meet.
  So does the whole of the slanted cut at each end of that bar.
- **What if a pane is too large, and every cut is rejected?** It stays whole, and the user is told.
  The search tries 2,000 random cuts, so some such panes do have a cut. A full search would be slower.
- **May a joint on an irregular frame be 0.005 degrees sharper than the limit?** It may, since angles
  are kept to the hundredth that the list prints. Otherwise a tilted frame could lose the joints that
  are just at the limit, and with a limit of 90 degrees that's all of them.

## Rules that must always hold
1. I can build it in the order of the list: each bar ends on the frame or on earlier bars.
2. There is exactly one more pane than there are bars.
3. Every pane has three to five sides.
4. No joint is sharper than I can cut.
5. No joint crowds another.
6. Bars that I cut as the list says fit, without gaps or overlaps, and make the lattice in the drawing.
7. No pane is larger than I asked for, unless I'm told so.

## Other rules
- Sizes are from 0.1 mm, which is the list's precision, to 1 km, which keeps rounding far below that.
  The number of bars has no limit.
- A frame's corners may run either way around. F1 starts at the first, and the sides are numbered
  counterclockwise. A repeated corner, or three in a line to within a nanometre, is refused.
- The frame's own corners may be sharper, and its sides shorter, than a bar's joints may be.
- A bar starts at its lower end, or at its left end if it's level.
- Both edges of a bar are at least the gap long, and so is the wood between a joint and a corner.
- No cut leaves one pane more than three times the area of the other, except in a pane with more than
  five sides, which is divided however small it is.
- In a rectangle or a regular frame, every joint is a whole number of degrees.
- If no attempt makes every pane small enough, the one whose largest pane is smallest is kept.
- The same options give the same design.
- The frame is drawn two and a half bars wide, for show. Only its opening is to scale.
