# Notes

## Open questions about the spec
- **What about a frame with seven sides or more?** A bar adds four sides in all, so no bar can divide
  such a frame into two panes of three to five sides. The spec allows any convex frame, so the first
  cuts only have to leave fewer sides on each hand. Every finished pane has three to five.
- **What is a "pane size"?** It's taken as a length: a pane is divided while its opening has more
  area than a square of that side.
- **How near is "crowding"?** It's taken as less than two bar widths of clear wood, unless the user
  gives another gap. Joints on opposite faces of one bar count, since their mortises would meet.
- **What if a pane is too large, and every cut is rejected?** It stays whole, and the user is told.

## Rules that must always hold
1. I can build it in the order of the list: each bar ends on the frame or on earlier bars.
2. There is exactly one more pane than there are bars.
3. Every pane has three to five sides.
4. No joint is sharper than I can cut.
5. No joint crowds another.
6. Bars that I cut as the list says fit, without gaps or overlaps, and make the lattice in the drawing.
7. No pane is larger than I asked for, unless I'm told so.
