# Reviews

## 2027-01-07, at a77e19f
One small bug was found. No list or drawing was found that would spoil a piece of wood.

### What was tried
- 3,000 random runs, on rectangles, regular shapes and irregular frames of 3 to 12 sides, with varied
  widths, pane sizes, angles, gaps, housings and orders. 230 were refused with exit code 1. In the rest,
  a separate script measured the 98,769 bars in the drawings and compared them with both lists, the
  labels, the warning and the twelve rules in NOTES.md. It found no difference.
- Round, oval, arched and chamfered frames of up to 2,000 sides, thin strips and wedges, and windows of
  up to 31,000 bars. The slowest took 22 s, and was a strip 1 km long.
- Options at and past their limits, misspelled frames, and saving through a link, to a folder, to a
  device and to the list's own file.

### Bugs
1. **A square frame that's exactly the pane size is sometimes divided, or warned of.** This is minor.
   - Input: `square:389 -p 389 -o a.svg`.
   - Right answer: `0 bars and 1 pane`, which is what `389x389 -p 389` gives for the same window.
     README.md and NOTES.md divide a pane only if it has *more* area than a square of that size.
   - What it did: `1 bar and 2 panes, from 450.3 mm of wood`. With `-w 150` added, so that no bar fits,
     it wrongly warns that `1 pane is larger than asked`, and `389x389` doesn't.
   - Of the whole sizes from 20 to 1000, it happens at 389, 778, 779, 799, 819 and 839.

### For the owner to decide
1. **`--longest-first` doesn't always go from longest to shortest, and the output doesn't say when.**
   This is the open question in NOTES.md. In `600x900 -s 36 --longest-first`, bar 28 (252.2) follows its
   support, bar 27 (151.0). So someone who cuts down the list meets a long bar after 27 others, and may
   have no stock left for it. 32 of 100 seeds have a step up for that window, and all do for `1200x2000`.
   Equal bars can change places too, which the ticket rules out and NOTES.md allows: in
   `1200x2000 -s 6`, bars 152 and 161 are both 141.7, and become 132 and 125.
2. **On steep bars, the labels 6 and 9 look alike.** In the drawing for `600x900 -s 35`, one is turned 79
   degrees clockwise and the other 82 counterclockwise, so they're almost the same mark. The lengths in
   the list tell them apart.
3. **The search can miss a design that exists,** as README.md says. `octagon:800 -a 75 -s 2` warns of a
   pane with 1.9 times the area asked for, and `-s 1` has none. A round window 1200 across, with 72 sides
   and `-a 60`, is refused with seeds 1 and 3, but not with 2. Both messages suggest another seed.
4. **`300x400 -o x.txt > x.txt` loses the list, and exits with 0.** The owner has already said that this
   needs no refusal, and running it again gives the same list.
