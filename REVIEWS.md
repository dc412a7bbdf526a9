# Reviews

## 2027-01-07, at a77e19f
One small bug was found. No list or drawing was found that would spoil a piece of wood.

### What was tried
- 3,000 random runs, on rectangles, regular shapes and irregular frames of 3 to 12 sides, with varied
  widths, pane sizes, angles, gaps, housings and orders. 230 were refused with exit code 1. In the rest,
  a separate script measured the 98,769 bars in the drawings and compared them with both lists, the
  labels, the warning and the twelve rules in NOTES.md. It found no difference.
- Round, oval, arched and chamfered frames of up to 2,000 sides, thin strips and wedges, and windows of
  up to 31,000 bars. The slowest took 22 s, and was a strip 1 km long.
- Options at and past their limits, misspelled frames, and saving through a link, to a folder, to a
  device and to the list's own file.

### Bugs
1. **A square frame that's exactly the pane size is sometimes divided, or warned of.** This is minor.
   - Input: `square:389 -p 389 -o a.svg`.
   - Right answer: `0 bars and 1 pane`, which is what `389x389 -p 389` gives for the same window.
     README.md and NOTES.md divide a pane only if it has *more* area than a square of that size.
   - What it did: `1 bar and 2 panes, from 450.3 mm of wood`. With `-w 150` added, so that no bar fits,
     it wrongly warns that `1 pane is larger than asked`, and `389x389` doesn't.
   - Of the whole sizes from 20 to 1000, it happens at 389, 778, 779, 799, 819 and 839.

### For the owner to decide
1. **`--longest-first` doesn't always go from longest to shortest, and the output doesn't say when.**
   This is the open question in NOTES.md. In `600x900 -s 36 --longest-first`, bar 28 (252.2) follows its
   support, bar 27 (151.0). So someone who cuts down the list meets a long bar after 27 others, and may
   have no stock left for it. 32 of 100 seeds have a step up for that window, and all do for `1200x2000`.
   Equal bars can change places too, which the ticket rules out and NOTES.md allows: in
   `1200x2000 -s 6`, bars 152 and 161 are both 141.7, and become 132 and 125.
2. **On steep bars, the labels 6 and 9 look alike.** In the drawing for `600x900 -s 35`, one is turned 79
   degrees clockwise and the other 82 counterclockwise, so they're almost the same mark. The lengths in
   the list tell them apart.
3. **The search can miss a design that exists,** as README.md says. `octagon:800 -a 75 -s 2` warns of a
   pane with 1.9 times the area asked for, and `-s 1` has none. A round window 1200 across, with 72 sides
   and `-a 60`, is refused with seeds 1 and 3, but not with 2. Both messages suggest another seed.
4. **`300x400 -o x.txt > x.txt` loses the list, and exits with 0.** The owner has already said that this
   needs no refusal, and running it again gives the same list.

## 2027-01-07, second review, at f0924d9
No new bug was found. The code is as it was in the review above, so `square:389 -p 389` still gets a bar.

### What was tried
- **Building from the list.** A separate script laid the bars of 1,300 designs by the printed rows, each
  on the pieces as it had already laid them, so that rounding could add up. The far end of a bar missed
  its support or its mark by at most 0.23 mm, or by 0.34 mm in an irregular frame over 2 m high.
- **Refusals,** which the first review didn't check. Of 1,500 random six-sided frames, 33 were refused
  with exit code 1, and a search over a fine grid of cuts found none for any of them. That search did
  find a cut in all 196 accepted frames that it was tried on. Round frames of 7 to 48 sides got a design
  with each of 20 seeds when their sides were 52 to 70 mm. At 50.5 mm, those of 12 sides or more never did.
- **Rule 10 at its edge.** In 563 irregular designs, a housing of exactly a third of the bar's width
  left the panes and the warning as they were.
- **Extremes.** 1,500 runs with tilted, needle-thin and far-off frames, from under 1 mm to hundreds of
  metres, with joints down to 0.01 degrees and gaps down to 0.1 mm, gave no panic, and no negative or
  non-finite number in a list. A design of 620,000 bars, housed and longest first, took 29 s.
- **Saving.** A refused design, or a save that's cut short, leaves the earlier drawing whole. Six runs
  saving to one file at once leave one whole drawing. Named pipes, dangling links, odd file names and a
  closed standard output all behaved.
- **Input and looks.** Negative corners, decimal commas, units and other ways to write a frame are read
  rightly or refused. Drawings of chamfered, crowded, pointed and tiny frames were viewed in a browser.

### For the owner to decide
1. **The warning about large panes isn't kept with the design.** After
   `600x900 -p 80 -o a.svg > a.txt`, neither file says that 7 panes are larger than asked, and the exit
   code is 0. Only the terminal is told, and not which panes they are. Its advice may not help either:
   that window warned with each of 20 seeds, at each of seven values of `--sharpest` from 10 to 90.
2. **On a very short frame side, the dot is drawn over the name.** In the drawing for
   `"0,0 600,0 600,890 590,900 10,900 0,890"`, it covers part of the digit in F3 and in F5. No bar ends
   on those sides, and their neighbors' names are clear.
3. **A list of corners that ends by repeating the first gets a puzzling refusal.**
   `"0,0 600,0 600,900 0,900 0,0"` is refused, as NOTES.md says, but with "the frame's sides have to be
   from 0.1 to 1000000 mm", which doesn't point to the repeated corner.
