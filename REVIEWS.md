# Reviews

## 2027-01-09, at 5d310fd
No bug found.

### What I tried
- The sheets of 5,760 random designs, most with Keep base on and about half with a pump, against separate
  arithmetic for the capacity, weight, fill line, walls, scaled base and warnings. I didn't work the
  tipping angles out again.
- The sheets of 1,538 designs at the limits, with floors around one wall from the table and from the top.
  None panicked, and the slowest took 4 s.
- 288 runs of random keys on terminals from 10 by 3 to 200 by 50, each ending with f, s and p. None
  panicked, and each saved file printed the same sheet.
- The screen with Keep base and the pump, at 80 by 24 and smaller, resized, and with 21 sizes.
- Files that are cut short, empty, doubled or mistyped, a link, a dangling link, a missing folder, and
  two terminals on one file.

### For the owner to decide
Each of these follows NOTES.md or README.md, but could cost a designer something. Points are (distance from
the axis, height) in mm, and settings are a new design's unless given.

1. **An excess can be avoidable, though the notice says "The smallest fit".** Take an oval with outer points
   (15, 0) and (15, 80), inner points (10, 10) and (10, 77), a 5 ml label and Keep base on. f says "0.98 ml
   over", and leaves 27.4% of empty space. With the ceiling drawn at 40 mm, f fits it on the same base.
   Should a fit lower the ceiling when it can't raise the floor, or should the notice suggest that?
2. **A long pump can give several sizes one body, with no warning.** On a new design with Keep base on and a
   55 mm pump, the 5, 15 and 30 ml sizes are all 45.74 mm wide and 64.79 mm tall. The 5 ml has 165.3 g of
   glass, and the 50 ml has 131.9 g. Should a size say that it grew for the pump?
3. **"The base is kept." is also said of a base that f has thickened.** Take outer points (9, 0) and (9, 80),
   inner points (6.5, 1) and (6.5, 77), a 15 ml label and Keep base on. f takes the base from 1.00 to
   2.00 mm, and its notice ends that way. Should it say that the base was thickened?
4. **A small shortfall can be avoidable.** Take outer points (25, 0) and (25, 60), inner points (22, 10) and
   (22, 57), a 30 mm neck, a 75 ml label and Keep base on. f says "0.53 ml short". A cavity drawn into the
   neck's root, through (23, 10), (23, 57.99), (12.9, 58) and (12.9, 59.99), holds enough with good walls.
5. **Work can be lost with no question.** Ctrl-C drops unsaved changes. q doesn't ask if the file was
   deleted or overwritten after my last save. And two terminals that were sent s together both said
   "Saved.", 28 times out of 28, though none of 8 pairs did when they were 20 ms apart.

## 2027-01-09, at 7109c40
No bug found. I looked where the review above didn't, and its five points are still open.

### What I tried
- Both tipping angles of 10,165 drawn and derived bottles, in each cross section, with heels, caps and pumps,
  against a separate program that treats the liquid as a cloud of points. All agreed, to 0.2° filled and
  0.1° empty. For 23 of them I first had to lean the bottle in finer steps.
- The sheets of 1,880 random designs with Keep base off, against a build from before that setting (042eda8).
  Each was the same byte for byte, whether or not its file named the setting.
- The derived size of 2,783 random designs. Of the 718 whose body had grown, none would have held its label,
  headspace and pump if it were 1% smaller.
- Random keys on 466 random designs. Undoing them all gave back the design that was opened, and redoing them
  gave back the last one. After one f, ten more moved neither end of the cavity by over 0.02 mm, nor its side
  by over 0.3 mm. 150 rounds of c and f added no points.
- Keys typed after leaving, pasted text, keys with modifiers, Ctrl-Z, a failed save on the way out, a full
  disk for the sheet, odd file names, and a design from a pipe. With 14 sizes and 41 outer points, a change
  on the range's screen takes about 0.4 s.

### For the owner to decide
1. **p and then d prints the changes that it offers to discard.** Save a new design, and press Right five
   times, p, and d for "discard them". The sheet gives the 50 ml a foot 48.00 mm wide, and doesn't say that
   it's unsaved. The file, and `--print`, still have 38.00 mm. A test asks for this, but a sheet can go to a
   glassmaker with no design behind it. Should the question say "print without saving"?
2. **A field that the program doesn't know is ignored, and a save drops it.** Add `"keep_base": true` by hand
   to a new design's file, in place of `"keeps_base"`. It opens with Keep base off and no notice, so c and f
   take the base from 10.00 to 2.00 mm. A `"note"` of your own is gone after s. Should such a file be refused?

### Blemishes
- The help's line for z ends "50 ml or…", even on a terminal that's 200 columns wide.
- At 80 columns with no pump, the range's table shows the design's own 1000.5 ml as "* 1000…".
- If a folder has taken the file's place, s rightly saves nothing, but calls it "a pipe, a socket or a device".

## The owner's answers
The first review's points 1 and 3, the part of its point 5 about q, and both of the second's points have been
mended, and NOTES.md has the rules. The owner accepts the other points as they are: sizes that share a body for
a long pump, the unused room in the neck's root, Ctrl-C, and two saves in the same instant.
