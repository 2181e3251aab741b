# Notes

## Rules that must always hold
1. Fitting the cavity never changes the outside of my bottle, and making room for a pump never changes my
   neck. Every size in the range has exactly that neck.
2. After f no wall is under my minimum, whether the cavity was fitted or left, and making room for a pump
   never leaves one under it. A wall is measured straight through the glass in any direction, which
   includes the base, a sloping shoulder and the narrow side of an oval.
3. After f, either the label and its headspace fit, with the pump in place if it's on, or I'm told exactly
   what's missing. If my walls were thick enough, no more is missing than before.
4. With Keep base on, f never makes my base thinner. It only says that the base is kept when it's exactly
   as it was.
5. The fill line is where the label's volume really comes to, with the pump in place if it's on.
6. No key gives me a bottle that couldn't exist, such as one whose cavity breaks through the glass. With
   the pump on, it goes into my bottle after every key, and into every size in the range.
7. Choosing a cross section never moves a point of either outline.
8. A save never replaces contents that the program hasn't read or written, unless I press o. Unless I
   answer d, q and p only leave when the file holds my design, or it's a new one that I've neither changed
   nor saved.
9. A sheet either gives the saved design or says that it doesn't.

## Other rules

### The bottle
- Points are joined by straight lines, and each is higher than the one before. The base and the top are
  flat. The cavity has the body's cross section, and the neck and its bore are always round.
- The body is nowhere narrower than the neck. Flattening an oval or widening the neck widens the points
  that would be, and says so.
- Choosing a cross section passes over an oval that's too narrow in either direction, as one change to
  undo, and names the least whole percentage of depth that would do. The notice only blames the pump if
  that or its tube needs more depth than the neck does.
- A wall can be drawn under the minimum, and is then shown in red. The glass between the cavity and the
  lip is a wall too, and so is the neck. A fit can't change the neck, so a minimum that's thicker than the
  neck's wall is refused.
- Lengths are in steps of 0.01 mm. A point is at most 500 mm from the table and from the axis, which keeps
  a fit quick. A label is 1 to 5000 ml, the minimum wall 0.5 to 10 mm, the headspace 0 to 100%, an oval's
  depth 20 to 100% of its width, the bore at least 2 mm and the cavity at least 1 mm wide. A pump is 2 to
  50 mm wide and 1 to 200 mm long, a tube at least 0.5 mm wide, and a cap 0 to 500 g and 0 to 200 mm tall.

### The pump and the cap
- The pump and its tube are solid round rods on the axis. The pump hangs its length below the lip, and the
  tube goes on to 1 mm above the cavity's floor, so it may be 0 long.
- A pump goes in if the bore is at least 0.5 mm wider, it ends at least 1 mm above the floor and the
  minimum wall plus 1 mm above the table, and neither rod touches the glass. While it's on, an edit that
  breaks this is refused with the reason, and so is switching on one that doesn't go in.
- Left and right both switch the pump, and its sizes are kept while it's off. Even then the tube is never
  wider than the pump, so narrowing the pump past it is refused.
- The cap's weight includes the pump's, whether that's on or off. It acts on the axis, half the cap's
  height above the lip, in both tipping angles. The cap never touches the table, and adds nothing to the
  glass's weight or height.
- The sheet's heading gives the pump when it's on, and the cap when it has weight.

### The figures
- The capacity is the open bottle's, to the lip, and includes the bore. The fill line, the empty space, a
  spill and all that's needed, missing or over count the rods while the pump is on.
- Capacities and walls are shown rounded down. A shortfall, an excess, what the pump takes and what's
  needed with the pump are rounded up.
- The headspace and the empty space are percentages of the label's volume.
- Glass weighs 2.5 g/ml, and perfume 0.85 g/ml.
- The tipping angle is the slow lean, in the easiest direction, from which the bottle no longer comes back
  upright. With liquid in an oval or a square, that can be on any heading. The liquid stays level, and a
  heel that reaches the table becomes the pivot. "Filled" means the label's volume, or what stays in if
  that spills. Leaning liquid ignores the rods' shape.

### Fitting
- A fit widens or narrows the cavity in proportion, and adds points where it has to follow the minimum
  wall or a rod. It stays about 0.1 mm clear of a rod, and as wide as the tube right down to the floor.
- It lowers the floor and raises the ceiling only when it can't widen. If it still falls short it leaves
  the largest cavity, and can be undone. But a drawn cavity that holds more than that around the rods,
  with no wall under the minimum, is left as it is.
- It doesn't narrow a point below the bore, and raises the floor instead, and then the ceiling. It stops
  1 mm below the pump, or where the bore alone ends one minimum wall below the top, and it never lowers
  the ceiling instead.
- If the bottle then holds too much, f says by how much, and so does a warning on a derived size. With the
  pump or Keep base on, the excess is that of "The narrowest fit", and a size is "at its narrowest". For
  an oval or a square, f follows that sentence with "A lower ceiling may hold less."
- A fit doesn't hollow the neck's root, and keeps the whole ceiling a minimum wall below the body's top.
  So a cavity that's drawn up into that root can hold more than a fit's largest, by about 0.1 ml under the
  first design's neck and 0.85 ml under a 30 mm neck with an 8 mm bore. I accept that.

### Keep base
- The base is the glass between the table and the cavity's floor. Keep base is the last setting, starts
  off, and is switched by both left and right. While it's on, the measurements and each size's figures on
  the sheet end with "Base".
- While it's on, the narrowest and the largest cavity are those on the drawn floor, and a notice of a
  shortfall or an excess ends "The base is kept." But a base that's under the minimum wall is thickened to
  just that, and any notice then ends "The base is thickened to 2.00 mm.", with the new figure. That
  doesn't make a good fit a warning. A floor that's within one minimum wall of the body's top leaves
  nothing to hollow, so it gets the bore alone, which ends on a cavity 0.01 mm tall at that floor.

### The range
- A derived size is the body scaled by the cube root of the labels' ratio, with its cavity fitted. If the
  minimum wall leaves too little room, the body is made just large enough. The design's own size is shown
  as drawn, with a warning if it's short or too thin, so the next size down can be the larger bottle.
- Every size has the same pump and cap, unscaled, and its own tube length. A scaled cavity is widened or
  its floor lowered as far as the rods need. The body only grows for the pump's length if a floor at the
  minimum wall is still too high, and then it grows in proportion.
- With Keep base on, a size's base is the drawn one, scaled as its body is, or the minimum wall if that's
  more. It's lowered neither for the label nor for the pump. The body is made just large enough for both
  instead, in proportion, and the base grows with it.
- So a long pump can give several sizes the same body, and no warning says that they grew for it. I accept
  that.

### The file
- The file is JSON, with lengths in hundredths of a millimetre, volumes in microlitres and weights in
  milligrams. One that gives no pump, cap or Keep base opens with a new design's: a pump that's off, 6 mm
  wide and 20 mm long, a 1.5 mm tube, a cap that's 20 mm tall and weighs nothing, and Keep base off.
- A file is refused and left alone if it isn't a possible design, if its pump is on and doesn't go in, or
  if it has a field that the program doesn't know, at any depth. The message gives the reason, or names
  that field.
- A design is only saved on request. The file has changed if it holds other bytes than the program last
  read or wrote, or if one has appeared, design or not. What s, q and p do depends on that:

  | The file | s | q and p, with no unsaved changes |
  |-|-|-|
  | is as it was | saves | leave |
  | has changed | asks whether to overwrite | ask whether to save |
  | has gone | writes it again | ask whether to save |
  | can't be read | saves nothing, even after o, and says why | ask whether to save |

  A new design that's never been saved, and is as it started, leaves unasked whatever has appeared.
- The question on leaving offers s, and d as "print without saving" after p or "discard them" after q. At
  the question on overwriting, o saves, and then leaves if q or p had asked to. Any other key closes that
  one, and the program stays open.
- A sheet's second line is "WARNING: This design isn't saved." just when the file, as the sheet is printed,
  wouldn't open as that design. So a new design with no file has it, `--print` never does, and nor does a
  design whose file was only laid out differently from elsewhere.
- Ctrl-C and a closed terminal leave at once without saving, and Ctrl-C exits with 130. I accept that.
