# Notes

## Open questions
None.

## Rules that must always hold
1. Fitting the cavity never changes the outside of my bottle.
2. After f no wall is under my minimum, whether the cavity was fitted or left. It's measured straight
   through the glass in any direction, which includes the base, a sloping shoulder and the narrow side
   of an oval.
3. After f, either the label and its headspace fit, with the pump in place if it's on, or I'm told exactly
   what's missing. If my walls were thick enough, no more is missing than before.
4. Every size in the range has exactly my neck.
5. The fill line is where the label's volume really comes to, with the pump in place if it's on.
6. No key gives me a bottle that couldn't exist, such as one whose cavity breaks through the glass.
7. Choosing a cross section never moves a point of either outline.
8. A save never replaces contents that the program hasn't read or written, unless I press o.
9. With the pump on, it goes into my bottle after every key, and into every size in the range.
10. Making room for a pump never changes my neck or leaves a wall under my minimum.
11. With Keep base on, f never makes my base thinner.
12. Unless I answer d, q and p only leave when the file holds my design, or it's a new one that I've
    neither changed nor saved.
13. A sheet either gives the saved design or says that it doesn't.
14. f only says that the base is kept when it's exactly as it was.

## Other rules
- Points are joined by straight lines, and each is higher than the one before. The base and the top
  are flat. The cavity has the body's cross section, and the neck and its bore are always round.
- The body is nowhere narrower than the neck. Flattening an oval or widening the neck widens the points
  that would be, and says so. Choosing a cross section passes over such an oval instead, in either
  direction and as one change to undo, and names the least whole percentage of depth that would do. So
  it does with an oval that would touch the pump or its tube. The notice only blames the pump if that
  needs more depth than the neck does.
- The minimum wall covers the neck. A fit can't change the neck, so a minimum that's thicker than the
  neck's wall is refused.
- A wall can be drawn under the minimum. It's shown in red, and a fit mends it. The glass between the
  cavity and the lip is a wall too.
- The pump and its tube are solid round rods on the axis. The pump hangs its length below the lip, and
  the tube goes on to 1 mm above the cavity's floor, so it may be 0 long.
- A pump goes in if the bore is at least 0.5 mm wider, it ends at least 1 mm above the floor and the
  minimum wall plus 1 mm above the table, and neither rod touches the glass. While it's on, an edit or
  a file that breaks this is refused with the reason, and so is switching on one that doesn't go in.
- The tube is never wider than the pump, even while that's off, so narrowing the pump past it is
  refused. Left and right both switch the pump, and its sizes are kept while it's off.
- The capacity is the open bottle's, to the lip, and includes the bore. The fill line, the empty space,
  a spill and all that's needed, missing or over count the rods while the pump is on.
- Capacities and walls are shown rounded down. A shortfall, an excess, what the pump takes and what's
  needed with the pump are rounded up.
- The headspace and the empty space are percentages of the label's volume.
- Glass weighs 2.5 g/ml, and perfume 0.85 g/ml. The cap's weight includes the pump's, whether that's on
  or off. It acts on the axis, half the cap's height above the lip, in both tipping angles. The cap never
  touches the table, and adds nothing to the glass's weight or height.
- The tipping angle is the slow lean, in the easiest direction, from which the bottle no longer comes
  back upright. With liquid in an oval or a square, that can be on any heading. The
  liquid stays level, and a heel that reaches the table becomes the pivot. "Filled" means the label's
  volume, or what stays in if that spills. Leaning liquid ignores the rods' shape.
- A fit aims at the label, its headspace and what the rods take in the fitted cavity. A headspace of 0%
  adds nothing.
- A fit widens or narrows the cavity in proportion, and adds points where it has to follow the
  minimum wall. It lowers the floor and raises the ceiling only when it can't widen. It doesn't
  narrow a point below the bore, and raises the floor instead, and then the ceiling.
- Where a fit has to follow a rod it stays about 0.1 mm clear, and it keeps the cavity as wide as the tube
  right down to its floor. It raises the floor no higher than 1 mm below the pump, and doesn't lower the
  ceiling instead. If the bottle then holds too much, a fit says by how much, and so does a warning on a
  derived size.
- The base is the glass between the table and the cavity's floor. Keep base is the last setting, and
  starts off. Left and right both switch it, and that moves no point. While it's on, the measurements and
  each size's figures on the sheet end with "Base", which is in neither table.
- With Keep base on, a fit neither lowers nor raises the floor, so the narrowest and the largest cavity
  are those on that floor. A notice of a shortfall or an excess then ends "The base is kept." A base
  that's under the minimum wall is still thickened to just that, and the notice ends "The base is thickened
  to 2.00 mm." instead, with the new figure. So does that of a good fit, which still isn't a warning.
- With the pump or Keep base on, an excess is that of "The narrowest fit", and a size is "at its narrowest".
  For an oval or a square, f follows that sentence with "A lower ceiling may hold less."
- A kept floor that's within one minimum wall of the body's top leaves a fit nothing to hollow. It then
  gives the bore alone, which ends on a cavity 0.01 mm tall at that floor.
- A fit that falls short leaves the largest cavity, and can be undone. But a drawn cavity that holds
  more than that around the rods, with no wall under the minimum, is left as it is.
- A fit doesn't hollow the neck's root, and keeps the whole ceiling a minimum wall below the body's
  top. So a cavity that's drawn up into that root can hold more than a fit's largest, by about 0.1 ml
  under the first design's neck and 0.85 ml under a 30 mm neck with an 8 mm bore.
- If the bore alone holds too much, even when it ends one minimum wall below the top, a fit says by how
  much, and so does a warning on a derived size.
- A derived size is the body scaled by the cube root of the labels' ratio, with its cavity fitted. If
  the minimum wall leaves too little room, the body is made just large enough. The design's own size
  is shown as drawn, with a warning if it's short or too thin, so the next size down can be the larger
  bottle.
- Every size has the same pump and cap, unscaled, and its own tube length. A scaled cavity is widened or
  its floor lowered as far as the rods need. The body only grows for the pump's length if a floor at the
  minimum wall is still too high, and then it grows in proportion.
- With Keep base on, a derived size's base is the drawn one, scaled as its body is, or the minimum wall if
  that's more. It's lowered neither for the label nor for the pump. The body is made just large enough for
  both instead, in proportion, and the base grows with it. A size that holds too much gets its warning.
- The sheet's heading gives the pump when it's on, and the cap when it has weight.
- Lengths are in steps of 0.01 mm. A point is at most 500 mm from the table and from the axis, which
  keeps a fit quick. A label is 1 to 5000 ml, the minimum wall 0.5 to 10 mm, the headspace 0 to 100%,
  an oval's depth 20 to 100% of its width, the bore at least 2 mm and the cavity at least 1 mm wide.
  A pump is 2 to 50 mm wide and 1 to 200 mm long, a tube at least 0.5 mm wide, and a cap 0 to 500 g and
  0 to 200 mm tall.
- The file is JSON, with lengths in hundredths of a millimetre, volumes in microlitres and weights in
  milligrams. One that isn't a possible design is refused and left alone. One that gives no pump or cap
  opens with a new design's: a pump that's off, 6 mm wide and 20 mm long, a 1.5 mm tube, and a cap that's
  20 mm tall and weighs nothing. One that doesn't mention Keep base opens with it off.
- A file with a field that the program doesn't know, at any depth, is refused and left alone too. The
  message names such a field.
- If the file holds other bytes than the program last read from it or wrote to it, a save writes nothing
  and asks whether to overwrite. So it does if a file has appeared, design or not. Only o overwrites,
  and then leaves if q or p had asked to. Any other key closes the question, and the program stays open.
- A file that has gone is written again unasked. One that can't be read isn't replaced, even by o, and
  the notice says why.
- A design is only saved on request. q and p ask about unsaved changes. They ask the same if the file has
  gone, can't be read, or holds other bytes than the program last read or wrote, and s is then an ordinary
  save. A new design that's never been saved, and is as it started, leaves unasked even if a file has
  appeared.
- The question offers d as "print without saving" after p, and as "discard them" after q.
- A sheet's second line is "WARNING: This design isn't saved." just when the file, as the sheet is printed,
  wouldn't open as that design. So a new design with no file has it, `--print` never does, and nor does a
  design whose file was only laid out differently from elsewhere.
- Ctrl-C and a closed terminal leave at once without saving, and Ctrl-C exits with 130.
