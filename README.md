# Perfume Bottle Profile

A full-screen terminal program for shaping a perfume bottle. Move the points of its outer and inner
outlines, choose a round, oval or square cross section, and watch its capacity, fill line, empty
space, glass weight and tipping angle change. It fits the cavity to the label, derives smaller and
larger bottles with the same neck, and prints their dimensions. In the settings, switch on a spray pump
to have the figures, the fit and the range make room for it and its dip tube, and give the cap a weight to
have the tipping angles count it. Switch on Keep base to have a fit leave the cavity's floor where you drew
it, and each size keep that base in proportion.

    stet release -o out/bottle      # builds it
    out/bottle                      # opens bottle.json, or starts a new design
    out/bottle rose.json            # the same, with another file
    out/bottle rose.json --print    # prints the dimensions of a design that you've saved

It needs a UTF-8 terminal, and looks best at 80 by 24 or larger.

| Key | What it does |
|-|-|
| Tab | Goes to the outer outline, the inner outline or the settings |
| Arrows, or h j k l | Move the selected point. In the settings and the range, choose a row and change it |
| Space or ], and [ | Select the point above, or below |
| a, x | Add or remove a point, or a size in the range |
| z | Changes the step: normal, fine or coarse |
| c | Changes the cross section, passing over an oval that's too narrow for the neck or the pump |
| f | Fits the cavity to the label and its headspace, around the pump, or says how much is missing |
| r | Shows the range, or goes back. The size that you drew has a `*` |
| u, U | Undo, redo |
| s | Saves. If the file was changed from elsewhere it asks first, and only o overwrites |
| p | Leaves the screen, and prints every size's dimensions, with a warning if the design isn't saved |
| q | Quits. Like p, it asks first if you have unsaved changes, or your file has changed or gone |
| ? | Lists the keys |

A save looks at the file and then writes it, so two saves in the same instant aren't told apart, and the
later one wins unasked.

## What's proved
Each rule's exact wording is in the file beside it. What a bottle "holds" here is the capacity that the
program works out, less what it works out for the pump and its tube if that's on. That those are the
true volumes is only tested.

**The f key** (src/key_rule.stet)
- It changes nothing in the design but the cavity, and fits with the design's own minimum wall, label,
  headspace and pump.
- With Keep base on, it never makes the base thinner. The base stays exactly as it was, unless it was under
  the minimum wall, and then it's thickened to just that. If it's thickened, f's notice ends by saying so,
  with the new figure, and otherwise a warning ends "The base is kept." No notice from f ends that way
  unless the base is exactly as it was. That those words come nowhere else in a notice is only tested, and
  so are the figure that's shown as Base and writing a length in mm.
- Afterward the bottle holds at least the label and its headspace, or else the notice is a warning that
  begins with exactly what's missing. Rounding that figure and drawing it are only tested.
- Afterward no wall is under the minimum, whether the cavity was fitted or left. That is, no empty place
  in the cavity or the bore is nearer than the minimum to any place outside the bottle, in any direction
  and for each cross section. That covers the base, the sides, the top, the neck, its root and the lip,
  except that within the bore's circle the way up is open. The places are those on a grid of 0.01 mm
  (src/min_wall_rule.stet). None of this rests on the thinnest wall that's shown.
- If the cavity had good walls, no more of the volume is missing afterward than before. To that end,
  such a cavity is left as it is when a fit would fall shorter. Its walls are good if the outlines keep
  the minimum with no rounding (src/wall_steps/exact_outlines.stet), and none was shown under it. That a good wall isn't
  shown as too thin is only tested.

**A cavity that f has fitted** (src/fit_rule.stet)
- It keeps the minimum wall even with each surface rounded toward the other, and all of it stays that far
  below the lip (src/wall_steps/rounded_solids.stet).
- It only falls short if it fills the body. It then runs from one minimum wall above the table, or from a
  kept floor, to one minimum wall below the top. At every height it's within 0.08 mm of the widest that
  the wall allows, where the wall is taken to need 0.02 mm more up and down. A fit doesn't use the room in
  the neck's root, so a cavity that you draw can still hold a little more (see NOTES.md).
- Those two rules leave out a kept floor that's within one minimum wall of the top. There the bore runs
  down to that floor, and ends in a cavity that's 0.01 mm tall and within the bore's circle. No wall is
  under the minimum there either.
- Unless f warns of an excess, the cavity is barely larger than it has to be. Either it holds just what was
  asked, or there's one that holds too little, and is at most 0.11 mm further in and within 0.01 mm of it
  at each end.
- A warning of an excess begins with exactly how much. The cavity's narrow side is then no wider than the
  bore, to within 0.1 mm. Its floor is kept, or else as high as a fit takes it: 1 mm below the pump, or
  just over one minimum wall below the top. That doesn't prove that the excess can't be avoided. A fit
  doesn't lower the ceiling to cut one, and in an oval or a square, doing that by hand can be enough.
  That f then says so is only tested.
- The search for the cavity always finishes, with no panic, and leaves a possible bottle that the pump
  goes into.

**Choosing a cross section** (src/section_rule.stet)
- c, and left or right in the settings, change nothing in the design but its cross section, so no point
  moves. They go to the next one, or past it if that's an oval that would be narrower than the neck or
  touch a rod. The notice then names the least depth that would do, and names the pump just when the neck
  would do with less. That it's one change to undo is only tested.

**The range** (src/range.stet)
- It has one bottle for each of its labels. Each is a possible bottle, with exactly the design's neck,
  cross section, pump and cap, and a pump that's on goes into each. The design's own size is exactly as
  it was drawn.
- Each other size's cavity meets the rules above for a fitted one. It holds its label and headspace,
  unless its body has come within 0.05 mm of the 500 mm limit.
- With Keep base on, each other size's base is yours, scaled as the body's widths are and rounded down, or
  the minimum wall if that's more. In a slim size that's as narrow as the neck all the way up, the widths
  show no scale, so the base is only proved to be at least the minimum wall. That a body is in proportion,
  and no larger than it has to be, is only tested.
- The first warning of a size that's short begins with exactly what's missing, and that of a derived
  size that holds too much with the excess (src/range_rule.stet). Showing them is only tested.

**Saving** (src/file.stet, src/keys.stet)
- Only a save writes a file, and only just after reading it. Unless it's told to overwrite, it only writes
  if the file was missing, or held exactly the bytes that it was told to expect. Opening and saving each
  report the bytes that they read or wrote.
- No key but o, in answer to the question, asks for an overwrite. Any other save expects the bytes that
  the program remembers.
- What joins those two is only tested: that the request reaches the file as it was made, that the
  program remembers the bytes that were reported, and that the question is shown.

**A sheet** (src/main.stet, src/sheet.stet)
- Its second line is the warning that it isn't saved, unless it's made from the design that `--print` has
  just opened, or one that was read back from the file after the screen closed. That other sheets have no
  such line, and that the sheet is printed as it was made, are only tested.

**Every key and every file** (src/app.stet, src/bottle_rule.stet)
- The design that's being edited or printed is always a possible bottle, after undo and redo too: its
  cavity is open and touches the outside nowhere, and its body carries a neck that has the minimum
  wall. For a fit and a derived size that's proved outright. An edit or a file is checked as the
  program runs, and what's proved is that none skips the check, and that the check is right.
- In the same way, a pump that's on always goes in (src/pump_rule.stet). The bore is at least 0.5 mm wider,
  it ends at least 1 mm above the floor and the minimum wall plus 1 mm above the table, and no place in
  either rod or on its surface is glass, in any cross section. The places are those on a grid of 0.01 mm.
- That check doesn't refuse a possible bottle whose glass is everywhere 0.02 mm or more across, so long
  as its tube is no wider than its pump, and that is off or goes in.
- The measurements and the range that the screen is given are never those of an earlier design.
- A key only leaves if it's a d in answer to the question, or there are no unsaved changes (src/keys.stet).
  In that case, either the key was a save, or the program remembers no file, or the file was found to
  hold the bytes that it remembers. Noticing that there are changes is only tested, and so are
  that what was found comes from a fresh look at the file, and that a save on the way out really writes the
  design. Ctrl-C doesn't ask.

Apart from the search for a cavity, these are about calls that finish. That measuring, checking walls,
scaling and drawing finish without a panic is only tested.

## What's only tested
The generated designs are both of a hand's size and out to every limit in NOTES.md, with up to ten
points on an outline as drawn. One script prints the largest bottle, with 1,000, and again with the longest
pump, and with a kept base.

- The capacity, what the pump takes, the fill line, the weight and the tipping angles, against worked
  examples, and on generated designs, pumps and caps against separate arithmetic (src/model.tests). The
  fill line has to agree to 0.001 mm, the weight to 0.001 g and the angles to 0.1°, with the bottle leaned
  on a heading every 5°.
- The thinnest wall that's shown, against worked examples, and on generated designs by looking for a
  shorter way through the glass. It shares no code with the fit, so the tests also use it to measure
  generated fits again, and to see that the largest cavity comes within 0.13 mm of the minimum wall.
  It also has to agree with the exact check that f makes (src/gauge.tests), on generated designs and on
  ones whose outside comes in between two of the cavity's points, in each cross section.
- That a fit overshoots by less than a layer 0.05 mm thick.
- That a fitted cavity follows the drawn one, and that a derived body is in proportion and no larger
  than it has to be, against worked examples. So too that a cavity is widened, its floor lowered and a
  body enlarged no further than the pump needs, and the tube's length that's shown.
- Two programs on one file, with generated keys, while it's rewritten and deleted from elsewhere,
  and then leaving each of them and checking its sheet (src/saving.tests).
- The screen, what the other keys do, the other messages, the printed sheet, that a saved design
  comes back unchanged, that a file with no pump, cap or Keep base still opens, and that one with an
  unknown field is refused.
