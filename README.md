# Perfume Bottle Profile

A full-screen terminal program for shaping a perfume bottle. Move the points of its outer and inner
outlines, choose a round, oval or square cross section, and watch its capacity, fill line, empty
space, glass weight and tipping angle change. It fits the cavity to the label, derives smaller and
larger bottles with the same neck, and prints their dimensions.

    stet release -o out/bottle      # builds it
    out/bottle                      # opens bottle.json, or starts a new design
    out/bottle rose.json            # the same, with another file
    out/bottle rose.json --print    # prints the dimensions of a design that you've saved

It needs a UTF-8 terminal, and looks best at 80 by 24 or larger.

| Key | What it does |
|-|-|
| Tab | Goes to the outer outline, the inner outline or the settings |
| Arrows, or h j k l | Move the selected point. In the settings and the range, choose a row and change it |
| Space or ], and [ | Select the point above, or below |
| a, x | Add or remove a point, or a size in the range |
| z | Changes the step: normal, fine or coarse |
| c | Changes the cross section |
| f | Fits the cavity to the label and its headspace, or says how much is missing |
| r | Shows the range, or goes back. The size that you drew has a `*` |
| u, U | Undo, redo |
| s | Saves |
| p | Leaves the screen, and prints every size's dimensions |
| ?, q | List the keys, quit |

## What's proved
These hold whenever a fit or a range finishes. That it finishes without a panic is only tested.

- A fit doesn't change the outer outline, the cross section or the neck.
- After a fit, the cavity is at least the minimum wall from the base, the top and the side of the
  body, measured straight through the glass on the body's narrow side, at every 0.01 mm of height.
  The same goes for each derived size. src/wall_rule.stet has the exact rule.
- After a fit, the capacity is at least the volume that was asked for, or else the fit returns
  exactly what's missing. It only falls short with the largest cavity that it can make.
- The range has a bottle for each of its labels, and each has exactly the design's neck.

## What's checked as it runs
Every edit and every file is refused if its bottle would be impossible: if the cavity breaks through,
the body is narrower than the neck, or the neck's wall is under the minimum. The last two are what
keep the minimum wall around the bore, which the proof above leaves out.

## What's only tested
- The capacity itself, the fill line, the weight and the tipping angles, against worked examples.
- That a fit overshoots by less than a layer 0.05 mm thick, and that its largest cavity comes within
  0.13 mm of the minimum wall, so that a shortfall is real. Both use generated bottles, whose walls,
  the neck's included, are measured again by separate code.
- That each derived size holds its volume, unless that would take a body over the size limit.
- The screen, the keys, the messages, the printed sheet, and loading and saving.
