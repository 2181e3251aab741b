# Perfume Bottle Profile

This is a full-screen terminal program for designing a perfume bottle that looks generous and holds what
its label says. You move the points of its outer and inner outlines and choose a round, oval or square
cross section, and it shows the capacity, the fill line, the glass's weight and how far the bottle can lean.
It fits the cavity to the label, derives smaller and larger bottles with the same neck, and prints their
dimensions.

## Fit a bottle and print its range
You need `stet`, and a UTF-8 terminal that's best at 80 by 24 or larger. Run these from the top of the
checkout. The first takes a minute or two, since it proves and tests the program as it builds it.

    stet release -o out/bottle
    out/bottle

A new 50 ml design opens. Press `f` to fit its cavity, `s` to save it as bottle.json, and `q` to quit. Then
print the range:

    out/bottle --print

The sheet begins like this, and goes on to give every point of each size:

    Perfume bottle range
    Lengths are in mm and volumes in ml. Heights are from the base.
    Cross section: round
    Minimum wall: 2.00
    Headspace: 8% of the label

    Label  Width  Depth  Height   Holds  Fill  Wall  Glass g  Tips at
       15  34.80  34.80   52.16   16.21  35.2  2.81     42.9    32.2°
       30  43.84  43.84   62.60   32.40  43.0  3.35     80.5    33.5°
       50  52.00  52.00   72.00   54.00  50.5  3.50    130.9    34.0°
      100  65.50  65.50   87.59  108.03  63.1  3.50    256.1    34.4°
      200  82.54  82.54  107.24  216.00  79.3  3.50    507.5    34.7°

To keep a design in another file, name it, as in `out/bottle rose.json`.

## Keys
| Key | What it does |
|-|-|
| Tab | Goes to the outer outline, the inner outline or the settings |
| Arrows, or h j k l | Move the selected point. In the settings and the range, choose a row and change it |
| Space or ], and [ | Select the point above, or below |
| a, x | Add or remove a point, or a size in the range |
| z | Changes the step: normal, fine or coarse |
| c | Changes the cross section, passing over an oval that's too narrow for the neck or the pump |
| f | Fits the cavity to the label and its headspace, around the pump, or says how much is missing |
| r | Shows the range, or goes back. The size that you drew has a `*` |
| u, U | Undo, redo |
| s | Saves. If the file was changed from elsewhere it asks first, and only o overwrites |
| p | Leaves the screen, and prints every size's dimensions, with a warning if the design isn't saved |
| q | Quits. Like p, it asks first if you have unsaved changes, or your file has changed or gone |
| ? | Lists the keys |

In the settings you can switch on a spray pump, and the figures, the fit and the range then make room for it
and its dip tube. If you give the cap a weight, the tipping angles count it. Keep base makes a fit leave the
cavity's floor where you drew it, and gives each size that base in proportion. NOTES.md has the finer rules.

A save looks at the file and then writes it. So if two programs save in the same instant, the later one
wins without asking.

## What's proved
These hold for every design. The files that are named give each rule's exact words and its tolerances. What
a bottle "holds" is the volume that the program works out, less the pump's if that's on.

- **Fitting changes only the cavity, and leaves no wall under your minimum** in any direction
  (src/key_rule.stet, src/min_wall_rule.stet).
- **After f, the bottle holds its label and headspace, or a warning says how much is missing.** A fit only
  falls short with the largest cavity that it can make. That's not always the largest that you could draw.
  A fitted cavity is barely larger than it has to be, unless f warns of an excess (src/fit_rule.stet).
- **With Keep base on, f leaves the base exactly as it was.** The exception is a base that's under the
  minimum wall, which f thickens to just that, and says so (src/key_rule.stet).
- **Choosing a cross section moves no point** (src/section_rule.stet).
- **Every size has exactly your neck.** Each derived size keeps the minimum wall, and holds its label and
  headspace unless its body has reached the limit of 500 mm. A size that's short has a warning that says by
  how much (src/range.stet, src/range_rule.stet).
- **You never get an impossible bottle, or a pump that's on and doesn't go in.** That's proved outright for
  a fit and a derived size. An edit or a file is checked each time, and it's proved that the check is never
  skipped and lets no such bottle through (src/bottle_rule.stet, src/pump_rule.stet).
- **The figures and the range that the screen is given are never those of an earlier design** (src/app.stet).
- **A save reads the file first, and only replaces contents that it was told to expect,** unless it's told
  to overwrite. No key but o asks for that (src/file.stet, src/keys.stet).
- **No key leaves with unsaved changes,** except d at the question, and Ctrl-C (src/keys.stet).
- **A sheet warns that its design isn't saved,** unless that design has just been read from the file
  (src/main.stet, src/sheet.stet).

The search for a cavity is proved to finish without crashing. The other proofs are about work that finishes.

## What's only tested
The tests use worked examples, and generated designs from a hand's size out to every limit in NOTES.md.
Those have up to ten points on an outline, and one script prints the largest bottle with a thousand.

- **The measurements** are compared with separate arithmetic in src/model.tests. They're the capacity, what
  the pump takes, the fill line, the weight, the tipping angles and the thinnest wall that's shown. The fill
  line has to agree to 0.001 mm, the weight to 0.001 g and the angles to 0.1°.
- **The look of a result** is only tested: that a fitted cavity follows the drawn one, and that a derived
  body is in proportion and no larger than it has to be.
- **The rest of saving** is tested with two programs on one file, while it's rewritten and deleted. That
  covers noticing changes to the design and to the file, remembering what was read or written, and asking
  the questions. Other tests check that a saved design opens unchanged, and which files are refused.
- **Everything that you see** is only tested: the screen, the printed sheet, the rounding of each figure,
  and the other keys and messages. So is that measuring, checking walls, scaling and drawing don't crash.

To check it all, run `stet prove --thorough` and then `stet test --thorough --scripts`.
