import ./bottle { Neck }
import ./samples { bottle_of, design_of, kept, pumped, straight }
import ./units { ml }

fn saved_text(drawn: Design) -> Text { text(drawn, is_saved: true) }

test "the sheet gives every measurement and every point" {
  drawn = Design { ..design_of(straight(:oval)), label: 20 * ml, sizes: [] }
  expect saved_text(drawn) == """
    Perfume bottle range
    Lengths are in mm and volumes in ml. Heights are from the base.
    Cross section: oval, 50% as deep as it's wide
    Minimum wall: 2.00
    Headspace: 8% of the label

    Label  Width  Depth  Height  Holds  Fill  Wall  Glass g  Tips at
       20  50.00  25.00   70.00  29.02  41.8  2.50     79.7    23.5°

    20 ml, as drawn
    Neck: 16.00 across, 8.00 in the bore and 10.00 tall
    Capacity: 29.02 ml
    Fill line: 41.8 mm
    Below the lip: 28.2 mm
    Empty space: 9.02 ml, 45.1%
    Glass weight: 79.7 g
    Tips, filled: 23.5°
    Tips, empty: 23.2°
    Thinnest wall: 2.50 mm
      Point  Height  Width  Depth
    Outer 1    0.00  50.00  25.00
    Outer 2   60.00  50.00  25.00
    Inner 1   10.00  40.00  20.00
    Inner 2   55.00  40.00  20.00

    """
}

// The rods take 635 mm³. The tube raises the liquid by 0.09 mm.
test "with the pump on, it's in the heading, the table and each size's figures" {
  printed = saved_text(pumped(Design { ..design_of(straight(:oval)), label: 20 * ml, sizes: [] }))
  expect printed.contains("""
    Headspace: 8% of the label
    Pump: 6.00 wide and 20.00 long, with a tube 1.50 wide

    Label  Width  Depth  Height  Holds  Fill  Wall  Glass g  Tips at   Tube
       20  50.00  25.00   70.00  29.02  41.9  2.50     79.7    23.5°  39.00

    20 ml, as drawn
    Neck: 16.00 across, 8.00 in the bore and 10.00 tall
    Capacity: 29.02 ml
    Pump takes: 0.64 ml
    Dip tube: 39.00 mm
    Fill line: 41.9 mm
    Below the lip: 28.1 mm
    Empty space: 8.39 ml, 42.0%
    """)
}

test "with Keep base on, the sheet gains Base in a size's figures, and nothing else" {
  drawn = Design { ..design_of(straight(:oval)), sizes: [] }
  wall = "Thinnest wall: 2.50 mm\n"
  expect saved_text(drawn).contains(wall)
  expect saved_text(kept(drawn)) == saved_text(drawn).replace(wall, "{wall}Base: 10.00 mm\n")
}

test "the heading gives the cap when it has weight" {
  var drawn = Design { ..Design.starter(), sizes: [] }
  drawn.cap.height = 3000
  expect not saved_text(drawn).contains("Cap:")
  drawn.cap.weight = 40_500
  expect saved_text(drawn).contains("of the label\nCap: 40.5 g and 30.00 tall\n\nLabel")
}

test "each size is printed with the same neck" {
  expect saved_text(Design.starter()).count("Neck: 15.00 across, 8.00 in the bore and 12.00 tall\n")
    == 5
}

test "a shortfall and a thin wall are printed as warnings" {
  printed = saved_text(Design { ..design_of(straight(:oval)), min_wall: 300 })
  expect printed.contains("WARNING: It's 24.98 ml short of 50 ml and 8% of headspace.")
  expect printed.contains("WARNING: Its wall is under the minimum of 3.00 mm.")
  expect printed.count("WARNING") == 2
}

// The body stops at 500 mm, where it's 22.5 mm wide. A cavity 18.5 mm wide and 496 mm tall, under
// 12 mm of bore, holds 133,929 mm³.
test "a derived size that can't be made large enough is printed with its shortfall" {
  slim = design_of(bottle_of(:round, [(9, 0), (9, 400)], [(6, 5), (6, 395)]))
  printed = saved_text(Design { ..slim, label: 40 * ml, sizes: [200 * ml] })
  expect printed.contains(
    "200 ml, scaled and fitted\nWARNING: It's 82.08 ml short of 200 ml and 8%"
  )
  expect printed.count("WARNING") == 1
}

// The shortest bore is 14 mm long, and holds 1,858 mm³.
test "a derived size whose bore alone holds too much is printed with its excess" {
  var drawn = Design { ..design_of(straight(:round)), sizes: [1 * ml, 2 * ml] }
  drawn.bottle.outside.neck = Neck { radius: 1000, bore_radius: 650, height: 1200 }
  printed = saved_text(drawn)
  expect printed.contains("1 ml, scaled and fitted\nWARNING: It's 0.78 ml over 1 ml and 8%")
  expect printed.count("WARNING") == 1
}

// The lip is 58 mm up, and 56 mm of bore holds 2,814 mm³. The pump takes 1,556.
test "a size whose floor is as high as the pump allows is printed with its excess" {
  printed = saved_text(pumped(Design { ..Design.starter(), headspace: 0, sizes: [1 * ml] }, 5500))
  expect printed.contains("WARNING: It's 0.26 ml over 1 ml and 0% of headspace with the pump in,")
}

// The floor is 1.85 mm up when scaled, so it's at the minimum wall. 47.14 mm of bore holds 2,369
// mm³.
test "a size that holds too much over its kept base is printed with its excess" {
  printed = saved_text(kept(Design { ..samples.vial(), sizes: [1 * ml] }))
  expect printed.contains("WARNING: It's 1.29 ml over 1 ml and 8% of headspace, at its narrowest.")
}

test "an oval that holds too much is at its narrowest, which may not be its smallest" {
  var drawn = Design { ..samples.slim_oval(), label: 50 * ml, sizes: [5 * ml] }
  drawn.bottle.outside.outline = samples.exactly([(1600, 0), (1600, 12_000)])
  drawn.bottle.outside.neck.bore_radius = 500
  drawn.bottle.cavity = samples.exactly([(1300, 1200), (1300, 11_600)])
  expect saved_text(drawn)
    .contains("\nWARNING: It's 2.01 ml over 5 ml and 8% of headspace, at its narrowest.\n")
}
