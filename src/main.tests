// These tests run the real main on a fake terminal. Time is simulated, so waiting takes no time.
import json
import sockets { FakeSignals }
import system { FakeDisk, FakeEnv, FakeLog, FakeStdin, FakeStdout }
import unix { FakeTerminal }
import ./cap { Cap }
import ./extremes { Extreme, Sprayer }
import ./pump { Pump }
import ./samples

with Env = FakeEnv.new(),
  Fs, Disk, FileInfo = FakeDisk.new(),
  Log = FakeLog.new(),
  Signals = FakeSignals.new(),
  Stdin = FakeStdin { input: [], stays_open: true },
  Stdout, Console = FakeStdout.new(),
  Terminal = FakeTerminal.new()

test "q quits, and the terminal is put back" {
  // If the q were lost, the program would rightly keep running.
  run_as_written()
  Stdin.after(2s, "q")
  expect main() == 0 and Terminal.mode is :normal
  expect Stdout.out.contains("Capacity") and not Stdout.out.contains("Perfume bottle range")
}

test "Ctrl-C isn't a success" {
  run_as_written()
  Stdin.after(1s, "\x03")
  expect main() == 130
}

test "the terminal is put back after SIGTERM" {
  run_as_written()  // If the signal were lost, the program would rightly keep running.
  Signals.after(1s, :term)
  _ = main()
  expect Terminal.mode is :normal and Signals.exit_signal == :term
}

test "with no terminal, the program says so and exits with 1" {
  Terminal.attached = false
  expect main() == 1 and Log.lines.any(line => line.contains("can't use the terminal"))
}

test "p leaves the screen, and prints the dimensions of what was on it" {
  run_as_written()
  Stdin.after(1s, "ccpd")
  expect main() == 0 and Terminal.mode is :normal
  expect Stdout.out.contains("Cross section: square\n") and not Fs.files.has("bottle.json")
}

test "a design that's saved on leaving is there the next time" {
  run_as_written()
  Stdin.after(1s, "ccfqs")
  expect main() == 0
  Stdin.after(1s, "p")
  expect main() == 0 and Stdout.out.contains("Cross section: square\n")
  expect not Stdout.out.contains("WARNING")
}

test "a new design that's fitted and saved prints the range that README.md shows" {
  run_as_written()
  Stdin.after(1s, "fsq")
  expect main() == 0
  Env.arguments = ["--print"]
  expect main() == 0 and Stdout.out.contains("""
    Perfume bottle range
    Lengths are in mm and volumes in ml. Heights are from the base.
    Cross section: round
    Minimum wall: 2.00
    Headspace: 8% of the label

    Label  Width  Depth  Height   Holds  Fill  Wall  Glass g  Tips at
       15  34.80  34.80   52.16   16.21  35.2  2.81     42.9    32.2°
       30  43.84  43.84   62.60   32.40  43.0  3.35     80.5    33.5°
       50  52.00  52.00   72.00   54.00  50.5  3.50    130.9    34.0°
      100  65.50  65.50   87.59  108.03  63.1  3.50    256.1    34.4°
      200  82.54  82.54  107.24  216.00  79.3  3.50    507.5    34.7°
    """)
}

test "a pump that's switched on and fitted is saved, and prints the same figures" {
  run_as_written()
  Stdin.after(1s, "\t\tjjjjjjjjlfqs")
  expect main() == 0
  Env.arguments = ["--print"]
  expect main() == 0 and Stdout.out.contains("Pump takes: 0.64 ml\nDip tube: 41.00 mm\n")
  for tube in ["24.47", "33.17", "54.00", "70.37"] {
    expect Stdout.out.contains("Dip tube: {tube} mm\n")
  }

  expect not Stdout.out.contains("WARNING")
}

test "Keep base is saved, and each size is printed with its own base" {
  run_as_written()
  expect file.save("bottle.json", samples.thick_square(), :anything) is :saved(_)
  Stdin.after(1s, "\t\tklqs")
  expect main() == 0
  Env.arguments = ["--print"]
  printed = sheet.text(samples.kept(samples.thick_square()), is_saved: true)
  expect main() == 0 and Stdout.out.ends_with(printed)
  expect Stdout.out.lines().filter_map(line => line.strip_prefix("Base: "))
    == ["6.56 mm", "8.10 mm", "9.52 mm", "12.00 mm", "15.11 mm"]
}

test "--print prints the named file's design with no terminal" {
  run_as_written()
  Terminal.attached = false
  Env.arguments = ["rose.json", "--print"]
  expect main() == 1 and Log.lines.any(line => line.contains("there's no design in"))

  rose = Design { ..Design.starter(), headspace: 5 }
  expect file.save("rose.json", rose, :anything) is :saved(_)
  expect main() == 0 and Stdout.out == sheet.text(rose, is_saved: true)
}

test "if the save fails, it says so and doesn't leave" {
  run_as_written()
  Fs.free_bytes = 0
  Stdin.after(1s, "cqs")
  Stdin.after(2s, "\x03")
  expect main() == 130 and Stdout.out.contains("Not saved")
}

test "a file that isn't a possible design is refused, and left alone" {
  run_as_written()
  good = json.encode(Design.starter())
  (text, complaint) = each(
    (Text("shopping list"), "doesn't hold a design"),
    (good.replace(`"label":50000`, `"label":0`), "doesn't hold a design"),
    (good.replace(`"height":600}`, `"height":3400}`), "doesn't hold a design"),
    (good.replace(`"half_width":2200`, `"half_width":2700`), "would break through"),
    (good.replace(`"is_on":false,"width":600`, `"is_on":true,"width":800`), "wider than the pump"),
    (good.replace(`"length":2000`, `"length":20001`), "doesn't hold a design"),
  )
  Fs.files["bottle.json"] = copy text.bytes
  expect main() == 1 and Log.lines.any(line => line.contains(complaint))
  expect Fs.files["bottle.json"] == text
}

test "a file from before there were pumps opens with a new design's pump and cap" {
  run_as_written()
  Fs.files["vial.json"] = concat([
    `{"bottle":{"outside":{"outline":{"points":[{"half_width":900,"height":0},`,
    `{"half_width":900,"height":8000}]},"section":"round","oval_depth":60,`,
    `"neck":{"radius":750,"bore_radius":400,"height":1200}},`,
    `"cavity":{"points":[{"half_width":650,"height":400},{"half_width":650,"height":7700}]}},`,
    `"label":10000,"headspace":8,"min_wall":200,"sizes":[15000,30000,50000,100000,200000]}`,
  ])
  expect file.load("vial.json").0 == Design {
    ..samples.vial(),
    pump: Pump { is_on: false, width: 600, length: 2000, tube_width: 150 },
    cap: Cap { weight: 0, height: 2000 },
  }
}

test "a file from before Keep base opens with it off, and prints as it did" {
  run_as_written()
  Fs.files["bottle.json"] = concat([
    `{"bottle":{"outside":{"outline":{"points":[{"half_width":2200,"height":0},`,
    `{"half_width":2200,"height":8600}]},"section":"square","oval_depth":60,`,
    `"neck":{"radius":750,"bore_radius":400,"height":1200}},`,
    `"cavity":{"points":[{"half_width":1950,"height":1200},{"half_width":1950,"height":8350}]}},`,
    `"label":100000,"headspace":8,"min_wall":200,"sizes":[15000,30000,50000,200000],`,
    `"pump":{"is_on":false,"width":600,"length":2000,"tube_width":150},`,
    `"cap":{"weight":0,"height":2000}}`,
  ])
  expect file.load("bottle.json").0 == Design { ..samples.thick_square(), keeps_base: false }
  Env.arguments = ["--print"]
  expect main() == 0 and not Stdout.out.contains("Base")
  expect Stdout.out.contains("\n   15  23.36  ") and Stdout.out.contains("Inner 1    2.34  ")
}

test "a design at the limits comes back from its file unchanged" (
  extreme: Extreme,
  sprayer: Sprayer,
  cap: Cap,
  keeps_base: Bool,
) {
  run_as_written()
  var drawn = sprayer.put_in(Design { ..extreme.design(), cap, keeps_base })
  if drawn.flaw() is not none { drawn.pump.is_on = false }
  expect file.save("rose.json", drawn, :anything) is :saved(_)
  expect file.load("rose.json").0 == drawn
}
