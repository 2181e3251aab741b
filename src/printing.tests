// The sheet that p prints, and whether it says that its design isn't saved.
import json
import server/scenarios { read_file, run_command, write_file }
import ./design { Design }
import ./main
import ./screens { right }
import ./sheet
import ./terminals {
  Contents, delete_design, design_file, expect_exit, foot_on, leaving_question, open_and_save,
  open_terminal, press, sheet_of, sheet_title, unsaved,
}

with scenarios

fn with_warning(printed: Str) -> Text { printed.replace(sheet_title, "{sheet_title}{unsaved}") }

test "after p, d prints without saving, and the sheet says so" {
  run_as_written()
  scenarios.run(main.main, autostart: false, () => {
    program = open_and_save()
    asked = press(program, "{right.repeat(5)}p")
    expect_exit(program, "d")
    trial = sheet_of(program) else panic("it printed no sheet")
    expect trial.starts_with("{sheet_title}{unsaved}Lengths") and foot_on(trial) == "48.00"
    expect asked.contains("d print without saving") and not asked.contains("discard")
    saved = run_command("--print").stdout
    expect foot_on(saved) == "38.00" and not saved.contains(unsaved)
  })
}

test "a sheet's warning goes by what the file holds when it's printed" {
  run_as_written()
  contents = each(Contents.all)
  scenarios.run(main.main, autostart: false, () => {
    program = open_and_save()
    delete_design()
    expect press(program, "p").contains(leaving_question)
    write_file(design_file, contents.text())
    expect_exit(program, "d")
    saved = sheet.text(Design.starter(), is_saved: true)
    is_saved = contents is :opened | :respaced
    expect sheet_of(program) == if is_saved { saved } else { with_warning(saved) }
  })
}

test "after p and s, the sheet is the one that --print gives" {
  run_as_written()
  scenarios.run(main.main, autostart: false, () => {
    program = open_and_save()
    expect_exit(program, "{right.repeat(5)}ps")
    saved = run_command("--print").stdout
    expect sheet_of(program) == saved and foot_on(saved) == "48.00" and not saved.contains(unsaved)
  })
}

test "p on an untouched new design asks nothing, writes nothing, and says that it isn't saved" {
  run_as_written()
  scenarios.run(main.main, autostart: false, () => {
    program = open_terminal()
    expect_exit(program, "p")
    expect sheet_of(program) == with_warning(sheet.text(Design.starter(), is_saved: true))
    expect read_file(design_file) is none
  })
}

test "p on an untouched design whose file gives no pump, cap or Keep base prints as --print does" {
  run_as_written()
  scenarios.run(main.main, autostart: false, () => {
    (older, some(_)) = json.encode(Design.starter()).cut_text(`,"pump"`) else panic("it has a pump")
    write_file(design_file, older + "}")
    program = open_terminal()
    expect_exit(program, "p")
    saved = run_command("--print").stdout
    expect sheet_of(program) == saved and not saved.contains(unsaved)
  })
}
