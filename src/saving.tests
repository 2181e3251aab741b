// Saving and leaving, when the file may have been changed from elsewhere.
import file_details
import json
import server/scenarios { HostProcess, main_host, read_file, run_command, write_file }
import ./design { Design }
import ./main
import ./samples
import ./screens { left, right, single_spaced }
import ./shaping
import ./terminals {
  delete_design, design_file, expect_exit, foot_on, leaving_question, open_and_save, open_terminal,
  press, question, saved_design,
}

with scenarios

// The first design after an l, and after a c.
fn moved_design() -> Design { shaping.move_point(Design.starter(), :outer, 0, 100, 0) }

fn oval_design() -> Design {
  var drawn = Design.starter()
  drawn.bottle.outside.section = :oval
  drawn
}

// Opens one saved design in two terminals, moves a point and saves in one, and returns the other.
fn open_and_get_overtaken() -> HostProcess {
  write_file(design_file, json.encode(Design.starter()))
  (first, second) = (open_terminal(), open_terminal())
  expect press(first, "ls").contains("Saved.")
  second
}

test "a save asks before it replaces another terminal's save" {
  run_as_written()
  scenarios.run(main.main, autostart: false, () => {
    second = open_and_get_overtaken()
    asked = press(second, "cs")
    expect saved_design() == moved_design() and asked.contains(question)
    expect not press(second, "s").contains(question) and saved_design() == moved_design()
    expect press(second, "so").contains("Saved.") and saved_design() == oval_design()
    expect press(second, "us").contains("Saved.") and saved_design() == Design.starter()
  })
}

test "any key but o only closes the question on overwriting, even on the way out" {
  run_as_written()

  // The last three are Alt-o, Ctrl-O and Shift-Tab.
  key = each("\x1b", "s", "d", "q", "c", "O", "\r", "\x1bo", "\x0f", "\x1b[Z")
  scenarios.run(main.main, autostart: false, () => {
    second = open_and_get_overtaken()
    changed = press(second, "c")
    expect press(second, "ps").contains(question)
    expect press(second, key) == changed and second.exit_code() is none
    expect not second.terminal_output().contains("Perfume bottle range")
    expect press(second, "q").contains(leaving_question) and saved_design() == moved_design()
  })
}

test "o overwrites a changed file, and leaves as q or p had asked" {
  run_as_written()
  key = each("p", "q")
  scenarios.run(main.main, autostart: false, () => {
    second = open_and_get_overtaken()
    expect press(second, "c{key}s").contains(question)
    second.type_text("o")
    expect second.wait_for_exit(1s) == 0 and saved_design() == oval_design()
    expect second.terminal_output().contains("Cross section: oval") == (key == "p")
  })
}

test "Ctrl-C leaves at the question on overwriting, without saving" {
  run_as_written()
  scenarios.run(main.main, autostart: false, () => {
    second = open_and_get_overtaken()
    second.type_text("cs\x03")
    expect second.wait_for_exit(1s) == 130 and saved_design() == moved_design()
  })
}

test "a save asks about a file that has appeared, whatever it holds" {
  run_as_written()
  contents = each("my notes", "")
  scenarios.run(main.main, autostart: false, () => {
    program = open_terminal()
    write_file(design_file, contents)
    expect press(program, "s").contains(question) and read_file(design_file) == contents
  })
}

test "a file that has gone, or holds the same again, is saved unasked" {
  run_as_written()
  scenarios.run(main.main, autostart: false, () => {
    write_file(design_file, json.encode(Design.starter()))
    program = open_terminal()
    delete_design()
    expect press(program, "s").contains("Saved.") and saved_design() == Design.starter()
    write_file(design_file, read_file(design_file) else panic("it was saved"))
    expect press(program, "ls").contains("Saved.") and saved_design() == moved_design()
  })
}

test "a file that can't be read isn't replaced, even by o, and I'm told why" {
  run_as_written()
  (earlier, later) = each(("", "s"), ("", "qs"), ("s", "o"), ("qs", "o"))
  scenarios.run(main.main, autostart: false, () => {
    second = open_and_get_overtaken()
    _ = press(second, "c{earlier}")
    main_host().run_function(() => file_details.chmod(design_file, 0o200))
    screen = press(second, later)
    expect screen.contains(`Not saved: can't read the file: "bottle.json": access is denied`)
    expect not screen.contains(question) and second.exit_code() is none
    expect saved_design() == moved_design()
  })
}

test "a save doesn't wait on a named pipe that has appeared" {
  run_as_written()
  scenarios.run(main.main, autostart: false, () => {
    program = open_terminal()
    main_host().run_function(() => file_details.make_pipe(design_file, 0o600))
    expect press(program, "s").contains("Not saved: can't read the file")
  })
}

test "q asks if another terminal has overwritten my save" {
  run_as_written()
  (answer, foot) = each(("so", "42.00"), ("d", "36.00"))
  scenarios.run(main.main, autostart: false, () => {
    (first, second) = (open_and_save(), open_terminal())
    expect press(first, "{right}{right}s").contains("Saved.")
    expect press(second, "{left}so").contains("Saved.")
    expect press(first, "q").contains(leaving_question)
    expect not press(first, "\x1b").contains(leaving_question) and first.exit_code() is none
    expect_exit(first, "q{answer}")
    expect foot_on(run_command("--print").stdout) == foot
  })
}

test "q and p ask if the file has gone, and s writes it again and leaves" {
  run_as_written()
  key = each("q", "p")
  scenarios.run(main.main, autostart: false, () => {
    program = open_and_save()
    delete_design()
    expect press(program, key).contains(leaving_question)
    expect_exit(program, "s")
    expect saved_design() == Design.starter()
  })
}

test "q and p ask if the file can't be read, and don't wait on a named pipe" {
  run_as_written()
  (key, is_pipe) = (each("q", "p"), each(false, true))
  scenarios.run(main.main, autostart: false, () => {
    program = open_and_save()
    if is_pipe {
      delete_design()
      main_host().run_function(() => file_details.make_pipe(design_file, 0o600))
    } else {
      main_host().run_function(() => file_details.chmod(design_file, 0o200))
    }

    expect press(program, key).contains(leaving_question)
    expect press(program, "s").contains("Not saved: can't read the file")
    expect_exit(program, "{key}d")
  })
}

test "q leaves unasked if the file was rewritten with the same bytes" {
  run_as_written()
  scenarios.run(main.main, autostart: false, () => {
    program = open_and_save()
    write_file(design_file, read_file(design_file) else panic("it was saved"))
    expect_exit(program, "q")
  })
}

test "q leaves an untouched new design unasked, whatever has appeared, and writes nothing" {
  run_as_written()
  contents = each<Text?>(none, "my notes")
  scenarios.run(main.main, autostart: false, () => {
    program = open_terminal()
    if contents is some(notes) { write_file(design_file, notes) }
    expect_exit(program, "q")
    expect read_file(design_file) == contents
  })
}

test "after q, d is offered as discarding the changes" {
  run_as_written()
  scenarios.run(main.main, autostart: false, () => {
    asked = press(open_and_save(), "{right}q")
    expect asked.contains("d discard them") and not asked.contains("print without saving")
  })
}

test "after f leaves a saved cavity as it is, there's nothing to undo and q leaves unasked" {
  run_as_written()
  drawn = samples.kept(samples.pumped(samples.drawn_into_the_neck(94_500)))
  scenarios.run(main.main, autostart: false, () => {
    write_file(design_file, json.encode(drawn))
    program = open_terminal()
    expect single_spaced(press(program, "f")).contains(
      "╯ 0.54 ml short of 94.5 ml and 0% of headspace with the pump in. "
        + "The cavity is left as it is. A fit with 2.00 mm walls reaches 93.77 ml. "
        + "The base is kept. ←"
    )
    expect press(program, "u").contains("There's nothing to undo.")
    expect_exit(program, "q")
  })
}
