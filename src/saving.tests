// These tests run main as separate programs, each on a terminal of its own, that share a disk.
import json
import tasks
import extra/tui
import server/scenarios { HostProcess, main_host, read_file, start_command, write_file }
import ./design { Design }
import ./main
import ./shaping

with scenarios

const design_file = "bottle.json"
const question = "Overwrite it?"

fn open_terminal() -> HostProcess {
  program = start_command("", has_terminal: true)
  expect press(program, "").contains("Capacity")
  program
}

// Returns what's on the screen once the keys have been dealt with.
fn press(program: HostProcess, keys: Str) -> Text {
  program.type_text(keys)
  _ = tasks.sleep(1s)
  var pane = tui.Pane.new(80, 24, 0)
  _ = pane.push(program.terminal_output().bytes)
  pane.frame(0).text()
}

fn saved_design() -> Design? { json.try_decode<Design>(try read_file(design_file)) }

// The first design after an l, and after a c.
fn moved_design() -> Design { shaping.move_point(Design.starter(), :outer, 0, 100, 0) }

fn oval_design() -> Design {
  var drawn = Design.starter()
  drawn.bottle.outside.section = :oval
  drawn
}

// Opens one saved design in two terminals, moves a point and saves in one, and returns the other.
fn open_and_get_overtaken() -> HostProcess {
  write_file(design_file, json.encode(Design.starter()))
  (first, second) = (open_terminal(), open_terminal())
  expect press(first, "ls").contains("Saved.")
  second
}

test "a save asks before it replaces another terminal's save" {
  run_as_written()
  scenarios.run(main.main, autostart: false, () => {
    second = open_and_get_overtaken()
    asked = press(second, "cs")
    expect saved_design() == moved_design() and asked.contains(question)
    expect not press(second, "s").contains(question) and saved_design() == moved_design()
    expect press(second, "so").contains("Saved.") and saved_design() == oval_design()
    expect press(second, "us").contains("Saved.") and saved_design() == Design.starter()
  })
}

test "any key but o only closes that question, even on the way out" {
  run_as_written()

  // The last three are Alt-o, Ctrl-O and Shift-Tab.
  key = each("\x1b", "s", "d", "q", "c", "O", "\r", "\x1bo", "\x0f", "\x1b[Z")
  scenarios.run(main.main, autostart: false, () => {
    second = open_and_get_overtaken()
    changed = press(second, "c")
    expect press(second, "ps").contains(question)
    expect press(second, key) == changed and second.exit_code() is none
    expect not second.terminal_output().contains("Perfume bottle range")
    expect press(second, "q").contains("Save your changes") and saved_design() == moved_design()
  })
}

test "o then saves, and leaves as I'd asked" {
  run_as_written()
  key = each("p", "q")
  scenarios.run(main.main, autostart: false, () => {
    second = open_and_get_overtaken()
    expect press(second, "c{key}s").contains(question)
    second.type_text("o")
    expect second.wait_for_exit(1s) == 0 and saved_design() == oval_design()
    expect second.terminal_output().contains("Cross section: oval") == (key == "p")
  })
}

test "Ctrl-C leaves at that question without saving" {
  run_as_written()
  scenarios.run(main.main, autostart: false, () => {
    second = open_and_get_overtaken()
    second.type_text("cs\x03")
    expect second.wait_for_exit(1s) == 130 and saved_design() == moved_design()
  })
}

test "a save asks about a file that has appeared, whatever it holds" {
  run_as_written()
  contents = each("my notes", "")
  scenarios.run(main.main, autostart: false, () => {
    program = open_terminal()
    write_file(design_file, contents)
    expect press(program, "s").contains(question) and read_file(design_file) == contents
  })
}

test "a file that has gone, or holds the same again, is saved unasked" {
  run_as_written()
  scenarios.run(main.main, autostart: false, () => {
    write_file(design_file, json.encode(Design.starter()))
    program = open_terminal()
    delete_design()
    expect press(program, "s").contains("Saved.") and saved_design() == Design.starter()
    write_file(design_file, read_file(design_file) else panic("it was saved"))
    expect press(program, "ls").contains("Saved.") and saved_design() == moved_design()
  })
}

fn delete_design() {
  main_host().edit_disk(disk => { _ = disk.files.swap_remove(design_file) })
}
