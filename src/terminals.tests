// What the tests share that run main as separate programs, each on a terminal of its own, with one
// disk between them.
import json
import tasks
import extra/tui
import server/scenarios { HostProcess, main_host, read_file, start_command }
import ./design { Design }

pub const design_file = "bottle.json"
pub const question = "Overwrite it?"
pub const leaving_question = "Save your changes"
pub const sheet_title = "Perfume bottle range\n"
pub const unsaved = "WARNING: This design isn't saved.\n"

pub fn open_terminal() -> HostProcess {
  program = start_command("", has_terminal: true)
  expect press(program, "").contains("Capacity")
  program
}

pub fn open_and_save() -> HostProcess {
  program = open_terminal()
  expect press(program, "s").contains("Saved.")
  program
}

// Returns what's on the screen once the keys have been dealt with.
pub fn press(program: HostProcess, keys: Str) -> Text {
  program.type_text(keys)
  _ = tasks.sleep(1s)
  var pane = tui.Pane.new(80, 24, 0)
  _ = pane.push(program.terminal_output().bytes)
  pane.frame(0).text()
}

pub fn expect_exit(program: HostProcess, keys: Str) {
  program.type_text(keys)
  expect program.wait_for_exit(1s) == 0
}

pub fn saved_design() -> Design? { json.try_decode<Design>(try read_file(design_file)) }

pub fn delete_design() {
  main_host().edit_disk(disk => { _ = disk.files.swap_remove(design_file) })
}

// `respaced` is the design that was opened, in other bytes.
pub type Contents = opened | respaced | notes | empty

pub fn Contents.text(self) -> Text {
  match self {
    :opened => json.encode(Design.starter())
    :respaced => json.encode(Design.starter()) + " "
    :notes => "my notes"
    :empty => ""
  }
}

// Returns what a program printed once it had left the screen.
pub fn sheet_of(program: HostProcess) -> Text? {
  output = program.terminal_output().replace("\r\n", "\n")
  "{sheet_title}{try output.cut_text(sheet_title).1}"
}

// Returns the width of the 50 ml's foot, as a sheet gives it.
pub fn foot_on(printed: Str) -> Text? {
  (_, size) = printed.cut_text("50 ml, as drawn")
  row = try (try size).lines().first_where(line => line.starts_with("Outer 1 "))
  try row.words().get(3)
}
