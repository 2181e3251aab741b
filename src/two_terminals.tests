// Two programs on one file, with generated keys, while it's rewritten and deleted from elsewhere.
import server/scenarios { HostProcess, read_file, write_file }
import ./bottle { Section }
import ./design { Design }
import ./main
import ./terminals {
  Contents, delete_design, design_file, leaving_question, open_terminal, press, question,
  saved_design, sheet_of, sheet_title, unsaved,
}

with scenarios

// Something that's done in one of two terminals, or to the file from elsewhere.
type Deed = key(Seat, SavingKey) | write(Contents) | delete
type Seat = left | right

// A short run seldom has a save after someone else's.
type Deeds = List<Deed> where 12 <= it.size <= 24

// c changes the design, and s is here twice so that it comes up more.
table SavingKey | key: Str {
  change        | "c"
  save          | "s"
  save_again    | "s"
  overwrite     | "o"
}

// What a terminal should know. `seen` is what it last read from the file or wrote to it, and `kept`
// is the design that it had then.
data Sitting {
  program: HostProcess,
  seen: Text?,
  kept: Design = Design.starter(),
  changes: Int = 0,
  is_asked: Bool = false,
}

fn Sitting.design(self) -> Design {
  var drawn = Design.starter()
  drawn.bottle.outside.section = Section.all[@changes % 3]
  drawn
}

fn Sitting.expect_key(edit self, key: Str) {
  before = read_file(design_file)
  is_save = key == "s" and not @is_asked
  should_write = (is_save and (before is none or before == @seen)) or (key == "o" and @is_asked)
  if key == "c" and not @is_asked { @changes += 1 }
  @is_asked = is_save and not should_write

  screen = press(@program, key)
  expect screen.contains("Saved.") == should_write and screen.contains(question) == @is_asked
  if should_write {
    expect saved_design() == @design()
    (@seen, @kept) = (read_file(design_file), @design())
  } else {
    expect read_file(design_file) == before
  }
}

// Opens both terminals, and returns them once these have been done.
fn sittings_after(starts_with_file: Bool, deeds: [Deed]) -> List<Sitting> {
  if starts_with_file { write_file(design_file, Contents.opened.text()) }
  var sittings = List<Sitting>()
  for _ in Seat.all {
    sittings.push(Sitting { program: open_terminal(), seen: read_file(design_file) })
  }

  for deed in deeds {
    match deed {
      :key(seat, pressed) => sittings[Int(seat)].expect_key(pressed.key)
      :write(contents) => write_file(design_file, contents.text())
      :delete => delete_design()
    }
  }

  sittings
}

// A long run seldom leaves a design as it was opened or saved.
type FewDeeds = List<Deed> where it.size <= 8

// How a terminal is left: by p or q, and then by s or d if that asks.
data Parting { prints: Bool, saves: Bool }

fn Sitting.expect_parting(edit self, parting: Parting) {
  if @is_asked { @expect_key("\x1b") }
  before = read_file(design_file)
  is_untouched = @seen is none and @design() == @kept
  is_in_file = @seen is not none and @design() == @kept and before == @seen
  is_asked = press(@program, if parting.prints { "p" } else { "q" }).contains(leaving_question)
  expect is_asked == not (is_untouched or is_in_file)

  if is_asked and parting.saves {
    asks_again = press(@program, "s").contains(question)
    expect asks_again == (before is not none and before != @seen)
    if asks_again { @program.type_text("o") }
  } else {
    if is_asked { _ = press(@program, "d") }
    expect read_file(design_file) == before
  }

  expect @program.wait_for_exit(1s) == 0
  expect saved_design() == @design() or is_untouched or (is_asked and not parting.saves)
  if parting.prints { @expect_true_sheet() } else { expect sheet_of(@program) is none }
}

// The sheet gives this terminal's design, and warns just when that isn't the one in the file.
fn Sitting.expect_true_sheet(self) {
  printed = sheet_of(@program) else panic("it printed no sheet")
  expect printed.contains("Cross section: {@design().bottle.outside.section.name}")
  expect printed.starts_with("{sheet_title}{unsaved}") == (saved_design() != @design())
}

test "whatever is done to the file, only o replaces what a terminal hasn't seen" (
  starts_with_file: Bool,
  deeds: Deeds,
) {
  set_time_limit(120s)
  run_as_written()
  scenarios.run(main.main, autostart: false, () => { _ = sittings_after(starts_with_file, deeds) })
}

test "whatever is done to the file, only d leaves my design behind, and a sheet says if it isn't saved" (
  starts_with_file: Bool,
  deeds: FewDeeds,
  partings: [Parting; 2],
) {
  set_time_limit(120s)
  run_as_written()
  scenarios.run(main.main, autostart: false, () => {
    var sittings = sittings_after(starts_with_file, deeds)
    for i, parting in partings { sittings[i].expect_parting(parting) }
  })
}
