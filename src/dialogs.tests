// What keys do while the help or the question on leaving is open. saving.tests has the question on
// overwriting.
import server/scenarios { read_file }
import ./main
import ./screens { shift_tab }
import ./terminals { design_file, expect_exit, leaving_question, open_terminal, press }

with scenarios

const help = "Keys. Press any to go back"
const alt = "\x1b"

test "f and o only close the question on leaving, and Alt-d and Shift-Tab leave it open" {
  run_as_written()
  scenarios.run(main.main, autostart: false, () => {
    program = open_terminal()
    changed = press(program, "c")
    for key in ["f", "o"] {
      expect press(program, "q").contains(leaving_question)
      expect press(program, key) == changed and read_file(design_file) is none
    }

    for key in ["q", "{alt}d", shift_tab] {
      expect press(program, key).contains(leaving_question) and program.exit_code() is none
    }

    expect_exit(program, "d")
    expect read_file(design_file) is none
  })
}

test "s and q only close the help, and Alt-q leaves it open" {
  run_as_written()
  scenarios.run(main.main, autostart: false, () => {
    program = open_terminal()
    changed = press(program, "c")
    for key in ["s", "q"] {
      expect press(program, "?").contains(help)
      expect press(program, key) == changed and read_file(design_file) is none
    }

    expect press(program, "?").contains(help)
    expect press(program, "{alt}q").contains(help) and program.exit_code() is none
  })
}
