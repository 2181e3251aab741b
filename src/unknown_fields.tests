// A file with a field that the program doesn't know.
import json
import server/scenarios { read_file, start_command, write_file }
import ./design { Design }
import ./main
import ./terminals { design_file, expect_exit, open_and_save, sheet_of }

with scenarios

// Opening this file and printing it both fail, name the field and leave the file alone.
fn expect_refused(contents: Str, field: Str) {
  write_file(design_file, contents)
  for arguments in ["", "--print"] {
    program = start_command(arguments, has_terminal: true)
    expect program.wait_for_exit(1s) == 1 and program.stderr().contains(field)
    expect sheet_of(program) is none and read_file(design_file) == contents
  }
}

test "a file with a mistyped or added field is refused, and the field is named" {
  run_as_written()
  (written, mistyped, field) = each(
    (`"keeps_base"`, `"keep_base"`, "keep_base"),
    (`"label"`, `"note": "Rose", "label"`, "note"),
    (`"bore_radius"`, `"finish": "crimp", "bore_radius"`, "finish"),
    (`"label"`, `"lable"`, "lable"),
    (`"label"`, `"rosé's note": null, "label"`, "rosé's note"),
  )
  scenarios.run(main.main, autostart: false, () => {
    expect_exit(open_and_save(), "q")
    saved = read_file(design_file) else panic("it was saved")
    expect_refused(saved.replace(written, mistyped), field)
  })
}

test "an unknown field is refused in each of a design's objects, at any depth" {
  run_as_written()
  good = json.encode(Design.starter())
  scenarios.run(main.main, autostart: false, () => {
    for at, byte in good.bytes {
      if byte == '{' {
        expect_refused(good[..=at] + `"finish":{},` + good[at + 1..], "finish")
      }
    }
  })
}
