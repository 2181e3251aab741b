// Reading and writing the file that holds a design.
import io
import json
import system
import ./design { Design }

pub data LoadError { message: LogLine }

// Returns none if there's no such file.
pub fn load(path: Path) -> Design? {
  claim if succeeds and result is some(opened) { opened.flaw() is none }

  bytes = io.read(path) catch e {
    if e.reason is :missing { return none }
    fail LoadError { message: "can't read the design: {e}" }
  }

  loaded = json.decode<Design>(bytes) catch e {
    fail LoadError { message: "that file doesn't hold a design: {e}" }
  }

  if loaded.flaw() is some(flaw) {
    reason = system.unquoted_line(flaw.message)
    fail LoadError { message: "that file's bottle is impossible. {reason}" }
  }

  loaded
}

// Returns why the design wasn't saved, or none if it was.
pub fn save(path: Path, drawn: Design) -> Text? {
  io.save(path, json.pretty(json.encode(drawn))) catch e { return "{e}" }
  none
}
