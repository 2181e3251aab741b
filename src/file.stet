// Reading and writing the file that holds a design.
import io
import json
import system
import ./design { Design }

pub data LoadError { message: LogLine }

// What the program read from the file or wrote to it, or none if there was no file.
pub type Seen { contents: List<u8>? }

pub fn Seen.nothing() -> Seen { Seen { contents: none } }

// What a save may take the place of.
pub type Replaces = only(Seen) | anything

// `failed` holds the reason.
pub type SaveOutcome = saved(Seen) | changed_elsewhere | failed(Text)

// Returns no design if there's no such file.
pub fn load(path: Path) -> (Design?, Seen) {
  claim if succeeds and result.0 is some(opened) { opened.flaw() is none }
  claim if succeeds {
    last read_if_there(from) returned held and from == path and result.1.contents == held
  }

  contents = read_if_there(path) catch e {
    fail LoadError { message: "can't read the design: {e}" }
  }

  bytes = contents else return (none, Seen.nothing())
  loaded = decode(bytes) catch e {
    // Unlike the error's own text, this names an unknown field.
    reason = system.unquoted_line(e.public_message())
    fail LoadError { message: "that file doesn't hold a design: {reason}" }
  }

  if loaded.flaw() is some(flaw) {
    reason = system.unquoted_line(flaw.message)
    fail LoadError { message: "that file's bottle is impossible. {reason}" }
  }

  (loaded, Seen { contents })
}

// Returns what's there now, or none if that can't be read.
pub fn look(path: Path) -> Seen? {
  claim if result is some(found) {
    last read_if_there(from) returned held and from == path and found.contents == held
  }

  Seen { contents: read_again(path) catch _ { return none } }
}

// Whether the file would open as this design now, however its bytes are laid out.
pub fn holds(path: Path, drawn: Design) -> Bool {
  claim if result {
    last read_if_there(from) returned some(held)
      and from == path
      and last decode(bytes) returned found
      and bytes == held
      and found == drawn
  }

  bytes = look(path)?.contents else return false
  found = decode(bytes) catch _ { return false }
  found == drawn
}

// A file that has gone is written again, and one that can't be read is always left alone.
pub fn save(path: Path, drawn: Design, replaces: Replaces) -> SaveOutcome {
  claim never uses files except [files.read, io.save]
  claim io.save.calls.size <= 1
  claim before io.save(to, _, _) {
    to == path
      and last read_if_there(from) returned held
      and from == path
      and (held is none
        or replaces is :anything
        or (replaces is :only(seen) and held == seen.contents))
  }

  claim if result is :saved(seen) {
    any io.save(_, written, _) returned _ { seen.contents is some(kept) and kept == written }
  }

  held = read_again(path) catch e { return :failed("can't read the file: {e}") }
  if replaces is :only(seen) and held is not none and held != seen.contents {
    return :changed_elsewhere
  }

  contents = json.pretty(json.encode(drawn)).into_bytes()
  io.save(path, contents) catch e { return :failed("{e}") }
  :saved(Seen { contents })
}

// This refuses a field that it doesn't know, since a save would erase it.
fn decode(bytes: [u8]) -> Design { json.decode_saved<Design>(bytes) }

// This is for once the screen is open, when reading a named pipe would wait forever.
fn read_again(path: Path) -> List<u8>? {
  if io.stat(path) is some(found) and found.kind is not :file { fail io.error(path, :not_file) }
  read_if_there(path)
}

fn read_if_there(path: Path) -> List<u8>? {
  claim if succeeds {
    match result {
      some(held) => last io.read(from, _) returned contents and from == path and contents == held
      none => io.read failed io.Error { reason: :missing, .. }
    }
  }

  io.read(path) catch io.Error { reason: :missing, .. } { return none }
}
