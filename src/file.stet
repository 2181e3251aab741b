// Reading and writing the file that holds a design.
import io
import json
import system
import ./design { Design }

pub data LoadError { message: LogLine }

// Only this module makes these, so they're always bytes that were read or written.
pub type Contents { bytes: List<u8> }

// What the program found in the file or wrote to it.
pub type Seen = missing | holding(Contents)

// What a look at the file finds.
pub type Found = seen(Seen) | unreadable

// What a save may take the place of.
pub type Replaces = only(Seen) | anything

// `failed` holds the reason.
pub type SaveOutcome = saved(Seen) | changed_elsewhere | failed(Text)

// Returns no design if there's no such file.
pub fn load(path: Path) -> (Design?, Seen) {
  claim if succeeds and result.0 is some(opened) { opened.flaw() is none }
  claim if succeeds {
    last read_if_there(from) returned held and from == path and result.1 == held
  }

  seen = read_if_there(path) catch e { fail LoadError { message: "can't read the design: {e}" } }

  :holding(contents) = seen else return (none, seen)
  loaded = decode(contents.bytes) catch e {
    // Unlike the error's own text, this names an unknown field.
    reason = system.unquoted_line(e.public_message())
    fail LoadError { message: "that file doesn't hold a design: {reason}" }
  }

  if loaded.flaw() is some(flaw) {
    reason = system.unquoted_line(flaw.message)
    fail LoadError { message: "that file's bottle is impossible. {reason}" }
  }

  (loaded, seen)
}

// Returns what's there now.
pub fn look(path: Path) -> Found {
  claim if result is :seen(found) {
    last read_if_there(from) returned held and from == path and found == held
  }

  :seen(read_again(path) catch _ { return :unreadable })
}

// Whether the file would open as this design now, however its bytes are laid out.
pub fn holds(path: Path, drawn: Design) -> Bool {
  claim if result {
    last read_if_there(from) returned :holding(held)
      and from == path
      and last decode(bytes) returned found
      and bytes == held.bytes
      and found == drawn
  }

  :seen(:holding(contents)) = look(path) else return false
  found = decode(contents.bytes) catch _ { return false }
  found == drawn
}

// A file that has gone is written again, and one that can't be read is always left alone.
pub fn save(path: Path, drawn: Design, replaces: Replaces) -> SaveOutcome {
  claim never uses files except [files.read, io.save]
  claim io.save.calls.size <= 1
  claim before io.save(to, _, _) {
    to == path
      and last read_if_there(from) returned held
      and from == path
      and (held is :missing or replaces is :anything or (replaces is :only(seen) and held == seen))
  }

  claim if result is :saved(seen) {
    any io.save(_, written, _) returned _ { seen is :holding(kept) and kept.bytes == written }
  }

  held = read_again(path) catch e { return :failed("can't read the file: {e}") }
  if replaces is :only(seen) and held is not :missing and held != seen { return :changed_elsewhere }

  bytes = json.pretty(json.encode(drawn)).into_bytes()
  io.save(path, bytes) catch e { return :failed("{e}") }
  :saved(:holding(Contents { bytes }))
}

// This refuses a field that it doesn't know, since a save would erase it.
fn decode(bytes: [u8]) -> Design { json.decode_saved<Design>(bytes) }

// This is for once the screen is open, when reading a named pipe would wait forever.
fn read_again(path: Path) -> Seen {
  if io.stat(path) is some(found) and found.kind is not :file { fail io.error(path, :not_file) }
  read_if_there(path)
}

fn read_if_there(path: Path) -> Seen {
  claim if succeeds {
    match result {
      :holding(held) =>
        last io.read(from, _) returned bytes and from == path and bytes == held.bytes
      :missing => io.read failed io.Error { reason: :missing, .. }
    }
  }

  bytes = io.read(path) catch io.Error { reason: :missing, .. } { return :missing }
  :holding(Contents { bytes })
}
