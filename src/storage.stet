// The logbook's file. It's JSON, so that people and other programs can read the result.
import io
import json
import ./logbook { Action, Logbook }

// Another run has changed the file, which now holds this.
pub data Outdated { latest: Logbook }

// A missing file is an empty logbook.
pub fn load(path: Path) -> Logbook {
  contents = io.read(path) catch io.Error { reason: :missing, .. } { return Logbook.new() }
  json.decode_saved<Logbook>(contents)
}

// Applies the action to the file, and returns what that now holds. The user chose the action while
// looking at `seen`, so it's refused if the file holds anything else.
pub fn commit(path: Path, seen: Logbook, action: Action) -> Logbook {
  var next = copy seen
  next.apply(action)
  io.update(path, wait: 5s, contents => {
    latest = if contents is some(bytes) { json.decode_saved<Logbook>(bytes) } else { Logbook.new() }
    if latest != seen { fail Outdated { latest } }
    copy "{json.pretty(json.encode(next))}\n".bytes
  })

  next
}
