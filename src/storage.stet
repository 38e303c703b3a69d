// The logbook's file. It's JSON, so that people and other programs can read the result.
import io
import json
import ./logbook { Action, Logbook }
import ./preferences { Preferences }
import ./record { Refusal }

// Another run has changed the file, which now holds this.
pub data Outdated { latest: Logbook }

// A write can fail after the new file has taken the old one's place. This says what it left.
pub type WriteFailure =
  | unwritten(io.Error)
  | unsynced(io.Error, written: Logbook)
  | unknown(io.Error)

// A missing file is an empty logbook.
pub fn load(path: Path) -> Logbook {
  claim never uses files except [files.read]

  contents = io.read(path) catch io.Error { reason: :missing, .. } { return Logbook.new() }
  json.decode_saved<Logbook>(contents)
}

// Applies the action to the file, stores the preferences and returns what it now holds. The user
// chose the action while looking at `seen`, so it's refused if the file holds anything else.
pub fn commit(path: Path, seen: Logbook, action: Action, preferences: Preferences) -> Logbook {
  claim never uses files except [io.update, load]
  claim if succeeds { io.update returned _ and result.follows_from(seen, action) }
  claim if fails WriteFailure.unsynced(_, written) { written.follows_from(seen, action) }
  claim before replacement(_, was, now) { was == seen and now.follows_from(seen, action) }
  claim before replacement(_, _, now) { now.preferences == preferences }

  var next = copy seen
  next.apply(action) catch Refusal.other_format(format) {
    // That attempt may have ended since. Without a look, every pose would be refused for good.
    latest = load(path) catch io.Error(error) { fail WriteFailure.unwritten(error) }
    if latest != seen { fail Outdated { latest } }
    fail Refusal.other_format(format)
  }

  next.remember(preferences)
  io.update(path, wait: 5s, contents => replacement(contents, seen, next)) catch io.Error(error) {
    latest = load(path) catch _ { fail WriteFailure.unknown(error) }
    if latest == seen { fail WriteFailure.unwritten(error) }
    if latest == next { fail WriteFailure.unsynced(error, latest) }
    fail WriteFailure.unknown(error)
  }

  next
}

// Returns the bytes to write over the file's contents, which are none if it's missing.
fn replacement(contents: [u8]?, seen: Logbook, next: Logbook) -> List<u8> {
  // What's written says just what `next` does, and only ever replaces what the user has seen.
  claim if succeeds {
    json.means_as_saved(result, next)
      and if contents is some(bytes) {
        json.means_as_saved(json.unmarked(bytes), seen)
      } else {
        seen == Logbook.new()
      }
  }

  latest = if contents is some(bytes) { json.decode_saved<Logbook>(bytes) } else { Logbook.new() }
  if latest != seen { fail Outdated { latest } }
  copy "{json.pretty(json.encode(next))}\n".bytes
}
